# Notes

## Open questions
- **Should a rehearsal be able to see the truth?** It can: `BALANCE` shows just what's in a sample that's
  still at the lab, and `STATUS` gives the true liquidus. So rule 5 holds of the furnace's estimates and
  trims, and not of what a caller can find out. The alternative is to give `BALANCE` only after the pour.
- **Should the furnace run in real time?** It doesn't: its clock moves only when a caller waits, so a
  recipe takes a moment to rehearse and gives the same result every time.
- **Do samples also go through the air lock?** Only additions do. Samples have a port of their own.
- **Is an estimate that no sample backs good enough to pour on?** It isn't. Like a pour outside the
  limits, or with no limits set, that takes the override.
- **How large is the furnace?** The spec gives no numbers. The crucible holds 25 kg, judged by weight
  and not by volume, and the lab takes five minutes. The rates of heating and loss are plausible, but
  aren't fitted to any real furnace.

## Rules that must always hold
1. Every gram of each element that went into the crucible is in the crucible, a sample, a loss or the
   ingot. None appears and none vanishes.
2. The air lock's two doors are never open together.
3. The crucible is never overfilled. An addition that would overfill it is refused.
4. Nothing is poured outside the estimated composition limits, or on a stale result, without an
   explicit override. `READY` says yes exactly when `POUR` would work.
5. The furnace knows nothing of a sample until its result has come back.
6. A proposed trim is in stock, fits in the crucible, and brings the estimate within the limits. Its
   expected composition is what the estimate comes to when it's made as README.md says, but for what
   the furnace can't know. It rests on no pending result, true rate or true composition.
7. A refused command changes nothing.

## Other rules
- An overfill is refused at `LOAD`, counting what's already in the lock, so that a drop always fits.
- No override pours a melt that's partly solid, or less than 50 °C above its liquidus.
- The liquidus is the main element's melting point, less 2.5 °C for each percent of the others. Where
  another element has over two thirds of the main one's weight, their melting points are blended. It
  knows no eutectics, so it can be hundreds of degrees out for an alloy such as `Ni=50 Cr=50`.
- What a sample left in the crucible is weighed to the nearest milligram, as `STATUS` shows it, before
  later drops are compared with a tenth of it.
- A pour turns the power off and ends the heat. Nothing more can be dropped until `NEW`.
- Weights are given to the milligram and percentages to four places. A composition is rounded to four
  places before it's compared with the limits, and both of their ends are allowed.
- Materials are exactly what they were stocked as, and the lab makes no errors. A name can't be
  stocked twice, so more of a material is a new lot. A name has up to 32 letters, digits, `-` and `_`.
- A number may begin or end with its point, but a range with three dots in a row is refused. So write
  `Ti=.1..0.5`, and not `Ti=.1...5`.
- Commands may be in either case, but names and elements' symbols have to match exactly.
- The accounts cover only what was charged. Metal that burns in air counts as slag, without the air's
  oxygen, and the melt takes up no gas.
- If all of the melt would have boiled away at the handbook's rates, but some is left, there's no
  estimate and no trim (`ERR no_estimate`). To pour it then takes the override.
- A trim's forecast takes the lock from `OPEN OUTER` to `CLOSE INNER`, even if it's already loaded and
  pumped. It leaves the lock alone only if there's nothing at all to drop.
- The slowest `TRIM 3600` answers within ten seconds.
- A trim adds nothing if the melt will be within its limits anyway. Otherwise it adds as little weight
  as it can, while aiming a quarter of the way into each limit, or 0.25% if that's less. It settles
  for less margin where that would take over 5% of the melt's weight.
- `no_trim` means that no trim was found, and not that there is none. The search often misses one if a
  limit's two ends are the same, or it's only a few milligrams wide, as it may be in a melt of 100 g.
  Otherwise a miss is rare, and so is a trim that's much heavier than it need be.
- A caller that's silent for an hour is disconnected.
