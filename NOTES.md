# Notes

## Open questions
None.

## Rules that must always hold
1. Every gram of each element that went into the crucible is in the crucible, a sample, a loss or the
   ingot. None appears and none vanishes.
2. The air lock's two doors are never open together.
3. The crucible is never overfilled. An addition that would overfill it is refused.
4. Nothing is poured outside the estimated composition limits, or on a stale result, without an
   explicit override. `READY` says yes exactly when `POUR` would work.
5. The furnace knows nothing of a sample until its result has come back. `BALANCE` and `STATUS` still
   show the truth, since a rehearsal is for learning from.
6. A proposed trim is in stock, fits in the crucible, and brings the estimate within the limits. Its
   expected composition is what the estimate comes to when it's made as README.md says, but for what
   the furnace can't know. It rests on no pending result, true rate or true composition.
7. A refused command changes nothing. That goes for the whole of an `ADD`, whichever of its steps is
   refused.
8. A proposed charge is priced, is on the shelf, and fits the crucible with what's in the lock. Its
   forecast has the weight that was asked, or up to a gram more, and is within the limits, but for the
   lower limits of late elements.
9. A charge's expected composition is what the estimate comes to when it's made as README.md says, but
   for what the furnace can't know. The reply is the same for every seed.
10. No price or proposal changes what a trim proposes, or what a pour takes.
11. An accepted `ADD` leaves the furnace exactly as the commands that it's short for would, so a trim
    or a charge that's made with it keeps its promise. No other caller's request comes between its steps.
12. With the inner door closed, any proposal's `add` can be pasted into `ADD` straight away, and is
    accepted.
13. Margin never adds over 5% of the melt's weight to a trim.

## Other rules
- The crucible's 25 kg is judged by weight, and not by volume.
- Only additions go through the air lock. Samples have a port of their own.
- The rates of heating and loss are plausible, but aren't fitted to any real furnace.
- An overfill is refused at `LOAD`, counting what's already in the lock, so that a drop always fits.
- `ADD` tests its portions in the order that they're written, each as a `LOAD` after the earlier ones.
- No override pours a melt that's partly solid, or less than 50 °C above its liquidus.
- The liquidus is the main element's melting point, less 2.5 °C for each percent of the others. Where
  another element has over two thirds of the main one's weight, their melting points are blended.
- What a sample left in the crucible is weighed to the nearest milligram, as `STATUS` shows it, before
  later drops are compared with a tenth of it.
- A pour turns the power off and ends the heat. Nothing more can be dropped until `NEW`.
- Weights are given to the milligram and percentages to four places. A composition is rounded to four
  places before it's compared with the limits, and both of their ends are allowed.
- Materials are exactly what they were stocked as, and the lab makes no errors. A name can't be
  stocked twice, so more of a material is a new lot. A name has up to 32 letters, digits, `-` and `_`.
- A number may begin or end with its point, but a range with three dots in a row is refused. So write
  `Ti=.1..0.5`, and not `Ti=.1...5`.
- Commands may be in either case, and so may `none` and `LATE`, but names and elements' symbols have
  to match exactly.
- The accounts cover only what was charged. Metal that burns in air counts as slag, without the air's
  oxygen, and the melt takes up no gas.
- If all of the melt would have boiled away at the handbook's rates, but some is left, there's no
  estimate and no trim (`ERR no_estimate`). To pour it then takes the override.
- A trim's forecast takes the lock from `OPEN OUTER` to `CLOSE INNER`, even if it's already loaded and
  pumped. It leaves the lock alone only if there's nothing at all to drop.
- The slowest `TRIM 3600`, and any `CHARGE`, answers within ten seconds.
- A trim adds nothing if the melt will be within its limits anyway. Otherwise it adds as little weight
  as it can, while aiming a quarter of the way into each limit, or 0.25% if that's less. It stops
  short of a margin where the rest would come at over 5% of the melt's weight for a whole one.
- Limits of `0..100` are no limit, so they don't keep an element from being a stray. What's waiting in
  the lock isn't part of the estimate that decides it.
- In a hot melt a trim may overshoot its margins. A lighter one is looked for if that adds over 0.5% of
  the melt.
- The melt's weight, for the 5%, is what the crucible holds now, solid or not, without the lock.
- If only part of a margin can be had, as when the shelf runs short, it's had if the whole would have
  taken no more than 5% at the same rate. A margin that's too dear still settles ties.
- A charge has its margin if its shares, rounded to four places, are as far inside each limit as a
  trim aims to be. A lower limit of 0 and an upper one of 100 need none. Limits with no top count as
  ending at twice their bottom.
- A late element's margin is worked out as if its lower limit were 0. So with `LATE=Mn`,
  `Mn=0.1..0.3` gives the same charge as `Mn=..0.3`.
- A charge aims at its limits as they're written. It takes a share that only rounds to a limit where
  that saves over 0.03% of the cost, or nothing else will do.
- A charge's forecast keeps the power as it's set for the 30 seconds in the lock.
- A price of 0 is a price, so a charge may use that material, and `COST` doesn't list it as unpriced.
- A caller that's silent for an hour is disconnected.
