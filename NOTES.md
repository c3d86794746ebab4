# Notes

## Open questions
None.

## Rules that must always hold
1. Every gram of each element that went into the crucible is in the crucible, a sample, a loss or the
   ingot. None appears and none vanishes.
2. The air lock's two doors are never open together.
3. The crucible is never overfilled. An addition that would overfill it is refused.
4. Nothing is poured outside the estimated composition limits, or on a stale result, without an
   explicit override. `READY` says yes exactly when `POUR` would work.
5. The furnace knows nothing of a sample until its result has come back. No estimate or proposal rests
   on a true rate or the true composition, so a charge is the same for every seed.
6. A proposal is on the shelf, fits the crucible with what's in the lock, and has a forecast within
   the limits, but for the lower limits of a charge's late elements. A charge is also priced, and its
   forecast has the weight that was asked, or up to a gram more.
7. With the inner door closed, `ADD` accepts any proposal's `add` straight away. When a proposal is
   made as README.md says, the estimate comes to its composition, but for what the furnace can't know.
8. Margins never add over 5% of the melt's weight to a trim. That's the weight in the crucible now,
   solid or not, without the lock, and strays count double toward it. Nothing is added for a margin
   that alone would take more, though it still settles ties. Any part of a margin is judged by what
   the whole would take at that rate, so a trim may stop partway into one.
9. A refused command changes nothing, and neither does a proposal. No price changes a trim, or what a
   pour takes.
10. An accepted `ADD` leaves the furnace exactly as the commands that it's short for would, and no other
    caller's request comes between its steps.

## Other rules
### Requests
- Commands may be in either case, and so may `none` and `LATE`, but names and elements' symbols have
  to match exactly.
- A name has up to 32 letters, digits, `-` and `_`. It can't be stocked twice, so more of a material is
  a new lot.
- A number may end with its point, but a range with three dots in a row is refused. So write
  `Ti=.1..0.5`, and not `Ti=.1...5`.
- A fault in the arguments is refused first. `CHARGE` then gives `already_charged` ahead of
  `no_target`. Its steps have the ranges of `POWER` and `WAIT`, and `LATE` comes last and names each
  element once.
- `ADD` tests its portions in the order that they're written, each as a `LOAD` after the earlier ones,
  and may name a material more than once.
- A price of 0 is a price, so a charge may use that material, and `COST` doesn't list it as unpriced.
  Every cost is summed exactly, and then rounded to the hundredth, half up.
- The slowest `TRIM 3600`, and any `CHARGE`, answers within ten seconds.
- A caller that's silent for an hour is disconnected.

### The furnace
- The crucible's 25 kg is judged by weight, and not by volume. An overfill is refused at `LOAD`,
  counting what's already in the lock, so that a drop always fits.
- Only additions go through the air lock. Samples have a port of their own.
- Materials are exactly what they were stocked as, and the lab makes no errors. The rates of heating
  and loss are plausible, but aren't fitted to any real furnace.
- The accounts cover only what was charged. Metal that burns in air counts as slag, without the air's
  oxygen, and the melt takes up no gas.
- The liquidus is the main element's melting point, less 2.5 °C for each percent of the others. Where
  another element has over two thirds of the main one's weight, their melting points are blended.
- A composition is rounded to four places before it's compared with the limits, and both of their ends
  are allowed.
- For a stale result, what its sample left is weighed to the nearest milligram, as `STATUS` shows it.
  `RESULT`, `ESTIMATE` and `TRIM` go on answering once it's stale.
- If all of the melt would have boiled away at the handbook's rates, but some is left, there's no
  estimate and no trim (`ERR no_estimate`). To pour it then takes the override.
- No override pours a melt that's partly solid, or less than 50 °C above its liquidus.
- A pour turns the power off and ends the heat. Nothing more can be dropped until `NEW`.
- A request is refused as `crucible_empty` only if the crucible is empty.

### Proposals
- A forecast drops the additions with what's in the lock after 30 seconds, at the power that's set, and
  they chill the melt. It takes the lock from `OPEN OUTER` to `CLOSE INNER`, even if it's already loaded
  and pumped, and a trim's leaves it alone only if there's nothing at all to drop. Metal that hasn't
  melted counts in its weight and composition.
- A lower limit of 0 and an upper one of 100 are no limit. They need no margin, and don't keep an
  element from being a stray. For their margin, limits with no top count as ending at twice their
  bottom, and a late element's as beginning at 0.
- What's waiting in the lock isn't part of the estimate that decides what's a stray. The shelf and the
  crucible go by a stray's real grams.
- In a hot melt a trim may overshoot. A lighter one is looked for if that adds over 0.5% of the melt.
- A charge aims at its limits as they're written, but is judged by its rounded shares, for its margin
  too. It takes a share that only rounds to a limit where that saves over 0.03% of the cost, or nothing
  else will do.
