# Notes

## Open questions
- **Should the furnace run in real time?** It doesn't: its clock moves only when a caller waits, so a
  recipe takes a moment to rehearse and gives the same result every time.
- **Do samples also go through the air lock?** Only additions do. Samples have a port of their own.
- **Is an estimate that no sample backs good enough to pour on?** It isn't. Like a pour outside the
  limits, or with no limits set, that takes the override.
- **How large is the furnace?** The spec gives no numbers. The crucible holds 25 kg, judged by weight
  and not by volume, and the lab takes five minutes. The rates of heating and loss are plausible, but
  aren't fitted to any real furnace.

## Rules that must always hold
1. Every gram of each element that went into the crucible is in the crucible, a sample, a loss or the
   ingot. None appears and none vanishes.
2. The air lock's two doors are never open together.
3. The crucible is never overfilled. An addition that would overfill it is refused.
4. Nothing is poured outside the estimated composition limits without an explicit override.
5. The furnace knows nothing of a sample until its result has come back.
6. A proposed trim is in stock, fits in the crucible, and brings the estimate within the limits.
7. A refused command changes nothing.
