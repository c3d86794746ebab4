# Reviews

## 2027-01-09, at 32f9d26
**No bug was found.** All of this was tried on the built server:
- The `ADD` ticket's cases and both recipes. Odd numbers and names, lines of 1,024 and 1,025 bytes, a line cut short, and the edges of an overfill and of a stale result.
- 3,797 random heats, with each `ADD` on one server and its commands on another. Replies and states agreed, the accounts balanced, and nothing panicked. Their 863 charges and 5,100 trims were all accepted when made, and with seed 0 and no result pending, each came within 0.001 of its forecast.
- Trims and charges for limits that were set around a known answer. The search missed 71 of 30,992 trims and 3 of 306 charges, mostly in small or badly burned melts.
- 377 of the longest proposals, with 100 materials, many ties and limits on every element. The slowest took 3.5 seconds.
- Eight callers racing `ADD`s to a full crucible while two watched, 120 `CHARGE`s sent at once, a stranger's `NEW`, an HTTP request and a restart.

### Gaps for the owner to decide
README.md names each of these. Commands are separated here by semicolons.
1. **A trim is usually missed if much of the melt would boil away before the pour.** The misses that were accepted were described as rare, and these aren't. Send `NEW 0; STOCK ni 30000 Ni=100; STOCK cr 5000 Cr=100; PUMP CHAMBER; ADD ni:800,cr:200; WAIT 270; POWER 20; WAIT 1200; TARGET Cr=19..21`. `TRIM 900` gives `ERR no_trim blocked_by=Cr`, though `ADD ni:375,cr:425; WAIT 870` ends at `Cr=20.1128`. `TRIM 1800` gives a bare `ERR no_trim`, though `ADD ni:328,cr:1172; WAIT 1770` ends at `Cr=19.5085`. Of 100 such heats (1 to 10 kg, 12 to 25 kW, 180 to 3,600 seconds), 16 were refused, and each of those had a trim. All were at 16 kW or more, and the trims that were found by hand weighed 800 g or more.
2. **A proposal can't always be pasted.** With 60 priced lots of 300 g, named like `returns-lot-2027-01`, `CHARGE 15000 0:1` proposes a list of 1,199 bytes. Its `ADD` gives `ERR line_too_long` and closes the connection. A trim's `add=none` gives `ERR lock_empty`, and any trim gives `ERR other_door_open` if the inner door is open. Each leaves the furnace as it was, but after those last two a piped recipe goes on, 30 seconds early and with nothing added.
3. **Any caller can wipe another's heat.** A second connection's `NEW` empties the stock and the crucible, and the first isn't told. So does a restart.
4. **The cheapest charge may be another alloy.** After the ticket's small stock and `STOCK mg 5000 Mg=100; PRICE mg 3`, `CHARGE 10000 0:1` proposes 9.5% of magnesium, with `margin=yes`, since the target gives it no limit.
5. **`READY` can say yes to a melt that's really outside its limits,** as SPEC.md allows. Send `NEW 7; STOCK a 30000 Ni=98 Mn=2; PUMP CHAMBER; ADD a:10000; WAIT 270; POWER 40; WAIT 800; POWER 12; SAMPLE; WAIT 900; TARGET Mn=0.15..0.16`. The estimate is `Mn=0.1537`, and `POUR` gives `within_limits=no` and `Mn=0.1459`.
6. **A trim of an odd mixture can end far from its forecast,** with a seed other than 0. One that was mostly nitrogen promised `N=63.1042` and came to 66.3291, where README.md gave 0.35 as the most. Another, for a melt of 0.7 g, boiled away altogether. Of about 550 trims of nickel and chromium, the worst was 0.0025 out.

## 2027-01-09, a second review, at 2711f56
**One bug was found.** This review looked at what a trim chooses, where the first looked at whether one is found and keeps its forecast. All of this was tried on the built server:
- 16,509 heats of ten common alloys, each a little outside its limits, and the 13,396 trims that they got. For 2,764 of those trims and 461 refusals, other limits were tried in search of a better answer. One refusal had a trim.
- 1,897 random heats against a separate model of README.md's rules for results, staleness and `COST`, with several samples at the lab at once and drops a milligram either side of a tenth. They agreed.
- A recipe with CRLF, with a typo, and 150 times over on one half-closed connection. Tabs, Latin-1, a byte-order mark and huge exponents. A `NEW` and a hang-up during a slow `TRIM`.
- 255 proposals from 100 materials, most with lots that nearly tie. Run alone, the slowest `TRIM 3600` took 6.7 seconds, where README.md gives 3.5. It took 11 with two other servers busy on the same four cores.

### Bug
1. **A trim adds far over 5% of the melt just for margin, when several elements are near their upper limits.** A melt that needed 3 g then can't be poured.
   - **Input:** `NEW 0; STOCK m 10000 Ni=97.651 Ti=1.14 Al=0.79 Si=0.34 C=0.079; STOCK ni 5000 Ni=100; STOCK NiMg 200 Ni=85 Mg=15; PUMP CHAMBER; ADD m:10000; WAIT 270; ARGON 100; POWER 35; WAIT 900; POWER 12; WAIT 600; SAMPLE; WAIT 300; TARGET Ti=0.65..1.15 Al=0.2..0.8 Si=0.15..0.35 C=0.02..0.08 Mg=0.002..0.01; TRIM`. The melt weighs 9,950 g, and only Mg is outside its limits.
   - **Right answer:** about `add=NiMg:2.793`. NOTES.md says that a trim adds as little as it can, and "settles for less margin where that would take over 5% of the melt's weight". Here the margin would take 11% for Ti, 13% for Si, and 21% for Al or C, so none is worth having. After `ADD NiMg:2.793; WAIT 150`, `POUR` gives `within_limits=yes`. `TRIM` proposes just that if the target has Mg and any one of the four.
   - **What it did:** `OK add=ni:1111.075,NiMg:3.105`, which is 11% of the melt. After that `ADD` and `WAIT 150`, `READY` gives `why=not_molten,stale_result`, and `POUR` is refused. The default seed does the same.
   - **How often:** 27 of the 2,764 trims above were heavier than another that met the limits by over 5.5% of the melt, though perhaps not all for this reason. In 10, the extra weight made the result stale.

### A gap for the owner to decide
1. **A trim may dilute with any element that has no limit, to save a fraction of a gram.** README.md warns of fillers only for a charge. Send `NEW 0; STOCK ni 30000 Ni=100; STOCK cr 5000 Cr=100; STOCK graphite 1000 C=100; PUMP CHAMBER; ADD ni:7800,cr:2200; WAIT 270; POWER 35; WAIT 900; POWER 12; WAIT 600; SAMPLE; WAIT 300; TARGET Cr=19..21; TRIM`. It proposes `graphite:408.519`, where `ni:408.692` would do. That leaves 4% of carbon in a Ni-Cr alloy, and `READY` says yes. With tungsten stocked in place of the graphite, it proposes 409 g of that, which isn't molten at the pour, though README.md warns of that only for "a kilogram or two".
