# Reviews

## 2027-01-09, at 32f9d26
**No bug was found.** All of this was tried on the built server:
- The `ADD` ticket's cases and both recipes. Odd numbers and names, lines of 1,024 and 1,025 bytes, a line cut short, and the edges of an overfill and of a stale result.
- 3,797 random heats, with each `ADD` on one server and its commands on another. Replies and states agreed, the accounts balanced, and nothing panicked. Their 863 charges and 5,100 trims were all accepted when made, and with seed 0 and no result pending, each came within 0.001 of its forecast.
- Trims and charges for limits that were set around a known answer. The search missed 71 of 30,992 trims and 3 of 306 charges, mostly in small or badly burned melts.
- 377 of the longest proposals, with 100 materials, many ties and limits on every element. The slowest took 3.5 seconds.
- Eight callers racing `ADD`s to a full crucible while two watched, 120 `CHARGE`s sent at once, a stranger's `NEW`, an HTTP request and a restart.

### Gaps for the owner to decide
README.md names each of these. Commands are separated here by semicolons.
1. **A trim is usually missed if much of the melt would boil away before the pour.** The misses that were accepted were described as rare, and these aren't. Send `NEW 0; STOCK ni 30000 Ni=100; STOCK cr 5000 Cr=100; PUMP CHAMBER; ADD ni:800,cr:200; WAIT 270; POWER 20; WAIT 1200; TARGET Cr=19..21`. `TRIM 900` gives `ERR no_trim blocked_by=Cr`, though `ADD ni:375,cr:425; WAIT 870` ends at `Cr=20.1128`. `TRIM 1800` gives a bare `ERR no_trim`, though `ADD ni:328,cr:1172; WAIT 1770` ends at `Cr=19.5085`. Of 100 such heats (1 to 10 kg, 12 to 25 kW, 180 to 3,600 seconds), 16 were refused, and each of those had a trim. All were at 16 kW or more, and the trims that were found by hand weighed 800 g or more.
2. **A proposal can't always be pasted.** With 60 priced lots of 300 g, named like `returns-lot-2027-01`, `CHARGE 15000 0:1` proposes a list of 1,199 bytes. Its `ADD` gives `ERR line_too_long` and closes the connection. A trim's `add=none` gives `ERR lock_empty`, and any trim gives `ERR other_door_open` if the inner door is open. Each leaves the furnace as it was, but after those last two a piped recipe goes on, 30 seconds early and with nothing added.
3. **Any caller can wipe another's heat.** A second connection's `NEW` empties the stock and the crucible, and the first isn't told. So does a restart.
4. **The cheapest charge may be another alloy.** After the ticket's small stock and `STOCK mg 5000 Mg=100; PRICE mg 3`, `CHARGE 10000 0:1` proposes 9.5% of magnesium, with `margin=yes`, since the target gives it no limit.
5. **`READY` can say yes to a melt that's really outside its limits,** as SPEC.md allows. Send `NEW 7; STOCK a 30000 Ni=98 Mn=2; PUMP CHAMBER; ADD a:10000; WAIT 270; POWER 40; WAIT 800; POWER 12; SAMPLE; WAIT 900; TARGET Mn=0.15..0.16`. The estimate is `Mn=0.1537`, and `POUR` gives `within_limits=no` and `Mn=0.1459`.
6. **A trim of an odd mixture can end far from its forecast,** with a seed other than 0. One that was mostly nitrogen promised `N=63.1042` and came to 66.3291, where README.md gave 0.35 as the most. Another, for a melt of 0.7 g, boiled away altogether. Of about 550 trims of nickel and chromium, the worst was 0.0025 out.
