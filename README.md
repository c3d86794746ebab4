# Alloy Melting Furnace
A simulated 25 kg vacuum furnace, for rehearsing melt recipes. Callers pump it down, set its power, take samples and drop additions through an air lock. The melt loses its volatile elements as they work, and lab results take five minutes. So the furnace brings each result up to date, proposes trims from the materials in stock, and says whether the melt is ready to pour.

    stet build
    tmp/main --listen 127.0.0.1:7000

Then connect with any line client, or send it a whole recipe from bash:

    exec 3<>/dev/tcp/127.0.0.1/7000
    cat examples/alloy-718.txt >&3
    timeout 1 cat <&3

examples/alloy-718-cheapest.txt makes the same alloy from the first charge that `CHARGE` proposes, and makes that charge and its trim by one `ADD` each.

Every caller works the same furnace, and there's no sign-in. Nothing is saved, but the same commands always give the same heat.

## The protocol
A request is a line of words, and `#` begins a comment. The reply is `OK` with any `key=value` fields, or `ERR` and a reason from src/refusal.stet. `OK lines=n` is followed by n lines. A line that isn't a command, or is over 8,192 bytes, closes the connection.

The units are grams, percent by weight, seconds, °C, millibars and kilowatts. The elements are Ni, Fe, Co, Cr, Mo, W, Nb, Ti, Al, Cu, Mn, Si, Mg, C, O and N.

| Request | What it does |
|-|-|
| `NEW`, `NEW 7` | Starts afresh, with no stock. The seed (1 by default) puts each element's rate of loss up to 30% away from the handbook rate that the furnace assumes. With seed 0, the handbook is right. |
| `STOCK FeCr 2000 Cr=70 Fe=30` | Adds a material to the stock, up to 100 of them, of up to a tonne each. |
| `PRICE FeCr 4.25`, `PRICE FeCr none` | Sets or removes a material's price per kilogram, from 0 to 1,000,000. Trims go by weight, and may use any material, priced or not. |
| `TARGET Cr=17..21 Ni=50.. O=..0.005` | Replaces the composition limits. Other elements have none. |
| `PUMP CHAMBER` | Starts the pump, which reaches a working vacuum in five minutes. |
| `ARGON 100` | Stops the pump and adds argon up to this pressure, which slows evaporation. |
| `VENT` | Stops the pump and lets air in, which burns the reactive elements. |
| `POWER 12.5` | Sets the power, up to 40. About 12 holds 1500 °C. |
| `WAIT 300` | Lets up to an hour pass. Only this and `ADD` move the clock. |
| `OPEN OUTER`, `CLOSE OUTER` | Opening the lock's outer door fills the lock with air. |
| `LOAD FeCr 150.5`, `UNLOAD` | Puts a portion in the lock, or everything back on the shelf. The outer door has to be open. |
| `PUMP LOCK` | Pumps the lock until a door opens. It needs about 30 seconds. |
| `OPEN INNER`, `CLOSE INNER` | The inner door opens only if the lock has at most a millibar more air than the chamber. |
| `DROP` | Drops the lock's load into the crucible. The inner door has to be open. |
| `ADD ni:4625,cr:2375`, `ADD none` | Takes portions through the lock and drops them, in 30 seconds. See below. |
| `SAMPLE` | Sends 50 g to the lab, once everything is molten, up to 200 times in a heat. |
| `RESULT 1` | Gives a sample's composition, from 300 seconds after it was taken. |
| `ESTIMATE` | Gives the composition that the furnace believes it has now, and the age of the sample behind it. |
| `TRIM`, `TRIM 600` | Proposes additions for a pour that many seconds from now (30 to 3600, and 180 by default), as in `OK add=NiMn:49.062,NiMg:5.345`, and gives the composition to expect. `ADD` makes them. `ERR no_trim blocked_by=O` names what its search couldn't bring within the limits. |
| `CHARGE 19000 0:270 35:1290 LATE=Ti,Al` | Proposes the cheapest first charge that leaves this weight after a melt-down. `ADD` makes it. See below. |
| `READY` | Says whether `POUR` would work, and if not why, as in `OK ready=no why=outside_limits low=Ti,Al`. |
| `POUR`, `POUR OVERRIDE` | Pours the ingot, and gives its true composition. Without the override, it takes a target, a lab result that isn't stale, and an estimate within the limits. |
| `STATUS`, `SHELF` | Gives the gauges, or the stock with any prices. |
| `COST` | Gives the cost of all that has been dropped in this heat, at the present prices, as in `OK cost=152.25 unpriced=scrap`. It lists any dropped materials that have no price. Every cost is summed exactly, and then rounded to the hundredth, half up. |
| `BALANCE` | Gives the true accounts, which the estimate can't see: each element's grams charged, and how many are solid, in the melt, in samples, lost as vapor, gas or slag, and in the ingot. |

## An addition in one line
`ADD ni:4625,cr:2375,scrap:3000` is short for `OPEN OUTER`, a `LOAD` for each portion, `CLOSE OUTER`, `PUMP LOCK`, `WAIT 30`, `OPEN INNER`, `DROP` and `CLOSE INNER`. The reply is that of the `WAIT`, as in `OK time=30`. No other caller's request comes between those steps.
- Its argument is written like the value of `add` in a proposal, so that can be pasted. A line holds any proposal. Names and weights are as in `LOAD`, and a material may be named more than once.
- Whatever is already in the lock is dropped with the portions, and `ADD none` drops just that. With an empty lock, `ADD none` is short for `WAIT 30` alone, whatever the doors and pumps are doing.
- After any fault in its argument, it's refused as the first of those commands that would be, and then none of them is done. So it gives `other_door_open` if there's something to drop and the inner door was left open.

## When a result is stale
The estimate rests on the latest result that's back. That result is stale if either of these is so:
- Its sample was taken more than 900 seconds ago.
- All that has been dropped since its sample was taken weighs more than a tenth of what that sample left in the crucible. Drops while it was at the lab count, and what's waiting in the lock doesn't.

`READY` then gives `stale_result`, and `POUR` takes the override, until a newer result is back that isn't stale. `RESULT`, `ESTIMATE` and `TRIM` go on answering.

## What a trim promises
`TRIM n` forecasts the heat as a caller works it:
- The additions, with whatever is already in the lock, are dropped 30 seconds from now, and the pour is n seconds from now. So close the inner door if it's open, send `ADD` with the proposal's `add`, or the commands that it's short for, and then wait out the rest. That goes for `add=none` too.
- They chill the melt, as any drop does.
- The power and the chamber's pump stay as they're set, and the temperature and pressure move accordingly.
- No lab result comes back meanwhile.

The estimate at the pour is then the composition that `TRIM` gave, but for what the furnace can't know. The true melt may lose weight, melt or freeze at another pace than the estimate of it, which moves the temperature.

The forecast counts metal that hasn't melted, so a trim of a kilogram or two may need more power, or more time, before it can be poured. And a heavy trim, or a long wait, can leave the result stale by then. So ask `READY` before you pour. Neither promises anything of the true composition, which the estimate may have wrong.

## What a trim chooses
A trim is the lightest that meets the limits, plus what it takes to end a margin inside each of them.
- All of its margins together add at most 5% of the melt's weight.
- Nothing is added just for a margin that alone would take more than that, so a trim may end right on a limit.
- An element is a *stray* if it has no limit and is under 1% of the present estimate. Wherever a trim is chosen by weight, that 5% included, each gram of a stray that it adds counts as two. The shelf and the crucible go by real grams.
- So a stray may still be proposed, as a deoxidizer or when nothing else will do. A limit keeps it out, as in `Cu=..0.1`.

## The first charge
`CHARGE 19000 0:270 35:1290 12:2100 LATE=Ti,Al,Mn,Mg` proposes a load that leaves 19,000 g in the crucible, or up to a gram more. It changes nothing.
- The weight is from 100 to 25,000 g. The melt-down has one to eight steps of kilowatts:seconds, in the ranges of `POWER` and `WAIT`, and 5,400 seconds at most in all.
- The load takes 30 seconds through the lock, as a trim does: by `ADD` with the proposal's `add`, or the commands that it's short for. Then each step is a `POWER` and a `WAIT`. The chamber's pump stays as it's set. The forecast allows for all that evaporates or reacts.
- Only priced materials are proposed. Whatever is already in the lock is part of the charge, priced or not, so scrap can be forced in.
- `LATE` is optional, and comes last. It names elements that a trim will add, each once. They're treated as having no lower limit.
- If a charge can end a trim's full margin inside every limit, it's the cheapest of those, with `margin=yes`. Otherwise it's the cheapest within the limits, with `margin=no`. It aims to be within 0.1% of the least cost.

The reply is like `OK add=ni:7025,cr:2975 cost=170.25 margin=yes solid=10000 Ni=70.25 Cr=29.75`. `cost` covers just those additions. `solid` is the grams still unmelted at the end, which count in the weight and the composition. The estimate then comes to that composition, but for what the furnace can't know, as with a trim.

After any fault in its arguments, it's refused as `already_charged` once anything has been dropped in this heat, and then as `no_target`. `ERR no_charge blocked_by=weight` means that the stock, the lock or the crucible rules out that weight whatever the limits are. Otherwise `blocked_by` names elements, as in `TRIM`.

## Known limits
- **The liquidus is rough.** It's worked out from the main elements' melting points, and knows no eutectics. So it can be hundreds of degrees out for an alloy such as `Ni=50 Cr=50`.
- **The search for a trim can miss one.** `no_trim` means that none was found, and not that there is none. The search often misses if a limit's two ends are the same, or it's only a few milligrams wide, as it may be in a melt of 100 g. Otherwise a miss is rare. Of 3,000 drawn Ni-Cr heats (1 to 10 kg, 12 to 25 kW, 180 to 3,600 seconds), 36 got `no_trim`, and a search by bisection found no trim for those either. Of 1,500 odd mixtures that were known to have a trim, 4 were refused.
- **It can miss the lightest trim too,** and the 5% for margins is counted from the lightest that it found. In 2 of 400 hot Ni-Cr heats it proposed over a kilogram too much, where the lightest trim was so rich in chromium that it barely melted. What a margin would take is judged by a linear model, so in a melt that's reacting or boiling, one that's near 5% may be judged wrongly.
- **A trim for a melt that's mostly boiling away may end far from its forecast,** with a seed other than 0, and may weigh more than the melt. In that trial of 3,000, 712 trims had such a seed and no lab result. Of those, 154 ended over 0.25 from their chromium, and a few left nothing in the crucible. So lower the power or ask for a shorter time, if you can.
- **The search for a charge can miss too.** It may then refuse, even by `blocked_by=weight`, or give up the margin, or propose one that's more than 0.1% too dear. In a trial of 1,140 drawn charges, a longer or a different search did better in 25. That was 5 of 400 nickel and iron alloys, 1 of 300 that stayed cold, 13 of 400 odd mixtures, and 6 of 40 that had a hundred odd materials and the longest melt-down. The worst cost nearly three times as much as it had to. A miss is likeliest with many materials, where a charge only partly melts or mostly boils away, or where a limit is so narrow that a milligram matters.
- **The cheapest charge sits on its margins,** and may use any element that has no limit as a filler. Late additions thin the others out, so the trim may have to make those up too.

## What's proved
The numbers are those of the rules in NOTES.md. The proofs are about requests that end in a reply. A panic isn't ruled out, and would close that connection and leave the furnace as it was.

The forecasts in rules 6 and 9 are proved exact only for a heat with *no surprises*: no lab result comes back, and each second the melt loses, melts and freezes just as much weight as the estimate of it does (src/promise.stet). With a seed other than 0, a melt only comes close to that, and how close is only tested. In one trial of about 3,000 trims of a nickel alloy, all but 14 came within 0.001 in every share, and the worst was 0.019 out after an hour. Odd mixtures have been over 3 out.

1. **The accounts.**
   - Each element's grams in the crucible, the samples, the losses and the ingot add up exactly to what was charged, and none is negative.
   - A load moves just that weight of the named material from the shelf to the lock, and unloading puts each material back. A drop empties the lock, leaves the shelf alone, and charges each element with its share of each material. Nothing else takes from the stock or adds to the charge.
   - Each sample takes exactly 50 g from the melt. A pour puts all that's in the crucible into the ingot, element by element.
   - How much melts, evaporates or reacts is only tested.
2. **The doors** are never open together: the furnace has no such state, and opening one is refused while the other is open. An open door stays open until that door is closed, or a new heat begins. An `ADD` that drops something closes the outer one, as one of its steps. Loading and unloading need the outer door open, and dropping the inner one.
3. **The crucible** and the lock never hold more than 25 kg between them. With the outer door open, a load is refused as an overfill exactly when it would pass that, and is accepted if it fits and is on the shelf.
4. **Pouring.**
   - Only a pour puts metal in the ingot. The server overrides one only if the line that it has just read is the two words `POUR OVERRIDE`, in either case, ahead of any comment.
   - Without the override, a melt that's fit to pour (molten, and hot enough) is poured exactly when there's a target, a lab result that isn't stale, and an estimate within the limits. `READY` says yes in just those cases. The limits are the ones that were last set in that heat.
   - Working out the estimate, whether the melt is fit to pour, and which reasons a refusal gives are only tested.
5. **What the furnace knows.**
   - A sample gives out its result from five minutes after it was taken, and not before. The result is the melt's composition when it was sampled. The furnace is given no result sooner for its estimate, and none later.
   - Three things are hidden: pending results, the seed's true rates and the melt's true composition. Two furnaces that differ only in those give the same replies to `ESTIMATE`, `TRIM` and `CHARGE`. After any command that both accept, they still believe the same of the melt, so long as their temperatures and returned results have agreed (src/knowledge.stet).
   - The gauges aren't hidden. They are the temperature, the pressure and the weight in the crucible. True losses move the weight, and so the temperature and the room for a trim.
   - This doesn't cover the other replies, some of which show the truth on purpose. `BALANCE` has it all, even what's in a pending sample. `STATUS`, `READY`, `SAMPLE` and `POUR` go by the true liquidus or by what's really molten.
6. **Trims.** The composition that a trim says to expect is the forecast for just the proposed weights and what's in the lock, from the furnace's own estimate and gauges.
   - With no surprises, the estimate at the pour is exactly the forecast for the load that was dropped, whether by `ADD` or by the commands that it's short for. The same goes for a caller who has nothing to drop, whether they send `ADD none` or just wait.
7. **A refused command** changes nothing, even an `ADD` whose earlier steps would have been accepted. A request is refused as `crucible_empty` only if the crucible is empty.
8. **Charges.**
   - A charge proposes only stocked materials that have a price, and only while nothing has been dropped.
   - Its composition and its `solid` are the forecast for just the proposed weights and what's in the lock. Its cost is for the proposed weights alone.
   - It has `margin=yes` exactly when every share is the full margin inside its limits, leaving out the lower limits of late elements.
9. **A charge's forecast.**
   - With no surprises, once a caller has dropped a load and worked the steps, the estimate is exactly the forecast for that load.
   - That every seed gives the same charge is only tested. Rule 5 proves it where the gauges are the same.
10. **Prices.**
    - `PRICE` sets or removes just that material's price, and changes nothing else. Two furnaces that differ only in their prices give the same reply to `TRIM`, and setting one doesn't change whether a pour is taken. A proposal only reads the furnace.
    - A cost is the exact sum of its weights at their prices, rounded half up. That `COST` uses the weights that were dropped is only tested.
11. **An addition in one line.**
    - An `ADD` is accepted exactly when each of the commands that it's short for would be. It then leaves the same furnace as they would, and has the reply of their `WAIT`. Otherwise it has the first of their refusals (src/promise.stet).
    - An accepted one takes from the shelf just the sum of each material's portions, and leaves the lock empty. Both doors are then closed, unless there was nothing to drop, when they're as they were.
    - Reading its list, and that no other caller's request comes between its steps, are only tested.

## What's checked at run time
Each proposed trim is checked, on every call, to be in stock, to fit, and to have a forecast within the limits. Each proposed charge is checked in the same way, but for the lower limits of late elements, and to have a forecast with the weight that was asked, or up to a gram more. It's proved that neither is proposed unless it passes.

A trim with margins is also checked to count as no more than the lightest that was found, plus 5% of the melt (rule 13).

## What's only tested
- The physics, how close the estimate is to the truth, that a light trim or the cheapest charge is found when there is one, and what `blocked_by` names.
- Which elements are strays and what they count as, and that nothing is added for a margin that's too dear. Drawn cold trims are held to a plain model of those rules and of the 5%.
- That any proposal can be pasted (rule 12). Only `ADD none` with an empty lock is proved to be accepted.
- That each request's other words are read correctly and reach the right function, and that each reply shows the right values.
- What happens when callers act at the same time.

The time that a proposal takes is measured by hand, since scripts run on an unoptimized build. Each search stops after a counted amount of work. The slowest `TRIM 3600` of about 1,000, each with 100 materials and a limit on every element, took 3.2 seconds. The slowest `CHARGE` of about 1,900 took 3.9 seconds.

Random heats hold each reply to the rules, from a cold start and from a melt. After each step, they try an `ADD` against the commands that it's short for. A test fails if fewer than a fifth of a fixed set of them reach a lab result, make a trim, have an `ADD` accepted, go stale in each of the two ways, or are poured without the override.
