# Alloy Melting Furnace
This is a simulated 25 kg vacuum furnace, for rehearsing a melt recipe before you spend costly metal on it. The melt loses its volatile elements as you work, and a lab result takes five minutes, so it's out of date when it comes. The furnace brings each result up to date, proposes a *trim* of additions from the materials in stock, and says whether the melt is ready to pour.

## Melt, sample, trim and pour
Build the server and start it:

    stet build
    tmp/main --listen 127.0.0.1:7000

Connect with any line client, such as `nc 127.0.0.1 7000`, and send these lines. Each reply is shown after a `#`, which begins a comment, so you can paste them as they are.

    # Stock the shelf, and set the limits.
    NEW 7                            # OK
    STOCK ni 9000 Ni=100             # OK
    STOCK cr 3000 Cr=100             # OK
    STOCK NiMn 500 Ni=40 Mn=60       # OK
    TARGET Cr=19..21 Mn=0.5..1       # OK

    # Melt 10 kg under vacuum, and then hold it under argon.
    PUMP CHAMBER                     # OK
    ADD ni:7900,cr:2000,NiMn:100     # OK time=30
    WAIT 270                         # OK time=300
    POWER 35                         # OK
    WAIT 900                         # OK time=1200
    POWER 12                         # OK
    WAIT 600                         # OK time=1800
    ARGON 100                        # OK

    # Sample it. Most of the manganese has boiled off.
    SAMPLE                           # OK sample=1 taken_at=1800 due_at=2100
    WAIT 300                         # OK time=2100
    RESULT 1                         # OK taken_at=1800 Ni=80.1677 Cr=19.7411 Mn=0.0912
    READY                            # OK ready=no why=outside_limits low=Mn

    # Ask for a trim, paste it into ADD, and pour 180 seconds after asking.
    TRIM                             # OK add=NiMn:88.779 Ni=79.8106 Cr=19.5642 Mn=0.6252
    ADD NiMn:88.779                  # OK time=2130
    WAIT 150                         # OK time=2280
    READY                            # OK ready=yes
    POUR                             # OK weight=9896.367 within_limits=yes Ni=79.8109 Cr=19.564 Mn=0.6251

There are two longer recipes. examples/alloy-718.txt works the air lock by hand, and examples/alloy-718-cheapest.txt begins with the cheapest charge. You can send one from bash:

    exec 3<>/dev/tcp/127.0.0.1/7000
    cat examples/alloy-718.txt >&3
    timeout 1 cat <&3

## The commands
A request is a line of words that ends in a newline. If a caller stops sending partway through a line, that line isn't carried out and gets no reply. A line that isn't a command, or is over 8,192 bytes, closes the connection. A reply is `OK` with any `key=value` fields, or `ERR` and a reason from src/refusal.stet. `OK lines=n` is followed by n lines.

The units are grams, percent by weight, seconds, °C, millibars and kilowatts. The elements are Ni, Fe, Co, Cr, Mo, W, Nb, Ti, Al, Cu, Mn, Si, Mg, C, O and N.

Seconds, seeds and samples' numbers are plain digits. Any other number may also be written like `+5`, `.5` or `1e3`. Weights go to the milligram and percentages to four places, and a finer one, such as a weight of `1e-4`, gives `ERR bad_arguments`.

| Request | What it does |
|-|-|
| `NEW`, `NEW 7` | Starts afresh, with no stock. The seed (0 to 4,294,967,295, and 1 by default) puts each element's rate of loss up to 30% away from the handbook rate that the furnace assumes. With seed 0, the handbook is right. |
| `STOCK FeCr 2000 Cr=70 Fe=30` | Adds a material to the stock, up to 100 of them, of up to a tonne each. |
| `PRICE FeCr 4.25`, `PRICE FeCr none` | Sets or removes a material's price per kilogram, from 0 to 1,000,000. Trims go by weight, and may use any material, priced or not. |
| `TARGET Cr=17..21 Ni=50.. O=..0.005` | Replaces the composition limits. Other elements have none. |
| `PUMP CHAMBER` | Starts the pump, which reaches a working vacuum in five minutes. |
| `ARGON 100` | Stops the pump and adds argon, which slows evaporation, up to this pressure. That has to be over 0, and at most 1,000. |
| `VENT` | Stops the pump and lets air in, which burns the reactive elements. |
| `POWER 12.5` | Sets the power, up to 40. About 12 holds 1500 °C. |
| `WAIT 300` | Lets up to an hour pass. Only this and `ADD` move the clock. |
| `OPEN OUTER`, `CLOSE OUTER` | Opening the lock's outer door fills the lock with air. |
| `LOAD FeCr 150.5`, `UNLOAD` | Puts a portion in the lock, or everything back on the shelf. The outer door has to be open. |
| `PUMP LOCK` | Pumps the lock until a door opens. It needs about 30 seconds. |
| `OPEN INNER`, `CLOSE INNER` | The inner door opens only if the lock has at most a millibar more air than the chamber. |
| `DROP` | Drops the lock's load into the crucible. The inner door has to be open. |
| `ADD ni:4625,cr:2375`, `ADD none` | Takes portions through the lock and drops them, in 30 seconds. See below. |
| `SAMPLE` | Sends 50 g to the lab, once everything is molten, up to 200 times in a heat. |
| `RESULT 1` | Gives a sample's composition, from 300 seconds after it was taken. |
| `ESTIMATE` | Gives the composition that the furnace believes it has now, and the age of the sample behind it. |
| `TRIM`, `TRIM 600` | Proposes additions for a pour that many seconds from now (30 to 3600, and 180 by default), and gives the composition to expect. See below. |
| `CHARGE 19000 0:270 35:1290 LATE=Ti,Al` | Proposes the cheapest first charge that leaves this weight after a melt-down. See below. |
| `READY` | Says whether `POUR` would work, and if not why. |
| `POUR`, `POUR OVERRIDE` | Pours the ingot, and gives its true composition. Without the override, it takes a target, a lab result that isn't stale, and an estimate within the limits. |
| `STATUS`, `SHELF` | Gives the gauges, or the stock with any prices. |
| `COST` | Gives the cost of all that has been dropped in this heat, at the present prices, and lists any of it that has no price, as in `OK cost=152.25 unpriced=scrap`. |
| `BALANCE` | Gives the true accounts, which the estimate can't see: each element's grams charged, and how many are solid, in the melt, in samples, lost as vapor, gas or slag, and in the ingot. |

### Additions
`ADD` is short for `OPEN OUTER`, a `LOAD` for each portion, `CLOSE OUTER`, `PUMP LOCK`, `WAIT 30`, `OPEN INNER`, `DROP` and `CLOSE INNER`. If any of those would be refused, it gives the first such refusal and does none of them.

Whatever is already in the lock is dropped with the portions, and `ADD none` drops just that. With an empty lock, `ADD none` only waits 30 seconds, whatever the doors and pumps are doing.

### Stale results
The estimate rests on the latest result that's back. That result is stale if its sample was taken over 900 seconds ago, or if all that has been dropped since it was taken weighs over a tenth of what it left in the crucible. `READY` then gives `stale_result`, and `POUR` takes the override, until a fresh result is back.

### Trims
To make a trim, close the inner door, paste the proposal's `add` into `ADD`, even if it's `none`, and wait out the rest of the time. Leave the power and the chamber's pump as they're set. Unless a lab result comes back meanwhile, the estimate then comes to the composition that `TRIM` gave, but for what the furnace can't know. Ask `READY` before you pour, since a heavy trim may not have melted, and it or a long wait may leave the result stale.

A melt that will be within its limits anyway gets `add=none`. Any other gets the lightest trim that meets them, plus what it takes to end a *margin* inside each. A margin is a quarter of the limits' width, or 0.25% if that's less. Margins add at most 5% of the melt's weight, and one that's too dear is given up, so a trim may end right on a limit.

An element is a *stray* if it has no limit and is under 1% of the estimate. Each gram of a stray counts as two when a trim is chosen, but one may still be proposed, as a deoxidizer or when nothing else will do. A limit such as `Cu=..0.1` keeps it out.

`ERR no_trim blocked_by=O` names what the search couldn't bring within the limits. It names nothing if the whole melt would boil away.

### The first charge
`CHARGE 19000 0:270 35:1290 12:2100 LATE=Ti,Al` proposes the cheapest priced materials that leave 19,000 g in the crucible, or up to a gram more. The weight may be from 100 to 25,000 g. The melt-down has one to eight steps of kilowatts:seconds, of up to 5,400 seconds in all. `LATE` is optional, and names elements that a trim will add, so their lower limits are left out. Whatever is in the lock is part of the charge, priced or not, so you can force scrap in.

The reply is like `OK add=ni:7025,cr:2975 cost=170.25 margin=yes solid=10000 Ni=70.25 Cr=29.75`. `cost` covers just those additions, and `solid` is the grams still unmelted at the end. With `margin=yes` it's the cheapest charge that ends a trim's margin inside every limit. If there's none, it's the cheapest within the limits, with `margin=no`. To make it, paste its `add` into `ADD`, and send a `POWER` and a `WAIT` for each step, leaving the chamber's pump as it's set.

`CHARGE` needs a target, and a heat in which nothing has been dropped. `ERR no_charge blocked_by=weight` means that the stock, the lock or the crucible rules out that weight. Otherwise `blocked_by` names elements.

## Known limits
- **Every caller works the same furnace,** with no sign-in, so one caller's `NEW` wipes another's heat. Nothing is saved, but the same commands always give the same heat.
- **`READY` and `TRIM` go by the estimate,** so an ingot can still turn out to be outside its limits. The reply to `POUR` says so.
- **The liquidus is rough.** It knows no eutectics, so it can be hundreds of degrees out for an alloy such as `Ni=50 Cr=50`.
- **`no_trim` means that none was found,** and not that there is none. A miss is rare, unless a limit's two ends are the same or only a few milligrams apart. Try wider limits.
- **A trim may not be the lightest.** In a very hot melt it's occasionally over a kilogram too heavy, and the 5% is counted from the lightest that was found. In a melt that's reacting or boiling, a margin that takes nearly 5% may be judged wrongly.
- **A melt that's mostly boiling away may end far from its forecast,** unless the seed is 0. So may an odd mixture. The trim may outweigh the melt, and the crucible may even boil dry, so lower the power or ask for a shorter time. An ordinary nickel alloy nearly always comes within 0.001 of each share.
- **The search for a charge can miss too.** It aims to be within 0.1% of the least cost, but it may refuse, even by `blocked_by=weight`, give up the margin, or cost up to about three times too much. That's rare for ordinary alloys. It's likeliest with many materials, a very narrow limit, or a charge that only partly melts or mostly boils away.
- **The cheapest charge sits on its margins,** and may use any element that has no limit as a filler. Late additions thin the others out, so the trim may have to make those up too.
- **The hardest trims and charges take about four seconds.** Other callers carry on meanwhile.

## What's proved
These hold for every request that ends in a reply. A panic isn't ruled out, and would close that connection and leave the furnace as it was.

- **Every gram is accounted for.** Each element's grams in the crucible, the samples, the losses and the ingot add up exactly to what was dropped. A load moves just that weight from the shelf to the lock, a drop charges just what's in the lock, a sample takes exactly 50 g, and a pour takes all that's left.
- **The lock's doors are never open together.** Loading and unloading need the outer one open, and dropping needs the inner one.
- **The crucible and the lock never hold over 25 kg between them.** With the outer door open, a load that fits and is on the shelf is accepted.
- **Only `POUR OVERRIDE` pours what the furnace can't vouch for.** Without it, a melt that's fit to pour is poured exactly when there's a target, a result that isn't stale, and an estimate within the limits that were last set. `READY` says yes in just those cases.
- **A result comes five minutes after its sample,** and gives the melt as it was then.
- **`ESTIMATE`, `TRIM` and `CHARGE` use only what the furnace could know.** They see its gauges, but no pending result, true rate or true composition. Other replies, such as `BALANCE` and `STATUS`, show the truth on purpose.
- **A proposal's composition is the forecast for just its weights and what's in the lock.** Once it's made, the estimate comes to exactly that, if no result comes back and the melt loses, melts and freezes just as much weight as the estimate does. With a seed other than 0, a melt only comes close to that.
- **A charge uses only priced materials,** and has `margin=yes` exactly when every share has its margin, leaving out the lower limits of late elements. Its cost is the exact sum of its weights at their prices, rounded half up.
- **`PRICE` changes just that price,** and no price changes a trim or whether a pour is taken.
- **`ADD` is accepted exactly when its commands would be,** and leaves the same furnace.
- **A refused command changes nothing.**

Some rules are checked on every call, and it's proved that nothing is proposed unless it passes. A trim or a charge is on the shelf, fits the crucible, and has a forecast within the limits, but for the lower limits of late elements. A charge's forecast has the weight that was asked, or up to a gram more.

A trim with margins is also checked to count as no more than the lightest that was found, plus 5% of the melt.

## What's only tested
- The physics is only tested, and so are working out the estimate, how close it and a forecast come to the truth, and whether a melt is fit to pour.
- So is the search: that it finds a light trim or the cheapest charge, what strays count as, which margins are too dear, and what `blocked_by` names. Drawn cold trims and charges are held to plain models.
- So are reading each request, other than the override, and writing each reply. That includes which reasons a refusal gives, and which weights `COST` adds up.
- Tests also show that any proposal can be pasted, that every seed gives the same charge, and that no caller's request comes between the steps of another's `ADD`.

Random heats hold each reply to the rules in NOTES.md, and a test runs the example above. The time that a proposal takes is measured by hand.
