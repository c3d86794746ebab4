# Alloy Melting Furnace
A simulated 25 kg vacuum furnace, for rehearsing melt recipes. Callers pump it down, set its power, take samples and drop additions through an air lock. The melt loses its volatile elements as they work, and lab results take five minutes. So the furnace brings each result up to date, proposes trims from the materials in stock, and says whether the melt is ready to pour.

    stet build
    tmp/main --listen 127.0.0.1:7000

Then connect with any line client, or send it a whole recipe from bash:

    exec 3<>/dev/tcp/127.0.0.1/7000
    cat examples/alloy-718.txt >&3
    timeout 1 cat <&3

Every caller works the same furnace, and there's no sign-in. Nothing is saved, but the same commands always give the same heat.

## The protocol
A request is a line of words, and `#` begins a comment. The reply is `OK` with any `key=value` fields, or `ERR` and a reason from src/refusal.stet. `OK lines=n` is followed by n lines. A line that isn't a command, or is over 1,024 bytes, closes the connection.

The units are grams, percent by weight, seconds, °C, millibars and kilowatts. The elements are Ni, Fe, Co, Cr, Mo, W, Nb, Ti, Al, Cu, Mn, Si, Mg, C, O and N.

| Request | What it does |
|-|-|
| `NEW`, `NEW 7` | Starts afresh, with no stock. The seed (1 by default) puts each element's rate of loss up to 30% away from the handbook rate that the furnace assumes. With seed 0, the handbook is right. |
| `STOCK FeCr 2000 Cr=70 Fe=30` | Adds a material to the stock, up to 100 of them, of up to a tonne each. |
| `TARGET Cr=17..21 Ni=50.. O=..0.005` | Replaces the composition limits. Other elements have none. |
| `PUMP CHAMBER` | Starts the pump, which reaches a working vacuum in five minutes. |
| `ARGON 100` | Stops the pump and adds argon up to this pressure, which slows evaporation. |
| `VENT` | Stops the pump and lets air in, which burns the reactive elements. |
| `POWER 12.5` | Sets the power, up to 40. About 12 holds 1500 °C. |
| `WAIT 300` | Lets up to an hour pass. Nothing else moves the clock. |
| `OPEN OUTER`, `CLOSE OUTER` | Opening the lock's outer door fills the lock with air. |
| `LOAD FeCr 150.5`, `UNLOAD` | Puts a portion in the lock, or everything back on the shelf. The outer door has to be open. |
| `PUMP LOCK` | Pumps the lock until a door opens. It needs about 30 seconds. |
| `OPEN INNER`, `CLOSE INNER` | The inner door opens only if the lock has at most a millibar more air than the chamber. |
| `DROP` | Drops the lock's load into the crucible. The inner door has to be open. |
| `SAMPLE` | Sends 50 g to the lab, once everything is molten, up to 200 times in a heat. |
| `RESULT 1` | Gives a sample's composition, from 300 seconds after it was taken. |
| `ESTIMATE` | Gives the composition that the furnace believes it has now, and the age of the sample behind it. |
| `TRIM`, `TRIM 600` | Proposes additions for a pour that many seconds from now (180 by default), as in `OK add=NiMn:49.082,NiMg:5.373`, and gives the composition to expect. `ERR no_trim blocked_by=O` names what it couldn't bring within the limits. |
| `READY` | Says whether `POUR` would work, and if not why, as in `OK ready=no why=outside_limits low=Ti,Al`. |
| `POUR`, `POUR OVERRIDE` | Pours the ingot, and gives its true composition. Without the override, it takes a target, a lab result, and an estimate within the limits. |
| `STATUS`, `SHELF` | Gives the gauges, or the stock. |
| `BALANCE` | Gives the true accounts, which the estimate can't see: each element's grams charged, and how many are solid, in the melt, in samples, lost as vapor, gas or slag, and in the ingot. |

## What's proved
- Each element's grams in the crucible, the samples, the losses and the ingot add up exactly to what was charged, and none is negative. Only a drop adds to that charge, and it adds the weight that was in the lock. Which element each gram counts as is only tested.
- The lock's doors are never open together: the furnace has no such state, and opening one is refused while the other is open.
- The crucible and the lock never hold more than 25 kg between them, and a load is refused as an overfill exactly when it would pass that.
- Only a pour puts metal in the ingot. Without the override, it happens only if the estimate is within the limits. Working out the estimate is only tested.
- A sample gives out its result from five minutes after it was taken, and not before.

Each proposed trim is checked, on every call, to be in stock, to fit, and to have a forecast within the limits.

The rest is only tested. That includes the physics, the forecast, that a trim is found when there is one, that a refused command changes nothing, and that each request is read correctly and calls the right function.
