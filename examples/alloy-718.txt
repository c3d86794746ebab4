# A 20 kg heat of alloy 718, with a late addition of magnesium.
NEW 7
STOCK nickel   15000 Ni=99.97 C=0.01 O=0.02
STOCK iron      5000 Fe=99.8 Mn=0.15 C=0.02 O=0.03
STOCK FeCr      2000 Cr=70 Fe=29.4 Si=0.5 C=0.05 N=0.05
STOCK chromium  5000 Cr=99.6 Fe=0.3 O=0.08 N=0.02
STOCK NiNb      2000 Nb=65 Ni=34.6 Al=0.4
STOCK moly      1000 Mo=100
STOCK titanium   500 Ti=99.9 O=0.1
STOCK aluminum   500 Al=100
STOCK graphite    50 C=100
STOCK NiMn       500 Ni=40 Mn=60
STOCK NiMg       200 Ni=85 Mg=15
TARGET Ni=50..55 Cr=17..21 Nb=4.75..5.5 Mo=2.8..3.3 Ti=0.65..1.15 Al=0.2..0.8 Mn=0.1..0.35 C=0.02..0.08 Mg=0.002..0.01 O=..0.005

# Charge the crucible while the chamber is still full of air.
OPEN OUTER
LOAD nickel 9900
LOAD iron 3400
LOAD FeCr 800
LOAD chromium 3200
LOAD NiNb 1570
LOAD moly 610
LOAD NiMn 60
LOAD graphite 11
CLOSE OUTER
OPEN INNER
DROP
CLOSE INNER

# Pump down and melt, and let the carbon boil the oxygen out.
PUMP CHAMBER
WAIT 300
POWER 35
WAIT 1290
POWER 12
WAIT 2100
STATUS

# Take a sample. By the time that its result is back, the melt has moved on.
SAMPLE
WAIT 300
RESULT 1
ESTIMATE
READY

# Hold the volatile elements in with argon, and ask for a trim.
ARGON 100
TRIM

# Make the additions that it proposed.
OPEN OUTER
LOAD titanium 151.631
LOAD aluminum 62.305
LOAD NiMn 49.062
LOAD NiMg 5.345
CLOSE OUTER
PUMP LOCK
WAIT 30
OPEN INNER
DROP
CLOSE INNER
WAIT 150
READY
POUR
BALANCE
