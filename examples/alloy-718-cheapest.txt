# A 20 kg heat of alloy 718, with the cheapest first charge.
NEW 7
STOCK nickel   15000 Ni=99.97 C=0.01 O=0.02
STOCK iron      5000 Fe=99.8 Mn=0.15 C=0.02 O=0.03
STOCK FeCr      2000 Cr=70 Fe=29.4 Si=0.5 C=0.05 N=0.05
STOCK chromium  5000 Cr=99.6 Fe=0.3 O=0.08 N=0.02
STOCK NiNb      2000 Nb=65 Ni=34.6 Al=0.4
STOCK moly      1000 Mo=100
STOCK titanium   500 Ti=99.9 O=0.1
STOCK aluminum   500 Al=100
STOCK graphite    50 C=100
STOCK NiMn       500 Ni=40 Mn=60
STOCK NiMg       200 Ni=85 Mg=15
TARGET Ni=50..55 Cr=17..21 Nb=4.75..5.5 Mo=2.8..3.3 Ti=0.65..1.15 Al=0.2..0.8 Mn=0.1..0.35 C=0.02..0.08 Mg=0.002..0.01 O=..0.005

# Prices are for a kilogram.
PRICE nickel   18
PRICE iron     1.5
PRICE FeCr     4
PRICE chromium 11
PRICE NiNb     55
PRICE moly     60
PRICE titanium 15
PRICE aluminum 3
PRICE graphite 2
PRICE NiMn     12
PRICE NiMg     25

# Ask for 19 kg of melt. The elements that burn or boil off are left for the trim.
PUMP CHAMBER
CHARGE 19000 0:270 35:1290 12:2100 LATE=Ti,Al,Mn,Mg

# Make the charge that it proposed.
ADD nickel:9089.556,iron:4126.359,FeCr:2000,chromium:1957.032,NiNb:1443.269,moly:555.75,graphite:6.831

# Work the steps that it was for.
POWER 0
WAIT 270
POWER 35
WAIT 1290
POWER 12
WAIT 2100
STATUS
COST

# Take a sample, hold the volatile elements in with argon, and ask for a trim.
SAMPLE
WAIT 300
READY
ARGON 100
TRIM

# Make the additions that it proposed.
ADD nickel:476.168,chromium:206.511,NiNb:78.822,moly:30.348,titanium:155.093,aluminum:64.043,graphite:0.382,NiMn:53.7,NiMg:5.47
WAIT 150
READY
POUR
COST
