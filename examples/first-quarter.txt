# Use is in kWh a day, and factors are in grams of CO2 for each kWh.
offices hq north south
network loss 30 repeat 10 delay 4

hq: use grid 2026-01-01..2026-03-31 1000 meter readings
hq: factor grid 2026-01-01..2026-03-31 400 national average
settle
hq: issue Q1 2026-01-01..2026-03-31

# Both regions correct February while they're cut off. They agree about the 10th to the 14th.
split north / south
north: factor grid 2026-02-01..2026-02-20 420 coal plant back in service
south: factor grid 2026-02-10..2026-02-14 420 supplier's notice
south: factor grid 2026-02-15..2026-02-28 370 new wind contract
crash south
heal
restart south
settle
hq: show 2026-01-01..2026-03-31
hq: explain hq/Q1

# Head office has seen both sides, so its revision ends the dispute.
hq: factor grid 2026-02-15..2026-02-20 390 audited
settle
north: explain hq/Q1
south: rerun hq/Q1
audit
