offices hq north south
hq: use gas 2026-01-01..2026-01-31 100
hq: factor gas 2026-01-01..2026-01-31 400
hq: issue Jan 2026-01-01..2026-01-31
wait 5

# Neither region has heard of the other's correction.
north: factor gas 2026-01-01..2026-01-20 420 invoice 1147
south: factor gas 2026-01-11..2026-01-31 370 new contract
wait 5

hq: explain hq/Jan
hq: restate hq/Jan Jan2
south: rerun hq/Jan
