network: 30% lost, 10% repeated, delays of up to 4 ticks
hq#1 sets grid use to 1,000 on 2026-01-01..2026-03-31
hq#2 sets grid factor to 400 on 2026-01-01..2026-03-31
settled in 6 ticks: 23 sent, 5 lost, 1 repeated, 0 blocked
hq#3 issues hq/Q1 for 2026-01-01..2026-03-31, knowing up to hq#2
  source  days                    daily use  factor         low        high
  grid    2026-01-01..2026-03-31      1,000     400  36,000,000  36,000,000
  total                                              36,000,000  36,000,000
split: hq / north / south
north#1 sets grid factor to 420 on 2026-02-01..2026-02-20
south#1 sets grid factor to 420 on 2026-02-10..2026-02-14
south#2 sets grid factor to 370 on 2026-02-15..2026-02-28
south crashes, and loses 0 unsynced entries
healed
south restarts with 4 entries
settled in 12 ticks: 51 sent, 20 lost, 1 repeated, 0 blocked
hq shows 2026-01-01..2026-03-31
  source  days                    daily use      factor         low        high
  grid    2026-01-01..2026-01-31      1,000         400  12,400,000  12,400,000
  grid    2026-02-01..2026-02-09      1,000         420   3,780,000   3,780,000
  grid    2026-02-10..2026-02-14      1,000         420   2,100,000   2,100,000
  grid    2026-02-15..2026-02-20      1,000  370 to 420   2,220,000   2,520,000  disputed
  grid    2026-02-21..2026-02-28      1,000         370   2,960,000   2,960,000
  grid    2026-03-01..2026-03-31      1,000         400  12,400,000  12,400,000
  total                                                  35,860,000  36,160,000
  disputed: grid factor on 2026-02-15..2026-02-20 (6 days)
    north#1 says 420: coal plant back in service
    south#2 says 370: new wind contract
hq explains hq/Q1 for 2026-01-01..2026-03-31
  source  days                    daily use             factor         low        high  because of
  issued                                                        36,000,000  36,000,000
  grid    2026-02-01..2026-02-09      1,000         400 -> 420    +180,000    +180,000  north#1
  grid    2026-02-10..2026-02-14      1,000         400 -> 420    +100,000    +100,000  north#1, south#1
  grid    2026-02-15..2026-02-20      1,000  400 -> 370 to 420    -180,000    +120,000  north#1, south#2
  grid    2026-02-21..2026-02-28      1,000         400 -> 370    -240,000    -240,000  south#2
  today                                                         35,860,000  36,160,000
  restated by:
    north#1 says 420: coal plant back in service
    south#1 says 420: supplier's notice
    south#2 says 370: new wind contract
hq#4 sets grid factor to 390 on 2026-02-15..2026-02-20
  settles: grid factor on 2026-02-15..2026-02-20 (6 days)
    north#1 says 420: coal plant back in service
    south#2 says 370: new wind contract
settled in 8 ticks: 33 sent, 13 lost, 2 repeated, 0 blocked
north explains hq/Q1 for 2026-01-01..2026-03-31
  source  days                    daily use      factor         low        high  because of
  issued                                                 36,000,000  36,000,000
  grid    2026-02-01..2026-02-09      1,000  400 -> 420    +180,000    +180,000  north#1
  grid    2026-02-10..2026-02-14      1,000  400 -> 420    +100,000    +100,000  north#1, south#1
  grid    2026-02-15..2026-02-20      1,000  400 -> 390     -60,000     -60,000  hq#4
  grid    2026-02-21..2026-02-28      1,000  400 -> 370    -240,000    -240,000  south#2
  today                                                  35,980,000  35,980,000
  restated by:
    hq#4 says 390: audited
    north#1 says 420: coal plant back in service
    south#1 says 420: supplier's notice
    south#2 says 370: new wind contract
south reruns hq/Q1 for 2026-01-01..2026-03-31, knowing up to hq#2
  source  days                    daily use  factor         low        high
  grid    2026-01-01..2026-03-31      1,000     400  36,000,000  36,000,000
  total                                              36,000,000  36,000,000
  same totals as issued
audit passed, over 7 entries
