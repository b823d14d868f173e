// Restating a report, and the note that says what changed.
import server/scenarios
import /src/main { expect_output }

test "a material report is restated, and both rerun as they were issued" with scenarios {
  script = """
    offices hq north
    hq: use grid 2026-01-01..2026-03-31 1000
    hq: factor grid 2026-01-01..2026-03-31 400
    hq: issue Q1 2026-01-01..2026-03-31
    wait 5
    north: use grid 2026-02-01..2026-02-28 1200 meter reread
    north: factor grid 2026-02-01..2026-03-31 450 new mix
    north: reports 5
    north: restate hq/Q1 Q1b
    wait 5
    hq: reports 5
    hq: factor grid 2026-03-31 350 late notice
    hq: rerun north/Q1b
    hq: rerun hq/Q1
    hq: explain north/Q1b
    hq: reports 5
    audit
    """
  expect_output(script, """
    hq#1 sets grid use to 1,000 on 2026-01-01..2026-03-31
    hq#2 sets grid factor to 400 on 2026-01-01..2026-03-31
    hq#3 issues hq/Q1 for 2026-01-01..2026-03-31, knowing up to hq#2
      source  days                    daily use  factor         low        high
      grid    2026-01-01..2026-03-31      1,000     400  36,000,000  36,000,000
      total                                              36,000,000  36,000,000
    waited 5 ticks
    north#1 sets grid use to 1,200 on 2026-02-01..2026-02-28
    north#2 sets grid factor to 450 on 2026-02-01..2026-03-31
    north checks reports at 5%
      report  days                           low        high  low change  high change  status
      hq/Q1   2026-01-01..2026-03-31  36,000,000  36,000,000  +5,470,000   +5,470,000  material
    north#3 issues north/Q1b for 2026-01-01..2026-03-31, knowing up to hq#3, north#2
      source  days                    daily use  factor         low        high
      grid    2026-01-01..2026-01-31      1,000     400  12,400,000  12,400,000
      grid    2026-02-01..2026-02-28      1,200     450  15,120,000  15,120,000
      grid    2026-03-01..2026-03-31      1,000     450  13,950,000  13,950,000
      total                                              41,470,000  41,470,000
      replaces hq/Q1
      source     cause          low        high
      hq/Q1              36,000,000  36,000,000
      grid       use     +2,240,000  +2,240,000
      grid       factor  +3,230,000  +3,230,000
      north/Q1b          41,470,000  41,470,000
    waited 5 ticks
    hq checks reports at 5%
      report     days                           low        high  low change  high change  status
      hq/Q1      2026-01-01..2026-03-31  36,000,000  36,000,000  +5,470,000   +5,470,000  replaced by north/Q1b
      north/Q1b  2026-01-01..2026-03-31  41,470,000  41,470,000           0            0  unchanged
    hq#4 sets grid factor to 350 on 2026-03-31
    hq reruns north/Q1b for 2026-01-01..2026-03-31, knowing up to hq#3, north#2
      source  days                    daily use  factor         low        high
      grid    2026-01-01..2026-01-31      1,000     400  12,400,000  12,400,000
      grid    2026-02-01..2026-02-28      1,200     450  15,120,000  15,120,000
      grid    2026-03-01..2026-03-31      1,000     450  13,950,000  13,950,000
      total                                              41,470,000  41,470,000
      replaces hq/Q1
      source     cause          low        high
      hq/Q1              36,000,000  36,000,000
      grid       use     +2,240,000  +2,240,000
      grid       factor  +3,230,000  +3,230,000
      north/Q1b          41,470,000  41,470,000
      same totals as issued
    hq reruns hq/Q1 for 2026-01-01..2026-03-31, knowing up to hq#2
      source  days                    daily use  factor         low        high
      grid    2026-01-01..2026-03-31      1,000     400  36,000,000  36,000,000
      total                                              36,000,000  36,000,000
      same totals as issued
    hq explains north/Q1b for 2026-01-01..2026-03-31
      source  days        daily use      factor         low        high  because of
      issued                                     41,470,000  41,470,000
      grid    2026-03-31      1,000  450 -> 350    -100,000    -100,000  hq#4
      today                                      41,370,000  41,370,000
      restated by:
        hq#4 says 350: late notice
    hq checks reports at 5%
      report     days                           low        high  low change  high change  status
      hq/Q1      2026-01-01..2026-03-31  36,000,000  36,000,000  +5,370,000   +5,370,000  replaced by north/Q1b
      north/Q1b  2026-01-01..2026-03-31  41,470,000  41,470,000    -100,000     -100,000  changed
    audit passed, over 7 entries
    """)
}

test "a note splits each source's change into days added, use and factor" with scenarios {
  script = """
    offices hq north
    hq: use gas 2026-01-01..2026-01-04 10
    hq: factor gas 2026-01-01..2026-01-02 5
    hq: factor oil 2026-01-01..2026-01-04 7
    hq: use oil 2026-01-01 0
    hq: use wood 2026-01-01..2026-01-02 4
    hq: factor wood 2026-01-01..2026-01-02 3
    hq: issue Jan 2026-01-01..2026-01-04
    hq: use gas 2026-01-02..2026-01-04 12
    hq: factor gas 2026-01-02..2026-01-03 6
    hq: use oil 2026-01-01..2026-01-02 2
    hq: use coal 2026-01-04..2026-01-09 3
    hq: factor coal 2026-01-01..2026-01-09 100
    hq: use wood 2026-01-01 5
    hq: use wood 2026-01-02 3
    hq: factor Gas 2026-01-01 9
    hq: restate hq/Jan Jan2
    wait 5
    north: rerun hq/Jan2
    """
  expect_output(script, """
    hq#1 sets gas use to 10 on 2026-01-01..2026-01-04
    hq#2 sets gas factor to 5 on 2026-01-01..2026-01-02
    hq#3 sets oil factor to 7 on 2026-01-01..2026-01-04
    hq#4 sets oil use to 0 on 2026-01-01
    hq#5 sets wood use to 4 on 2026-01-01..2026-01-02
    hq#6 sets wood factor to 3 on 2026-01-01..2026-01-02
    hq#7 issues hq/Jan for 2026-01-01..2026-01-04, knowing up to hq#6
      source  days                    daily use  factor  low  high
      gas     2026-01-01..2026-01-02         10       5  100   100
      gas     2026-01-03..2026-01-04         10    none    0     0  left out
      oil     2026-01-01                      0       7    0     0
      oil     2026-01-02..2026-01-04       none       7    0     0
      wood    2026-01-01..2026-01-02          4       3   24    24
      total                                              124   124
      incomplete: gas has use but no factor on 2 days
      missing: oil has no use on 3 days
      missing: wood has no use on 2 days
    hq#8 sets gas use to 12 on 2026-01-02..2026-01-04
    hq#9 sets gas factor to 6 on 2026-01-02..2026-01-03
    hq#10 sets oil use to 2 on 2026-01-01..2026-01-02
    hq#11 sets coal use to 3 on 2026-01-04..2026-01-09
    hq#12 sets coal factor to 100 on 2026-01-01..2026-01-09
    hq#13 sets wood use to 5 on 2026-01-01
    hq#14 sets wood use to 3 on 2026-01-02
    hq#15 sets Gas factor to 9 on 2026-01-01
    hq#16 issues hq/Jan2 for 2026-01-01..2026-01-04, knowing up to hq#15
      source  days                    daily use  factor  low  high
      Gas     2026-01-01                   none       9    0     0
      coal    2026-01-01..2026-01-03       none     100    0     0
      coal    2026-01-04                      3     100  300   300
      gas     2026-01-01                     10       5   50    50
      gas     2026-01-02..2026-01-03         12       6  144   144
      gas     2026-01-04                     12    none    0     0  left out
      oil     2026-01-01..2026-01-02          2       7   28    28
      oil     2026-01-03..2026-01-04       none       7    0     0
      wood    2026-01-01                      5       3   15    15
      wood    2026-01-02                      3       3    9     9
      total                                              546   546
      incomplete: gas has use but no factor on 1 day
      missing: coal has no use on 3 days
      missing: oil has no use on 2 days
      missing: wood has no use on 2 days
      unused: Gas has a factor but no use in this period
      replaces hq/Jan
      source   cause    low  high
      hq/Jan            124   124
      coal     added   +300  +300
      gas      added    +72   +72
      gas      use      +10   +10
      gas      factor   +12   +12
      oil      added    +14   +14
      oil      use      +14   +14
      hq/Jan2           546   546
    waited 5 ticks
    north reruns hq/Jan2 for 2026-01-01..2026-01-04, knowing up to hq#15
      source  days                    daily use  factor  low  high
      Gas     2026-01-01                   none       9    0     0
      coal    2026-01-01..2026-01-03       none     100    0     0
      coal    2026-01-04                      3     100  300   300
      gas     2026-01-01                     10       5   50    50
      gas     2026-01-02..2026-01-03         12       6  144   144
      gas     2026-01-04                     12    none    0     0  left out
      oil     2026-01-01..2026-01-02          2       7   28    28
      oil     2026-01-03..2026-01-04       none       7    0     0
      wood    2026-01-01                      5       3   15    15
      wood    2026-01-02                      3       3    9     9
      total                                              546   546
      incomplete: gas has use but no factor on 1 day
      missing: coal has no use on 3 days
      missing: oil has no use on 2 days
      missing: wood has no use on 2 days
      unused: Gas has a factor but no use in this period
      replaces hq/Jan
      source   cause    low  high
      hq/Jan            124   124
      coal     added   +300  +300
      gas      added    +72   +72
      gas      use      +10   +10
      gas      factor   +12   +12
      oil      added    +14   +14
      oil      use      +14   +14
      hq/Jan2           546   546
      same totals as issued
    """)
}

test "a note's low and high columns each take their own end of a dispute" with scenarios {
  script = """
    offices hq north
    hq: use gas 2026-01-01..2026-01-02 10
    hq: factor gas 2026-01-01..2026-01-02 4
    north: factor gas 2026-01-02 6 audited
    wait 5
    hq: issue Jan 2026-01-01..2026-01-02
    hq: factor gas 2026-01-02 6 audit accepted
    hq: use gas 2026-01-01 8 estimate
    north: use gas 2026-01-01 13 meter
    wait 5
    north: reports 15
    north: restate hq/Jan Jan
    hq: use gas 2026-01-01 13 meter accepted
    wait 5
    hq: rerun north/Jan
    hq: explain hq/Jan
    hq: reports 15
    """
  expect_output(script, """
    hq#1 sets gas use to 10 on 2026-01-01..2026-01-02
    hq#2 sets gas factor to 4 on 2026-01-01..2026-01-02
    north#1 sets gas factor to 6 on 2026-01-02
    waited 5 ticks
    hq#3 issues hq/Jan for 2026-01-01..2026-01-02, knowing up to hq#2, north#1
      source  days        daily use  factor  low  high
      gas     2026-01-01         10       4   40    40
      gas     2026-01-02         10  4 to 6   40    60  disputed
      total                                   80   100
      disputed: gas factor on 2026-01-02 (1 day)
        hq#2 says 4
        north#1 says 6: audited
    hq#4 sets gas factor to 6 on 2026-01-02
      settles: gas factor on 2026-01-02 (1 day)
        hq#2 says 4
        north#1 says 6: audited
    hq#5 sets gas use to 8 on 2026-01-01
    north#2 sets gas use to 13 on 2026-01-01
    waited 5 ticks
    north checks reports at 15%
      report  days                    low  high  low change  high change  status
      hq/Jan  2026-01-01..2026-01-02   80   100         +12          +12  material
    north#3 issues north/Jan for 2026-01-01..2026-01-02, knowing up to hq#5, north#2
      source  days        daily use  factor  low  high
      gas     2026-01-01    8 to 13       4   32    52  disputed
      gas     2026-01-02         10       6   60    60
      total                                   92   112
      disputed: gas use on 2026-01-01 (1 day)
        hq#5 says 8: estimate
        north#2 says 13: meter
      replaces hq/Jan
      source     cause   low  high
      hq/Jan              80   100
      gas        use      -8   +12
      gas        factor  +20     0
      north/Jan           92   112
    hq#6 sets gas use to 13 on 2026-01-01
      settles: gas use on 2026-01-01 (1 day)
        hq#5 says 8: estimate
        north#2 says 13: meter
    waited 5 ticks
    hq reruns north/Jan for 2026-01-01..2026-01-02, knowing up to hq#5, north#2
      source  days        daily use  factor  low  high
      gas     2026-01-01    8 to 13       4   32    52  disputed
      gas     2026-01-02         10       6   60    60
      total                                   92   112
      disputed: gas use on 2026-01-01 (1 day)
        hq#5 says 8: estimate
        north#2 says 13: meter
      replaces hq/Jan
      source     cause   low  high
      hq/Jan              80   100
      gas        use      -8   +12
      gas        factor  +20     0
      north/Jan           92   112
      same totals as issued
    hq explains hq/Jan for 2026-01-01..2026-01-02
      source  days        daily use       factor  low  high  because of
      issued                                       80   100
      gas     2026-01-01   10 -> 13            4  +12   +12  hq#6
      gas     2026-01-02         10  4 to 6 -> 6  +20     0  hq#4
      today                                       112   112
      restated by:
        hq#4 says 6: audit accepted
        hq#6 says 13: meter accepted
    hq checks reports at 15%
      report     days                    low  high  low change  high change  status
      hq/Jan     2026-01-01..2026-01-02   80   100         +32          +12  replaced by north/Jan
      north/Jan  2026-01-01..2026-01-02   92   112         +20            0  material
    """)
}
