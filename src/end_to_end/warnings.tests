// The warnings about incomplete and missing days, and unused sources.
import server/scenarios
import /src/main { expect_output }

test "a source is unused if the period has a factor for it and no use, not even 0" with scenarios {
  script = """
    offices hq
    hq: factor oil 2026-03-01..2026-03-31 300
    hq: use oil 2026-02-28 50
    hq: factor coal 2026-03-05 900
    hq: factor gas 2026-03-01..2026-03-31 200
    hq: use gas 2026-03-31 0
    hq: factor steam 2026-03-01 70
    hq: use steam 2026-03-02 5
    hq: factor wood 2026-04-01 30
    hq: show 2026-03-01..2026-03-31
    hq: show 2026-02-28..2026-03-01
    """
  expect_output(script, """
    hq#1 sets oil factor to 300 on 2026-03-01..2026-03-31
    hq#2 sets oil use to 50 on 2026-02-28
    hq#3 sets coal factor to 900 on 2026-03-05
    hq#4 sets gas factor to 200 on 2026-03-01..2026-03-31
    hq#5 sets gas use to 0 on 2026-03-31
    hq#6 sets steam factor to 70 on 2026-03-01
    hq#7 sets steam use to 5 on 2026-03-02
    hq#8 sets wood factor to 30 on 2026-04-01
    hq shows 2026-03-01..2026-03-31
      source  days                    daily use  factor  low  high
      coal    2026-03-05                   none     900    0     0
      gas     2026-03-01..2026-03-30       none     200    0     0
      gas     2026-03-31                      0     200    0     0
      oil     2026-03-01..2026-03-31       none     300    0     0
      steam   2026-03-01                   none      70    0     0
      steam   2026-03-02                      5    none    0     0  left out
      total                                                0     0
      incomplete: steam has use but no factor on 1 day
      missing: gas has no use on 30 days
      missing: steam has no use on 30 days
      unused: coal has a factor but no use in this period
      unused: oil has a factor but no use in this period
    hq shows 2026-02-28..2026-03-01
      source  days        daily use  factor  low  high
      gas     2026-03-01       none     200    0     0
      oil     2026-02-28         50    none    0     0  left out
      oil     2026-03-01       none     300    0     0
      steam   2026-03-01       none      70    0     0
      total                                    0     0
      incomplete: oil has use but no factor on 1 day
      missing: oil has no use on 1 day
      unused: gas has a factor but no use in this period
      unused: steam has a factor but no use in this period
    """)
}

test "a disputed use is a use, and a disputed factor can be unused" with scenarios {
  script = """
    offices hq north
    hq: factor oil 2026-01-01..2026-01-04 300
    north: factor oil 2026-01-03..2026-01-06 310 new blend
    hq: factor gas 2026-01-01..2026-01-06 2
    hq: use gas 2026-01-02 10
    north: use gas 2026-01-02 12
    wait 5
    north: show 2026-01-01..2026-01-06
    """
  expect_output(script, """
    hq#1 sets oil factor to 300 on 2026-01-01..2026-01-04
    north#1 sets oil factor to 310 on 2026-01-03..2026-01-06
    hq#2 sets gas factor to 2 on 2026-01-01..2026-01-06
    hq#3 sets gas use to 10 on 2026-01-02
    north#2 sets gas use to 12 on 2026-01-02
    waited 5 ticks
    north shows 2026-01-01..2026-01-06
      source  days                    daily use      factor  low  high
      gas     2026-01-01                   none           2    0     0
      gas     2026-01-02               10 to 12           2   20    24  disputed
      gas     2026-01-03..2026-01-06       none           2    0     0
      oil     2026-01-01..2026-01-02       none         300    0     0
      oil     2026-01-03..2026-01-04       none  300 to 310    0     0  disputed
      oil     2026-01-05..2026-01-06       none         310    0     0
      total                                                   20    24
      disputed: gas use on 2026-01-02 (1 day)
        hq#3 says 10
        north#2 says 12
      disputed: oil factor on 2026-01-03..2026-01-04 (2 days)
        hq#1 says 300
        north#1 says 310: new blend
      missing: gas has no use on 5 days
      unused: oil has a factor but no use in this period
    """)
}

test "a correction to a misspelt source is flagged, but not in the earlier report's rerun"
    with scenarios {
  script = """
    offices hq north
    hq: use gas 2026-01-01..2026-01-31 100
    hq: factor gas 2026-01-01..2026-01-31 400
    hq: issue Jan 2026-01-01..2026-01-31
    wait 5
    north: factor Gas 2026-01-10..2026-01-31 420 audited
    wait 5
    hq: show 2026-01-01..2026-01-31
    hq: explain hq/Jan
    hq: rerun hq/Jan
    """
  expect_output(script, """
    hq#1 sets gas use to 100 on 2026-01-01..2026-01-31
    hq#2 sets gas factor to 400 on 2026-01-01..2026-01-31
    hq#3 issues hq/Jan for 2026-01-01..2026-01-31, knowing up to hq#2
      source  days                    daily use  factor        low       high
      gas     2026-01-01..2026-01-31        100     400  1,240,000  1,240,000
      total                                              1,240,000  1,240,000
    waited 5 ticks
    north#1 sets Gas factor to 420 on 2026-01-10..2026-01-31
    waited 5 ticks
    hq shows 2026-01-01..2026-01-31
      source  days                    daily use  factor        low       high
      Gas     2026-01-10..2026-01-31       none     420          0          0
      gas     2026-01-01..2026-01-31        100     400  1,240,000  1,240,000
      total                                              1,240,000  1,240,000
      unused: Gas has a factor but no use in this period
    hq explains hq/Jan for 2026-01-01..2026-01-31
      source  days                    daily use       factor        low       high  because of
      issued                                                  1,240,000  1,240,000
      Gas     2026-01-10..2026-01-31       none  none -> 420          0          0  north#1
      today                                                   1,240,000  1,240,000
      restated by:
        north#1 says 420: audited
      unused: Gas has a factor but no use in this period
    hq reruns hq/Jan for 2026-01-01..2026-01-31, knowing up to hq#2
      source  days                    daily use  factor        low       high
      gas     2026-01-01..2026-01-31        100     400  1,240,000  1,240,000
      total                                              1,240,000  1,240,000
      same totals as issued
    """)
}

test "a rerun still calls a source unused once its use has arrived, and explain doesn't"
    with scenarios {
  script = """
    offices hq north
    hq: factor grid 2026-01-01..2026-01-10 400
    hq: issue Early 2026-01-01..2026-01-10
    hq: explain hq/Early
    north: use grid 2026-01-03..2026-01-04 25 late readings
    wait 5
    north: rerun hq/Early
    north: explain hq/Early
    """
  expect_output(script, """
    hq#1 sets grid factor to 400 on 2026-01-01..2026-01-10
    hq#2 issues hq/Early for 2026-01-01..2026-01-10, knowing up to hq#1
      source  days                    daily use  factor  low  high
      grid    2026-01-01..2026-01-10       none     400    0     0
      total                                                0     0
      unused: grid has a factor but no use in this period
    hq explains hq/Early for 2026-01-01..2026-01-10
      source  days  daily use  factor  low  high  because of
      issued                             0     0
      today                              0     0
      nothing is restated
      unused: grid has a factor but no use in this period
    north#1 sets grid use to 25 on 2026-01-03..2026-01-04
    waited 5 ticks
    north reruns hq/Early for 2026-01-01..2026-01-10, knowing up to hq#1
      source  days                    daily use  factor  low  high
      grid    2026-01-01..2026-01-10       none     400    0     0
      total                                                0     0
      unused: grid has a factor but no use in this period
      same totals as issued
    north explains hq/Early for 2026-01-01..2026-01-10
      source  days                     daily use  factor      low     high  because of
      issued                                                    0        0
      grid    2026-01-03..2026-01-04  none -> 25     400  +20,000  +20,000  north#1
      today                                                20,000   20,000
      restated by:
        north#1 says 25: late readings
      missing: grid has no use on 8 days
    """)
}

test "days with no reading are counted, and a rerun counts those that its report lacked"
    with scenarios {
  script = """
    offices hq
    hq: use gas 2026-01-01 100
    hq: factor gas 2026-01-01..2026-01-31 400
    hq: issue Jan 2026-01-01..2026-01-31
    hq: use gas 2026-01-02..2026-01-30 100
    hq: explain hq/Jan
    hq: restate hq/Jan Jan2
    hq: use gas 2026-01-31 0
    hq: show 2026-01-01..2026-01-31
    hq: rerun hq/Jan
    """
  expect_output(script, """
    hq#1 sets gas use to 100 on 2026-01-01
    hq#2 sets gas factor to 400 on 2026-01-01..2026-01-31
    hq#3 issues hq/Jan for 2026-01-01..2026-01-31, knowing up to hq#2
      source  days                    daily use  factor     low    high
      gas     2026-01-01                    100     400  40,000  40,000
      gas     2026-01-02..2026-01-31       none     400       0       0
      total                                              40,000  40,000
      missing: gas has no use on 30 days
    hq#4 sets gas use to 100 on 2026-01-02..2026-01-30
    hq explains hq/Jan for 2026-01-01..2026-01-31
      source  days                      daily use  factor         low        high  because of
      issued                                                   40,000      40,000
      gas     2026-01-02..2026-01-30  none -> 100     400  +1,160,000  +1,160,000  hq#4
      today                                                 1,200,000   1,200,000
      restated by:
        hq#4 says 100
      missing: gas has no use on 1 day
    hq#5 issues hq/Jan2 for 2026-01-01..2026-01-31, knowing up to hq#4
      source  days                    daily use  factor        low       high
      gas     2026-01-01                    100     400     40,000     40,000
      gas     2026-01-02..2026-01-30        100     400  1,160,000  1,160,000
      gas     2026-01-31                   none     400          0          0
      total                                              1,200,000  1,200,000
      missing: gas has no use on 1 day
      replaces hq/Jan
      source   cause         low        high
      hq/Jan              40,000      40,000
      gas      added  +1,160,000  +1,160,000
      hq/Jan2          1,200,000   1,200,000
    hq#6 sets gas use to 0 on 2026-01-31
    hq shows 2026-01-01..2026-01-31
      source  days                    daily use  factor        low       high
      gas     2026-01-01                    100     400     40,000     40,000
      gas     2026-01-02..2026-01-30        100     400  1,160,000  1,160,000
      gas     2026-01-31                      0     400          0          0
      total                                              1,200,000  1,200,000
    hq reruns hq/Jan for 2026-01-01..2026-01-31, knowing up to hq#2
      source  days                    daily use  factor     low    high
      gas     2026-01-01                    100     400  40,000  40,000
      gas     2026-01-02..2026-01-31       none     400       0       0
      total                                              40,000  40,000
      missing: gas has no use on 30 days
      same totals as issued
    """)
}

test "missing days come between incomplete and unused, with or without a factor" with scenarios {
  script = """
    offices hq north
    hq: use oil 2026-03-01..2026-03-02 5
    hq: factor oil 2026-03-01..2026-03-02 3
    hq: use coal 2026-03-02 7
    north: use coal 2026-03-02 9
    hq: factor Gas 2026-03-01..2026-03-05 2
    hq: use wood 2026-02-28 4
    wait 5
    hq: show 2026-03-01..2026-03-05
    """
  expect_output(script, """
    hq#1 sets oil use to 5 on 2026-03-01..2026-03-02
    hq#2 sets oil factor to 3 on 2026-03-01..2026-03-02
    hq#3 sets coal use to 7 on 2026-03-02
    north#1 sets coal use to 9 on 2026-03-02
    hq#4 sets Gas factor to 2 on 2026-03-01..2026-03-05
    hq#5 sets wood use to 4 on 2026-02-28
    waited 5 ticks
    hq shows 2026-03-01..2026-03-05
      source  days                    daily use  factor  low  high
      Gas     2026-03-01..2026-03-05       none       2    0     0
      coal    2026-03-02                 7 to 9    none    0     0  left out
      oil     2026-03-01..2026-03-02          5       3   30    30
      total                                               30    30
      disputed: coal use on 2026-03-02 (1 day)
        hq#3 says 7
        north#1 says 9
      incomplete: coal has use but no factor on 1 day
      missing: coal has no use on 4 days
      missing: oil has no use on 3 days
      unused: Gas has a factor but no use in this period
    """)
}

test "reports warns of what today's totals leave out, for each report that isn't replaced"
    with scenarios {
  script = """
    offices hq
    hq: use gas 2026-01-01..2026-01-31 100
    hq: factor gas 2026-01-01..2026-01-31 400
    hq: issue Jan 2026-01-01..2026-01-31
    hq: issue Day 2026-01-31
    hq: use coal 2026-01-01..2026-01-31 9000
    hq: reports 0
    hq: factor Gas 2026-01-01 800
    hq: use oil 2026-01-01 0
    hq: factor oil 2026-01-01 3
    hq: restate hq/Jan Jan2
    hq: factor coal 2026-01-31 1
    hq: reports 5
    """
  expect_output(script, """
    hq#1 sets gas use to 100 on 2026-01-01..2026-01-31
    hq#2 sets gas factor to 400 on 2026-01-01..2026-01-31
    hq#3 issues hq/Jan for 2026-01-01..2026-01-31, knowing up to hq#2
      source  days                    daily use  factor        low       high
      gas     2026-01-01..2026-01-31        100     400  1,240,000  1,240,000
      total                                              1,240,000  1,240,000
    hq#4 issues hq/Day for 2026-01-31, knowing up to hq#3
      source  days        daily use  factor     low    high
      gas     2026-01-31        100     400  40,000  40,000
      total                                  40,000  40,000
    hq#5 sets coal use to 9,000 on 2026-01-01..2026-01-31
    hq checks reports at 0%
      report  days                          low       high  low change  high change  status
      hq/Jan  2026-01-01..2026-01-31  1,240,000  1,240,000           0            0  unchanged
      hq/Day  2026-01-31                 40,000     40,000           0            0  unchanged
      hq/Jan: incomplete: coal has use but no factor on 31 days
      hq/Day: incomplete: coal has use but no factor on 1 day
    hq#6 sets Gas factor to 800 on 2026-01-01
    hq#7 sets oil use to 0 on 2026-01-01
    hq#8 sets oil factor to 3 on 2026-01-01
    hq#9 issues hq/Jan2 for 2026-01-01..2026-01-31, knowing up to hq#8
      source  days                    daily use  factor        low       high
      Gas     2026-01-01                   none     800          0          0
      coal    2026-01-01..2026-01-31      9,000    none          0          0  left out
      gas     2026-01-01..2026-01-31        100     400  1,240,000  1,240,000
      oil     2026-01-01                      0       3          0          0
      total                                              1,240,000  1,240,000
      incomplete: coal has use but no factor on 31 days
      missing: oil has no use on 30 days
      unused: Gas has a factor but no use in this period
      replaces hq/Jan
      source   cause        low       high
      hq/Jan          1,240,000  1,240,000
      hq/Jan2         1,240,000  1,240,000
    hq#10 sets coal factor to 1 on 2026-01-31
    hq checks reports at 5%
      report   days                          low       high  low change  high change  status
      hq/Jan   2026-01-01..2026-01-31  1,240,000  1,240,000      +9,000       +9,000  replaced by hq/Jan2
      hq/Day   2026-01-31                 40,000     40,000      +9,000       +9,000  material
      hq/Jan2  2026-01-01..2026-01-31  1,240,000  1,240,000      +9,000       +9,000  changed
      hq/Jan2: incomplete: coal has use but no factor on 30 days
      hq/Jan2: missing: oil has no use on 30 days
      hq/Jan2: unused: Gas has a factor but no use in this period
    """)
}
