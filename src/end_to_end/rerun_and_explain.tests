// Rerunning an issued report, and explaining how it has moved.
import server/scenarios
import /src/main { expect_output }

test "a rerun prints the report as it was issued, even its dispute" with scenarios {
  script = """
    offices north south
    north: use gas 2026-01-01..2026-01-02 1000
    north: factor gas 2026-01-01..2026-01-02 20
    south: factor gas 2026-01-02 30
    settle
    north: issue jan 2026-01-01..2026-01-31
    north: issue jan 2026-01-01
    south: rerun north/jan
    south: factor gas 2026-01-01..2026-01-02 25
    settle
    south: rerun north/jan
    """
  expect_output(script, """
    north#1 sets gas use to 1,000 on 2026-01-01..2026-01-02
    north#2 sets gas factor to 20 on 2026-01-01..2026-01-02
    south#1 sets gas factor to 30 on 2026-01-02
    settled in 1 tick: 2 sent, 0 lost, 0 repeated, 0 blocked
    north#3 issues north/jan for 2026-01-01..2026-01-31, knowing up to north#2, south#1
      source  days        daily use    factor     low    high
      gas     2026-01-01      1,000        20  20,000  20,000
      gas     2026-01-02      1,000  20 to 30  20,000  30,000  disputed
      total                                    40,000  50,000
      disputed: gas factor on 2026-01-02 (1 day)
        north#2 says 20
        south#1 says 30
      missing: gas has no use on 29 days
    refused: north has already issued a report named jan
    refused: south has no report north/jan
    south#2 sets gas factor to 25 on 2026-01-01..2026-01-02
      settles: gas factor on 2026-01-02 (1 day)
        north#2 says 20
        south#1 says 30
    settled in 1 tick: 4 sent, 0 lost, 0 repeated, 0 blocked
    south reruns north/jan for 2026-01-01..2026-01-31, knowing up to north#2, south#1
      source  days        daily use    factor     low    high
      gas     2026-01-01      1,000        20  20,000  20,000
      gas     2026-01-02      1,000  20 to 30  20,000  30,000  disputed
      total                                    40,000  50,000
      disputed: gas factor on 2026-01-02 (1 day)
        north#2 says 20
        south#1 says 30
      missing: gas has no use on 29 days
      same totals as issued
    """)
}

test "explain leads from the issued totals to today's, and names the causes" with scenarios {
  script = """
    offices north south
    north: use gas 2026-01-01..2026-01-04 100
    north: factor gas 2026-01-01..2026-01-04 20
    north: issue jan 2026-01-01..2026-01-31
    north: explain north/jan
    north: use gas 2026-01-04..2026-01-05 50 late reading
    south: factor gas 2026-01-02 30 new supplier
    settle
    south: explain north/jan
    """
  expect_output(script, """
    north#1 sets gas use to 100 on 2026-01-01..2026-01-04
    north#2 sets gas factor to 20 on 2026-01-01..2026-01-04
    north#3 issues north/jan for 2026-01-01..2026-01-31, knowing up to north#2
      source  days                    daily use  factor    low   high
      gas     2026-01-01..2026-01-04        100      20  8,000  8,000
      total                                              8,000  8,000
      missing: gas has no use on 27 days
    north explains north/jan for 2026-01-01..2026-01-31
      source  days  daily use  factor    low   high  because of
      issued                           8,000  8,000
      today                            8,000  8,000
      nothing is restated
      missing: gas has no use on 27 days
    north#4 sets gas use to 50 on 2026-01-04..2026-01-05
    south#1 sets gas factor to 30 on 2026-01-02
    settled in 1 tick: 2 sent, 0 lost, 0 repeated, 0 blocked
    south explains north/jan for 2026-01-01..2026-01-31
      source  days         daily use          factor     low    high  because of
      issued                                           8,000   8,000
      gas     2026-01-02         100  20 -> 20 to 30       0  +1,000  south#1
      gas     2026-01-04   100 -> 50              20  -1,000  -1,000  north#4
      gas     2026-01-05  none -> 50            none       0       0  north#4
      today                                            7,000   8,000
      restated by:
        north#4 says 50: late reading
        south#1 says 30: new supplier
      incomplete: gas has use but no factor on 1 day
      missing: gas has no use on 26 days
    """)
}

test "explain names only standing revisions, even one that keeps the old value" with scenarios {
  script = """
    offices hq north south
    hq: use gas 2026-01-01 10
    hq: factor gas 2026-01-01 20
    hq: issue Jan 2026-01-01
    wait 5
    north: factor gas 2026-01-01 20 confirmed
    south: factor gas 2026-01-01 25 first notice
    south: factor gas 2026-01-01 25 carried forward
    wait 5
    hq: explain hq/Jan
    """
  expect_output(script, """
    hq#1 sets gas use to 10 on 2026-01-01
    hq#2 sets gas factor to 20 on 2026-01-01
    hq#3 issues hq/Jan for 2026-01-01, knowing up to hq#2
      source  days        daily use  factor  low  high
      gas     2026-01-01         10      20  200   200
      total                                  200   200
    waited 5 ticks
    north#1 sets gas factor to 20 on 2026-01-01
    south#1 sets gas factor to 25 on 2026-01-01
    south#2 sets gas factor to 25 on 2026-01-01
    waited 5 ticks
    hq explains hq/Jan for 2026-01-01
      source  days        daily use          factor  low  high  because of
      issued                                         200   200
      gas     2026-01-01         10  20 -> 20 to 25    0   +50  north#1, south#2
      today                                          200   250
      restated by:
        north#1 says 20: confirmed
        south#2 says 25: carried forward
    """)
}
