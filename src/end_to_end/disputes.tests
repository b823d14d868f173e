// How disputes are shown, and how revisions settle them.
import server/scenarios
import /src/main { expect_output }

test "show isolates the disputed days, and says what it left out" with scenarios {
  script = """
    offices north south
    north: use gas 2026-01-01..2026-01-12 1000
    north: factor gas 2026-01-01..2026-01-06 20 old meter
    south: factor gas 2026-01-03..2026-01-04 20
    south: factor gas 2026-01-05..2026-01-10 30
    south: factor coal 2026-01-01 900
    settle
    south: show 2025-12-01..2026-01-31
    """
  expect_output(script, """
    north#1 sets gas use to 1,000 on 2026-01-01..2026-01-12
    north#2 sets gas factor to 20 on 2026-01-01..2026-01-06
    south#1 sets gas factor to 20 on 2026-01-03..2026-01-04
    south#2 sets gas factor to 30 on 2026-01-05..2026-01-10
    south#3 sets coal factor to 900 on 2026-01-01
    settled in 1 tick: 2 sent, 0 lost, 0 repeated, 0 blocked
    south shows 2025-12-01..2026-01-31
      source  days                    daily use    factor      low     high
      coal    2026-01-01                   none       900        0        0
      gas     2026-01-01..2026-01-02      1,000        20   40,000   40,000
      gas     2026-01-03..2026-01-04      1,000        20   40,000   40,000
      gas     2026-01-05..2026-01-06      1,000  20 to 30   40,000   60,000  disputed
      gas     2026-01-07..2026-01-10      1,000        30  120,000  120,000
      gas     2026-01-11..2026-01-12      1,000      none        0        0  left out
      total                                                240,000  260,000
      disputed: gas factor on 2026-01-05..2026-01-06 (2 days)
        north#2 says 20: old meter
        south#2 says 30
      incomplete: gas has use but no factor on 2 days
      missing: gas has no use on 50 days
      unused: coal has a factor but no use in this period
    """)
}

test "replacing one of two revisions that agree starts a dispute, even at a use of 0"
    with scenarios {
  script = """
    offices north south
    north: use gas 2026-01-01..2026-01-03 10
    north: use gas 2026-01-03 0
    north: factor gas 2026-01-01..2026-01-03 20 invoice
    south: factor gas 2026-01-01..2026-01-03 20 notice
    south: factor gas 2026-01-02..2026-01-03 30 second notice
    wait 5
    north: show 2026-01-01..2026-01-03
    """
  expect_output(script, """
    north#1 sets gas use to 10 on 2026-01-01..2026-01-03
    north#2 sets gas use to 0 on 2026-01-03
    north#3 sets gas factor to 20 on 2026-01-01..2026-01-03
    south#1 sets gas factor to 20 on 2026-01-01..2026-01-03
    south#2 sets gas factor to 30 on 2026-01-02..2026-01-03
    waited 5 ticks
    north shows 2026-01-01..2026-01-03
      source  days        daily use    factor  low  high
      gas     2026-01-01         10        20  200   200
      gas     2026-01-02         10  20 to 30  200   300  disputed
      gas     2026-01-03          0  20 to 30    0     0  disputed
      total                                    400   500
      disputed: gas factor on 2026-01-02..2026-01-03 (2 days)
        north#3 says 20: invoice
        south#2 says 30: second notice
    """)
}

test "a revision says which dispute it settles, and the next one has none to settle"
    with scenarios {
  script = """
    offices hq north south
    hq: use gas 2026-01-01..2026-01-31 100
    hq: factor gas 2026-01-01..2026-01-31 400
    wait 5
    north: factor gas 2026-01-01..2026-01-31 420 invoice 1147
    south: factor gas 2026-01-01..2026-01-31 370 new wind contract
    wait 5
    hq: factor gas 2026-01-01..2026-12-31 400 annual default
    hq: factor gas 2026-01-01..2026-01-31 401
    hq: show 2026-01-01..2026-01-31
    """
  expect_output(script, """
    hq#1 sets gas use to 100 on 2026-01-01..2026-01-31
    hq#2 sets gas factor to 400 on 2026-01-01..2026-01-31
    waited 5 ticks
    north#1 sets gas factor to 420 on 2026-01-01..2026-01-31
    south#1 sets gas factor to 370 on 2026-01-01..2026-01-31
    waited 5 ticks
    hq#3 sets gas factor to 400 on 2026-01-01..2026-12-31
      settles: gas factor on 2026-01-01..2026-01-31 (31 days)
        north#1 says 420: invoice 1147
        south#1 says 370: new wind contract
    hq#4 sets gas factor to 401 on 2026-01-01..2026-01-31
    hq shows 2026-01-01..2026-01-31
      source  days                    daily use  factor        low       high
      gas     2026-01-01..2026-01-31        100     401  1,243,100  1,243,100
      total                                              1,243,100  1,243,100
    """)
}

test "a revision names only its own figure's disputes, on its own days, as its office knew them"
    with scenarios {
  script = """
    offices hq north south
    north: factor gas 2026-01-01..2026-01-10 420 invoice 1147
    north: use gas 2026-01-01..2026-01-10 10
    south: factor gas 2026-01-01..2026-01-04 370
    south: factor gas 2026-01-05..2026-01-06 420 agreed
    south: factor gas 2026-01-07..2026-01-10 380
    south: use gas 2026-01-01..2026-01-10 12
    hq: factor gas 2026-01-10 390 not seen yet
    wait 5
    north: reword north#1 invoice 1174
    north: factor gas 2026-01-04..2026-01-08 420
    north: factor oil 2026-01-01..2026-01-10 5
    north: use gas 2026-01-10 11
    north: factor gas 2026-01-10 390
    """
  expect_output(script, """
    north#1 sets gas factor to 420 on 2026-01-01..2026-01-10
    north#2 sets gas use to 10 on 2026-01-01..2026-01-10
    south#1 sets gas factor to 370 on 2026-01-01..2026-01-04
    south#2 sets gas factor to 420 on 2026-01-05..2026-01-06
    south#3 sets gas factor to 380 on 2026-01-07..2026-01-10
    south#4 sets gas use to 12 on 2026-01-01..2026-01-10
    hq#1 sets gas factor to 390 on 2026-01-10
    waited 5 ticks
    north#3 rewords north#1: invoice 1174
    north#4 sets gas factor to 420 on 2026-01-04..2026-01-08
      settles: gas factor on 2026-01-04 (1 day)
        north#1 says 420: invoice 1174
        south#1 says 370
      settles: gas factor on 2026-01-07..2026-01-08 (2 days)
        north#1 says 420: invoice 1174
        south#3 says 380
    north#5 sets oil factor to 5 on 2026-01-01..2026-01-10
    north#6 sets gas use to 11 on 2026-01-10
      settles: gas use on 2026-01-10 (1 day)
        north#2 says 10
        south#4 says 12
    north#7 sets gas factor to 390 on 2026-01-10
      settles: gas factor on 2026-01-10 (1 day)
        hq#1 says 390: not seen yet
        north#1 says 420: invoice 1174
        south#3 says 380
    """)
}
