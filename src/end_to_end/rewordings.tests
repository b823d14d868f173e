// Rewording a reason, and which wording each request then prints.
import server/scenarios
import /src/driver { Session }
import /src/helpers { names }
import /src/main { expect_output }

test "a rewording mends a reason, and leaves its dispute as it was" with scenarios {
  script = """
    offices north south
    north: factor grid 2026-02-01..2026-02-10 420 invoice 1147
    south: factor grid 2026-02-01..2026-02-10 370 new wind contract
    south: use grid 2026-02-01..2026-02-10 1000
    wait 5
    north: reword north#1 invoice 1174
    north: show 2026-02-01..2026-02-10
    """
  expect_output(script, """
    north#1 sets grid factor to 420 on 2026-02-01..2026-02-10
    south#1 sets grid factor to 370 on 2026-02-01..2026-02-10
    south#2 sets grid use to 1,000 on 2026-02-01..2026-02-10
    waited 5 ticks
    north#2 rewords north#1: invoice 1174
    north shows 2026-02-01..2026-02-10
      source  days                    daily use      factor        low       high
      grid    2026-02-01..2026-02-10      1,000  370 to 420  3,700,000  4,200,000  disputed
      total                                                  3,700,000  4,200,000
      disputed: grid factor on 2026-02-01..2026-02-10 (10 days)
        north#1 says 420: invoice 1174
        south#1 says 370: new wind contract
    """)
}

test "an office shows the old reason until the rewording reaches it" with scenarios {
  script = """
    offices north south
    north: factor grid 2026-02-01..2026-02-10 420 invoice 1147
    south: factor grid 2026-02-01..2026-02-10 370 new wind contract
    south: use grid 2026-02-01..2026-02-10 1000
    wait 5
    split north / south
    north: reword north#1 invoice 1174
    wait 5
    south: show 2026-02-01..2026-02-10
    heal
    wait 10
    south: show 2026-02-01..2026-02-10
    """
  expect_output(script, """
    north#1 sets grid factor to 420 on 2026-02-01..2026-02-10
    south#1 sets grid factor to 370 on 2026-02-01..2026-02-10
    south#2 sets grid use to 1,000 on 2026-02-01..2026-02-10
    waited 5 ticks
    split: north / south
    north#2 rewords north#1: invoice 1174
    waited 5 ticks
    south shows 2026-02-01..2026-02-10
      source  days                    daily use      factor        low       high
      grid    2026-02-01..2026-02-10      1,000  370 to 420  3,700,000  4,200,000  disputed
      total                                                  3,700,000  4,200,000
      disputed: grid factor on 2026-02-01..2026-02-10 (10 days)
        north#1 says 420: invoice 1147
        south#1 says 370: new wind contract
    healed
    waited 10 ticks
    south shows 2026-02-01..2026-02-10
      source  days                    daily use      factor        low       high
      grid    2026-02-01..2026-02-10      1,000  370 to 420  3,700,000  4,200,000  disputed
      total                                                  3,700,000  4,200,000
      disputed: grid factor on 2026-02-01..2026-02-10 (10 days)
        north#1 says 420: invoice 1174
        south#1 says 370: new wind contract
    """)
}

test "the latest wording counts, and may remove or repeat a reason" with scenarios {
  script = """
    offices north south
    north: factor grid 2026-02-01..2026-02-10 420 invoice 1147
    south: factor grid 2026-02-01..2026-02-10 370 new wind contract
    south: use grid 2026-02-01..2026-02-10 1000
    wait 5
    north: reword north#1 invoice 1174
    north: reword north#1   invoice  1174,\tpage 2
    south: reword south#1
    south: reword south#1
    wait 5
    south: show 2026-02-01..2026-02-10
    """
  expect_output(script, """
    north#1 sets grid factor to 420 on 2026-02-01..2026-02-10
    south#1 sets grid factor to 370 on 2026-02-01..2026-02-10
    south#2 sets grid use to 1,000 on 2026-02-01..2026-02-10
    waited 5 ticks
    north#2 rewords north#1: invoice 1174
    north#3 rewords north#1: invoice 1174, page 2
    south#3 rewords south#1
    south#4 rewords south#1
    waited 5 ticks
    south shows 2026-02-01..2026-02-10
      source  days                    daily use      factor        low       high
      grid    2026-02-01..2026-02-10      1,000  370 to 420  3,700,000  4,200,000  disputed
      total                                                  3,700,000  4,200,000
      disputed: grid factor on 2026-02-01..2026-02-10 (10 days)
        north#1 says 420: invoice 1174, page 2
        south#1 says 370
    """)
}

test "a rewording survives a crash, and a later report knows it" with scenarios {
  script = """
    offices north south
    north: factor grid 2026-02-01..2026-02-10 420 invoice 1147
    south: factor grid 2026-02-01..2026-02-10 370 new wind contract
    south: use grid 2026-02-01..2026-02-10 1000
    wait 5
    north: reword north#1 invoice 1174
    crash north
    north: reword north#1 invoice 1175
    north: reword south#1 no contract
    restart north
    north: issue Feb 2026-02-01..2026-02-10
    audit
    """
  expect_output(script, """
    north#1 sets grid factor to 420 on 2026-02-01..2026-02-10
    south#1 sets grid factor to 370 on 2026-02-01..2026-02-10
    south#2 sets grid use to 1,000 on 2026-02-01..2026-02-10
    waited 5 ticks
    north#2 rewords north#1: invoice 1174
    north crashes, and loses 0 unsynced entries
    refused: north is down
    refused: north is down
    north restarts with 4 entries
    north#3 issues north/Feb for 2026-02-01..2026-02-10, knowing up to north#2, south#2
      source  days                    daily use      factor        low       high
      grid    2026-02-01..2026-02-10      1,000  370 to 420  3,700,000  4,200,000  disputed
      total                                                  3,700,000  4,200,000
      disputed: grid factor on 2026-02-01..2026-02-10 (10 days)
        north#1 says 420: invoice 1174
        south#1 says 370: new wind contract
    audit passed, over 5 entries
    """)
}

test "a report and a later rewording are passed on while their office is down" with scenarios {
  script = """
    offices hq north south
    split hq
    north: use gas 2026-01-01 10
    north: factor gas 2026-01-01 4 invoice 1147
    south: factor gas 2026-01-01 6 estimate
    wait 5
    north: issue Jan 2026-01-01
    north: reword north#2 invoice 1174
    wait 5
    crash north
    heal
    wait 100
    hq: reports 0
    crash hq
    restart hq
    hq: rerun north/Jan
    hq: explain north/Jan
    hq: factor gas 2026-01-01 5
    """
  expect_output(script, """
    split: hq / north south
    north#1 sets gas use to 10 on 2026-01-01
    north#2 sets gas factor to 4 on 2026-01-01
    south#1 sets gas factor to 6 on 2026-01-01
    waited 5 ticks
    north#3 issues north/Jan for 2026-01-01, knowing up to north#2, south#1
      source  days        daily use  factor  low  high
      gas     2026-01-01         10  4 to 6   40    60  disputed
      total                                   40    60
      disputed: gas factor on 2026-01-01 (1 day)
        north#2 says 4: invoice 1147
        south#1 says 6: estimate
    north#4 rewords north#2: invoice 1174
    waited 5 ticks
    north crashes, and loses 0 unsynced entries
    healed
    waited 100 ticks
    hq checks reports at 0%
      report     days        low  high  low change  high change  status
      north/Jan  2026-01-01   40    60           0            0  unchanged
    hq crashes, and loses 0 unsynced entries
    hq restarts with 5 entries
    hq reruns north/Jan for 2026-01-01, knowing up to north#2, south#1
      source  days        daily use  factor  low  high
      gas     2026-01-01         10  4 to 6   40    60  disputed
      total                                   40    60
      disputed: gas factor on 2026-01-01 (1 day)
        north#2 says 4: invoice 1147
        south#1 says 6: estimate
      same totals as issued
    hq explains north/Jan for 2026-01-01
      source  days  daily use  factor  low  high  because of
      issued                            40    60
      today                             40    60
      nothing is restated
      reworded since:
        north#2 says 4: invoice 1174
    hq#1 sets gas factor to 5 on 2026-01-01
      settles: gas factor on 2026-01-01 (1 day)
        north#2 says 4: invoice 1174
        south#1 says 6: estimate
    """)
}

test "only an office's own revision can be reworded, and a refusal takes no number" with scenarios {
  script = """
    offices hq south
    hq: use gas 2026-01-01 10
    hq: factor gas 2026-01-01 20 estimate
    hq: issue Jan 2026-01-01
    wait 5
    south: reword hq#2 a guess
    hq: reword hq#3 draft
    hq: reword hq#4 too soon
    hq: reword hq#2 national average
    hq: reword hq#4 again
    hq: reword hq#2 national average
    """
  expect_output(script, """
    hq#1 sets gas use to 10 on 2026-01-01
    hq#2 sets gas factor to 20 on 2026-01-01
    hq#3 issues hq/Jan for 2026-01-01, knowing up to hq#2
      source  days        daily use  factor  low  high
      gas     2026-01-01         10      20  200   200
      total                                  200   200
    waited 5 ticks
    refused: south has written no revision hq#2
    refused: hq has written no revision hq#3
    refused: hq has written no revision hq#4
    hq#4 rewords hq#2: national average
    refused: hq has written no revision hq#4
    hq#5 rewords hq#2: national average
    """)
}

test "a number that hasn't been used is refused, however large it is" {
  var session = Session(["hq: use gas 2026-01-01 5"])
  number = each("2", "9223372036854775807", "9223372036854775808", "18446744073709551617")
  expect session.play("hq: reword hq#{number}")
    == ["refused: hq has written no revision hq#{number}"]
}

test "a rerun keeps the wording that its report knew" {
  var session = Session([
    "hq: use gas 2026-01-01 5 first",
    "north: use gas 2026-01-01 6",
    "settle",
    "hq: reword hq#1 second",
    "north: issue Unaware 2026-01-01",
    "hq: issue Aware 2026-01-01",
    "hq: reword hq#1 third",
    "settle",
  ])

  name = each(names)
  expect session.play("{name}: rerun north/Unaware").has("hq#1 says 5: first")
  expect session.play("{name}: rerun hq/Aware").has("hq#1 says 5: second")
  expect session.play("{name}: restate hq/Aware Again").has("hq#1 says 5: third")
}

test "explain gives today's wording, and names no rewording as a cause" with scenarios {
  script = """
    offices hq
    hq: use gas 2026-01-01 10
    hq: factor gas 2026-01-01 20 estimate
    hq: issue Jan 2026-01-01
    hq: factor gas 2026-01-01 25
    hq: reword hq#4 supplier's notice
    hq: reword hq#2 first estimate
    hq: reword hq#1 main meter
    hq: explain hq/Jan
    """
  expect_output(script, """
    hq#1 sets gas use to 10 on 2026-01-01
    hq#2 sets gas factor to 20 on 2026-01-01
    hq#3 issues hq/Jan for 2026-01-01, knowing up to hq#2
      source  days        daily use  factor  low  high
      gas     2026-01-01         10      20  200   200
      total                                  200   200
    hq#4 sets gas factor to 25 on 2026-01-01
    hq#5 rewords hq#4: supplier's notice
    hq#6 rewords hq#2: first estimate
    hq#7 rewords hq#1: main meter
    hq explains hq/Jan for 2026-01-01
      source  days        daily use    factor  low  high  because of
      issued                                   200   200
      gas     2026-01-01         10  20 -> 25  +50   +50  hq#4
      today                                    250   250
      restated by:
        hq#4 says 25: supplier's notice
    """)
}

test "explain lists the report's sides that have been reworded, even if they no longer stand"
    with scenarios {
  script = """
    offices hq north south
    hq: use gas 2026-01-01..2026-01-31 100
    hq: factor gas 2026-01-01..2026-01-31 400
    wait 5
    north: factor gas 2026-01-01..2026-01-31 420 invoice 1147
    south: factor gas 2026-01-01..2026-01-10 370 new wind contract
    south: factor gas 2026-01-21..2026-01-31 380 estimate
    wait 5
    hq: issue Jan 2026-01-01..2026-01-31
    north: reword north#1 invoice 1174
    hq: reword hq#1 main meter
    hq: explain hq/Jan
    wait 5
    hq: explain hq/Jan
    south: reword south#2
    south: reword south#1 old wind contract
    south: reword south#1 new wind contract
    south: factor gas 2026-01-01..2026-01-31 420 north is right
    south: use coal 2026-01-01..2026-01-31 5
    south: explain hq/Jan
    south: rerun hq/Jan
    """
  expect_output(script, """
    hq#1 sets gas use to 100 on 2026-01-01..2026-01-31
    hq#2 sets gas factor to 400 on 2026-01-01..2026-01-31
    waited 5 ticks
    north#1 sets gas factor to 420 on 2026-01-01..2026-01-31
    south#1 sets gas factor to 370 on 2026-01-01..2026-01-10
    south#2 sets gas factor to 380 on 2026-01-21..2026-01-31
    waited 5 ticks
    hq#3 issues hq/Jan for 2026-01-01..2026-01-31, knowing up to hq#2, north#1, south#2
      source  days                    daily use      factor        low       high
      gas     2026-01-01..2026-01-10        100  370 to 420    370,000    420,000  disputed
      gas     2026-01-11..2026-01-20        100         420    420,000    420,000
      gas     2026-01-21..2026-01-31        100  380 to 420    418,000    462,000  disputed
      total                                                  1,208,000  1,302,000
      disputed: gas factor on 2026-01-01..2026-01-10 (10 days)
        north#1 says 420: invoice 1147
        south#1 says 370: new wind contract
      disputed: gas factor on 2026-01-21..2026-01-31 (11 days)
        north#1 says 420: invoice 1147
        south#2 says 380: estimate
    north#2 rewords north#1: invoice 1174
    hq#4 rewords hq#1: main meter
    hq explains hq/Jan for 2026-01-01..2026-01-31
      source  days  daily use  factor        low       high  because of
      issued                           1,208,000  1,302,000
      today                            1,208,000  1,302,000
      nothing is restated
    waited 5 ticks
    hq explains hq/Jan for 2026-01-01..2026-01-31
      source  days  daily use  factor        low       high  because of
      issued                           1,208,000  1,302,000
      today                            1,208,000  1,302,000
      nothing is restated
      reworded since:
        north#1 says 420: invoice 1174
    south#3 rewords south#2
    south#4 rewords south#1: old wind contract
    south#5 rewords south#1: new wind contract
    south#6 sets gas factor to 420 on 2026-01-01..2026-01-31
      settles: gas factor on 2026-01-01..2026-01-10 (10 days)
        north#1 says 420: invoice 1174
        south#1 says 370: new wind contract
      settles: gas factor on 2026-01-21..2026-01-31 (11 days)
        north#1 says 420: invoice 1174
        south#2 says 380
    south#7 sets coal use to 5 on 2026-01-01..2026-01-31
    south explains hq/Jan for 2026-01-01..2026-01-31
      source  days                    daily use             factor        low       high  because of
      issued                                                        1,208,000  1,302,000
      coal    2026-01-01..2026-01-31  none -> 5               none          0          0  south#7
      gas     2026-01-01..2026-01-10        100  370 to 420 -> 420    +50,000          0  south#6
      gas     2026-01-21..2026-01-31        100  380 to 420 -> 420    +44,000          0  south#6
      today                                                         1,302,000  1,302,000
      restated by:
        south#6 says 420: north is right
        south#7 says 5
      reworded since:
        north#1 says 420: invoice 1174
        south#2 says 380
      incomplete: coal has use but no factor on 31 days
    south reruns hq/Jan for 2026-01-01..2026-01-31, knowing up to hq#2, north#1, south#2
      source  days                    daily use      factor        low       high
      gas     2026-01-01..2026-01-10        100  370 to 420    370,000    420,000  disputed
      gas     2026-01-11..2026-01-20        100         420    420,000    420,000
      gas     2026-01-21..2026-01-31        100  380 to 420    418,000    462,000  disputed
      total                                                  1,208,000  1,302,000
      disputed: gas factor on 2026-01-01..2026-01-10 (10 days)
        north#1 says 420: invoice 1147
        south#1 says 370: new wind contract
      disputed: gas factor on 2026-01-21..2026-01-31 (11 days)
        north#1 says 420: invoice 1147
        south#2 says 380: estimate
      same totals as issued
    """)
}

test "explain compares a side's reason with the report's, and not with the first that it had" {
  var session = Session([
    "hq: use gas 2026-01-01 5 first",
    "north: use gas 2026-01-01 6",
    "settle",
    "hq: reword hq#1 second",
    "hq: issue Jan 2026-01-01",
    "hq: reword hq#1 second",
  ])

  expect not session.play("hq: explain hq/Jan").has("reworded since:")
  session.play("hq: reword hq#1 first")
  expect session.play("hq: explain hq/Jan").last_items(3)
    == ["reworded since:", "hq#1 says 5: first", "incomplete: gas has use but no factor on 1 day"]
}
