// Restatements of one report by offices that haven't heard from each other.
import server/scenarios
import /src/driver { Session }
import /src/helpers { names }
import /src/main { expect_output }

test "concurrent restatements are rivals, until one that had seen them replaces them all"
    with scenarios {
  script = """
    offices hq north south
    hq: use gas 2026-01-01 10
    hq: factor gas 2026-01-01 100
    hq: issue A 2026-01-01
    hq: issue Other 2026-01-01
    wait 5
    south: factor gas 2026-01-01 102
    south: restate hq/A S
    south: restate south/S S2
    north: use gas 2026-01-01 12
    north: restate hq/A N
    hq: restate hq/A H
    wait 5
    north: reports 5
    hq: restate hq/A Again
    hq: restate south/S2 Final
    wait 5
    south: reports 5
    south: restate north/N Late
    north: rerun hq/Final
    audit
    """
  expect_output(script, """
    hq#1 sets gas use to 10 on 2026-01-01
    hq#2 sets gas factor to 100 on 2026-01-01
    hq#3 issues hq/A for 2026-01-01, knowing up to hq#2
      source  days        daily use  factor    low   high
      gas     2026-01-01         10     100  1,000  1,000
      total                                  1,000  1,000
    hq#4 issues hq/Other for 2026-01-01, knowing up to hq#3
      source  days        daily use  factor    low   high
      gas     2026-01-01         10     100  1,000  1,000
      total                                  1,000  1,000
    waited 5 ticks
    south#1 sets gas factor to 102 on 2026-01-01
    south#2 issues south/S for 2026-01-01, knowing up to hq#4, south#1
      source  days        daily use  factor    low   high
      gas     2026-01-01         10     102  1,020  1,020
      total                                  1,020  1,020
      replaces hq/A
      source   cause     low   high
      hq/A             1,000  1,000
      gas      factor    +20    +20
      south/S          1,020  1,020
    south#3 issues south/S2 for 2026-01-01, knowing up to hq#4, south#2
      source  days        daily use  factor    low   high
      gas     2026-01-01         10     102  1,020  1,020
      total                                  1,020  1,020
      replaces south/S
      source    cause    low   high
      south/S          1,020  1,020
      south/S2         1,020  1,020
    north#1 sets gas use to 12 on 2026-01-01
    north#2 issues north/N for 2026-01-01, knowing up to hq#4, north#1
      source  days        daily use  factor    low   high
      gas     2026-01-01         12     100  1,200  1,200
      total                                  1,200  1,200
      replaces hq/A
      source   cause    low   high
      hq/A            1,000  1,000
      gas      use     +200   +200
      north/N         1,200  1,200
    hq#5 issues hq/H for 2026-01-01, knowing up to hq#4
      source  days        daily use  factor    low   high
      gas     2026-01-01         10     100  1,000  1,000
      total                                  1,000  1,000
      replaces hq/A
      source  cause    low   high
      hq/A           1,000  1,000
      hq/H           1,000  1,000
    waited 5 ticks
    north checks reports at 5%
      report    days          low   high  low change  high change  status
      hq/A      2026-01-01  1,000  1,000        +224         +224  replaced by hq/H, north/N, south/S
      hq/Other  2026-01-01  1,000  1,000        +224         +224  material
      hq/H      2026-01-01  1,000  1,000        +224         +224  material, rival of north/N, south/S2
      north/N   2026-01-01  1,200  1,200         +24          +24  changed, rival of hq/H, south/S2
      south/S   2026-01-01  1,020  1,020        +204         +204  replaced by south/S2
      south/S2  2026-01-01  1,020  1,020        +204         +204  material, rival of hq/H, north/N
    refused: hq/A has been replaced by hq/H, north/N, south/S
    hq#6 issues hq/Final for 2026-01-01, knowing up to hq#5, north#2, south#3
      source  days        daily use  factor    low   high
      gas     2026-01-01         12     102  1,224  1,224
      total                                  1,224  1,224
      replaces south/S2, hq/H, north/N
      source    cause    low   high
      south/S2         1,020  1,020
      gas       use     +204   +204
      hq/Final         1,224  1,224
    waited 5 ticks
    south checks reports at 5%
      report    days          low   high  low change  high change  status
      hq/A      2026-01-01  1,000  1,000        +224         +224  replaced by hq/H, north/N, south/S
      hq/Other  2026-01-01  1,000  1,000        +224         +224  material
      hq/H      2026-01-01  1,000  1,000        +224         +224  replaced by hq/Final
      hq/Final  2026-01-01  1,224  1,224           0            0  unchanged
      north/N   2026-01-01  1,200  1,200         +24          +24  replaced by hq/Final
      south/S   2026-01-01  1,020  1,020        +204         +204  replaced by south/S2
      south/S2  2026-01-01  1,020  1,020        +204         +204  replaced by hq/Final
    refused: north/N has been replaced by hq/Final
    north reruns hq/Final for 2026-01-01, knowing up to hq#5, north#2, south#3
      source  days        daily use  factor    low   high
      gas     2026-01-01         12     102  1,224  1,224
      total                                  1,224  1,224
      replaces south/S2, hq/H, north/N
      source    cause    low   high
      south/S2         1,020  1,020
      gas       use     +204   +204
      hq/Final         1,224  1,224
      same totals as issued
    audit passed, over 11 entries
    """)
}

test "rivals that are replaced concurrently leave new rivals" with scenarios {
  script = """
    offices hq north south
    hq: issue A 2026-01-01
    wait 5
    north: restate hq/A N
    south: restate hq/A S
    wait 5
    south: restate north/N S2
    north: restate north/N N2
    wait 5
    hq: reports 0
    """
  expect_output(script, """
    hq#1 issues hq/A for 2026-01-01, knowing nothing
      source  days  daily use  factor  low  high
      total                              0     0
    waited 5 ticks
    north#1 issues north/N for 2026-01-01, knowing up to hq#1
      source  days  daily use  factor  low  high
      total                              0     0
      replaces hq/A
      source   cause  low  high
      hq/A              0     0
      north/N           0     0
    south#1 issues south/S for 2026-01-01, knowing up to hq#1
      source  days  daily use  factor  low  high
      total                              0     0
      replaces hq/A
      source   cause  low  high
      hq/A              0     0
      south/S           0     0
    waited 5 ticks
    south#2 issues south/S2 for 2026-01-01, knowing up to hq#1, north#1, south#1
      source  days  daily use  factor  low  high
      total                              0     0
      replaces north/N, south/S
      source    cause  low  high
      north/N            0     0
      south/S2           0     0
    north#2 issues north/N2 for 2026-01-01, knowing up to hq#1, north#1, south#1
      source  days  daily use  factor  low  high
      total                              0     0
      replaces north/N, south/S
      source    cause  low  high
      north/N            0     0
      north/N2           0     0
    waited 5 ticks
    hq checks reports at 0%
      report    days        low  high  low change  high change  status
      hq/A      2026-01-01    0     0           0            0  replaced by north/N, south/S
      north/N   2026-01-01    0     0           0            0  replaced by north/N2, south/S2
      north/N2  2026-01-01    0     0           0            0  unchanged, rival of south/S2
      south/S   2026-01-01    0     0           0            0  replaced by north/N2, south/S2
      south/S2  2026-01-01    0     0           0            0  unchanged, rival of north/N2
    """)
}

test "a restatement replaces the rivals that its office holds, and its rerun names no others" {
  var session =
    Session(["hq: issue A 2026-01-01", "hq: issue Other 2026-01-01", "settle", "split south"])

  for name in names {
    expect session.play("{name}: restate hq/A B").has("replaces hq/A")
  }

  session.play("settle")
  expect session.play("north: restate north/B C").has("replaces north/B, hq/B")

  session.play_all(["heal", "settle"])
  expect session.play("south: rerun north/C").has("replaces north/B, hq/B")
  expect session.play("south: restate hq/A D")
    == ["refused: hq/A has been replaced by hq/B, north/B, south/B"]
  expect session.play("south: restate south/B D").has("replaces south/B, north/C")
}
