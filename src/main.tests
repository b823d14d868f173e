// These tests run the real main on a simulated machine.
import server/scenarios { CommandResult, run_command, write_file }
import ./driver { tampered_driver }

fn with_tool(scene: fn()) { scenarios.run(main, autostart: false, scene) }

fn expect_output(script: Str, output: Str) {
  with_tool(() => {
    expect run_command("run", input: script) == CommandResult { stdout: "{output}\n" }
  })
}

test "each action says what it did, and a refusal doesn't end the run" with scenarios {
  script = """
    offices hq north south
    split south
    hq: use gas 2026-01-01..2026-01-31 1000
    settle
    wait 20
    crash north
    north: factor gas 2026-01-05 200
    restart north
    restart north
    north: factor gas 2026-01-05 200
    heal
    network loss 20 delay 3
    audit
    """
  expect_output(script, """
    split: hq north / south
    hq#1 sets gas use to 1,000 on 2026-01-01..2026-01-31
    settled in 1 tick: 3 sent, 0 lost, 0 repeated, 1 blocked
    waited 20 ticks
    north crashes, and loses 0 unsynced entries
    refused: north is down
    north restarts with 1 entry
    refused: north is already up
    north#1 sets gas factor to 200 on 2026-01-05
    healed
    network: 20% lost, 0% repeated, delays of up to 3 ticks
    audit passed, over 2 entries
    """)
}

test "a seed repeats its run, and another seed gives another" with scenarios {
  with_tool(() => {
    write_file("in", "offices a b c\nnetwork loss 80 delay 9\na: use gas 2026-01-01 5\nsettle")
    output = run_command("run in --seed 7").stdout
    expect run_command("run in --seed 7").stdout == output
    expect run_command("run in --seed 8").stdout != output
  })
}

test "nothing runs if the scenario can't be read" with scenarios {
  with_tool(() => {
    expect run_command("run", input: "offices a\nheal\ncrash b")
      == CommandResult { exit_code: 2, stderr: "backdated: line 3: no office is named b\n" }
    expect run_command("run x")
      == CommandResult { exit_code: 2, stderr: "backdated: \"x\": no such file or folder\n" }
    write_file("bytes", [u8(0xff)])
    expect run_command("run bytes")
      == CommandResult { exit_code: 2, stderr: "backdated: the scenario isn't UTF-8\n" }
  })
}

test "show isolates the disputed days, and says what it left out" with scenarios {
  script = """
    offices north south
    north: use gas 2026-01-01..2026-01-12 1000
    north: factor gas 2026-01-01..2026-01-06 20 old meter
    south: factor gas 2026-01-03..2026-01-04 20
    south: factor gas 2026-01-05..2026-01-10 30
    south: factor coal 2026-01-01 900
    settle
    south: show 2025-12-01..2026-01-31
    """
  expect_output(script, """
    north#1 sets gas use to 1,000 on 2026-01-01..2026-01-12
    north#2 sets gas factor to 20 on 2026-01-01..2026-01-06
    south#1 sets gas factor to 20 on 2026-01-03..2026-01-04
    south#2 sets gas factor to 30 on 2026-01-05..2026-01-10
    south#3 sets coal factor to 900 on 2026-01-01
    settled in 1 tick: 2 sent, 0 lost, 0 repeated, 0 blocked
    south shows 2025-12-01..2026-01-31
      source  days                    daily use    factor      low     high
      coal    2026-01-01                   none       900        0        0
      gas     2026-01-01..2026-01-02      1,000        20   40,000   40,000
      gas     2026-01-03..2026-01-04      1,000        20   40,000   40,000
      gas     2026-01-05..2026-01-06      1,000  20 to 30   40,000   60,000  disputed
      gas     2026-01-07..2026-01-10      1,000        30  120,000  120,000
      gas     2026-01-11..2026-01-12      1,000      none        0        0  left out
      total                                                240,000  260,000
      disputed: gas factor on 2026-01-05..2026-01-06 (2 days)
        north#2 says 20: old meter
        south#2 says 30
      incomplete: gas has use but no factor on 2 days
      missing: gas has no use on 50 days
      unused: coal has a factor but no use in this period
    """)
}

test "a rerun prints the report as it was issued, even its dispute" with scenarios {
  script = """
    offices north south
    north: use gas 2026-01-01..2026-01-02 1000
    north: factor gas 2026-01-01..2026-01-02 20
    south: factor gas 2026-01-02 30
    settle
    north: issue jan 2026-01-01..2026-01-31
    north: issue jan 2026-01-01
    south: rerun north/jan
    south: factor gas 2026-01-01..2026-01-02 25
    settle
    south: rerun north/jan
    """
  expect_output(script, """
    north#1 sets gas use to 1,000 on 2026-01-01..2026-01-02
    north#2 sets gas factor to 20 on 2026-01-01..2026-01-02
    south#1 sets gas factor to 30 on 2026-01-02
    settled in 1 tick: 2 sent, 0 lost, 0 repeated, 0 blocked
    north#3 issues north/jan for 2026-01-01..2026-01-31, knowing up to north#2, south#1
      source  days        daily use    factor     low    high
      gas     2026-01-01      1,000        20  20,000  20,000
      gas     2026-01-02      1,000  20 to 30  20,000  30,000  disputed
      total                                    40,000  50,000
      disputed: gas factor on 2026-01-02 (1 day)
        north#2 says 20
        south#1 says 30
      missing: gas has no use on 29 days
    refused: north has already issued a report named jan
    refused: south has no report north/jan
    south#2 sets gas factor to 25 on 2026-01-01..2026-01-02
      settles: gas factor on 2026-01-02 (1 day)
        north#2 says 20
        south#1 says 30
    settled in 1 tick: 4 sent, 0 lost, 0 repeated, 0 blocked
    south reruns north/jan for 2026-01-01..2026-01-31, knowing up to north#2, south#1
      source  days        daily use    factor     low    high
      gas     2026-01-01      1,000        20  20,000  20,000
      gas     2026-01-02      1,000  20 to 30  20,000  30,000  disputed
      total                                    40,000  50,000
      disputed: gas factor on 2026-01-02 (1 day)
        north#2 says 20
        south#1 says 30
      missing: gas has no use on 29 days
      same totals as issued
    """)
}

test "explain leads from the issued totals to today's, and names the causes" with scenarios {
  script = """
    offices north south
    north: use gas 2026-01-01..2026-01-04 100
    north: factor gas 2026-01-01..2026-01-04 20
    north: issue jan 2026-01-01..2026-01-31
    north: explain north/jan
    north: use gas 2026-01-04..2026-01-05 50 late reading
    south: factor gas 2026-01-02 30 new supplier
    settle
    south: explain north/jan
    """
  expect_output(script, """
    north#1 sets gas use to 100 on 2026-01-01..2026-01-04
    north#2 sets gas factor to 20 on 2026-01-01..2026-01-04
    north#3 issues north/jan for 2026-01-01..2026-01-31, knowing up to north#2
      source  days                    daily use  factor    low   high
      gas     2026-01-01..2026-01-04        100      20  8,000  8,000
      total                                              8,000  8,000
      missing: gas has no use on 27 days
    north explains north/jan for 2026-01-01..2026-01-31
      source  days  daily use  factor    low   high  because of
      issued                           8,000  8,000
      today                            8,000  8,000
      nothing is restated
      missing: gas has no use on 27 days
    north#4 sets gas use to 50 on 2026-01-04..2026-01-05
    south#1 sets gas factor to 30 on 2026-01-02
    settled in 1 tick: 2 sent, 0 lost, 0 repeated, 0 blocked
    south explains north/jan for 2026-01-01..2026-01-31
      source  days         daily use          factor     low    high  because of
      issued                                           8,000   8,000
      gas     2026-01-02         100  20 -> 20 to 30       0  +1,000  south#1
      gas     2026-01-04   100 -> 50              20  -1,000  -1,000  north#4
      gas     2026-01-05  none -> 50            none       0       0  north#4
      today                                            7,000   8,000
      restated by:
        north#4 says 50: late reading
        south#1 says 30: new supplier
      incomplete: gas has use but no factor on 1 day
      missing: gas has no use on 26 days
    """)
}

test "a generated scenario runs with no refusals, and passes its audits" with scenarios {
  offices = each(1, 2, 5)
  steps = each(0, 60)
  seed = each(1, 2)
  with_tool(() => {
    script = run_command("generate --offices {offices} --steps {steps} --seed {seed}").stdout
    result = run_command("run --seed {seed}", input: script)
    expect result.exit_code == 0 and result.stdout.count("audit passed") == 2
    expect not result.stdout.contains("refused")
  })
}

test "a scenario can't be generated for no offices" with scenarios {
  with_tool(() => { expect run_command("generate --offices 0").exit_code == 2 })
}

test "a correction reaches its source, however the name was typed" with scenarios {
  name = each("e\u{301}lec", "\u{e9}lec\u{200b}")
  script = """
    offices hq
    hq: use \u{e9}lec 2026-01-01 10
    hq: factor \u{e9}lec 2026-01-01 400
    hq: factor {name} 2026-01-01 420
    hq: show 2026-01-01
    """
  expect_output(script, """
    hq#1 sets élec use to 10 on 2026-01-01
    hq#2 sets élec factor to 400 on 2026-01-01
    hq#3 sets élec factor to 420 on 2026-01-01
    hq shows 2026-01-01
      source  days        daily use  factor    low   high
      élec    2026-01-01         10     420  4,200  4,200
      total                                  4,200  4,200
    """)
}

test "a value with a space in it is a mistake, and nothing runs" with scenarios {
  (lines, line_number) = each(
    ("hq: factor gas 2026-01-01 2\nhq: use gas 2026-01-01 12 500\nhq: show 2026-01-01", 3),
    ("hq: use coal 2026-01-01 3\nhq: factor coal 2026-01-01 1 250kg for each tonne", 3),
    ("hq: factor gas 2026-01-01 4200 365 day average", 2),
  )
  with_tool(() => {
    expect run_command("run", input: "offices hq\n{lines}\n") == CommandResult {
      exit_code: 2,
      stderr: "backdated: line {line_number}: a reason can't begin with three digits: "
        + "write the value without spaces, or reword the reason\n",
    }
  })
}

test "a reason may have a number in it, or begin with one that isn't three digits" with scenarios {
  script = """
    offices hq north south
    hq: use gas 2026-01-01 10 7 meters
    hq: factor gas 2026-01-01 420 2025 audit
    north: factor gas 2026-01-01 410 30 day average
    south: factor gas 2026-01-01 400 average of 365 days
    wait 5
    hq: show 2026-01-01
    """
  expect_output(script, """
    hq#1 sets gas use to 10 on 2026-01-01
    hq#2 sets gas factor to 420 on 2026-01-01
    north#1 sets gas factor to 410 on 2026-01-01
    south#1 sets gas factor to 400 on 2026-01-01
    waited 5 ticks
    hq shows 2026-01-01
      source  days        daily use      factor    low   high
      gas     2026-01-01         10  400 to 420  4,000  4,200  disputed
      total                                      4,000  4,200
      disputed: gas factor on 2026-01-01 (1 day)
        hq#2 says 420: 2025 audit
        north#1 says 410: 30 day average
        south#1 says 400: average of 365 days
    """)
}

test "a correction to a misspelt source is flagged, but not in the earlier report's rerun"
    with scenarios {
  script = """
    offices hq north
    hq: use gas 2026-01-01..2026-01-31 100
    hq: factor gas 2026-01-01..2026-01-31 400
    hq: issue Jan 2026-01-01..2026-01-31
    wait 5
    north: factor Gas 2026-01-10..2026-01-31 420 audited
    wait 5
    hq: show 2026-01-01..2026-01-31
    hq: explain hq/Jan
    hq: rerun hq/Jan
    """
  expect_output(script, """
    hq#1 sets gas use to 100 on 2026-01-01..2026-01-31
    hq#2 sets gas factor to 400 on 2026-01-01..2026-01-31
    hq#3 issues hq/Jan for 2026-01-01..2026-01-31, knowing up to hq#2
      source  days                    daily use  factor        low       high
      gas     2026-01-01..2026-01-31        100     400  1,240,000  1,240,000
      total                                              1,240,000  1,240,000
    waited 5 ticks
    north#1 sets Gas factor to 420 on 2026-01-10..2026-01-31
    waited 5 ticks
    hq shows 2026-01-01..2026-01-31
      source  days                    daily use  factor        low       high
      Gas     2026-01-10..2026-01-31       none     420          0          0
      gas     2026-01-01..2026-01-31        100     400  1,240,000  1,240,000
      total                                              1,240,000  1,240,000
      unused: Gas has a factor but no use in this period
    hq explains hq/Jan for 2026-01-01..2026-01-31
      source  days                    daily use       factor        low       high  because of
      issued                                                  1,240,000  1,240,000
      Gas     2026-01-10..2026-01-31       none  none -> 420          0          0  north#1
      today                                                   1,240,000  1,240,000
      restated by:
        north#1 says 420: audited
      unused: Gas has a factor but no use in this period
    hq reruns hq/Jan for 2026-01-01..2026-01-31, knowing up to hq#2
      source  days                    daily use  factor        low       high
      gas     2026-01-01..2026-01-31        100     400  1,240,000  1,240,000
      total                                              1,240,000  1,240,000
      same totals as issued
    """)
}

test "a source is unused if the period has a factor for it and no use, not even 0" with scenarios {
  script = """
    offices hq
    hq: factor oil 2026-03-01..2026-03-31 300
    hq: use oil 2026-02-28 50
    hq: factor coal 2026-03-05 900
    hq: factor gas 2026-03-01..2026-03-31 200
    hq: use gas 2026-03-31 0
    hq: factor steam 2026-03-01 70
    hq: use steam 2026-03-02 5
    hq: factor wood 2026-04-01 30
    hq: show 2026-03-01..2026-03-31
    hq: show 2026-02-28..2026-03-01
    """
  expect_output(script, """
    hq#1 sets oil factor to 300 on 2026-03-01..2026-03-31
    hq#2 sets oil use to 50 on 2026-02-28
    hq#3 sets coal factor to 900 on 2026-03-05
    hq#4 sets gas factor to 200 on 2026-03-01..2026-03-31
    hq#5 sets gas use to 0 on 2026-03-31
    hq#6 sets steam factor to 70 on 2026-03-01
    hq#7 sets steam use to 5 on 2026-03-02
    hq#8 sets wood factor to 30 on 2026-04-01
    hq shows 2026-03-01..2026-03-31
      source  days                    daily use  factor  low  high
      coal    2026-03-05                   none     900    0     0
      gas     2026-03-01..2026-03-30       none     200    0     0
      gas     2026-03-31                      0     200    0     0
      oil     2026-03-01..2026-03-31       none     300    0     0
      steam   2026-03-01                   none      70    0     0
      steam   2026-03-02                      5    none    0     0  left out
      total                                                0     0
      incomplete: steam has use but no factor on 1 day
      missing: gas has no use on 30 days
      missing: steam has no use on 30 days
      unused: coal has a factor but no use in this period
      unused: oil has a factor but no use in this period
    hq shows 2026-02-28..2026-03-01
      source  days        daily use  factor  low  high
      gas     2026-03-01       none     200    0     0
      oil     2026-02-28         50    none    0     0  left out
      oil     2026-03-01       none     300    0     0
      steam   2026-03-01       none      70    0     0
      total                                    0     0
      incomplete: oil has use but no factor on 1 day
      missing: oil has no use on 1 day
      unused: gas has a factor but no use in this period
      unused: steam has a factor but no use in this period
    """)
}

test "a rerun still calls a source unused once its use has arrived, and explain doesn't"
    with scenarios {
  script = """
    offices hq north
    hq: factor grid 2026-01-01..2026-01-10 400
    hq: issue Early 2026-01-01..2026-01-10
    hq: explain hq/Early
    north: use grid 2026-01-03..2026-01-04 25 late readings
    wait 5
    north: rerun hq/Early
    north: explain hq/Early
    """
  expect_output(script, """
    hq#1 sets grid factor to 400 on 2026-01-01..2026-01-10
    hq#2 issues hq/Early for 2026-01-01..2026-01-10, knowing up to hq#1
      source  days                    daily use  factor  low  high
      grid    2026-01-01..2026-01-10       none     400    0     0
      total                                                0     0
      unused: grid has a factor but no use in this period
    hq explains hq/Early for 2026-01-01..2026-01-10
      source  days  daily use  factor  low  high  because of
      issued                             0     0
      today                              0     0
      nothing is restated
      unused: grid has a factor but no use in this period
    north#1 sets grid use to 25 on 2026-01-03..2026-01-04
    waited 5 ticks
    north reruns hq/Early for 2026-01-01..2026-01-10, knowing up to hq#1
      source  days                    daily use  factor  low  high
      grid    2026-01-01..2026-01-10       none     400    0     0
      total                                                0     0
      unused: grid has a factor but no use in this period
      same totals as issued
    north explains hq/Early for 2026-01-01..2026-01-10
      source  days                     daily use  factor      low     high  because of
      issued                                                    0        0
      grid    2026-01-03..2026-01-04  none -> 25     400  +20,000  +20,000  north#1
      today                                                20,000   20,000
      restated by:
        north#1 says 25: late readings
      missing: grid has no use on 8 days
    """)
}

test "a disputed use is a use, and a disputed factor can be unused" with scenarios {
  script = """
    offices hq north
    hq: factor oil 2026-01-01..2026-01-04 300
    north: factor oil 2026-01-03..2026-01-06 310 new blend
    hq: factor gas 2026-01-01..2026-01-06 2
    hq: use gas 2026-01-02 10
    north: use gas 2026-01-02 12
    wait 5
    north: show 2026-01-01..2026-01-06
    """
  expect_output(script, """
    hq#1 sets oil factor to 300 on 2026-01-01..2026-01-04
    north#1 sets oil factor to 310 on 2026-01-03..2026-01-06
    hq#2 sets gas factor to 2 on 2026-01-01..2026-01-06
    hq#3 sets gas use to 10 on 2026-01-02
    north#2 sets gas use to 12 on 2026-01-02
    waited 5 ticks
    north shows 2026-01-01..2026-01-06
      source  days                    daily use      factor  low  high
      gas     2026-01-01                   none           2    0     0
      gas     2026-01-02               10 to 12           2   20    24  disputed
      gas     2026-01-03..2026-01-06       none           2    0     0
      oil     2026-01-01..2026-01-02       none         300    0     0
      oil     2026-01-03..2026-01-04       none  300 to 310    0     0  disputed
      oil     2026-01-05..2026-01-06       none         310    0     0
      total                                                   20    24
      disputed: gas use on 2026-01-02 (1 day)
        hq#3 says 10
        north#2 says 12
      disputed: oil factor on 2026-01-03..2026-01-04 (2 days)
        hq#1 says 300
        north#1 says 310: new blend
      missing: gas has no use on 5 days
      unused: oil has a factor but no use in this period
    """)
}

// No scenario can break a rule, so this test starts from a disk that has been tampered with.
test "the exit code is 1 once a rerun or an audit has found a broken rule, and the run goes on" {
  (line, exit_code, verdict) = each(
    ("audit", 1, "BROKEN: hq reruns hq/Q1 to different totals"),
    ("hq: rerun hq/Q1", 1, "  BROKEN: these aren't the totals that were issued"),
    ("heal", 0, "healed"),
  )
  actions = scenario.parse("offices hq\n{line}\nwait 1").actions
  expect play(tampered_driver(), actions) == exit_code
  printed = Console.print.calls.map(call => call.args.t)
  expect printed.size == 2 and printed[0].ends_with(verdict) and printed[1] == "waited 1 tick"
}

test "reports says which totals have moved, and which by at least the percentage" with scenarios {
  script = """
    offices hq north
    hq: reports 5
    hq: use gas 2026-01-01..2026-01-06 1
    hq: factor gas 2026-01-01..2026-01-06 1000
    wait 5
    north: issue Down 2026-01-03
    hq: issue Up 2026-01-01
    hq: issue Near 2026-01-02
    hq: issue High 2026-01-04
    hq: issue Even 2026-01-05..2026-01-06
    hq: issue Empty 2026-01-07
    hq: factor gas 2026-01-01 1050
    hq: factor gas 2026-01-02 1049
    hq: factor gas 2026-01-03 950
    hq: factor gas 2026-01-04 1000
    north: factor gas 2026-01-04 1100
    hq: factor gas 2026-01-05 1200
    hq: factor gas 2026-01-06 800
    hq: use oil 2026-01-07 1
    hq: factor oil 2026-01-07 1
    wait 5
    north: reports 5
    hq: reports 0
    hq: reports 100
    """
  expect_output(script, """
    hq checks reports at 5%
      no reports
    hq#1 sets gas use to 1 on 2026-01-01..2026-01-06
    hq#2 sets gas factor to 1,000 on 2026-01-01..2026-01-06
    waited 5 ticks
    north#1 issues north/Down for 2026-01-03, knowing up to hq#2
      source  days        daily use  factor    low   high
      gas     2026-01-03          1   1,000  1,000  1,000
      total                                  1,000  1,000
    hq#3 issues hq/Up for 2026-01-01, knowing up to hq#2
      source  days        daily use  factor    low   high
      gas     2026-01-01          1   1,000  1,000  1,000
      total                                  1,000  1,000
    hq#4 issues hq/Near for 2026-01-02, knowing up to hq#3
      source  days        daily use  factor    low   high
      gas     2026-01-02          1   1,000  1,000  1,000
      total                                  1,000  1,000
    hq#5 issues hq/High for 2026-01-04, knowing up to hq#4
      source  days        daily use  factor    low   high
      gas     2026-01-04          1   1,000  1,000  1,000
      total                                  1,000  1,000
    hq#6 issues hq/Even for 2026-01-05..2026-01-06, knowing up to hq#5
      source  days                    daily use  factor    low   high
      gas     2026-01-05..2026-01-06          1   1,000  2,000  2,000
      total                                              2,000  2,000
    hq#7 issues hq/Empty for 2026-01-07, knowing up to hq#6
      source  days  daily use  factor  low  high
      total                              0     0
    hq#8 sets gas factor to 1,050 on 2026-01-01
    hq#9 sets gas factor to 1,049 on 2026-01-02
    hq#10 sets gas factor to 950 on 2026-01-03
    hq#11 sets gas factor to 1,000 on 2026-01-04
    north#2 sets gas factor to 1,100 on 2026-01-04
    hq#12 sets gas factor to 1,200 on 2026-01-05
    hq#13 sets gas factor to 800 on 2026-01-06
    hq#14 sets oil use to 1 on 2026-01-07
    hq#15 sets oil factor to 1 on 2026-01-07
    waited 5 ticks
    north checks reports at 5%
      report      days                      low   high  low change  high change  status
      hq/Up       2026-01-01              1,000  1,000         +50          +50  material
      hq/Near     2026-01-02              1,000  1,000         +49          +49  changed
      hq/High     2026-01-04              1,000  1,000           0         +100  material
      hq/Even     2026-01-05..2026-01-06  2,000  2,000           0            0  unchanged
      hq/Empty    2026-01-07                  0      0          +1           +1  material
      north/Down  2026-01-03              1,000  1,000         -50          -50  material
    hq checks reports at 0%
      report      days                      low   high  low change  high change  status
      hq/Up       2026-01-01              1,000  1,000         +50          +50  material
      hq/Near     2026-01-02              1,000  1,000         +49          +49  material
      hq/High     2026-01-04              1,000  1,000           0         +100  material
      hq/Even     2026-01-05..2026-01-06  2,000  2,000           0            0  unchanged
      hq/Empty    2026-01-07                  0      0          +1           +1  material
      north/Down  2026-01-03              1,000  1,000         -50          -50  material
    hq checks reports at 100%
      report      days                      low   high  low change  high change  status
      hq/Up       2026-01-01              1,000  1,000         +50          +50  changed
      hq/Near     2026-01-02              1,000  1,000         +49          +49  changed
      hq/High     2026-01-04              1,000  1,000           0         +100  changed
      hq/Even     2026-01-05..2026-01-06  2,000  2,000           0            0  unchanged
      hq/Empty    2026-01-07                  0      0          +1           +1  material
      north/Down  2026-01-03              1,000  1,000         -50          -50  changed
    """)
}

test "a percentage above 100 is a mistake, and nothing runs" with scenarios {
  with_tool(() => {
    expect run_command("run", input: "offices hq\nhq: issue Q1 2026-01-01\nhq: reports 101\n")
      == CommandResult {
        exit_code: 2,
        stderr: "backdated: line 3: 101 isn't a whole number from 0 to 100\n",
      }
  })
}

test "a note splits each source's change into days added, use and factor" with scenarios {
  script = """
    offices hq north
    hq: use gas 2026-01-01..2026-01-04 10
    hq: factor gas 2026-01-01..2026-01-02 5
    hq: factor oil 2026-01-01..2026-01-04 7
    hq: use oil 2026-01-01 0
    hq: use wood 2026-01-01..2026-01-02 4
    hq: factor wood 2026-01-01..2026-01-02 3
    hq: issue Jan 2026-01-01..2026-01-04
    hq: use gas 2026-01-02..2026-01-04 12
    hq: factor gas 2026-01-02..2026-01-03 6
    hq: use oil 2026-01-01..2026-01-02 2
    hq: use coal 2026-01-04..2026-01-09 3
    hq: factor coal 2026-01-01..2026-01-09 100
    hq: use wood 2026-01-01 5
    hq: use wood 2026-01-02 3
    hq: factor Gas 2026-01-01 9
    hq: restate hq/Jan Jan2
    wait 5
    north: rerun hq/Jan2
    """
  expect_output(script, """
    hq#1 sets gas use to 10 on 2026-01-01..2026-01-04
    hq#2 sets gas factor to 5 on 2026-01-01..2026-01-02
    hq#3 sets oil factor to 7 on 2026-01-01..2026-01-04
    hq#4 sets oil use to 0 on 2026-01-01
    hq#5 sets wood use to 4 on 2026-01-01..2026-01-02
    hq#6 sets wood factor to 3 on 2026-01-01..2026-01-02
    hq#7 issues hq/Jan for 2026-01-01..2026-01-04, knowing up to hq#6
      source  days                    daily use  factor  low  high
      gas     2026-01-01..2026-01-02         10       5  100   100
      gas     2026-01-03..2026-01-04         10    none    0     0  left out
      oil     2026-01-01                      0       7    0     0
      oil     2026-01-02..2026-01-04       none       7    0     0
      wood    2026-01-01..2026-01-02          4       3   24    24
      total                                              124   124
      incomplete: gas has use but no factor on 2 days
      missing: oil has no use on 3 days
      missing: wood has no use on 2 days
    hq#8 sets gas use to 12 on 2026-01-02..2026-01-04
    hq#9 sets gas factor to 6 on 2026-01-02..2026-01-03
    hq#10 sets oil use to 2 on 2026-01-01..2026-01-02
    hq#11 sets coal use to 3 on 2026-01-04..2026-01-09
    hq#12 sets coal factor to 100 on 2026-01-01..2026-01-09
    hq#13 sets wood use to 5 on 2026-01-01
    hq#14 sets wood use to 3 on 2026-01-02
    hq#15 sets Gas factor to 9 on 2026-01-01
    hq#16 issues hq/Jan2 for 2026-01-01..2026-01-04, knowing up to hq#15
      source  days                    daily use  factor  low  high
      Gas     2026-01-01                   none       9    0     0
      coal    2026-01-01..2026-01-03       none     100    0     0
      coal    2026-01-04                      3     100  300   300
      gas     2026-01-01                     10       5   50    50
      gas     2026-01-02..2026-01-03         12       6  144   144
      gas     2026-01-04                     12    none    0     0  left out
      oil     2026-01-01..2026-01-02          2       7   28    28
      oil     2026-01-03..2026-01-04       none       7    0     0
      wood    2026-01-01                      5       3   15    15
      wood    2026-01-02                      3       3    9     9
      total                                              546   546
      incomplete: gas has use but no factor on 1 day
      missing: coal has no use on 3 days
      missing: oil has no use on 2 days
      missing: wood has no use on 2 days
      unused: Gas has a factor but no use in this period
      replaces hq/Jan
      source   cause    low  high
      hq/Jan            124   124
      coal     added   +300  +300
      gas      added    +72   +72
      gas      use      +10   +10
      gas      factor   +12   +12
      oil      added    +14   +14
      oil      use      +14   +14
      hq/Jan2           546   546
    waited 5 ticks
    north reruns hq/Jan2 for 2026-01-01..2026-01-04, knowing up to hq#15
      source  days                    daily use  factor  low  high
      Gas     2026-01-01                   none       9    0     0
      coal    2026-01-01..2026-01-03       none     100    0     0
      coal    2026-01-04                      3     100  300   300
      gas     2026-01-01                     10       5   50    50
      gas     2026-01-02..2026-01-03         12       6  144   144
      gas     2026-01-04                     12    none    0     0  left out
      oil     2026-01-01..2026-01-02          2       7   28    28
      oil     2026-01-03..2026-01-04       none       7    0     0
      wood    2026-01-01                      5       3   15    15
      wood    2026-01-02                      3       3    9     9
      total                                              546   546
      incomplete: gas has use but no factor on 1 day
      missing: coal has no use on 3 days
      missing: oil has no use on 2 days
      missing: wood has no use on 2 days
      unused: Gas has a factor but no use in this period
      replaces hq/Jan
      source   cause    low  high
      hq/Jan            124   124
      coal     added   +300  +300
      gas      added    +72   +72
      gas      use      +10   +10
      gas      factor   +12   +12
      oil      added    +14   +14
      oil      use      +14   +14
      hq/Jan2           546   546
      same totals as issued
    """)
}

test "a material report is restated, and both rerun as they were issued" with scenarios {
  script = """
    offices hq north
    hq: use grid 2026-01-01..2026-03-31 1000
    hq: factor grid 2026-01-01..2026-03-31 400
    hq: issue Q1 2026-01-01..2026-03-31
    wait 5
    north: use grid 2026-02-01..2026-02-28 1200 meter reread
    north: factor grid 2026-02-01..2026-03-31 450 new mix
    north: reports 5
    north: restate hq/Q1 Q1b
    wait 5
    hq: reports 5
    hq: factor grid 2026-03-31 350 late notice
    hq: rerun north/Q1b
    hq: rerun hq/Q1
    hq: explain north/Q1b
    hq: reports 5
    audit
    """
  expect_output(script, """
    hq#1 sets grid use to 1,000 on 2026-01-01..2026-03-31
    hq#2 sets grid factor to 400 on 2026-01-01..2026-03-31
    hq#3 issues hq/Q1 for 2026-01-01..2026-03-31, knowing up to hq#2
      source  days                    daily use  factor         low        high
      grid    2026-01-01..2026-03-31      1,000     400  36,000,000  36,000,000
      total                                              36,000,000  36,000,000
    waited 5 ticks
    north#1 sets grid use to 1,200 on 2026-02-01..2026-02-28
    north#2 sets grid factor to 450 on 2026-02-01..2026-03-31
    north checks reports at 5%
      report  days                           low        high  low change  high change  status
      hq/Q1   2026-01-01..2026-03-31  36,000,000  36,000,000  +5,470,000   +5,470,000  material
    north#3 issues north/Q1b for 2026-01-01..2026-03-31, knowing up to hq#3, north#2
      source  days                    daily use  factor         low        high
      grid    2026-01-01..2026-01-31      1,000     400  12,400,000  12,400,000
      grid    2026-02-01..2026-02-28      1,200     450  15,120,000  15,120,000
      grid    2026-03-01..2026-03-31      1,000     450  13,950,000  13,950,000
      total                                              41,470,000  41,470,000
      replaces hq/Q1
      source     cause          low        high
      hq/Q1              36,000,000  36,000,000
      grid       use     +2,240,000  +2,240,000
      grid       factor  +3,230,000  +3,230,000
      north/Q1b          41,470,000  41,470,000
    waited 5 ticks
    hq checks reports at 5%
      report     days                           low        high  low change  high change  status
      hq/Q1      2026-01-01..2026-03-31  36,000,000  36,000,000  +5,470,000   +5,470,000  replaced by north/Q1b
      north/Q1b  2026-01-01..2026-03-31  41,470,000  41,470,000           0            0  unchanged
    hq#4 sets grid factor to 350 on 2026-03-31
    hq reruns north/Q1b for 2026-01-01..2026-03-31, knowing up to hq#3, north#2
      source  days                    daily use  factor         low        high
      grid    2026-01-01..2026-01-31      1,000     400  12,400,000  12,400,000
      grid    2026-02-01..2026-02-28      1,200     450  15,120,000  15,120,000
      grid    2026-03-01..2026-03-31      1,000     450  13,950,000  13,950,000
      total                                              41,470,000  41,470,000
      replaces hq/Q1
      source     cause          low        high
      hq/Q1              36,000,000  36,000,000
      grid       use     +2,240,000  +2,240,000
      grid       factor  +3,230,000  +3,230,000
      north/Q1b          41,470,000  41,470,000
      same totals as issued
    hq reruns hq/Q1 for 2026-01-01..2026-03-31, knowing up to hq#2
      source  days                    daily use  factor         low        high
      grid    2026-01-01..2026-03-31      1,000     400  36,000,000  36,000,000
      total                                              36,000,000  36,000,000
      same totals as issued
    hq explains north/Q1b for 2026-01-01..2026-03-31
      source  days        daily use      factor         low        high  because of
      issued                                     41,470,000  41,470,000
      grid    2026-03-31      1,000  450 -> 350    -100,000    -100,000  hq#4
      today                                      41,370,000  41,370,000
      restated by:
        hq#4 says 350: late notice
    hq checks reports at 5%
      report     days                           low        high  low change  high change  status
      hq/Q1      2026-01-01..2026-03-31  36,000,000  36,000,000  +5,370,000   +5,370,000  replaced by north/Q1b
      north/Q1b  2026-01-01..2026-03-31  41,470,000  41,470,000    -100,000     -100,000  changed
    audit passed, over 7 entries
    """)
}

test "a note's low and high columns each take their own end of a dispute" with scenarios {
  script = """
    offices hq north
    hq: use gas 2026-01-01..2026-01-02 10
    hq: factor gas 2026-01-01..2026-01-02 4
    north: factor gas 2026-01-02 6 audited
    wait 5
    hq: issue Jan 2026-01-01..2026-01-02
    hq: factor gas 2026-01-02 6 audit accepted
    hq: use gas 2026-01-01 8 estimate
    north: use gas 2026-01-01 13 meter
    wait 5
    north: reports 15
    north: restate hq/Jan Jan
    hq: use gas 2026-01-01 13 meter accepted
    wait 5
    hq: rerun north/Jan
    hq: explain hq/Jan
    hq: reports 15
    """
  expect_output(script, """
    hq#1 sets gas use to 10 on 2026-01-01..2026-01-02
    hq#2 sets gas factor to 4 on 2026-01-01..2026-01-02
    north#1 sets gas factor to 6 on 2026-01-02
    waited 5 ticks
    hq#3 issues hq/Jan for 2026-01-01..2026-01-02, knowing up to hq#2, north#1
      source  days        daily use  factor  low  high
      gas     2026-01-01         10       4   40    40
      gas     2026-01-02         10  4 to 6   40    60  disputed
      total                                   80   100
      disputed: gas factor on 2026-01-02 (1 day)
        hq#2 says 4
        north#1 says 6: audited
    hq#4 sets gas factor to 6 on 2026-01-02
      settles: gas factor on 2026-01-02 (1 day)
        hq#2 says 4
        north#1 says 6: audited
    hq#5 sets gas use to 8 on 2026-01-01
    north#2 sets gas use to 13 on 2026-01-01
    waited 5 ticks
    north checks reports at 15%
      report  days                    low  high  low change  high change  status
      hq/Jan  2026-01-01..2026-01-02   80   100         +12          +12  material
    north#3 issues north/Jan for 2026-01-01..2026-01-02, knowing up to hq#5, north#2
      source  days        daily use  factor  low  high
      gas     2026-01-01    8 to 13       4   32    52  disputed
      gas     2026-01-02         10       6   60    60
      total                                   92   112
      disputed: gas use on 2026-01-01 (1 day)
        hq#5 says 8: estimate
        north#2 says 13: meter
      replaces hq/Jan
      source     cause   low  high
      hq/Jan              80   100
      gas        use      -8   +12
      gas        factor  +20     0
      north/Jan           92   112
    hq#6 sets gas use to 13 on 2026-01-01
      settles: gas use on 2026-01-01 (1 day)
        hq#5 says 8: estimate
        north#2 says 13: meter
    waited 5 ticks
    hq reruns north/Jan for 2026-01-01..2026-01-02, knowing up to hq#5, north#2
      source  days        daily use  factor  low  high
      gas     2026-01-01    8 to 13       4   32    52  disputed
      gas     2026-01-02         10       6   60    60
      total                                   92   112
      disputed: gas use on 2026-01-01 (1 day)
        hq#5 says 8: estimate
        north#2 says 13: meter
      replaces hq/Jan
      source     cause   low  high
      hq/Jan              80   100
      gas        use      -8   +12
      gas        factor  +20     0
      north/Jan           92   112
      same totals as issued
    hq explains hq/Jan for 2026-01-01..2026-01-02
      source  days        daily use       factor  low  high  because of
      issued                                       80   100
      gas     2026-01-01   10 -> 13            4  +12   +12  hq#6
      gas     2026-01-02         10  4 to 6 -> 6  +20     0  hq#4
      today                                       112   112
      restated by:
        hq#4 says 6: audit accepted
        hq#6 says 13: meter accepted
    hq checks reports at 15%
      report     days                    low  high  low change  high change  status
      hq/Jan     2026-01-01..2026-01-02   80   100         +32          +12  replaced by north/Jan
      north/Jan  2026-01-01..2026-01-02   92   112         +20            0  material
    """)
}

test "concurrent restatements are rivals, until one that had seen them replaces them all"
    with scenarios {
  script = """
    offices hq north south
    hq: use gas 2026-01-01 10
    hq: factor gas 2026-01-01 100
    hq: issue A 2026-01-01
    hq: issue Other 2026-01-01
    wait 5
    south: factor gas 2026-01-01 102
    south: restate hq/A S
    south: restate south/S S2
    north: use gas 2026-01-01 12
    north: restate hq/A N
    hq: restate hq/A H
    wait 5
    north: reports 5
    hq: restate hq/A Again
    hq: restate south/S2 Final
    wait 5
    south: reports 5
    south: restate north/N Late
    north: rerun hq/Final
    audit
    """
  expect_output(script, """
    hq#1 sets gas use to 10 on 2026-01-01
    hq#2 sets gas factor to 100 on 2026-01-01
    hq#3 issues hq/A for 2026-01-01, knowing up to hq#2
      source  days        daily use  factor    low   high
      gas     2026-01-01         10     100  1,000  1,000
      total                                  1,000  1,000
    hq#4 issues hq/Other for 2026-01-01, knowing up to hq#3
      source  days        daily use  factor    low   high
      gas     2026-01-01         10     100  1,000  1,000
      total                                  1,000  1,000
    waited 5 ticks
    south#1 sets gas factor to 102 on 2026-01-01
    south#2 issues south/S for 2026-01-01, knowing up to hq#4, south#1
      source  days        daily use  factor    low   high
      gas     2026-01-01         10     102  1,020  1,020
      total                                  1,020  1,020
      replaces hq/A
      source   cause     low   high
      hq/A             1,000  1,000
      gas      factor    +20    +20
      south/S          1,020  1,020
    south#3 issues south/S2 for 2026-01-01, knowing up to hq#4, south#2
      source  days        daily use  factor    low   high
      gas     2026-01-01         10     102  1,020  1,020
      total                                  1,020  1,020
      replaces south/S
      source    cause    low   high
      south/S          1,020  1,020
      south/S2         1,020  1,020
    north#1 sets gas use to 12 on 2026-01-01
    north#2 issues north/N for 2026-01-01, knowing up to hq#4, north#1
      source  days        daily use  factor    low   high
      gas     2026-01-01         12     100  1,200  1,200
      total                                  1,200  1,200
      replaces hq/A
      source   cause    low   high
      hq/A            1,000  1,000
      gas      use     +200   +200
      north/N         1,200  1,200
    hq#5 issues hq/H for 2026-01-01, knowing up to hq#4
      source  days        daily use  factor    low   high
      gas     2026-01-01         10     100  1,000  1,000
      total                                  1,000  1,000
      replaces hq/A
      source  cause    low   high
      hq/A           1,000  1,000
      hq/H           1,000  1,000
    waited 5 ticks
    north checks reports at 5%
      report    days          low   high  low change  high change  status
      hq/A      2026-01-01  1,000  1,000        +224         +224  replaced by hq/H, north/N, south/S
      hq/Other  2026-01-01  1,000  1,000        +224         +224  material
      hq/H      2026-01-01  1,000  1,000        +224         +224  material, rival of north/N, south/S2
      north/N   2026-01-01  1,200  1,200         +24          +24  changed, rival of hq/H, south/S2
      south/S   2026-01-01  1,020  1,020        +204         +204  replaced by south/S2
      south/S2  2026-01-01  1,020  1,020        +204         +204  material, rival of hq/H, north/N
    refused: hq/A has been replaced by hq/H, north/N, south/S
    hq#6 issues hq/Final for 2026-01-01, knowing up to hq#5, north#2, south#3
      source  days        daily use  factor    low   high
      gas     2026-01-01         12     102  1,224  1,224
      total                                  1,224  1,224
      replaces south/S2, hq/H, north/N
      source    cause    low   high
      south/S2         1,020  1,020
      gas       use     +204   +204
      hq/Final         1,224  1,224
    waited 5 ticks
    south checks reports at 5%
      report    days          low   high  low change  high change  status
      hq/A      2026-01-01  1,000  1,000        +224         +224  replaced by hq/H, north/N, south/S
      hq/Other  2026-01-01  1,000  1,000        +224         +224  material
      hq/H      2026-01-01  1,000  1,000        +224         +224  replaced by hq/Final
      hq/Final  2026-01-01  1,224  1,224           0            0  unchanged
      north/N   2026-01-01  1,200  1,200         +24          +24  replaced by hq/Final
      south/S   2026-01-01  1,020  1,020        +204         +204  replaced by south/S2
      south/S2  2026-01-01  1,020  1,020        +204         +204  replaced by hq/Final
    refused: north/N has been replaced by hq/Final
    north reruns hq/Final for 2026-01-01, knowing up to hq#5, north#2, south#3
      source  days        daily use  factor    low   high
      gas     2026-01-01         12     102  1,224  1,224
      total                                  1,224  1,224
      replaces south/S2, hq/H, north/N
      source    cause    low   high
      south/S2         1,020  1,020
      gas       use     +204   +204
      hq/Final         1,224  1,224
      same totals as issued
    audit passed, over 11 entries
    """)
}

test "rivals that are replaced concurrently leave new rivals" with scenarios {
  script = """
    offices hq north south
    hq: issue A 2026-01-01
    wait 5
    north: restate hq/A N
    south: restate hq/A S
    wait 5
    south: restate north/N S2
    north: restate north/N N2
    wait 5
    hq: reports 0
    """
  expect_output(script, """
    hq#1 issues hq/A for 2026-01-01, knowing nothing
      source  days  daily use  factor  low  high
      total                              0     0
    waited 5 ticks
    north#1 issues north/N for 2026-01-01, knowing up to hq#1
      source  days  daily use  factor  low  high
      total                              0     0
      replaces hq/A
      source   cause  low  high
      hq/A              0     0
      north/N           0     0
    south#1 issues south/S for 2026-01-01, knowing up to hq#1
      source  days  daily use  factor  low  high
      total                              0     0
      replaces hq/A
      source   cause  low  high
      hq/A              0     0
      south/S           0     0
    waited 5 ticks
    south#2 issues south/S2 for 2026-01-01, knowing up to hq#1, north#1, south#1
      source  days  daily use  factor  low  high
      total                              0     0
      replaces north/N, south/S
      source    cause  low  high
      north/N            0     0
      south/S2           0     0
    north#2 issues north/N2 for 2026-01-01, knowing up to hq#1, north#1, south#1
      source  days  daily use  factor  low  high
      total                              0     0
      replaces north/N, south/S
      source    cause  low  high
      north/N            0     0
      north/N2           0     0
    waited 5 ticks
    hq checks reports at 0%
      report    days        low  high  low change  high change  status
      hq/A      2026-01-01    0     0           0            0  replaced by north/N, south/S
      north/N   2026-01-01    0     0           0            0  replaced by north/N2, south/S2
      north/N2  2026-01-01    0     0           0            0  unchanged, rival of south/S2
      south/S   2026-01-01    0     0           0            0  replaced by north/N2, south/S2
      south/S2  2026-01-01    0     0           0            0  unchanged, rival of north/N2
    """)
}

test "huge totals are compared exactly, and a restatement survives a crash" with scenarios {
  script = """
    offices hq north
    hq: use gas 2026-01-01 9223372036854775807
    hq: factor gas 2026-01-01 20
    hq: issue Big 2026-01-01
    north: restate hq/Big Early
    hq: restate hq/Nothing Big
    hq: restate hq/Big Big
    hq: factor gas 2026-01-01 21
    hq: reports 5
    hq: use gas 2026-01-01 9223372036854775806
    hq: reports 5
    hq: restate hq/Big Big2
    crash hq
    hq: restate hq/Nothing X
    hq: reports 5
    restart hq
    hq: restate hq/Big Big2
    hq: rerun hq/Big2
    hq: reports 5
    """
  expect_output(script, """
    hq#1 sets gas use to 9,223,372,036,854,775,807 on 2026-01-01
    hq#2 sets gas factor to 20 on 2026-01-01
    hq#3 issues hq/Big for 2026-01-01, knowing up to hq#2
      source  days                        daily use  factor                          low                         high
      gas     2026-01-01  9,223,372,036,854,775,807      20  184,467,440,737,095,516,140  184,467,440,737,095,516,140
      total                                                  184,467,440,737,095,516,140  184,467,440,737,095,516,140
    refused: north has no report hq/Big
    refused: hq has no report hq/Nothing
    refused: hq has already issued a report named Big
    hq#4 sets gas factor to 21 on 2026-01-01
    hq checks reports at 5%
      report  days                                low                         high                  low change                 high change  status
      hq/Big  2026-01-01  184,467,440,737,095,516,140  184,467,440,737,095,516,140  +9,223,372,036,854,775,807  +9,223,372,036,854,775,807  material
    hq#5 sets gas use to 9,223,372,036,854,775,806 on 2026-01-01
    hq checks reports at 5%
      report  days                                low                         high                  low change                 high change  status
      hq/Big  2026-01-01  184,467,440,737,095,516,140  184,467,440,737,095,516,140  +9,223,372,036,854,775,786  +9,223,372,036,854,775,786  changed
    hq#6 issues hq/Big2 for 2026-01-01, knowing up to hq#5
      source  days                        daily use  factor                          low                         high
      gas     2026-01-01  9,223,372,036,854,775,806      21  193,690,812,773,950,291,926  193,690,812,773,950,291,926
      total                                                  193,690,812,773,950,291,926  193,690,812,773,950,291,926
      replaces hq/Big
      source   cause                           low                         high
      hq/Big           184,467,440,737,095,516,140  184,467,440,737,095,516,140
      gas      use                             -20                          -20
      gas      factor   +9,223,372,036,854,775,806   +9,223,372,036,854,775,806
      hq/Big2          193,690,812,773,950,291,926  193,690,812,773,950,291,926
    hq crashes, and loses 0 unsynced entries
    refused: hq is down
    refused: hq is down
    hq restarts with 6 entries
    refused: hq/Big has been replaced by hq/Big2
    hq reruns hq/Big2 for 2026-01-01, knowing up to hq#5
      source  days                        daily use  factor                          low                         high
      gas     2026-01-01  9,223,372,036,854,775,806      21  193,690,812,773,950,291,926  193,690,812,773,950,291,926
      total                                                  193,690,812,773,950,291,926  193,690,812,773,950,291,926
      replaces hq/Big
      source   cause                           low                         high
      hq/Big           184,467,440,737,095,516,140  184,467,440,737,095,516,140
      gas      use                             -20                          -20
      gas      factor   +9,223,372,036,854,775,806   +9,223,372,036,854,775,806
      hq/Big2          193,690,812,773,950,291,926  193,690,812,773,950,291,926
      same totals as issued
    hq checks reports at 5%
      report   days                                low                         high                  low change                 high change  status
      hq/Big   2026-01-01  184,467,440,737,095,516,140  184,467,440,737,095,516,140  +9,223,372,036,854,775,786  +9,223,372,036,854,775,786  replaced by hq/Big2
      hq/Big2  2026-01-01  193,690,812,773,950,291,926  193,690,812,773,950,291,926                           0                           0  unchanged
    """)
}

test "a rewording mends a reason, and leaves its dispute as it was" with scenarios {
  script = """
    offices north south
    north: factor grid 2026-02-01..2026-02-10 420 invoice 1147
    south: factor grid 2026-02-01..2026-02-10 370 new wind contract
    south: use grid 2026-02-01..2026-02-10 1000
    wait 5
    north: reword north#1 invoice 1174
    north: show 2026-02-01..2026-02-10
    """
  expect_output(script, """
    north#1 sets grid factor to 420 on 2026-02-01..2026-02-10
    south#1 sets grid factor to 370 on 2026-02-01..2026-02-10
    south#2 sets grid use to 1,000 on 2026-02-01..2026-02-10
    waited 5 ticks
    north#2 rewords north#1: invoice 1174
    north shows 2026-02-01..2026-02-10
      source  days                    daily use      factor        low       high
      grid    2026-02-01..2026-02-10      1,000  370 to 420  3,700,000  4,200,000  disputed
      total                                                  3,700,000  4,200,000
      disputed: grid factor on 2026-02-01..2026-02-10 (10 days)
        north#1 says 420: invoice 1174
        south#1 says 370: new wind contract
    """)
}

test "an office shows the old reason until the rewording reaches it" with scenarios {
  script = """
    offices north south
    north: factor grid 2026-02-01..2026-02-10 420 invoice 1147
    south: factor grid 2026-02-01..2026-02-10 370 new wind contract
    south: use grid 2026-02-01..2026-02-10 1000
    wait 5
    split north / south
    north: reword north#1 invoice 1174
    wait 5
    south: show 2026-02-01..2026-02-10
    heal
    wait 10
    south: show 2026-02-01..2026-02-10
    """
  expect_output(script, """
    north#1 sets grid factor to 420 on 2026-02-01..2026-02-10
    south#1 sets grid factor to 370 on 2026-02-01..2026-02-10
    south#2 sets grid use to 1,000 on 2026-02-01..2026-02-10
    waited 5 ticks
    split: north / south
    north#2 rewords north#1: invoice 1174
    waited 5 ticks
    south shows 2026-02-01..2026-02-10
      source  days                    daily use      factor        low       high
      grid    2026-02-01..2026-02-10      1,000  370 to 420  3,700,000  4,200,000  disputed
      total                                                  3,700,000  4,200,000
      disputed: grid factor on 2026-02-01..2026-02-10 (10 days)
        north#1 says 420: invoice 1147
        south#1 says 370: new wind contract
    healed
    waited 10 ticks
    south shows 2026-02-01..2026-02-10
      source  days                    daily use      factor        low       high
      grid    2026-02-01..2026-02-10      1,000  370 to 420  3,700,000  4,200,000  disputed
      total                                                  3,700,000  4,200,000
      disputed: grid factor on 2026-02-01..2026-02-10 (10 days)
        north#1 says 420: invoice 1174
        south#1 says 370: new wind contract
    """)
}

test "the latest wording counts, and may remove or repeat a reason" with scenarios {
  script = """
    offices north south
    north: factor grid 2026-02-01..2026-02-10 420 invoice 1147
    south: factor grid 2026-02-01..2026-02-10 370 new wind contract
    south: use grid 2026-02-01..2026-02-10 1000
    wait 5
    north: reword north#1 invoice 1174
    north: reword north#1   invoice  1174,\tpage 2
    south: reword south#1
    south: reword south#1
    wait 5
    south: show 2026-02-01..2026-02-10
    """
  expect_output(script, """
    north#1 sets grid factor to 420 on 2026-02-01..2026-02-10
    south#1 sets grid factor to 370 on 2026-02-01..2026-02-10
    south#2 sets grid use to 1,000 on 2026-02-01..2026-02-10
    waited 5 ticks
    north#2 rewords north#1: invoice 1174
    north#3 rewords north#1: invoice 1174, page 2
    south#3 rewords south#1
    south#4 rewords south#1
    waited 5 ticks
    south shows 2026-02-01..2026-02-10
      source  days                    daily use      factor        low       high
      grid    2026-02-01..2026-02-10      1,000  370 to 420  3,700,000  4,200,000  disputed
      total                                                  3,700,000  4,200,000
      disputed: grid factor on 2026-02-01..2026-02-10 (10 days)
        north#1 says 420: invoice 1174, page 2
        south#1 says 370
    """)
}

test "a rewording survives a crash, and a later report knows it" with scenarios {
  script = """
    offices north south
    north: factor grid 2026-02-01..2026-02-10 420 invoice 1147
    south: factor grid 2026-02-01..2026-02-10 370 new wind contract
    south: use grid 2026-02-01..2026-02-10 1000
    wait 5
    north: reword north#1 invoice 1174
    crash north
    north: reword north#1 invoice 1175
    north: reword south#1 no contract
    restart north
    north: issue Feb 2026-02-01..2026-02-10
    audit
    """
  expect_output(script, """
    north#1 sets grid factor to 420 on 2026-02-01..2026-02-10
    south#1 sets grid factor to 370 on 2026-02-01..2026-02-10
    south#2 sets grid use to 1,000 on 2026-02-01..2026-02-10
    waited 5 ticks
    north#2 rewords north#1: invoice 1174
    north crashes, and loses 0 unsynced entries
    refused: north is down
    refused: north is down
    north restarts with 4 entries
    north#3 issues north/Feb for 2026-02-01..2026-02-10, knowing up to north#2, south#2
      source  days                    daily use      factor        low       high
      grid    2026-02-01..2026-02-10      1,000  370 to 420  3,700,000  4,200,000  disputed
      total                                                  3,700,000  4,200,000
      disputed: grid factor on 2026-02-01..2026-02-10 (10 days)
        north#1 says 420: invoice 1174
        south#1 says 370: new wind contract
    audit passed, over 5 entries
    """)
}

test "explain gives today's wording, and names no rewording as a cause" with scenarios {
  script = """
    offices hq
    hq: use gas 2026-01-01 10
    hq: factor gas 2026-01-01 20 estimate
    hq: issue Jan 2026-01-01
    hq: factor gas 2026-01-01 25
    hq: reword hq#4 supplier's notice
    hq: reword hq#2 first estimate
    hq: reword hq#1 main meter
    hq: explain hq/Jan
    """
  expect_output(script, """
    hq#1 sets gas use to 10 on 2026-01-01
    hq#2 sets gas factor to 20 on 2026-01-01
    hq#3 issues hq/Jan for 2026-01-01, knowing up to hq#2
      source  days        daily use  factor  low  high
      gas     2026-01-01         10      20  200   200
      total                                  200   200
    hq#4 sets gas factor to 25 on 2026-01-01
    hq#5 rewords hq#4: supplier's notice
    hq#6 rewords hq#2: first estimate
    hq#7 rewords hq#1: main meter
    hq explains hq/Jan for 2026-01-01
      source  days        daily use    factor  low  high  because of
      issued                                   200   200
      gas     2026-01-01         10  20 -> 25  +50   +50  hq#4
      today                                    250   250
      restated by:
        hq#4 says 25: supplier's notice
    """)
}

test "only an office's own revision can be reworded, and a refusal takes no number" with scenarios {
  script = """
    offices hq south
    hq: use gas 2026-01-01 10
    hq: factor gas 2026-01-01 20 estimate
    hq: issue Jan 2026-01-01
    wait 5
    south: reword hq#2 a guess
    hq: reword hq#3 draft
    hq: reword hq#4 too soon
    hq: reword hq#2 national average
    hq: reword hq#4 again
    hq: reword hq#2 national average
    """
  expect_output(script, """
    hq#1 sets gas use to 10 on 2026-01-01
    hq#2 sets gas factor to 20 on 2026-01-01
    hq#3 issues hq/Jan for 2026-01-01, knowing up to hq#2
      source  days        daily use  factor  low  high
      gas     2026-01-01         10      20  200   200
      total                                  200   200
    waited 5 ticks
    refused: south has written no revision hq#2
    refused: hq has written no revision hq#3
    refused: hq has written no revision hq#4
    hq#4 rewords hq#2: national average
    refused: hq has written no revision hq#4
    hq#5 rewords hq#2: national average
    """)
}

test "nothing runs if a rewording has a bad id or a bad reason" with scenarios {
  (script, message) = each(
    (
      "offices hq\nhq: use gas 2026-01-01 10\nhq: reword hq#0 main meter\n",
      "an id is an office, a # and a whole number from 1, as in hq#1",
    ),
    (
      "offices hq\nhq: factor gas 2026-01-01 20\nhq: reword hq#1 365 day average\n",
      "a reason can't begin with three digits: write the value without spaces, or reword the reason",
    ),
  )
  with_tool(() => {
    expect run_command("run", input: script)
      == CommandResult { exit_code: 2, stderr: "backdated: line 3: {message}\n" }
  })
}

test "days with no reading are counted, and a rerun counts those that its report lacked"
    with scenarios {
  script = """
    offices hq
    hq: use gas 2026-01-01 100
    hq: factor gas 2026-01-01..2026-01-31 400
    hq: issue Jan 2026-01-01..2026-01-31
    hq: use gas 2026-01-02..2026-01-30 100
    hq: explain hq/Jan
    hq: restate hq/Jan Jan2
    hq: use gas 2026-01-31 0
    hq: show 2026-01-01..2026-01-31
    hq: rerun hq/Jan
    """
  expect_output(script, """
    hq#1 sets gas use to 100 on 2026-01-01
    hq#2 sets gas factor to 400 on 2026-01-01..2026-01-31
    hq#3 issues hq/Jan for 2026-01-01..2026-01-31, knowing up to hq#2
      source  days                    daily use  factor     low    high
      gas     2026-01-01                    100     400  40,000  40,000
      gas     2026-01-02..2026-01-31       none     400       0       0
      total                                              40,000  40,000
      missing: gas has no use on 30 days
    hq#4 sets gas use to 100 on 2026-01-02..2026-01-30
    hq explains hq/Jan for 2026-01-01..2026-01-31
      source  days                      daily use  factor         low        high  because of
      issued                                                   40,000      40,000
      gas     2026-01-02..2026-01-30  none -> 100     400  +1,160,000  +1,160,000  hq#4
      today                                                 1,200,000   1,200,000
      restated by:
        hq#4 says 100
      missing: gas has no use on 1 day
    hq#5 issues hq/Jan2 for 2026-01-01..2026-01-31, knowing up to hq#4
      source  days                    daily use  factor        low       high
      gas     2026-01-01                    100     400     40,000     40,000
      gas     2026-01-02..2026-01-30        100     400  1,160,000  1,160,000
      gas     2026-01-31                   none     400          0          0
      total                                              1,200,000  1,200,000
      missing: gas has no use on 1 day
      replaces hq/Jan
      source   cause         low        high
      hq/Jan              40,000      40,000
      gas      added  +1,160,000  +1,160,000
      hq/Jan2          1,200,000   1,200,000
    hq#6 sets gas use to 0 on 2026-01-31
    hq shows 2026-01-01..2026-01-31
      source  days                    daily use  factor        low       high
      gas     2026-01-01                    100     400     40,000     40,000
      gas     2026-01-02..2026-01-30        100     400  1,160,000  1,160,000
      gas     2026-01-31                      0     400          0          0
      total                                              1,200,000  1,200,000
    hq reruns hq/Jan for 2026-01-01..2026-01-31, knowing up to hq#2
      source  days                    daily use  factor     low    high
      gas     2026-01-01                    100     400  40,000  40,000
      gas     2026-01-02..2026-01-31       none     400       0       0
      total                                              40,000  40,000
      missing: gas has no use on 30 days
      same totals as issued
    """)
}

test "missing days come between incomplete and unused, with or without a factor" with scenarios {
  script = """
    offices hq north
    hq: use oil 2026-03-01..2026-03-02 5
    hq: factor oil 2026-03-01..2026-03-02 3
    hq: use coal 2026-03-02 7
    north: use coal 2026-03-02 9
    hq: factor Gas 2026-03-01..2026-03-05 2
    hq: use wood 2026-02-28 4
    wait 5
    hq: show 2026-03-01..2026-03-05
    """
  expect_output(script, """
    hq#1 sets oil use to 5 on 2026-03-01..2026-03-02
    hq#2 sets oil factor to 3 on 2026-03-01..2026-03-02
    hq#3 sets coal use to 7 on 2026-03-02
    north#1 sets coal use to 9 on 2026-03-02
    hq#4 sets Gas factor to 2 on 2026-03-01..2026-03-05
    hq#5 sets wood use to 4 on 2026-02-28
    waited 5 ticks
    hq shows 2026-03-01..2026-03-05
      source  days                    daily use  factor  low  high
      Gas     2026-03-01..2026-03-05       none       2    0     0
      coal    2026-03-02                 7 to 9    none    0     0  left out
      oil     2026-03-01..2026-03-02          5       3   30    30
      total                                               30    30
      disputed: coal use on 2026-03-02 (1 day)
        hq#3 says 7
        north#1 says 9
      incomplete: coal has use but no factor on 1 day
      missing: coal has no use on 4 days
      missing: oil has no use on 3 days
      unused: Gas has a factor but no use in this period
    """)
}

test "reports warns of what today's totals leave out, for each report that isn't replaced"
    with scenarios {
  script = """
    offices hq
    hq: use gas 2026-01-01..2026-01-31 100
    hq: factor gas 2026-01-01..2026-01-31 400
    hq: issue Jan 2026-01-01..2026-01-31
    hq: issue Day 2026-01-31
    hq: use coal 2026-01-01..2026-01-31 9000
    hq: reports 0
    hq: factor Gas 2026-01-01 800
    hq: use oil 2026-01-01 0
    hq: factor oil 2026-01-01 3
    hq: restate hq/Jan Jan2
    hq: factor coal 2026-01-31 1
    hq: reports 5
    """
  expect_output(script, """
    hq#1 sets gas use to 100 on 2026-01-01..2026-01-31
    hq#2 sets gas factor to 400 on 2026-01-01..2026-01-31
    hq#3 issues hq/Jan for 2026-01-01..2026-01-31, knowing up to hq#2
      source  days                    daily use  factor        low       high
      gas     2026-01-01..2026-01-31        100     400  1,240,000  1,240,000
      total                                              1,240,000  1,240,000
    hq#4 issues hq/Day for 2026-01-31, knowing up to hq#3
      source  days        daily use  factor     low    high
      gas     2026-01-31        100     400  40,000  40,000
      total                                  40,000  40,000
    hq#5 sets coal use to 9,000 on 2026-01-01..2026-01-31
    hq checks reports at 0%
      report  days                          low       high  low change  high change  status
      hq/Jan  2026-01-01..2026-01-31  1,240,000  1,240,000           0            0  unchanged
      hq/Day  2026-01-31                 40,000     40,000           0            0  unchanged
      hq/Jan: incomplete: coal has use but no factor on 31 days
      hq/Day: incomplete: coal has use but no factor on 1 day
    hq#6 sets Gas factor to 800 on 2026-01-01
    hq#7 sets oil use to 0 on 2026-01-01
    hq#8 sets oil factor to 3 on 2026-01-01
    hq#9 issues hq/Jan2 for 2026-01-01..2026-01-31, knowing up to hq#8
      source  days                    daily use  factor        low       high
      Gas     2026-01-01                   none     800          0          0
      coal    2026-01-01..2026-01-31      9,000    none          0          0  left out
      gas     2026-01-01..2026-01-31        100     400  1,240,000  1,240,000
      oil     2026-01-01                      0       3          0          0
      total                                              1,240,000  1,240,000
      incomplete: coal has use but no factor on 31 days
      missing: oil has no use on 30 days
      unused: Gas has a factor but no use in this period
      replaces hq/Jan
      source   cause        low       high
      hq/Jan          1,240,000  1,240,000
      hq/Jan2         1,240,000  1,240,000
    hq#10 sets coal factor to 1 on 2026-01-31
    hq checks reports at 5%
      report   days                          low       high  low change  high change  status
      hq/Jan   2026-01-01..2026-01-31  1,240,000  1,240,000      +9,000       +9,000  replaced by hq/Jan2
      hq/Day   2026-01-31                 40,000     40,000      +9,000       +9,000  material
      hq/Jan2  2026-01-01..2026-01-31  1,240,000  1,240,000      +9,000       +9,000  changed
      hq/Jan2: incomplete: coal has use but no factor on 30 days
      hq/Jan2: missing: oil has no use on 30 days
      hq/Jan2: unused: Gas has a factor but no use in this period
    """)
}

test "a revision says which dispute it settles, and the next one has none to settle"
    with scenarios {
  script = """
    offices hq north south
    hq: use gas 2026-01-01..2026-01-31 100
    hq: factor gas 2026-01-01..2026-01-31 400
    wait 5
    north: factor gas 2026-01-01..2026-01-31 420 invoice 1147
    south: factor gas 2026-01-01..2026-01-31 370 new wind contract
    wait 5
    hq: factor gas 2026-01-01..2026-12-31 400 annual default
    hq: factor gas 2026-01-01..2026-01-31 401
    hq: show 2026-01-01..2026-01-31
    """
  expect_output(script, """
    hq#1 sets gas use to 100 on 2026-01-01..2026-01-31
    hq#2 sets gas factor to 400 on 2026-01-01..2026-01-31
    waited 5 ticks
    north#1 sets gas factor to 420 on 2026-01-01..2026-01-31
    south#1 sets gas factor to 370 on 2026-01-01..2026-01-31
    waited 5 ticks
    hq#3 sets gas factor to 400 on 2026-01-01..2026-12-31
      settles: gas factor on 2026-01-01..2026-01-31 (31 days)
        north#1 says 420: invoice 1147
        south#1 says 370: new wind contract
    hq#4 sets gas factor to 401 on 2026-01-01..2026-01-31
    hq shows 2026-01-01..2026-01-31
      source  days                    daily use  factor        low       high
      gas     2026-01-01..2026-01-31        100     401  1,243,100  1,243,100
      total                                              1,243,100  1,243,100
    """)
}

test "a revision names only its own figure's disputes, on its own days, as its office knew them"
    with scenarios {
  script = """
    offices hq north south
    north: factor gas 2026-01-01..2026-01-10 420 invoice 1147
    north: use gas 2026-01-01..2026-01-10 10
    south: factor gas 2026-01-01..2026-01-04 370
    south: factor gas 2026-01-05..2026-01-06 420 agreed
    south: factor gas 2026-01-07..2026-01-10 380
    south: use gas 2026-01-01..2026-01-10 12
    hq: factor gas 2026-01-10 390 not seen yet
    wait 5
    north: reword north#1 invoice 1174
    north: factor gas 2026-01-04..2026-01-08 420
    north: factor oil 2026-01-01..2026-01-10 5
    north: use gas 2026-01-10 11
    north: factor gas 2026-01-10 390
    """
  expect_output(script, """
    north#1 sets gas factor to 420 on 2026-01-01..2026-01-10
    north#2 sets gas use to 10 on 2026-01-01..2026-01-10
    south#1 sets gas factor to 370 on 2026-01-01..2026-01-04
    south#2 sets gas factor to 420 on 2026-01-05..2026-01-06
    south#3 sets gas factor to 380 on 2026-01-07..2026-01-10
    south#4 sets gas use to 12 on 2026-01-01..2026-01-10
    hq#1 sets gas factor to 390 on 2026-01-10
    waited 5 ticks
    north#3 rewords north#1: invoice 1174
    north#4 sets gas factor to 420 on 2026-01-04..2026-01-08
      settles: gas factor on 2026-01-04 (1 day)
        north#1 says 420: invoice 1174
        south#1 says 370
      settles: gas factor on 2026-01-07..2026-01-08 (2 days)
        north#1 says 420: invoice 1174
        south#3 says 380
    north#5 sets oil factor to 5 on 2026-01-01..2026-01-10
    north#6 sets gas use to 11 on 2026-01-10
      settles: gas use on 2026-01-10 (1 day)
        north#2 says 10
        south#4 says 12
    north#7 sets gas factor to 390 on 2026-01-10
      settles: gas factor on 2026-01-10 (1 day)
        hq#1 says 390: not seen yet
        north#1 says 420: invoice 1174
        south#3 says 380
    """)
}

test "a crash doesn't take back what an office has shown" with scenarios {
  script = """
    offices hq north
    hq: use gas 2026-01-01..2026-01-31 100
    hq: factor gas 2026-01-01..2026-01-31 400
    wait 3
    north: factor gas 2026-01-01..2026-01-31 420
    wait 3
    hq: show 2026-01-01..2026-01-31
    crash hq
    restart hq
    hq: issue Jan 2026-01-01..2026-01-31
    audit
    """
  expect_output(script, """
    hq#1 sets gas use to 100 on 2026-01-01..2026-01-31
    hq#2 sets gas factor to 400 on 2026-01-01..2026-01-31
    waited 3 ticks
    north#1 sets gas factor to 420 on 2026-01-01..2026-01-31
    waited 3 ticks
    hq shows 2026-01-01..2026-01-31
      source  days                    daily use  factor        low       high
      gas     2026-01-01..2026-01-31        100     420  1,302,000  1,302,000
      total                                              1,302,000  1,302,000
    hq crashes, and loses 0 unsynced entries
    hq restarts with 3 entries
    hq#3 issues hq/Jan for 2026-01-01..2026-01-31, knowing up to hq#2, north#1
      source  days                    daily use  factor        low       high
      gas     2026-01-01..2026-01-31        100     420  1,302,000  1,302,000
      total                                              1,302,000  1,302,000
    audit passed, over 4 entries
    """)
}

test "an office syncs even for a request that it refuses" with scenarios {
  script = """
    offices hq north
    north: use gas 2026-01-01 1
    north: use gas 2026-01-02 2
    north: use gas 2026-01-03 3
    north: use gas 2026-01-04 4
    north: use gas 2026-01-05 5
    north: use gas 2026-01-06 6
    wait 5
    hq: rerun north/Jan
    crash hq
    restart hq
    audit
    """
  expect_output(script, """
    north#1 sets gas use to 1 on 2026-01-01
    north#2 sets gas use to 2 on 2026-01-02
    north#3 sets gas use to 3 on 2026-01-03
    north#4 sets gas use to 4 on 2026-01-04
    north#5 sets gas use to 5 on 2026-01-05
    north#6 sets gas use to 6 on 2026-01-06
    waited 5 ticks
    refused: hq has no report north/Jan
    hq crashes, and loses 0 unsynced entries
    hq restarts with 6 entries
    audit passed, over 6 entries
    """)
}

test "explain lists the report's sides that have been reworded, even if they no longer stand"
    with scenarios {
  script = """
    offices hq north south
    hq: use gas 2026-01-01..2026-01-31 100
    hq: factor gas 2026-01-01..2026-01-31 400
    wait 5
    north: factor gas 2026-01-01..2026-01-31 420 invoice 1147
    south: factor gas 2026-01-01..2026-01-10 370 new wind contract
    south: factor gas 2026-01-21..2026-01-31 380 estimate
    wait 5
    hq: issue Jan 2026-01-01..2026-01-31
    north: reword north#1 invoice 1174
    hq: reword hq#1 main meter
    hq: explain hq/Jan
    wait 5
    hq: explain hq/Jan
    south: reword south#2
    south: reword south#1 old wind contract
    south: reword south#1 new wind contract
    south: factor gas 2026-01-01..2026-01-31 420 north is right
    south: use coal 2026-01-01..2026-01-31 5
    south: explain hq/Jan
    south: rerun hq/Jan
    """
  expect_output(script, """
    hq#1 sets gas use to 100 on 2026-01-01..2026-01-31
    hq#2 sets gas factor to 400 on 2026-01-01..2026-01-31
    waited 5 ticks
    north#1 sets gas factor to 420 on 2026-01-01..2026-01-31
    south#1 sets gas factor to 370 on 2026-01-01..2026-01-10
    south#2 sets gas factor to 380 on 2026-01-21..2026-01-31
    waited 5 ticks
    hq#3 issues hq/Jan for 2026-01-01..2026-01-31, knowing up to hq#2, north#1, south#2
      source  days                    daily use      factor        low       high
      gas     2026-01-01..2026-01-10        100  370 to 420    370,000    420,000  disputed
      gas     2026-01-11..2026-01-20        100         420    420,000    420,000
      gas     2026-01-21..2026-01-31        100  380 to 420    418,000    462,000  disputed
      total                                                  1,208,000  1,302,000
      disputed: gas factor on 2026-01-01..2026-01-10 (10 days)
        north#1 says 420: invoice 1147
        south#1 says 370: new wind contract
      disputed: gas factor on 2026-01-21..2026-01-31 (11 days)
        north#1 says 420: invoice 1147
        south#2 says 380: estimate
    north#2 rewords north#1: invoice 1174
    hq#4 rewords hq#1: main meter
    hq explains hq/Jan for 2026-01-01..2026-01-31
      source  days  daily use  factor        low       high  because of
      issued                           1,208,000  1,302,000
      today                            1,208,000  1,302,000
      nothing is restated
    waited 5 ticks
    hq explains hq/Jan for 2026-01-01..2026-01-31
      source  days  daily use  factor        low       high  because of
      issued                           1,208,000  1,302,000
      today                            1,208,000  1,302,000
      nothing is restated
      reworded since:
        north#1 says 420: invoice 1174
    south#3 rewords south#2
    south#4 rewords south#1: old wind contract
    south#5 rewords south#1: new wind contract
    south#6 sets gas factor to 420 on 2026-01-01..2026-01-31
      settles: gas factor on 2026-01-01..2026-01-10 (10 days)
        north#1 says 420: invoice 1174
        south#1 says 370: new wind contract
      settles: gas factor on 2026-01-21..2026-01-31 (11 days)
        north#1 says 420: invoice 1174
        south#2 says 380
    south#7 sets coal use to 5 on 2026-01-01..2026-01-31
    south explains hq/Jan for 2026-01-01..2026-01-31
      source  days                    daily use             factor        low       high  because of
      issued                                                        1,208,000  1,302,000
      coal    2026-01-01..2026-01-31  none -> 5               none          0          0  south#7
      gas     2026-01-01..2026-01-10        100  370 to 420 -> 420    +50,000          0  south#6
      gas     2026-01-21..2026-01-31        100  380 to 420 -> 420    +44,000          0  south#6
      today                                                         1,302,000  1,302,000
      restated by:
        south#6 says 420: north is right
        south#7 says 5
      reworded since:
        north#1 says 420: invoice 1174
        south#2 says 380
      incomplete: coal has use but no factor on 31 days
    south reruns hq/Jan for 2026-01-01..2026-01-31, knowing up to hq#2, north#1, south#2
      source  days                    daily use      factor        low       high
      gas     2026-01-01..2026-01-10        100  370 to 420    370,000    420,000  disputed
      gas     2026-01-11..2026-01-20        100         420    420,000    420,000
      gas     2026-01-21..2026-01-31        100  380 to 420    418,000    462,000  disputed
      total                                                  1,208,000  1,302,000
      disputed: gas factor on 2026-01-01..2026-01-10 (10 days)
        north#1 says 420: invoice 1147
        south#1 says 370: new wind contract
      disputed: gas factor on 2026-01-21..2026-01-31 (11 days)
        north#1 says 420: invoice 1147
        south#2 says 380: estimate
      same totals as issued
    """)
}
