// Tests the command line, by running the real main on a simulated machine. What scenarios print is
// tested in end_to_end/, which has a file for each subject.
import server/scenarios { CommandResult, run_command, write_file }
import ./driver { tampered_driver }

fn with_tool(scene: fn()) { scenarios.run(main, autostart: false, scene) }

pub fn expect_output(script: Str, output: Str) {
  with_tool(() => {
    expect run_command("run", input: script) == CommandResult { stdout: "{output}\n" }
  })
}

// Nothing runs, so nothing is printed but the message.
pub fn expect_mistake(script: Str, line_number: Int, message: Str) {
  with_tool(() => {
    expect run_command("run", input: script)
      == CommandResult { exit_code: 2, stderr: "backdated: line {line_number}: {message}\n" }
  })
}

test "a file may have a byte-order mark, CR LF and no final line ending" with scenarios {
  script = """
    # A leap day

    offices hq north
      # readings
    hq: use gas 2028-02-28..2028-03-01 10 main meter
    north: factor gas 2028-02-29 7
    wait 5
    hq: show 2028-02-28..2028-03-01
    """
  output = """
    hq#1 sets gas use to 10 on 2028-02-28..2028-03-01
    north#1 sets gas factor to 7 on 2028-02-29
    waited 5 ticks
    hq shows 2028-02-28..2028-03-01
      source  days        daily use  factor  low  high
      gas     2028-02-28         10    none    0     0  left out
      gas     2028-02-29         10       7   70    70
      gas     2028-03-01         10    none    0     0  left out
      total                                   70    70
      incomplete: gas has use but no factor on 2 days
    """
  with_tool(() => {
    write_file("leap.txt", "\u{feff}" + script.replace("\n", "\r\n"))
    expect run_command("run leap.txt --seed 9") == CommandResult { stdout: "{output}\n" }
  })
}

test "a seed repeats its run, and another seed gives another" with scenarios {
  with_tool(() => {
    write_file("in", "offices a b c\nnetwork loss 80 delay 9\na: use gas 2026-01-01 5\nsettle")
    output = run_command("run in --seed 7").stdout
    expect run_command("run in --seed 7").stdout == output
    expect run_command("run in --seed 8").stdout != output
  })
}

test "nothing runs if the scenario can't be read" with scenarios {
  with_tool(() => {
    expect run_command("run", input: "offices a\nheal\ncrash b")
      == CommandResult { exit_code: 2, stderr: "backdated: line 3: no office is named b\n" }
    expect run_command("run x")
      == CommandResult { exit_code: 2, stderr: "backdated: \"x\": no such file or folder\n" }
    write_file("bytes", [u8(0xff)])
    expect run_command("run bytes")
      == CommandResult { exit_code: 2, stderr: "backdated: the scenario isn't UTF-8\n" }
  })
}

test "a generated scenario runs with no refusals, and passes its audits" with scenarios {
  offices = each(1, 2, 5)
  steps = each(0, 60)
  seed = each(1, 2)
  with_tool(() => {
    script = run_command("generate --offices {offices} --steps {steps} --seed {seed}").stdout
    result = run_command("run --seed {seed}", input: script)
    expect result.exit_code == 0 and result.stdout.count("audit passed") == 2
    expect not result.stdout.contains("refused")
  })
}

test "a scenario can't be generated for no offices" with scenarios {
  with_tool(() => { expect run_command("generate --offices 0").exit_code == 2 })
}

// No scenario can break a rule, so this test starts from a disk that has been tampered with.
test "the exit code is 1 once a rerun or an audit has found a broken rule, and the run goes on" {
  (line, exit_code, verdict) = each(
    ("audit", 1, "BROKEN: hq reruns hq/Q1 to different totals"),
    ("hq: rerun hq/Q1", 1, "  BROKEN: these aren't the totals that were issued"),
    ("heal", 0, "healed"),
  )
  actions = scenario.parse("offices hq\n{line}\nwait 1").actions
  expect play(tampered_driver(), actions) == exit_code
  printed = Console.print.calls.map(call => call.args.t)
  expect printed.size == 2 and printed[0].ends_with(verdict) and printed[1] == "waited 1 tick"
}
