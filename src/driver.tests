// The setup that tests of requests share, and the tests that look inside the driver.
import ./cluster { cluster_with_forged_report }
import ./helpers { names }
import ./knowledge { EntryId }
import ./ledger { Ledger }
import ./network { Faults }
import ./scenario { parse }

// Plays a scenario a line at a time, for the offices in `names`.
pub type Session { pub readonly driver: Driver }

pub fn Session.new(first_lines: [Text], seed: Int = 1) -> Session {
  var session = Session { driver: Driver(names, seed) }
  session.play_all(first_lines)
  session
}

// Carries out one line of a scenario, and returns what it prints with a bar between table cells.
pub fn Session.play(edit self, line: Str) -> ignorable List<Text> {
  output = @driver.perform(parse("offices {names.join(" ")}\n{line}").actions[0])
  output.lines().map(printed => {
    printed.split_text("  ").map(cell => cell.trim()).filter(cell => not cell.is_empty()).join("|")
  })
}

pub fn Session.play_all(edit self, lines: [Text]) {
  for line in lines { @play(line) }
}

pub fn Session.ledger(self, office: Office) -> read Ledger { @driver.cluster.ledger(office) }

pub fn Session.is_up(self, office: Office) -> Bool { @driver.cluster.machines[office] is :up(_) }

// Its only office is hq, whose report Q1 doesn't rerun to the totals that it records.
pub fn tampered_driver() -> Driver {
  Driver { ..Driver(["hq"], 1), cluster: cluster_with_forged_report() }
}

test "time passes only as a scenario asks, and a network line replaces every fault" {
  var session = Session(["network loss 10 repeat 20 delay 3"])
  expect session.driver.cluster.network.faults == Faults { loss: 10, repeat: 20, delay: 3 }
  session.play("network repeat 5")
  expect session.driver.cluster.network.faults == Faults { loss: 0, repeat: 5, delay: 1 }

  session.play_all(["hq: use gas 2026-01-01 5", "wait 7", "hq: issue Q1 2026-01-01"])
  session.play_all(["audit", "wait 0"])
  expect session.driver.cluster.network.now == 7
}

test "a revision that a split cut off stays with its crashed office, however soon it heals" {
  var session = Session(["hq: use gas 2026-01-01 5", "split hq", "crash hq"])
  session.play("wait {each(0, 1)}")
  session.play_all(["heal", "wait 5"])
  expect session.ledger(1).entries.is_empty()
}

// Each kind of request, as one that's answered and as one that's refused, if it can be.
const requests: List<Text> = [
  "use gas 2026-01-01 5",
  "reword hq#1 invoice",
  "reword north#1 invoice",
  "reword hq#9223372036854775808",
  "show 2026-01-01",
  "issue Q2 2026-01-01",
  "issue Q1 2026-01-01",
  "rerun hq/Q1",
  "rerun hq/Q2",
  "explain hq/Q1",
  "explain hq/Q2",
  "restate hq/Q1 Q2",
  "restate hq/Q2 Q3",
  "restate north/Q1 Q1",
  "reports 5",
]

test "after any request, a crash can lose only what has arrived since" {
  request = each(requests)
  var losses = Set<Int>()
  for seed in 0..20 {
    var session = Session(["hq: use gas 2026-01-01 5", "hq: issue Q1 2026-01-01"], seed)
    for name in ["north", "south"] { session.play("{name}: factor gas 2026-01-01 2") }
    session.play_all(["wait 1", "hq: {request}"])
    held = copy session.ledger(0).entries

    // Another office's request doesn't make hq sync.
    session.play_all(["north: use gas 2026-01-01 6", "wait 1", "south: {request}"])
    session.play_all(["crash hq", "restart hq"])
    kept = session.ledger(0).entries
    expect kept.first_items(held.size) == held
    losses.add(held.size + 1 - kept.size)
  }

  expect losses == Set.of([0, 1])
}

test "an office that's down refuses everything, and confirms nothing" {
  var session = Session(["hq: issue Q1 2026-01-01", "crash hq"])
  line = each(requests.map(request => "hq: {request}") + ["crash hq"])
  expect session.play(line) == ["refused: hq is down"]
    and session.driver.cluster.confirmed.size == 1
}

test "restate refuses a missing report, then a replaced one, and then a name that's in use" {
  var session = Session(["hq: issue A 2026-01-01", "hq: restate hq/A B"])
  (line, reason) = each(
    ("north: restate hq/A C", "north has no report hq/A"),
    ("hq: restate hq/C A", "hq has no report hq/C"),
    ("hq: restate hq/A B", "hq/A has been replaced by hq/B"),
    ("hq: restate hq/B A", "hq has already issued a report named A"),
  )
  expect session.play(line) == ["refused: {reason}"] and session.driver.cluster.confirmed.size == 2
}

// No scenario can break a rule, so this test makes its findings up.
test "an audit's findings are printed, and a later clean one doesn't clear them" {
  var session = Session([])
  id = EntryId { office: 1, number: 2 }
  findings: List<Finding> = [
    :lost(id),
    :altered(0, id),
    :rerun_differs(2, 0, "Q1"),
    :totals_differ(0, 2),
  ]
  expect session.driver.judge(findings) == """
    BROKEN: north#2 was lost
    BROKEN: hq holds a different north#2
    BROKEN: south reruns hq/Q1 to different totals
    BROKEN: hq and south know the same, but their totals differ
    """
  expect session.play("audit") == ["audit passed, over 0 entries"]
    and session.driver.has_broken_rule
}
