// Plays random scenarios under every kind of fault, and compares all that an office's requests
// print with the oracle's text. Only the padding of tables is ignored.
import ./calendar { Span }
import ./driver { Session }
import ./helpers { names }
import ./knowledge { Office }
import ./model {
  Correction, Step, Written, busy_steps, days_between, held_by, office_count, restating_steps,
  rewording_steps,
}
import ./oracle { Author, Filed, Oracle, Reworded, reason_ending }

const every_day = Span { first: 0, last: 5 }

fn Session.holds(self, office: Office, author: Author) -> Bool {
  author.number <= @ledger(office).entries.count(entry => entry.office == author.office)
}

// Returns their positions in the oracle, by issuer and then oldest first.
fn Session.held_reports(self, oracle: Oracle, office: Office) -> List<Int> {
  List
    .filled_by(oracle.reports.size, at => at)
    .filter(at => @holds(office, oracle.reports[at].author))
    .sorted_by(at => oracle.reports[at].author.office)
}

// Returns each revision's reason, after the rewordings that an office holds.
fn Session.reasons(self, oracle: Oracle, office: Office) -> List<Text> {
  var reasons = List.filled_by(oracle.authors.size, at => "#{at}")
  for reworded in oracle.rewordings {
    if @holds(office, reworded.author) { reasons[reworded.revision] = reworded.reason }
  }

  reasons
}

fn Session.knowing(self, office: Office) -> Text {
  var latest = List<Text>()
  for author in 0..office_count {
    number = @ledger(office).entries.count(entry => entry.office == author)
    if number > 0 { latest.push(Author { office: author, number }.id()) }
  }

  if latest.is_empty() { "knowing nothing" } else { "knowing up to {latest.join(", ")}" }
}

fn expect_answers(edit session: Session, oracle: Oracle, office: Office, period: Span) {
  name = names[office]
  held = held_by(session.ledger(office))
  reasons = session.reasons(oracle, office)
  expect session.play("{name}: show {period}")
    == ["{name} shows {period}"] + oracle.statement(held, reasons, period)

  for percent in [0, 25, 100] {
    expect session.play("{name}: reports {percent}")
      == ["{name} checks reports at {percent}%"]
        + oracle.listing(held, session.held_reports(oracle, office), percent)
  }

  for report in oracle.reports {
    reran = session.play("{name}: rerun {report.title}")
    explained = session.play("{name}: explain {report.title}")
    if session.holds(office, report.author) {
      subject = "{report.title} for {report.period}"
      expect reran
        == ["{name} reruns {subject}, {report.knowing}"]
          + oracle.statement(report.held, report.reasons, report.period)
          + oracle.note(report)
          + ["same totals as issued"]
      expect explained == ["{name} explains {subject}"] + oracle.explanation(held, reasons, report)
    } else {
      expect reran == ["refused: {name} has no report {report.title}"] and explained == reran
    }
  }
}

fn revise(edit session: Session, edit oracle: Oracle, office: Office, correction: Correction) {
  had_seen = held_by(session.ledger(office))
  author = oracle.next_author(office)
  Correction { source, quantity, one_end, other_end, value } = correction
  span = days_between(one_end, other_end)
  reason = "#{oracle.authors.size}"
  reasons = session.reasons(oracle, office)
  expect session.play("{names[office]}: {quantity.name} {source.name} {span} {value} {reason}")
    == ["{author.id()} sets {source.name} {quantity.name} to {value} on {span}"]
      + oracle.dispute_lines("settles", had_seen, reasons, source, quantity, span)
  oracle.authors.push(author)
  oracle.model.revisions.push(Written { correction, had_seen })
}

fn reword(
  edit session: Session,
  edit oracle: Oracle,
  office: Office,
  named: Author,
  has_reason: Bool,
) {
  author = oracle.next_author(office)
  reason: Text = if has_reason { "see {author.id()}" } else { "" }
  printed = session.play("{names[office]}: reword {named.id()} {reason}")
  if named.office == office and oracle.authors.find(named) is some(revision) {
    expect printed == ["{author.id()} rewords {named.id()}{reason_ending(reason)}"]
    oracle.rewordings.push(Reworded { author, revision, reason })
  } else {
    expect printed == ["refused: {names[office]} has written no revision {named.id()}"]
  }
}

// Every office calls its first report r0, so a name alone never says which one is meant.
fn Oracle.next_name(self, office: Office) -> Text {
  "r{@reports.count(report => report.author.office == office)}"
}

// Plays a line that should issue the office's next report.
fn expect_report(
  edit session: Session,
  edit oracle: Oracle,
  office: Office,
  line: Str,
  period: Span,
  replaces: [Int],
) {
  report = Filed {
    title: "{names[office]}/{oracle.next_name(office)}",
    author: oracle.next_author(office),
    period,
    held: held_by(session.ledger(office)),
    reasons: session.reasons(oracle, office),
    knowing: session.knowing(office),
    held_reports: session.held_reports(oracle, office),
    replaces,
  }

  expect session.play(line)
    == ["{report.author.id()} issues {report.title} for {period}, {report.knowing}"]
      + oracle.statement(report.held, report.reasons, period)
      + oracle.note(report)
  oracle.reports.push(report)
}

fn issue(edit session: Session, edit oracle: Oracle, office: Office, period: Span) {
  line = "{names[office]}: issue {oracle.next_name(office)} {period}"
  expect_report(edit session, edit oracle, office, line, period, [])
}

fn restate(edit session: Session, edit oracle: Oracle, office: Office, at: Int) {
  named = oracle.reports.get(at) else return
  held_reports = session.held_reports(oracle, office)
  line = "{names[office]}: restate {named.title} {oracle.next_name(office)}"
  if not held_reports.has(at) {
    expect session.play(line) == ["refused: {names[office]} has no report {named.title}"]
  } else if not oracle.stands(held_reports, at) {
    replacements = oracle.titles(oracle.replacements(held_reports, at))
    expect session.play(line) == ["refused: {named.title} has been replaced by {replacements}"]
  } else {
    replaces: List<Int> = [at] + oracle.rivals(held_reports, at)
    expect_report(edit session, edit oracle, office, line, named.period, replaces)
  }
}

fn expect_text_to_match(seed: Int, steps: [Step]) {
  var session = Session(["network loss 30 repeat 30 delay 4"], seed), oracle = Oracle {}
  for step in steps {
    match step {
      :revise(office, correction) => if session.is_up(office) {
        revise(edit session, edit oracle, office, correction)
      }
      :reword(office, author, number, has_reason) => if session.is_up(office) {
        reword(edit session, edit oracle, office, Author { office: author, number }, has_reason)
      }
      :issue(office, one_end, other_end) => if session.is_up(office) {
        period = days_between(one_end, other_end)
        expect_answers(edit session, oracle, office, period)
        issue(edit session, edit oracle, office, period)
      }
      :restate(office, age) => if session.is_up(office) {
        restate(edit session, edit oracle, office, oracle.reports.size - 1 - age)
      }
      :crash_or_restart(office) => if session.is_up(office) {
        session.play("crash {names[office]}")
      } else {
        session.play("restart {names[office]}")
        expect_answers(edit session, oracle, office, every_day)
      }
      :isolate(office) => session.play("split {names[office]}")
      :heal => session.play("heal")
      :tick => session.play("wait 1")
      :settle => session.play("settle")
    }
  }

  for name in names { session.play("restart {name}") }
  session.play_all(["heal", "settle"])
  for office in 0..office_count {
    expect held_by(session.ledger(office)).size == oracle.authors.size
    expect oracle.reports.all(report => session.holds(office, report.author))
    expect oracle.rewordings.all(reworded => session.holds(office, reworded.author))
    expect_answers(edit session, oracle, office, every_day)
  }

  expect session.play("audit")[0].starts_with("audit passed") and not session.driver.has_broken_rule
}

test "what's printed matches the model" (seed: Int, steps: List<Step>) {
  set_time_limit(120s)
  expect_text_to_match(seed, steps)
}

// Short runs leave days without a factor, and long ones have disputes with several sides.
test "what's printed in busy runs matches the model" {
  set_time_limit(120s)
  seed = each(0..12)
  expect_text_to_match(seed, busy_steps(seed, each(30, 120)))
}

test "what's printed while offices restate at the same time matches the model" {
  set_time_limit(120s)
  seed = each(0..16)
  expect_text_to_match(seed, restating_steps(seed))
}

test "what's printed while offices reword at the same time matches the model" {
  set_time_limit(120s)
  seed = each(0..16)
  expect_text_to_match(seed, rewording_steps(seed))
}
