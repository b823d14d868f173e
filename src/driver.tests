// Plays random scenarios under every kind of fault, and compares all that an office's requests
// print with text that's worked out from the model. Only the padding of tables is ignored.
import ./cluster { cluster_with_forged_report }
import ./entries { Quantity }
import ./model {
  Correction, Model, Source, Step, Written, busy_steps, days_between, held_by, office_count,
  restating_steps, rewording_steps,
}
import ./knowledge { EntryId }
import ./network { Faults }
import ./scenario { parse }

const names: List<Text> = ["hq", "north", "south"]
const every_day = Span { first: 0, last: 5 }

data Author { office: Office, number: Int }

// `held` is the revisions that the issuer had, by their positions in the model.
data Filed {
  title: Text,
  author: Author,
  period: Span,
  held: List<Int>,
  reasons: List<Text>,  // of each revision, as the issuer knew them
  knowing: Text,
  held_reports: List<Int>,  // by their positions in the oracle
  replaces: List<Int>,      // the named report and then its rivals, if this is a restatement
}

data Reworded { author: Author, revision: Int, reason: Text }

// Works out what should be printed. Its `authors` are in the same order as the model's revisions.
type Oracle {
  model: Model = Model {},
  authors: List<Author> = [],
  reports: List<Filed> = [],
  rewordings: List<Reworded> = [],
}

fn Author.id(self) -> Text { "{names[@office]}#{@number}" }

fn Oracle.next_author(self, office: Office) -> Author {
  earlier =
    @authors + @reports.map(report => report.author) + @rewordings.map(reworded => reworded.author)
  Author { office, number: earlier.count(author => author.office == office) + 1 }
}

fn Oracle.value(self, at: Int) -> Int { @model.revisions[at].correction.value }

fn Oracle.by_id(self, revisions: [Int]) -> List<Int> {
  revisions.sorted_by(at => (@authors[at].office, @authors[at].number))
}

fn reason_ending(reason: Str) -> Text {
  if reason == "" { "" } else { ": {reason}" }
}

fn Oracle.says(self, revisions: [Int], reasons: [Text]) -> List<Text> {
  @by_id(revisions).map(at => "{@authors[at].id()} says {@value(at)}{reason_ending(reasons[at])}")
}

fn Oracle.is_disputed(self, standing: [Int]) -> Bool {
  standing.any(at => @value(at) != @value(standing[0]))
}

fn Oracle.figure(self, standing: [Int]) -> Text {
  values = standing.map(at => @value(at)).sorted()
  lowest = values.first() else return "none"
  if @is_disputed(standing) { "{lowest} to {values[values.size - 1]}" } else { "{lowest}" }
}

// Returns what stands for the use, and then for the factor.
fn Oracle.both(self, held: [Int], source: Source, day: Int) -> List<List<Int>> {
  Quantity.all.map(quantity => @model.standing(held, source, quantity, day))
}

// Cuts a period into the longest runs of days that have the same key.
fn runs(period: Span, key: fn(Int) -> List<List<Int>>) -> List<Span> {
  var spans = List<Span>(), first: Int = period.first
  for day in period.first..=period.last {
    if day == period.last or key(day + 1) != key(day) {
      spans.push(Span { first, last: day })
      first = day + 1
    }
  }

  spans
}

fn days_text(count: Int) -> Text {
  if count == 1 { "1 day" } else { "{count} days" }
}

fn signed(number: Int) -> Text {
  if number > 0 { "+{number}" } else { "{number}" }
}

fn Oracle.total_row(self, title: Str, held: [Int], period: Span) -> Text {
  (low, high) = @model.totals(held, period)
  "{title}|{low}|{high}"
}

fn Oracle.incomplete_notes(self, held: [Int], period: Span) -> List<Text> {
  Source.all.filter_map(source => {
    var count = 0
    for day in period.first..=period.last {
      both = @both(held, source, day)
      if not both[0].is_empty() and both[1].is_empty() { count += 1 }
    }

    if count == 0 { return none }
    "incomplete: {source.name} has use but no factor on {days_text(count)}"
  })
}

fn Oracle.missing_notes(self, held: [Int], period: Span) -> List<Text> {
  Source.all.filter_map(source => {
    var with_use = 0, without_use = 0
    for day in period.first..=period.last {
      if @both(held, source, day)[0].is_empty() { without_use += 1 } else { with_use += 1 }
    }

    if with_use == 0 or without_use == 0 { return none }
    "missing: {source.name} has no use on {days_text(without_use)}"
  })
}

fn Oracle.unused_notes(self, held: [Int], period: Span) -> List<Text> {
  Source.all.filter_map(source => {
    var has_use = false, has_factor = false
    for day in period.first..=period.last {
      both = @both(held, source, day)
      if not both[0].is_empty() { has_use = true }
      if not both[1].is_empty() { has_factor = true }
    }

    if has_use or not has_factor { return none }
    "unused: {source.name} has a factor but no use in this period"
  })
}

fn Oracle.warnings(self, held: [Int], period: Span) -> List<Text> {
  @incomplete_notes(held, period) + @missing_notes(held, period) + @unused_notes(held, period)
}

fn Oracle.dispute_notes(
  self,
  word: Str,
  held: [Int],
  reasons: [Text],
  source: Source,
  quantity: Quantity,
  period: Span,
) -> List<Text> {
  var lines = List<Text>()
  for span in runs(period, day => [@model.standing(held, source, quantity, day)]) {
    sides = @model.standing(held, source, quantity, span.first)
    if not @is_disputed(sides) { continue }
    length = days_text(span.last - span.first + 1)
    lines.push("{word}: {source.name} {quantity.name} on {span} ({length})")
    lines.append(@says(sides, reasons))
  }

  lines
}

fn Oracle.statement(self, held: [Int], reasons: [Text], period: Span) -> List<Text> {
  var lines: List<Text> = ["source|days|daily use|factor|low|high"]
  for source in Source.all {
    for span in runs(period, day => @both(held, source, day)) {
      both = @both(held, source, span.first)
      if both.all(standing => standing.is_empty()) { continue }
      (low, high) = @model.source_totals(held, source, span)
      remark = if both[1].is_empty() {
        "|left out"
      } else if both.any(standing => @is_disputed(standing)) {
        "|disputed"
      } else {
        ""
      }

      lines.push("{source.name}|{span}|{@figure(both[0])}|{@figure(both[1])}|{low}|{high}{remark}")
    }
  }

  lines.push(@total_row("total", held, period))
  for source in Source.all {
    for quantity in Quantity.all {
      lines.append(@dispute_notes("disputed", held, reasons, source, quantity, period))
    }
  }

  lines + @warnings(held, period)
}

fn Oracle.explanation(self, held: [Int], reasons: [Text], report: Filed) -> List<Text> {
  var lines: List<Text> = [
    "source|days|daily use|factor|low|high|because of",
    @total_row("issued", report.held, report.period),
  ]
  var named = Set<Int>()
  for source in Source.all {
    for span in runs(
      report.period,
      day => @both(report.held, source, day) + @both(held, source, day),
    ) {
      var cells = List<Text>(), causes = List<Int>()
      for quantity in Quantity.all {
        was = @figure(@model.standing(report.held, source, quantity, span.first))
        standing = @model.standing(held, source, quantity, span.first)
        now = @figure(standing)
        cells.push(if was == now { now } else { "{was} -> {now}" })
        if was != now {
          causes.append(standing.filter(at => not report.held.has(at)))
        }
      }

      if not cells.any(cell => cell.contains("->")) { continue }
      named.extend(causes)
      (old_low, old_high) = @model.source_totals(report.held, source, span)
      (low, high) = @model.source_totals(held, source, span)
      cells.append([signed(low - old_low), signed(high - old_high)])
      cells.push(@by_id(causes).map(at => @authors[at].id()).join(", "))
      lines.push("{source.name}|{span}|{cells.join("|")}")
    }
  }

  lines.push(@total_row("today", held, report.period))
  lines.push(if named.is_empty() { "nothing is restated" } else { "restated by:" })
  lines.append(@says(named.keys(), reasons))

  // These are the revisions that the report had a `says` line for, which would now read otherwise.
  printed = @statement(report.held, report.reasons, report.period)
  reworded = report.held.filter(at => {
    printed.has(@says([at], report.reasons)[0]) and reasons[at] != report.reasons[at]
  })

  if not reworded.is_empty() { lines.append(["reworded since:"] + @says(reworded, reasons)) }
  lines + @warnings(held, report.period)
}

fn Oracle.titles(self, reports: [Int]) -> Text { reports.map(at => @reports[at].title).join(", ") }

fn Oracle.original(self, at: Int) -> Int {
  named = @reports[at].replaces.first() else return at
  @original(named)
}

fn Oracle.replacements(self, held_reports: [Int], at: Int) -> List<Int> {
  held_reports.filter(other => @reports[other].replaces.has(at))
}

// This doesn't look at what each restatement says it replaces. A report stands until one that goes
// back to the same original has seen it.
fn Oracle.stands(self, held_reports: [Int], at: Int) -> Bool {
  not held_reports.any(
    other => @original(other) == @original(at) and @reports[other].held_reports.has(at)
  )
}

fn Oracle.rivals(self, held_reports: [Int], at: Int) -> List<Int> {
  if not @stands(held_reports, at) { return [] }
  held_reports.filter(other => {
    other != at and @original(other) == @original(at) and @stands(held_reports, other)
  })
}

// Returns a day's use and then its factor, each at its lowest or its highest.
fn Oracle.amounts(self, held: [Int], source: Source, day: Int, is_high: Bool) -> List<Int?> {
  @both(held, source, day).map(standing => {
    values = standing.map(at => @value(at))
    if is_high { values.max() } else { values.min() }
  })
}

// Returns the sums for added, use and factor.
fn Oracle.shares(self, named: Filed, report: Filed, source: Source, is_high: Bool) -> List<Int> {
  var added = 0, use = 0, factor = 0
  for day in named.period.first..=named.period.last {
    now = @amounts(report.held, source, day, is_high).map(amount => amount else 0)
    if @amounts(named.held, source, day, is_high) is [some(old_use), some(old_factor)] {
      use += (now[0] - old_use) * old_factor
      factor += now[0] * (now[1] - old_factor)
    } else {
      added += now[0] * now[1]
    }
  }

  [added, use, factor]
}

fn Oracle.note(self, report: Filed) -> List<Text> {
  named = @reports[report.replaces.first() else return []]
  var lines: List<Text> = [
    "replaces {@titles(report.replaces)}",
    "source|cause|low|high",
    @total_row(named.title, named.held, named.period),
  ]
  for source in Source.all {
    low = @shares(named, report, source, is_high: false)
    high = @shares(named, report, source, is_high: true)
    for at, cause in ["added", "use", "factor"] {
      if low[at] != 0 or high[at] != 0 {
        lines.push("{source.name}|{cause}|{signed(low[at])}|{signed(high[at])}")
      }
    }
  }

  lines + [@total_row(report.title, report.held, report.period)]
}

fn has_moved_by(percent: Int, issued: Int, today: Int) -> Bool {
  today != issued
    and (today * 100 >= issued * (100 + percent) or today * 100 <= issued * (100 - percent))
}

fn Oracle.listing(self, held: [Int], held_reports: [Int], percent: Int) -> List<Text> {
  if held_reports.is_empty() { return ["no reports"] }
  var lines: List<Text> = ["report|days|low|high|low change|high change|status"]
  for at in held_reports {
    report = @reports[at]
    (old_low, old_high) = @model.totals(report.held, report.period)
    (low, high) = @model.totals(held, report.period)
    var status: Text = if not @stands(held_reports, at) {
      "replaced by {@titles(@replacements(held_reports, at))}"
    } else if has_moved_by(percent, old_low, low) or has_moved_by(percent, old_high, high) {
      "material"
    } else if low != old_low or high != old_high {
      "changed"
    } else {
      "unchanged"
    }

    rivals = @rivals(held_reports, at)
    if not rivals.is_empty() { status.add(", rival of {@titles(rivals)}") }
    changes = "{signed(low - old_low)}|{signed(high - old_high)}"
    lines.push("{report.title}|{report.period}|{old_low}|{old_high}|{changes}|{status}")
  }

  for at in held_reports.filter(at => @stands(held_reports, at)) {
    report = @reports[at]
    lines.append(@warnings(held, report.period).map(warning => "{report.title}: {warning}"))
  }

  lines
}

// Carries out one line of a scenario, and returns what it prints with a bar between table cells.
fn Driver.play(edit self, line: Str) -> ignorable List<Text> {
  output = @perform(parse("offices {names.join(" ")}\n{line}").actions[0])
  output.lines().map(printed => {
    printed.split_text("  ").map(cell => cell.trim()).filter(cell => not cell.is_empty()).join("|")
  })
}

fn Driver.holds(self, office: Office, author: Author) -> Bool {
  author.number <= @cluster.ledger(office).entries.count(entry => entry.office == author.office)
}

// Returns their positions in the oracle, by issuer and then oldest first.
fn Driver.held_reports(self, oracle: Oracle, office: Office) -> List<Int> {
  List
    .filled_by(oracle.reports.size, at => at)
    .filter(at => @holds(office, oracle.reports[at].author))
    .sorted_by(at => oracle.reports[at].author.office)
}

// Returns each revision's reason, after the rewordings that an office holds.
fn Driver.reasons(self, oracle: Oracle, office: Office) -> List<Text> {
  var reasons = List.filled_by(oracle.authors.size, at => "#{at}")
  for reworded in oracle.rewordings {
    if @holds(office, reworded.author) { reasons[reworded.revision] = reworded.reason }
  }

  reasons
}

fn Driver.knowing(self, office: Office) -> Text {
  var latest = List<Text>()
  for author in 0..office_count {
    number = @cluster.ledger(office).entries.count(entry => entry.office == author)
    if number > 0 { latest.push(Author { office: author, number }.id()) }
  }

  if latest.is_empty() { "knowing nothing" } else { "knowing up to {latest.join(", ")}" }
}

fn Driver.is_up(self, office: Office) -> Bool { @cluster.machines[office] is :up(_) }

fn expect_answers(edit driver: Driver, oracle: Oracle, office: Office, period: Span) {
  name = names[office]
  held = held_by(driver.cluster.ledger(office))
  reasons = driver.reasons(oracle, office)
  expect driver.play("{name}: show {period}")
    == ["{name} shows {period}"] + oracle.statement(held, reasons, period)

  for percent in [0, 25, 100] {
    expect driver.play("{name}: reports {percent}")
      == ["{name} checks reports at {percent}%"]
        + oracle.listing(held, driver.held_reports(oracle, office), percent)
  }

  for report in oracle.reports {
    reran = driver.play("{name}: rerun {report.title}")
    explained = driver.play("{name}: explain {report.title}")
    if driver.holds(office, report.author) {
      subject = "{report.title} for {report.period}"
      expect reran
        == ["{name} reruns {subject}, {report.knowing}"]
          + oracle.statement(report.held, report.reasons, report.period)
          + oracle.note(report)
          + ["same totals as issued"]
      expect explained == ["{name} explains {subject}"] + oracle.explanation(held, reasons, report)
    } else {
      expect reran == ["refused: {name} has no report {report.title}"] and explained == reran
    }
  }
}

fn revise(edit driver: Driver, edit oracle: Oracle, office: Office, correction: Correction) {
  had_seen = held_by(driver.cluster.ledger(office))
  author = oracle.next_author(office)
  Correction { source, quantity, one_end, other_end, value } = correction
  span = days_between(one_end, other_end)
  reason = "#{oracle.authors.size}"
  reasons = driver.reasons(oracle, office)
  expect driver.play("{names[office]}: {quantity.name} {source.name} {span} {value} {reason}")
    == ["{author.id()} sets {source.name} {quantity.name} to {value} on {span}"]
      + oracle.dispute_notes("settles", had_seen, reasons, source, quantity, span)
  oracle.authors.push(author)
  oracle.model.revisions.push(Written { correction, had_seen })
}

fn reword(
  edit driver: Driver,
  edit oracle: Oracle,
  office: Office,
  named: Author,
  has_reason: Bool,
) {
  author = oracle.next_author(office)
  reason: Text = if has_reason { "see {author.id()}" } else { "" }
  printed = driver.play("{names[office]}: reword {named.id()} {reason}")
  if named.office == office and oracle.authors.find(named) is some(revision) {
    expect printed == ["{author.id()} rewords {named.id()}{reason_ending(reason)}"]
    oracle.rewordings.push(Reworded { author, revision, reason })
  } else {
    expect printed == ["refused: {names[office]} has written no revision {named.id()}"]
  }
}

// Every office calls its first report r0, so a name alone never says which one is meant.
fn Oracle.next_name(self, office: Office) -> Text {
  "r{@reports.count(report => report.author.office == office)}"
}

// Plays a line that should issue the office's next report.
fn expect_report(
  edit driver: Driver,
  edit oracle: Oracle,
  office: Office,
  line: Str,
  period: Span,
  replaces: [Int],
) {
  report = Filed {
    title: "{names[office]}/{oracle.next_name(office)}",
    author: oracle.next_author(office),
    period,
    held: held_by(driver.cluster.ledger(office)),
    reasons: driver.reasons(oracle, office),
    knowing: driver.knowing(office),
    held_reports: driver.held_reports(oracle, office),
    replaces,
  }

  expect driver.play(line)
    == ["{report.author.id()} issues {report.title} for {period}, {report.knowing}"]
      + oracle.statement(report.held, report.reasons, period)
      + oracle.note(report)
  oracle.reports.push(report)
}

fn issue(edit driver: Driver, edit oracle: Oracle, office: Office, period: Span) {
  line = "{names[office]}: issue {oracle.next_name(office)} {period}"
  expect_report(edit driver, edit oracle, office, line, period, [])
}

fn restate(edit driver: Driver, edit oracle: Oracle, office: Office, at: Int) {
  named = oracle.reports.get(at) else return
  held_reports = driver.held_reports(oracle, office)
  line = "{names[office]}: restate {named.title} {oracle.next_name(office)}"
  if not held_reports.has(at) {
    expect driver.play(line) == ["refused: {names[office]} has no report {named.title}"]
  } else if not oracle.stands(held_reports, at) {
    replacements = oracle.titles(oracle.replacements(held_reports, at))
    expect driver.play(line) == ["refused: {named.title} has been replaced by {replacements}"]
  } else {
    replaces: List<Int> = [at] + oracle.rivals(held_reports, at)
    expect_report(edit driver, edit oracle, office, line, named.period, replaces)
  }
}

fn expect_text_to_match(seed: Int, steps: [Step]) {
  var driver = Driver(names, seed), oracle = Oracle {}
  driver.play("network loss 30 repeat 30 delay 4")
  for step in steps {
    match step {
      :revise(office, correction) => if driver.is_up(office) {
        revise(edit driver, edit oracle, office, correction)
      }
      :reword(office, author, number, has_reason) => if driver.is_up(office) {
        reword(edit driver, edit oracle, office, Author { office: author, number }, has_reason)
      }
      :issue(office, one_end, other_end) => if driver.is_up(office) {
        period = days_between(one_end, other_end)
        expect_answers(edit driver, oracle, office, period)
        issue(edit driver, edit oracle, office, period)
      }
      :restate(office, age) => if driver.is_up(office) {
        restate(edit driver, edit oracle, office, oracle.reports.size - 1 - age)
      }
      :crash_or_restart(office) => if driver.is_up(office) {
        driver.play("crash {names[office]}")
      } else {
        driver.play("restart {names[office]}")
        expect_answers(edit driver, oracle, office, every_day)
      }
      :isolate(office) => driver.play("split {names[office]}")
      :heal => driver.play("heal")
      :tick => driver.play("wait 1")
      :settle => driver.play("settle")
    }
  }

  for name in names { driver.play("restart {name}") }
  for line in ["heal", "settle"] { driver.play(line) }
  for office in 0..office_count {
    expect held_by(driver.cluster.ledger(office)).size == oracle.authors.size
    expect oracle.reports.all(report => driver.holds(office, report.author))
    expect oracle.rewordings.all(reworded => driver.holds(office, reworded.author))
    expect_answers(edit driver, oracle, office, every_day)
  }

  expect driver.play("audit")[0].starts_with("audit passed") and not driver.has_broken_rule
}

test "what's printed matches the model" (seed: Int, steps: List<Step>) {
  set_time_limit(120s)
  expect_text_to_match(seed, steps)
}

// Short runs leave days without a factor, and long ones have disputes with several sides.
test "what's printed in busy runs matches the model" {
  set_time_limit(120s)
  seed = each(0..12)
  expect_text_to_match(seed, busy_steps(seed, each(30, 120)))
}

test "what's printed while offices restate at the same time matches the model" {
  set_time_limit(120s)
  seed = each(0..16)
  expect_text_to_match(seed, restating_steps(seed))
}

test "what's printed while offices reword at the same time matches the model" {
  set_time_limit(120s)
  seed = each(0..16)
  expect_text_to_match(seed, rewording_steps(seed))
}

test "time passes only as a scenario asks, and a network line replaces every fault" {
  var driver = Driver(names, 1)
  driver.play("network loss 10 repeat 20 delay 3")
  expect driver.cluster.network.faults == Faults { loss: 10, repeat: 20, delay: 3 }
  driver.play("network repeat 5")
  expect driver.cluster.network.faults == Faults { loss: 0, repeat: 5, delay: 1 }

  for line in ["hq: use gas 2026-01-01 5", "wait 7", "hq: issue Q1 2026-01-01", "audit", "wait 0"] {
    driver.play(line)
  }

  expect driver.cluster.network.now == 7
}

test "a revision that a split cut off stays with its crashed office, however soon it heals" {
  var driver = Driver(names, 1)
  for line in ["hq: use gas 2026-01-01 5", "split hq", "crash hq"] { driver.play(line) }
  driver.play("wait {each(0, 1)}")
  for line in ["heal", "wait 5"] { driver.play(line) }
  expect driver.knowing(1) == "knowing nothing"
}

// Each kind of request, as one that's answered and as one that's refused, if it can be.
const requests: List<Text> = [
  "use gas 2026-01-01 5",
  "reword hq#1 invoice",
  "reword north#1 invoice",
  "reword hq#9223372036854775808",
  "show 2026-01-01",
  "issue Q2 2026-01-01",
  "issue Q1 2026-01-01",
  "rerun hq/Q1",
  "rerun hq/Q2",
  "explain hq/Q1",
  "explain hq/Q2",
  "restate hq/Q1 Q2",
  "restate hq/Q2 Q3",
  "reports 5",
]

test "after any request, a crash can lose only what has arrived since" {
  request = each(requests)
  var losses = Set<Int>()
  for seed in 0..20 {
    var driver = Driver(names, seed)
    for line in ["hq: use gas 2026-01-01 5", "hq: issue Q1 2026-01-01"] { driver.play(line) }
    for name in ["north", "south"] { driver.play("{name}: factor gas 2026-01-01 2") }
    for line in ["wait 1", "hq: {request}"] { driver.play(line) }
    held = copy driver.cluster.ledger(0).entries

    // Another office's request doesn't make hq sync.
    for line in ["north: use gas 2026-01-01 6", "wait 1", "south: {request}"] { driver.play(line) }
    for line in ["crash hq", "restart hq"] { driver.play(line) }
    kept = driver.cluster.ledger(0).entries
    expect kept.first_items(held.size) == held
    losses.add(held.size + 1 - kept.size)
  }

  expect losses == Set.of([0, 1])
}

test "an office that's down refuses everything, and confirms nothing" {
  var driver = Driver(names, 1)
  driver.play("hq: issue Q1 2026-01-01")
  driver.play("crash hq")
  line = each(
    "crash hq",
    "hq: use gas 2026-01-01 5",
    "hq: reword hq#1 invoice",
    "hq: reword hq#9223372036854775808",
    "hq: show 2026-01-01",
    "hq: issue Q2 2026-01-01",
    "hq: rerun hq/Q1",
    "hq: explain hq/Q1",
    "hq: restate hq/Q1 Q2",
    "hq: restate north/Q1 Q1",
    "hq: reports 5",
  )
  expect driver.play(line) == ["refused: hq is down"] and driver.cluster.confirmed.size == 1
}

test "restate refuses a missing report, then a replaced one, and then a name that's in use" {
  var driver = Driver(names, 1)
  for line in ["hq: issue A 2026-01-01", "hq: restate hq/A B"] { driver.play(line) }
  (line, reason) = each(
    ("north: restate hq/A C", "north has no report hq/A"),
    ("hq: restate hq/C A", "hq has no report hq/C"),
    ("hq: restate hq/A B", "hq/A has been replaced by hq/B"),
    ("hq: restate hq/B A", "hq has already issued a report named A"),
  )
  expect driver.play(line) == ["refused: {reason}"] and driver.cluster.confirmed.size == 2
}

test "a restatement replaces the rivals that its office holds, and its rerun names no others" {
  var driver = Driver(names, 1)
  for line in ["hq: issue A 2026-01-01", "hq: issue Other 2026-01-01", "settle", "split south"] {
    driver.play(line)
  }

  for name in names {
    expect driver.play("{name}: restate hq/A B").has("replaces hq/A")
  }

  driver.play("settle")
  expect driver.play("north: restate north/B C").has("replaces north/B, hq/B")

  for line in ["heal", "settle"] { driver.play(line) }
  expect driver.play("south: rerun north/C").has("replaces north/B, hq/B")
  expect driver.play("south: restate hq/A D")
    == ["refused: hq/A has been replaced by hq/B, north/B, south/B"]
  expect driver.play("south: restate south/B D").has("replaces south/B, north/C")
}

test "a number that hasn't been used is refused, however large it is" {
  var driver = Driver(names, 1)
  driver.play("hq: use gas 2026-01-01 5")
  number = each("2", "9223372036854775807", "9223372036854775808", "18446744073709551617")
  expect driver.play("hq: reword hq#{number}")
    == ["refused: hq has written no revision hq#{number}"]
}

test "a rerun keeps the wording that its report knew" {
  var driver = Driver(names, 1)
  for line in [
    "hq: use gas 2026-01-01 5 first",
    "north: use gas 2026-01-01 6",
    "settle",
    "hq: reword hq#1 second",
    "north: issue Unaware 2026-01-01",
    "hq: issue Aware 2026-01-01",
    "hq: reword hq#1 third",
    "settle",
  ] {
    driver.play(line)
  }

  name = each(names)
  expect driver.play("{name}: rerun north/Unaware").has("hq#1 says 5: first")
  expect driver.play("{name}: rerun hq/Aware").has("hq#1 says 5: second")
  expect driver.play("{name}: restate hq/Aware Again").has("hq#1 says 5: third")
}

test "explain compares a side's reason with the report's, and not with the first that it had" {
  var driver = Driver(names, 1)
  for line in [
    "hq: use gas 2026-01-01 5 first",
    "north: use gas 2026-01-01 6",
    "settle",
    "hq: reword hq#1 second",
    "hq: issue Jan 2026-01-01",
    "hq: reword hq#1 second",
  ] {
    driver.play(line)
  }

  expect not driver.play("hq: explain hq/Jan").has("reworded since:")
  driver.play("hq: reword hq#1 first")
  expect driver.play("hq: explain hq/Jan").last_items(3)
    == ["reworded since:", "hq#1 says 5: first", "incomplete: gas has use but no factor on 1 day"]
}

// Its only office is hq, whose report Q1 doesn't rerun to the totals that it records.
pub fn tampered_driver() -> Driver {
  Driver { ..Driver(["hq"], 1), cluster: cluster_with_forged_report() }
}

// No scenario can break a rule, so this test makes its findings up.
test "an audit's findings are printed, and a later clean one doesn't clear them" {
  var driver = Driver(names, 1)
  id = EntryId { office: 1, number: 2 }
  findings: List<Finding> = [
    :lost(id),
    :altered(0, id),
    :rerun_differs(2, 0, "Q1"),
    :totals_differ(0, 2),
  ]
  expect driver.judge(findings) == """
    BROKEN: north#2 was lost
    BROKEN: hq holds a different north#2
    BROKEN: south reruns hq/Q1 to different totals
    BROKEN: hq and south know the same, but their totals differ
    """
  expect driver.play("audit") == ["audit passed, over 0 entries"] and driver.has_broken_rule
}
