// Works out from the slow model what each request should print, with a bar between table cells.
import ./calendar { Span }
import ./entries { Quantity }
import ./helpers { names }
import ./knowledge { Office }
import ./model { Model, Source }

pub data Author { office: Office, number: Int }

// `held` is the revisions that the issuer had, by their positions in the model.
pub data Filed {
  title: Text,
  author: Author,
  period: Span,
  held: List<Int>,
  reasons: List<Text>,  // of each revision, as the issuer knew them
  knowing: Text,
  held_reports: List<Int>,  // by their positions in the oracle
  replaces: List<Int>,      // the named report and then its rivals, if this is a restatement
}

pub data Reworded { author: Author, revision: Int, reason: Text }

// Its `authors` are in the same order as the model's revisions.
pub data Oracle {
  model: Model = Model {},
  authors: List<Author> = [],
  reports: List<Filed> = [],
  rewordings: List<Reworded> = [],
}

pub fn Author.id(self) -> Text { "{names[@office]}#{@number}" }

pub fn Oracle.next_author(self, office: Office) -> Author {
  earlier =
    @authors + @reports.map(report => report.author) + @rewordings.map(reworded => reworded.author)
  Author { office, number: earlier.count(author => author.office == office) + 1 }
}

fn Oracle.value(self, at: Int) -> Int { @model.revisions[at].correction.value }

fn Oracle.by_id(self, revisions: [Int]) -> List<Int> {
  revisions.sorted_by(at => (@authors[at].office, @authors[at].number))
}

pub fn reason_ending(reason: Str) -> Text {
  if reason == "" { "" } else { ": {reason}" }
}

fn Oracle.says(self, revisions: [Int], reasons: [Text]) -> List<Text> {
  @by_id(revisions).map(at => "{@authors[at].id()} says {@value(at)}{reason_ending(reasons[at])}")
}

fn Oracle.is_disputed(self, standing: [Int]) -> Bool {
  standing.any(at => @value(at) != @value(standing[0]))
}

fn Oracle.figure(self, standing: [Int]) -> Text {
  values = standing.map(at => @value(at)).sorted()
  lowest = values.first() else return "none"
  if @is_disputed(standing) { "{lowest} to {values[values.size - 1]}" } else { "{lowest}" }
}

// Returns what stands for the use, and then for the factor.
fn Oracle.both(self, held: [Int], source: Source, day: Int) -> List<List<Int>> {
  Quantity.all.map(quantity => @model.standing(held, source, quantity, day))
}

// Cuts a period into the longest runs of days that have the same key.
fn runs(period: Span, key: fn(Int) -> List<List<Int>>) -> List<Span> {
  var spans = List<Span>(), first: Int = period.first
  for day in period.first..=period.last {
    if day == period.last or key(day + 1) != key(day) {
      spans.push(Span { first, last: day })
      first = day + 1
    }
  }

  spans
}

fn days_text(count: Int) -> Text {
  if count == 1 { "1 day" } else { "{count} days" }
}

fn signed(number: Int) -> Text {
  if number > 0 { "+{number}" } else { "{number}" }
}

fn Oracle.total_row(self, title: Str, held: [Int], period: Span) -> Text {
  (low, high) = @model.totals(held, period)
  "{title}|{low}|{high}"
}

fn Oracle.incomplete_warnings(self, held: [Int], period: Span) -> List<Text> {
  Source.all.filter_map(source => {
    var count = 0
    for day in period.first..=period.last {
      both = @both(held, source, day)
      if not both[0].is_empty() and both[1].is_empty() { count += 1 }
    }

    if count == 0 { return none }
    "incomplete: {source.name} has use but no factor on {days_text(count)}"
  })
}

fn Oracle.missing_warnings(self, held: [Int], period: Span) -> List<Text> {
  Source.all.filter_map(source => {
    var with_use = 0, without_use = 0
    for day in period.first..=period.last {
      if @both(held, source, day)[0].is_empty() { without_use += 1 } else { with_use += 1 }
    }

    if with_use == 0 or without_use == 0 { return none }
    "missing: {source.name} has no use on {days_text(without_use)}"
  })
}

fn Oracle.unused_warnings(self, held: [Int], period: Span) -> List<Text> {
  Source.all.filter_map(source => {
    var has_use = false, has_factor = false
    for day in period.first..=period.last {
      both = @both(held, source, day)
      if not both[0].is_empty() { has_use = true }
      if not both[1].is_empty() { has_factor = true }
    }

    if has_use or not has_factor { return none }
    "unused: {source.name} has a factor but no use in this period"
  })
}

fn Oracle.warnings(self, held: [Int], period: Span) -> List<Text> {
  @incomplete_warnings(held, period)
    + @missing_warnings(held, period)
    + @unused_warnings(held, period)
}

pub fn Oracle.dispute_lines(
  self,
  word: Str,
  held: [Int],
  reasons: [Text],
  source: Source,
  quantity: Quantity,
  period: Span,
) -> List<Text> {
  var lines = List<Text>()
  for span in runs(period, day => [@model.standing(held, source, quantity, day)]) {
    sides = @model.standing(held, source, quantity, span.first)
    if not @is_disputed(sides) { continue }
    length = days_text(span.last - span.first + 1)
    lines.push("{word}: {source.name} {quantity.name} on {span} ({length})")
    lines.append(@says(sides, reasons))
  }

  lines
}

pub fn Oracle.statement(self, held: [Int], reasons: [Text], period: Span) -> List<Text> {
  var lines: List<Text> = ["source|days|daily use|factor|low|high"]
  for source in Source.all {
    for span in runs(period, day => @both(held, source, day)) {
      both = @both(held, source, span.first)
      if both.all(standing => standing.is_empty()) { continue }
      (low, high) = @model.source_totals(held, source, span)
      remark = if both[1].is_empty() {
        "|left out"
      } else if both.any(standing => @is_disputed(standing)) {
        "|disputed"
      } else {
        ""
      }

      lines.push("{source.name}|{span}|{@figure(both[0])}|{@figure(both[1])}|{low}|{high}{remark}")
    }
  }

  lines.push(@total_row("total", held, period))
  for source in Source.all {
    for quantity in Quantity.all {
      lines.append(@dispute_lines("disputed", held, reasons, source, quantity, period))
    }
  }

  lines + @warnings(held, period)
}

pub fn Oracle.explanation(self, held: [Int], reasons: [Text], report: Filed) -> List<Text> {
  var lines: List<Text> = [
    "source|days|daily use|factor|low|high|because of",
    @total_row("issued", report.held, report.period),
  ]
  var named = Set<Int>()
  for source in Source.all {
    for span in runs(
      report.period,
      day => @both(report.held, source, day) + @both(held, source, day),
    ) {
      var cells = List<Text>(), causes = List<Int>()
      for quantity in Quantity.all {
        was = @figure(@model.standing(report.held, source, quantity, span.first))
        standing = @model.standing(held, source, quantity, span.first)
        now = @figure(standing)
        cells.push(if was == now { now } else { "{was} -> {now}" })
        if was != now {
          causes.append(standing.filter(at => not report.held.has(at)))
        }
      }

      if not cells.any(cell => cell.contains("->")) { continue }
      named.extend(causes)
      (old_low, old_high) = @model.source_totals(report.held, source, span)
      (low, high) = @model.source_totals(held, source, span)
      cells.append([signed(low - old_low), signed(high - old_high)])
      cells.push(@by_id(causes).map(at => @authors[at].id()).join(", "))
      lines.push("{source.name}|{span}|{cells.join("|")}")
    }
  }

  lines.push(@total_row("today", held, report.period))
  lines.push(if named.is_empty() { "nothing is restated" } else { "restated by:" })
  lines.append(@says(named.keys(), reasons))

  // These are the revisions that the report had a `says` line for, which would now read otherwise.
  printed = @statement(report.held, report.reasons, report.period)
  reworded = report.held.filter(at => {
    printed.has(@says([at], report.reasons)[0]) and reasons[at] != report.reasons[at]
  })

  if not reworded.is_empty() { lines.append(["reworded since:"] + @says(reworded, reasons)) }
  lines + @warnings(held, report.period)
}

pub fn Oracle.titles(self, reports: [Int]) -> Text {
  reports.map(at => @reports[at].title).join(", ")
}

fn Oracle.original(self, at: Int) -> Int {
  named = @reports[at].replaces.first() else return at
  @original(named)
}

pub fn Oracle.replacements(self, held_reports: [Int], at: Int) -> List<Int> {
  held_reports.filter(other => @reports[other].replaces.has(at))
}

// This doesn't look at what each restatement says it replaces. A report stands until one that goes
// back to the same original has seen it.
pub fn Oracle.stands(self, held_reports: [Int], at: Int) -> Bool {
  not held_reports.any(
    other => @original(other) == @original(at) and @reports[other].held_reports.has(at)
  )
}

pub fn Oracle.rivals(self, held_reports: [Int], at: Int) -> List<Int> {
  if not @stands(held_reports, at) { return [] }
  held_reports.filter(other => {
    other != at and @original(other) == @original(at) and @stands(held_reports, other)
  })
}

// Returns a day's use and then its factor, each at its lowest or its highest.
fn Oracle.amounts(self, held: [Int], source: Source, day: Int, is_high: Bool) -> List<Int?> {
  @both(held, source, day).map(standing => {
    values = standing.map(at => @value(at))
    if is_high { values.max() } else { values.min() }
  })
}

// Returns the sums for added, use and factor.
fn Oracle.shares(self, named: Filed, report: Filed, source: Source, is_high: Bool) -> List<Int> {
  var added = 0, use = 0, factor = 0
  for day in named.period.first..=named.period.last {
    now = @amounts(report.held, source, day, is_high).map(amount => amount else 0)
    if @amounts(named.held, source, day, is_high) is [some(old_use), some(old_factor)] {
      use += (now[0] - old_use) * old_factor
      factor += now[0] * (now[1] - old_factor)
    } else {
      added += now[0] * now[1]
    }
  }

  [added, use, factor]
}

pub fn Oracle.note(self, report: Filed) -> List<Text> {
  named = @reports[report.replaces.first() else return []]
  var lines: List<Text> = [
    "replaces {@titles(report.replaces)}",
    "source|cause|low|high",
    @total_row(named.title, named.held, named.period),
  ]
  for source in Source.all {
    low = @shares(named, report, source, is_high: false)
    high = @shares(named, report, source, is_high: true)
    for at, cause in ["added", "use", "factor"] {
      if low[at] != 0 or high[at] != 0 {
        lines.push("{source.name}|{cause}|{signed(low[at])}|{signed(high[at])}")
      }
    }
  }

  lines + [@total_row(report.title, report.held, report.period)]
}

fn has_moved_by(percent: Int, issued: Int, today: Int) -> Bool {
  today != issued
    and (today * 100 >= issued * (100 + percent) or today * 100 <= issued * (100 - percent))
}

pub fn Oracle.listing(self, held: [Int], held_reports: [Int], percent: Int) -> List<Text> {
  if held_reports.is_empty() { return ["no reports"] }
  var lines: List<Text> = ["report|days|low|high|low change|high change|status"]
  for at in held_reports {
    report = @reports[at]
    (old_low, old_high) = @model.totals(report.held, report.period)
    (low, high) = @model.totals(held, report.period)
    var status: Text = if not @stands(held_reports, at) {
      "replaced by {@titles(@replacements(held_reports, at))}"
    } else if has_moved_by(percent, old_low, low) or has_moved_by(percent, old_high, high) {
      "material"
    } else if low != old_low or high != old_high {
      "changed"
    } else {
      "unchanged"
    }

    rivals = @rivals(held_reports, at)
    if not rivals.is_empty() { status.add(", rival of {@titles(rivals)}") }
    changes = "{signed(low - old_low)}|{signed(high - old_high)}"
    lines.push("{report.title}|{report.period}|{old_low}|{old_high}|{changes}|{status}")
  }

  for at in held_reports.filter(at => @stands(held_reports, at)) {
    report = @reports[at]
    lines.append(@warnings(held, report.period).map(warning => "{report.title}: {warning}"))
  }

  lines
}
