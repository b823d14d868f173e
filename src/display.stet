// Lays out as text what the other modules have worked out.
import big
import unicode { Align }
import ./entries { Report, ReportName }
import ./explanation { Explanation }
import ./figures { bounds_of }
import ./knowledge { EntryId, Knowledge }
import ./listing { Listed, ReportWarnings }
import ./note { Note }
import ./statement { Quote, QuotedDispute, Statement, are_disputed }
import ./timeline { Candidate, sorted_by_id }
import ./totals { Stretch, Totals }
import ./warnings { Warning }

pub fn id_text(offices: [Text], id: EntryId) -> Text { "{offices[id.office]}#{id.number}" }

pub fn title_text(offices: [Text], title: ReportName) -> Text {
  "{offices[title.issuer]}/{title.name}"
}

pub fn titles_text(offices: [Text], titles: [ReportName]) -> Text {
  titles.map(title => title_text(offices, title)).join(", ")
}

// Names the last entry that's known from each office.
pub fn knowledge_text(offices: [Text], known: Knowledge) -> Text {
  var latest = List<Text>()
  for office in 0..offices.size {
    number = known.count(office)
    if number > 0 { latest.push(id_text(offices, EntryId { office, number })) }
  }

  if latest.is_empty() { "nothing" } else { "up to {latest.join(", ")}" }
}

pub fn with_reason(line: Str, reason: Str) -> Text {
  if reason.is_empty() { line } else { "{line}: {reason}" }
}

fn quote_lines(offices: [Text], quotes: [Quote]) -> List<Text> {
  quotes.map(quote => {
    with_reason("    {id_text(offices, quote.id)} says {quote.value.with_commas()}", quote.reason)
  })
}

fn number_text(number: big.Integer) -> Text { number.decimal().with_commas() }

fn figure_text(candidates: [Candidate]) -> Text {
  bounds = bounds_of(candidates) else return "none"
  low = bounds.low.with_commas()
  if bounds.is_disputed() { "{low} to {bounds.high.with_commas()}" } else { low }
}

fn days_text(count: Int) -> Text { count.with_noun("day", "days") }

fn remark(stretch: Stretch) -> Str {
  if stretch.lacks_factor() {
    "left out"
  } else if are_disputed(stretch.use) or are_disputed(stretch.factor) {
    "disputed"
  } else {
    ""
  }
}

fn totals_row(title: Str, totals: Totals) -> List<Text> {
  [title, "", "", "", number_text(totals.low), number_text(totals.high)]
}

fn table_lines(rows: [List<Text>]) -> List<Text> {
  alignments: List<Align> = [:left, :left, :right, :right, :right, :right]
  unicode.format_table(rows, alignments).lines().map(line => "  {line.trim_end()}")
}

fn warning_text(warning: Warning) -> Text {
  match warning {
    :incomplete(source, days) => "incomplete: {source} has use but no factor on {days_text(days)}"
    :missing(source, days) => "missing: {source} has no use on {days_text(days)}"
    :unused(source) => "unused: {source} has a factor but no use in this period"
  }
}

fn warning_lines(warnings: [Warning]) -> List<Text> {
  warnings.map(warning => "  {warning_text(warning)}")
}

// Returns a line that begins with `word` for each dispute, followed by its sides.
pub fn dispute_lines(offices: [Text], word: Str, disputes: [QuotedDispute]) -> List<Text> {
  var lines = List<Text>()
  for dispute in disputes {
    QuotedDispute { series, span, sides } = dispute
    length = days_text(span.day_count())
    lines.push("  {word}: {series.source} {series.quantity.name} on {span} ({length})")
    lines.append(quote_lines(offices, sides))
  }

  lines
}

// Returns a table of the period's stretches and totals, followed by the disputes and warnings.
pub fn statement_text(offices: [Text], statement: Statement) -> Text {
  var rows: List<List<Text>> = [["source", "days", "daily use", "factor", "low", "high"]]
  for (source, stretches) in statement.stretches {
    for stretch in stretches {
      rows.push([
        source,
        "{stretch.span}",
        figure_text(stretch.use),
        figure_text(stretch.factor),
        number_text(stretch.total(:low)),
        number_text(stretch.total(:high)),
        remark(stretch),
      ])
    }
  }

  rows.push(totals_row("total", statement.totals))
  disputes = dispute_lines(offices, "disputed", statement.disputes)
  (table_lines(rows) + disputes + warning_lines(statement.warnings)).join("\n")
}

fn signed_text(number: big.Integer) -> Text {
  if number.sign() > 0 { "+{number_text(number)}" } else { number_text(number) }
}

fn movement_text(was: [Candidate], now: [Candidate]) -> Text {
  if bounds_of(was) == bounds_of(now) {
    figure_text(now)
  } else {
    "{figure_text(was)} -> {figure_text(now)}"
  }
}

// Returns a table that leads from the issued totals to today's, followed by the revisions it names,
// the reworded sides and the warnings.
pub fn explanation_text(offices: [Text], report: Report, explanation: Explanation) -> Text {
  proved require explanation.leads_from(report.totals)

  var rows: List<List<Text>> = [
    ["source", "days", "daily use", "factor", "low", "high", "because of"],
    totals_row("issued", report.totals),
  ]
  for change in explanation.changes {
    rows.push([
      change.source,
      "{change.now.span}",
      movement_text(change.was.use, change.now.use),
      movement_text(change.was.factor, change.now.factor),
      signed_text(change.effect(:low)),
      signed_text(change.effect(:high)),
      sorted_by_id(change.causes()).map(cause => id_text(offices, cause.id)).join(", "),
    ])
  }

  rows.push(totals_row("today", explanation.totals))
  var lines = table_lines(rows)
  lines.push(if explanation.causes.is_empty() { "  nothing is restated" } else { "  restated by:" })
  lines.append(quote_lines(offices, explanation.causes))
  if not explanation.reworded.is_empty() { lines.push("  reworded since:") }
  lines.append(quote_lines(offices, explanation.reworded))
  lines.append(warning_lines(explanation.warnings))
  lines.join("\n")
}

fn report_row(offices: [Text], title: ReportName, totals: Totals) -> List<Text> {
  [title_text(offices, title), "", number_text(totals.low), number_text(totals.high)]
}

// Says what a restatement replaces, with a table from the named report's totals to its own.
pub fn note_text(offices: [Text], note: Note) -> Text {
  proved require note.adds_up()

  var rows: List<List<Text>> = [
    ["source", "cause", "low", "high"],
    report_row(offices, note.replaced.named, note.before),
  ]
  for row in note.rows {
    change = row.change
    rows.push([row.source, row.cause.name, signed_text(change.low), signed_text(change.high)])
  }

  rows.push(report_row(offices, note.title, note.after))
  "  replaces {titles_text(offices, note.replaced.titles())}\n" + table_lines(rows).join("\n")
}

fn status_text(offices: [Text], listed: Listed) -> Text {
  status: Text = match listed.status {
    :replaced(replacements) => "replaced by {titles_text(offices, replacements)}"
    :material => "material"
    :changed => "changed"
    :unchanged => "unchanged"
  }

  if listed.rivals.is_empty() {
    status
  } else {
    "{status}, rival of {titles_text(offices, listed.rivals)}"
  }
}

// Returns a table with a row for each report, followed by their warnings.
pub fn listing_text(offices: [Text], listing: [Listed], warned: [ReportWarnings]) -> Text {
  if listing.is_empty() { return "  no reports" }
  var rows: List<List<Text>> = [
    ["report", "days", "low", "high", "low change", "high change", "status"],
  ]
  for listed in listing {
    rows.push([
      title_text(offices, listed.title),
      "{listed.period}",
      number_text(listed.totals.low),
      number_text(listed.totals.high),
      signed_text(listed.change.low),
      signed_text(listed.change.high),
      status_text(offices, listed),
    ])
  }

  var lines = table_lines(rows)
  for report in warned {
    title = title_text(offices, report.title)
    for warning in report.warnings { lines.push("  {title}: {warning_text(warning)}") }
  }

  lines.join("\n")
}
