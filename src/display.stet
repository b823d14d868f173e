// Lays out figures as text.
import big
import unicode { Align }
import ./calendar { Span }
import ./entries { Quantity, Series }
import ./figures { Figures, bounds_of }
import ./knowledge { EntryId, Knowledge }
import ./ledger { Ledger }
import ./statement { are_disputed, disputes_of, stretches_of }
import ./timeline { Candidate }
import ./totals { Stretch, Totals }

// What it takes to describe a revision from its id.
pub type Labels { offices: List<Text>, reasons: Map<EntryId, Text> }

pub fn Labels.new(offices: [Text], ledger: Ledger) -> Labels {
  var reasons = Map<EntryId, Text>()
  for entry in ledger.entries {
    if entry.body is :revision(revision) { reasons[entry.id()] = revision.reason }
  }

  Labels { offices, reasons }
}

pub fn id_text(offices: [Text], id: EntryId) -> Text { "{offices[id.office]}#{id.number}" }

// Names the last entry that's known from each office.
pub fn knowledge_text(offices: [Text], known: Knowledge) -> Text {
  var latest = List<Text>()
  for office in 0..offices.size {
    number = known.count(office)
    if number > 0 { latest.push(id_text(offices, EntryId { office, number })) }
  }

  if latest.is_empty() { "nothing" } else { "up to {latest.join(", ")}" }
}

// The order doesn't depend on how the revisions arrived, so every office prints the same.
fn Labels.describe(self, candidates: [Candidate]) -> List<Text> {
  ordered =
    candidates.sorted_by(candidate => (candidate.value, candidate.id.office, candidate.id.number))
  ordered.map(candidate => {
    reason = @reasons.get(candidate.id) else panic("a revision that stands is in the ledger")
    says = "    {id_text(@offices, candidate.id)} says {candidate.value.with_commas()}"
    if reason.is_empty() { says } else { "{says}: {reason}" }
  })
}

fn number_text(number: big.Integer) -> Text { number.decimal().with_commas() }

fn figure_text(candidates: [Candidate]) -> Text {
  bounds = bounds_of(candidates) else return "none"
  low = bounds.low.with_commas()
  if bounds.is_disputed() { "{low} to {bounds.high.with_commas()}" } else { low }
}

fn days_text(span: Span) -> Text { "{span} ({span.day_count().with_noun("day", "days")})" }

fn remark(stretch: Stretch) -> Str {
  if stretch.lacks_factor() {
    "left out"
  } else if are_disputed(stretch.use) or are_disputed(stretch.factor) {
    "disputed"
  } else {
    ""
  }
}

fn indented_table(rows: [List<Text>], alignments: [Align]) -> List<Text> {
  unicode.format_table(rows, alignments).lines().map(line => "  {line.trim_end()}")
}

// Returns a table of the period's stretches and totals, followed by each dispute and its sides.
pub fn statement_text(
  labels: Labels,
  figures: Figures,
  sources: [Text],
  period: Span,
  totals: Totals,
) -> Text {
  var rows: List<List<Text>> = [["source", "days", "daily use", "factor", "low", "high"]]
  var notes = List<Text>()
  for source in sources {
    var days_left_out = 0
    for stretch in stretches_of(figures, source, period) {
      rows.push([
        source,
        "{stretch.span}",
        figure_text(stretch.use),
        figure_text(stretch.factor),
        number_text(stretch.total(:low)),
        number_text(stretch.total(:high)),
        remark(stretch),
      ])
      if stretch.lacks_factor() { days_left_out += stretch.span.day_count() }
    }

    for quantity in Quantity.all {
      for dispute in disputes_of(figures, Series { source, quantity }, period) {
        notes.push("  disputed: {source} {quantity.name} on {days_text(dispute.span)}")
        notes.append(labels.describe(dispute.rivals))
      }
    }

    if days_left_out > 0 {
      notes.push(
        "  incomplete: {source} has use but no factor on {days_left_out.with_noun("day", "days")}"
      )
    }
  }

  rows.push(["total", "", "", "", number_text(totals.low), number_text(totals.high)])
  (indented_table(rows, [:left, :left, :right, :right, :right, :right]) + notes).join("\n")
}
