// Why a note is the same everywhere, and the lemmas that show that it adds up.
part of note

// Two ledgers that find the same named report give the same note, whatever else they hold.
pub proof fn same_notes(
  one: Ledger,
  other: Ledger,
  issued: Issued,
  title: ReportName,
  named: Issued,
) {
  require agree(one, other), one.known.includes(issued.known), other.known.includes(issued.known)
  require issued.report.replaced is some(replaced) and replaced.named == title
  require find_report(one, title.issuer, title.name) == named
  require find_report(other, title.issuer, title.name) == named
  require issued.known.includes(named.known)
  claim if note_of(one, issued) returns ours and note_of(other, issued) returns theirs {
    ours == theirs
  }

  if note_of(one, issued) is some(ours) and note_of(other, issued) is some(theirs) {
    past_is_shared(one, other, named.known)
    past_is_shared(one, other, issued.known)
    same_exact_rows(
      one.as_of(named.known),
      one.as_of(issued.known),
      other.as_of(named.known),
      other.as_of(issued.known),
      issued.report.sources,
      issued.report.period,
    )
    same_rows(ours.rows, theirs.rows)
  }
}

proof fn same_exact_rows(
  before: Figures,
  after: Figures,
  other_before: Figures,
  other_after: Figures,
  sources: [Text],
  period: Span,
) {
  require every series: Series, day: Day {
    before.bounds(series, day) == other_before.bounds(series, day)
  }

  require every series: Series, day: Day {
    after.bounds(series, day) == other_after.bounds(series, day)
  }

  claim sources.flat_map(source => exact_rows(before, after, source, period))
    == sources.flat_map(source => exact_rows(other_before, other_after, source, period))

  prove every source: Text, day: Int, cause: Cause, end: End {
    day_share(before, after, source, day, cause, end)
      == day_share(other_before, other_after, source, day, cause, end)
  }

  prove every source: Text, cause: Cause {
    exact_row(before, after, source, period, cause)
      == exact_row(other_before, other_after, source, period, cause)
  }

  prove every source: Text {
    exact_rows(before, after, source, period)
      == exact_rows(other_before, other_after, source, period)
  }
}

proof fn same_rows(ours: [Row], theirs: [Row]) {
  require ours.map(row => row.exact()) == theirs.map(row => row.exact())
  claim ours == theirs

  prove every at in 0..ours.size { ours[at] == theirs[at] } by {
    ours[at].change.low.equals_by_value(theirs[at].change.low)
    ours[at].change.high.equals_by_value(theirs[at].change.high)
  }
}

// On any days, the three causes make up a source's whole change.
proof fn causes_add_up(
  before: Figures,
  after: Figures,
  source: Text,
  first: Int,
  stop: Int,
  end: End,
) {
  require first <= stop
  decreases stop - first

  spec days = range_list(first, stop)
  claim days.sum(day => day_share(before, after, source, day, :added, end))
      + days.sum(day => day_share(before, after, source, day, :use, end))
      + days.sum(day => day_share(before, after, source, day, :factor, end))
    == days.sum(day => day_total(after, source, day, end))
      - days.sum(day => day_total(before, source, day, end))

  if first < stop { causes_add_up(before, after, source, first, stop - 1, end) }
}
