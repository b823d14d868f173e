// Works out a restatement's note, which splits its change by source and by cause.
import big
import ./calendar { Span }
import ./entries { Replaced, ReportName }
import ./figures { End, Figures, bounds_of }
import ./ledger { Ledger }
import ./reports { Issued, find_report }
import ./timeline { Amount, Candidate }
import ./totals { Stretch, Totals, first_stretch }

pub type Cause = added | use | factor

pub data Row { source: Text, cause: Cause, change: Totals }

// The rows lead from the named report's totals to those of the restatement, which has this title.
pub data Note {
  title: ReportName,
  replaced: Replaced,
  before: Totals,
  rows: List<Row>,
  after: Totals,
}

// A figure that's still missing counts as 0.
fn amount_of(candidates: [Candidate], end: End) -> Amount {
  bounds = bounds_of(candidates) else return 0
  bounds.at(end)
}

// Returns what a cause adds to the low or the high total, on each day that both stretches have.
fn daily_share(was: Stretch, now: Stretch, cause: Cause, end: End) -> big.Integer {
  was_counted = not was.use.is_empty() and not was.factor.is_empty()
  old_use = amount_of(was.use, end)
  old_factor = amount_of(was.factor, end)
  new_use = amount_of(now.use, end)
  new_factor = amount_of(now.factor, end)
  match cause {
    :added if not was_counted => big.Integer.from_int(new_use).mul_int(new_factor)
    :use if was_counted => big.Integer.from_int(new_use - old_use).mul_int(old_factor)
    :factor if was_counted => big.Integer.from_int(new_use).mul_int(new_factor - old_factor)
    else => big.Integer.from_int(0)
  }
}

fn row_of(before: Figures, after: Figures, source: Text, period: Span, cause: Cause) -> Row {
  var low = big.Integer.from_int(0), high = big.Integer.from_int(0), next: Int = period.first
  while next <= period.last {
    was = first_stretch(before, source, Span { first: next, last: period.last })
    now = first_stretch(after, source, was.span)
    low = low.add(daily_share(was, now, cause, :low).mul_int(now.span.day_count()))
    high = high.add(daily_share(was, now, cause, :high).mul_int(now.span.day_count()))
    next = now.span.last + 1
  }

  Row { source, cause, change: Totals { low, high } }
}

fn rows_between(before: Figures, after: Figures, sources: [Text], period: Span) -> List<Row> {
  var rows = List<Row>()
  for source in sources {
    for cause in Cause.all {
      row = row_of(before, after, source, period, cause)
      if not row.change.is_zero() { rows.push(row) }
    }
  }

  rows
}

// Goes by what the two reports knew, and not by today's figures. Only a restatement has a note.
pub fn note_of(ledger: Ledger, issued: Issued) -> Note? {
  require ledger.known.includes(issued.known)

  report = issued.report
  replaced = try report.replaced
  named = find_report(ledger, replaced.named.issuer, replaced.named.name)
    else panic("a restatement arrives after the reports that it replaces")
  rows = rows_between(
    ledger.as_of(named.known),
    ledger.as_of(issued.known),
    report.sources,
    report.period,
  )
  Note { title: issued.title(), replaced, before: named.report.totals, rows, after: report.totals }
}
