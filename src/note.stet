// Works out a restatement's note, which splits its change by source and by cause.
part note_proofs

import big
import ./agreement { agree, past_is_shared }
import ./calendar { Day, Span }
import ./entries { Replaced, ReportName, Series }
import ./figures { End, Figures, bounds_of }
import ./ledger { Ledger }
import ./reports { Issued, find_report, supports }
import ./timeline { Amount, Candidate }
import ./totals {
  Stretch, Totals, day_total, factor_of, first_stretch, grand_total, run_adds_up, source_total,
  spare_sources_add_nothing, use_of,
}

pub type Cause = added | use | factor

pub data Row { source: Text, cause: Cause, change: Totals }

// The rows lead from the named report's totals to those of the restatement, which has this title.
pub data Note {
  title: ReportName,
  replaced: Replaced,
  before: Totals,
  rows: List<Row>,
  after: Totals,
}

pub spec fn Note.adds_up(self) -> Bool {
  @before.low.value() + @rows.sum(row => row.change.low.value()) == @after.low.value()
    and @before.high.value() + @rows.sum(row => row.change.high.value()) == @after.high.value()
}

// The rule for a note, a day at a time.
pub spec fn day_share(
  before: Figures,
  after: Figures,
  source: Text,
  day: Int,
  cause: Cause,
  end: End,
) -> Int {
  some(valid) = Day.of(day) else return 0
  new_use = if after.bounds(use_of(source), valid) is some(use) { use.at(end) } else { 0 }
  new_factor = if after.bounds(factor_of(source), valid) is some(factor) {
    factor.at(end)
  } else {
    0
  }

  if before.bounds(use_of(source), valid) is some(old_use)
      and before.bounds(factor_of(source), valid) is some(old_factor) {
    match cause {
      :added => 0
      :use => (new_use - old_use.at(end)) * old_factor.at(end)
      :factor => new_use * (new_factor - old_factor.at(end))
    }
  } else if cause == :added {
    new_use * new_factor
  } else {
    0
  }
}

pub spec data ExactRow { source: Text, cause: Cause, low: Int, high: Int }

pub spec fn Row.exact(self) -> ExactRow {
  ExactRow { source: @source, cause: @cause, low: @change.low.value(), high: @change.high.value() }
}

pub spec fn exact_row(
  before: Figures,
  after: Figures,
  source: Text,
  period: Span,
  cause: Cause,
) -> ExactRow {
  days = range_list(period.first, period.last + 1)
  ExactRow {
    source,
    cause,
    low: days.sum(day => day_share(before, after, source, day, cause, :low)),
    high: days.sum(day => day_share(before, after, source, day, cause, :high)),
  }
}

// A row whose two sums are both 0 is left out.
pub spec fn exact_rows(before: Figures, after: Figures, source: Text, period: Span) -> [ExactRow] {
  [
    exact_row(before, after, source, period, :added),
    exact_row(before, after, source, period, :use),
    exact_row(before, after, source, period, :factor),
  ].filter(row => row.low != 0 or row.high != 0)
}

// A figure that's still missing counts as 0.
fn amount_of(candidates: [Candidate], end: End) -> Amount {
  bounds = bounds_of(candidates) else return 0
  bounds.at(end)
}

// Returns what a cause adds to the low or the high total, on each day that both stretches have.
fn daily_share(was: Stretch, now: Stretch, cause: Cause, end: End) -> big.Integer {
  claim every before: Figures, after: Figures, source: Text, day: Day {
    if was.is_part_of(before, source)
        and now.is_part_of(after, source)
        and was.span.has(day)
        and now.span.has(day) {
      result.value() == day_share(before, after, source, day, cause, end)
    }
  }

  was_counted = not was.use.is_empty() and not was.factor.is_empty()
  old_use = amount_of(was.use, end)
  old_factor = amount_of(was.factor, end)
  new_use = amount_of(now.use, end)
  new_factor = amount_of(now.factor, end)
  match cause {
    :added if not was_counted => big.Integer.from_int(new_use).mul_int(new_factor)
    :use if was_counted => big.Integer.from_int(new_use - old_use).mul_int(old_factor)
    :factor if was_counted => big.Integer.from_int(new_use).mul_int(new_factor - old_factor)
    else => big.Integer.from_int(0)
  }
}

fn row_of(before: Figures, after: Figures, source: Text, period: Span, cause: Cause) -> Row {
  claim result.exact() == exact_row(before, after, source, period, cause)

  var low = big.Integer.from_int(0), high = big.Integer.from_int(0), next: Int = period.first
  while next <= period.last {
    invariant low.value() == range_list(period.first, next)
      .sum(day => day_share(before, after, source, day, cause, :low))
    invariant high.value() == range_list(period.first, next)
      .sum(day => day_share(before, after, source, day, cause, :high))

    was = first_stretch(before, source, Span { first: next, last: period.last })
    now = first_stretch(after, source, was.span)
    stop = now.span.last + 1
    daily_low = daily_share(was, now, cause, :low)
    daily_high = daily_share(was, now, cause, :high)
    proof run_adds_up(
      day => day_share(before, after, source, day, cause, :low),
      period.first,
      next,
      stop,
      daily_low.value(),
    )
    proof run_adds_up(
      day => day_share(before, after, source, day, cause, :high),
      period.first,
      next,
      stop,
      daily_high.value(),
    )
    low = low.add(daily_low.mul_int(now.span.day_count()))
    high = high.add(daily_high.mul_int(now.span.day_count()))
    next = stop
  }

  Row { source, cause, change: Totals { low, high } }
}

fn source_rows(before: Figures, after: Figures, source: Text, period: Span) -> List<Row> {
  claim result.map(row => row.exact()) == exact_rows(before, after, source, period)
  claim result.sum(row => row.change.low.value())
    == source_total(after, source, period, :low) - source_total(before, source, period, :low)
  claim result.sum(row => row.change.high.value())
    == source_total(after, source, period, :high) - source_total(before, source, period, :high)

  proof causes_add_up(before, after, source, period.first, period.last + 1, :low)
  proof causes_add_up(before, after, source, period.first, period.last + 1, :high)
  rows = [
    row_of(before, after, source, period, :added),
    row_of(before, after, source, period, :use),
    row_of(before, after, source, period, :factor),
  ]
  rows.filter(row => not row.change.is_zero())
}

fn rows_between(before: Figures, after: Figures, sources: [Text], period: Span) -> List<Row> {
  claim result.map(row => row.exact())
    == sources.flat_map(source => exact_rows(before, after, source, period))
  claim result.sum(row => row.change.low.value())
    == grand_total(after, sources, period, :low) - grand_total(before, sources, period, :low)
  claim result.sum(row => row.change.high.value())
    == grand_total(after, sources, period, :high) - grand_total(before, sources, period, :high)

  var rows = List<Row>()
  for at, source in sources {
    invariant rows.sum(row => row.change.low.value())
      == grand_total(after, sources[..at], period, :low)
        - grand_total(before, sources[..at], period, :low)
    invariant rows.sum(row => row.change.high.value())
      == grand_total(after, sources[..at], period, :high)
        - grand_total(before, sources[..at], period, :high)

    rows.append(source_rows(before, after, source, period))
  }

  rows
}

// The ledger supports a restatement and the report that it names, which it had seen and whose
// period it has.
pub spec fn supports_note(ledger: Ledger, issued: Issued) -> Bool {
  replaced = issued.report.replaced else return true
  named = find_report(ledger, replaced.named.issuer, replaced.named.name) else return false
  supports(ledger, issued)
    and supports(ledger, named)
    and issued.known.includes(named.known)
    and issued.report.period == named.report.period
}

// Goes by what the two reports knew, and not by today's figures. Only a restatement has a note.
pub fn note_of(ledger: Ledger, issued: Issued) -> Note? {
  require ledger.known.includes(issued.known)
  claim (result is none) == (issued.report.replaced is none)
  claim if result is some(note) and supports_note(ledger, issued) { note.adds_up() }
  claim if result is some(note) {
    note.title == issued.title()
      and issued.report.replaced == note.replaced
      and note.after == issued.report.totals
      and find_report(ledger, note.replaced.named.issuer, note.replaced.named.name) is some(named)
      and note.before == named.report.totals
      and note.rows.map(row => row.exact()) == issued.report.sources.flat_map(source => {
        exact_rows(
          ledger.as_of(named.known),
          ledger.as_of(issued.known),
          source,
          issued.report.period,
        )
      })
  }

  report = issued.report
  replaced = try report.replaced
  named = find_report(ledger, replaced.named.issuer, replaced.named.name)
    else panic("a restatement arrives after the reports that it replaces")
  before = ledger.as_of(named.known)
  after = ledger.as_of(issued.known)
  proof if supports_note(ledger, issued) {
    prove every series: Series, day: Day {
      before.on(series, day).is_empty() or not after.on(series, day).is_empty()
    } by {
      ledger.keeps_earlier_values(named.known, issued.known, after, series, day)
    }

    spare_sources_add_nothing(before, report.sources, named.report.sources, report.period, :low)
    spare_sources_add_nothing(before, report.sources, named.report.sources, report.period, :high)
  }

  rows = rows_between(before, after, report.sources, report.period)
  Note { title: issued.title(), replaced, before: named.report.totals, rows, after: report.totals }
}
