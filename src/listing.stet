// Lists the reports that an office holds, and says which of them are out of date.
import big
import ./agreement { agree, same_totals_today }
import ./calendar { Span }
import ./entries { ReportName }
import ./figures { Figures }
import ./ledger { Ledger }
import ./lineage { Lineage, has_replacement, has_rival, is_replaced }
import ./reports { Issued, same_reports, sorted_reports }
import ./totals { Totals, grand_total, totals_of }
import ./warnings { Warning, warnings_of }

pub type Percent = Int where 0 <= it <= 100

pub type Status = replaced(by: List<ReportName>) | material | changed | unchanged

// `totals` are as issued, and `change` leads from them to today's.
pub data Listed {
  title: ReportName,
  period: Span,
  totals: Totals,
  change: Totals,
  status: Status,
  rivals: List<ReportName>,
}

pub data ReportWarnings { title: ReportName, warnings: List<Warning> }

spec fn has_moved_by(percent: Int, issued: Int, today: Int) -> Bool {
  today != issued
    and (issued == 0
      or today * 100 >= issued * (100 + percent)
      or today * 100 <= issued * (100 - percent))
}

// The row is right for one of an office's reports, if `low` and `high` are today's totals.
pub spec fn Listed.describes(
  self,
  reports: [Issued],
  issued: Issued,
  low: Int,
  high: Int,
  percent: Int,
) -> Bool {
  old_low = issued.report.totals.low.value()
  old_high = issued.report.totals.high.value()
  is_far = has_moved_by(percent, old_low, low) or has_moved_by(percent, old_high, high)
  @title == issued.title()
    and @period == issued.report.period
    and @totals == issued.report.totals
    and old_low + @change.low.value() == low
    and old_high + @change.high.value() == high
    and (every title: ReportName { @rivals.has(title) == has_rival(reports, issued, title) })
    and (@status is :replaced(_)) == is_replaced(reports, @title)
    and match @status {
      :replaced(replacements) => every title: ReportName {
        replacements.has(title) == has_replacement(reports, @title, title)
      }
      :material => is_far
      :changed => not is_far and (low != old_low or high != old_high)
      :unchanged => low == old_low and high == old_high
    }
}

// Multiplying both sides keeps the comparison exact, and makes any move from 0 material.
fn is_material(issued: big.Integer, change: big.Integer, percent: Percent) -> Bool {
  claim result == has_moved_by(percent, issued.value(), issued.value() + change.value())

  not change.is_zero() and change.abs().mul_int(100).compare(issued.mul_int(percent)) >= 0
}

fn status_of(issued: Totals, change: Totals, percent: Percent) -> Status {
  if is_material(issued.low, change.low, percent)
      or is_material(issued.high, change.high, percent) {
    :material
  } else if change.is_zero() {
    :unchanged
  } else {
    :changed
  }
}

fn check_report(lineage: Lineage, issued: Issued, today: Totals, percent: Percent) -> Listed {
  totals = issued.report.totals
  change = Totals { low: today.low.sub(totals.low), high: today.high.sub(totals.high) }
  replacements = lineage.replacements_of(issued.title())
  Listed {
    title: issued.title(),
    period: issued.report.period,
    totals,
    change,
    status: if replacements.is_empty() {
      status_of(totals, change, percent)
    } else {
      :replaced(replacements)
    },
    rivals: lineage.rivals_of(issued),
  }
}

// A report records its totals, so no history has to be replayed.
pub fn list_reports(ledger: Ledger, percent: Percent) -> List<Listed> {
  spec held = sorted_reports(ledger)
  claim result.size == held.size
  claim every at, issued in held {
    result[at].describes(
      held,
      issued,
      grand_total(ledger.figures, ledger.figures.sources(), issued.report.period, :low),
      grand_total(ledger.figures, ledger.figures.sources(), issued.report.period, :high),
      percent,
    )
  }

  sources = ledger.figures.sources()
  reports = sorted_reports(ledger)
  lineage = Lineage(reports)
  reports.map(issued => {
    check_report(lineage, issued, totals_of(ledger.figures, sources, issued.report.period), percent)
  })
}

// A status goes only by the totals, so each report that isn't replaced also gets today's warnings.
pub fn report_warnings(today: Figures, listing: [Listed]) -> List<ReportWarnings> {
  sources = today.sources()
  listing.filter_map(listed => {
    if listed.status is :replaced(_) { return none }
    ReportWarnings { title: listed.title, warnings: warnings_of(today, sources, listed.period) }
  })
}

// Ledgers that know the same entries give the same list, in whatever order those arrived.
pub proof fn same_lists(one: Ledger, other: Ledger, percent: Percent) {
  require agree(one, other), one.known.is_same_as(other.known)
  claim if list_reports(one, percent) returns ours and list_reports(other, percent) returns theirs {
    ours == theirs
  }

  same_reports(one, other)
  prove every period: Span {
    totals_of(one.figures, one.figures.sources(), period)
      == totals_of(other.figures, other.figures.sources(), period)
  } by {
    same_totals_today(one, other, period)
  }
}
