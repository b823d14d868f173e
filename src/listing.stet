// Lists the reports that an office holds, and says which of them are out of date.
import big
import ./calendar { Span }
import ./entries { ReportName }
import ./ledger { Ledger }
import ./lineage { Lineage }
import ./reports { Issued, sorted_reports }
import ./totals { Totals, totals_of }

pub type Percent = Int where 0 <= it <= 100

pub type Status = replaced(by: List<ReportName>) | material | changed | unchanged

// `totals` are as issued, and `change` leads from them to today's.
pub data Listed {
  title: ReportName,
  period: Span,
  totals: Totals,
  change: Totals,
  status: Status,
  rivals: List<ReportName>,
}

// Multiplying both sides keeps the comparison exact, and makes any move from 0 material.
fn is_material(issued: big.Integer, change: big.Integer, percent: Percent) -> Bool {
  not change.is_zero() and change.abs().mul_int(100).compare(issued.mul_int(percent)) >= 0
}

fn status_of(issued: Totals, change: Totals, percent: Percent) -> Status {
  if is_material(issued.low, change.low, percent)
      or is_material(issued.high, change.high, percent) {
    :material
  } else if change.is_zero() {
    :unchanged
  } else {
    :changed
  }
}

fn check_report(lineage: Lineage, issued: Issued, today: Totals, percent: Percent) -> Listed {
  totals = issued.report.totals
  change = Totals { low: today.low.sub(totals.low), high: today.high.sub(totals.high) }
  replacements = lineage.replacements_of(issued.title())
  Listed {
    title: issued.title(),
    period: issued.report.period,
    totals,
    change,
    status: if replacements.is_empty() {
      status_of(totals, change, percent)
    } else {
      :replaced(replacements)
    },
    rivals: lineage.rivals_of(issued),
  }
}

// A report records its totals, so no history has to be replayed.
pub fn list_reports(ledger: Ledger, percent: Percent) -> List<Listed> {
  sources = ledger.figures.sources()
  reports = sorted_reports(ledger)
  lineage = Lineage(reports)
  reports.map(issued => {
    check_report(lineage, issued, totals_of(ledger.figures, sources, issued.report.period), percent)
  })
}
