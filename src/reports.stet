// Works out a report, and later works it out again from what was known when it was issued.
part reports_proofs

import ./agreement {
  agree, match_up, same_bounds, same_entries, same_figures, same_grand_totals, same_warnings,
}
import ./calendar { Span }
import ./entries { Report, ReportName, SharedEntry, is_closed }
import ./figures { Figures }
import ./knowledge { EntryId, Knowledge, Office }
import ./ledger { Ledger }
import ./totals { Totals, grand_total, totals_of }
import ./warnings { incomplete_days, missing_days, unused_sources }

// A report with the knowledge that its entry recorded.
pub data Issued { office: Office, known: Knowledge, report: Report }

// Returns none unless the entry holds a report.
pub fn Issued.of(entry: SharedEntry) -> Issued? {
  :report(report) = entry.body else return none
  Issued { office: entry.office, known: entry.seen, report }
}

pub fn Issued.title(self) -> ReportName { ReportName { issuer: @office, name: @report.name } }

pub spec fn Issued.comes_from(self, entry: SharedEntry) -> Bool {
  @office == entry.office
    and @known == entry.seen
    and entry.body is :report(report)
    and report == @report
}

// The report has the totals of these figures, and leaves out none of their sources.
pub spec fn follows_from(report: Report, figures: Figures) -> Bool {
  figures.are_listed_in(report.sources)
    and report.totals.low.value() == grand_total(figures, report.sources, report.period, :low)
    and report.totals.high.value() == grand_total(figures, report.sources, report.period, :high)
}

// The ledger has all that the report's issuer knew, and the report follows from just that.
pub spec fn supports(ledger: Ledger, issued: Issued) -> Bool {
  ledger.known.includes(issued.known)
    and is_closed(issued.known, ledger.entries)
    and every then: Figures {
      if ledger.had(issued.known, then) { follows_from(issued.report, then) }
    }
}

pub fn draft(ledger: Ledger, name: Str, period: Span) -> Report {
  claim result.name == name and result.period == period
  claim result.sources == ledger.figures.sources()
  claim result.totals == totals_of(ledger.figures, result.sources, period)
  claim follows_from(result, ledger.figures)

  sources = ledger.figures.sources()
  Report { name, period, sources, totals: totals_of(ledger.figures, sources, period) }
}

pub spec fn holds(ledger: Ledger, issued: Issued) -> Bool {
  any entry in ledger.entries { issued.comes_from(entry) }
}

// These are all the reports in the ledger, and no others.
pub spec fn are_held_by(reports: [Issued], ledger: Ledger) -> Bool {
  (every issued in reports { holds(ledger, issued) }) and every entry in ledger.entries {
    entry.body is not :report(_) or any issued in reports { issued.comes_from(entry) }
  }
}

// Returns the reports that a ledger holds.
pub fn issued_in(ledger: Ledger) -> List<Issued> {
  claim are_held_by(result, ledger)
  claim every j in 0..result.size, i in 0..j {
    result[i].is_before(result[j]) or result[j].is_before(result[i])
  }

  prove every j in 0..ledger.report_entries.size, i in 0..j {
    ledger.report_entries[i].id() != ledger.report_entries[j].id()
  }

  ledger.report_entries.filter_map(entry => Issued.of(entry))
}

// Reports are listed by issuer, and then oldest first, which doesn't depend on how they arrived.
pub spec fn Issued.is_before(self, other: Issued) -> Bool {
  @office < other.office
    or (@office == other.office and @known.count(@office) < other.known.count(@office))
}

pub fn sorted_reports(ledger: Ledger) -> List<Issued> {
  claim are_held_by(result, ledger)
  claim every j in 0..result.size, i in 0..j { result[i].is_before(result[j]) }

  var reports = issued_in(ledger)
  reports.sort_by(issued => (issued.office, issued.known.count(issued.office)))
  reports
}

pub fn find_report(ledger: Ledger, issuer: Office, name: Str) -> Issued? {
  claim (result is not none) == any entry in ledger.entries { entry.issues(issuer, name) }
  claim if result is some(issued) {
    any entry in ledger.entries { entry.issues(issuer, name) and issued.comes_from(entry) }
  }

  entry = try ledger.report_entry(issuer, name)
  Issued.of(entry)
}

// Works out a report's totals from the revisions, without looking at the totals that it records.
pub fn rerun(ledger: Ledger, issued: Issued) -> Totals {
  require ledger.known.includes(issued.known)
  claim if supports(ledger, issued) { result == issued.report.totals }

  totals = totals_of(ledger.as_of(issued.known), issued.report.sources, issued.report.period)
  proof totals.low.equals_by_value(issued.report.totals.low)
  proof totals.high.equals_by_value(issued.report.totals.high)
  totals
}
