// Why a report is the same at every office, whatever has arrived since it was issued.
part of reports

// A report that was drafted from `issuer` reruns to the same totals in any ledger that has caught
// up with it, whatever else that ledger holds, and in whatever order.
pub proof fn rerun_is_exact(issuer: Ledger, later: Ledger, issued: Issued) {
  require follows_from(issued.report, issuer.figures), issued.known == issuer.known
  require agree(issuer, later), later.known.includes(issuer.known)
  claim supports(later, issued)
  claim rerun(later, issued) == issued.report.totals

  spec recorded = later.entries.filter(entry => issued.known.has(entry.id()))
  same_entries(issuer, later, issuer.known)
  prove every then: Figures {
    if then.reflects(recorded) { follows_from(issued.report, then) }
  } by {
    same_figures(issuer.figures, issuer.entries, then, recorded)
    follows_from_both(issued.report, issuer.figures, then)
  }
}

// What a report knew leaves the same sources unused, and as many days incomplete or missing, in any
// ledger that has caught up with its issuer.
pub proof fn rerun_has_same_warnings(issuer: Ledger, later: Ledger, sources: [Text], period: Span) {
  require agree(issuer, later), later.known.includes(issuer.known)

  spec then = later.as_of(issuer.known)
  claim unused_sources(then, sources, period) == unused_sources(issuer.figures, sources, period)
  claim every source: Text {
    incomplete_days(then, source, period) == incomplete_days(issuer.figures, source, period)
  }

  claim every source: Text {
    missing_days(then, source, period) == missing_days(issuer.figures, source, period)
  }

  spec recorded = later.entries.filter(entry => issuer.known.has(entry.id()))
  same_entries(issuer, later, issuer.known)
  same_figures(issuer.figures, issuer.entries, then, recorded)
  same_warnings(then, issuer.figures, sources, period)
}

// It also has the reasons that its issuer had, whatever has been reworded since.
pub proof fn rerun_has_same_reasons(issuer: Ledger, later: Ledger, revision: EntryId) {
  require agree(issuer, later), later.known.includes(issuer.known)
  claim later.reason(revision, issuer.known) == issuer.reason(revision, issuer.known)

  same_entries(issuer, later, issuer.known)
}

// Ledgers that know the same entries hold the same reports, and put them in the same order.
pub proof fn same_reports(one: Ledger, other: Ledger) {
  require agree(one, other), one.known.is_same_as(other.known)
  claim identical(sorted_reports(one), sorted_reports(other))

  same_entries(one, other, one.known)

  // Each holds the other's reports, and no two reports tie, so there's only one order for them.
  prove every issued in sorted_reports(one) { sorted_reports(other).has(issued) }
  same_members_sorted(sorted_reports(one), sorted_reports(other), (a, b) => a.is_before(b))
}

proof fn follows_from_both(report: Report, one: Figures, other: Figures) {
  require follows_from(report, one), match_up(one, other)
  claim follows_from(report, other)

  same_bounds(one, other)
  same_grand_totals(one, other, report.sources, report.period)
}
