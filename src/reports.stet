// Works out a report, and later works it out again from what was known when it was issued.
import ./calendar { Day, Span }
import ./entries { Report, ReportName, Series, SharedEntry, is_closed }
import ./figures { End, Figures, stands }
import ./knowledge { EntryId, Knowledge, Office }
import ./ledger { Ledger }
import ./timeline { Candidate }
import ./totals {
  Totals, day_total, grand_total, source_total, spare_sources_add_nothing, totals_of,
}
import ./warnings { incomplete_days, is_unused, missing_days, unused_sources }

// A report with the knowledge that its entry recorded.
pub data Issued { office: Office, known: Knowledge, report: Report }

// Returns none unless the entry holds a report.
pub fn Issued.of(entry: SharedEntry) -> Issued? {
  :report(report) = entry.body else return none
  Issued { office: entry.office, known: entry.seen, report }
}

pub fn Issued.title(self) -> ReportName { ReportName { issuer: @office, name: @report.name } }

pub spec fn Issued.comes_from(self, entry: SharedEntry) -> Bool {
  @office == entry.office
    and @known == entry.seen
    and entry.body is :report(report)
    and report == @report
}

// The report has the totals of these figures, and leaves out none of their sources.
pub spec fn follows_from(report: Report, figures: Figures) -> Bool {
  figures.are_listed_in(report.sources)
    and report.totals.low.value() == grand_total(figures, report.sources, report.period, :low)
    and report.totals.high.value() == grand_total(figures, report.sources, report.period, :high)
}

// The ledger has all that the report's issuer knew, and the report follows from just that.
pub spec fn supports(ledger: Ledger, issued: Issued) -> Bool {
  ledger.known.includes(issued.known)
    and is_closed(issued.known, ledger.entries)
    and every then: Figures {
      if ledger.had(issued.known, then) { follows_from(issued.report, then) }
    }
}

pub fn draft(ledger: Ledger, name: Str, period: Span) -> Report {
  claim result.name == name and result.period == period
  claim result.sources == ledger.figures.sources()
  claim result.totals == totals_of(ledger.figures, result.sources, period)
  claim follows_from(result, ledger.figures)

  sources = ledger.figures.sources()
  Report { name, period, sources, totals: totals_of(ledger.figures, sources, period) }
}

pub spec fn holds(ledger: Ledger, issued: Issued) -> Bool {
  any entry in ledger.entries { issued.comes_from(entry) }
}

// These are all the reports in the ledger, and no others.
pub spec fn are_held_by(reports: [Issued], ledger: Ledger) -> Bool {
  (every issued in reports { holds(ledger, issued) }) and every entry in ledger.entries {
    entry.body is not :report(_) or any issued in reports { issued.comes_from(entry) }
  }
}

// Returns the reports that a ledger holds.
pub fn issued_in(ledger: Ledger) -> List<Issued> {
  claim are_held_by(result, ledger)
  claim every j in 0..result.size, i in 0..j {
    result[i].is_before(result[j]) or result[j].is_before(result[i])
  }

  prove every j in 0..ledger.report_entries.size, i in 0..j {
    ledger.report_entries[i].id() != ledger.report_entries[j].id()
  }

  ledger.report_entries.filter_map(entry => Issued.of(entry))
}

// Reports are listed by issuer, and then oldest first, which doesn't depend on how they arrived.
pub spec fn Issued.is_before(self, other: Issued) -> Bool {
  @office < other.office
    or (@office == other.office and @known.count(@office) < other.known.count(@office))
}

pub fn sorted_reports(ledger: Ledger) -> List<Issued> {
  claim are_held_by(result, ledger)
  claim every j in 0..result.size, i in 0..j { result[i].is_before(result[j]) }

  var reports = issued_in(ledger)
  reports.sort_by(issued => (issued.office, issued.known.count(issued.office)))
  reports
}

pub fn find_report(ledger: Ledger, issuer: Office, name: Str) -> Issued? {
  claim (result is not none) == any entry in ledger.entries { entry.issues(issuer, name) }
  claim if result is some(issued) {
    any entry in ledger.entries { entry.issues(issuer, name) and issued.comes_from(entry) }
  }

  entry = try ledger.report_entry(issuer, name)
  Issued.of(entry)
}

// Works out a report's totals from the revisions, without looking at the totals that it records.
pub fn rerun(ledger: Ledger, issued: Issued) -> Totals {
  require ledger.known.includes(issued.known)
  claim if supports(ledger, issued) { result == issued.report.totals }

  totals = totals_of(ledger.as_of(issued.known), issued.report.sources, issued.report.period)
  proof totals.low.equals_by_value(issued.report.totals.low)
  proof totals.high.equals_by_value(issued.report.totals.high)
  totals
}

// No id stands for one entry in one ledger, and for a different entry in the other.
pub spec fn agree(one: Ledger, other: Ledger) -> Bool {
  every ours in one.entries, theirs in other.entries { ours.id() != theirs.id() or ours == theirs }
}

// A report that was drafted from `issuer` reruns to the same totals in any ledger that has caught
// up with it, whatever else that ledger holds, and in whatever order.
pub proof fn rerun_is_exact(issuer: Ledger, later: Ledger, issued: Issued) {
  require follows_from(issued.report, issuer.figures), issued.known == issuer.known
  require agree(issuer, later), later.known.includes(issuer.known)
  claim supports(later, issued)
  claim rerun(later, issued) == issued.report.totals

  spec recorded = later.entries.filter(entry => issued.known.has(entry.id()))
  entries_reach(issuer, later)
  prove every then: Figures {
    if then.reflects(recorded) { follows_from(issued.report, then) }
  } by {
    same_figures(issuer.figures, issuer.entries, then, recorded)
    follows_from_both(issued.report, issuer.figures, then)
  }
}

// What a report knew leaves the same sources unused, and as many days incomplete or missing, in any
// ledger that has caught up with its issuer.
pub proof fn rerun_has_same_warnings(issuer: Ledger, later: Ledger, sources: [Text], period: Span) {
  require agree(issuer, later), later.known.includes(issuer.known)

  spec then = later.as_of(issuer.known)
  claim unused_sources(then, sources, period) == unused_sources(issuer.figures, sources, period)
  claim every source: Text {
    incomplete_days(then, source, period) == incomplete_days(issuer.figures, source, period)
  }

  claim every source: Text {
    missing_days(then, source, period) == missing_days(issuer.figures, source, period)
  }

  spec recorded = later.entries.filter(entry => issuer.known.has(entry.id()))
  entries_reach(issuer, later)
  same_figures(issuer.figures, issuer.entries, then, recorded)
  same_warnings(then, issuer.figures, sources, period)
}

// It also has the reasons that its issuer had, whatever has been reworded since.
pub proof fn rerun_has_same_reasons(issuer: Ledger, later: Ledger, revision: EntryId) {
  require agree(issuer, later), later.known.includes(issuer.known)
  claim later.reason(revision, issuer.known) == issuer.reason(revision, issuer.known)

  entries_reach(issuer, later)
}

// Offices that know the same entries have the same reasons, in whatever order those arrived.
pub proof fn same_reasons(one: Ledger, other: Ledger, revision: EntryId) {
  require agree(one, other), one.known.is_same_as(other.known)
  claim one.reason(revision, one.known) == other.reason(revision, other.known)

  entries_reach(one, other)
}

// Offices that know the same entries have the same revisions standing, and the same totals.
pub proof fn order_is_ignored(one: Ledger, other: Ledger, sources: [Text], period: Span) {
  require agree(one, other), one.known.is_same_as(other.known)
  claim match_up(one.figures, other.figures)
  claim totals_of(one.figures, sources, period) == totals_of(other.figures, sources, period)

  entries_reach(one, other)

  // Both hold the same entries, and which revisions stand doesn't depend on their order.
  same_figures(one.figures, one.entries, other.figures, other.entries)
  same_totals(one.figures, other.figures, sources, period)
}

// They have the same totals even if each goes by its own list of sources.
pub proof fn same_totals_today(one: Ledger, other: Ledger, period: Span) {
  require agree(one, other), one.known.is_same_as(other.known)

  spec ours = totals_of(one.figures, one.figures.sources(), period)
  spec theirs = totals_of(other.figures, other.figures.sources(), period)
  claim ours == theirs

  order_is_ignored(one, other, one.figures.sources(), period)
  same_bounds(one.figures, other.figures)
  same_grand_totals(one.figures, other.figures, one.figures.sources(), period)
  spare_sources_add_nothing(
    other.figures,
    one.figures.sources(),
    other.figures.sources(),
    period,
    :low,
  )
  spare_sources_add_nothing(
    other.figures,
    one.figures.sources(),
    other.figures.sources(),
    period,
    :high,
  )
  ours.low.equals_by_value(theirs.low)
  ours.high.equals_by_value(theirs.high)
}

// They also hold the same reports, and put them in the same order.
pub proof fn same_reports(one: Ledger, other: Ledger) {
  require agree(one, other), one.known.is_same_as(other.known)
  claim identical(sorted_reports(one), sorted_reports(other))

  entries_reach(one, other)

  // Each holds the other's reports, and no two reports tie, so there's only one order for them.
  prove every issued in sorted_reports(one) { sorted_reports(other).has(issued) }
  same_members_sorted(sorted_reports(one), sorted_reports(other), (a, b) => a.is_before(b))
}

// Any two ledgers that have caught up with some knowledge get the same figures from it.
pub proof fn past_is_shared(one: Ledger, other: Ledger, known: Knowledge) {
  require agree(one, other), one.known.includes(known), other.known.includes(known)
  claim every series: Series, day: Day {
    one.as_of(known).bounds(series, day) == other.as_of(known).bounds(series, day)
  }

  spec ours = one.entries.filter(entry => known.has(entry.id()))
  spec theirs = other.entries.filter(entry => known.has(entry.id()))
  prove every entry in ours { theirs.has(entry) } by { other.knows_what_it_holds(entry.id()) }
  prove every entry in theirs { ours.has(entry) } by { one.knows_what_it_holds(entry.id()) }
  same_figures(one.as_of(known), ours, other.as_of(known), theirs)
  same_bounds(one.as_of(known), other.as_of(known))
}

pub spec fn match_up(one: Figures, other: Figures) -> Bool {
  every series: Series, day: Day, candidate: Candidate {
    one.on(series, day).has(candidate) == other.on(series, day).has(candidate)
  }
}

proof fn entries_reach(earlier: Ledger, later: Ledger) {
  require agree(earlier, later), later.known.includes(earlier.known)
  claim every entry in earlier.entries {
    later.entries.has(entry) and earlier.known.has(entry.id())
  }

  claim every entry in later.entries {
    not earlier.known.has(entry.id()) or earlier.entries.has(entry)
  }

  prove every entry in earlier.entries {
    later.entries.has(entry) and earlier.known.has(entry.id())
  } by {
    earlier.knows_what_it_holds(entry.id())
    later.knows_what_it_holds(entry.id())
  }

  prove every entry in later.entries {
    not earlier.known.has(entry.id()) or earlier.entries.has(entry)
  } by {
    earlier.knows_what_it_holds(entry.id())
  }
}

proof fn same_figures(one: Figures, ours: [SharedEntry], other: Figures, theirs: [SharedEntry]) {
  require one.reflects(ours), other.reflects(theirs)
  require every entry in ours { theirs.has(entry) }
  require every entry in theirs { ours.has(entry) }
  claim match_up(one, other)
}

proof fn same_totals(one: Figures, other: Figures, sources: [Text], period: Span) {
  require match_up(one, other)
  claim totals_of(one, sources, period) == totals_of(other, sources, period)

  same_grand_totals(one, other, sources, period)
  totals_of(one, sources, period).low.equals_by_value(totals_of(other, sources, period).low)
  totals_of(one, sources, period).high.equals_by_value(totals_of(other, sources, period).high)
}

proof fn same_grand_totals(one: Figures, other: Figures, sources: [Text], period: Span) {
  require match_up(one, other)
  claim every end: End {
    grand_total(one, sources, period, end) == grand_total(other, sources, period, end)
  }

  same_bounds(one, other)

  prove every source: Text, day: Day, end: End {
    day_total(one, source, day, end) == day_total(other, source, day, end)
  }
}

proof fn same_bounds(one: Figures, other: Figures) {
  require match_up(one, other)
  claim every series: Series, day: Day { one.bounds(series, day) == other.bounds(series, day) }
}

proof fn same_warnings(one: Figures, other: Figures, sources: [Text], period: Span) {
  require match_up(one, other)
  claim unused_sources(one, sources, period) == unused_sources(other, sources, period)
  claim every source: Text {
    incomplete_days(one, source, period) == incomplete_days(other, source, period)
  }

  claim every source: Text {
    missing_days(one, source, period) == missing_days(other, source, period)
  }

  same_bounds(one, other)
  prove every series: Series, day: Day {
    one.on(series, day).is_empty() == other.on(series, day).is_empty()
  }

  prove every source: Text {
    is_unused(one, source, period) == is_unused(other, source, period)
  }
}

proof fn follows_from_both(report: Report, one: Figures, other: Figures) {
  require follows_from(report, one), match_up(one, other)
  claim follows_from(report, other)

  same_bounds(one, other)
  same_grand_totals(one, other, report.sources, report.period)
}
