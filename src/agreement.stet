// Proves that any two ledgers get the same from the same entries, in whatever order those arrived.
import ./calendar { Day, Span }
import ./entries { Series, SharedEntry }
import ./figures { End, Figures }
import ./knowledge { EntryId, Knowledge }
import ./ledger { Ledger }
import ./timeline { Candidate }
import ./totals { day_total, grand_total, spare_sources_add_nothing, totals_of }
import ./warnings { incomplete_days, is_unused, missing_days, unused_sources }

// No id stands for one entry in one ledger, and for a different entry in the other.
pub spec fn agree(one: Ledger, other: Ledger) -> Bool {
  every ours in one.entries, theirs in other.entries { ours.id() != theirs.id() or ours == theirs }
}

// The same revisions stand on each day.
pub spec fn match_up(one: Figures, other: Figures) -> Bool {
  every series: Series, day: Day, candidate: Candidate {
    one.on(series, day).has(candidate) == other.on(series, day).has(candidate)
  }
}

// Offices that know the same entries have the same revisions standing, and the same totals.
pub proof fn order_is_ignored(one: Ledger, other: Ledger, sources: [Text], period: Span) {
  require agree(one, other), one.known.is_same_as(other.known)
  claim match_up(one.figures, other.figures)
  claim totals_of(one.figures, sources, period) == totals_of(other.figures, sources, period)

  same_entries(one, other, one.known)

  // Both hold the same entries, and which revisions stand doesn't depend on their order.
  same_figures(one.figures, one.entries, other.figures, other.entries)
  same_totals(one.figures, other.figures, sources, period)
}

// They have the same totals even if each goes by its own list of sources.
pub proof fn same_totals_today(one: Ledger, other: Ledger, period: Span) {
  require agree(one, other), one.known.is_same_as(other.known)

  spec ours = totals_of(one.figures, one.figures.sources(), period)
  spec theirs = totals_of(other.figures, other.figures.sources(), period)
  claim ours == theirs

  order_is_ignored(one, other, one.figures.sources(), period)
  same_bounds(one.figures, other.figures)
  same_grand_totals(one.figures, other.figures, one.figures.sources(), period)
  spare_sources_add_nothing(
    other.figures,
    one.figures.sources(),
    other.figures.sources(),
    period,
    :low,
  )
  spare_sources_add_nothing(
    other.figures,
    one.figures.sources(),
    other.figures.sources(),
    period,
    :high,
  )
  ours.low.equals_by_value(theirs.low)
  ours.high.equals_by_value(theirs.high)
}

// Offices that know the same entries have the same reasons, in whatever order those arrived.
pub proof fn same_reasons(one: Ledger, other: Ledger, revision: EntryId) {
  require agree(one, other), one.known.is_same_as(other.known)
  claim one.reason(revision, one.known) == other.reason(revision, other.known)

  same_entries(one, other, one.known)
}

// Any two ledgers that have caught up with some knowledge get the same figures from it.
pub proof fn past_is_shared(one: Ledger, other: Ledger, known: Knowledge) {
  require agree(one, other), one.known.includes(known), other.known.includes(known)
  claim every series: Series, day: Day {
    one.as_of(known).bounds(series, day) == other.as_of(known).bounds(series, day)
  }

  spec ours = one.entries.filter(entry => known.has(entry.id()))
  spec theirs = other.entries.filter(entry => known.has(entry.id()))
  same_entries(one, other, known)
  same_figures(one.as_of(known), ours, other.as_of(known), theirs)
  same_bounds(one.as_of(known), other.as_of(known))
}

// Two ledgers that have caught up with some knowledge both hold each of its entries.
pub proof fn same_entries(one: Ledger, other: Ledger, known: Knowledge) {
  require agree(one, other), one.known.includes(known), other.known.includes(known)
  claim every entry in one.entries { not known.has(entry.id()) or other.entries.has(entry) } by {
    other.knows_what_it_holds(entry.id())
  }

  claim every entry in other.entries { not known.has(entry.id()) or one.entries.has(entry) } by {
    one.knows_what_it_holds(entry.id())
  }
}

pub proof fn same_figures(
  one: Figures,
  ours: [SharedEntry],
  other: Figures,
  theirs: [SharedEntry],
) {
  require one.reflects(ours), other.reflects(theirs)
  require every entry in ours { theirs.has(entry) }
  require every entry in theirs { ours.has(entry) }
  claim match_up(one, other)
}

pub proof fn same_bounds(one: Figures, other: Figures) {
  require match_up(one, other)
  claim every series: Series, day: Day { one.bounds(series, day) == other.bounds(series, day) }
}

pub proof fn same_grand_totals(one: Figures, other: Figures, sources: [Text], period: Span) {
  require match_up(one, other)
  claim every end: End {
    grand_total(one, sources, period, end) == grand_total(other, sources, period, end)
  }

  same_bounds(one, other)

  prove every source: Text, day: Day, end: End {
    day_total(one, source, day, end) == day_total(other, source, day, end)
  }
}

proof fn same_totals(one: Figures, other: Figures, sources: [Text], period: Span) {
  require match_up(one, other)
  claim totals_of(one, sources, period) == totals_of(other, sources, period)

  same_grand_totals(one, other, sources, period)
  totals_of(one, sources, period).low.equals_by_value(totals_of(other, sources, period).low)
  totals_of(one, sources, period).high.equals_by_value(totals_of(other, sources, period).high)
}

pub proof fn same_warnings(one: Figures, other: Figures, sources: [Text], period: Span) {
  require match_up(one, other)
  claim unused_sources(one, sources, period) == unused_sources(other, sources, period)
  claim every source: Text {
    incomplete_days(one, source, period) == incomplete_days(other, source, period)
  }

  claim every source: Text {
    missing_days(one, source, period) == missing_days(other, source, period)
  }

  same_bounds(one, other)
  prove every series: Series, day: Day {
    one.on(series, day).is_empty() == other.on(series, day).is_empty()
  }

  prove every source: Text {
    is_unused(one, source, period) == is_unused(other, source, period)
  }
}
