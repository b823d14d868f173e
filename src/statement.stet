// Lists what's behind a period's totals: the stretches that add up to them, and the disputed days.
import ./calendar { Day, Span }
import ./entries { Series }
import ./figures { Figures, bounds_of }
import ./timeline { Candidate }
import ./totals { Stretch, first_stretch }

pub data Dispute { span: Span, rivals: List<Candidate> }

// Leaves out the days that have neither a use nor a factor.
pub fn stretches_of(figures: Figures, source: Text, period: Span) -> List<Stretch> {
  var stretches = List<Stretch>(), next: Int = period.first
  while next <= period.last {
    stretch = first_stretch(figures, source, Span { first: next, last: period.last })
    next = stretch.span.last + 1
    if not (stretch.use.is_empty() and stretch.factor.is_empty()) { stretches.push(stretch) }
  }

  stretches
}

pub fn are_disputed(candidates: [Candidate]) -> Bool {
  bounds_of(candidates) is some(bounds) and bounds.is_disputed()
}

pub fn disputes_of(figures: Figures, series: Series, period: Span) -> List<Dispute> {
  // The days that are listed are exactly the period's disputed days.
  claim every day: Day {
    (any dispute in result { dispute.span.has(day) })
      == (period.has(day) and are_disputed(figures.on(series, day)))
  }

  claim every dispute in result, day: Day {
    if dispute.span.has(day) { dispute.rivals == figures.on(series, day) }
  }

  var disputes = List<Dispute>(), next: Int = period.first
  while next <= period.last {
    span = Span { first: next, last: min(period.last, figures.piece_end(series, next)) }
    rivals = figures.on(series, next)
    if are_disputed(rivals) { disputes.push(Dispute { span, rivals }) }
    next = span.last + 1
  }

  disputes
}
