// Lists what's behind a period's totals: the stretches that add up to them, and the disputed days.
import ./calendar { Day, Span }
import ./entries { Series, SharedEntry }
import ./figures { Figures, bounds_of, covers, proposes, stands }
import ./timeline { Candidate }
import ./totals { Stretch, first_stretch }

pub data Dispute { span: Span, rivals: List<Candidate> }

// Leaves out the days that have neither a use nor a factor.
pub fn stretches_of(figures: Figures, source: Text, period: Span) -> List<Stretch> {
  var stretches = List<Stretch>(), next: Int = period.first
  while next <= period.last {
    stretch = first_stretch(figures, source, Span { first: next, last: period.last })
    next = stretch.span.last + 1
    if not (stretch.use.is_empty() and stretch.factor.is_empty()) { stretches.push(stretch) }
  }

  stretches
}

pub fn are_disputed(candidates: [Candidate]) -> Bool {
  bounds_of(candidates) is some(bounds) and bounds.is_disputed()
}

pub fn disputes_of(figures: Figures, series: Series, period: Span) -> List<Dispute> {
  // The days that are listed are exactly the period's disputed days.
  claim every day: Day {
    (any dispute in result { dispute.span.has(day) })
      == (period.has(day) and are_disputed(figures.on(series, day)))
  }

  claim every dispute in result, day: Day {
    if dispute.span.has(day) { dispute.rivals == figures.on(series, day) }
  }

  claim every j in 0..result.size, i in 0..j { result[i].span.last < result[j].span.first }

  var disputes = List<Dispute>(), next: Int = period.first
  while next <= period.last {
    span = Span { first: next, last: min(period.last, figures.piece_end(series, next)) }
    rivals = figures.on(series, next)
    if are_disputed(rivals) { disputes.push(Dispute { span, rivals }) }
    next = span.last + 1
  }

  disputes
}

// Each side of a listed dispute is a revision that covers the day, and no side had seen any other.
pub proof fn sides_are_concurrent(
  figures: Figures,
  entries: [SharedEntry],
  series: Series,
  period: Span,
  dispute: Dispute,
  day: Day,
) {
  require figures.reflects(entries)
  require disputes_of(figures, series, period).has(dispute), dispute.span.has(day)
  claim any one in dispute.rivals, other in dispute.rivals { one.value != other.value }
  claim every side in dispute.rivals {
    any entry in entries {
      proposes(entry.value, side)
        and covers(entry.value, series, day)
        and every other in dispute.rivals { not entry.seen.has(other.id) }
    }
  }

  prove every side in dispute.rivals { stands(entries, series, day, side) }
}
