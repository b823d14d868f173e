// Lists what's behind a period's totals: the stretches that add up to them, and the disputed days.
import ./calendar { Day, Span }
import ./entries { Quantity, Series, SharedEntry }
import ./figures { End, Figures, bounds_of, covers, proposes, stands }
import ./timeline { Candidate }
import ./totals { Stretch, day_total, factor_of, first_stretch, run_adds_up, source_total, use_of }

pub data Dispute { span: Span, rivals: List<Candidate> }

pub spec fn has_figure(figures: Figures, source: Text, day: Day) -> Bool {
  not figures.on(use_of(source), day).is_empty()
    or not figures.on(factor_of(source), day).is_empty()
}

// Leaves out the days that have neither a use nor a factor.
pub fn stretches_of(figures: Figures, source: Text, period: Span) -> List<Stretch> {
  // Each of the other days is listed once, with the revisions that stand on it.
  claim every day: Day {
    (any stretch in result { stretch.span.has(day) })
      == (period.has(day) and has_figure(figures, source, day))
  }

  claim every j in 0..result.size, i in 0..j { result[i].span.last < result[j].span.first }
  claim every stretch in result { stretch.is_part_of(figures, source) }
  claim every end: End {
    result.sum(stretch => stretch.span.day_count() * stretch.daily(end))
      == source_total(figures, source, period, end)
  }

  var stretches = List<Stretch>(), next: Int = period.first
  while next <= period.last {
    invariant every end: End {
      stretches.sum(stretch => stretch.span.day_count() * stretch.daily(end))
        == range_list(period.first, next).sum(day => day_total(figures, source, day, end))
    }

    stretch = first_stretch(figures, source, Span { first: next, last: period.last })
    proof stretch.adds_up(figures, source, period.first)
    next = stretch.span.last + 1
    if not (stretch.use.is_empty() and stretch.factor.is_empty()) { stretches.push(stretch) }
  }

  stretches
}

pub fn are_disputed(candidates: [Candidate]) -> Bool {
  claim result == any one in candidates, other in candidates { one.value != other.value }

  bounds_of(candidates) is some(bounds) and bounds.is_disputed()
}

pub fn disputes_of(figures: Figures, series: Series, period: Span) -> List<Dispute> {
  // The days that are listed are exactly the period's disputed days.
  claim every day: Day {
    (any dispute in result { dispute.span.has(day) })
      == (period.has(day) and are_disputed(figures.on(series, day)))
  }

  claim every dispute in result, day: Day {
    if dispute.span.has(day) { dispute.rivals == figures.on(series, day) }
  }

  claim every j in 0..result.size, i in 0..j { result[i].span.last < result[j].span.first }

  var disputes = List<Dispute>(), next: Int = period.first
  while next <= period.last {
    span = Span { first: next, last: min(period.last, figures.piece_end(series, next)) }
    rivals = figures.on(series, next)
    if are_disputed(rivals) { disputes.push(Dispute { span, rivals }) }
    next = span.last + 1
  }

  disputes
}

// Returns the revisions that are a side of any of the period's disputes.
pub fn sides_in(figures: Figures, sources: [Text], period: Span) -> Set<Candidate> {
  var sides = Set<Candidate>()
  for source in sources {
    for quantity in Quantity.all {
      for dispute in disputes_of(figures, Series { source, quantity }, period) {
        sides.extend(dispute.rivals)
      }
    }
  }

  sides
}

// Each side of a listed dispute is a revision that covers the day, and no side had seen any other.
pub proof fn sides_are_concurrent(
  figures: Figures,
  entries: [SharedEntry],
  series: Series,
  period: Span,
  dispute: Dispute,
  day: Day,
) {
  require figures.reflects(entries)
  require disputes_of(figures, series, period).has(dispute), dispute.span.has(day)
  claim any one in dispute.rivals, other in dispute.rivals { one.value != other.value }
  claim every side in dispute.rivals {
    any entry in entries {
      proposes(entry.value, side)
        and covers(entry.value, series, day)
        and every other in dispute.rivals { not entry.seen.has(other.id) }
    }
  }

  // A side that another had seen would have been replaced by it.
  prove every side in dispute.rivals { stands(entries, series, day, side) }
}
