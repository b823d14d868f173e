// Warns of what a period's totals leave out. A warning changes no row or total.
import ./calendar { Day, Span }
import ./entries { Series }
import ./figures { Figures }
import ./totals { factor_of, first_stretch, use_of }

pub type Warning =
  | incomplete(source: Text, days: Int)
  | missing(source: Text, days: Int)
  | unused(source: Text)

// Returns them by kind, and then in the order of the sources.
pub fn warnings_of(figures: Figures, sources: [Text], period: Span) -> List<Warning> {
  var warnings = List<Warning>()
  for source in sources {
    days = incomplete_days(figures, source, period)
    if days > 0 { warnings.push(:incomplete(source, days)) }
  }

  for source in sources {
    days = missing_days(figures, source, period)
    if days > 0 { warnings.push(:missing(source, days)) }
  }

  for source in unused_sources(figures, sources, period) { warnings.push(:unused(source)) }

  warnings
}

pub spec fn is_incomplete(figures: Figures, source: Text, day: Int) -> Bool {
  some(valid) = Day.of(day) else return false
  not figures.on(use_of(source), valid).is_empty()
    and figures.on(factor_of(source), valid).is_empty()
}

// Counts the days that are left out of the totals, since they have a use and no factor.
pub fn incomplete_days(figures: Figures, source: Text, period: Span) -> Int {
  claim result
    == range_list(period.first, period.last + 1).count(day => is_incomplete(figures, source, day))

  var count = 0, next: Int = period.first
  while next <= period.last {
    invariant count
      == range_list(period.first, next).count(day => is_incomplete(figures, source, day))

    stretch = first_stretch(figures, source, Span { first: next, last: period.last })
    if stretch.lacks_factor() { count += stretch.span.day_count() }
    next = stretch.span.last + 1
  }

  count
}

fn has_value_in(figures: Figures, series: Series, period: Span) -> Bool {
  claim result == any day: Day { period.has(day) and not figures.on(series, day).is_empty() }

  var next: Int = period.first
  while next <= period.last {
    if not figures.on(series, next).is_empty() { return true }
    next = figures.piece_end(series, next) + 1
  }

  false
}

pub spec fn lacks_use(figures: Figures, source: Text, day: Int) -> Bool {
  some(valid) = Day.of(day) else return false
  figures.on(use_of(source), valid).is_empty()
}

// Counts the days that have no use, for a source that has one on any of the period's days.
pub fn missing_days(figures: Figures, source: Text, period: Span) -> Int {
  claim result
    == if any day: Day { period.has(day) and not lacks_use(figures, source, day) } {
      range_list(period.first, period.last + 1).count(day => lacks_use(figures, source, day))
    } else {
      0
    }

  use = use_of(source)
  if not has_value_in(figures, use, period) { return 0 }
  var count = 0, next: Int = period.first
  while next <= period.last {
    invariant count == range_list(period.first, next).count(day => lacks_use(figures, source, day))

    span = Span { first: next, last: min(period.last, figures.piece_end(use, next)) }
    if figures.on(use, next).is_empty() { count += span.day_count() }
    next = span.last + 1
  }

  count
}

pub spec fn is_unused(figures: Figures, source: Text, period: Span) -> Bool {
  (any day: Day {
    period.has(day) and not figures.on(factor_of(source), day).is_empty()
  })
    and every day: Day {
      not period.has(day) or figures.on(use_of(source), day).is_empty()
    }
}

// Returns the sources whose factors change no total, since the period has no use for them at all.
pub fn unused_sources(figures: Figures, sources: [Text], period: Span) -> List<Text> {
  claim result == sources.filter(source => is_unused(figures, source, period))
  claim if figures.are_listed_in(sources) {
    every source: Text { result.has(source) == is_unused(figures, source, period) }
  }

  sources.filter(source => {
    has_value_in(figures, factor_of(source), period)
      and not has_value_in(figures, use_of(source), period)
  })
}
