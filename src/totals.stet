// Multiplies daily use by emission factors, and adds up the days.
import big
import ./calendar { Day, Span }
import ./entries { Series }
import ./figures { Bounds, End, Figures, bounds_of }
import ./timeline { Amount, Candidate }

// They're equal unless a dispute affects them. Big integers keep them exact at any size.
pub data Totals { low: big.Integer, high: big.Integer }

pub fn Totals.is_zero(self) -> Bool { @low.is_zero() and @high.is_zero() }

// Days of one source on which the same revisions stand.
pub data Stretch { span: Span, use: List<Candidate>, factor: List<Candidate> }

pub fn Stretch.lacks_factor(self) -> Bool { @factor.is_empty() and not @use.is_empty() }

pub spec fn Stretch.is_part_of(self, figures: Figures, source: Text) -> Bool {
  every day: Day {
    if @span.has(day) {
      @use == figures.on(use_of(source), day) and @factor == figures.on(factor_of(source), day)
    }
  }
}

pub fn use_of(source: Text) -> Series { Series { source, quantity: :use } }

pub fn factor_of(source: Text) -> Series { Series { source, quantity: :factor } }

// The rule for totals, a day at a time. No figure is negative, so the lowest use and the lowest
// factor give the lowest product. A day that lacks either adds nothing.
pub spec fn day_total(figures: Figures, source: Text, day: Int, end: End) -> Int {
  some(valid) = Day.of(day) else return 0
  use = figures.bounds(use_of(source), valid) else return 0
  factor = figures.bounds(factor_of(source), valid) else return 0
  use.at(end) * factor.at(end)
}

pub spec fn source_total(figures: Figures, source: Text, period: Span, end: End) -> Int {
  range_list(period.first, period.last + 1).sum(day => day_total(figures, source, day, end))
}

pub spec fn grand_total(figures: Figures, sources: [Text], period: Span, end: End) -> Int {
  sources.sum(source => source_total(figures, source, period, end))
}

// Returns the stretch that starts on the first day of `within`, and ends by its last.
pub fn first_stretch(figures: Figures, source: Text, within: Span) -> Stretch {
  claim result.span.first == within.first and result.span.last <= within.last
  claim result.is_part_of(figures, source)

  use = use_of(source)
  factor = factor_of(source)
  first = within.first
  last = min(within.last, min(figures.piece_end(use, first), figures.piece_end(factor, first)))
  Stretch {
    span: Span { first, last },
    use: figures.on(use, first),
    factor: figures.on(factor, first),
  }
}

pub spec fn Stretch.daily(self, end: End) -> Int {
  use = bounds_of(@use) else return 0
  factor = bounds_of(@factor) else return 0
  use.at(end) * factor.at(end)
}

pub fn Stretch.total(self, end: End) -> big.Integer {
  claim result.value() == @span.day_count() * @daily(end)

  use = bounds_of(@use) else return big.Integer.from_int(0)
  factor = bounds_of(@factor) else return big.Integer.from_int(0)
  big.Integer.from_int(use.at(end)).mul_int(factor.at(end)).mul_int(@span.day_count())
}

fn add_up(figures: Figures, source: Text, period: Span, end: End) -> big.Integer {
  claim result.value() == source_total(figures, source, period, end)

  var total = big.Integer.from_int(0), next: Int = period.first
  while next <= period.last {
    invariant total.value()
      == range_list(period.first, next).sum(day => day_total(figures, source, day, end))

    stretch = first_stretch(figures, source, Span { first: next, last: period.last })
    proof stretch.adds_up(figures, source, period.first)
    total = total.add(stretch.total(end))
    next = stretch.span.last + 1
  }

  total
}

// A run of days with the same amount adds it once for each, to the sum of the days from `start`.
pub proof fn run_adds_up(amount: fn(Int) -> Int, start: Int, first: Int, stop: Int, daily: Int) {
  require start <= first <= stop, every day in first..stop { amount(day) == daily }
  decreases stop - first
  claim range_list(start, stop).sum(amount)
    == range_list(start, first).sum(amount) + (stop - first) * daily

  if first < stop { run_adds_up(amount, start, first, stop - 1, daily) }
}

// A stretch is such a run, for both its low and its high total.
pub proof fn Stretch.adds_up(self, figures: Figures, source: Text, start: Int) {
  require @is_part_of(figures, source), start <= @span.first

  spec first = @span.first
  spec stop = @span.last + 1
  claim every end: End {
    range_list(start, stop).sum(day => day_total(figures, source, day, end))
      == range_list(start, first).sum(day => day_total(figures, source, day, end))
        + @span.day_count() * @daily(end)
  } by {
    run_adds_up(day => day_total(figures, source, day, end), start, first, stop, @daily(end))
  }
}

pub fn totals_of(figures: Figures, sources: [Text], period: Span) -> Totals {
  claim result.low.value() == grand_total(figures, sources, period, :low)
  claim result.high.value() == grand_total(figures, sources, period, :high)

  var low = big.Integer.from_int(0), high = big.Integer.from_int(0)
  for source in sources {
    low = low.add(add_up(figures, source, period, :low))
    high = high.add(add_up(figures, source, period, :high))
  }

  Totals { low, high }
}

// Every value that stands in `settled` is one of the rival values in `disputed`, and no day has
// been left without one.
pub spec fn settles(settled: Figures, disputed: Figures) -> Bool {
  every series: Series, day: Day {
    settled.on(series, day).is_empty() == disputed.on(series, day).is_empty()
      and every choice in settled.on(series, day) {
        any rival in disputed.on(series, day) { rival.value == choice.value }
      }
  }
}

// However disputes are settled among the rival values, the totals stay inside the range.
pub proof fn range_holds(
  settled: Figures,
  disputed: Figures,
  sources: [Text],
  period: Span,
  end: End,
) {
  require settles(settled, disputed)
  claim grand_total(disputed, sources, period, :low) <= grand_total(settled, sources, period, end)
  claim grand_total(settled, sources, period, end) <= grand_total(disputed, sources, period, :high)

  prove every source: Text, day: Int {
    day_total(disputed, source, day, :low)
      <= day_total(settled, source, day, end)
      <= day_total(disputed, source, day, :high)
  } by {
    day_range_holds(settled, disputed, source, day, end)
  }
}

proof fn day_range_holds(settled: Figures, disputed: Figures, source: Text, day: Int, end: End) {
  require settles(settled, disputed)
  claim day_total(disputed, source, day, :low)
    <= day_total(settled, source, day, end)
    <= day_total(disputed, source, day, :high)

  if Day.of(day) is some(valid) {
    bounds_narrow(settled, disputed, use_of(source), valid)
    bounds_narrow(settled, disputed, factor_of(source), valid)
  }
}

proof fn bounds_narrow(settled: Figures, disputed: Figures, series: Series, day: Day) {
  require settles(settled, disputed)
  claim (settled.bounds(series, day) is none) == (disputed.bounds(series, day) is none)
  claim if settled.bounds(series, day) is some(inner)
      and disputed.bounds(series, day) is some(outer) {
    outer.low <= inner.low and inner.high <= outer.high
  }
}

// A source with no figures adds nothing, so any two lists of all the sources give the same total.
pub proof fn spare_sources_add_nothing(
  figures: Figures,
  ours: [Text],
  theirs: [Text],
  period: Span,
  end: End,
) {
  require figures.are_listed_in(ours), figures.are_listed_in(theirs)
  claim grand_total(figures, ours, period, end) == grand_total(figures, theirs, period, end)

  sorted_sums_match(ours, theirs, source => source_total(figures, source, period, end))
}

// Two sorted lists have the same sum, if whatever is in only one of them counts for nothing.
proof fn sorted_sums_match(ours: [Text], theirs: [Text], amount: fn(Text) -> Int) {
  require every j in 0..ours.size, i in 0..j { ours[i] < ours[j] }
  require every j in 0..theirs.size, i in 0..j { theirs[i] < theirs[j] }
  require every source in ours { theirs.has(source) or amount(source) == 0 }
  require every source in theirs { ours.has(source) or amount(source) == 0 }
  decreases ours.size + theirs.size
  claim ours.sum(amount) == theirs.sum(amount)

  if ours.size > 0 and theirs.size > 0 and ours[ours.size - 1] == theirs[theirs.size - 1] {
    sorted_sums_match(ours[..ours.size - 1], theirs[..theirs.size - 1], amount)
  } else if ours.size > 0 and (theirs.size == 0 or ours[ours.size - 1] > theirs[theirs.size - 1]) {
    sorted_sums_match(ours[..ours.size - 1], theirs, amount)
  } else if theirs.size > 0 {
    sorted_sums_match(ours, theirs[..theirs.size - 1], amount)
  }
}
