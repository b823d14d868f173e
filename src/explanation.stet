// Explains how today's figures differ from those that a report was issued with.
import big
import ./calendar { Day, Span }
import ./entries { Series, is_closed }
import ./figures { End, Figures, bounds_of, stands }
import ./knowledge { Knowledge }
import ./ledger { Ledger }
import ./reports { Issued, supports }
import ./statement { Quote, quotes_of, sides_in }
import ./timeline { Candidate }
import ./totals {
  Stretch, Totals, day_total, factor_of, first_stretch, grand_total, run_adds_up, source_total,
  spare_sources_add_nothing, totals_of, use_of,
}
import ./warnings { Warning, warnings_of }

// The same days of one source, as they were and as they are.
pub data Change { source: Text, was: Stretch, now: Stretch }

pub data Explanation {
  changes: List<Change>,
  totals: Totals,
  causes: List<Quote>,    // of all the changes, each once
  reworded: List<Quote>,  // the sides of the report's own disputes whose reasons have changed
  warnings: List<Warning>,
}

pub spec fn Change.exact_effect(self, end: End) -> Int {
  @now.span.day_count() * @now.daily(end) - @was.span.day_count() * @was.daily(end)
}

// A figure has moved if its low or high value has changed, or if it has gained its first value.
pub spec fn has_moved(then: Figures, today: Figures, series: Series, day: Day) -> Bool {
  then.bounds(series, day) != today.bounds(series, day)
}

pub spec fn is_restated(then: Figures, today: Figures, source: Text, day: Day) -> Bool {
  has_moved(then, today, use_of(source), day) or has_moved(then, today, factor_of(source), day)
}

// Both sides of the change show the revisions that stood on each of its days.
pub spec fn Change.is_between(self, then: Figures, today: Figures) -> Bool {
  @was.span == @now.span and @was.is_part_of(then, @source) and @now.is_part_of(today, @source)
}

pub spec fn lists_day(changes: [Change], source: Text, day: Day) -> Bool {
  any change in changes { change.source == source and change.now.span.has(day) }
}

// The changes are in order of source and then of date, so that no day is listed twice.
pub spec fn are_in_order(changes: [Change]) -> Bool {
  every j in 0..changes.size, i in 0..j {
    changes[i].source < changes[j].source
      or (changes[i].source == changes[j].source
        and changes[i].now.span.last < changes[j].now.span.first)
  }
}

// The changes make up the whole difference between the issued totals and today's.
pub spec fn Explanation.leads_from(self, issued: Totals) -> Bool {
  issued.low.value() + @changes.sum(change => change.exact_effect(:low)) == @totals.low.value()
    and issued.high.value() + @changes.sum(change => change.exact_effect(:high))
      == @totals.high.value()
}

// Returns what the change adds to the low or the high total.
pub fn Change.effect(self, end: End) -> big.Integer {
  claim result.value() == @exact_effect(end)

  @now.total(end).sub(@was.total(end))
}

// Returns the revisions that the report didn't know of, and that now stand where a figure changed.
pub fn Change.causes(self) -> List<Candidate> {
  newcomers(@was.use, @now.use) + newcomers(@was.factor, @now.factor)
}

fn newcomers(was: [Candidate], now: [Candidate]) -> List<Candidate> {
  claim every candidate: Candidate {
    result.has(candidate)
      == (bounds_of(was) != bounds_of(now) and now.has(candidate) and not was.has(candidate))
  }

  if bounds_of(was) == bounds_of(now) {
    []
  } else {
    now.filter(candidate => not was.has(candidate))
  }
}

// A revision that only repeats the old value restates nothing.
fn has_new_values(was: Stretch, now: Stretch) -> Bool {
  bounds_of(was.use) != bounds_of(now.use) or bounds_of(was.factor) != bounds_of(now.factor)
}

fn source_changes(then: Figures, today: Figures, source: Text, period: Span) -> List<Change> {
  claim every end: End {
    result.sum(change => change.exact_effect(end))
      == source_total(today, source, period, end) - source_total(then, source, period, end)
  }

  claim every change in result { change.source == source and change.is_between(then, today) }
  claim are_in_order(result)
  claim every day: Day {
    lists_day(result, source, day) == (period.has(day) and is_restated(then, today, source, day))
  }

  var changes = List<Change>(), next: Int = period.first
  while next <= period.last {
    invariant every end: End {
      changes.sum(change => change.exact_effect(end))
        == range_list(period.first, next).sum(day => day_total(today, source, day, end))
          - range_list(period.first, next).sum(day => day_total(then, source, day, end))
    }

    invariant every change in changes {
      change.source == source and change.is_between(then, today) and change.now.span.last < next
    }

    // Exactly the restated days before `next` have been listed.
    invariant every day: Day {
      lists_day(changes, source, day)
        == (period.first <= day < next and is_restated(then, today, source, day))
    }

    earlier = first_stretch(then, source, Span { first: next, last: period.last })
    now = first_stretch(today, source, earlier.span)
    was = Stretch { ..earlier, span: now.span }
    proof was.adds_up(then, source, period.first)
    proof now.adds_up(today, source, period.first)
    if has_new_values(was, now) { changes.push(Change { source, was, now }) }
    next = now.span.last + 1
  }

  changes
}

pub fn changes_between(
  then: Figures,
  today: Figures,
  sources: [Text],
  period: Span,
) -> List<Change> {
  claim every end: End {
    result.sum(change => change.exact_effect(end))
      == grand_total(today, sources, period, end) - grand_total(then, sources, period, end)
  }

  claim every change in result { change.is_between(then, today) }
  claim if today.are_listed_in(sources) { are_in_order(result) }
  claim every source: Text, day: Day {
    lists_day(result, source, day)
      == (sources.has(source) and period.has(day) and is_restated(then, today, source, day))
  }

  var changes = List<Change>()
  for at, source in sources {
    invariant every change in changes {
      change.is_between(then, today) and sources[..at].has(change.source)
    }

    changes.append(source_changes(then, today, source, period))
  }

  changes
}

// This compares the text, so a reason that has been changed back to the report's doesn't count.
fn reworded_sides(ledger: Ledger, issued: Issued, then: Figures) -> Set<Candidate> {
  sides_in(then, issued.report.sources, issued.report.period)
    .filter(side => ledger.reason(side.id, ledger.known) != ledger.reason(side.id, issued.known))
}

// Covers every source that's known today, including any that the report had never heard of.
pub fn explain(ledger: Ledger, issued: Issued) -> Explanation {
  require ledger.known.includes(issued.known)
  claim result.totals == totals_of(ledger.figures, ledger.figures.sources(), issued.report.period)
  claim if supports(ledger, issued) { result.leads_from(issued.report.totals) }

  // Exactly the period's restated days are listed, each once, with its old and new figures.
  claim every source: Text, day: Day {
    lists_day(result.changes, source, day)
      == (issued.report.period.has(day)
        and is_restated(ledger.as_of(issued.known), ledger.figures, source, day))
  }

  claim are_in_order(result.changes)
  claim every change in result.changes {
    change.is_between(ledger.as_of(issued.known), ledger.figures)
  }

  then = ledger.as_of(issued.known)
  sources = ledger.figures.sources()
  period = issued.report.period
  prove every series: Series, day: Day {
    then.on(series, day).is_empty() or sources.has(series.source)
  } by {
    ledger.keeps_earlier_values(issued.known, ledger.known, ledger.figures, series, day)
  }

  prove every end: End {
    if supports(ledger, issued) {
      grand_total(then, sources, period, end)
        == grand_total(then, issued.report.sources, period, end)
    }
  } by {
    spare_sources_add_nothing(then, sources, issued.report.sources, period, end)
  }

  changes = changes_between(then, ledger.figures, sources, period)
  causes = Set.of(changes.flat_map(change => change.causes()))
  Explanation {
    changes,
    totals: totals_of(ledger.figures, sources, period),
    causes: quotes_of(ledger, ledger.known, causes.keys()),
    reworded: quotes_of(ledger, ledger.known, reworded_sides(ledger, issued, then).keys()),
    warnings: warnings_of(ledger.figures, sources, period),
  }
}

// The revision wasn't known then, and stands today on a day whose figure has moved.
pub spec fn is_cause(
  ledger: Ledger,
  known: Knowledge,
  then: Figures,
  series: Series,
  day: Day,
  candidate: Candidate,
) -> Bool {
  has_moved(then, ledger.figures, series, day)
    and stands(ledger.entries, series, day, candidate)
    and not known.has(candidate.id)
}

// Each change names exactly the causes of each of its days, and there's always at least one.
pub proof fn causes_are_exact(ledger: Ledger, issued: Issued, change: Change, day: Day) {
  require supports(ledger, issued)
  require explain(ledger, issued).changes.has(change), change.now.span.has(day)

  spec then = ledger.as_of(issued.known)
  claim not change.causes().is_empty()
  claim every candidate: Candidate {
    change.causes().has(candidate)
      == (is_cause(ledger, issued.known, then, use_of(change.source), day, candidate)
        or is_cause(ledger, issued.known, then, factor_of(change.source), day, candidate))
  }

  prove lists_day(explain(ledger, issued).changes, change.source, day)
  newcomers_are_causes(ledger, issued.known, then, use_of(change.source), day)
  newcomers_are_causes(ledger, issued.known, then, factor_of(change.source), day)
}

proof fn newcomers_are_causes(
  ledger: Ledger,
  known: Knowledge,
  then: Figures,
  series: Series,
  day: Day,
) {
  require ledger.had(known, then), is_closed(known, ledger.entries)

  spec found = newcomers(then.on(series, day), ledger.figures.on(series, day))
  claim every candidate: Candidate {
    found.has(candidate) == is_cause(ledger, known, then, series, day, candidate)
  }

  claim found.is_empty() == not has_moved(then, ledger.figures, series, day)

  prove every candidate in ledger.figures.on(series, day) {
    then.on(series, day).has(candidate) == known.has(candidate.id)
  } by {
    ledger.stood_if_known(known, then, series, day, candidate)
  }

  if has_moved(then, ledger.figures, series, day) {
    ledger.change_has_a_cause(known, then, series, day)
  }
}
