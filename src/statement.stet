// Works out a statement, which has a period's totals and all that's behind them.
import ./calendar { Day, Span }
import ./entries { Quantity, Reason, Report, Revision, Series, SharedEntry }
import ./figures { End, Figures, bounds_of, covers, proposes, stands }
import ./knowledge { EntryId, Knowledge }
import ./ledger { Ledger }
import ./timeline { Amount, Candidate, sorted_by_id }
import ./totals { Stretch, Totals, day_total, factor_of, first_stretch, source_total, use_of }
import ./warnings { Warning, warnings_of }

pub data Statement {
  stretches: List<(Text, List<Stretch>)>,  // of each source
  totals: Totals,
  disputes: List<QuotedDispute>,
  warnings: List<Warning>,
}

pub data Dispute { span: Span, rivals: List<Candidate> }

// What a revision says, with the reason that an office or a report knew for it.
pub data Quote { id: EntryId, value: Amount, reason: Reason }

pub data QuotedDispute { series: Series, span: Span, sides: List<Quote> }

// The report has to have been drafted from the ledger's figures as they are now.
pub fn statement_today(ledger: Ledger, report: Report) -> Statement {
  statement_of(ledger, ledger.known, ledger.figures, report)
}

// Goes by only the entries that `known` has, for both the figures and the reasons.
pub fn statement_as_of(ledger: Ledger, known: Knowledge, report: Report) -> Statement {
  statement_of(ledger, known, ledger.as_of(known), report)
}

fn statement_of(ledger: Ledger, known: Knowledge, figures: Figures, report: Report) -> Statement {
  period = report.period
  var disputes = List<QuotedDispute>()
  for source in report.sources {
    for quantity in Quantity.all {
      disputes.append(quoted_disputes(ledger, known, figures, Series { source, quantity }, period))
    }
  }

  Statement {
    stretches: report.sources.map(source => (source, stretches_of(figures, source, period))),
    totals: report.totals,
    disputes,
    warnings: warnings_of(figures, report.sources, period),
  }
}

// The revision will have seen all that stands here, so it settles every dispute on its days.
pub fn disputes_settled_by(ledger: Ledger, revision: Revision) -> List<QuotedDispute> {
  quoted_disputes(ledger, ledger.known, ledger.figures, revision.series, revision.span)
}

fn quoted_disputes(
  ledger: Ledger,
  known: Knowledge,
  figures: Figures,
  series: Series,
  period: Span,
) -> List<QuotedDispute> {
  disputes_of(figures, series, period).map(dispute => {
    QuotedDispute { series, span: dispute.span, sides: quotes_of(ledger, known, dispute.rivals) }
  })
}

pub fn quotes_of(ledger: Ledger, known: Knowledge, revisions: [Candidate]) -> List<Quote> {
  sorted_by_id(revisions).map(revision => {
    reason = ledger.reason(revision.id, known) else panic("only known revisions are quoted")
    Quote { id: revision.id, value: revision.value, reason }
  })
}

pub spec fn has_figure(figures: Figures, source: Text, day: Day) -> Bool {
  not figures.on(use_of(source), day).is_empty()
    or not figures.on(factor_of(source), day).is_empty()
}

// Leaves out the days that have neither a use nor a factor.
pub fn stretches_of(figures: Figures, source: Text, period: Span) -> List<Stretch> {
  // Each of the other days is listed once, with the revisions that stand on it.
  claim every day: Day {
    (any stretch in result { stretch.span.has(day) })
      == (period.has(day) and has_figure(figures, source, day))
  }

  claim every j in 0..result.size, i in 0..j { result[i].span.last < result[j].span.first }
  claim every stretch in result { stretch.is_part_of(figures, source) }
  claim every end: End {
    result.sum(stretch => stretch.span.day_count() * stretch.daily(end))
      == source_total(figures, source, period, end)
  }

  var stretches = List<Stretch>(), next: Int = period.first
  while next <= period.last {
    invariant every end: End {
      stretches.sum(stretch => stretch.span.day_count() * stretch.daily(end))
        == range_list(period.first, next).sum(day => day_total(figures, source, day, end))
    }

    stretch = first_stretch(figures, source, Span { first: next, last: period.last })
    proof stretch.adds_up(figures, source, period.first)
    next = stretch.span.last + 1
    if not (stretch.use.is_empty() and stretch.factor.is_empty()) { stretches.push(stretch) }
  }

  stretches
}

pub fn are_disputed(candidates: [Candidate]) -> Bool {
  claim result == any one in candidates, other in candidates { one.value != other.value }

  bounds_of(candidates) is some(bounds) and bounds.is_disputed()
}

pub fn disputes_of(figures: Figures, series: Series, period: Span) -> List<Dispute> {
  // The days that are listed are exactly the period's disputed days.
  claim every day: Day {
    (any dispute in result { dispute.span.has(day) })
      == (period.has(day) and are_disputed(figures.on(series, day)))
  }

  claim every dispute in result, day: Day {
    if dispute.span.has(day) { dispute.rivals == figures.on(series, day) }
  }

  claim every j in 0..result.size, i in 0..j { result[i].span.last < result[j].span.first }

  var disputes = List<Dispute>(), next: Int = period.first
  while next <= period.last {
    span = Span { first: next, last: min(period.last, figures.piece_end(series, next)) }
    rivals = figures.on(series, next)
    if are_disputed(rivals) { disputes.push(Dispute { span, rivals }) }
    next = span.last + 1
  }

  disputes
}

// Returns the revisions that are a side of any of the period's disputes.
pub fn sides_in(figures: Figures, sources: [Text], period: Span) -> Set<Candidate> {
  var sides = Set<Candidate>()
  for source in sources {
    for quantity in Quantity.all {
      for dispute in disputes_of(figures, Series { source, quantity }, period) {
        sides.extend(dispute.rivals)
      }
    }
  }

  sides
}

// Each side of a listed dispute is a revision that covers the day, and no side had seen any other.
pub proof fn sides_are_concurrent(
  figures: Figures,
  entries: [SharedEntry],
  series: Series,
  period: Span,
  dispute: Dispute,
  day: Day,
) {
  require figures.reflects(entries)
  require disputes_of(figures, series, period).has(dispute), dispute.span.has(day)
  claim any one in dispute.rivals, other in dispute.rivals { one.value != other.value }
  claim every side in dispute.rivals {
    any entry in entries {
      proposes(entry.value, side)
        and covers(entry.value, series, day)
        and every other in dispute.rivals { not entry.seen.has(other.id) }
    }
  }

  // A side that another had seen would have been replaced by it.
  prove every side in dispute.rivals { stands(entries, series, day, side) }
}
