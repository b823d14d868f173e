// What follows from the claims on one Ledger. agreement.stet compares two.
part of ledger

pub proof fn Ledger.knows_what_it_holds(self, id: EntryId) {
  claim @known.has(id) == any entry in @entries { entry.id() == id }
}

// A ledger is ready for an entry that's new to it, if it has all that the entry had seen.
pub proof fn Ledger.is_ready_once_caught_up(self, entry: SharedEntry) {
  require not @known.has(entry.id())
  require every id: EntryId { not entry.seen.has(id) or @known.has(id) }
  claim @is_ready_for(entry)

  prove every office: Office { entry.seen.count(office) <= @known.count(office) } by {
    if entry.seen.count(office) > 0 {
      prove @known.has(EntryId { office, number: entry.seen.count(office) })
    }
  }
}

// A revision that had seen all of a ledger is then the only one that stands on its days.
pub proof fn Ledger.own_stands_alone(
  self,
  after: Ledger,
  entry: SharedEntry,
  series: Series,
  day: Day,
) {
  require entry.seen == @known, after.entries == @entries + [entry]
  require covers(entry.value, series, day)
  claim every candidate in after.figures.on(series, day) { proposes(entry.value, candidate) }

  // It replaces any earlier revision that covers the day, since it had seen them all.
  prove every earlier in @entries { entry.seen.has(earlier.id()) }
  prove every candidate in after.figures.on(series, day) {
    stands(after.entries, series, day, candidate)
  }
}

// If `known` lacks a revision that covers a day, then it lacks one that stands there.
proof fn newest_stands(
  figures: Figures,
  entries: [SharedEntry],
  known: Knowledge,
  series: Series,
  day: Day,
) {
  require figures.reflects(entries), in_causal_order(entries), is_closed(known, entries)
  require any entry in entries {
    covers(entry.value, series, day) and not known.has(entry.id())
  }

  claim any candidate in figures.on(series, day) { not known.has(candidate.id) }

  // Nothing has replaced the last of them to arrive.
  if entries.find_last_where(
    entry => covers(entry.value, series, day) and not known.has(entry.id())
  ) is some(at) and entries[at].body is :revision(revision) {
    spec last = Candidate { id: entries[at].id(), value: revision.value }
    prove every i in 0..at { not entries[i].seen.has(last.id) }
    prove every i in 0..entries.size {
      not (covers(entries[i].value, series, day) and entries[i].seen.has(last.id))
    }

    prove stands(entries, series, day, last)
    prove figures.on(series, day).has(last)
  }
}

// Revisions never cancel each other out: a day that any of them covers is left with a value.
pub proof fn Ledger.keeps_a_value(self, series: Series, day: Day) {
  require any entry in @entries { covers(entry.value, series, day) }
  claim not @figures.on(series, day).is_empty()

  newest_stands(@figures, @entries, Knowledge(), series, day)
}

// A day that had a value still has one for anyone who knows more, whatever has arrived since.
pub proof fn Ledger.keeps_earlier_values(
  self,
  earlier: Knowledge,
  later: Knowledge,
  after: Figures,
  series: Series,
  day: Day,
) {
  require later.includes(earlier), @had(later, after)
  claim @as_of(earlier).on(series, day).is_empty() or not after.on(series, day).is_empty()

  spec recorded = @entries.filter(entry => later.has(entry.id()))
  if @as_of(earlier).on(series, day).first() is some(candidate) {
    prove @as_of(earlier).on(series, day).has(candidate)
    prove stands(@entries.filter(entry => earlier.has(entry.id())), series, day, candidate)
    prove any entry in recorded { covers(entry.value, series, day) }
    newest_stands(after, recorded, Knowledge(), series, day)
  }
}

// A revision that stands today also stood earlier, exactly if it was known then.
pub proof fn Ledger.stood_if_known(
  self,
  known: Knowledge,
  then: Figures,
  series: Series,
  day: Day,
  candidate: Candidate,
) {
  require @had(known, then), @figures.on(series, day).has(candidate)
  claim then.on(series, day).has(candidate) == known.has(candidate.id)

  prove stands(@entries, series, day, candidate)
  prove then.on(series, day).has(candidate)
    == stands(@entries.filter(entry => known.has(entry.id())), series, day, candidate)
}

// A figure moves only where a revision that wasn't known now stands.
pub proof fn Ledger.change_has_a_cause(
  self,
  known: Knowledge,
  then: Figures,
  series: Series,
  day: Day,
) {
  require @had(known, then), is_closed(known, @entries)
  require then.bounds(series, day) != @figures.bounds(series, day)
  claim any candidate in @figures.on(series, day) { not known.has(candidate.id) }

  if any entry in @entries {
    covers(entry.value, series, day) and not known.has(entry.id())
  } {
    newest_stands(@figures, @entries, known, series, day)
  } else {
    spec recorded = @entries.filter(entry => known.has(entry.id()))
    prove every entry in @entries { not covers(entry.value, series, day) or recorded.has(entry) }
    prove every entry in recorded { @entries.has(entry) }
    prove every candidate: Candidate {
      stands(recorded, series, day, candidate) == stands(@entries, series, day, candidate)
    }

    prove every candidate: Candidate {
      then.on(series, day).has(candidate) == @figures.on(series, day).has(candidate)
    }
  }
}
