// One office's copy of the entries, with the figures and reasons that follow from them.
import ./calendar { Day }
import ./entries { Reason, Series, SharedEntry, in_causal_order, is_closed, is_history }
import ./figures { Figures, covers, proposes, stands }
import ./knowledge { EntryId, Knowledge, Office }
import ./reasons { Reasons, is_reason }
import ./timeline { Candidate }

pub type Ledger {
  pub readonly entries: List<SharedEntry>,  // in the order that they were accepted
  pub readonly known: Knowledge,
  pub readonly figures: Figures,
  pub readonly reasons: Reasons,
  pub readonly report_entries: List<SharedEntry> = [],  // so that a list needn't search the rest
  reports: Map<(Office, Text), SharedEntry> = Map(),    // by their issuers and names
}
  claim every id: EntryId {
    @known.has(id) == any entry in @entries { entry.id() == id }
  }
  claim every entry in @entries { @known.includes(entry.seen) }
  claim in_causal_order(@entries)
  claim is_history(@entries)
  claim @figures.reflects(@entries)
  claim @reasons.reflects(@entries)
  claim every other: Knowledge {
    @known.exact_lead_over(other) == @entries.count(entry => not other.has(entry.id()))
  }
  claim @report_entries == @entries.filter(entry => entry.body is :report(_))
  claim every issuer: Office, name: Text {
    match @reports.get((issuer, name)) {
      some(entry) => @entries.has(entry) and entry.issues(issuer, name)
      none => every entry in @entries { not entry.issues(issuer, name) }
    }
  }

pub fn Ledger.new() -> Ledger {
  claim result.entries.is_empty()

  Ledger { entries: [], known: Knowledge(), figures: Figures(), reasons: Reasons() }
}

// An entry is ready if it's the next from its office, and all that it had seen is here already.
pub fn Ledger.is_ready_for(self, entry: SharedEntry) -> Bool {
  entry.id() == @known.next_id(entry.office) and @known.includes(entry.seen)
}

// Returns false, and changes nothing, if the entry is a repeat or has come too early.
pub fn Ledger.accept(edit self, entry: SharedEntry) -> Bool {
  claim result == (old self).is_ready_for(entry)
  claim if result { @entries == old @entries + [entry] } else { identical(self, old self) }
  claim @known.includes(old @known)

  // Totals and disputes are worked out from the figures alone, so a rewording changes none of them.
  claim if entry.body is :rewording(_) { identical(@figures, old @figures) }

  // No entry of any kind changes the reason of another office's revision.
  claim every id: EntryId {
    id.office == entry.office or @reason(id, @known) == (old self).reason(id, old @known)
  }

  if not @is_ready_for(entry) { return false }
  @figures.apply(entry, proof_only(@entries))
  @reasons.apply(entry, proof_only(@entries))
  @known.add_next(entry.office)
  @entries.push(entry)
  if entry.body is :report(report) {
    @report_entries.push(entry)
    @reports[(entry.office, report.name)] = entry
  }

  true
}

pub fn Ledger.report_entry(self, issuer: Office, name: Text) -> SharedEntry? {
  claim (result is not none) == any entry in @entries { entry.issues(issuer, name) }
  claim if result is some(entry) { @entries.has(entry) and entry.issues(issuer, name) }

  @reports.get((issuer, name))
}

// Returns the entries that `known` lacks, in an order in which they can be accepted. It searches
// from the end, since a peer usually lacks only the latest few.
pub fn Ledger.unknown_to(self, known: Knowledge) -> List<SharedEntry> {
  claim result == @entries.filter(entry => not known.has(entry.id()))

  wanted = @known.lead_over(known)
  var found = List<SharedEntry>()
  for at, entry in reverse @entries {
    invariant found.reversed() == @entries[at..].filter(each => not known.has(each.id()))

    if found.size == wanted { break }
    if not known.has(entry.id()) { found.push(entry) }
  }

  found.reversed()
}

// These are the figures that follow from only the entries that `known` has.
pub spec fn Ledger.had(self, known: Knowledge, then: Figures) -> Bool {
  then.reflects(@entries.filter(entry => known.has(entry.id())))
}

// Works out the figures again from only the entries that `known` has.
pub fn Ledger.as_of(self, known: Knowledge) -> Figures {
  claim @had(known, result)

  Figures.of(@entries.filter(entry => known.has(entry.id())))
}

// Returns a revision's reason as it was for whoever knew `known`, with no need to replay anything.
pub fn Ledger.reason(self, revision: EntryId, known: Knowledge) -> Reason? {
  claim is_reason(@entries.filter(entry => known.has(entry.id())), revision, result)

  @reasons.get(revision, known)
}

pub proof fn Ledger.knows_what_it_holds(self, id: EntryId) {
  claim @known.has(id) == any entry in @entries { entry.id() == id }
}

// A day that had a value still has one for anyone who knows more, whatever has arrived since.
pub proof fn Ledger.keeps_earlier_values(
  self,
  earlier: Knowledge,
  later: Knowledge,
  after: Figures,
  series: Series,
  day: Day,
) {
  require later.includes(earlier), @had(later, after)
  claim @as_of(earlier).on(series, day).is_empty() or not after.on(series, day).is_empty()

  spec recorded = @entries.filter(entry => later.has(entry.id()))
  if @as_of(earlier).on(series, day).first() is some(candidate) {
    prove @as_of(earlier).on(series, day).has(candidate)
    prove stands(@entries.filter(entry => earlier.has(entry.id())), series, day, candidate)
    prove any entry in recorded { covers(entry.value, series, day) }
    newest_stands(after, recorded, Knowledge(), series, day)
  }
}

// A revision that had seen all of a ledger is then the only one that stands on its days.
pub proof fn Ledger.own_stands_alone(
  self,
  after: Ledger,
  entry: SharedEntry,
  series: Series,
  day: Day,
) {
  require entry.seen == @known, after.entries == @entries + [entry]
  require covers(entry.value, series, day)
  claim every candidate in after.figures.on(series, day) { proposes(entry.value, candidate) }

  // It replaces any earlier revision that covers the day, since it had seen them all.
  prove every earlier in @entries { entry.seen.has(earlier.id()) }
  prove every candidate in after.figures.on(series, day) {
    stands(after.entries, series, day, candidate)
  }
}

// A ledger is ready for an entry that's new to it, if it has all that the entry had seen.
pub proof fn Ledger.is_ready_once_caught_up(self, entry: SharedEntry) {
  require not @known.has(entry.id())
  require every id: EntryId { not entry.seen.has(id) or @known.has(id) }
  claim @is_ready_for(entry)

  prove every office: Office { entry.seen.count(office) <= @known.count(office) } by {
    if entry.seen.count(office) > 0 {
      prove @known.has(EntryId { office, number: entry.seen.count(office) })
    }
  }
}

// Revisions never cancel each other out: a day that any of them covers is left with a value.
pub proof fn Ledger.keeps_a_value(self, series: Series, day: Day) {
  require any entry in @entries { covers(entry.value, series, day) }
  claim not @figures.on(series, day).is_empty()

  newest_stands(@figures, @entries, Knowledge(), series, day)
}

// If `known` lacks a revision that covers a day, then it lacks one that stands there.
proof fn newest_stands(
  figures: Figures,
  entries: [SharedEntry],
  known: Knowledge,
  series: Series,
  day: Day,
) {
  require figures.reflects(entries), in_causal_order(entries), is_closed(known, entries)
  require any entry in entries {
    covers(entry.value, series, day) and not known.has(entry.id())
  }

  claim any candidate in figures.on(series, day) { not known.has(candidate.id) }

  // Nothing has replaced the last of them to arrive.
  if entries.find_last_where(
    entry => covers(entry.value, series, day) and not known.has(entry.id())
  ) is some(at) and entries[at].body is :revision(revision) {
    spec last = Candidate { id: entries[at].id(), value: revision.value }
    prove every i in 0..at { not entries[i].seen.has(last.id) }
    prove every i in 0..entries.size {
      not (covers(entries[i].value, series, day) and entries[i].seen.has(last.id))
    }

    prove stands(entries, series, day, last)
    prove figures.on(series, day).has(last)
  }
}

// A revision that stands today also stood earlier, exactly if it was known then.
pub proof fn Ledger.stood_if_known(
  self,
  known: Knowledge,
  then: Figures,
  series: Series,
  day: Day,
  candidate: Candidate,
) {
  require @had(known, then), @figures.on(series, day).has(candidate)
  claim then.on(series, day).has(candidate) == known.has(candidate.id)

  prove stands(@entries, series, day, candidate)
  prove then.on(series, day).has(candidate)
    == stands(@entries.filter(entry => known.has(entry.id())), series, day, candidate)
}

// A figure moves only where a revision that wasn't known now stands.
pub proof fn Ledger.change_has_a_cause(
  self,
  known: Knowledge,
  then: Figures,
  series: Series,
  day: Day,
) {
  require @had(known, then), is_closed(known, @entries)
  require then.bounds(series, day) != @figures.bounds(series, day)
  claim any candidate in @figures.on(series, day) { not known.has(candidate.id) }

  if any entry in @entries {
    covers(entry.value, series, day) and not known.has(entry.id())
  } {
    newest_stands(@figures, @entries, known, series, day)
  } else {
    spec recorded = @entries.filter(entry => known.has(entry.id()))
    prove every entry in @entries { not covers(entry.value, series, day) or recorded.has(entry) }
    prove every entry in recorded { @entries.has(entry) }
    prove every candidate: Candidate {
      stands(recorded, series, day, candidate) == stands(@entries, series, day, candidate)
    }

    prove every candidate: Candidate {
      then.on(series, day).has(candidate) == @figures.on(series, day).has(candidate)
    }
  }
}
