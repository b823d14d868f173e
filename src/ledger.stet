// One office's copy of the entries, with the figures and reasons that follow from them.
part ledger_proofs

import ./calendar { Day }
import ./entries { Reason, Series, SharedEntry, in_causal_order, is_closed, is_history }
import ./figures { Figures, covers, proposes, stands }
import ./knowledge { EntryId, Knowledge, Office }
import ./reasons { Reasons, is_reason }
import ./timeline { Candidate }

pub type Ledger {
  pub readonly entries: List<SharedEntry>,  // in the order that they were accepted
  pub readonly known: Knowledge,
  pub readonly figures: Figures,
  pub readonly reasons: Reasons,
  pub readonly report_entries: List<SharedEntry> = [],  // so that a list needn't search the rest
  reports: Map<(Office, Text), SharedEntry> = Map(),    // by their issuers and names
}
  claim every id: EntryId {
    @known.has(id) == any entry in @entries { entry.id() == id }
  }
  claim every entry in @entries { @known.includes(entry.seen) }
  claim in_causal_order(@entries)
  claim is_history(@entries)
  claim @figures.reflects(@entries)
  claim @reasons.reflects(@entries)
  claim every other: Knowledge {
    @known.exact_lead_over(other) == @entries.count(entry => not other.has(entry.id()))
  }
  claim @report_entries == @entries.filter(entry => entry.body is :report(_))
  claim every issuer: Office, name: Text {
    match @reports.get((issuer, name)) {
      some(entry) => @entries.has(entry) and entry.issues(issuer, name)
      none => every entry in @entries { not entry.issues(issuer, name) }
    }
  }

pub fn Ledger.new() -> Ledger {
  claim result.entries.is_empty()

  Ledger { entries: [], known: Knowledge(), figures: Figures(), reasons: Reasons() }
}

// An entry is ready if it's the next from its office, and all that it had seen is here already.
pub fn Ledger.is_ready_for(self, entry: SharedEntry) -> Bool {
  entry.id() == @known.next_id(entry.office) and @known.includes(entry.seen)
}

// Returns false, and changes nothing, if the entry is a repeat or has come too early.
pub fn Ledger.accept(edit self, entry: SharedEntry) -> Bool {
  claim result == (old self).is_ready_for(entry)
  claim if result { @entries == old @entries + [entry] } else { identical(self, old self) }
  claim @known.includes(old @known)

  // Totals and disputes are worked out from the figures alone, so a rewording changes none of them.
  claim if entry.body is :rewording(_) { identical(@figures, old @figures) }

  // No entry of any kind changes the reason of another office's revision.
  claim every id: EntryId {
    id.office == entry.office or @reason(id, @known) == (old self).reason(id, old @known)
  }

  if not @is_ready_for(entry) { return false }
  @figures.apply(entry, proof_only(@entries))
  @reasons.apply(entry, proof_only(@entries))
  @known.add_next(entry.office)
  @entries.push(entry)
  if entry.body is :report(report) {
    @report_entries.push(entry)
    @reports[(entry.office, report.name)] = entry
  }

  true
}

pub fn Ledger.report_entry(self, issuer: Office, name: Text) -> SharedEntry? {
  claim (result is not none) == any entry in @entries { entry.issues(issuer, name) }
  claim if result is some(entry) { @entries.has(entry) and entry.issues(issuer, name) }

  @reports.get((issuer, name))
}

// Returns the entries that `known` lacks, in an order in which they can be accepted. It searches
// from the end, since a peer usually lacks only the latest few.
pub fn Ledger.unknown_to(self, known: Knowledge) -> List<SharedEntry> {
  claim result == @entries.filter(entry => not known.has(entry.id()))

  wanted = @known.lead_over(known)
  var found = List<SharedEntry>()
  for at, entry in reverse @entries {
    invariant found.reversed() == @entries[at..].filter(each => not known.has(each.id()))

    if found.size == wanted { break }
    if not known.has(entry.id()) { found.push(entry) }
  }

  found.reversed()
}

// These are the figures that follow from only the entries that `known` has.
pub spec fn Ledger.had(self, known: Knowledge, then: Figures) -> Bool {
  then.reflects(@entries.filter(entry => known.has(entry.id())))
}

// Works out the figures again from only the entries that `known` has.
pub fn Ledger.as_of(self, known: Knowledge) -> Figures {
  claim @had(known, result)

  Figures.of(@entries.filter(entry => known.has(entry.id())))
}

// Returns a revision's reason as it was for whoever knew `known`, with no need to replay anything.
pub fn Ledger.reason(self, revision: EntryId, known: Knowledge) -> Reason? {
  claim is_reason(@entries.filter(entry => known.has(entry.id())), revision, result)

  @reasons.get(revision, known)
}
