// One office's copy of the entries, with the figures that follow from them.
import ./entries { SharedEntry, in_causal_order }
import ./figures { Figures }
import ./knowledge { EntryId, Knowledge }

pub type Ledger {
  pub readonly entries: List<SharedEntry>,  // in the order that they were accepted
  pub readonly known: Knowledge,
  pub readonly figures: Figures,
}
  claim every id: EntryId {
    @known.has(id) == any entry in @entries { entry.id() == id }
  }
  claim every entry in @entries { @known.includes(entry.seen) }
  claim in_causal_order(@entries)
  claim @figures.reflects(@entries)

pub fn Ledger.new() -> Ledger {
  claim result.entries.is_empty()

  Ledger { entries: [], known: Knowledge(), figures: Figures() }
}

// An entry is ready if it's the next from its office, and all that it had seen is here already.
pub fn Ledger.is_ready_for(self, entry: SharedEntry) -> Bool {
  entry.id() == @known.next_id(entry.office) and @known.includes(entry.seen)
}

// Returns false, and changes nothing, if the entry is a repeat or has come too early.
pub fn Ledger.accept(edit self, entry: SharedEntry) -> Bool {
  claim result == (old self).is_ready_for(entry)
  claim if result { @entries == old @entries + [entry] } else { identical(self, old self) }
  claim @known.includes(old @known)

  if not @is_ready_for(entry) { return false }
  @figures.apply(entry, proof_only(@entries))
  @known.add_next(entry.office)
  @entries.push(entry)
  true
}

// Returns the entries that `known` lacks, in an order in which they can be accepted. It searches
// from the end, since a peer usually lacks only the latest few.
pub fn Ledger.unknown_to(self, known: Knowledge) -> List<SharedEntry> {
  tested claim result == @entries.filter(entry => not known.has(entry.id()))

  wanted = @known.lead_over(known)
  var found = List<SharedEntry>()
  for entry in reverse @entries {
    if found.size == wanted { break }
    if not known.has(entry.id()) { found.push(entry) }
  }

  found.reversed()
}

// Works out the figures again from only the entries that `known` has.
pub fn Ledger.as_of(self, known: Knowledge) -> Figures {
  claim result.reflects(@entries.filter(entry => known.has(entry.id())))

  Figures.of(@entries.filter(entry => known.has(entry.id())))
}

pub proof fn Ledger.knows_what_it_holds(self, id: EntryId) {
  claim @known.has(id) == any entry in @entries { entry.id() == id }
}
