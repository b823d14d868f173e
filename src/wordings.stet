// The new reasons that follow from a set of entries. They're kept apart from the figures.
import ./entries { Reason, SharedEntry, in_causal_order }
import ./knowledge { EntryId }

// The rule for wordings: the rewording with the highest number counts, in any order of the entries.
spec fn is_latest(entries: [SharedEntry], revision: EntryId, reason: Text) -> Bool {
  any entry in entries {
    entry.rewords_as(revision, reason) and every other in entries {
      not other.rewords(revision) or other.id().number <= entry.id().number
    }
  }
}

pub type Wordings { reasons: Map<EntryId, Reason> }

pub spec fn Wordings.reflects(self, entries: [SharedEntry]) -> Bool {
  every revision: EntryId {
    match @latest(revision) {
      some(reason) => is_latest(entries, revision, reason)
      none => every entry in entries { not entry.rewords(revision) }
    }
  }
}

pub fn Wordings.new() -> Wordings {
  claim result.reflects([])

  Wordings { reasons: Map() }
}

pub fn Wordings.of(entries: [SharedEntry]) -> Wordings {
  proved require in_causal_order(entries)
  claim result.reflects(entries)

  var wordings = Wordings()
  for at, entry in entries { wordings.apply(entry, proof_only(entries[..at])) }

  wordings
}

// Returns none if the revision hasn't been reworded, and an empty reason if its own was removed.
pub fn Wordings.latest(self, revision: EntryId) -> Reason? { @reasons.get(revision) }

// An office's entries come in the order that it wrote them, so the last to come is the latest.
pub fn Wordings.apply(edit self, entry: SharedEntry, earlier: ProofOnly<List<SharedEntry>>) {
  proved require @reflects(earlier), every other in earlier { not other.seen.has(entry.id()) }
  claim @reflects(earlier + [entry])

  :rewording(rewording) = entry.body else return
  @reasons[EntryId { office: entry.office, number: rewording.number }] = rewording.reason
}
