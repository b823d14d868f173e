// The new reasons that follow from a set of entries. They're kept apart from the figures.
import ./entries { Reason, SharedEntry }
import ./knowledge { EntryId }

pub type Wordings { reasons: Map<EntryId, Reason> }

pub fn Wordings.new() -> Wordings { Wordings { reasons: Map() } }

pub fn Wordings.of(entries: [SharedEntry]) -> Wordings {
  var wordings = Wordings()
  for entry in entries { wordings.apply(entry) }

  wordings
}

// Returns none if the revision hasn't been reworded, and an empty reason if its own was removed.
pub fn Wordings.latest(self, revision: EntryId) -> Reason? { @reasons.get(revision) }

// An office's entries come in the order that it wrote them, so the last to come is the latest.
pub fn Wordings.apply(edit self, entry: SharedEntry) {
  :rewording(rewording) = entry.body else return
  @reasons[EntryId { office: entry.office, number: rewording.number }] = rewording.reason
}
