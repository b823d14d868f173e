// Finds a revision's reason, as an office or a report knew it. Each reason stays in the entry that
// carries it, and this is an index of those entries.
import ./entries { Reason, SharedEntry }
import ./knowledge { EntryId, Knowledge, Office }

// The rule for reasons: a revision has its own until it's reworded, and then that of the rewording
// with the highest number. The order of the entries plays no part.
pub spec fn is_reason(entries: [SharedEntry], revision: EntryId, reason: Reason?) -> Bool {
  if any entry in entries { entry.rewords(revision) } {
    return reason is some(text) and is_latest(entries, revision, text)
  }

  match reason {
    some(text) => any entry in entries {
      entry.id() == revision and entry.body is :revision(written) and written.reason == text
    }
    none => every entry in entries { entry.id() != revision or entry.body is not :revision(_) }
  }
}

spec fn is_latest(entries: [SharedEntry], revision: EntryId, reason: Text) -> Bool {
  any entry in entries {
    entry.rewords_as(revision, reason) and every other in entries {
      not other.rewords(revision) or other.id().number <= entry.id().number
    }
  }
}

// Each list is in the order of its entries' numbers.
pub type Reasons {
  by_office: List<List<SharedEntry>>,
  rewordings: Map<EntryId, List<SharedEntry>>,  // by the revision that they reword
}

pub spec fn Reasons.reflects(self, entries: [SharedEntry]) -> Bool {
  (every id: EntryId {
    match @entry(id) {
      some(entry) => entries.has(entry) and entry.id() == id
      none => every entry in entries { entry.id() != id }
    }
  }) and every revision: EntryId { are_rewordings(@rewordings_of(revision), entries, revision) }
}

spec fn are_rewordings(found: [SharedEntry], entries: [SharedEntry], revision: EntryId) -> Bool {
  (every entry in found { entries.has(entry) and entry.rewords(revision) })
    and (every entry in entries { not entry.rewords(revision) or found.has(entry) })
    and every j in 0..found.size, i in 0..j { found[i].id().number < found[j].id().number }
}

pub fn Reasons.new() -> Reasons {
  claim result.reflects([])

  Reasons { by_office: [], rewordings: Map() }
}

fn Reasons.written_by(self, office: Office) -> [SharedEntry] { @by_office.get(office) else [] }

fn Reasons.entry(self, id: EntryId) -> read SharedEntry? {
  @written_by(id.office).get(id.number - 1)
}

fn Reasons.rewordings_of(self, revision: EntryId) -> [SharedEntry] {
  @rewordings.get(revision) else []
}

pub fn Reasons.has_revision(self, id: EntryId) -> Bool {
  @entry(id) is some(entry) and entry.body is :revision(_)
}

// Goes by only the entries that `known` has. A reason that was left out or removed is empty.
pub fn Reasons.get(self, revision: EntryId, known: Knowledge) -> Reason? {
  rewordings = @rewordings_of(revision)
  known_count = rewordings.partition_point(entry => known.has(entry.id()))
  if known_count > 0 and rewordings[known_count - 1].body is :rewording(latest) {
    return latest.reason
  }

  if not known.has(revision) { return none }
  :revision(written) = (try @entry(revision)).body else return none
  written.reason
}

// Takes in an entry that's the next from its office, after the `earlier` ones.
pub fn Reasons.apply(edit self, entry: SharedEntry, earlier: ProofOnly<List<SharedEntry>>) {
  proved require @reflects(earlier)
  proved require every other in earlier {
    other.office != entry.office or entry.seen.has(other.id())
  }

  proved require every id: EntryId {
    not entry.seen.has(id) or any other in earlier { other.id() == id }
  }

  claim @reflects(earlier + [entry])

  // Its office's list has just the entries before it, so pushing it puts it at its number.
  prove @entry(entry.id()) is none
  prove @entry(EntryId { office: entry.office, number: @written_by(entry.office).size + 1 }) is none
  prove @written_by(entry.office).size == entry.seen.count(entry.office)

  if entry.office >= @by_office.size { @by_office.grow_to(entry.office + 1, []) }
  @by_office[entry.office].push(entry)
  if entry.body is :rewording(rewording) {
    revision = EntryId { office: entry.office, number: rewording.number }
    prove every other in @rewordings_of(revision) { other.id().number < entry.id().number }
    @rewordings.get_or_insert(revision, []).push(entry)
  }
}
