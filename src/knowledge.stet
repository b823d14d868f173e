// What an office has seen, as a version vector.

// An office's position in the list of offices, which all of them share.
pub type Office = Size

// Each office numbers its own entries from 1, with no gaps.
pub data EntryId { office: Office, number: Int } where number >= 1

// An office takes in each author's entries in order, so one count for each author says exactly
// which entries it knows.
pub type Knowledge { counts: List<Size> = [] }

pub fn Knowledge.new() -> Knowledge {
  claim every office: Office { result.count(office) == 0 }

  Knowledge {}
}

// Returns how many of an office's entries are known. The list ends at the last office heard from.
pub fn Knowledge.count(self, office: Office) -> Size {
  if office < @counts.size { @counts[office] } else { 0 }
}

pub fn Knowledge.has(self, id: EntryId) -> Bool { id.number <= @count(id.office) }

pub fn Knowledge.includes(self, other: Knowledge) -> Bool {
  claim result == every office: Office { other.count(office) <= @count(office) }

  for office, count in other.counts {
    if count > @count(office) { return false }
  }

  true
}

pub fn Knowledge.is_same_as(self, other: Knowledge) -> Bool {
  @includes(other) and other.includes(self)
}

// Returns how many entries are known here and not to `other`.
pub fn Knowledge.lead_over(self, other: Knowledge) -> Int {
  var lead = 0
  for office, count in @counts { lead += max(count - other.count(office), 0) }
  lead
}

// Returns the id of the first of an office's entries that isn't known.
pub fn Knowledge.next_id(self, office: Office) -> EntryId {
  EntryId { office, number: @count(office) + 1 }
}

pub fn Knowledge.add_next(edit self, office: Office) {
  claim @count(office) == (old self).count(office) + 1
  claim every other: Office { other == office or @count(other) == (old self).count(other) }

  if office >= @counts.size { @counts.grow_to(office + 1, 0) }
  @counts[office] += 1
}

test "knowledge has the entries that were added, and no others" {
  var known = Knowledge()
  known.add_next(2)
  expect known.has(EntryId { office: 2, number: 1 })
  expect not known.has(known.next_id(each(0..4)))
}

test "neither of two concurrent histories includes the other" {
  var north = Knowledge(), south = Knowledge()
  north.add_next(0)
  expect north.includes(south) and not south.includes(north)
  south.add_next(1)
  expect not north.includes(south) and not south.includes(north)
}
