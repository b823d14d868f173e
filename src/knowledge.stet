// What an office has seen, as a version vector.

// An office's position in the list of offices, which all of them share.
pub type Office = Size

// Each office numbers its own entries from 1, with no gaps.
pub data EntryId { office: Office, number: Int } where number >= 1

// An office takes in each author's entries in order, so one count for each author says exactly
// which entries it knows.
pub type Knowledge { counts: List<Size> = [] }

pub fn Knowledge.new() -> Knowledge {
  claim every office: Office { result.count(office) == 0 }
  claim every other: Knowledge { result.exact_lead_over(other) == 0 }

  Knowledge {}
}

// Returns how many of an office's entries are known. The list ends at the last office heard from.
pub fn Knowledge.count(self, office: Office) -> Size {
  if office < @counts.size { @counts[office] } else { 0 }
}

pub fn Knowledge.has(self, id: EntryId) -> Bool { id.number <= @count(id.office) }

pub fn Knowledge.includes(self, other: Knowledge) -> Bool {
  claim result == every office: Office { other.count(office) <= @count(office) }

  for office, count in other.counts {
    if count > @count(office) { return false }
  }

  true
}

pub fn Knowledge.is_same_as(self, other: Knowledge) -> Bool {
  @includes(other) and other.includes(self)
}

// Returns how many entries are known here and not to `other`.
pub fn Knowledge.lead_over(self, other: Knowledge) -> Int {
  claim result == @exact_lead_over(other)

  var lead = 0
  for office, count in @counts { lead += max(count - other.count(office), 0) }

  lead
}

pub spec fn Knowledge.exact_lead_over(self, other: Knowledge) -> Int {
  range_list(0, @counts.size).sum(office => @lead_at(office, other))
}

spec fn Knowledge.lead_at(self, office: Int, other: Knowledge) -> Int {
  some(valid) = Office.of(office) else return 0
  max(@count(valid) - other.count(valid), 0)
}

// Returns the id of the first of an office's entries that isn't known.
pub fn Knowledge.next_id(self, office: Office) -> EntryId {
  EntryId { office, number: @count(office) + 1 }
}

pub fn Knowledge.add_next(edit self, office: Office) {
  claim @count(office) == (old self).count(office) + 1
  claim every other: Office { other == office or @count(other) == (old self).count(other) }
  claim every other: Knowledge {
    @exact_lead_over(other)
      == (old self).exact_lead_over(other)
        + if other.count(office) < @count(office) { 1 } else { 0 }
  } by {
    lead_grows(old self, self, office, other, @counts.size)
  }

  if office >= @counts.size { @counts.grow_to(office + 1, 0) }
  @counts[office] += 1
}

// One more entry adds one to the lead over anyone who lacks it, among the offices before `stop`.
proof fn lead_grows(
  before: Knowledge,
  after: Knowledge,
  office: Office,
  other: Knowledge,
  stop: Size,
) {
  require after.count(office) == before.count(office) + 1
  require every each: Office { each == office or after.count(each) == before.count(each) }
  decreases stop
  claim range_list(0, stop).sum(each => after.lead_at(each, other))
    == range_list(0, min(stop, before.counts.size)).sum(each => before.lead_at(each, other))
      + if office < stop and other.count(office) < after.count(office) { 1 } else { 0 }

  if stop > 0 { lead_grows(before, after, office, other, stop - 1) }
}

test "knowledge has the entries that were added, and no others" {
  var known = Knowledge()
  known.add_next(2)
  expect known.has(EntryId { office: 2, number: 1 })
  expect not known.has(known.next_id(each(0..4)))
}

test "neither of two concurrent histories includes the other" {
  var north = Knowledge(), south = Knowledge()
  north.add_next(0)
  expect north.includes(south) and not south.includes(north)
  south.add_next(1)
  expect not north.includes(south) and not south.includes(north)
}
