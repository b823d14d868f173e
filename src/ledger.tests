import ./entries { Rewording }
import ./figures { Bounds }
import ./helpers { gas, merge, revision_of, write }

fn Ledger.disputed_days(self) -> List<Int> {
  days = List.filled_by(10, day => day)
  days.filter(day => @figures.bounds(gas(:factor), day) is some(bounds) and bounds.is_disputed())
}

test "concurrent revisions conflict only on shared days where their values differ" {
  var north = Ledger(), south = Ledger()
  write(edit north, 0, revision_of(gas(:factor), 1, 6, 20))
  write(edit south, 1, revision_of(gas(:factor), 3, 4, 20))
  write(edit south, 1, revision_of(gas(:factor), 5, 8, 30))
  write(edit south, 1, revision_of(gas(:use), 0, 9, 40))
  merge(edit north, south)
  expect north.disputed_days() == [5, 6]
  expect north.figures.bounds(gas(:factor), 5) == Bounds { low: 20, high: 30 }

  write(edit north, 0, revision_of(gas(:factor), 6, 6, 25))
  expect north.disputed_days() == [5]
}

test "replacing one of two revisions that agreed starts a dispute with the other" {
  var north = Ledger(), south = Ledger()
  write(edit north, 0, revision_of(gas(:factor), 1, 3, 20))
  write(edit south, 1, revision_of(gas(:factor), 1, 3, 20))
  write(edit south, 1, revision_of(gas(:factor), 2, 2, 30))
  merge(edit north, south)
  expect north.disputed_days() == [2]
}

test "an entry is refused if it's a repeat, or comes before one that it had seen" {
  var north = Ledger(), south = Ledger(), west = Ledger()
  first = write(edit north, 0, revision_of(gas(:factor), 1, 3, 20))
  merge(edit south, north)
  second = write(edit south, 1, revision_of(gas(:factor), 1, 3, 30))
  expect not west.accept(second)
  expect west.accept(first) and west.accept(second)
  expect not west.accept(each(first, second))
}

test "earlier figures come back from the knowledge of that time" {
  var north = Ledger()
  write(edit north, 0, revision_of(gas(:factor), 1, 3, 20))
  then = north.known
  write(edit north, 0, revision_of(gas(:factor), 1, 3, 30))
  expect north.as_of(then).bounds(gas(:factor), 2) == Bounds { low: 20, high: 20 }
}

test "the latest known wording counts, and only for the office's own revision" {
  var north = Ledger(), south = Ledger()
  ours = write(edit north, 0, revision_of(gas(:factor), 1, 3, 20, "estimate")).id()
  theirs = write(edit south, 1, revision_of(gas(:factor), 1, 3, 30, "notice")).id()
  first = write(edit north, 0, :rewording(Rewording { number: 1, reason: "invoice" }))
  second = write(edit north, 0, :rewording(Rewording { number: 1, reason: "" }))
  expect south.reason(ours, south.known) is none

  merge(edit south, north)
  expect south.reason(ours, south.known) == "" and south.reason(theirs, south.known) == "notice"
  expect south.reason(ours, second.seen) == "invoice"
  expect south.reason(ours, first.seen) == "estimate"
  expect south.reason(ours, Knowledge()) is none
}

test "a rewording neither settles a dispute nor brings back days that were replaced" {
  var north = Ledger(), south = Ledger()
  write(edit north, 0, revision_of(gas(:factor), 1, 6, 20))
  write(edit south, 1, revision_of(gas(:factor), 5, 8, 30))
  merge(edit north, south)
  merge(edit south, north)
  write(edit south, 1, revision_of(gas(:factor), 1, 2, 40))
  write(edit north, 0, :rewording(Rewording { number: 1, reason: "invoice" }))
  merge(edit north, south)
  expect north.disputed_days() == [5, 6]
  expect north.figures.bounds(gas(:factor), 1) == Bounds { low: 40, high: 40 }
}
