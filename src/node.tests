import ./helpers { gas }

const first_days = Span { first: 1, last: 10 }

fn Node.set_factor(edit self, value: Size) -> ignorable SharedEntry {
  @revise(Revision { series: gas(:factor), span: first_days, value })
}

fn Node.catch_up(edit self, edit peer: Node) {
  if peer.receive(@summary()) is some(reply) { expect @receive(reply) is none }
}

test "a summary is answered with just the entries that its sender lacks" {
  var north = Node.start(0, []), south = Node.start(1, [])
  north.set_factor(1)
  south.catch_up(edit north)
  second = north.set_factor(2)
  south.set_factor(3)
  expect north.receive(south.summary()) == :entries([second])
  south.catch_up(edit north)
  expect north.receive(south.summary()) is none
}

test "an entry that comes too early is dropped, and arrives again with the one before it" {
  var north = Node.start(0, []), south = Node.start(1, [])
  first = north.set_factor(1)
  second = north.set_factor(2)
  _ = south.receive(:entries([second]))
  expect south.ledger.entries.is_empty()
  south.catch_up(edit north)
  expect south.ledger.entries == [first, second]
}

test "a crash can lose only what arrived after the office last wrote or synced" {
  var north = Node.start(0, []), south = Node.start(1, [])
  first = north.set_factor(1)
  south.catch_up(edit north)
  own = south.set_factor(2)
  north.set_factor(3)
  south.catch_up(edit north)
  expect south.unsynced_count() == 1

  south = Node.start(1, south.crash(1))
  expect south.ledger.entries == [first, own]
  expect south.set_factor(4).id().number == 2
  south.catch_up(edit north)
  south.sync()
  expect south.ledger.entries.size == 4 and south.unsynced_count() == 0
}

test "an office can't use a report's name twice, but another office can" {
  var north = Node.start(0, []), south = Node.start(1, [])
  _ = north.issue("Q1", first_days)
  expect north.issue("Q1", first_days) fails NameInUse { office: 0, name: "Q1" }
  south.catch_up(edit north)
  expect south.issue("Q1", first_days).office == 1
}

test "an office rewords only its own revisions, before or after a restart" {
  var north = Node.start(0, []), south = Node.start(1, [])
  theirs = south.set_factor(1)
  north.catch_up(edit south)
  replaced = north.set_factor(2)
  north.set_factor(3)
  report = north.issue("Q1", first_days)
  rewording = north.reword(replaced.id(), "invoice")
  if each(false, true) { north = Node.start(0, north.crash(north.unsynced_count())) }

  unused = north.ledger.known.next_id(0)
  for id in [theirs.id(), report.id(), rewording.id(), unused] {
    expect north.reword(id, "guess") fails NotOwnRevision { .. }
  }

  expect north.ledger.reason(replaced.id(), north.ledger.known) == "invoice"
  expect north.reword(replaced.id(), "invoice").id() == unused
}
