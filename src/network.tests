fn packet(from: Office, to: Office) -> Packet { Packet { from, to, message: :entries([]) } }

// Returns the senders of the packets that arrive in some ticks.
fn Network.senders(edit self, ticks: Size) -> List<Office> {
  var senders = List<Office>()
  for _ in 0..ticks { senders.append(@advance().map(arrived => arrived.from)) }
  senders
}

test "a faulty network loses, repeats and reorders, and counts what it did" {
  var network = Network(200, random.new(1))
  network.faults = Faults { loss: 30, repeat: 30, delay: 5 }
  for from in 0..200 { network.send(packet(from, 0)) }
  senders = network.senders(5)
  expect not senders.is_sorted()
  expect 40 <= network.traffic.lost <= 80 and 20 <= network.traffic.repeated <= 60
  expect Set.of(senders).size == 200 - network.traffic.lost
  expect senders.size == 200 - network.traffic.lost + network.traffic.repeated
}

test "a split stops packets between its sides, even those on their way, until it heals" {
  var network = Network(4, random.new(1))
  network.send(packet(0, 3))
  network.split([[0, 1]])
  for from in 1..3 { network.send(packet(from, 3)) }
  expect network.senders(1) == [2] and network.traffic.blocked == 2

  network.heal()
  network.send(packet(0, 3))
  expect network.senders(1) == [0]
}

test "a split replaces the one before it, and cuts its groups off from each other" {
  var network = Network(5, random.new(1))
  network.split([[3]])
  network.split([[0], [1, 2]])
  for (from, to) in [(0, 1), (1, 2), (2, 3), (3, 4), (4, 0)] { network.send(packet(from, to)) }
  expect network.senders(1) == [1, 3]
}
