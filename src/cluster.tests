import big
import ./entries { Report }
import ./helpers { gas, write }
import ./network { Faults }
import ./reports { draft }
import ./totals { Totals }

// Returns a cluster of one office, whose disk has been tampered with: its report Q1 has a total
// that none of its entries gives.
pub fn cluster_with_forged_report() -> Cluster {
  var ledger = Ledger(), cluster = Cluster(1, 1)
  honest = draft(ledger, "Q1", Span { first: 0, last: 0 })
  write(edit ledger, 0, :report(Report {
    ..honest,
    totals: Totals { ..honest.totals, high: big.Integer.from_int(5) },
  }))

  cluster.machines[0] = :up(Node.start(0, ledger.entries))
  cluster.confirmed = ledger.entries
  cluster
}

fn Cluster.set_factor(edit self, office: Office) {
  _ = @revise(office, Revision { series: gas(:factor), span: Span { first: 1, last: 9 }, value: 5 })
}

fn Cluster.entry_counts(self) -> List<Size> {
  List.filled_by(@machines.size, office => @ledger(office).entries.size)
}

test "each side of a split settles by itself, and the sides merge when it heals" (seed: Int) {
  var cluster = Cluster(4, seed)
  cluster.set_faults(Faults { loss: 60, repeat: 20, delay: 8 })
  cluster.split([[0, 1]])
  for office in [0, 0, 3] { cluster.set_factor(office) }
  _ = cluster.settle()
  expect cluster.entry_counts() == [2, 2, 1, 1]

  cluster.heal()
  _ = cluster.settle()
  expect cluster.entry_counts() == [3, 3, 3, 3]
}

test "an entry is passed on by others while its author is down" {
  var cluster = Cluster(3, 1)
  cluster.split([[2]])
  cluster.set_factor(0)
  _ = cluster.settle()
  expect cluster.crash(0) == 0
  expect cluster.set_factor(0) fails OfficeDown { office: 0 }

  cluster.heal()
  _ = cluster.settle()
  expect cluster.ledger(2).entries == cluster.confirmed
}

test "a crash loses some received entries, and they come back" {
  var losses = Set<Size>()
  for seed in 0..30 {
    var cluster = Cluster(2, seed)
    for _ in 0..2 { cluster.set_factor(0) }
    _ = cluster.settle()
    losses.add(cluster.crash(1))
    cluster.restart(1)
    _ = cluster.settle()
    expect cluster.entry_counts() == [2, 2]
  }

  expect losses == Set.of([0, 1, 2])
}

test "a single office has nobody to talk to" {
  var cluster = Cluster(1, 1)
  cluster.set_factor(0)
  cluster.tick()
  expect cluster.settle() == 0 and cluster.network.traffic.sent == 0
  expect cluster.restart(0) fails OfficeUp { office: 0 }
}

test "an office syncs what it has received every 20 ticks" {
  var cluster = Cluster(2, 1), synced_at = List<Size>()
  for _ in 0..45 {
    cluster.set_factor(0)
    cluster.tick()
    if cluster.machines[1] is :up(node) and node.unsynced_count() == 0 {
      synced_at.push(cluster.network.now)
    }
  }

  expect synced_at == [20, 40]
}

test "offices that reword at the same time end with each other's latest wordings" (seed: Int) {
  var cluster = Cluster(3, seed)
  cluster.set_faults(Faults { loss: 40, repeat: 40, delay: 8 })
  for office in 0..3 { cluster.set_factor(office) }
  for draft in ["first", "second", "last"] {
    for office in 0..3 {
      expect cluster.reword(office, EntryId { office, number: 1 }, "{draft} {office}") succeeds
    }
  }

  _ = cluster.settle()
  ledger = cluster.ledger(each(0..3))
  for office in 0..3 {
    expect ledger.reason(EntryId { office, number: 1 }, ledger.known) == "last {office}"
  }
}
