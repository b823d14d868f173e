// Runs several nodes on the simulated network. The same seed and the same calls give the same run.
import random
import ./calendar { Span }
import ./entries { Revision, SharedEntry, is_history }
import ./knowledge { Knowledge, Office }
import ./ledger { Ledger }
import ./network { Network, Packet }
import ./node { Node }

const ticks_between_syncs = 20

pub type Machine = up(Node) | down(disk: List<SharedEntry>)

// The machine runs this office's node, or has a disk that the node can start from.
spec fn Machine.belongs_to(self, office: Int) -> Bool {
  match self {
    :up(node) => node.office == office
    :down(disk) => is_history(disk)
  }
}

pub data OfficeDown { office: Office }
pub data OfficeUp { office: Office }

pub type Cluster {
  pub readonly machines: List<Machine>,
  pub network: Network,

  // Every entry that an office has confirmed. Only an audit reads this, and no node can.
  pub readonly confirmed: List<SharedEntry> = [],
  rng: random.Rng,
}
  claim every office, machine in @machines { machine.belongs_to(office) }

pub fn Cluster.new(office_count: Size, seed: Int) -> Cluster {
  Cluster {
    machines: List.filled_by(office_count, office => Machine.up(Node.start(office, []))),
    network: Network(office_count, random.stream(seed, 0)),
    rng: random.stream(seed, 1),
  }
}

pub fn Cluster.ledger(self, office: Office) -> read Ledger {
  :up(node) = @machines[office] else fail OfficeDown { office }
  node.ledger
}

pub fn Cluster.revise(edit self, office: Office, take revision: Revision) -> SharedEntry {
  @write(office, node => node.revise(revision))
}

pub fn Cluster.issue(edit self, office: Office, name: Str, period: Span) -> SharedEntry {
  @write(office, node => node.issue(name, period))
}

// A new entry is sent to every other office at once. Summaries repair whatever that misses.
fn Cluster.write<E>(
  edit self,
  office: Office,
  action: fn(edit Node) -> SharedEntry fails E,
) -> SharedEntry {
  :up(node) = edit @machines[office] else fail OfficeDown { office }
  entry = action(edit node)
  @confirmed.push(entry)
  for to in 0..@machines.size {
    if to != office {
      @network.send(Packet { from: office, to, message: :entries([entry]) })
    }
  }

  entry
}

// Loses the office's memory and any amount of what it hadn't synced. Returns how many entries went.
pub fn Cluster.crash(edit self, office: Office) -> Size {
  :up(node) = @machines[office] else fail OfficeDown { office }
  lost = @rng.below(node.unsynced_count() + 1)
  @machines[office] = :down(node.crash(lost))
  lost
}

pub fn Cluster.restart(edit self, office: Office) {
  :down(disk) = @machines[office] else fail OfficeUp { office }
  @machines[office] = :up(Node.start(office, disk))
}

// Delivers the packets that are due, and then has each office send its summary to one other.
pub fn Cluster.tick(edit self) {
  for packet in @network.advance() {
    :up(node) = edit @machines[packet.to] else continue
    reply = node.receive(packet.message) else continue
    @network.send(Packet { from: packet.to, to: packet.from, message: reply })
  }

  count = @machines.size
  for office in 0..count {
    :up(node) = edit @machines[office] else continue
    if @network.now % ticks_between_syncs == 0 { node.sync() }
    if count == 1 { continue }
    to = (office + 1 + @rng.below(count - 1)) % count
    @network.send(Packet { from: office, to, message: node.summary() })
  }
}

// Returns true if offices that are up and can reach each other all know the same entries.
pub fn Cluster.is_settled(self) -> Bool {
  var known_by_side = Map<Size, Knowledge>()
  for office, machine in @machines {
    :up(node) = machine else continue
    known = known_by_side.get_or_insert(@network.side_of(office), node.ledger.known)
    if not known.is_same_as(node.ledger.known) { return false }
  }

  true
}

// Returns how many ticks it took.
pub fn Cluster.settle(edit self) -> Size {
  start = @network.now
  while not @is_settled() { @tick() }
  @network.now - start
}
