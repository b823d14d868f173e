// Runs several nodes on the simulated network. The same seed and the same calls give the same run.
part cluster_proofs

import random
import ./agreement { agree, match_up, order_is_ignored, same_reasons }
import ./calendar { Span }
import ./entries {
  Reason, ReportName, Revision, SharedEntry, is_history, keeps_named_period, replaces_only_held,
  rest_builds_on,
}
import ./knowledge { EntryId, Knowledge, Office }
import ./ledger { Ledger }
import ./listing { Percent, list_reports, same_lists }
import ./network { Faults, Network, Packet }
import ./node { Node }
import ./note { Note, note_of, same_notes, supports_note }
import ./reports { Issued, find_report, follows_from, holds, rerun_is_exact, supports }
import ./totals { totals_of }

const ticks_between_syncs = 20

pub type Machine = up(Node) | down(disk: List<SharedEntry>)

// The machine runs this office's node, or has a disk that the node can start from.
spec fn Machine.belongs_to(self, office: Int) -> Bool {
  match self {
    :up(node) => node.office == office
    :down(disk) => is_history(disk)
  }
}

pub fn Machine.entries(self) -> [SharedEntry] {
  match self {
    :up(node) => node.ledger.entries
    :down(disk) => disk
  }
}

// The entries that are sure to survive a crash.
spec fn Machine.durable(self) -> [SharedEntry] {
  match self {
    :up(node) => node.durable()
    :down(disk) => disk
  }
}

// No crash makes an office forget what it held at its last request. That takes two things, and the
// first is that the request syncs it: all that it held before, and all that it holds, is durable.
pub spec fn Machine.is_synced_since(self, before: Machine) -> Bool {
  before.entries().is_prefix_of(@durable()) and @durable() == @entries()
}

// The second is that, whatever happens next, each machine keeps all that was durable there.
pub spec fn keep_what_was_durable(before: [Machine], after: [Machine]) -> Bool {
  after.size == before.size and every office in 0..before.size {
    before[office].durable().is_prefix_of(after[office].durable())
  }
}

pub data OfficeDown { office: Office }
pub data OfficeUp { office: Office }

pub type Cluster {
  pub readonly machines: List<Machine>,
  pub readonly network: Network,

  // Every entry that an office has confirmed. Only claims and the audit read this, and no node can.
  pub readonly confirmed: List<SharedEntry> = [],
  rng: random.Rng,
}
  claim every office, machine in @machines { machine.belongs_to(office) }

  // No id is ever confirmed twice, and only confirmed entries are on a disk or on their way to one.
  claim is_history(@confirmed)
  claim every machine in @machines, entry in machine.entries() { @confirmed.has(entry) }
  claim @network.carries_only(@confirmed)

  // What an office has confirmed stays on its disk, through every crash.
  claim every entry in @confirmed {
    entry.office < @machines.size and @machines[entry.office].entries().has(entry)
  }

  // An issuer and a name stand for one report.
  claim every one in @confirmed, other in @confirmed {
    if one.body is :report(report) and other.issues(one.office, report.name) { one == other }
  }

  claim every entry in @confirmed { is_honest(entry, @confirmed) }
  claim every entry in @confirmed { replaces_only_held(entry, @confirmed) }
  claim every entry in @confirmed { keeps_named_period(entry, @confirmed) }

  // Nothing that has been confirmed is ever changed or taken back.
  claim every method { (old @confirmed).is_prefix_of(@confirmed) }

  // Nor does an office ever lose an entry once it's durable there, whoever wrote it.
  claim every method { keep_what_was_durable(old @machines, @machines) }

// If the entry is a report, it follows from a ledger that knew just what the entry records.
spec fn is_honest(entry: SharedEntry, confirmed: [SharedEntry]) -> Bool {
  :report(report) = entry.body else return true
  any issuer: Ledger {
    issuer.known == entry.seen
      and follows_from(report, issuer.figures)
      and every held in issuer.entries { confirmed.has(held) }
  }
}

pub fn Cluster.new(office_count: Size, seed: Int) -> Cluster {
  Cluster {
    machines: List.filled_by(office_count, office => Machine.up(Node.start(office, []))),
    network: Network(office_count, random.stream(seed, 0)),
    rng: random.stream(seed, 1),
  }
}

pub fn Cluster.ledger(self, office: Office) -> read Ledger {
  :up(node) = @machines[office] else fail OfficeDown { office }
  node.ledger
}

// Returns a report that has reached an office, which can then always rerun it exactly.
pub fn Cluster.report(self, office: Office, issuer: Office, name: Str) -> Issued? {
  claim succeeds == (@machines[office] is :up(_))
  claim if succeeds { result == find_report(@ledger(office), issuer, name) }
  claim if succeeds and result is some(issued) { supports(@ledger(office), issued) }

  ledger = @ledger(office)
  issued = try find_report(ledger, issuer, name)
  prove every entry in ledger.entries {
    if issued.comes_from(entry) { supports(ledger, issued) }
  } by {
    honest_report_is_supported(@confirmed, ledger, entry, issued)
  }

  issued
}

// Returns the note of a report that has reached an office, if it's a restatement.
pub fn Cluster.note(self, office: Office, issued: Issued) -> Note? {
  proved require office < @machines.size,
    @machines[office] is :up(node) and holds(node.ledger, issued)
  claim succeeds and result == note_of(@ledger(office), issued)
  claim if succeeds and result is some(note) { note.adds_up() }

  ledger = @ledger(office)
  prove every entry in ledger.entries {
    if issued.comes_from(entry) { supports_note(ledger, issued) }
  } by {
    @note_is_supported(ledger, entry, issued)
  }

  note_of(ledger, issued)
}

pub fn Cluster.set_faults(edit self, faults: Faults) { @network.faults = faults }

pub fn Cluster.split(edit self, groups: [List<Office>]) { @network.split(groups) }

pub fn Cluster.heal(edit self) { @network.heal() }

pub fn Cluster.revise(edit self, office: Office, take revision: Revision) -> SharedEntry {
  // An office that's up never refuses, and the entry records exactly what that office knew.
  claim match (old @machines)[office] {
    :up(node) => succeeds and result.office == office and result.seen == node.ledger.known
    :down(_) => fails
  }

  claim if succeeds {
    @confirmed == old @confirmed + [result]
      and result.body is :revision(written)
      and written == old revision
  }

  @write(office, (edit node) => node.revise(revision))
}

pub fn Cluster.reword(edit self, office: Office, revision: EntryId, reason: Reason) -> SharedEntry {
  claim succeeds
    == ((old @machines)[office] is :up(_) and any entry in old @confirmed {
      entry.office == office and entry.id() == revision and entry.body is :revision(_)
    })

  claim if succeeds {
    @confirmed == old @confirmed + [result]
      and result.rewords_as(revision, reason)
      and (old @machines)[office] is :up(node)
      and result.seen == node.ledger.known
  } else {
    @confirmed == old @confirmed
  }

  @write(office, (edit node) => node.reword(revision, reason))
}

pub fn Cluster.issue(edit self, office: Office, name: Str, period: Span) -> SharedEntry {
  claim match (old @machines)[office] {
    :up(node) => if any entry in node.ledger.entries { entry.issues(office, name) } {
      fails
    } else {
      succeeds and result.seen == node.ledger.known
    }
    :down(_) => fails
  }

  claim if succeeds {
    @confirmed == old @confirmed + [result]
      and result.issues(office, name)
      and result.body is :report(report)
      and report.period == period
  }

  @write(office, (edit node) => node.issue(name, period))
}

pub fn Cluster.restate(edit self, office: Office, title: ReportName, name: Str) -> SharedEntry {
  claim match (old @machines)[office] {
    :up(node) => if node.can_restate(title, name) {
      succeeds and result.seen == node.ledger.known
    } else {
      fails
    }
    :down(_) => fails
  }

  claim if succeeds {
    @confirmed == old @confirmed + [result]
      and result.issues(office, name)
      and result.replaces(title)
  }

  @write(office, (edit node) => node.restate(title, name))
}

// Has an office's node write an entry, which is then confirmed and sent out.
inline fn Cluster.write<E>(
  edit self,
  office: Office,
  write_entry: fn(edit Node) -> SharedEntry fails E,
) -> SharedEntry {
  // Writing syncs its own office and touches no other. A refusal changes no office at all.
  claim every at, machine in old @machines {
    if at == office and succeeds {
      @machines[at].is_synced_since(machine)
    } else {
      identical(@machines[at], machine)
    }
  }

  :up(node) = edit @machines[office] else fail OfficeDown { office }
  spec before = node
  entry = write_entry(edit node)
  proof extends_history(@confirmed, before, entry)
  proof stays_honest(@confirmed, before.ledger, entry)
  @confirmed.push(entry)
  @announce(entry)
  entry
}

// A new entry is sent to every other office at once. Summaries repair whatever that misses.
fn Cluster.announce(edit self, entry: SharedEntry) {
  proved require @confirmed.has(entry)

  for to in 0..@machines.size {
    if to != entry.office {
      @network.send(Packet { from: entry.office, to, message: :entries([entry]) })
    }
  }
}

pub fn Cluster.sync(edit self, office: Office) {
  claim @machines[office].is_synced_since((old @machines)[office])

  :up(node) = edit @machines[office] else fail OfficeDown { office }
  node.sync()
}

// Loses the office's memory and any amount of what it hadn't synced. Returns how many entries went.
pub fn Cluster.crash(edit self, office: Office) -> Size {
  :up(node) = @machines[office] else fail OfficeDown { office }
  lost = @rng.below(node.unsynced_count() + 1)
  @machines[office] = :down(node.crash(lost))
  lost
}

pub fn Cluster.restart(edit self, office: Office) {
  // An office that's down always starts, with all that's on its disk.
  claim match (old @machines)[office] {
    :down(disk) => succeeds and @machines[office] is :up(node) and node.ledger.entries == disk
    :up(_) => fails
  }

  :down(disk) = @machines[office] else fail OfficeUp { office }
  @machines[office] = :up(Node.start(office, disk))
}

// Delivers the packets that are due, and then has each office send its summary to one other.
pub fn Cluster.tick(edit self) {
  for packet in @network.advance() { @deliver(packet) }
  for office in 0..@machines.size { @gossip(office) }
}

fn Cluster.deliver(edit self, packet: Packet) {
  proved require packet.message.carries_only(@confirmed)

  :up(node) = edit @machines[packet.to] else return
  reply = node.receive(packet.message) else return
  @network.send(Packet { from: packet.to, to: packet.from, message: reply })
}

fn Cluster.gossip(edit self, office: Office) {
  count = @machines.size
  :up(node) = edit @machines[office] else return
  if @network.now % ticks_between_syncs == 0 { node.sync() }
  if count == 1 { return }
  to = (office + 1 + @rng.below(count - 1)) % count
  @network.send(Packet { from: office, to, message: node.summary() })
}

// Returns true if offices that are up and can reach each other all know the same entries.
pub fn Cluster.is_settled(self) -> Bool {
  claim if result {
    every one in 0..@machines.size, other in 0..@machines.size {
      if @machines[one] is :up(ours)
          and @machines[other] is :up(theirs)
          and @network.can_reach(one, other) {
        ours.ledger.known.includes(theirs.ledger.known)
      }
    }
  }

  var known_by_side = Map<Size, Knowledge>()
  for office, machine in @machines {
    invariant every i in 0..office {
      if @machines[i] is :up(earlier) {
        i < @network.sides.size
          and known_by_side.get(@network.sides[i]) is some(shared)
          and shared.is_same_as(earlier.ledger.known)
      }
    }

    :up(node) = machine else continue
    known = known_by_side.get_or_insert(@network.side_of(office), node.ledger.known)
    if not known.is_same_as(node.ledger.known) { return false }
  }

  true
}

// Returns how many ticks it took.
pub fn Cluster.settle(edit self) -> Size {
  claim @is_settled()

  start = @network.now
  while not @is_settled() { @tick() }
  @network.now - start
}
