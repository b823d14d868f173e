// A simulated network that loses, repeats, delays and reorders messages, and can be split.
import random
import ./entries { SharedEntry }
import ./knowledge { Office }
import ./node { Message }

// Some messages have to get through, and soon enough to wait for. A split stops them all.
pub type LossPercent = Int where 0 <= it <= 99
pub type RepeatPercent = Int where 0 <= it <= 100
pub type Delay = Int where 1 <= it <= 1000

// Each copy of a message takes from 1 to `delay` ticks.
pub data Faults { loss: LossPercent = 0, repeat: RepeatPercent = 0, delay: Delay = 1 }

pub data Packet { from: Office, to: Office, message: Message }

pub data Traffic { sent: Size = 0, lost: Size = 0, repeated: Size = 0, blocked: Size = 0 }

pub type Network {
  pub faults: Faults = Faults {},
  pub readonly now: Size = 0,
  pub readonly traffic: Traffic = Traffic {},
  pub readonly sides: List<Size>,             // which side of a split each office is on
  arrivals: Map<Size, List<Packet>> = Map(),  // by the tick at which they're due
  rng: random.Rng,
}
  // Nothing is ever on its way across a split, so nothing can wait there for it to heal.
  claim every _, due in @arrivals {
    every packet in due { @sides.get(packet.from) == @sides.get(packet.to) }
  }

pub spec fn Network.is_carrying(self, packet: Packet) -> Bool {
  any _, due in @arrivals { due.has(packet) }
}

pub spec fn Network.carries_only(self, allowed: [SharedEntry]) -> Bool {
  every packet: Packet {
    not @is_carrying(packet) or packet.message.carries_only(allowed)
  }
}

pub fn Network.new(office_count: Size, rng: random.Rng) -> Network {
  claim every packet: Packet { not result.is_carrying(packet) }

  Network { sides: List.filled(office_count, 0), rng }
}

pub fn Network.side_of(self, office: Office) -> Size { @sides[office] }

pub spec fn Network.can_reach(self, one: Office, other: Office) -> Bool {
  @sides.get(one) == @sides.get(other)
}

// Cuts each group off from the others, and stops the packets that were on their way between them.
// Offices that are in no group stay together.
pub fn Network.split(edit self, groups: [List<Office>]) {
  claim every packet: Packet {
    @is_carrying(packet) == ((old self).is_carrying(packet) and @can_reach(packet.from, packet.to))
  }

  @heal()
  for at, group in groups {
    for office in group { @sides[office] = at + 1 }
  }

  for _, edit due in @arrivals {
    @traffic.blocked += due.count(packet => @sides[packet.from] != @sides[packet.to])
    due.retain(packet => @sides[packet.from] == @sides[packet.to])
  }
}

pub fn Network.heal(edit self) {
  for edit side in @sides { side = 0 }
}

pub fn Network.send(edit self, packet: Packet) {
  claim every other: Packet {
    if @is_carrying(other) { other == packet or (old self).is_carrying(other) }
  }

  @traffic.sent += 1
  if @is_blocked(packet) {
    @traffic.blocked += 1
  } else if @rng.below(100) < @faults.loss {
    @traffic.lost += 1
  } else {
    @schedule(packet)
    if @rng.below(100) < @faults.repeat {
      @traffic.repeated += 1
      @schedule(packet)
    }
  }
}

// Moves on by one tick, and returns the packets that arrive.
pub fn Network.advance(edit self) -> List<Packet> {
  // Whatever else the network does to packets, it never alters or forges one.
  claim every packet in result { (old self).is_carrying(packet) }
  claim every packet: Packet { not @is_carrying(packet) or (old self).is_carrying(packet) }

  @now += 1
  @arrivals.swap_remove(@now) else []
}

fn Network.is_blocked(self, packet: Packet) -> Bool { @sides[packet.from] != @sides[packet.to] }

fn Network.schedule(edit self, packet: Packet) {
  proved require @can_reach(packet.from, packet.to)

  due = @now + 1 + @rng.below(@faults.delay)
  @arrivals.get_or_insert(due, []).push(packet)
}
