// The unreliable network. It decides whether each packet on a cluster's wire is lost or duplicated,
// and when it arrives. A seed repeats those choices exactly.
import random
import ./cluster { Cluster, PacketId }
import ./conditions { Conditions, Delay, LossPercent, Percent }

pub data Traffic { packets: Int = 0, lost: Int = 0, duplicated: Int = 0, repeated_terms: Int = 0 }

pub type Network {
  pub readonly traffic: Traffic = Traffic {},
  loss: LossPercent,
  duplicates: Percent,
  max_delay: Delay,
  rng: random.Rng,
  arrivals: Heap<(Int, PacketId)> = Heap(),  // by tick
}

pub fn Network.new(conditions: Conditions) -> Network {
  Network {
    loss: conditions.loss,
    duplicates: conditions.duplicates,
    max_delay: conditions.max_delay,
    rng: random.new(conditions.seed),
  }
}

// Decides the fate of a packet that has just been sent. Returns the tick at which its last copy
// will arrive, or none if it's lost.
pub fn Network.carry(edit self, edit cluster: Cluster, id: PacketId, now: Int) -> Int? {
  @traffic.packets += 1
  if @rng.below(100) < @loss {
    @lose(edit cluster, id)
    return none
  }

  arrival = @schedule(id, now)
  if @rng.below(100) >= @duplicates { return arrival }
  @traffic.duplicated += 1
  max(arrival, @schedule(cluster.duplicate(id), now))
}

fn Network.schedule(edit self, id: PacketId, now: Int) -> Int {
  arrival = now + @rng.between(1, @max_delay)
  @arrivals.push((arrival, id), (a, b) => a < b)
  arrival
}

// No packet arrives before this tick.
pub fn Network.next_arrival(self) -> Int? { @arrivals.peek()?.0 }

// Returns a packet that has arrived by now, which the caller has to deliver or lose.
pub fn Network.take_arrived(edit self, now: Int) -> PacketId? {
  if (try @next_arrival()) > now { return none }
  @arrivals.pop((a, b) => a < b)?.1
}

// Hands a packet to its receiver, and carries the receipt.
pub fn Network.deliver(edit self, edit cluster: Cluster, id: PacketId, now: Int) {
  packet = cluster.wire[id]
  receiver = packet.to
  is_term = packet.body is :term(_, _, _)
  received = cluster.workers[receiver].inbox.received
  if cluster.deliver(id, now) is some(receipt) { _ = @carry(edit cluster, receipt, now) }
  if is_term and cluster.workers[receiver].inbox.received == received {
    @traffic.repeated_terms += 1
  }
}

pub fn Network.lose(edit self, edit cluster: Cluster, id: PacketId) {
  @traffic.lost += 1
  cluster.lose(id)
}
