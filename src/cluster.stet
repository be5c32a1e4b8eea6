// All the workers, and the packets that are on the wire between them. Its caller decides what
// happens next, and may lose, duplicate, delay or reorder any packet.
import ./leader { Leader }
import ./rewriting { Rule }
import ./terms { Polynomial, Term }
import ./worker { Packet, Worker }

pub type PacketId = Size

// What a worker can do without being sent anything.
pub type Action = work | pass_token | check_timeout | transmit(resend_at: Int) | crash

pub type Cluster {
  pub readonly workers: List<Worker>,
  pub readonly wire: Map<PacketId, Packet> = Map(),
  rules: List<Rule>,
  next_id: PacketId = 0,
}

// Each worker starts with the terms of the formula that it's responsible for.
pub fn Cluster.new(take rules: List<Rule>, formula: [Term], size: Size, timeout: Int) -> Cluster {
  require size >= 1

  var shares = List.filled(size, Polynomial())
  for term in formula { shares[rewriting.owner(term.monomial, size)].add(term) }

  var workers = List<Worker>()
  for id in 0..size { workers.push(Worker(id, size, shares[id], timeout)) }
  Cluster { workers, rules }
}

pub fn Cluster.leader(self) -> read Leader { @workers[0].leader else panic("worker 0 leads") }

// Returns the packet that the worker puts on the wire, if any.
pub fn Cluster.act(edit self, at: Size, action: Action, now: Int) -> PacketId? {
  require at < @workers.size

  edit actor = @workers[at]
  match action {
    :work => actor.work(@rules)
    :pass_token => actor.pass_token(now)
    :check_timeout => actor.check_timeout(now)
    :transmit(resend_at) => return @put_on_wire(try actor.transmit(now, resend_at))
    :crash => actor.crash()
  }

  none
}

// Returns the receipt that the receiver puts on the wire, if any.
pub fn Cluster.deliver(edit self, id: PacketId) -> PacketId? {
  packet = @wire.swap_remove(id) else panic("the packet is on the wire")
  at = packet.to
  @put_on_wire(try @workers[at].receive(packet))
}

pub fn Cluster.lose(edit self, id: PacketId) { _ = @wire.swap_remove(id) }

pub fn Cluster.duplicate(edit self, id: PacketId) -> PacketId { @put_on_wire(@wire[id]) }

fn Cluster.put_on_wire(edit self, take packet: Packet) -> PacketId {
  id = @next_id
  @next_id += 1
  @wire[id] = packet
  id
}

// The terms that no rule matches, from every worker. Once the leader announces, it's the answer.
pub fn Cluster.settled(self) -> List<Term> {
  var sum = Polynomial()
  for member in @workers {
    for term in member.settled.terms() { sum.add(term) }
  }

  sum.terms()
}
