// What one step of a worker may do. Each of a worker's methods is proved to be such a step.
// safety.stet shows that no series of them can announce too early, and ledger.stet that none can
// change the answer.
import ./answer { Goal }
import ./station { Token }
import ./worker { Packet, Worker }

pub spec fn is_new(member: Worker, id: Int, workers: Int) -> Bool {
  member.id == id
    and member.ring_size() == workers
    and (every arrivals in member.inbox.from { arrivals.horizon() == 0 })
    and (every count in member.outbox.sent_to { count == 0 })
    and not member.outbox.has_backlog()
    and member.settled.is_empty()
    and member.station.last_round == 0
    and member.station.held is none
    and (if member.station.outgoing is some(token) { is_fresh(token, member) })
    and not member.has_announced()
}

pub spec fn is_step(before: Worker, after: Worker, incoming: Packet?) -> Bool {
  after.id == before.id
    and after.ring_size() == before.ring_size()
    and keeps_numbering(before, after, incoming)
    and keeps_arrivals(before, after, incoming)
    and keeps_unconfirmed(before, after, incoming)
    and keeps_counts(before, after)
    and keeps_tokens(before, after, incoming)
}

pub spec fn balance(member: Worker) -> Int { member.outbox.sent - member.inbox.received }

// It never takes back or reuses a number that it has sent, or makes up one that it has received.
pub spec fn keeps_numbering(before: Worker, after: Worker, incoming: Packet?) -> Bool {
  after.ring_size() == before.ring_size()
    and (every to in 0..before.ring_size() {
      after.outbox.sent_to[to] >= before.outbox.sent_to[to]
        and before.outbox.history[to].is_prefix_of(after.outbox.history[to])
    })
    and every from in 0..before.ring_size() {
      horizon = after.inbox.from[from].horizon()
      horizon == before.inbox.from[from].horizon()
        or (incoming is some(packet)
          and packet.from == from
          and packet.body is :term(number, _, _)
          and horizon == number + 1)
    }
}

// It notes the number of the term that reaches it, if any, and no other.
pub spec fn keeps_arrivals(before: Worker, after: Worker, incoming: Packet?) -> Bool {
  after.ring_size() == before.ring_size() and every from in 0..before.ring_size() {
    every number: Size {
      after.inbox.from[from].has(number)
        == (number == number_from(incoming, from) or before.inbox.from[from].has(number))
    }
  }
}

pub spec fn number_from(incoming: Packet?, from: Int) -> Size? {
  packet = try incoming
  if packet.from == from and packet.body is :term(number, _, _) { number } else { none }
}

// It gives up a term that it has sent only for that term's own receipt.
pub spec fn keeps_unconfirmed(before: Worker, after: Worker, incoming: Packet?) -> Bool {
  every to: Size {
    every number: Size {
      if after.outbox.is_confirmed(to, number) {
        before.outbox.is_confirmed(to, number)
          or (incoming is some(packet)
            and packet.from == to
            and packet.body == :term_receipt(number))
      }
    }
  }
}

// Only a new term wakes an idle worker, and that's noted. Only an active worker sends terms.
pub spec fn keeps_counts(before: Worker, after: Worker) -> Bool {
  after.station.last_round >= before.station.last_round
    and if balance(after) < balance(before) {
      after.station.woken_after == before.station.last_round
    } else {
      after.station.woken_after == before.station.woken_after
        and if before.is_idle() { after.is_idle() and balance(after) == balance(before) }
    }
}

// Every token that it has was sent to it, stamped by it or started by it.
pub spec fn keeps_tokens(before: Worker, after: Worker, incoming: Packet?) -> Bool {
  (after.station.last_round == before.station.last_round
      or (before.station.held is some(held) and after.station.last_round == held.round))
    and (if after.station.held is some(token) {
      before.station.held == token
        or (incoming is some(packet) and packet.body is :token(carried) and carried == token)
    })
    and (if after.station.outgoing is some(token) {
      before.station.outgoing == token
        or is_fresh(token, after)
        or (before.station.held is some(held) and is_stamped(held, token, after))
    })
    and if after.has_announced() and not before.has_announced() {
      before.station.held is some(held)
        and after.leader?.announcement is some(announced)
        and is_stamped(held, announced.token, after)
        and announced.token.is_conclusive()
    }
}

pub spec fn is_fresh(token: Token, head: Worker) -> Bool {
  head.id == 0
    and token.unvisited == head.ring_size()
    and token.since == head.station.last_round
    and token.sent == token.received
}

pub spec fn is_stamped(held: Token, token: Token, member: Worker) -> Bool {
  member.is_idle()
    and member.station.last_round == token.round == held.round
    and token.since == held.since
    and token.unvisited == held.unvisited - 1
    and token.sent - token.received == held.sent - held.received + balance(member)
    and if token.woken.is_empty() {
      held.woken.is_empty() and not member.station.was_woken_since(held.since)
    }
}

// A packet carries only the term that was counted under its number, or the token being passed on.
// A receipt is only given for a term that has arrived.
pub spec fn may_send(sender: Worker, packet: Packet) -> Bool {
  packet.from == sender.id and match packet.body {
    :term(number, term, _) => sender.outbox.has_sent(packet.to, number, term)
    :token(token) => sender.station.outgoing == token and token.unvisited == packet.to + 1
    :term_receipt(number) =>
      packet.to < sender.ring_size() and sender.inbox.from[packet.to].has(number)
    :token_receipt(_) => true
  }
}

// What the terms in a worker's hands contribute to a final coefficient. Settled terms count just as
// they stand, since they won't be rewritten.
pub spec fn held_worth(member: Worker, goal: Goal) -> Int {
  member.pending.worth(goal)
    + member.outbox.backlog_worth(goal)
    + member.settled.coefficient(goal.target)
}

// It gains only a term that arrives for the first time, and loses only what it sends.
pub spec fn keeps_worth(before: Worker, after: Worker, incoming: Packet?, goal: Goal) -> Bool {
  sent = after.outbox.sent_worth(goal) - before.outbox.sent_worth(goal)
  held_worth(after, goal) == held_worth(before, goal) + gain(before, incoming, goal) - sent
}

pub spec fn gain(member: Worker, incoming: Packet?, goal: Goal) -> Int {
  packet = incoming else return 0
  arrivals = member.inbox.from.get(packet.from) else return 0
  if packet.body is :term(number, term, _) and not arrivals.has(number) {
    goal.worth(term)
  } else {
    0
  }
}
