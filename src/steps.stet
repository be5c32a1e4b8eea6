// What one step of a worker may do. Each of a worker's methods is proved to be such a step.
// safety.stet shows that no series of them can announce too early, and ledger.stet that none can
// change the answer.
import ./answer { Goal }
import ./station { Token }
import ./worker { Packet, Worker }

pub spec fn is_new(member: Worker, id: Int, workers: Int) -> Bool {
  member.id == id
    and member.stage == 0
    and member.ring_size() == workers
    and (every arrivals in member.inbox.from { arrivals.horizon() == 0 })
    and (every count in member.outbox.sent_to { count == 0 })
    and not member.outbox.has_backlog()
    and member.settled.is_empty()
    and member.station.last_round == 0
    and member.station.held is none
    and (if member.station.outgoing is some(token) { is_fresh(token, member) })
    and not member.has_announced()
}

pub spec fn is_step(before: Worker, after: Worker, incoming: Packet?) -> Bool {
  after.id == before.id
    and after.ring_size() == before.ring_size()
    and keeps_numbering(before, after, incoming)
    and keeps_arrivals(before, after, incoming)
    and keeps_unconfirmed(before, after, incoming)
    and keeps_counts(before, after)
    and keeps_tokens(before, after, incoming)
    and keeps_stage(before, after, incoming)
}

pub spec fn balance(member: Worker) -> Int { member.outbox.sent - member.inbox.received }

// It never takes back or reuses a number that it has sent, or makes up one that it has received.
pub spec fn keeps_numbering(before: Worker, after: Worker, incoming: Packet?) -> Bool {
  after.ring_size() == before.ring_size()
    and (every to in 0..before.ring_size() {
      after.outbox.sent_to[to] >= before.outbox.sent_to[to]
        and before.outbox.history[to].is_prefix_of(after.outbox.history[to])
    })
    and every from in 0..before.ring_size() {
      horizon = after.inbox.from[from].horizon()
      horizon == before.inbox.from[from].horizon()
        or (incoming is some(packet)
          and packet.from == from
          and packet.body is :term(number, _, _)
          and horizon == number + 1)
    }
}

// It notes the number of the term that reaches it, if any, and no other.
pub spec fn keeps_arrivals(before: Worker, after: Worker, incoming: Packet?) -> Bool {
  after.ring_size() == before.ring_size() and every from in 0..before.ring_size() {
    every number: Size {
      after.inbox.from[from].has(number)
        == (number == number_from(incoming, from) or before.inbox.from[from].has(number))
    }
  }
}

pub spec fn number_from(incoming: Packet?, from: Int) -> Size? {
  packet = try incoming
  if packet.from == from and packet.body is :term(number, _, _) { number } else { none }
}

// It gives up a term that it has sent only for that term's own receipt.
pub spec fn keeps_unconfirmed(before: Worker, after: Worker, incoming: Packet?) -> Bool {
  every to: Size {
    every number: Size {
      if after.outbox.is_confirmed(to, number) {
        before.outbox.is_confirmed(to, number)
          or (incoming is some(packet)
            and packet.from == to
            and packet.body == :term_receipt(number))
      }
    }
  }
}

// Within a stage, only a new term wakes an idle worker, and that's noted. Only an active worker
// sends terms.
pub spec fn keeps_counts(before: Worker, after: Worker) -> Bool {
  after.station.last_round >= before.station.last_round
    and if balance(after) < balance(before) {
      after.station.woken_after == before.station.last_round
    } else {
      after.station.woken_after == before.station.woken_after
        and if before.is_idle() {
          (after.is_idle() or after.stage > before.stage) and balance(after) == balance(before)
        }
    }
}

// It begins a stage only when it hears of one, or when it's the leader and ends the one before.
pub spec fn keeps_stage(before: Worker, after: Worker, incoming: Packet?) -> Bool {
  (after.stage == max(before.stage, stage_heard_of(before, incoming))
      or (incoming is none and ends_stage(before, after)))
    and if before.is_idle() and not is_new_term(before, incoming) {
      after.outbox.sent_to == before.outbox.sent_to
        and if after.stage == before.stage {
          after.is_idle() and identical(after.settled, before.settled)
        }
    }
}

pub spec fn stage_heard_of(member: Worker, incoming: Packet?) -> Int {
  packet = incoming else return 0
  match packet.body {
    :token(token) => token.stage
    :term(_, _, sender_stage) if is_new_term(member, incoming) => sender_stage
    else => 0
  }
}

pub spec fn is_new_term(member: Worker, incoming: Packet?) -> Bool {
  packet = incoming else return false
  arrivals = member.inbox.from.get(packet.from) else return false
  packet.body is :term(number, _, _) and not arrivals.has(number)
}

// The leader finds no doubt in the current round's token, or in its own counts.
pub spec fn ends_stage(before: Worker, after: Worker) -> Bool {
  before.id == 0
    and before.is_idle()
    and before.station.held is some(held)
    and held.round == current_round(before)
    and held.sent - held.received + balance(before) == 0
    and held.woken.is_empty()
    and held.busy.is_empty()
    and not before.station.was_woken_since(held.since)
    and after.station.last_round == held.round
    and after.stage == before.stage + 1
    and not after.has_announced()
}

// It goes no further than the last stage, and announces completion only there.
pub spec fn keeps_to(stages: Int, before: Worker, after: Worker) -> Bool {
  after.stage < stages
    and if after.has_announced() and not before.has_announced() { after.stage + 1 == stages }
}

pub spec fn current_round(worker_0: Worker) -> Int {
  if worker_0.leader is some(leader) { leader.earlier.size + 1 } else { 0 }
}

// A round's line is final once it, or a later one, has ended without timing out.
pub spec fn is_final(round: Int, worker_0: Worker) -> Bool {
  worker_0.leader is some(leader)
    and any ended in leader.earlier { ended.number >= round and ended.ending is not :timed_out }
}

// It never changes how a round ended, or judges a replaced token whose line is final.
pub spec fn keeps_verdicts(before: Worker, after: Worker) -> Bool {
  if before.leader is some(was) {
    after.leader is some(leader)
      and was.earlier.is_prefix_of(leader.earlier)
      and every round: Size {
        if is_final(round, before) {
          is_final(round, after) and leader.late.get(round) == was.late.get(round)
        }
      }
  }
}

// Its terms, its counts and its tokens are all as they were.
pub spec fn is_unmoved(before: Worker, after: Worker) -> Bool {
  after.stage == before.stage
    and identical(after.pending, before.pending)
    and identical(after.settled, before.settled)
    and after.inbox.received == before.inbox.received
    and identical(after.outbox, before.outbox)
    and identical(after.station, before.station)
    and identical(after.leader, before.leader)
}

// Every token that it has was sent to it, stamped by it or started by it.
pub spec fn keeps_tokens(before: Worker, after: Worker, incoming: Packet?) -> Bool {
  (after.station.last_round == before.station.last_round
      or (before.station.held is some(held) and after.station.last_round == held.round))
    and current_round(after) >= current_round(before)
    and (if after.station.held is some(token) {
      before.station.held == token
        or (incoming is some(packet) and packet.body is :token(carried) and carried == token)
    })
    and (if after.station.outgoing is some(token) {
      before.station.outgoing == token
        or is_fresh(token, after)
        or (before.station.held is some(held) and is_stamped(held, token, after))
    })
    and if after.has_announced() and not before.has_announced() {
      before.station.held is some(held)
        and after.leader?.announcement is some(announced)
        and is_stamped(held, announced.token, after)
        and announced.token.is_conclusive()
    }
}

// It takes no token, and doesn't restart the ticks of one that it goes on holding.
pub spec fn keeps_clock(before: Worker, after: Worker) -> Bool {
  after.station.hold_limit == before.station.hold_limit
    and after.station.taken_at == before.station.taken_at
    and (after.station.held is none or after.station.held?.round == before.station.held?.round)
}

// It takes a token that's newer than any that it held, and counts its ticks from `now`.
pub spec fn starts_clock(before: Worker, after: Worker, now: Int) -> Bool {
  after.station.hold_limit == before.station.hold_limit
    and after.station.taken_at == now
    and after.station.held is some(token)
    and token.round > (before.station.held?.round else before.station.last_round)
}

// If it holds a token, passing that on in this tick would be soon enough.
pub spec fn may_hold_until(member: Worker, tick: Int) -> Bool {
  if member.station.held is not none and member.station.hold_limit is some(ticks) {
    tick <= member.station.taken_at + ticks
  }
}

pub spec fn is_fresh(token: Token, worker_0: Worker) -> Bool {
  worker_0.id == 0
    and token.round == current_round(worker_0)
    and token.stage == worker_0.stage
    and token.unvisited == worker_0.ring_size()
    and token.since == worker_0.station.last_round
    and token.sent == token.received
}

pub spec fn is_stamped(held: Token, token: Token, member: Worker) -> Bool {
  (member.is_idle() or member.station.hold_limit is not none)
    and member.station.last_round == token.round == held.round
    and token.since == held.since
    and token.stage == held.stage
    and member.stage >= held.stage
    and token.unvisited == held.unvisited - 1
    and token.sent - token.received == held.sent - held.received + balance(member)
    and (if token.busy.is_empty() { held.busy.is_empty() and member.is_idle() })
    and if token.woken.is_empty() {
      held.woken.is_empty() and not member.station.was_woken_since(held.since)
    }
}

// A packet carries only the term that was counted under its number, or the token being passed on.
// A receipt is only given for a term that has arrived.
pub spec fn may_send(sender: Worker, packet: Packet) -> Bool {
  packet.from == sender.id and match packet.body {
    :term(number, term, sender_stage) =>
      sender.outbox.has_sent(packet.to, number, term) and sender_stage == sender.stage
    :token(token) => sender.station.outgoing == token and token.unvisited == packet.to + 1
    :term_receipt(number) =>
      packet.to < sender.ring_size() and sender.inbox.from[packet.to].has(number)
    :token_receipt(_) => true
  }
}

// What the terms in a worker's hands contribute to a final coefficient. Settled terms count just as
// they stand, since they won't be rewritten in this stage.
pub spec fn held_worth(member: Worker, goal: Goal) -> Int {
  member.pending.worth(goal)
    + member.outbox.backlog_worth(goal)
    + member.settled.coefficient(goal.target)
}

// How much more its settled terms are worth once it begins a stage, and they can be rewritten
// again.
pub spec fn reopening(member: Worker, sources: [Size], goal: Goal) -> Int {
  goal.reordered_total(member.settled.listed(), sources) - member.settled.coefficient(goal.target)
}

pub spec fn reopened(before: Worker, after: Worker, sources: [Size], goal: Goal) -> Int {
  if after.stage == before.stage { 0 } else { reopening(before, sources, goal) }
}

// Apart from beginning a stage, it gains only a term that arrives for the first time, and loses
// only what it sends.
pub spec fn keeps_worth(
  before: Worker,
  after: Worker,
  incoming: Packet?,
  sources: [Size],
  goal: Goal,
) -> Bool {
  sent = after.outbox.sent_worth(goal) - before.outbox.sent_worth(goal)
  held_worth(after, goal)
    == held_worth(before, goal)
      + reopened(before, after, sources, goal)
      + gain(before, incoming, goal)
      - sent
}

pub spec fn gain(member: Worker, incoming: Packet?, goal: Goal) -> Int {
  packet = incoming else return 0
  arrivals = member.inbox.from.get(packet.from) else return 0
  if packet.body is :term(number, term, _) and not arrivals.has(number) {
    goal.worth(term)
  } else {
    0
  }
}
