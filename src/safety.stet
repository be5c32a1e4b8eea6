// Why no stage is ever announced too early: Safra's invariant, and the lemmas that carry it over
// a step of any worker. None of this runs.
import ./inbox
import ./station { Token }
import ./steps { balance, current_round, is_new, is_stamped, is_step, keeps_counts, may_send }
import ./worker { Packet, Worker }

// Worker 0's stage is the current one. A worker that has yet to begin it still has work to do.
spec fn is_done(member: Worker, worker_0: Worker) -> Bool {
  member.stage == worker_0.stage and member.is_idle()
}

// Every worker is idle in the current stage, and every term that was ever sent has been taken in by
// its receiver.
pub spec fn is_finished(workers: [Worker]) -> Bool {
  (every member in workers { is_done(member, workers[0]) }) and every from, sender in workers {
    every to, receiver in workers {
      every number in 0..sender.outbox.sent_to[to] { receiver.inbox.from[from].has(number) }
    }
  }
}

// What's true of the workers between any two steps.
pub spec fn is_safe(workers: [Worker]) -> Bool {
  is_ring(workers)
    and links_agree(workers)
    and receipts_are_true(workers)
    and earlier_stages_are_over(workers)
    and (every member in workers { member.station.last_round >= workers[0].station.last_round })
    and (every member in workers { has_sound_tokens(member, workers) })
    and if workers[0].has_announced() { is_quiet(workers) }
}

pub spec fn is_ring(workers: [Worker]) -> Bool {
  workers.size >= 1 and every at, member in workers {
    member.id == at
      and member.inbox.from.size == workers.size
      and member.outbox.sent_to.size == workers.size
  }
}

// Nothing has arrived that wasn't sent.
pub spec fn links_agree(workers: [Worker]) -> Bool {
  is_ring(workers) and every from in 0..workers.size {
    every to in 0..workers.size {
      workers[to].inbox.from[from].horizon() <= workers[from].outbox.sent_to[to]
    }
  }
}

// No term is given up by its sender before it has arrived.
spec fn receipts_are_true(workers: [Worker]) -> Bool {
  is_ring(workers) and every from in 0..workers.size {
    every to in 0..workers.size {
      every number: Size {
        if workers[from].outbox.is_confirmed(to, number) {
          workers[to].inbox.from[from].has(number)
        }
      }
    }
  }
}

// No worker is ahead of worker 0. One that's behind it is idle, and all that it sent has arrived.
pub spec fn earlier_stages_are_over(workers: [Worker]) -> Bool {
  is_ring(workers) and every at, member in workers {
    member.stage == workers[0].stage
      or (member.stage + 1 == workers[0].stage
        and member.is_idle()
        and has_all_arrived(at, workers))
  }
}

spec fn total_balance(workers: [Worker]) -> Int { workers.sum(member => balance(member)) }

spec fn is_quiet(workers: [Worker]) -> Bool {
  (every member in workers { is_done(member, workers[0]) }) and total_balance(workers) == 0
}

spec fn has_sound_tokens(member: Worker, workers: [Worker]) -> Bool {
  (if member.station.held is some(token) {
    token.unvisited == member.id + 1 and is_sound(token, workers)
  }) and if member.station.outgoing is some(token) { is_sound(token, workers) }
}

// What's true of every packet on the wire, however old.
pub spec fn is_genuine(packet: Packet, workers: [Worker]) -> Bool {
  is_ring(workers) and packet.from < workers.size and match packet.body {
    :term(number, term, sender_stage) => {
      workers[packet.from].outbox.has_sent(packet.to, number, term)
        and (sender_stage == workers[0].stage
          or workers[packet.to].inbox.from[packet.from].has(number))
    }
    :token(token) => token.unvisited == packet.to + 1 and is_sound(token, workers)
    :term_receipt(number) =>
      packet.to < workers.size and workers[packet.from].inbox.from[packet.to].has(number)
    :token_receipt(_) => true
  }
}

// A stage ends only when all its terms have arrived, so any of them that comes later is a repeat.
pub spec fn is_left_over(packet: Packet, workers: [Worker]) -> Bool {
  receiver = workers.get(packet.to) else return false
  match packet.body {
    :term(_, _, _) => not steps.is_new_term(receiver, packet)
    :token(token) => token.stage < workers[0].stage
    else => false
  }
}

// Safra's invariant. It holds of every copy of every token of the current stage, since no token
// wipes a worker's mark. One of an earlier stage has been overtaken at every worker, so none will
// take it.
spec fn is_sound(token: Token, workers: [Worker]) -> Bool {
  workers.size >= 1
    and token.unvisited <= workers.size
    and token.round <= current_round(workers[0])
    and token.stage <= workers[0].stage
    and (every member in workers { member.station.last_round >= token.since })
    and (every at in token.unvisited..workers.size {
      workers[at].station.last_round >= token.round and workers[at].stage >= token.stage
    })
    and if token.stage < workers[0].stage {
      token.round <= workers[0].station.last_round
    } else {
      is_up_to_date(token, workers) or is_bound_to_fail(token, workers)
    }
}

// The workers that the token has visited are still just as it found them.
spec fn is_up_to_date(token: Token, workers: [Worker]) -> Bool {
  token.unvisited <= workers.size
    and (every at in token.unvisited..workers.size { workers[at].is_idle() })
    and final_balance(token, workers) == total_balance(workers)
}

// The token has seen activity, or will see some, or will count more terms sent than received.
spec fn is_bound_to_fail(token: Token, workers: [Worker]) -> Bool {
  token.unvisited <= workers.size
    and (not token.woken.is_empty()
      or not token.busy.is_empty()
      or (any at in 0..token.unvisited { workers[at].station.was_woken_since(token.since) })
      or final_balance(token, workers) > 0)
}

// What the token would bring home if no count changed from now on.
spec fn final_balance(token: Token, workers: [Worker]) -> Int {
  token.sent - token.received + total_balance(workers[..min(token.unvisited, workers.size)])
}

spec fn arrived(from: Int, to: Int, workers: [Worker]) -> Int {
  receiver = workers.get(to) else return 0
  arrivals = receiver.inbox.from.get(from) else return 0
  arrivals.count()
}

spec fn arrived_from(from: Int, workers: [Worker]) -> Int {
  range_list(0, workers.size).sum(to => arrived(from, to, workers))
}

spec fn has_all_arrived(from: Int, workers: [Worker]) -> Bool {
  require is_ring(workers), 0 <= from < workers.size

  every to, receiver in workers {
    every number in 0..workers[from].outbox.sent_to[to] { receiver.inbox.from[from].has(number) }
  }
}

proof fn sender_counts_transit(from: Int, workers: [Worker]) {
  require links_agree(workers), 0 <= from < workers.size
  claim arrived_from(from, workers) <= workers[from].outbox.sent
  claim if arrived_from(from, workers) == workers[from].outbox.sent {
    has_all_arrived(from, workers)
  }

  sent_to = workers[from].outbox.sent_to
  prove every to in 0..workers.size {
    arrivals = workers[to].inbox.from[from]
    arrivals.count() <= sent_to[to]
      and if arrivals.count() == sent_to[to] {
        every number in 0..sent_to[to] { arrivals.has(number) }
      }
  } by {
    // Nothing arrives twice, so a link's counts can only match if it has no gap.
    inbox.count_shows_gaps(workers[to].inbox.from[from])
  }

  prove if arrived_from(from, workers) == workers[from].outbox.sent {
    every to in 0..workers.size { workers[to].inbox.from[from].count() == sent_to[to] }
  }
}

// The balances add up to the number of terms in transit.
proof fn balances_count_transit(workers: [Worker]) {
  require links_agree(workers)
  claim total_balance(workers) >= 0
  claim if is_quiet(workers) { is_finished(workers) }

  ids = range_list(0, workers.size)
  prove every to in ids {
    workers[to].inbox.received == ids.sum(from => arrived(from, to, workers))
  }

  sum_by_rows_or_columns(
    ids,
    ids,
    (from, to) => arrived(from, to, workers),
    from => arrived_from(from, workers),
    to => workers[to].inbox.received,
  )
  prove total_balance(workers) == ids.sum(at => balance(workers[at]))
  prove ids.sum(at => balance(workers[at]))
    == ids.sum(at => workers[at].outbox.sent) - ids.sum(to => workers[to].inbox.received)
  prove ids.sum(from => arrived_from(from, workers)) == ids.sum(to => workers[to].inbox.received)
  prove ids.sum(from => workers[from].outbox.sent - arrived_from(from, workers))
    == ids.sum(at => workers[at].outbox.sent) - ids.sum(from => arrived_from(from, workers))
  prove total_balance(workers)
    == ids.sum(from => workers[from].outbox.sent - arrived_from(from, workers))
  prove every from in 0..workers.size {
    arrived_from(from, workers) <= workers[from].outbox.sent
      and if arrived_from(from, workers) == workers[from].outbox.sent {
        has_all_arrived(from, workers)
      }
  } by {
    sender_counts_transit(from, workers)
  }

  prove if total_balance(workers) == 0 {
    every from in 0..workers.size { arrived_from(from, workers) == workers[from].outbox.sent }
  }
}

proof fn step_keeps_token_sound(token: Token, before: [Worker], at: Int, member: Worker) {
  require 0 <= at < before.size, keeps_counts(before[at], member)
  require total_balance(before.with_item_at(at, member)) >= 0
  require is_sound(token, before), current_round(member) >= current_round(before[at])
  require before[at].stage <= member.stage <= before[0].stage
    or (at == 0 and steps.ends_stage(before[0], member))
  claim is_sound(token, before.with_item_at(at, member))
}

proof fn stamp_keeps_token_sound(held: Token, token: Token, workers: [Worker]) {
  require 0 < held.unvisited <= workers.size, is_sound(held, workers)
  require is_stamped(held, token, workers[held.unvisited - 1])
  claim is_sound(token, workers)
}

pub proof fn start_is_safe(workers: [Worker]) {
  require workers.size >= 1, every at, member in workers { is_new(member, at, workers.size) }
  claim is_safe(workers)
}

// A step either stays within the current stage, or is worker 0's as it leaves one that has
// finished.
pub proof fn stage_waits(before: [Worker], at: Int, member: Worker, incoming: Packet?) {
  require is_safe(before), 0 <= at < before.size, steps.keeps_stage(before[at], member, incoming)
  require if incoming is some(packet) { packet.to == at and is_genuine(packet, before) }
  claim before[at].stage <= member.stage <= before[0].stage
    or (incoming is none
      and at == 0
      and steps.ends_stage(before[0], member)
      and is_finished(before))
  claim if steps.is_new_term(before[at], incoming) { member.stage == before[0].stage }

  balances_count_transit(before)
  prove if steps.ends_stage(before[at], member) { is_quiet(before) }
}

pub proof fn step_is_safe(before: [Worker], at: Int, member: Worker, incoming: Packet?) {
  require is_safe(before), 0 <= at < before.size, is_step(before[at], member, incoming)
  require if incoming is some(packet) { packet.to == at and is_genuine(packet, before) }
  claim is_safe(before.with_item_at(at, member))
  claim every packet: Packet {
    if is_genuine(packet, before) or may_send(member, packet) {
      is_genuine(packet, before.with_item_at(at, member))
    }
  }

  after = before.with_item_at(at, member)
  stage_waits(before, at, member, incoming)
  prove earlier_stages_are_over(after)
  balances_count_transit(after)
  prove every token: Token {
    if is_sound(token, before) { is_sound(token, after) }
  } by {
    step_keeps_token_sound(token, before, at, member)
  }

  if before[at].station.held is some(held) {
    prove every token: Token {
      if is_stamped(held, token, member) { is_sound(token, after) }
    } by {
      stamp_keeps_token_sound(held, token, after)
    }
  }

  prove has_sound_tokens(member, after)
}

pub proof fn announcement_is_true(workers: [Worker]) {
  require is_safe(workers)
  claim if workers[0].has_announced() { is_finished(workers) }

  balances_count_transit(workers)
}
