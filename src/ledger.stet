// Why the final coefficients are right: the terms that the workers hold, and those that are in
// transit, are always worth just what the current stage's formula is. None of this runs.
import ./answer { Goal }
import ./inbox { Arrivals }
import ./safety { is_finished, is_genuine, is_ring, links_agree }
import ./steps { gain, held_worth, keeps_arrivals, keeps_numbering, keeps_worth, number_from }
import ./terms { Term }
import ./worker { Packet, Worker }

pub spec fn worth(workers: [Worker], goal: Goal) -> Int {
  opaque

  workers.sum(member => held_worth(member, goal))
    + range_list(0, workers.size).sum(from => in_transit_from(from, workers, goal))
}

// What `worth` will gain as the workers that are behind begin the current stage.
spec fn yet_to_reopen(workers: [Worker], stage: Int, sources: [Size], goal: Goal) -> Int {
  opaque

  workers.sum(member => if member.stage < stage {
    steps.reopening(member, sources, goal)
  } else {
    0
  })
}

// What the current stage will come to.
pub spec fn stage_worth(workers: [Worker], sources: [Size], goal: Goal) -> Int {
  opaque

  worker_0 = workers.first() else return 0
  worth(workers, goal) + yet_to_reopen(workers, worker_0.stage, sources, goal)
}

pub spec fn all_settled(workers: [Worker]) -> [Term] {
  last = workers.last() else return []
  all_settled(workers[..workers.size - 1]) + last.settled.listed()
}

proof fn all_settled_adds_up(workers: [Worker], sources: [Size], goal: Goal) {
  claim terms.coefficient_in(all_settled(workers), goal.target)
    == workers.sum(member => member.settled.coefficient(goal.target))
  claim goal.reordered_total(all_settled(workers), sources)
    == workers.sum(member => member.settled.coefficient(goal.target))
      + workers.sum(member => steps.reopening(member, sources, goal))

  if workers.size > 0 {
    all_settled_adds_up(workers[..workers.size - 1], sources, goal)
  }
}

spec fn in_transit_from(from: Int, workers: [Worker], goal: Goal) -> Int {
  range_list(0, workers.size).sum(to => in_transit(from, to, workers, goal))
}

spec fn in_transit(from: Int, to: Int, workers: [Worker], goal: Goal) -> Int {
  opaque

  sender = workers.get(from) else return 0
  receiver = workers.get(to) else return 0
  sent = sender.outbox.history.get(to) else return 0
  arrivals = receiver.inbox.from.get(from) else return 0
  yet_to_arrive(sent, arrivals, goal)
}

// A term counts once until it arrives, whether the wire has many copies of it or none.
spec fn yet_to_arrive(sent: [Term], arrivals: Arrivals, goal: Goal) -> Int {
  last = sent.last() else return 0
  number = sent.size - 1
  yet_to_arrive(sent[..number], arrivals, goal)
    + if arrivals.has(number) { 0 } else { goal.worth(last) }
}

proof fn sending_adds(sent: [Term], later: [Term], arrivals: Arrivals, goal: Goal) {
  require sent.is_prefix_of(later), arrivals.horizon() <= sent.size
  decreases later.size
  claim yet_to_arrive(later, arrivals, goal)
    == yet_to_arrive(sent, arrivals, goal) + goal.total(later) - goal.total(sent)

  if later.size > sent.size { sending_adds(sent, later[..later.size - 1], arrivals, goal) }
}

proof fn arriving_removes(
  sent: [Term],
  before: Arrivals,
  after: Arrivals,
  number: Size?,
  goal: Goal,
) {
  require Size.of(sent.size) is not none
  require every n: Size { after.has(n) == (n == number or before.has(n)) }
  claim yet_to_arrive(sent, after, goal)
    == yet_to_arrive(sent, before, goal)
      - if number is some(n) and n < sent.size and not before.has(n) {
        goal.worth(sent[n])
      } else {
        0
      }

  if sent.size > 0 {
    arriving_removes(sent[..sent.size - 1], before, after, number, goal)
  }
}

// What these lemmas need to know of a step in which `before[at]` becomes `member`.
pub spec fn is_exchange(before: [Worker], at: Int, member: Worker, incoming: Packet?) -> Bool {
  links_agree(before)
    and 0 <= at < before.size
    and keeps_numbering(before[at], member, incoming)
    and keeps_arrivals(before[at], member, incoming)
    and if incoming is some(packet) { packet.to == at and is_genuine(packet, before) }
}

proof fn step_changes_link(
  from: Int,
  to: Int,
  before: [Worker],
  at: Int,
  member: Worker,
  incoming: Packet?,
  goal: Goal,
) {
  require is_exchange(before, at, member, incoming), 0 <= from < before.size, 0 <= to < before.size

  spec sent = goal.total(member.outbox.history[to]) - goal.total(before[at].outbox.history[to])
  claim in_transit(from, to, before.with_item_at(at, member), goal)
    == in_transit(from, to, before, goal)
      + (if from == at { sent } else { 0 })
      - if to == at and incoming?.from == from { gain(before[at], incoming, goal) } else { 0 }

  earlier = before[from].outbox.history[to]
  later = before.with_item_at(at, member)[from].outbox.history[to]
  arrivals = before[to].inbox.from[from]
  sending_adds(earlier, later, arrivals, goal)
  if to == at {
    arriving_removes(later, arrivals, member.inbox.from[from], number_from(incoming, from), goal)
  }
}

proof fn step_changes_sender(
  from: Int,
  before: [Worker],
  at: Int,
  member: Worker,
  incoming: Packet?,
  goal: Goal,
) {
  require is_exchange(before, at, member, incoming), 0 <= from < before.size

  spec sent = member.outbox.sent_worth(goal) - before[at].outbox.sent_worth(goal)
  spec arrived = if incoming?.from == from { gain(before[at], incoming, goal) } else { 0 }
  claim in_transit_from(from, before.with_item_at(at, member), goal)
    == in_transit_from(from, before, goal) + (if from == at { sent } else { 0 }) - arrived

  ids = range_list(0, before.size)
  after = before.with_item_at(at, member)
  earlier = before[from].outbox.history
  later = after[from].outbox.history
  prove every to in 0..before.size {
    in_transit(from, to, after, goal) - goal.total(later[to])
      == in_transit(from, to, before, goal)
        - goal.total(earlier[to])
        - if to == at { arrived } else { 0 }
  } by {
    step_changes_link(from, to, before, at, member, incoming, goal)
  }

  sum_differs_at(
    ids,
    at,
    to => in_transit(from, to, after, goal) - goal.total(later[to]),
    to => in_transit(from, to, before, goal) - goal.total(earlier[to]),
  )
  prove ids.sum(to => goal.total(later[to])) == after[from].outbox.sent_worth(goal)
  prove ids.sum(to => goal.total(earlier[to])) == before[from].outbox.sent_worth(goal)
  prove ids.sum(to => in_transit(from, to, after, goal) - goal.total(later[to]))
    == in_transit_from(from, after, goal) - ids.sum(to => goal.total(later[to]))
}

pub proof fn step_keeps_worth(
  before: [Worker],
  at: Int,
  member: Worker,
  incoming: Packet?,
  sources: [Size],
  goal: Goal,
) {
  require is_exchange(before, at, member, incoming)
  require keeps_worth(before[at], member, incoming, sources, goal)
  claim worth(before.with_item_at(at, member), goal)
    == worth(before, goal) + steps.reopened(before[at], member, sources, goal)

  ids = range_list(0, before.size)
  after = before.with_item_at(at, member)
  sent = member.outbox.sent_worth(goal) - before[at].outbox.sent_worth(goal)
  arrived = gain(before[at], incoming, goal)
  sender = incoming?.from else at
  prove every from in 0..before.size {
    in_transit_from(from, after, goal)
      == in_transit_from(from, before, goal)
        + (if from == at { sent } else { 0 })
        - if from == sender { arrived } else { 0 }
  } by {
    step_changes_sender(from, before, at, member, incoming, goal)
  }

  sum_differs_at(
    ids,
    at,
    from => in_transit_from(from, before, goal) + if from == at { sent } else { 0 },
    from => in_transit_from(from, before, goal),
  )
  sum_differs_at(
    ids,
    sender,
    from => in_transit_from(from, after, goal),
    from => in_transit_from(from, before, goal) + if from == at { sent } else { 0 },
  )
}

pub proof fn step_keeps_stage_worth(
  before: [Worker],
  at: Int,
  member: Worker,
  incoming: Packet?,
  sources: [Size],
  goal: Goal,
) {
  require safety.is_safe(before), is_exchange(before, at, member, incoming)
  require steps.keeps_stage(before[at], member, incoming), member.stage <= before[0].stage
  require keeps_worth(before[at], member, incoming, sources, goal)
  claim stage_worth(before.with_item_at(at, member), sources, goal)
    == stage_worth(before, sources, goal)

  stage = before[0].stage
  step_keeps_worth(before, at, member, incoming, sources, goal)
  prove yet_to_reopen(before.with_item_at(at, member), stage, sources, goal)
    == yet_to_reopen(before, stage, sources, goal)
      - steps.reopened(before[at], member, sources, goal)
}

// `worker_0` is what worker 0 becomes by beginning a stage.
pub proof fn stage_starts_from_settled(
  before: [Worker],
  worker_0: Worker,
  sources: [Size],
  goal: Goal,
) {
  require is_exchange(before, 0, worker_0, none),
    is_finished(before),
    worker_0.stage > before[0].stage
  require keeps_worth(before[0], worker_0, none, sources, goal)
  claim stage_worth(before.with_item_at(0, worker_0), sources, goal)
    == goal.reordered_total(all_settled(before), sources)

  step_keeps_worth(before, 0, worker_0, none, sources, goal)
  all_is_settled_at_end(before, sources, goal)
  all_settled_adds_up(before, sources, goal)
  prove yet_to_reopen(before, worker_0.stage, sources, goal)
    == before.sum(member => steps.reopening(member, sources, goal))
  prove yet_to_reopen(before.with_item_at(0, worker_0), worker_0.stage, sources, goal)
    == yet_to_reopen(before, worker_0.stage, sources, goal)
      - steps.reopening(before[0], sources, goal)
}

pub proof fn all_is_pending_at_start(workers: [Worker], sources: [Size], goal: Goal) {
  require every member in workers {
    member.stage == 0
      and member.settled.is_empty()
      and not member.outbox.has_backlog()
      and every count in member.outbox.sent_to { count == 0 }
  }

  claim stage_worth(workers, sources, goal) == workers.sum(member => member.pending.worth(goal))

  prove every from in 0..workers.size {
    every to in 0..workers.size { in_transit(from, to, workers, goal) == 0 }
  }

  prove every from in 0..workers.size { in_transit_from(from, workers, goal) == 0 }
  prove every member in workers { held_worth(member, goal) == member.pending.worth(goal) }
}

pub proof fn all_is_settled_at_end(workers: [Worker], sources: [Size], goal: Goal) {
  require is_ring(workers), is_finished(workers)
  claim worth(workers, goal) == workers.sum(member => member.settled.coefficient(goal.target))
  claim stage_worth(workers, sources, goal)
    == worth(workers, goal)
    == terms.coefficient_in(all_settled(workers), goal.target)

  all_settled_adds_up(workers, sources, goal)
  prove yet_to_reopen(workers, workers[0].stage, sources, goal) == 0
  prove every from in 0..workers.size {
    every to in 0..workers.size { in_transit(from, to, workers, goal) == 0 }
  }

  prove every member in workers {
    held_worth(member, goal) == member.settled.coefficient(goal.target)
  }
}
