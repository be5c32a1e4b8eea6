// All the workers, and the packets that are on the wire between them. Its caller decides what
// happens next, and may lose, duplicate, delay or reorder any packet.
import ./answer { Goal }
import ./leader { Leader }
import ./ledger
import ./rewriting { Stage }
import ./safety
import ./station { HoldLimit }
import ./steps
import ./terms { Monomial, Polynomial, Term, coefficient_in }
import ./worker { Action, Packet, Worker }

pub type PacketId = Size

pub type Cluster {
  pub readonly workers: List<Worker>,
  pub readonly wire: Map<PacketId, Packet> = Map(),
  pub readonly stages: List<Stage>,
  pub readonly formula: ProofOnly<List<Term>>,

  // What each stage before worker 0's came to, in that stage's order of the symbols.
  pub readonly answers: ProofOnly<List<List<Term>>> = proof_only([]),
  next_id: PacketId = 0,
}
  claim safety.is_safe(@workers)
  claim every _, packet in @wire { safety.is_genuine(packet, @workers) }

  // Completion is announced only in the last stage.
  claim @answers.size == @workers[0].stage and @workers[0].stage < @stages.size
  claim if @workers[0].has_announced() { @workers[0].stage + 1 == @stages.size }

  // No worker begins a stage while any is still active in the one before, or a term of it has yet
  // to be taken in.
  claim safety.earlier_stages_are_over(@workers)
  claim every method {
    @workers[0].stage == (old @workers)[0].stage
      or (@workers[0].stage == (old @workers)[0].stage + 1 and safety.is_finished(old @workers))
  }

  // What worker 0 has recorded of a round doesn't change once its line is final.
  claim every method { steps.keeps_verdicts((old @workers)[0], @workers[0]) }

  // No part of a stage's formula is ever lost or doubled.
  claim answer.are_answers(@answers, @stages, @formula)
  claim every goal: Goal {
    stage = @stages[@answers.size]
    if goal.rules == stage.rules {
      ledger.stage_worth(@workers, stage.sources, goal)
        == goal.stage_total(stage, @formula, @answers)
    }
  }
  claim every method { @stages == old @stages and @formula == old @formula }

// Each worker starts with the terms of the formula that it's responsible for.
pub fn Cluster.new(
  take stages: List<Stage>,
  formula: [Term],
  size: Size,
  timeout: Int,
  hold_limit: HoldLimit?,
) -> Cluster {
  require size >= 1, stages.size >= 1
  claim result.stages == old stages and result.formula == formula
  claim result.workers.size == size and every member in result.workers {
    member.station.hold_limit == hold_limit and member.station.held is none
  }

  var shares = List.filled(size, Polynomial())
  for at, term in formula {
    invariant every goal: Goal {
      shares.sum(share => share.worth(goal)) == goal.total(formula[..at])
    }

    shares[rewriting.owner(term.monomial, stages[0].places, size)].add(term)
  }

  var workers = List<Worker>()
  for id in 0..size {
    invariant workers.size == id and every at, member in workers { steps.is_new(member, at, size) }
    invariant every at, member in workers { identical(member.pending, shares[at]) }
    invariant every member in workers { member.station.hold_limit == hold_limit }

    workers.push(Worker(id, size, shares[id], timeout, hold_limit))
  }

  proof safety.start_is_safe(workers)
  prove every goal: Goal {
    ledger.stage_worth(workers, stages[0].sources, goal) == goal.total(formula)
  } by {
    ledger.all_is_pending_at_start(workers, stages[0].sources, goal)
    prove workers.sum(member => member.pending.worth(goal))
      == shares.sum(share => share.worth(goal))
  }

  Cluster { workers, stages, formula: proof_only(formula) }
}

pub fn Cluster.leader(self) -> read Leader {
  // Completion is never announced while a worker is active, or a term has yet to be taken in.
  claim if result.announcement is not none { safety.is_finished(@workers) }

  // So any term that's still on the wire is a repeat, which its receiver will ignore.
  claim if result.announcement is not none {
    every _, packet in @wire {
      if packet.body is :term(number, _, _) {
        @workers[packet.to].inbox.from[packet.from].has(number)
      }
    }
  }

  proof safety.announcement_is_true(@workers)
  @workers[0].leader else panic("worker 0 leads")
}

// Returns the packet that the worker puts on the wire, if any.
pub fn Cluster.act(edit self, at: Size, action: Action, now: Int) -> PacketId? {
  require at < @workers.size
  claim @workers.size == old @workers.size
    and every id, member in @workers { steps.keeps_clock((old @workers)[id], member) }
  claim if action is :pass_token { steps.may_hold_until(@workers[at], now + 1) }
  claim if action is :crash { @workers[at].station.held is none }

  spec before = @workers
  sent = @workers[at].act(action, @stages, now) catch e {
    proof step_keeps_claims(before, at, @workers[at], none, @stages[@workers[0].stage].sources)
    fail e
  }

  proof step_keeps_claims(before, at, @workers[at], none, @stages[@workers[0].stage].sources)
  @answers = proof_only(
    if @workers[0].stage == before[0].stage {
      @answers
    } else {
      @answers + [ledger.all_settled(before)]
    }
  )
  prove if @workers[0].stage != before[0].stage {
    answer.are_answers(@answers, @stages, @formula)
  } by {
    finished_stage_has_answer(old self)
  }

  @put_on_wire(try sent)
}

// Returns the receipt that the receiver puts on the wire, if any.
pub fn Cluster.deliver(edit self, id: PacketId, now: Int) -> PacketId? {
  // Nothing that's left over from an earlier stage changes its receiver.
  claim if (old @wire).get(id) is some(leftover) and safety.is_left_over(leftover, old @workers) {
    steps.is_unmoved((old @workers)[leftover.to], @workers[leftover.to])
  }

  // Only its receiver can take a token.
  claim @workers.size == old @workers.size and every at, member in @workers {
    steps.keeps_clock((old @workers)[at], member)
      or ((old @wire).get(id)?.to == at and steps.starts_clock((old @workers)[at], member, now))
  }

  packet = @wire.swap_remove(id) else panic("the packet is on the wire")
  at = packet.to
  spec before = @workers
  spec delivered = packet
  receipt = @workers[at].receive(packet, @stages, now)
  proof step_keeps_claims(before, at, @workers[at], delivered, @stages[@workers[0].stage].sources)
  @put_on_wire(try receipt)
}

proof fn step_keeps_claims(
  before: [Worker],
  at: Int,
  member: Worker,
  incoming: Packet?,
  sources: [Size],
) {
  require safety.is_safe(before), 0 <= at < before.size, steps.is_step(before[at], member, incoming)
  require if incoming is some(packet) { packet.to == at and safety.is_genuine(packet, before) }

  spec after = before.with_item_at(at, member)
  claim safety.is_safe(after)
  claim after[0].stage == before[0].stage
    or (incoming is none
      and at == 0
      and steps.ends_stage(before[0], member)
      and safety.is_finished(before))
  claim every packet: Packet {
    if safety.is_genuine(packet, before) or steps.may_send(member, packet) {
      safety.is_genuine(packet, after)
    }
  }

  claim every goal: Goal {
    if steps.keeps_worth(before[at], member, incoming, sources, goal)
        and member.stage <= before[0].stage {
      ledger.stage_worth(after, sources, goal) == ledger.stage_worth(before, sources, goal)
    }
  } by {
    ledger.step_keeps_stage_worth(before, at, member, incoming, sources, goal)
  }

  // A new stage's formula is all that the workers had settled.
  claim every goal: Goal {
    if steps.keeps_worth(before[at], member, incoming, sources, goal)
        and member.stage > before[0].stage {
      ledger.stage_worth(after, sources, goal)
        == goal.reordered_total(ledger.all_settled(before), sources)
    }
  } by {
    ledger.stage_starts_from_settled(before, member, sources, goal)
  }

  safety.stage_waits(before, at, member, incoming)
  safety.step_is_safe(before, at, member, incoming)
}

// What the workers have settled is the stage's answer, whether or not it has been combined.
proof fn finished_stage_has_answer(cluster: Cluster) {
  require safety.is_finished(cluster.workers)
  claim every sum: List<Term> {
    if every monomial: Monomial {
      coefficient_in(sum, monomial)
        == cluster.workers.sum(member => member.settled.coefficient(monomial))
    } {
      answer.are_answers(cluster.answers + [sum], cluster.stages, cluster.formula)
    }
  }

  claim answer.are_answers(
    cluster.answers + [ledger.all_settled(cluster.workers)],
    cluster.stages,
    cluster.formula,
  )

  stage = cluster.stages[cluster.answers.size]
  prove every goal: Goal {
    if goal.rules == stage.rules {
      cluster.workers.sum(member => member.settled.coefficient(goal.target))
        == coefficient_in(ledger.all_settled(cluster.workers), goal.target)
        == goal.stage_total(stage, cluster.formula, cluster.answers)
    }
  } by {
    ledger.all_is_settled_at_end(cluster.workers, stage.sources, goal)
  }
}

pub fn Cluster.lose(edit self, id: PacketId) { _ = @wire.swap_remove(id) }

pub fn Cluster.duplicate(edit self, id: PacketId) -> PacketId { @put_on_wire(@wire[id]) }

fn Cluster.put_on_wire(edit self, take packet: Packet) -> PacketId {
  proved require safety.is_genuine(packet, @workers)

  id = @next_id
  @next_id += 1
  @wire[id] = packet
  id
}

// The terms that no rule matches, from every worker. Once the leader announces, it's the answer.
pub fn Cluster.settled(self) -> List<Term> {
  claim terms.is_combined(result)
  claim if @workers[0].has_announced() {
    @answers.size + 1 == @stages.size and answer.are_answers(@answers + [result], @stages, @formula)
  } by {
    safety.announcement_is_true(@workers)
    finished_stage_has_answer(self)
  }

  var sum = Polynomial()
  for at, member in @workers {
    invariant every monomial: Monomial {
      sum.coefficient(monomial) == @workers[..at].sum(done => done.settled.coefficient(monomial))
    }

    sum.add_all(member.settled.terms())
  }

  sum.terms()
}
