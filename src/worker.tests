import ./helpers { term }
import ./rewriting { Rule }
import ./terms { Power }

fn worker_with(id: Size, workers: Size, share: [Term], hold_limit: HoldLimit? = none) -> Worker {
  var sum = Polynomial()
  for part in share { sum.add(part) }
  Worker(id, workers, sum, timeout: 100, hold_limit: hold_limit)
}

fn stage_with(take rules: List<Rule>) -> Stage {
  order = List.filled_by(rules.first()?.pattern.size else 1, symbol => Size(symbol))
  Stage(rules, sources: order, places: order)
}

fn stages(count: Size) -> List<Stage> { List.filled(count, stage_with([])) }

fn Worker.next_packet(edit self, now: Int = 0) -> Packet? { @transmit(now, resend_at: now + 1000) }

fn token_packet(token: Token) -> Packet {
  Packet { from: 0, to: token.unvisited - 1, body: :token(token) }
}

test "a repeated term gets another receipt, and changes nothing else" {
  var worker = worker_with(1, 2, [])
  packet = Packet { from: 0, to: 1, body: :term(0, term(5, [1]), 0) }
  for _ in 0..3 {
    expect worker.receive(packet, stages(1), 0) == Packet { from: 1, to: 0, body: :term_receipt(0) }
  }

  expect worker.pending.terms() == [term(5, [1])] and worker.inbox.received == 1

  worker.work(stage_with([]))
  _ = worker.receive(packet, stages(1), 0)
  expect worker.is_idle() and worker.settled.terms() == [term(5, [1])]
}

test "each part of a rewritten term goes to its owner" {
  parts = List.filled_by(9, power => term(1, [Power(power)]))
  var worker = worker_with(1, 3, [term(1, [9])]), sent = List<Term>()
  worker.work(stage_with([Rule { pattern: [9], replacement: parts }]))
  while worker.next_packet() is some(packet) {
    :term(_, part, _) = packet.body else panic("worker 1 has no token")
    expect packet.to == rewriting.owner(part.monomial, [0], 3) and packet.to != 1
    sent.push(part)
  }

  expect worker.pending.terms().all(part => rewriting.owner(part.monomial, [0], 3) == 1)
  expect (sent + worker.pending.terms()).sorted_by(part => part.monomial[0]) == parts
  expect worker.outbox.sent == sent.size
}

test "a worker that can't rewrite a term stays active" {
  var worker = worker_with(0, 1, [term(1, [1, Int.max_value()])])
  rule = Rule { pattern: [1, 0], replacement: [term(1, [0, 1])] }
  expect worker.work(stage_with([rule])) fails rewriting.PowerTooLarge {}
  expect not worker.is_idle()
}

test "an active worker keeps the token until it's idle" {
  var worker = worker_with(1, 2, [term(1, [1])])
  _ = worker.receive(token_packet(Token { round: 1, since: 0, unvisited: 2 }), stages(1), 0)
  worker.pass_token(stages(1), 0)
  expect worker.next_packet() is none

  worker.work(stage_with([]))
  worker.pass_token(stages(1), 0)
  expect worker.next_packet()
    == Packet { from: 1, to: 0, body: :token(Token { round: 1, since: 0, unvisited: 1 }) }
}

test "the leader starts a round that looks back to the last one that came home" {
  var worker = worker_with(0, 3, [])
  expect worker.next_packet() == token_packet(Token { round: 1, since: 0, unvisited: 3 })

  _ = worker.receive(
    token_packet(Token { round: 1, since: 0, unvisited: 1, sent: 1 }),
    stages(1),
    0,
  )
  worker.pass_token(stages(1), 9)
  expect worker.next_packet(9) == token_packet(Token { round: 2, since: 1, unvisited: 3 })

  worker.check_timeout(109)
  expect worker.next_packet(109) == token_packet(Token { round: 3, since: 1, unvisited: 3 })
}

test "a busy leader doesn't replace the token in its hand, unless a crash loses it" {
  var worker = worker_with(0, 1, [term(1, [1])])
  _ = worker.receive(worker.next_packet() else panic("round 1 has started"), stages(1), 0)
  worker.check_timeout(500)
  expect worker.leader?.round() == 1

  worker.crash()
  worker.check_timeout(500)
  expect worker.leader?.round() == 2
}

test "a leader that holds its token behind a full link waits only to resend" {
  parts = List.filled_by(300, power => term(1, [0, Power(power)]))
  var worker = worker_with(0, 2, [term(1, [1, 0])])
  while not worker.pending.is_empty() {
    expect worker.next_duty(5000) == 0
    worker.work(stage_with([Rule { pattern: [1, 0], replacement: parts }]))
  }

  while worker.next_packet() is not none {}
  expect worker.next_duty(5000) == 100  // Its token is overdue then.

  _ = worker.receive(token_packet(Token { round: 1, since: 0, unvisited: 1 }), stages(1), 0)
  expect not worker.is_idle() and worker.next_duty(5000) == 1000
}

// A worker of two that has settled one term, and is still in the first stage.
fn settled_worker(id: Size) -> Worker {
  var worker = worker_with(id, 2, [term(3, [1])])
  worker.work(stage_with([]))
  worker
}

test "the leader begins the next stage as it ends one, and sends its token at once" {
  var worker = settled_worker(0)
  _ = worker.receive(token_packet(Token { round: 1, since: 0, unvisited: 1 }), stages(2), 0)
  worker.pass_token(stages(2), 9)
  expect worker.stage == 1 and not worker.has_announced()
  expect worker.pending.terms() == [term(3, [1])] and worker.settled.is_empty()
  expect worker.next_packet(9) == token_packet(Token { round: 2, since: 1, unvisited: 2, stage: 1 })
}

test "a token begins its stage once, and that neither counts a term nor wakes the worker" {
  var worker = settled_worker(1)
  packet = token_packet(Token { round: 2, since: 1, unvisited: 2, stage: 1 })
  _ = worker.receive(packet, stages(2), 0)
  expect worker.stage == 1 and worker.pending.terms() == [term(3, [1])]
  expect worker.inbox.received == 0 and worker.station.woken_after is none

  worker.work(stage_with([]))
  _ = worker.receive(
    each(packet, token_packet(Token { round: 1, since: 0, unvisited: 2 })),
    stages(2),
    0,
  )
  expect worker.stage == 1 and worker.is_idle() and worker.settled.terms() == [term(3, [1])]
}

test "a new term begins its stage, and one that's resent from the stage before doesn't" {
  var worker = settled_worker(1)
  _ = worker.receive(Packet { from: 0, to: 1, body: :term(0, term(4, [1]), 0) }, stages(2), 0)
  worker.work(stage_with([]))

  _ = worker.receive(Packet { from: 0, to: 1, body: :term(0, term(4, [1]), 1) }, stages(2), 0)
  expect worker.stage == 0 and worker.is_idle()

  _ = worker.receive(Packet { from: 0, to: 1, body: :term(1, term(10, [1]), 1) }, stages(2), 0)
  expect worker.stage == 1 and worker.pending.terms() == [term(17, [1])]
}

// A worker of two with a term that it never gets around to.
fn busy_worker(id: Size, hold_limit: HoldLimit) -> Worker {
  worker_with(id, 2, [term(1, [1])], hold_limit)
}

fn Worker.receive_token(edit self, round: Size, now: Int) {
  _ = @receive(token_packet(Token { round, since: 0, unvisited: @id + 1 }), stages(1), now)
}

// The tick in which it gives up its token, if it does no work from tick `from` on.
fn Worker.tick_of_passing(edit self, from: Int) -> Int? {
  for now in from..100 {
    @pass_token(stages(1), now)
    if @station.held is none { return now }
  }

  none
}

test "a busy worker passes the token on at its limit, and keeps its work" {
  limit = each(0, 1, 7)
  var worker = busy_worker(1, limit)
  worker.receive_token(round: 1, now: 10)
  expect worker.tick_of_passing(from: 10) == 10 + limit
  expect worker.next_packet(10 + limit)?.body
    == :token(Token { round: 1, since: 0, unvisited: 1, busy: [1] })
  expect worker.pending.terms() == [term(1, [1])]
}

test "a worker that's idle doesn't wait for its limit" {
  var worker = busy_worker(1, 7)
  worker.receive_token(round: 1, now: 10)
  worker.work(stage_with([]))
  expect worker.tick_of_passing(from: 10) == 10
  expect worker.station.outgoing?.busy == []
}

test "a repeat doesn't restart the ticks, but a newer token or a copy after a crash does" {
  (round, is_lost, tick) = each((1, false, 17), (2, false, 17), (3, false, 21), (2, true, 21))
  var worker = busy_worker(1, 7)
  worker.receive_token(round: 2, now: 10)
  if is_lost { worker.crash() }
  worker.receive_token(round, now: 14)
  expect worker.tick_of_passing(from: 14) == tick
}

test "a busy leader starts a new round at its limit, and ends no stage" {
  var worker = busy_worker(0, 7)
  worker.receive_token(round: 1, now: 10)
  worker.pass_token(stages(each(1, 2)), 17)
  expect worker.stage == 0 and not worker.has_announced()
  expect worker.next_packet(17) == token_packet(Token { round: 2, since: 1, unvisited: 2 })
}

test "a worker that holds the token behind a full link has a duty at its limit" {
  parts = List.filled_by(300, power => term(1, [0, Power(power)]))
  var worker = worker_with(0, 2, [term(1, [1, 0])], hold_limit: 7)
  while not worker.pending.is_empty() {
    worker.work(stage_with([Rule { pattern: [1, 0], replacement: parts }]))
  }

  while worker.next_packet() is not none {}
  worker.receive_token(round: 1, now: 10)
  expect not worker.is_idle() and worker.next_duty(5000) == 17
}
