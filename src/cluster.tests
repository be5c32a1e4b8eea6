import random
import ./model
import ./problem { Problem }

type Workers = Int where 1 <= it <= 4
type ShortHold = Int where 0 <= it <= 50

// Looks at the real state of every worker, which no token can.
fn Cluster.has_work_left(self) -> Bool {
  sent = @workers.sum(member => member.outbox.sent)
  @workers.any(member => not member.is_idle())
    or sent != @workers.sum(member => member.inbox.received)
}

// Packets are picked in any order, so some wait a very long time.
fn Cluster.take_random_step(edit self, edit rng: random.Rng, now: Int) {
  at = rng.below(@workers.size)
  packet = rng.choice(@wire.keys())
  match rng.below(24) {
    0..=7 => if packet is some(id) { _ = @deliver(id, now) }
    8..=9 => if packet is some(id) { @lose(id) }
    10 => if packet is some(id) { _ = @duplicate(id) }
    11..=12 => _ = @act(at, :work, now)
    13..=17 => _ = @act(at, :transmit(now + 60), now)
    18..=21 => _ = @act(at, :pass_token, now)
    22 => _ = @act(at, :check_timeout, now)
    else => if rng.below(4) == 0 { _ = @act(at, :crash, now) }
  }
}

fn check_random_order(
  edit rng: random.Rng,
  given: Problem,
  expected: [Term],
  size: Workers,
  hold_limit: HoldLimit? = none,
) {
  var cluster = Cluster(given.stages, given.formula, size, timeout: 20, hold_limit: hold_limit)
  var now = 0
  while cluster.leader().announcement is none {
    stage = cluster.workers[0].stage
    was_over = not cluster.has_work_left() and cluster.workers.all(member => member.stage == stage)
    cluster.take_random_step(edit rng, now)
    expect was_over or cluster.workers.all(member => member.stage <= stage)
    now += 1
    expect now < 1_000_000
  }

  expect not cluster.has_work_left()
  expect cluster.settled() == expected

  // The packets that are still on the wire are only repeats.
  for later in now..now + 200 {
    cluster.take_random_step(edit rng, later)
    expect not cluster.has_work_left()
  }

  expect cluster.settled() == expected
}

test "in any order of events, the announcement comes, and only with the right answer" (
  seed: u64,
  size: Workers,
) {
  var rng = random.new(seed)
  given = model.random_problem(edit rng)
  check_random_order(edit rng, given, model.answer(given), size)
}

test "in any order of events, each stage waits for the one before" (seed: u64, size: Workers) {
  var rng = random.new(seed)
  calculation = model.random_calculation(edit rng)
  check_random_order(edit rng, calculation.given, calculation.answer, size)
}

test "in any order of events, a token that busy workers pass on ends no stage early" (
  seed: u64,
  size: Workers,
  hold_limit: ShortHold,
) {
  var rng = random.new(seed)
  calculation = model.random_calculation(edit rng)
  check_random_order(edit rng, calculation.given, calculation.answer, size, hold_limit)
}
