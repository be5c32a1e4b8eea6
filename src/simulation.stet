// Drives a cluster one tick at a time over an unreliable network, and tells a tracker what happens.
import ./cluster { Cluster, PacketId }
import ./conditions { Conditions }
import ./network { Network }
import ./problem { Problem }
import ./rewriting
import ./steps
import ./tracker { Story, Tracker }

pub type Simulation {
  pub readonly cluster: Cluster,
  pub readonly now: Int = 0,
  pub readonly network: Network,
  conditions: Conditions,
  tracker: Tracker,
}
  claim every method {
    @cluster.stages == old @cluster.stages and @cluster.formula == old @cluster.formula
  }
  claim every method { @conditions == old @conditions }
  claim @now >= 0 and @cluster.workers.size == @conditions.workers

  // Nothing more is recorded of a round once its line is final.
  claim every method {
    steps.keeps_verdicts((old @cluster).workers[0], @cluster.workers[0])
  }
  claim every method {
    every round: Size {
      if steps.is_final(round, (old @cluster).workers[0]) {
        @tracker.agrees_on(round, old @tracker)
      }
    }
  }

  // No worker holds a token for longer than the limit.
  claim all_may_hold_until(@cluster, @now)
  claim every member in @cluster.workers {
    member.station.hold_limit == @conditions.hold_limit
      and if member.station.held is not none { member.station.taken_at <= @now }
  }

  // One that's down couldn't pass a token on, so it has none once its outage has begun.
  claim every outage in @conditions.outages {
    if outage.from < @now < outage.until { not is_holding(@cluster, outage.worker) }
  }

spec fn all_may_hold_until(cluster: Cluster, tick: Int) -> Bool {
  every member in cluster.workers { steps.may_hold_until(member, tick) }
}

spec fn Simulation.holders_are_up(self) -> Bool {
  every outage in @conditions.outages {
    if outage.from <= @now < outage.until { not is_holding(@cluster, outage.worker) }
  }
}

spec fn is_holding(cluster: Cluster, worker: Int) -> Bool {
  0 <= worker < cluster.workers.size and cluster.workers[worker].station.held is not none
}

pub fn Simulation.new(given: Problem, take conditions: Conditions) -> Simulation {
  claim result.cluster.stages == given.stages and result.cluster.formula == given.formula
  claim result.conditions == old conditions

  slowest_lap = conditions.workers * conditions.max_delay
  Simulation {
    cluster: Cluster(
      given.stages,
      given.formula,
      conditions.workers,
      if conditions.timeout is some(ticks) { Int(ticks) } else { 4 * slowest_lap },
      conditions.hold_limit,
    ),
    network: Network(conditions),
    tracker: Tracker(conditions),
    conditions,
  }
}

// What happened to a round's token, or none unless that round has timed out.
pub fn Simulation.story(self, round: Size) -> Story? { @tracker.story(round, @cluster.leader()) }

// Every run stops here, so that a deadline, which is at most three times as late, fits in an Int.
const last_tick = 1 << 60

pub type RunEnd = announced | out_of_ticks(ticks: Int) | power_too_large

// Runs until the leader announces completion, `max_ticks` have passed or a rewrite fails. Ticks in
// which nothing can happen are skipped. `on_lines_final` is called as in `tick`.
pub fn Simulation.run(
  edit self,
  max_ticks: Int? = none,
  on_lines_final: fn(Simulation) = ignore,
) -> RunEnd {
  claim if result is :announced { @cluster.workers[0].has_announced() }

  limit = max_ticks else last_tick
  while @cluster.leader().announcement is none {
    @now = @next_event(limit)
    if @now >= limit { return :out_of_ticks(@now) }
    @tick(on_lines_final) catch rewriting.PowerTooLarge(_) { return :power_too_large }
  }

  :announced
}

pub fn ignore(_simulation: Simulation) {}

// The first tick from now on in which anything can happen, or else `limit`.
fn Simulation.next_event(self, limit: Int) -> Int {
  claim result >= @now and all_may_hold_until(@cluster, result)
  claim every outage in @conditions.outages { outage.from < @now or result <= outage.from }

  var next = min(limit, @network.next_arrival() else limit)
  for outage in @conditions.outages {
    if outage.from >= @now { next = min(next, outage.from) }
    if outage.until >= @now { next = min(next, outage.until) }
  }

  for at, member in @cluster.workers {
    invariant every outage in @conditions.outages { outage.from < @now or next <= outage.from }
    invariant every seen in @cluster.workers[..at] { steps.may_hold_until(seen, next) }

    if next <= @now { break }
    if not @conditions.is_down(member.id, @now) { next = member.next_duty(next) }
  }

  max(next, @now)
}

// In one tick, each worker that's up takes in what has arrived, rewrites one term, and sends all
// that's due. `on_lines_final` is called as soon as a round ends without timing out and the next
// begins. Its token has overtaken all the earlier ones, so their rounds' lines can't change.
pub fn Simulation.tick(edit self, on_lines_final: fn(Simulation) = ignore) {
  require @cluster.leader().announcement is none

  going_down =
    @conditions.outages.filter(outage => outage.from == @now).map(outage => outage.worker)
  for at, worker in going_down {
    invariant every crashed in going_down[..at] { not is_holding(@cluster, crashed) }

    @crash(worker)
  }

  prove @holders_are_up()
  @deliver_arrivals()
  @take_steps(on_lines_final)
  if not @conditions.is_down(0, @now) { @check_timeout() }
  @transmit()
  @tracker.note_end_of_tick(@cluster, @conditions, @now)
  @now += 1
}

fn Simulation.crash(edit self, worker: Size) {
  @tracker.note_crash(@cluster.workers[worker])
  _ = @cluster.act(worker, :crash, @now)
}

fn Simulation.deliver_arrivals(edit self) {
  proved require @holders_are_up()
  claim @holders_are_up()

  while @network.take_arrived(@now) is some(id) {
    if @conditions.is_down(@cluster.wire[id].to, @now) {
      @network.lose(edit @cluster, id)
    } else {
      @deliver(id)
    }
  }
}

fn Simulation.deliver(edit self, id: PacketId) {
  proved require @holders_are_up()
  proved require @cluster.wire.get(id) is some(arrived)
    and not @conditions.is_down(arrived.to, @now)
  claim @holders_are_up()

  @network.deliver(edit @cluster, id, @now)
  @tracker.note_delivery(@cluster, @now)
}

// Each worker that's up rewrites one term, and passes on its token if that's due.
fn Simulation.take_steps(edit self, on_lines_final: fn(Simulation)) {
  proved require @holders_are_up()
  claim if succeeds { @holders_are_up() and all_may_hold_until(@cluster, @now + 1) }

  for worker in 0..@conditions.workers {
    invariant @holders_are_up()
    invariant every at in 0..worker { steps.may_hold_until(@cluster.workers[at], @now + 1) }

    if @conditions.is_down(worker, @now) { continue }
    if not @cluster.workers[worker].pending.is_empty() { _ = @cluster.act(worker, :work, @now) }
    if @cluster.workers[worker].station.held is not none {
      round = @cluster.leader().round()
      _ = @cluster.act(worker, :pass_token, @now)
      if @cluster.leader().round() != round { on_lines_final(self) }
    }
  }
}

fn Simulation.check_timeout(edit self) {
  proved require @holders_are_up(), all_may_hold_until(@cluster, @now + 1)
  claim @holders_are_up() and all_may_hold_until(@cluster, @now + 1)

  if @cluster.leader().announcement is not none or @now < @cluster.leader().deadline() { return }

  // Look first, since replacing a token throws away the copy that worker 0 may be resending.
  round = @cluster.leader().round()
  place = @tracker.find_token(@cluster, @conditions, @now)
  _ = @cluster.act(0, :check_timeout, @now)
  if @cluster.leader().round() != round { @tracker.note_timeout(round, place, @conditions, @now) }
}

fn Simulation.transmit(edit self) {
  proved require @holders_are_up(), all_may_hold_until(@cluster, @now + 1)
  claim @holders_are_up() and all_may_hold_until(@cluster, @now + 1)

  // A receipt that isn't lost is back by then, so nothing is resent without cause.
  resend_at = @now + 2 * Int(@conditions.max_delay)
  for worker in 0..@conditions.workers {
    if @conditions.is_down(worker, @now) { continue }
    while @cluster.act(worker, :transmit(resend_at), @now) is some(id) {
      invariant @holders_are_up()
      invariant all_may_hold_until(@cluster, @now + 1)

      arrival = @network.carry(edit @cluster, id, @now) else continue
      @tracker.note_sent(@cluster.wire[id], arrival)
    }
  }
}
