// Drives a cluster one tick at a time over an unreliable network.
import ./cluster { Cluster, PacketId }
import ./conditions { Conditions }
import ./journey { Journey, Summary, Whereabouts }
import ./network { Network }
import ./problem { Problem }
import ./station { HoldLimit }
import ./steps

pub type Simulation {
  pub readonly cluster: Cluster,
  pub readonly now: Int = 0,
  pub readonly network: Network,
  pub readonly overdue: Map<Size, Summary> = Map(),  // by round
  pub readonly came_back: Map<Size, Int> = Map(),    // when each replaced token first got home
  conditions: Conditions,
  journey: Journey,                      // of the current round's token
  lost_tokens: Map<Size, Size> = Map(),  // the last worker to crash with each round's token

  // For each worker, the newest round whose token was put on the wire to it, and when the last of
  // those copies arrives. The wire holds too many terms to search at every tick.
  last_copies: List<(Size, Int)>,
}
  claim every method {
    @cluster.stages == old @cluster.stages and @cluster.formula == old @cluster.formula
  }
  claim every method { @conditions == old @conditions }
  claim @now >= 0 and @cluster.workers.size == @conditions.workers

  // Nothing more is recorded of a round once its line is final.
  claim every method {
    steps.keeps_verdicts((old @cluster).workers[0], @cluster.workers[0])
  }
  claim every method {
    every round: Size {
      if steps.is_final(round, (old @cluster).workers[0]) {
        @overdue.get(round) == (old @overdue).get(round)
          and @came_back.get(round) == (old @came_back).get(round)
      }
    }
  }

  // No worker holds a token for longer than the limit.
  claim all_may_hold_until(@cluster, @now)
  claim every member in @cluster.workers {
    member.station.hold_limit == @conditions.hold_limit
      and if member.station.held is not none { member.station.taken_at <= @now }
  }

  // One that's down couldn't pass a token on, so it has none once its outage has begun.
  claim every outage in @conditions.outages {
    if outage.from < @now < outage.until { not is_holding(@cluster, outage.worker) }
  }

spec fn all_may_hold_until(cluster: Cluster, tick: Int) -> Bool {
  every member in cluster.workers { steps.may_hold_until(member, tick) }
}

spec fn Simulation.holders_are_up(self) -> Bool {
  every outage in @conditions.outages {
    if outage.from <= @now < outage.until { not is_holding(@cluster, outage.worker) }
  }
}

spec fn is_holding(cluster: Cluster, worker: Int) -> Bool {
  0 <= worker < cluster.workers.size and cluster.workers[worker].station.held is not none
}

pub fn Simulation.new(given: Problem, take conditions: Conditions) -> Simulation {
  claim result.cluster.stages == given.stages and result.cluster.formula == given.formula
  claim result.conditions == old conditions

  slowest_lap = conditions.workers * conditions.max_delay
  Simulation {
    cluster: Cluster(
      given.stages,
      given.formula,
      conditions.workers,
      if conditions.timeout is some(ticks) { Int(ticks) } else { 4 * slowest_lap },
      conditions.hold_limit,
    ),
    network: Network(conditions),
    journey: Journey(:on_its_way_to(conditions.workers - 1), 0),
    last_copies: List.filled(conditions.workers, (Size(0), 0)),
    conditions,
  }
}

// Every run stops here, so that a deadline, which is at most three times as late, fits in an Int.
const last_tick = 1 << 60

// Runs until the leader announces completion, or until `max_ticks` have passed. Ticks in which
// nothing can happen are skipped. `on_lines_final` is called as in `tick`.
pub fn Simulation.run(edit self, max_ticks: Int? = none, on_lines_final: fn(Simulation) = ignore) {
  limit = max_ticks else last_tick
  while @cluster.leader().announcement is none and @now < limit {
    @now = @next_event(limit)
    if @now < limit { @tick(on_lines_final) }
  }
}

pub fn ignore(_simulation: Simulation) {}

// The first tick from now on in which anything can happen, or else `limit`.
fn Simulation.next_event(self, limit: Int) -> Int {
  claim result >= @now and all_may_hold_until(@cluster, result)
  claim every outage in @conditions.outages { outage.from < @now or result <= outage.from }

  var next = min(limit, @network.next_arrival() else limit)
  for outage in @conditions.outages {
    if outage.from >= @now { next = min(next, outage.from) }
    if outage.until >= @now { next = min(next, outage.until) }
  }

  for at, member in @cluster.workers {
    invariant every outage in @conditions.outages { outage.from < @now or next <= outage.from }
    invariant every seen in @cluster.workers[..at] { steps.may_hold_until(seen, next) }

    if next <= @now { break }
    if not @conditions.is_down(member.id, @now) { next = member.next_duty(next) }
  }

  max(next, @now)
}

// In one tick, each worker that's up takes in what has arrived, rewrites one term, and sends all
// that's due. `on_lines_final` is called as soon as a round ends without timing out and the next
// begins. Its token has overtaken all the earlier ones, so their rounds' lines can't change.
pub fn Simulation.tick(edit self, on_lines_final: fn(Simulation) = ignore) {
  require @cluster.leader().announcement is none

  going_down =
    @conditions.outages.filter(outage => outage.from == @now).map(outage => outage.worker)
  for at, worker in going_down {
    invariant every crashed in going_down[..at] { not is_holding(@cluster, crashed) }

    @crash(worker)
  }

  prove @holders_are_up()
  @deliver_arrivals()
  @take_steps(on_lines_final)
  if not @conditions.is_down(0, @now) { @check_timeout() }
  @transmit()
  if @cluster.leader().announcement is none { @follow_token() }
  @now += 1
}

// Each worker that's up rewrites one term, and passes on its token if that's due.
fn Simulation.take_steps(edit self, on_lines_final: fn(Simulation)) {
  proved require @holders_are_up()
  claim if succeeds { @holders_are_up() and all_may_hold_until(@cluster, @now + 1) }

  for worker in 0..@conditions.workers {
    invariant @holders_are_up()
    invariant every at in 0..worker { steps.may_hold_until(@cluster.workers[at], @now + 1) }

    if @conditions.is_down(worker, @now) { continue }
    if not @cluster.workers[worker].pending.is_empty() { _ = @cluster.act(worker, :work, @now) }
    if @cluster.workers[worker].station.held is not none {
      round = @cluster.leader().round()
      _ = @cluster.act(worker, :pass_token, @now)
      if @cluster.leader().round() != round { on_lines_final(self) }
    }
  }
}

fn Simulation.transmit(edit self) {
  proved require @holders_are_up(), all_may_hold_until(@cluster, @now + 1)
  claim @holders_are_up() and all_may_hold_until(@cluster, @now + 1)

  // A receipt that isn't lost is back by then, so nothing is resent without cause.
  resend_at = @now + 2 * Int(@conditions.max_delay)
  for worker in 0..@conditions.workers {
    if @conditions.is_down(worker, @now) { continue }
    while @cluster.act(worker, :transmit(resend_at), @now) is some(id) {
      invariant @holders_are_up()
      invariant all_may_hold_until(@cluster, @now + 1)

      arrival = @network.carry(edit @cluster, id, @now) else continue
      @note_sent(id, arrival)
    }
  }
}

fn Simulation.crash(edit self, worker: Size) {
  if @cluster.workers[worker].station.held is some(token) { @lost_tokens[token.round] = worker }
  _ = @cluster.act(worker, :crash, @now)
}

fn Simulation.note_sent(edit self, id: PacketId, arrival: Int) {
  packet = @cluster.wire[id]
  if packet.body is :token(token) and (token.round, arrival) > @last_copies[packet.to] {
    @last_copies[packet.to] = (token.round, arrival)
  }
}

fn Simulation.deliver_arrivals(edit self) {
  proved require @holders_are_up()
  claim @holders_are_up()

  while @network.take_arrived(@now) is some(id) {
    if @conditions.is_down(@cluster.wire[id].to, @now) {
      @network.lose(edit @cluster, id)
    } else {
      @deliver(id)
    }
  }
}

fn Simulation.deliver(edit self, id: PacketId) {
  proved require @holders_are_up()
  proved require @cluster.wire.get(id) is some(arrived)
    and not @conditions.is_down(arrived.to, @now)
  claim @holders_are_up()

  @network.deliver(edit @cluster, id, @now)
  if @cluster.workers[0].station.held?.round is some(round) and round < @cluster.leader().round() {
    _ = @came_back.get_or_insert(round, @now)
  }
}

fn Simulation.check_timeout(edit self) {
  proved require @holders_are_up(), all_may_hold_until(@cluster, @now + 1)
  claim @holders_are_up() and all_may_hold_until(@cluster, @now + 1)

  if @cluster.leader().announcement is not none or @now < @cluster.leader().deadline() { return }

  // Look first, since replacing a token throws away the copy that worker 0 may be resending.
  round = @cluster.leader().round()
  place = @find_token()
  _ = @cluster.act(0, :check_timeout, @now)
  if @cluster.leader().round() == round { return }

  // Worker 0 can replace a token only once it's back, so its outage is always over by the timeout.
  // To explain that timeout, stop where the token was left by the outage's last tick.
  if @conditions.is_down(0, @now - 1) {
    @overdue[round] = @journey.summary(@now - 1)
  } else {
    @journey.note(place, @now)
    @overdue[round] = @journey.summary(@now)
  }
}

// Notes where the token is at the end of a tick. It stays there through the ticks that are skipped,
// since no packet arrives in those, and no outage begins or ends.
fn Simulation.follow_token(edit self) {
  place = @find_token()
  if @cluster.leader().started_at == @now {
    @journey = Journey(place, @now)
  } else {
    @journey.note(place, @now)
  }
}

// Where the current round's token is, once this tick's packets have arrived.
fn Simulation.find_token(self) -> Whereabouts {
  round = @cluster.leader().round()
  next_stop = @cluster.workers.find_last_where(member => member.station.last_round < round)
    else panic("the round hasn't passed the leader")
  if @cluster.workers[next_stop].station.held?.round == round { return :held_by(next_stop) }

  // A token outlives its holder's crash if there's another copy on the wire, or one to be resent.
  last_stop = (next_stop + 1) % @cluster.workers.size
  is_resent = @cluster.workers[last_stop].station.outgoing?.round == round
  (newest_round, arrival) = @last_copies[next_stop]
  is_on_wire = newest_round == round and arrival > @now
  if @lost_tokens.get(round) == next_stop and not is_resent and not is_on_wire {
    :lost_by(next_stop)
  } else if @conditions.is_down(next_stop, @now) {
    :waiting_for(next_stop)
  } else if @conditions.is_down(last_stop, @now) and not is_on_wire {
    :waiting_for(last_stop)
  } else {
    :on_its_way_to(next_stop)
  }
}
