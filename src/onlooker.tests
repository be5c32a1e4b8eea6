// Watches a run from outside, between its ticks, and writes what the report should say of each
// round. It reads neither the counts that a token carries nor the records that the report is made
// from, and works out for itself when each round has to end.
import ./conditions { Conditions }
import ./rewriting
import ./simulation { Simulation }

// A worker's counts as a round passed it. Nothing changes them in the rest of that tick.
data Visit { sent: Int = 0, received: Int = 0, is_busy: Bool = false }

// A token that a worker has in its hands, and the tick in which it arrived.
data Holding { round: Int, from: Int }

// `since` is the last round that had come home when this one began.
data Lap {
  since: Int,
  stage: Int = 0,
  from: Int,
  until: Int? = none,
  is_timed_out: Bool = false,
  places: List<Text> = [],  // where its token was at each tick, up to the one that's described
}

// What had happened before a stage began.
data Start {
  rounds: Int,
  sent: List<List<Size>>,  // by sender and receiver
  received: List<Int>,
}

fn start_after(rounds: Int, simulation: Simulation) -> Start {
  Start {
    rounds,
    sent: simulation.cluster.workers.map(member => member.outbox.sent_to),
    received: simulation.cluster.workers.map(member => member.inbox.received),
  }
}

type Onlooker {
  conditions: Conditions,
  stages: Int,
  starts: List<Start>,
  told: List<Int>,  // the latest stage that each worker has heard of
  patience: Int,
  visits: Map<(Int, Int), Visit>,       // by worker and round, where round 0 is the start
  holdings: Map<Int, Holding> = Map(),  // by worker
  laps: List<Lap> = [Lap { since: 0, from: 0 }],
  dropped_by: Int? = none,  // who went down with the current token, if nobody has had it since
  returns: Map<Int, Int> = Map(),  // when each replaced token first got home, by round
  has_overflowed: Bool = false,  // whether a power has stopped the run partway through a tick
}

// What a token should bring home. A line doesn't show all of that, such as counts that match.
pub data Tally { since: Int, sent: Int, received: Int, woken: List<Int> }

pub data Account {
  lines: List<Text>,     // one for each round
  tallies: List<Tally>,  // one for each inconclusive round
}

// Runs until the end, or until the run is stopped.
pub fn watch(
  edit simulation: Simulation,
  conditions: Conditions,
  max_ticks: Int? = none,
  on_lines_final: fn(Simulation) = simulation.ignore,
) -> Account {
  slowest_lap = conditions.workers * Int(conditions.max_delay)
  var onlooker = Onlooker {
    conditions,
    stages: simulation.cluster.stages.size,
    starts: [start_after(0, simulation)],
    told: List.filled(conditions.workers, 0),
    patience: if conditions.timeout is some(ticks) { Int(ticks) } else { 4 * slowest_lap },
    visits: Map.of(simulation.cluster.workers, member => ((Int(member.id), 0), Visit {})),
  }

  while onlooker.laps[onlooker.laps.size - 1].until is none {
    expect simulation.now < 1_000_000 and simulation.cluster.leader().announcement is none
    if onlooker.has_overflowed or simulation.now == max_ticks { break }
    onlooker.watch_tick(edit simulation, on_lines_final)
  }

  rounds = List.filled_by(onlooker.laps.size, at => at + 1)
  lines = rounds.map(round => onlooker.line(round))
  inconclusive = rounds.filter(round => lines[round - 1].contains("inconclusive"))
  Account { lines, tallies: inconclusive.map(round => onlooker.tally(round)) }
}

fn Onlooker.watch_tick(edit self, edit simulation: Simulation, on_lines_final: fn(Simulation)) {
  tick = simulation.now
  round = @laps.size
  if holder(simulation, round) is some(worker) and @is_down(worker, tick) { @dropped_by = worker }

  was_sending = simulation.cluster.workers[0].station.outgoing?.round == round
  tokens = tokens_on_wire(simulation)
  passed_before = simulation.cluster.workers.map(member => Int(member.station.last_round))
  receipts = homeward_receipts(simulation, round)
  stage = @starts.size - 1
  news = news_of_stage(simulation, @starts[stage])
  simulation.tick(on_lines_final) catch rewriting.PowerTooLarge(_) { @has_overflowed = true }
  for (id, worker) in news {
    if not simulation.cluster.wire.has(id) and not @is_down(worker, tick) { @told[worker] = stage }
  }

  @holdings = @holdings.filter((worker, _) => not @is_down(worker, tick))
  for (id, worker, arrived) in tokens {
    if simulation.cluster.wire.has(id) or @is_down(worker, tick) { continue }
    if arrived <= (@holdings.get(worker)?.round else passed_before[worker]) { continue }
    @holdings[worker] = Holding { round: arrived, from: tick }
    if worker == 0 and arrived < round and not @returns.has(arrived) { @returns[arrived] = tick }
  }

  for worker, member in simulation.cluster.workers {
    passed = Int(member.station.last_round)
    if @has_overflowed and passed == passed_before[worker] { continue }  // It may have had no turn.
    is_busy = not (member.is_idle() or member.stage > stage)
    expect passed == (@release(worker, is_busy, tick) else passed_before[worker])
    expect member.station.held?.round == @holdings.get(worker)?.round
    if @visits.has((worker, passed)) { continue }
    expect (not is_busy or @conditions.hold_limit is not none) and not @is_down(worker, tick)
    @visits[(worker, passed)] = Visit {
      sent: member.outbox.sent,
      received: member.inbox.received,
      is_busy,
    }

    if passed == round { @dropped_by = none }
  }

  is_overdue = tick >= @laps[round - 1].from + @patience and not @has_overflowed
  if @visits.has((0, round)) {
    @laps[round - 1].until = tick
    if @doubts(round).is_empty() {
      if @starts.size == @stages { return }
      @starts.push(start_after(round, simulation))
      @told[0] += 1
    }

    @start_lap(tick)
  } else if is_overdue and not @is_down(0, tick) and holder(simulation, round) != 0 {
    @laps[round - 1].until = tick
    @laps[round - 1].is_timed_out = true

    // The timeout has thrown away worker 0's copy, if no receipt had released it by then.
    had_copy = was_sending and receipts.all(id => simulation.cluster.wire.has(id))
    if not @is_down(0, tick - 1) {
      place = @place(simulation, round, tick, had_copy)
      @laps[round - 1].places.push(place)
    }

    @patience *= 2
    @start_lap(tick)
  }

  expect simulation.cluster.workers.all(member => member.stage == @told[member.id])
  if @has_overflowed { return }
  place = @place(simulation, @laps.size, tick)
  @laps[@laps.size - 1].places.push(place)
}

// The round whose token a worker has to pass on in this tick, if any.
fn Onlooker.release(edit self, worker: Int, is_busy: Bool, tick: Int) -> Int? {
  ticks = tick - (try @holdings.get(worker)).from
  if is_busy and ticks != @conditions.hold_limit { return none }
  @holdings.swap_remove(worker)?.round
}

fn Onlooker.start_lap(edit self, tick: Int) {
  var since = @laps.size
  while not @visits.has((0, since)) { since -= 1 }
  @laps.push(Lap { since, stage: @starts.size - 1, from: tick })
  @dropped_by = none
}

fn Onlooker.is_down(self, worker: Int, tick: Int) -> Bool {
  @conditions.outages.any(outage => outage.worker == worker and outage.from <= tick < outage.until)
}

// The id and the receiver of each token and term on the wire that was first sent in this stage.
fn news_of_stage(simulation: Simulation, start: Start) -> List<(Size, Size)> {
  simulation.cluster.wire.filter_map((id, packet) => {
    match packet.body {
      :token(token) if token.round > start.rounds => (id, packet.to)
      :term(number, _, _) if number >= start.sent[packet.from][packet.to] => (id, packet.to)
      else => none
    }
  })
}

// The id, the receiver and the round of each token that's on the wire. Those that arrive in the
// same tick do so in this order.
fn tokens_on_wire(simulation: Simulation) -> List<(Size, Size, Size)> {
  simulation.cluster.wire
    .filter_map((id, packet) => {
      if packet.body is :token(token) { (id, packet.to, token.round) } else { none }
    })
    .sorted()
}

// The ids of the receipts for this round's token that are on the wire to worker 0.
fn homeward_receipts(simulation: Simulation, round: Int) -> List<Size> {
  simulation.cluster.wire
    .filter((_, packet) => packet.to == 0 and packet.body == :token_receipt(round))
    .keys()
}

fn holder(simulation: Simulation, round: Int) -> Int? {
  simulation.cluster.workers.find_where(member => member.station.held?.round == round)
}

// `had_copy` is whether worker 0 was still sending the token when it replaced it.
fn Onlooker.place(
  self,
  simulation: Simulation,
  round: Int,
  tick: Int,
  had_copy: Bool = false,
) -> Text {
  if holder(simulation, round) is some(worker) {
    expect not simulation.cluster.workers[worker].is_idle() and not @is_down(worker, tick)
    return "held by worker {worker}, which was busy"
  }

  // A copy that's meant for a worker that has already passed the token on is of no use.
  left = @conditions.workers - @visits.count((key, _) => key.1 == round)
  next = left - 1
  is_on_wire = simulation.cluster.wire.any((_, packet) => {
    packet.body is :token(token) and token.round == round and token.unvisited == left
  })

  resender = simulation.cluster.workers.find_where(member => {
    (member.station.outgoing is some(token) and token.round == round and token.unvisited == left)
      or (member.id == 0 and had_copy and left == @conditions.workers)
  })

  if @dropped_by is some(worker) and not is_on_wire and resender is none {
    "lost when worker {worker} went down"
  } else if @is_down(next, tick) {
    "waiting for worker {next}, which was down"
  } else if resender is some(worker) and @is_down(worker, tick) and not is_on_wire {
    "waiting for worker {worker}, which was down"
  } else {
    expect is_on_wire or resender is not none
    "on its way to worker {next}"
  }
}

fn Onlooker.everyone(self) -> List<Int> { List.filled_by(@conditions.workers, worker => worker) }

fn Onlooker.sent(self, round: Int) -> Int {
  start = @starts[@laps[round - 1].stage]
  @everyone().sum(worker => @visits[(worker, round)].sent - start.sent[worker].sum())
}

fn Onlooker.woken(self, round: Int) -> List<Int> {
  since = @laps[round - 1].since
  @everyone()
    .filter(worker => @visits[(worker, round)].received > @visits[(worker, since)].received)
}

// A token counts from the start of the run, and visits the workers from the last to the first.
fn Onlooker.tally(self, round: Int) -> Tally {
  Tally {
    since: @laps[round - 1].since,
    sent: @everyone().sum(worker => @visits[(worker, round)].sent),
    received: @everyone().sum(worker => @visits[(worker, round)].received),
    woken: @woken(round).reversed(),
  }
}

fn Onlooker.doubts(self, round: Int) -> List<Text> {
  since = @laps[round - 1].since
  sent = @sent(round)
  start = @starts[@laps[round - 1].stage]
  received = @everyone().sum(worker => @visits[(worker, round)].received - start.received[worker])
  woken = @woken(round).map(worker => "{worker}")

  var doubts = List<Text>()
  if sent != received {
    doubts.push(
      "counted {sent.with_noun("term", "terms")} sent but {received.with_commas()} received"
    )
  }

  when = if since == 0 { "since the start" } else { "since round {since}" }
  if woken.size == 1 { doubts.push("worker {woken[0]} was woken {when}") }
  if woken.size > 1 { doubts.push("workers {woken.join(", ")} were woken {when}") }
  if not doubts.is_empty() { return doubts }

  busy = @everyone().filter(worker => @visits[(worker, round)].is_busy).map(worker => "{worker}")
  if busy.size == 1 { doubts.push("worker {busy[0]} was still busy") }
  if busy.size > 1 { doubts.push("workers {busy.join(", ")} were still busy") }
  doubts
}

fn Onlooker.line(self, round: Int) -> Text {
  lap = @laps[round - 1]
  stage = if @stages > 1 { ", in stage {lap.stage + 1} of {@stages}" } else { "" }
  until =
    lap.until else return "Round {round}, from tick {lap.from}: the run was stopped first{stage}"
  "Round {round}, ticks {lap.from}-{until}: {@outcome(round)}"
}

// Where the token ended, and where it spent the most ticks if that's more.
fn travels(places: [Text]) -> Text {
  var ticks = Map<Text, Int>()
  for place in places { ticks.increment(place) }

  end = places[places.size - 1]
  most = ticks.values().max() else panic("a round has a first tick")
  if ticks[end] == most { return "was {end}" }

  longest = places.first_where(place => ticks[place] == most) else panic("some place has the most")
  expect not longest.starts_with("lost")  // A token that goes on was never lost.
  "was {end}, after {most.with_commas()} ticks {longest}"
}

fn Onlooker.outcome(self, round: Int) -> Text {
  if @laps[round - 1].is_timed_out {
    place = travels(@laps[round - 1].places)
    is_stamped = @visits.has((0, round))
    expect not is_stamped or @returns.has(round)
    home = @returns.get(round) else return "timed out: the token {place}"
    looks = if is_stamped and @doubts(round).is_empty() { " looking conclusive," } else { "" }
    "timed out: the token {place}; it came back at tick {home}{looks} and was ignored"
  } else if @doubts(round).is_empty() {
    stage = if @stages > 1 { " stage {@laps[round - 1].stage + 1} of {@stages}" } else { "" }
    counted = @sent(round).with_noun("term", "terms")
    "finished{stage}: {counted} sent and received, and nobody was woken"
  } else {
    "inconclusive: {@doubts(round).join("; ")}"
  }
}
