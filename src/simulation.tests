import ./leader { Round }
import ./model
import ./rewriting

type FewWorkers = Int where 1 <= it <= 6
type ShortDelay = u32 where 1 <= it <= 12
type ShortTimeout = u32 where 1 <= it <= 100
type ShortHold = Int where 0 <= it <= 10

fn run_to_end(text: Str, conditions: Conditions) -> Simulation {
  var simulation = Simulation(problem.parse(text), conditions)
  simulation.run(max_ticks: 1_000_000)
  expect simulation.cluster.leader().announcement is not none
  simulation
}

fn collect(edit rounds: List<Round>, run: Simulation) {
  rounds.extend(run.cluster.leader().rounds_after(rounds.size))
}

const binomial = "symbols a b c\nrule a -> b - c\nformula a^8"

test "under any faults, a run ends with the model's answer" (
  seed: u64,
  workers: FewWorkers,
  loss: LossPercent,
  duplicates: Percent,
  max_delay: ShortDelay,
  timeout: ShortTimeout?,
  down: [(u8, u8, u8); 2],
) {
  var rng = random.new(seed)
  given = model.random_problem(edit rng)
  outages = down.map(((worker, from, ticks)) => {
    Outage { worker: worker % workers, from, until: Int(from) + ticks + 1 }
  })

  conditions = Conditions { workers, seed, loss, duplicates, max_delay, outages, timeout }
  var simulation = Simulation(given, conditions), rounds = List<Round>()
  simulation.run(max_ticks: 1_000_000, on_return: run => collect(edit rounds, run))
  collect(edit rounds, simulation)

  announced = simulation.cluster.leader().announcement else panic("it never announced")
  expect simulation.cluster.settled() == model.answer(given)
  expect announced.token.sent == simulation.cluster.workers.sum(member => member.outbox.sent)
  for round in rounds {
    match round.ending {
      :returned(token) => expect token.sent != token.received or token.woken != []
      :finished_stage(_) => panic("there's only one stage")
      :timed_out => expect simulation.overdue.has(round.number)
    }
  }
}

test "under any faults, stages give the answer of running each alone, and no term changes owner" (
  seed: u64,
  workers: FewWorkers,
  loss: LossPercent,
  duplicates: Percent,
  max_delay: ShortDelay,
  timeout: ShortTimeout?,
  down: [(u8, u8, u8); 2],
) {
  var rng = random.new(seed)
  model.Calculation { given, answer } = model.random_calculation(edit rng)
  outages = down.map(((worker, from, ticks)) => {
    Outage { worker: worker % workers, from, until: Int(from) + ticks + 1 }
  })

  conditions = Conditions { workers, seed, loss, duplicates, max_delay, outages, timeout }
  var simulation = Simulation(given, conditions)
  simulation.run(max_ticks: 1_000_000 * given.stages.size)
  expect simulation.cluster.leader().announcement is not none
  expect simulation.cluster.settled() == answer

  names: List<Text> = ["a", "b", "c"]
  for member in simulation.cluster.workers {
    for part in member.settled.terms() {
      powers = names.map(name => part.monomial[given.symbols.find(name) else panic("it's listed")])
      expect rewriting.owner(powers, [0, 1, 2], workers) == member.id
    }
  }
}

test "under any faults, a limit on holding the token leaves the answer alone" (
  seed: u64,
  workers: FewWorkers,
  loss: LossPercent,
  duplicates: Percent,
  max_delay: ShortDelay,
  timeout: ShortTimeout?,
  hold_limit: ShortHold,
  down: [(u8, u8, u8); 2],
) {
  var rng = random.new(seed)
  model.Calculation { given, answer } = model.random_calculation(edit rng)
  outages = down.map(((worker, from, ticks)) => {
    Outage { worker: worker % workers, from, until: Int(from) + ticks + 1 }
  })

  conditions = Conditions {
    workers,
    seed,
    loss,
    duplicates,
    max_delay,
    outages,
    timeout,
    hold_limit,
  }

  var simulation = Simulation(given, conditions)
  simulation.run(max_ticks: 1_000_000 * given.stages.size)
  expect simulation.cluster.leader().announcement is not none
  expect simulation.cluster.settled() == answer
}

// Outages are measured in delays, since a packet that's resent throughout one is real work.
test "however long its waits are, a run ends with the model's answer" (
  seed: u64,
  workers: FewWorkers,
  max_delay: Delay,
  timeout: Delay?,
  down: [(u8, u8, u8); 2],
) {
  var rng = random.new(seed)
  given = model.random_problem(edit rng)
  outages = down.map(((worker, start, delays)) => {
    from = Int(start) * max_delay
    Outage { worker: worker % workers, from, until: from + Int(delays) * max_delay + 1 }
  })

  conditions = Conditions { workers, seed, loss: 30, duplicates: 30, max_delay, outages, timeout }
  var simulation = Simulation(given, conditions)
  simulation.run()
  expect simulation.cluster.leader().announcement is not none
  expect simulation.cluster.settled() == model.answer(given)
}

test "a run stops before its clock could overflow" {
  outages: List<Outage> = [Outage { worker: 0, from: 0, until: Int.max_value() }]
  var simulation = Simulation(problem.parse(binomial), Conditions { workers: 1, outages })
  simulation.run()
  expect simulation.now == last_tick and simulation.cluster.leader().announcement is none
}

data Counts { sent: Int = 0, received: Int = 0 }

// Runs to the end, and returns each worker's counts as each round passed it, by worker and round.
// Nothing changes them in the rest of that tick.
fn Simulation.watch_visits(edit self, on_return: fn(Simulation)) -> Map<(Int, Int), Counts> {
  var visits = Map.of(@cluster.workers, member => ((Int(member.id), 0), Counts {}))
  while @cluster.leader().announcement is none {
    @tick(on_return)
    for member in @cluster.workers {
      counts = Counts { sent: member.outbox.sent, received: member.inbox.received }
      _ = visits.get_or_insert((member.id, member.station.last_round), counts)
    }
  }

  visits
}

test "an inconclusive round's reasons are what an onlooker saw" (seed: u64, timeout: ShortTimeout) {
  conditions = Conditions { workers: 3, seed, loss: 30, duplicates: 30, max_delay: 6, timeout }
  var simulation = Simulation(problem.parse(binomial), conditions), rounds = List<Round>()
  visits = simulation.watch_visits(run => collect(edit rounds, run))
  collect(edit rounds, simulation)
  for round in rounds {
    :returned(token) = round.ending else continue
    route = [2, 1, 0]
    expect token.sent == route.sum(at => visits[(at, round.number)].sent)
    expect token.received == route.sum(at => visits[(at, round.number)].received)
    expect token.woken == route.filter(
      at => visits[(at, round.number)].received > visits[(at, token.since)].received
    )
  }
}

test "without faults, nothing is resent" {
  simulation = run_to_end(binomial, Conditions { workers: 4, max_delay: each(1, 7) })
  expect simulation.traffic.repeated_terms == 0 and simulation.traffic.lost == 0
}

test "faults change the traffic, and not the answer" {
  faulty = run_to_end(binomial, Conditions { workers: 4, loss: 30, duplicates: 30, max_delay: 9 })
  expect faulty.traffic.lost > 0 and faulty.traffic.duplicated > 0
  expect faulty.traffic.repeated_terms > 0
  expect faulty.cluster.settled() == model.answer(problem.parse(binomial))
}

test "a token gets around a large ring that loses half its packets" {
  _ = run_to_end(binomial, Conditions { workers: 40, loss: 50 })
}

test "terms that pile up for a worker that's down all arrive in the end" (seed: u64) {
  text = "symbols a b\nrule a -> 2 b - 1\nformula {List.filled_by(300, n => "a b^{n}").join(" + ")}"
  outages: List<Outage> = [Outage { worker: 1, from: 0, until: 600 }]
  conditions = Conditions { workers: 2, seed, loss: 20, duplicates: 20, max_delay: 9, outages }
  var simulation = Simulation(problem.parse(text), conditions)
  simulation.run(max_ticks: 600)
  expect simulation.cluster.workers[0].outbox.has_backlog()

  simulation.run(max_ticks: 1_000_000)
  expect simulation.cluster.leader().announcement is not none
  expect simulation.cluster.settled() == model.answer(problem.parse(text))
}

// Ten terms that all belong to worker 1 of two, and keep it busy until tick 9.
const busy_worker_1 = "symbols a\nformula {busy_terms()}"

fn busy_terms() -> Text {
  powers =
    List.filled_by(100, power => power).filter(power => rewriting.owner([power], [0], 2) == 1)
  powers.first_items(10).map(power => "a^{power}").join(" + ")
}

fn first_token_at_timeout(take outages: List<Outage>, timeout: Delay) -> Whereabouts? {
  run_to_end(busy_worker_1, Conditions { workers: 2, outages, timeout }).overdue.get(1)?.end
}

test "a replaced token's whereabouts are recorded" {
  expect first_token_at_timeout([], 5) == :held_by(1)
  expect first_token_at_timeout([], 9) == :on_its_way_to(0)
  expect first_token_at_timeout([], 10) is none
  expect first_token_at_timeout([Outage { worker: 1, from: 3, until: 4 }], 50) == :lost_by(1)
  expect first_token_at_timeout([Outage { worker: 1, from: 0, until: 60 }], 50) == :waiting_for(1)
}
