import random
import ./conditions { Delay, LossPercent, Outage, Percent, Timeout }
import ./helpers { one_busy_worker }
import ./journey { Whereabouts }
import ./leader { Round }
import ./model
import ./rewriting
import ./station { HoldLimit }

type FewWorkers = Int where 1 <= it <= 6
type ShortDelay = u32 where 1 <= it <= 12
type ShortTimeout = u32 where 1 <= it <= 100
type FewTicks = Int where 0 <= it <= 10

// What a test draws to make its conditions. Each outage is a worker, a start and a length.
data Faults {
  seed: u64,
  workers: FewWorkers,
  loss: LossPercent,
  duplicates: Percent,
  max_delay: ShortDelay,
  timeout: ShortTimeout?,
  down: [(u8, u8, u8); 2],
}

fn Faults.conditions(self, hold_limit: HoldLimit? = none) -> Conditions {
  Conditions {
    workers: @workers,
    seed: @seed,
    loss: @loss,
    duplicates: @duplicates,
    max_delay: @max_delay,
    outages: outages_from(@down, @workers, unit: 1),
    timeout: @timeout,
    hold_limit,
  }
}

// Starts and lengths are measured in `unit` ticks.
fn outages_from(down: [(u8, u8, u8)], workers: FewWorkers, unit: Int) -> List<Outage> {
  down.map(((worker, start, length)) => {
    from = Int(start) * unit
    Outage { worker: worker % workers, from, until: from + Int(length) * unit + 1 }
  })
}

fn run_to_end(
  given: Problem,
  conditions: Conditions,
  on_lines_final: fn(Simulation) = ignore,
) -> Simulation {
  var simulation = Simulation(given, conditions)
  expect simulation.run(1_000_000 * given.stages.size, on_lines_final) == :announced
  simulation
}

fn collect(edit rounds: List<Round>, simulation: Simulation) {
  rounds.extend(simulation.cluster.leader().rounds_after(rounds.size))
}

fn binomial() -> Problem { problem.parse("symbols a b c\nrule a -> b - c\nformula a^8") }

test "under any faults, a run ends with the model's answer" (faults: Faults) {
  var rng = random.new(faults.seed), rounds = List<Round>()
  given = model.random_problem(edit rng)
  simulation = run_to_end(given, faults.conditions(), so_far => collect(edit rounds, so_far))
  collect(edit rounds, simulation)

  announced = simulation.cluster.leader().announcement else panic("it never announced")
  expect simulation.cluster.settled() == model.answer(given)
  expect announced.token.sent == simulation.cluster.workers.sum(member => member.outbox.sent)
  for round in rounds {
    match round.ending {
      :inconclusive(token) => expect token.sent != token.received or token.woken != []
      :finished_stage(_) => panic("there's only one stage")
      :timed_out => expect simulation.story(round.number) is not none
    }
  }
}

test "under any faults, stages give the answer of running each alone, and no term changes owner" (
  faults: Faults,
) {
  var rng = random.new(faults.seed)
  model.Calculation { given, answer } = model.random_calculation(edit rng)
  simulation = run_to_end(given, faults.conditions())
  expect simulation.cluster.settled() == answer

  names: List<Text> = ["a", "b", "c"]
  for member in simulation.cluster.workers {
    for part in member.settled.terms() {
      powers =
        names.map(name => part.monomial[given.last_order.find(name) else panic("it's listed")])
      expect rewriting.owner(powers, [0, 1, 2], faults.workers) == member.id
    }
  }
}

test "under any faults, a limit on holding the token leaves the answer alone" (
  faults: Faults,
  hold_limit: FewTicks,
) {
  var rng = random.new(faults.seed)
  model.Calculation { given, answer } = model.random_calculation(edit rng)
  expect run_to_end(given, faults.conditions(hold_limit)).cluster.settled() == answer
}

// Outages are measured in delays, since a packet that's resent throughout one is real work.
test "however long its waits are, a run ends with the model's answer" (
  seed: u64,
  workers: FewWorkers,
  max_delay: Delay,
  timeout: Timeout?,
  down: [(u8, u8, u8); 2],
) {
  var rng = random.new(seed)
  given = model.random_problem(edit rng)
  outages = outages_from(down, workers, unit: max_delay)
  conditions = Conditions { workers, seed, loss: 30, duplicates: 30, max_delay, outages, timeout }

  var simulation = Simulation(given, conditions)
  expect simulation.run() == :announced
  expect simulation.cluster.settled() == model.answer(given)
}

test "a run stops before its clock could overflow" {
  outages: List<Outage> = [Outage { worker: 0, from: 0, until: Int.max_value() }]
  var simulation = Simulation(binomial(), Conditions { workers: 1, outages })
  expect simulation.run() == :out_of_ticks(last_tick)
  expect simulation.now == last_tick and simulation.cluster.leader().announcement is none
}

test "without faults, nothing is resent" {
  simulation = run_to_end(binomial(), Conditions { workers: 4, max_delay: each(1, 7) })
  expect simulation.network.traffic.repeated_terms == 0 and simulation.network.traffic.lost == 0
}

test "faults change the traffic, and not the answer" {
  faulty = run_to_end(binomial(), Conditions { workers: 4, loss: 30, duplicates: 30, max_delay: 9 })

  expect faulty.network.traffic.lost > 0 and faulty.network.traffic.duplicated > 0
  expect faulty.network.traffic.repeated_terms > 0
  expect faulty.cluster.settled() == model.answer(binomial())
}

test "a token gets around a large ring that loses half its packets" {
  _ = run_to_end(binomial(), Conditions { workers: 40, loss: 50 })
}

test "terms that pile up for a worker that's down all arrive in the end" (seed: u64) {
  text = "symbols a b\nrule a -> 2 b - 1\nformula {List.filled_by(300, n => "a b^{n}").join(" + ")}"
  outages: List<Outage> = [Outage { worker: 1, from: 0, until: 600 }]
  conditions = Conditions { workers: 2, seed, loss: 20, duplicates: 20, max_delay: 9, outages }

  var simulation = Simulation(problem.parse(text), conditions)
  expect simulation.run(max_ticks: 600) == :out_of_ticks(600)
  expect simulation.cluster.workers[0].outbox.has_backlog()

  expect simulation.run(max_ticks: 1_000_000) == :announced
  expect simulation.cluster.settled() == model.answer(problem.parse(text))
}

// Worker 1 of two has ten terms, which keep it busy until tick 9.
fn first_token_at_timeout(take outages: List<Outage>, timeout: Timeout) -> Whereabouts? {
  given = one_busy_worker(worker: 1, workers: 2, terms: 10)
  run_to_end(given, Conditions { workers: 2, outages, timeout }).story(1)?.summary.end
}

test "a replaced token's whereabouts are recorded" {
  expect first_token_at_timeout([], 5) == :held_by(1)
  expect first_token_at_timeout([], 9) == :on_its_way_to(0)
  expect first_token_at_timeout([], 10) is none
  expect first_token_at_timeout([Outage { worker: 1, from: 3, until: 4 }], 50) == :lost_by(1)
  expect first_token_at_timeout([Outage { worker: 1, from: 0, until: 60 }], 50) == :waiting_for(1)
}
