import random
import ./conditions { Conditions }
import ./helpers { one_busy_worker, random_conditions }
import ./model
import ./onlooker { Tally }

// All that has been printed. Only a round that timed out may be printed after the tick that ends
// it.
type Transcript { report: Report, text: Text = "" }

fn Transcript.new(given: problem.Problem) -> Transcript {
  Transcript { report: Report(given.stages.size) }
}

fn all_but_last_timed_out(lines: [Str]) -> Bool {
  lines.find_where(line => not line.contains("timed out")) == lines.size - 1
}

fn Transcript.note_final_lines(edit self, simulation: Simulation) {
  var added = ""
  @report.list_rounds(simulation, line => added.add(line))
  lines = added.lines()
  expect all_but_last_timed_out(lines) and lines[lines.size - 1].contains("-{simulation.now}: ")
  @text.add(added)
}

// The whole report, if the run goes no further.
fn Transcript.whole(self, simulation: Simulation, order: [Text]) -> Text {
  var report = copy @report, rest = ""
  report.finish(simulation, order, piece => rest.add(piece))
  expect all_but_last_timed_out(rest.cut_text("\n\n").0.lines())
  @text + rest
}

// What the token of the last round to end brought home, if that round was inconclusive.
fn inconclusive_tally(simulation: Simulation) -> Tally? {
  leader = simulation.cluster.leader()
  :inconclusive(token) = leader.rounds_after(leader.round() - 2)[0].ending else return none
  woken = token.woken.map(worker => Int(worker))
  Tally { since: token.since, sent: token.sent, received: token.received, woken }
}

// Checks what the report says of each round, and returns those lines.
fn checked_run(given: problem.Problem, conditions: Conditions, edit rng: random.Rng) -> List<Text> {
  var simulation = Simulation(given, conditions)
  var watched = Transcript(given)
  var tallies = List<Tally>()
  account = onlooker.watch(edit simulation, conditions, on_lines_final: so_far => {
    watched.note_final_lines(so_far)
    if inconclusive_tally(so_far) is some(tally) { tallies.push(tally) }
  })

  expect tallies == account.tallies

  seen = account.lines
  report = watched.whole(simulation, given.last_order)
  expect report.cut_text("\n\n").0 == seen.join("\n")
  expect not seen.any(line => line.contains("was lost") and line.contains("came back"))

  // The onlooker takes every tick. The command's way of running has to come to the very same, and
  // stop at just the tick that it's told to.
  var unwatched = Simulation(given, conditions), printed = Transcript(given)
  pause = rng.below(simulation.now)
  expect unwatched.run(pause, so_far => printed.note_final_lines(so_far)) == :out_of_ticks(pause)
  expect unwatched.now == pause
  stopped = printed.whole(unwatched, given.last_order)
  stages = given.stages.size
  stage = if stages > 1 { ", in stage {stopped.count("finished") + 1} of {stages}" } else { "" }
  expect stopped.contains("the run was stopped first{stage}\n\nNetwork: ")

  expect unwatched.run(on_lines_final: so_far => printed.note_final_lines(so_far)) == :announced
  expect printed.whole(unwatched, given.last_order) == report and unwatched.now == simulation.now
  seen
}

const kinds: List<Text> = [
  "sent but",
  "was woken since",
  "were woken since the start",
  "were woken since round",
  "was held by",
  "was lost when",
  "was waiting for worker 0",
  "was waiting for worker 1",
  "was on its way",
  "ticks held by",
  "ticks waiting for",
  "ticks on its way",
  "went down, after",
  "came back",
  "looking conclusive",
]

// The kinds that have fewer than 100 lines, in the runs of that many seeds.
fn rare_kinds<E>(
  wanted: [Text],
  seeds: Int,
  lines_of: fn(u64) -> List<Text> fails E,
) -> List<Text> {
  var lines = List<Text>()
  for seed in 0..seeds { lines.append(lines_of(u64(seed))) }
  wanted.filter(kind => lines.count(line => line.contains(kind)) < 100)
}

fn checked_rounds(seed: u64) -> List<Text> {
  var rng = random.new(seed)
  conditions = random_conditions(edit rng, seed)

  // The random problems are too small to keep a worker busy for long.
  given = if rng.below(2) == 0 {
    model.random_problem(edit rng)
  } else {
    problem.parse("symbols a b c\nrule a -> b - c\nformula a^5 + a^4 + a^3 + a^2")
  }

  checked_run(given, conditions, edit rng)
}

test "every round is reported as an onlooker saw it" (seed: u64) { _ = checked_rounds(seed) }

// It takes this many runs to meet the rare cases, such as a copy of a token that outlives a crash.
test "the onlooker's runs meet every kind of round" {
  set_time_limit(120s)
  expect rare_kinds(kinds, 10_000, checked_rounds) == []
}

const there_and_back = """
  symbols a b c
  formula a^2 + c^5 + c^4 + c^3
  rule a -> b - c
  then symbols c a b
  rule c -> b - a
  """

// Has the outages start from just before the first stage would end without them.
fn postpone_outages(edit conditions: Conditions, given: problem.Problem) {
  var simulation = Simulation(given, Conditions { ..conditions, outages: [] })
  while simulation.cluster.workers[0].stage == 0 { simulation.tick() }

  ticks = max(simulation.now - 5, 0)
  for edit outage in conditions.outages {
    outage.from += ticks
    outage.until += ticks
  }
}

// Returns only the lines that follow the first stage.
fn checked_later_rounds(seed: u64) -> List<Text> {
  var rng = random.new(seed)
  var conditions = random_conditions(edit rng, seed)
  given = if rng.below(2) == 0 {
    model.random_calculation(edit rng).given
  } else {
    problem.parse(there_and_back)
  }

  postpone_outages(edit conditions, given)
  seen = checked_run(given, conditions, edit rng)
  first_end = seen.find_where(line => line.contains("finished")) else panic("the run ended")
  seen[first_end + 1..]
}

test "every kind of round is met in a later stage, and reported as an onlooker saw it" {
  set_time_limit(120s)
  expect rare_kinds(kinds, 5000, checked_later_rounds) == ["were woken since the start"]
}

// No term is ever sent here, so only a busy worker can make a round inconclusive.
const own_terms = "symbols a\nformula {List.filled_by(100, n => "a^{n}").join(" + ")}\nthen"

fn checked_rounds_with_hold(seed: u64) -> List<Text> {
  var rng = random.new(seed)
  var conditions = random_conditions(edit rng, seed)
  conditions.hold_limit = rng.below(rng.between(1, 40))
  given = match rng.below(3) {
    0 => model.random_calculation(edit rng).given
    1 => problem.parse(there_and_back)
    else => problem.parse(own_terms)
  }

  if rng.below(2) == 0 { postpone_outages(edit conditions, given) }
  checked_run(given, conditions, edit rng)
}

test "with a limit on holding, each token is passed on just when it's due, and truly reported" {
  set_time_limit(120s)
  all_kinds = kinds + ["was still busy", "were still busy"]
  expect rare_kinds(all_kinds, 10_000, checked_rounds_with_hold) == []
}

// A worker that only waits for room on a link has nothing else to do in the tick of its limit.
test "a limit on holding isn't skipped over while links are full" {
  terms = List.filled_by(400, n => "a b^{n}").join(" + ")
  given = problem.parse("symbols a b\nrule a -> 2 b - 1\nformula {terms}")
  seed = u64(each(0..4))
  var rng = random.new(seed)
  _ = checked_run(
    given,
    Conditions { workers: 2, seed, max_delay: 1000, hold_limit: 300 },
    edit rng,
  )
}

// Each hop takes one tick, so round 1 is replaced at tick 9 and gets home at tick 10. Round 2 gets
// home at tick 19. Worker 0 is busy until before that, or until after it.
test "a replaced token's return is dated by its arrival, even if worker 0 is busy" {
  given = one_busy_worker(worker: 0, workers: 10, terms: each(15, 30))
  var simulation = Simulation(given, Conditions { workers: 10, timeout: 9 })
  var printed = Transcript(given)
  expect simulation.run(on_lines_final: so_far => printed.note_final_lines(so_far)) == :announced
  expect printed.whole(simulation, given.last_order)
    .lines()[0]
    .contains("; it came back at tick 10 ")
}

test "busy workers are named only if there's no other doubt" {
  report = Report(stages: 1)
  token = Token { round: 2, since: 1, unvisited: 0, busy: [2, 0] }
  expect report.doubts(token) == ["workers 0, 2 were still busy"]
  expect report.doubts(Token { ..token, busy: [1] }) == ["worker 1 was still busy"]
  expect report.doubts(Token { ..token, sent: 1 }) == ["counted 1 term sent but 0 received"]
  expect report.doubts(Token { ..token, woken: [1] }) == ["worker 1 was woken since round 1"]
}
