// Runs that are stopped: by --max-ticks, by too large a power, or because their reader went away.
import random
import server/scenarios { run_command, start_command }
import ../conditions { Conditions }
import ../helpers { random_conditions }
import ../main { constant, expect_run, finished, out_of_ticks, overflowed, with_tool }
import ../onlooker
import ../problem
import ../simulation { Simulation }

const may_cancel = """
  symbols a b c
  rule a -> -b
  rule b -> c
  formula a c^9223372036854775807 + b c^9223372036854775807
  """

// The tenth rewrite of a term makes too large a power. That may be in either stage, or in neither.
fn risky_problem(edit rng: random.Rng) -> Text {
  """
    symbols x y z
    formula x^{rng.below(12)} y^{rng.below(8)} + x^3 + x^2 y + y^3
    rule x -> z^1000000000000000000
    then
    rule y -> z^1000000000000000000
    """
}

fn command_line(conditions: Conditions, max_ticks: Int?) -> Text {
  var line = "--workers {conditions.workers} --seed {conditions.seed} --loss {conditions.loss}"
  line.add(" --duplicates {conditions.duplicates} --delay {conditions.max_delay}")
  for down in conditions.outages { line.add(" --down {down.worker} {down.from} {down.until}") }
  if conditions.timeout is some(ticks) { line.add(" --timeout {ticks}") }
  if conditions.hold_limit is some(ticks) { line.add(" --hold {ticks}") }
  if max_ticks is some(ticks) { line.add(" --max-ticks {ticks}") }
  line
}

test "a run that's stopped early prints no coefficients" with scenarios {
  expected = """
    Round 1, from tick 0: the run was stopped first

    Network: 1 packet sent, 0 duplicated, 0 lost; 0 repeated terms ignored

    """
  expect_run("--max-ticks 1", constant, out_of_ticks("1 tick", expected))
}

test "a run that's stopped before a replaced token is back doesn't say that it came back"
    with scenarios {
  expected = """
    Round 1, ticks 0-1: timed out: the token was on its way to worker 0
    Round 2, from tick 1: the run was stopped first

    Network: 4 packets sent, 0 duplicated, 0 lost; 0 repeated terms ignored

    """
  expect_run(
    "--workers 2 --delay 1 --timeout 1 --max-ticks 2",
    constant,
    out_of_ticks("2 ticks", expected),
  )
}

test "a run that's stopped just after a replaced token is back says so" with scenarios {
  expected = """
    Round 1, ticks 0-1: timed out: the token was on its way to worker 0; it came back at tick 2 looking conclusive, and was ignored
    Round 2, from tick 1: the run was stopped first

    Network: 7 packets sent, 0 duplicated, 0 lost; 0 repeated terms ignored

    """
  expect_run(
    "--workers 2 --delay 1 --timeout 1 --max-ticks 3",
    constant,
    out_of_ticks("3 ticks", expected),
  )
}

test "a power that overflows ends the run with no answer" with scenarios {
  expected = """
    Round 1, from tick 0: the run was stopped first

    Network: 5 packets sent, 0 duplicated, 0 lost; 0 repeated terms ignored

    """
  expect_run("", "symbols a b\nrule a -> b^9223372036854775807\nformula a^2", overflowed(expected))
}

test "a power can stop the run before anything is sent" with scenarios {
  expected = """
    Round 1, from tick 0: the run was stopped first

    Network: 0 packets sent, 0 duplicated, 0 lost; 0 repeated terms ignored

    """
  expect_run("--workers 2", may_cancel, overflowed(expected))
}

test "a power that overflows stops the run, and the rounds that ended are listed" with scenarios {
  expected = """
    Round 1, ticks 0-4: timed out: the token was on its way to worker 1, after 4 ticks on its way to worker 2; it came back at tick 10 and was ignored
    Round 2, ticks 4-12: timed out: the token was on its way to worker 2
    Round 3, ticks 12-19: inconclusive: counted 4 terms sent but 3 received; workers 0, 2 were woken since round 1
    Round 4, ticks 19-24: inconclusive: counted 4 terms sent but 3 received
    Round 5, from tick 24: the run was stopped first

    Network: 41 packets sent, 7 duplicated, 4 lost; 1 repeated term ignored

    """
  expect_run(
    "--workers 3 --timeout 4 --loss 10 --duplicates 20 --seed 2",
    "symbols x y\nrule x -> y^1000000000000000000\nformula x^12\n",
    overflowed(expected),
  )
}

// At tick 2 the token gets home, and its receipt is the sixth packet. Then worker 0 ends the round,
// and then worker 1's rewrite overflows.
test "what comes before an overflow in its own tick counts" with scenarios {
  input = "symbols a b\nrule a -> b^4000000000000000000\nformula a^3 b^5"
  expected = """
    Round 1, ticks 0-2: inconclusive: worker 1 was woken since the start
    Round 2, from tick 2: the run was stopped first

    Network: 6 packets sent, 0 duplicated, 0 lost; 0 repeated terms ignored

    """
  expect_run("--workers 2 --delay 1 --hold 0", input, overflowed(expected))
}

test "a term that cancels before its power overflows doesn't stop the run" with scenarios {
  expected = """
    Round 1, ticks 0-9: finished: 0 terms sent and received, and nobody was woken

    Final coefficients: none, since the formula is 0

    Network: 6 packets sent, 0 duplicated, 0 lost; 0 repeated terms ignored

    """
  expect_run("--workers 3", may_cancel, finished(expected))
}

test "a reader that goes away ends the tool with 141" with scenarios {
  with_tool(() => {
    process = start_command("spin.txt")
    process.close_output()
    expect process.wait_for_exit(1m) == 141
  })
}

test "however a run ends, the command lists each round once, as an onlooker saw it" with scenarios {
  set_time_limit(120s)
  with_tool(() => {
    var errors = List<Text>()
    for seed in 0..1000 {
      var rng = random.new(u64(seed))
      var conditions = random_conditions(edit rng, u64(seed))
      if rng.below(2) == 0 { conditions.hold_limit = rng.below(3) }
      max_ticks: Int? = if rng.below(3) == 0 { rng.below(200) } else { none }
      input = risky_problem(edit rng)

      var simulation = Simulation(problem.parse(input), conditions)
      seen = onlooker.watch(edit simulation, conditions, max_ticks).lines
      result = run_command(command_line(conditions, max_ticks), input: input)
      expect result.stdout.cut_text("\n\n").0 == seen.join("\n")

      was_stopped = seen[seen.size - 1].contains("stopped first")
      expect result.exit_code == Int(was_stopped)
      expect result.stdout.contains("Final coefficients") == not was_stopped
      errors.push(result.stderr)
    }

    expect errors.count(error => error.is_empty()) >= 100
    expect errors.count(error => error.contains("wasn't announced")) >= 100
    expect errors.count(error => error.contains("power")) >= 100
  })
}
