// These tests run the real main on a simulated machine.
import random
import server/scenarios { CommandResult, run_command, start_command }
import ./helpers { random_conditions }
import ./onlooker

const spin: [u8] = embed "../examples/spin.txt"
const stages: [u8] = embed "../examples/stages.txt"
const not_utf8: [u8] = [0xff]
const constant = "symbols a\nformula 7"

const spin_answer = """
  Final coefficients:
     -6  q m^4 g
     -4  q m^3 g
    -12  q m^3
      4  q m^2
      1  m^6
      2  m^2
    -34  m g
      8  g
     -2  1
  """

fn with_tool(scene: fn()) {
  files: [(Str, [u8])] = [("spin.txt", spin), ("stages.txt", stages), ("latin.txt", not_utf8)]
  scenarios.run(main, autostart: false, files: files, scene)
}

// Checks the exit code, and all that's printed.
fn expect_run(options: Str, input: Str, expected: CommandResult) {
  with_tool(() => { expect run_command(options, input: input) == expected })
}

fn finished(stdout: Str) -> CommandResult { CommandResult { stdout } }

fn out_of_ticks(ticks: Str, stdout: Str) -> CommandResult {
  stderr = "algebra: completion wasn't announced in {ticks}\n"
  CommandResult { exit_code: 1, stdout, stderr }
}

fn overflowed(stdout: Str) -> CommandResult {
  stderr = "algebra: rewriting made a power above 9223372036854775807\n"
  CommandResult { exit_code: 1, stdout, stderr }
}

fn refused(message: Str) -> CommandResult {
  CommandResult { exit_code: 2, stderr: "algebra: {message}\n" }
}

test "a run with faults explains each round, and then prints the coefficients" with scenarios {
  expected = """
    Round 1, ticks 0-15: inconclusive: counted 16 terms sent but 10 received; workers 0, 1 were woken since the start
    Round 2, ticks 15-35: timed out: the token was waiting for worker 2, which was down, after 11 ticks on its way to worker 3
    Round 3, ticks 35-75: timed out: the token was on its way to worker 0, after 23 ticks waiting for worker 2, which was down; it came back at tick 76 and was ignored
    Round 4, ticks 75-106: inconclusive: workers 0, 1, 2, 3 were woken since round 1
    Round 5, ticks 106-125: finished: 27 terms sent and received, and nobody was woken

    {spin_answer}

    Network: 157 packets sent, 8 duplicated, 59 lost; 8 repeated terms ignored

    """
  expect_run(
    "spin.txt --loss 20 --duplicates 10 --down 2 10 60 --timeout 20",
    "",
    finished(expected),
  )
}

test "the coefficients don't depend on the workers or the faults" with scenarios {
  options = each("", "--workers 1", "--workers 9 --loss 60 --seed 5", "--duplicates 100 --delay 40")
  with_tool(() => {
    result = run_command("spin.txt {options}")
    expect result.exit_code == 0 and result.stdout.contains("\n\n{spin_answer}\n\n")
  })
}

// Each hop takes one tick, so a lap takes two, and round 1 is replaced when it's halfway around.
test "a replaced token that comes back clean is reported, and doesn't announce" with scenarios {
  expected = """
    Round 1, ticks 0-1: timed out: the token was on its way to worker 0; it came back at tick 2 looking conclusive, and was ignored
    Round 2, ticks 1-3: finished: 0 terms sent and received, and nobody was woken

    Final coefficients:
      7  1

    Network: 8 packets sent, 0 duplicated, 0 lost; 0 repeated terms ignored

    """
  expect_run("--workers 2 --delay 1 --timeout 1", constant, finished(expected))
}

const slow = "symbols a\nrule a -> 1\nformula {List.filled_by(80, n => "a^{n}").join(" + ")}"

test "a token that's held up or lost is explained" with scenarios {
  options = "--workers 2 --delay 1 --timeout 5"
  with_tool(() => {
    expect run_command(options, input: slow).stdout.lines()[0]
      == "Round 1, ticks 0-5: timed out: the token was held by worker 1, which was busy"
    expect run_command("{options} --down 1 2 3", input: slow).stdout.lines()[0]
      == "Round 1, ticks 0-5: timed out: the token was lost when worker 1 went down"
  })
}

// Worker 1 passes the token on at tick 1, that packet is lost, and it goes down before it resends.
test "a token that's stuck at its sender isn't said to be on its way" with scenarios {
  options = "--workers 2 --delay 1 --loss 30 --down 1 2 100 --timeout 50"
  with_tool(() => {
    expect run_command(options, input: constant).stdout.cut(';').0
      == "Round 1, ticks 0-50: timed out: the token was waiting for worker 1, which was down"
  })
}

// Worker 0 replaces the token in the very tick that it's back. In the first run it has never sent
// the token, and in the second it has missed every copy that came home.
test "a token that worker 0's outage held up isn't said to be on its way" with scenarios {
  options = each("--down 0 0 100", "--down 0 5 100")
  with_tool(() => {
    expect run_command(options, input: constant).stdout.lines()[0].cut(';').0
      == "Round 1, ticks 0-100: timed out: the token was waiting for worker 0, which was down"
  })
}

// Worker 1 goes down with one copy of the token, while the other is still on the wire.
test "a token that outlives a crash isn't said to be lost" with scenarios {
  options = "--workers 2 --delay 100 --duplicates 100 --down 1 30 31 --timeout 40 --seed 15"
  with_tool(() => {
    expect run_command(options, input: slow).stdout.cut(';').0
      == "Round 1, ticks 0-40: timed out: the token was on its way to worker 1"
  })
}

// Worker 1 goes down with the token at tick 2. If worker 0 is down then too, it misses the receipt,
// and goes on resending its own copy until the timeout.
test "a token is lost only if worker 0 isn't still resending it" with scenarios {
  (outage, place, packets, lost) = each(
    ("--down 0 2 3", "waiting for worker 1, which was down", 12, 7),
    ("", "lost when worker 1 went down", 8, 2),
  )

  expected = """
    Round 1, ticks 0-10: timed out: the token was {place}
    Round 2, ticks 10-17: finished: 0 terms sent and received, and nobody was woken

    Final coefficients:
      1  a^11
      1  a^7
      1  a^3
      1  a

    Network: {packets} packets sent, 0 duplicated, {lost} lost; 0 repeated terms ignored

    """
  options = "--workers 2 --delay 1 --timeout 10 {outage} --down 1 2 15"
  expect_run(options, "symbols a\nformula a + a^3 + a^7 + a^11\n", finished(expected))
}

test "a timeout says where the token stayed longest" with scenarios {
  expected = """
    Round 1, ticks 0-80: timed out: the token was on its way to worker 2, after 76 ticks waiting for worker 2, which was down
    Round 2, ticks 80-91: finished: 0 terms sent and received, and nobody was woken

    Final coefficients:
      7  1

    Network: 20 packets sent, 0 duplicated, 8 lost; 0 repeated terms ignored

    """
  expect_run("--down 2 0 79", constant, finished(expected))
}

test "a count of ticks has commas, and comes before the token's return" with scenarios {
  expected = """
    Round 1, ticks 0-1201: timed out: the token was on its way to worker 0, after 1,199 ticks waiting for worker 2, which was down; it came back at tick 1202 looking conclusive, and was ignored
    Round 2, ticks 1201-1205: finished: 0 terms sent and received, and nobody was woken

    Final coefficients:
      7  1

    Network: 615 packets sent, 0 duplicated, 599 lost; 0 repeated terms ignored

    """
  expect_run("--delay 1 --timeout 1201 --down 2 0 1200", constant, finished(expected))
}

// The token waits 10 ticks for worker 3, and then 10 for worker 2.
test "of places that tie, the one that the token reached first is given" with scenarios {
  expected = """
    Round 1, ticks 0-23: timed out: the token was on its way to worker 0, after 10 ticks waiting for worker 3, which was down; it came back at tick 24 looking conclusive, and was ignored
    Round 2, ticks 23-27: finished: 0 terms sent and received, and nobody was woken

    Final coefficients:
      7  1

    Network: 26 packets sent, 0 duplicated, 10 lost; 0 repeated terms ignored

    """
  expect_run("--delay 1 --timeout 23 --down 3 0 10 --down 2 12 22", constant, finished(expected))
}

// The token waits 10 ticks for worker 3, and its wait for worker 2 reaches 10 at the timeout.
test "a place that only ties with the last isn't given" with scenarios {
  expected = """
    Round 1, ticks 0-21: timed out: the token was waiting for worker 2, which was down
    Round 2, ticks 21-43: finished: 0 terms sent and received, and nobody was woken

    Final coefficients:
      7  1

    Network: 30 packets sent, 0 duplicated, 20 lost; 0 repeated terms ignored

    """
  expect_run("--delay 1 --timeout 21 --down 3 0 10 --down 2 12 40", constant, finished(expected))
}

// The token waits 9 ticks for worker 3, and then 5 and 7 for worker 2.
test "separate stays in one place are added together" with scenarios {
  expected = """
    Round 1, ticks 0-25: timed out: the token was on its way to worker 0, after 12 ticks waiting for worker 2, which was down; it came back at tick 26 looking conclusive, and was ignored
    Round 2, ticks 25-29: finished: 0 terms sent and received, and nobody was woken

    Final coefficients:
      7  1

    Network: 27 packets sent, 0 duplicated, 11 lost; 0 repeated terms ignored

    """
  expect_run(
    "--delay 1 --timeout 25 --down 3 0 9 --down 2 10 15 --down 2 16 23",
    constant,
    finished(expected),
  )
}

test "a token that was lost says where it had stayed" with scenarios {
  expected = """
    Round 1, ticks 0-10: timed out: the token was lost when worker 1 went down, after 6 ticks held by worker 1, which was busy
    Round 2, ticks 10-12: finished: 0 terms sent and received, and nobody was woken

    Final coefficients:
      1  a^16
      1  a^15
      1  a^13
      1  a^12
      1  a^11
      1  a^7
      1  a^3
      1  a

    Network: 6 packets sent, 0 duplicated, 0 lost; 0 repeated terms ignored

    """
  expect_run(
    "--workers 2 --delay 1 --timeout 10 --down 1 7 9",
    "symbols a\nformula a + a^3 + a^7 + a^11 + a^12 + a^13 + a^15 + a^16\n",
    finished(expected),
  )
}

// Nearly all of these ticks are skipped. The outage's last is the one that the line describes.
test "ticks that are skipped are counted, up to worker 0's return" with scenarios {
  options = "--delay 1 --down 0 0 4294967295 --down 3 1000000000 4294967294"
  with_tool(() => {
    expect run_command(options, input: constant).stdout.lines()[0]
      == "Round 1, ticks 0-4294967295: timed out: the token was waiting for worker 0, which was down, after 3,294,967,294 ticks waiting for worker 3, which was down"
  })
}

// Each of these runs lasts billions of ticks, and sends only a few packets.
test "a long wait doesn't hang the command" with scenarios {
  options = each("--delay 4294967295", "--down 0 0 4294967295")
  with_tool(() => {
    result = run_command(options, input: constant)
    expect result.exit_code == 0 and result.stdout.contains("\nFinal coefficients:\n  7  1\n")
  })
}

test "each symbol can be given a value" with scenarios {
  lines = List.filled_by(8, at => "rule c{at + 1} -> {at + 1}\nformula c{at + 1}\n")
  input = "symbols c1 c2 c3 c4 c5 c6 c7 c8\n{lines.join("")}"
  expected = """
    Round 1, ticks 0-13: inconclusive: worker 0 was woken since the start
    Round 2, ticks 13-27: finished: 6 terms sent and received, and nobody was woken

    Final coefficients:
      36  1

    Network: 28 packets sent, 0 duplicated, 0 lost; 0 repeated terms ignored

    """
  expect_run("", input, finished(expected))
}

test "of rules that share symbols, the first that matches wins" with scenarios {
  input = """
    symbols a b c
    rule c^2 -> 11
    rule b c -> 2
    rule a b -> 3
    rule a -> 5
    rule a c -> 7
    formula a b c + a b c^2 + a c
    """
  expected = """
    Round 1, ticks 0-8: finished: 0 terms sent and received, and nobody was woken

    Final coefficients:
       5  c
      43  1

    Network: 4 packets sent, 0 duplicated, 0 lost; 0 repeated terms ignored

    """
  expect_run("--workers 2", input, finished(expected))
}

test "a formula that cancels is 0" with scenarios {
  with_tool(() => {
    result = run_command("", input: "symbols a b\nrule a -> b\nformula a^3 - b^3")
    expect result.stdout.contains("\nFinal coefficients: none, since the formula is 0\n")
  })
}

test "a run that's stopped early prints no coefficients" with scenarios {
  expected = """
    Round 1, from tick 0: the run was stopped first

    Network: 1 packet sent, 0 duplicated, 0 lost; 0 repeated terms ignored

    """
  expect_run("--max-ticks 1", constant, out_of_ticks("1 tick", expected))
}

test "a power that overflows ends the run with no answer" with scenarios {
  expected = """
    Round 1, from tick 0: the run was stopped first

    Network: 5 packets sent, 0 duplicated, 0 lost; 0 repeated terms ignored

    """
  expect_run("", "symbols a b\nrule a -> b^9223372036854775807\nformula a^2", overflowed(expected))
}

test "a power that overflows stops the run, and the rounds that ended are listed" with scenarios {
  expected = """
    Round 1, ticks 0-4: timed out: the token was on its way to worker 1, after 4 ticks on its way to worker 2; it came back at tick 10 and was ignored
    Round 2, ticks 4-12: timed out: the token was on its way to worker 2
    Round 3, ticks 12-19: inconclusive: counted 4 terms sent but 3 received; workers 0, 2 were woken since round 1
    Round 4, ticks 19-24: inconclusive: counted 4 terms sent but 3 received
    Round 5, from tick 24: the run was stopped first

    Network: 41 packets sent, 7 duplicated, 4 lost; 1 repeated term ignored

    """
  expect_run(
    "--workers 3 --timeout 4 --loss 10 --duplicates 20 --seed 2",
    "symbols x y\nrule x -> y^1000000000000000000\nformula x^12\n",
    overflowed(expected),
  )
}

test "a run that a power stops names worker 0's stage" with scenarios {
  input = "symbols x y z\nformula x^10\nrule x^5 -> y^5\nthen\nrule y -> z^1000000000000000000\n"
  expected = """
    Round 1, ticks 0-10: inconclusive: counted 2 terms sent but 1 received; worker 1 was woken since the start
    Round 2, ticks 10-24: inconclusive: worker 2 was woken since round 1
    Round 3, ticks 24-33: finished stage 1 of 2: 2 terms sent and received, and nobody was woken
    Round 4, ticks 33-45: inconclusive: counted 2 terms sent but 1 received; worker 1 was woken since round 3
    Round 5, ticks 45-51: inconclusive: counted 4 terms sent but 3 received; workers 0, 2 were woken since round 4
    Round 6, ticks 51-59: inconclusive: counted 6 terms sent but 5 received; workers 0, 2 were woken since round 5
    Round 7, from tick 59: the run was stopped first, in stage 2 of 2

    Network: 53 packets sent, 0 duplicated, 0 lost; 0 repeated terms ignored

    """
  expect_run("--workers 3", input, overflowed(expected))
}

// At tick 2 the token gets home, and its receipt is the sixth packet. Then worker 0 ends the round,
// and then worker 1's rewrite overflows.
test "what comes before an overflow in its own tick counts" with scenarios {
  input = "symbols a b\nrule a -> b^4000000000000000000\nformula a^3 b^5"
  expected = """
    Round 1, ticks 0-2: inconclusive: worker 1 was woken since the start
    Round 2, from tick 2: the run was stopped first

    Network: 6 packets sent, 0 duplicated, 0 lost; 0 repeated terms ignored

    """
  expect_run("--workers 2 --delay 1 --hold 0", input, overflowed(expected))
}

const may_cancel = """
  symbols a b c
  rule a -> -b
  rule b -> c
  formula a c^9223372036854775807 + b c^9223372036854775807
  """

test "a power can stop the run before anything is sent" with scenarios {
  expected = """
    Round 1, from tick 0: the run was stopped first

    Network: 0 packets sent, 0 duplicated, 0 lost; 0 repeated terms ignored

    """
  expect_run("--workers 2", may_cancel, overflowed(expected))
}

test "a term that cancels before its power overflows doesn't stop the run" with scenarios {
  expected = """
    Round 1, ticks 0-9: finished: 0 terms sent and received, and nobody was woken

    Final coefficients: none, since the formula is 0

    Network: 6 packets sent, 0 duplicated, 0 lost; 0 repeated terms ignored

    """
  expect_run("--workers 3", may_cancel, finished(expected))
}

test "bad input and options are refused" with scenarios {
  expect_run("latin.txt", "", refused("the input isn't UTF-8"))
  expect_run("x", "", refused(`"x": no such file or folder`))
  expect_run("", "symbols a\nformula b", refused("line 2, column 9: `b` isn't in `symbols`"))
  expect_run("--workers 0", "", refused("--workers must be 1 to 1000 (see --help)"))
  expect_run("--loss 100", "", refused("--loss must be 0 to 99 (see --help)"))
  expect_run("--down 3 2 2", "", refused("--down has to end after it begins (see --help)"))

  no_such_worker = refused("--down names a worker that doesn't exist (the first is 0) (see --help)")
  expect_run("--down 4 1 2", "", no_such_worker)
}

test "a reader that goes away ends the tool with 141" with scenarios {
  with_tool(() => {
    process = start_command("spin.txt")
    process.close_output()
    expect process.wait_for_exit(1m) == 141
  })
}

const truncate_first = "symbols m g\nrule g^2 -> 0\nthen\nrule m -> g + 1\nformula m^2 + g^2\n"

test "a rule applies only in its own stage" with scenarios {
  expected = """
    Round 1, ticks 0-1: finished stage 1 of 2: 0 terms sent and received, and nobody was woken
    Round 2, ticks 1-7: finished stage 2 of 2: 0 terms sent and received, and nobody was woken

    Final coefficients:
      1  g^2
      2  g
      1  1

    Network: 4 packets sent, 0 duplicated, 0 lost; 0 repeated terms ignored

    """
  expect_run("--workers 1 --delay 1 --timeout 100", truncate_first, finished(expected))
}

test "a run that's stopped early names worker 0's stage" with scenarios {
  expected = """
    Round 1, ticks 0-1: finished stage 1 of 2: 0 terms sent and received, and nobody was woken
    Round 2, from tick 1: the run was stopped first, in stage 2 of 2

    Network: 4 packets sent, 0 duplicated, 0 lost; 0 repeated terms ignored

    """
  expect_run(
    "--workers 1 --delay 1 --timeout 100 --max-ticks 4",
    truncate_first,
    out_of_ticks("4 ticks", expected),
  )
}

test "a later stage has its own order and its own counts" with scenarios {
  expected = """
    Round 1, ticks 0-9: inconclusive: counted 11 terms sent but 8 received; workers 0, 1, 2 were woken since the start
    Round 2, ticks 9-21: inconclusive: workers 0, 2, 3 were woken since round 1
    Round 3, ticks 21-28: finished stage 1 of 2: 11 terms sent and received, and nobody was woken
    Round 4, ticks 28-40: inconclusive: counted 8 terms sent but 4 received; workers 0, 1 were woken since round 3
    Round 5, ticks 40-53: inconclusive: workers 1, 2, 3 were woken since round 4
    Round 6, ticks 53-62: finished stage 2 of 2: 13 terms sent and received, and nobody was woken

    Final coefficients:
       2  t^2
       2  t s
      -8  t m^2
       2  s^2
      -8  s m^2

    Network: 96 packets sent, 0 duplicated, 0 lost; 0 repeated terms ignored

    """
  expect_run("stages.txt", "", finished(expected))
}

test "faults and timeouts carry on from one stage into the next" with scenarios {
  expected = """
    Round 1, ticks 0-8: inconclusive: counted 11 terms sent but 7 received; workers 0, 1, 2 were woken since the start
    Round 2, ticks 8-17: inconclusive: workers 0, 1, 2, 3 were woken since round 1
    Round 3, ticks 17-34: finished stage 1 of 2: 11 terms sent and received, and nobody was woken
    Round 4, ticks 34-54: timed out: the token was on its way to worker 0; it came back at tick 68 and was ignored
    Round 5, ticks 54-94: timed out: the token was on its way to worker 1, after 30 ticks waiting for worker 2, which was down
    Round 6, ticks 94-105: inconclusive: workers 2, 3 were woken since round 4
    Round 7, ticks 105-121: finished stage 2 of 2: 13 terms sent and received, and nobody was woken

    Final coefficients:
       2  t^2
       2  t s
      -8  t m^2
       2  s^2
      -8  s m^2

    Network: 147 packets sent, 41 duplicated, 27 lost; 18 repeated terms ignored

    """
  expect_run(
    "stages.txt --loss 20 --duplicates 30 --timeout 20 --down 2 60 90 --seed 83",
    "",
    finished(expected),
  )
}

test "a stage may have no rules, and a late formula feeds the first" with scenarios {
  input = "symbols a b\nformula a^2 b\nthen symbols b a   # no rules\nthen\nformula 5 a b^2\n"
  expected = """
    Round 1, ticks 0-2: finished stage 1 of 3: 0 terms sent and received, and nobody was woken
    Round 2, ticks 2-5: finished stage 2 of 3: 0 terms sent and received, and nobody was woken
    Round 3, ticks 5-8: finished stage 3 of 3: 0 terms sent and received, and nobody was woken

    Final coefficients:
      5  b^2 a
      1  b a^2

    Network: 12 packets sent, 0 duplicated, 0 lost; 0 repeated terms ignored

    """
  expect_run("--workers 2 --delay 1", input, finished(expected))
}

test "an order that leaves out a symbol is refused, and so is a rule that goes against one"
    with scenarios {
  reason = "isn't simpler than the pattern, with the symbols in the order that they're listed"
  expect_run(
    "",
    "symbols a b c\nformula a\nthen symbols c a\n",
    refused("line 3, column 17: `b` is missing from the new order"),
  )
  expect_run(
    "",
    "symbols a b\nformula a\nthen symbols b a\nthen\nrule a -> b\n",
    refused("line 5, column 11: `b` {reason}"),
  )
}

const binomial = "symbols x a b\nrule x -> a + b\nformula x^6\n"
const trinomial = "symbols x a b\nrule x -> a + b + 1\nrule a^2 -> 1\nrule b^2 -> 1\nformula x^8\n"

test "with --hold, the token keeps moving while the workers are busy" with scenarios {
  expected = """
    Round 1, ticks 0-7: inconclusive: counted 5 terms sent but 2 received; worker 0 was woken since the start
    Round 2, ticks 7-16: inconclusive: counted 15 terms sent but 7 received; workers 0, 1 were woken since round 1
    Round 3, ticks 16-24: inconclusive: workers 0, 1 were woken since round 2
    Round 4, ticks 24-27: finished: 26 terms sent and received, and nobody was woken

    Final coefficients:
       1  a^6
       6  a^5 b
      15  a^4 b^2
      20  a^3 b^3
      15  a^2 b^4
       6  a b^5
       1  b^6

    Network: 68 packets sent, 0 duplicated, 0 lost; 0 repeated terms ignored

    """
  expect_run("--workers 2 --hold 3", binomial, finished(expected))
}

test "with --hold 0, a token is passed on in the tick in which it arrives" with scenarios {
  expected = """
    Round 1, ticks 0-9: inconclusive: counted 16 terms sent but 10 received; workers 0, 1, 2 were woken since the start
    Round 2, ticks 9-13: inconclusive: counted 32 terms sent but 23 received; workers 0, 1, 2 were woken since round 1
    Round 3, ticks 13-25: inconclusive: counted 36 terms sent but 35 received; workers 0, 1, 2 were woken since round 2
    Round 4, ticks 25-32: inconclusive: worker 2 was woken since round 3
    Round 5, ticks 32-39: finished: 36 terms sent and received, and nobody was woken

    Final coefficients:
       1  a^6
       6  a^5 b
      15  a^4 b^2
      20  a^3 b^3
      15  a^2 b^4
       6  a b^5
       1  b^6

    Network: 102 packets sent, 0 duplicated, 0 lost; 0 repeated terms ignored

    """
  expect_run("--workers 3 --hold 0 --seed 12", binomial, finished(expected))
}

test "repeats and timeouts don't lengthen a token's hold" with scenarios {
  expected = """
    Round 1, ticks 0-6: timed out: the token was held by worker 1, which was busy, after 3 ticks on its way to worker 2; it came back at tick 20 and was ignored
    Round 2, ticks 6-18: timed out: the token was held by worker 1, which was busy, after 10 ticks held by worker 2, which was busy; it came back at tick 30 and was ignored
    Round 3, ticks 18-42: timed out: the token was held by worker 1, which was busy; it came back at tick 47 and was ignored
    Round 4, ticks 42-66: inconclusive: counted 295 terms sent but 290 received; workers 0, 1, 2 were woken since round 2
    Round 5, ticks 66-74: inconclusive: counted 306 terms sent but 305 received; workers 0, 1, 2 were woken since round 4
    Round 6, ticks 74-80: inconclusive: workers 0, 1, 2 were woken since round 5
    Round 7, ticks 80-92: finished: 308 terms sent and received, and nobody was woken

    Final coefficients:
      1640  a b
      1640  a
      1640  b
      1641  1

    Network: 851 packets sent, 503 duplicated, 0 lost; 180 repeated terms ignored

    """
  expect_run(
    "--workers 3 --hold 10 --duplicates 60 --timeout 6 --seed 3",
    trinomial,
    finished(expected),
  )
}

test "with --hold, a worker that goes down still loses the token" with scenarios {
  expected = """
    Round 1, ticks 0-60: timed out: the token was lost when worker 1 went down
    Round 2, ticks 60-97: inconclusive: counted 445 terms sent but 430 received; workers 0, 1, 2 were woken since the start
    Round 3, ticks 97-111: inconclusive: counted 486 terms sent but 478 received; workers 0, 1, 2 were woken since round 2
    Round 4, ticks 111-139: inconclusive: workers 0, 1, 2 were woken since round 3
    Round 5, ticks 139-155: finished: 490 terms sent and received, and nobody was woken

    Final coefficients:
      1640  a b
      1640  a
      1640  b
      1641  1

    Network: 1,477 packets sent, 0 duplicated, 324 lost; 142 repeated terms ignored

    """
  expect_run(
    "--workers 3 --hold 15 --loss 20 --down 1 40 50 --seed 21",
    trinomial,
    finished(expected),
  )
}

test "--hold applies in every stage" with scenarios {
  input = "symbols x a b\nformula x^5\nrule x -> a + b\nthen symbols a x b\nrule a -> x - b\n"
  expected = """
    Round 1, ticks 0-14: inconclusive: counted 26 terms sent but 15 received; workers 0, 1, 2 were woken since the start
    Round 2, ticks 14-26: inconclusive: workers 1, 2 were woken since round 1
    Round 3, ticks 26-38: finished stage 1 of 2: 31 terms sent and received, and nobody was woken
    Round 4, ticks 38-47: inconclusive: counted 15 terms sent but 7 received; workers 0, 1 were woken since round 3
    Round 5, ticks 47-61: inconclusive: counted 31 terms sent but 29 received; workers 0, 1, 2 were woken since round 4
    Round 6, ticks 61-69: inconclusive: worker 2 was woken since round 5
    Round 7, ticks 69-76: finished stage 2 of 2: 31 terms sent and received, and nobody was woken

    Final coefficients:
      1  x^5

    Network: 166 packets sent, 0 duplicated, 0 lost; 0 repeated terms ignored

    """
  expect_run("--workers 3 --hold 2 --seed 82", input, finished(expected))
}

test "with --hold, a run that's stopped early shows its counts growing" with scenarios {
  expected = """
    Round 1, ticks 0-24: inconclusive: counted 49 terms sent but 45 received; workers 0, 1 were woken since the start
    Round 2, ticks 24-49: inconclusive: counted 123 terms sent but 101 received; workers 0, 1 were woken since round 1
    Round 3, ticks 49-75: inconclusive: counted 175 terms sent but 181 received; workers 0, 1 were woken since round 2
    Round 4, from tick 75: the run was stopped first

    Network: 394 packets sent, 0 duplicated, 0 lost; 0 repeated terms ignored

    """
  expect_run("--workers 2 --hold 10 --max-ticks 80", trinomial, out_of_ticks("80 ticks", expected))
}

test "--hold is from 0 to 1,000,000" with scenarios {
  out_of_range = refused("--hold must be 0 to 1000000 (see --help)")
  expect_run("--hold {each(-1, 1_000_001)}", binomial, out_of_range)
  with_tool(() => {
    expect run_command("--hold {each("1.5", "x")}", input: binomial).exit_code == 2
    expect run_command("--hold 1000000", input: binomial) == run_command("", input: binomial)
    expect run_command("--help").stdout.contains("--hold TICKS")
  })
}

// Worker 1 owns every term, so nothing is sent and nobody is woken. It's busy until tick 3.
test "a worker that's busy with its own terms keeps a round from finishing" with scenarios {
  expected = """
    Round 1, ticks 0-2: inconclusive: worker 1 was still busy
    Round 2, ticks 2-4: finished: 0 terms sent and received, and nobody was woken

    Final coefficients:
      1  a^11
      1  a^7
      1  a^3
      1  a

    Network: 8 packets sent, 0 duplicated, 0 lost; 0 repeated terms ignored

    """
  expect_run(
    "--workers 2 --delay 1 --hold 0",
    "symbols a\nformula a + a^3 + a^7 + a^11\n",
    finished(expected),
  )
}

fn command_line(conditions: Conditions, max_ticks: Int?) -> Text {
  var line = "--workers {conditions.workers} --seed {conditions.seed} --loss {conditions.loss}"
  line.add(" --duplicates {conditions.duplicates} --delay {conditions.max_delay}")
  for down in conditions.outages { line.add(" --down {down.worker} {down.from} {down.until}") }
  if conditions.timeout is some(ticks) { line.add(" --timeout {ticks}") }
  if conditions.hold_limit is some(ticks) { line.add(" --hold {ticks}") }
  if max_ticks is some(ticks) { line.add(" --max-ticks {ticks}") }
  line
}

// The tenth rewrite of a term makes too large a power. That may be in either stage, or in neither.
fn risky_problem(edit rng: random.Rng) -> Text {
  """
    symbols x y z
    formula x^{rng.below(12)} y^{rng.below(8)} + x^3 + x^2 y + y^3
    rule x -> z^1000000000000000000
    then
    rule y -> z^1000000000000000000
    """
}

test "however a run ends, the command lists each round once, as an onlooker saw it" with scenarios {
  set_time_limit(120s)
  with_tool(() => {
    var errors = List<Text>()
    for seed in 0..1000 {
      var rng = random.new(u64(seed))
      var conditions = random_conditions(edit rng, u64(seed))
      if rng.below(2) == 0 { conditions.hold_limit = rng.below(3) }
      max_ticks: Int? = if rng.below(3) == 0 { rng.below(200) } else { none }
      input = risky_problem(edit rng)

      var run = Simulation(problem.parse(input), conditions)
      seen = onlooker.watch(edit run, conditions, max_ticks)
      result = run_command(command_line(conditions, max_ticks), input: input)
      expect result.stdout.cut_text("\n\n").0 == seen.join("\n")

      was_stopped = seen[seen.size - 1].contains("stopped first")
      expect result.exit_code == Int(was_stopped)
      expect result.stdout.contains("Final coefficients") == not was_stopped
      errors.push(result.stderr)
    }

    expect errors.count(error => error.is_empty()) >= 100
    expect errors.count(error => error.contains("wasn't announced")) >= 100
    expect errors.count(error => error.contains("power")) >= 100
  })
}
