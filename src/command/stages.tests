// Problems of several stages.
import server/scenarios
import ../main { expect_run, finished, out_of_ticks, overflowed }

const truncate_first = "symbols m g\nrule g^2 -> 0\nthen\nrule m -> g + 1\nformula m^2 + g^2\n"

test "a rule applies only in its own stage" with scenarios {
  expected = """
    Round 1, ticks 0-1: finished stage 1 of 2: 0 terms sent and received, and nobody was woken
    Round 2, ticks 1-7: finished stage 2 of 2: 0 terms sent and received, and nobody was woken

    Final coefficients:
      1  g^2
      2  g
      1  1

    Network: 4 packets sent, 0 duplicated, 0 lost; 0 repeated terms ignored

    """
  expect_run("--workers 1 --delay 1 --timeout 100", truncate_first, finished(expected))
}

test "a later stage has its own order and its own counts" with scenarios {
  expected = """
    Round 1, ticks 0-9: inconclusive: counted 11 terms sent but 8 received; workers 0, 1, 2 were woken since the start
    Round 2, ticks 9-21: inconclusive: workers 0, 2, 3 were woken since round 1
    Round 3, ticks 21-28: finished stage 1 of 2: 11 terms sent and received, and nobody was woken
    Round 4, ticks 28-40: inconclusive: counted 8 terms sent but 4 received; workers 0, 1 were woken since round 3
    Round 5, ticks 40-53: inconclusive: workers 1, 2, 3 were woken since round 4
    Round 6, ticks 53-62: finished stage 2 of 2: 13 terms sent and received, and nobody was woken

    Final coefficients:
       2  t^2
       2  t s
      -8  t m^2
       2  s^2
      -8  s m^2

    Network: 96 packets sent, 0 duplicated, 0 lost; 0 repeated terms ignored

    """
  expect_run("stages.txt", "", finished(expected))
}

test "a stage may have no rules, and a late formula feeds the first" with scenarios {
  input = "symbols a b\nformula a^2 b\nthen symbols b a   # no rules\nthen\nformula 5 a b^2\n"
  expected = """
    Round 1, ticks 0-2: finished stage 1 of 3: 0 terms sent and received, and nobody was woken
    Round 2, ticks 2-5: finished stage 2 of 3: 0 terms sent and received, and nobody was woken
    Round 3, ticks 5-8: finished stage 3 of 3: 0 terms sent and received, and nobody was woken

    Final coefficients:
      5  b^2 a
      1  b a^2

    Network: 12 packets sent, 0 duplicated, 0 lost; 0 repeated terms ignored

    """
  expect_run("--workers 2 --delay 1", input, finished(expected))
}

test "faults and timeouts carry on from one stage into the next" with scenarios {
  expected = """
    Round 1, ticks 0-8: inconclusive: counted 11 terms sent but 7 received; workers 0, 1, 2 were woken since the start
    Round 2, ticks 8-17: inconclusive: workers 0, 1, 2, 3 were woken since round 1
    Round 3, ticks 17-34: finished stage 1 of 2: 11 terms sent and received, and nobody was woken
    Round 4, ticks 34-54: timed out: the token was on its way to worker 0; it came back at tick 68 and was ignored
    Round 5, ticks 54-94: timed out: the token was on its way to worker 1, after 30 ticks waiting for worker 2, which was down
    Round 6, ticks 94-105: inconclusive: workers 2, 3 were woken since round 4
    Round 7, ticks 105-121: finished stage 2 of 2: 13 terms sent and received, and nobody was woken

    Final coefficients:
       2  t^2
       2  t s
      -8  t m^2
       2  s^2
      -8  s m^2

    Network: 147 packets sent, 41 duplicated, 27 lost; 18 repeated terms ignored

    """
  expect_run(
    "stages.txt --loss 20 --duplicates 30 --timeout 20 --down 2 60 90 --seed 83",
    "",
    finished(expected),
  )
}

test "a run that's stopped early names worker 0's stage" with scenarios {
  expected = """
    Round 1, ticks 0-1: finished stage 1 of 2: 0 terms sent and received, and nobody was woken
    Round 2, from tick 1: the run was stopped first, in stage 2 of 2

    Network: 4 packets sent, 0 duplicated, 0 lost; 0 repeated terms ignored

    """
  expect_run(
    "--workers 1 --delay 1 --timeout 100 --max-ticks 4",
    truncate_first,
    out_of_ticks("4 ticks", expected),
  )
}

test "a run that a power stops names worker 0's stage" with scenarios {
  input = "symbols x y z\nformula x^10\nrule x^5 -> y^5\nthen\nrule y -> z^1000000000000000000\n"
  expected = """
    Round 1, ticks 0-10: inconclusive: counted 2 terms sent but 1 received; worker 1 was woken since the start
    Round 2, ticks 10-24: inconclusive: worker 2 was woken since round 1
    Round 3, ticks 24-33: finished stage 1 of 2: 2 terms sent and received, and nobody was woken
    Round 4, ticks 33-45: inconclusive: counted 2 terms sent but 1 received; worker 1 was woken since round 3
    Round 5, ticks 45-51: inconclusive: counted 4 terms sent but 3 received; workers 0, 2 were woken since round 4
    Round 6, ticks 51-59: inconclusive: counted 6 terms sent but 5 received; workers 0, 2 were woken since round 5
    Round 7, from tick 59: the run was stopped first, in stage 2 of 2

    Network: 53 packets sent, 0 duplicated, 0 lost; 0 repeated terms ignored

    """
  expect_run("--workers 3", input, overflowed(expected))
}
