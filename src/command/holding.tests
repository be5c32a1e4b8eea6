// The option --hold.
import server/scenarios { run_command }
import ../main { expect_run, finished, out_of_ticks, refused, with_tool }

const binomial = "symbols x a b\nrule x -> a + b\nformula x^6\n"
const trinomial = "symbols x a b\nrule x -> a + b + 1\nrule a^2 -> 1\nrule b^2 -> 1\nformula x^8\n"

test "with --hold, the token keeps moving while the workers are busy" with scenarios {
  expected = """
    Round 1, ticks 0-7: inconclusive: counted 5 terms sent but 2 received; worker 0 was woken since the start
    Round 2, ticks 7-16: inconclusive: counted 15 terms sent but 7 received; workers 0, 1 were woken since round 1
    Round 3, ticks 16-24: inconclusive: workers 0, 1 were woken since round 2
    Round 4, ticks 24-27: finished: 26 terms sent and received, and nobody was woken

    Final coefficients:
       1  a^6
       6  a^5 b
      15  a^4 b^2
      20  a^3 b^3
      15  a^2 b^4
       6  a b^5
       1  b^6

    Network: 68 packets sent, 0 duplicated, 0 lost; 0 repeated terms ignored

    """
  expect_run("--workers 2 --hold 3", binomial, finished(expected))
}

test "with --hold 0, a token is passed on in the tick in which it arrives" with scenarios {
  expected = """
    Round 1, ticks 0-9: inconclusive: counted 16 terms sent but 10 received; workers 0, 1, 2 were woken since the start
    Round 2, ticks 9-13: inconclusive: counted 32 terms sent but 23 received; workers 0, 1, 2 were woken since round 1
    Round 3, ticks 13-25: inconclusive: counted 36 terms sent but 35 received; workers 0, 1, 2 were woken since round 2
    Round 4, ticks 25-32: inconclusive: worker 2 was woken since round 3
    Round 5, ticks 32-39: finished: 36 terms sent and received, and nobody was woken

    Final coefficients:
       1  a^6
       6  a^5 b
      15  a^4 b^2
      20  a^3 b^3
      15  a^2 b^4
       6  a b^5
       1  b^6

    Network: 102 packets sent, 0 duplicated, 0 lost; 0 repeated terms ignored

    """
  expect_run("--workers 3 --hold 0 --seed 12", binomial, finished(expected))
}

// Worker 1 owns every term, so nothing is sent and nobody is woken. It's busy until tick 3.
test "a worker that's busy with its own terms keeps a round from finishing" with scenarios {
  expected = """
    Round 1, ticks 0-2: inconclusive: worker 1 was still busy
    Round 2, ticks 2-4: finished: 0 terms sent and received, and nobody was woken

    Final coefficients:
      1  a^11
      1  a^7
      1  a^3
      1  a

    Network: 8 packets sent, 0 duplicated, 0 lost; 0 repeated terms ignored

    """
  expect_run(
    "--workers 2 --delay 1 --hold 0",
    "symbols a\nformula a + a^3 + a^7 + a^11\n",
    finished(expected),
  )
}

test "every worker that's still busy is named, including worker 0" with scenarios {
  formula = "a + a^2 + a^3 + a^4 + a^5 + a^6 + a^7 + a^8 + a^9 + a^10 + a^11 + a^12"
  expected = """
    Round 1, ticks 0-2: inconclusive: workers 0, 1 were still busy
    Round 2, ticks 2-4: inconclusive: workers 0, 1 were still busy
    Round 3, ticks 4-6: finished: 0 terms sent and received, and nobody was woken

    Final coefficients:
      1  a^12
      1  a^11
      1  a^10
      1  a^9
      1  a^8
      1  a^7
      1  a^6
      1  a^5
      1  a^4
      1  a^3
      1  a^2
      1  a

    Network: 12 packets sent, 0 duplicated, 0 lost; 0 repeated terms ignored

    """
  expect_run("--workers 2 --delay 1 --hold 0", "symbols a\nformula {formula}\n", finished(expected))
}

test "repeats and timeouts don't lengthen a token's hold" with scenarios {
  expected = """
    Round 1, ticks 0-6: timed out: the token was held by worker 1, which was busy, after 3 ticks on its way to worker 2; it came back at tick 20 and was ignored
    Round 2, ticks 6-18: timed out: the token was held by worker 1, which was busy, after 10 ticks held by worker 2, which was busy; it came back at tick 30 and was ignored
    Round 3, ticks 18-42: timed out: the token was held by worker 1, which was busy; it came back at tick 47 and was ignored
    Round 4, ticks 42-66: inconclusive: counted 295 terms sent but 290 received; workers 0, 1, 2 were woken since round 2
    Round 5, ticks 66-74: inconclusive: counted 306 terms sent but 305 received; workers 0, 1, 2 were woken since round 4
    Round 6, ticks 74-80: inconclusive: workers 0, 1, 2 were woken since round 5
    Round 7, ticks 80-92: finished: 308 terms sent and received, and nobody was woken

    Final coefficients:
      1640  a b
      1640  a
      1640  b
      1641  1

    Network: 851 packets sent, 503 duplicated, 0 lost; 180 repeated terms ignored

    """
  expect_run(
    "--workers 3 --hold 10 --duplicates 60 --timeout 6 --seed 3",
    trinomial,
    finished(expected),
  )
}

test "with --hold, a worker that goes down still loses the token" with scenarios {
  expected = """
    Round 1, ticks 0-60: timed out: the token was lost when worker 1 went down
    Round 2, ticks 60-97: inconclusive: counted 445 terms sent but 430 received; workers 0, 1, 2 were woken since the start
    Round 3, ticks 97-111: inconclusive: counted 486 terms sent but 478 received; workers 0, 1, 2 were woken since round 2
    Round 4, ticks 111-139: inconclusive: workers 0, 1, 2 were woken since round 3
    Round 5, ticks 139-155: finished: 490 terms sent and received, and nobody was woken

    Final coefficients:
      1640  a b
      1640  a
      1640  b
      1641  1

    Network: 1,477 packets sent, 0 duplicated, 324 lost; 142 repeated terms ignored

    """
  expect_run(
    "--workers 3 --hold 15 --loss 20 --down 1 40 50 --seed 21",
    trinomial,
    finished(expected),
  )
}

test "--hold applies in every stage" with scenarios {
  input = "symbols x a b\nformula x^5\nrule x -> a + b\nthen symbols a x b\nrule a -> x - b\n"
  expected = """
    Round 1, ticks 0-14: inconclusive: counted 26 terms sent but 15 received; workers 0, 1, 2 were woken since the start
    Round 2, ticks 14-26: inconclusive: workers 1, 2 were woken since round 1
    Round 3, ticks 26-38: finished stage 1 of 2: 31 terms sent and received, and nobody was woken
    Round 4, ticks 38-47: inconclusive: counted 15 terms sent but 7 received; workers 0, 1 were woken since round 3
    Round 5, ticks 47-61: inconclusive: counted 31 terms sent but 29 received; workers 0, 1, 2 were woken since round 4
    Round 6, ticks 61-69: inconclusive: worker 2 was woken since round 5
    Round 7, ticks 69-76: finished stage 2 of 2: 31 terms sent and received, and nobody was woken

    Final coefficients:
      1  x^5

    Network: 166 packets sent, 0 duplicated, 0 lost; 0 repeated terms ignored

    """
  expect_run("--workers 3 --hold 2 --seed 82", input, finished(expected))
}

test "with --hold, a run that's stopped early shows its counts growing" with scenarios {
  expected = """
    Round 1, ticks 0-24: inconclusive: counted 49 terms sent but 45 received; workers 0, 1 were woken since the start
    Round 2, ticks 24-49: inconclusive: counted 123 terms sent but 101 received; workers 0, 1 were woken since round 1
    Round 3, ticks 49-75: inconclusive: counted 175 terms sent but 181 received; workers 0, 1 were woken since round 2
    Round 4, from tick 75: the run was stopped first

    Network: 394 packets sent, 0 duplicated, 0 lost; 0 repeated terms ignored

    """
  expect_run("--workers 2 --hold 10 --max-ticks 80", trinomial, out_of_ticks("80 ticks", expected))
}

test "--hold is from 0 to 1,000,000" with scenarios {
  out_of_range = refused("--hold must be 0 to 1000000 (see --help)")
  expect_run("--hold {each(-1, 1_000_001)}", binomial, out_of_range)
  with_tool(() => {
    expect run_command("--hold {each("1.5", "x")}", input: binomial).exit_code == 2
    expect run_command("--hold 1000000", input: binomial) == run_command("", input: binomial)
    expect run_command("--help").stdout.contains("--hold TICKS")
  })
}
