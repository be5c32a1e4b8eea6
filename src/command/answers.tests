// The report and the coefficients of a problem with one stage.
import server/scenarios { run_command, write_file }
import ../main { constant, expect_run, finished, with_tool }

const spin_answer = """
  Final coefficients:
     -6  q m^4 g
     -4  q m^3 g
    -12  q m^3
      4  q m^2
      1  m^6
      2  m^2
    -34  m g
      8  g
     -2  1
  """

test "a small problem takes three rounds to finish" with scenarios {
  expected = """
    Round 1, ticks 0-14: inconclusive: counted 9 terms sent but 8 received; workers 0, 1, 2, 3 were woken since the start
    Round 2, ticks 14-24: inconclusive: worker 3 was woken since round 1
    Round 3, ticks 24-33: finished: 12 terms sent and received, and nobody was woken

    Final coefficients:
      1  b^3
      3  b^2
      3  b
      1  1

    Network: 48 packets sent, 0 duplicated, 0 lost; 0 repeated terms ignored

    """
  expect_run("cube.txt", "", finished(expected))
}

test "a run with faults explains each round, and then prints the coefficients" with scenarios {
  expected = """
    Round 1, ticks 0-15: inconclusive: counted 16 terms sent but 10 received; workers 0, 1 were woken since the start
    Round 2, ticks 15-35: timed out: the token was waiting for worker 2, which was down, after 11 ticks on its way to worker 3
    Round 3, ticks 35-75: timed out: the token was on its way to worker 0, after 23 ticks waiting for worker 2, which was down; it came back at tick 76 and was ignored
    Round 4, ticks 75-106: inconclusive: workers 0, 1, 2, 3 were woken since round 1
    Round 5, ticks 106-125: finished: 27 terms sent and received, and nobody was woken

    {spin_answer}

    Network: 157 packets sent, 8 duplicated, 59 lost; 8 repeated terms ignored

    """
  expect_run(
    "spin.txt --loss 20 --duplicates 10 --down 2 10 60 --timeout 20",
    "",
    finished(expected),
  )
}

test "the coefficients don't depend on the workers or the faults" with scenarios {
  options = each("", "--workers 1", "--workers 9 --loss 60 --seed 5", "--duplicates 100 --delay 40")
  with_tool(() => {
    result = run_command("spin.txt {options}")
    expect result.exit_code == 0 and result.stdout.contains("\n\n{spin_answer}\n\n")
  })
}

test "a file may have comments, stars and several formula lines" with scenarios {
  text = """
    # Made-up rules.

    symbols a b2  # hardest first
    rule a*a -> 2*a*b2 - 1
    rule b2 ^ 3 -> 0
    formula -a + 3 a^4 b2
    formula 7b2 + 5

    """
  expected = """
    Round 1, ticks 0-9: inconclusive: counted 4 terms sent but 2 received; worker 0 was woken since the start
    Round 2, ticks 9-23: inconclusive: workers 1, 2 were woken since round 1
    Round 3, ticks 23-33: finished: 6 terms sent and received, and nobody was woken

    Final coefficients:
      -12  a b2^2
       -1  a
       10  b2
        5  1

    Network: 30 packets sent, 0 duplicated, 0 lost; 0 repeated terms ignored

    """
  with_tool(() => {
    write_file("problem.txt", text)
    expect run_command("problem.txt --workers 3") == finished(expected)
  })
}

test "a coefficient may be of any size, and repeats don't change it" with scenarios {
  input = "symbols x a\nrule x -> 10000000000 a - 3\nformula x^3\n"
  expected = """
    Round 1, ticks 0-72: inconclusive: workers 0, 1, 2, 3 were woken since the start
    Round 2, ticks 72-100: finished: 12 terms sent and received, and nobody was woken

    Final coefficients:
      1000000000000000000000000000000  a^3
               -900000000000000000000  a^2
                         270000000000  a
                                  -27  1

    Network: 71 packets sent, 50 duplicated, 21 lost; 12 repeated terms ignored

    """
  expect_run("--loss 30 --duplicates 100 --seed 4", input, finished(expected))
}

test "each symbol can be given a value" with scenarios {
  lines = List.filled_by(8, at => "rule c{at + 1} -> {at + 1}\nformula c{at + 1}\n")
  input = "symbols c1 c2 c3 c4 c5 c6 c7 c8\n{lines.join("")}"
  expected = """
    Round 1, ticks 0-13: inconclusive: worker 0 was woken since the start
    Round 2, ticks 13-27: finished: 6 terms sent and received, and nobody was woken

    Final coefficients:
      36  1

    Network: 28 packets sent, 0 duplicated, 0 lost; 0 repeated terms ignored

    """
  expect_run("", input, finished(expected))
}

test "of rules that share symbols, the first that matches wins" with scenarios {
  input = """
    symbols a b c
    rule c^2 -> 11
    rule b c -> 2
    rule a b -> 3
    rule a -> 5
    rule a c -> 7
    formula a b c + a b c^2 + a c
    """
  expected = """
    Round 1, ticks 0-8: finished: 0 terms sent and received, and nobody was woken

    Final coefficients:
       5  c
      43  1

    Network: 4 packets sent, 0 duplicated, 0 lost; 0 repeated terms ignored

    """
  expect_run("--workers 2", input, finished(expected))
}

test "a formula that cancels is 0" with scenarios {
  with_tool(() => {
    result = run_command("", input: "symbols a b\nrule a -> b\nformula a^3 - b^3")
    expect result.stdout.contains("\nFinal coefficients: none, since the formula is 0\n")
  })
}

// Each of these runs lasts billions of ticks, and sends only a few packets.
test "a long wait doesn't hang the command" with scenarios {
  options = each("--delay 4294967295", "--down 0 0 4294967295")
  with_tool(() => {
    result = run_command(options, input: constant)
    expect result.exit_code == 0 and result.stdout.contains("\nFinal coefficients:\n  7  1\n")
  })
}
