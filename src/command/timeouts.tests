// What a timed-out round's line says of its token.
import server/scenarios { run_command }
import ../main { constant, expect_run, finished, with_tool }

const slow = "symbols a\nrule a -> 1\nformula {List.filled_by(80, n => "a^{n}").join(" + ")}"

// Each hop takes one tick, so a lap takes two, and round 1 is replaced when it's halfway around.
test "a replaced token that comes back clean is reported, and doesn't announce" with scenarios {
  expected = """
    Round 1, ticks 0-1: timed out: the token was on its way to worker 0; it came back at tick 2 looking conclusive, and was ignored
    Round 2, ticks 1-3: finished: 0 terms sent and received, and nobody was woken

    Final coefficients:
      7  1

    Network: 8 packets sent, 0 duplicated, 0 lost; 0 repeated terms ignored

    """
  expect_run("--workers 2 --delay 1 --timeout 1", constant, finished(expected))
}

test "a token that's held up or lost is explained" with scenarios {
  options = "--workers 2 --delay 1 --timeout 5"
  with_tool(() => {
    expect run_command(options, input: slow).stdout.lines()[0]
      == "Round 1, ticks 0-5: timed out: the token was held by worker 1, which was busy"
    expect run_command("{options} --down 1 2 3", input: slow).stdout.lines()[0]
      == "Round 1, ticks 0-5: timed out: the token was lost when worker 1 went down"
  })
}

// Worker 1 passes the token on at tick 1, that packet is lost, and it goes down before it resends.
test "a token that's stuck at its sender isn't said to be on its way" with scenarios {
  options = "--workers 2 --delay 1 --loss 30 --down 1 2 100 --timeout 50"
  with_tool(() => {
    expect run_command(options, input: constant).stdout.cut(';').0
      == "Round 1, ticks 0-50: timed out: the token was waiting for worker 1, which was down"
  })
}

// Worker 0 replaces the token in the very tick that it's back. In the first run it has never sent
// the token, and in the second it has missed every copy that came home.
test "a token that worker 0's outage held up isn't said to be on its way" with scenarios {
  options = each("--down 0 0 100", "--down 0 5 100")
  with_tool(() => {
    expect run_command(options, input: constant).stdout.lines()[0].cut(';').0
      == "Round 1, ticks 0-100: timed out: the token was waiting for worker 0, which was down"
  })
}

test "a token that waited for worker 0 comes back once it's up" with scenarios {
  expected = """
    Round 1, ticks 0-100: timed out: the token was waiting for worker 0, which was down; it came back at tick 102 looking conclusive, and was ignored
    Round 2, ticks 100-110: finished: 0 terms sent and received, and nobody was woken

    Final coefficients:
      7  1

    Network: 25 packets sent, 0 duplicated, 10 lost; 0 repeated terms ignored

    """
  expect_run("--down 0 5 100", constant, finished(expected))
}

// Worker 1 goes down with one copy of the token, while the other is still on the wire.
test "a token that outlives a crash isn't said to be lost" with scenarios {
  options = "--workers 2 --delay 100 --duplicates 100 --down 1 30 31 --timeout 40 --seed 15"
  with_tool(() => {
    expect run_command(options, input: slow).stdout.cut(';').0
      == "Round 1, ticks 0-40: timed out: the token was on its way to worker 1"
  })
}

// Worker 1 goes down with the token at tick 2. If worker 0 is down then too, it misses the receipt,
// and goes on resending its own copy until the timeout.
test "a token is lost only if worker 0 isn't still resending it" with scenarios {
  (outage, place, packets, lost) = each(
    ("--down 0 2 3", "waiting for worker 1, which was down", 12, 7),
    ("", "lost when worker 1 went down", 8, 2),
  )

  expected = """
    Round 1, ticks 0-10: timed out: the token was {place}
    Round 2, ticks 10-17: finished: 0 terms sent and received, and nobody was woken

    Final coefficients:
      1  a^11
      1  a^7
      1  a^3
      1  a

    Network: {packets} packets sent, 0 duplicated, {lost} lost; 0 repeated terms ignored

    """
  options = "--workers 2 --delay 1 --timeout 10 {outage} --down 1 2 15"
  expect_run(options, "symbols a\nformula a + a^3 + a^7 + a^11\n", finished(expected))
}

test "a timeout says where the token stayed longest" with scenarios {
  expected = """
    Round 1, ticks 0-80: timed out: the token was on its way to worker 2, after 76 ticks waiting for worker 2, which was down
    Round 2, ticks 80-91: finished: 0 terms sent and received, and nobody was woken

    Final coefficients:
      7  1

    Network: 20 packets sent, 0 duplicated, 8 lost; 0 repeated terms ignored

    """
  expect_run("--down 2 0 79", constant, finished(expected))
}

test "a count of ticks has commas, and comes before the token's return" with scenarios {
  expected = """
    Round 1, ticks 0-1201: timed out: the token was on its way to worker 0, after 1,199 ticks waiting for worker 2, which was down; it came back at tick 1202 looking conclusive, and was ignored
    Round 2, ticks 1201-1205: finished: 0 terms sent and received, and nobody was woken

    Final coefficients:
      7  1

    Network: 615 packets sent, 0 duplicated, 599 lost; 0 repeated terms ignored

    """
  expect_run("--delay 1 --timeout 1201 --down 2 0 1200", constant, finished(expected))
}

// The token waits 10 ticks for worker 3, and then 10 for worker 2.
test "of places that tie, the one that the token reached first is given" with scenarios {
  expected = """
    Round 1, ticks 0-23: timed out: the token was on its way to worker 0, after 10 ticks waiting for worker 3, which was down; it came back at tick 24 looking conclusive, and was ignored
    Round 2, ticks 23-27: finished: 0 terms sent and received, and nobody was woken

    Final coefficients:
      7  1

    Network: 26 packets sent, 0 duplicated, 10 lost; 0 repeated terms ignored

    """
  expect_run("--delay 1 --timeout 23 --down 3 0 10 --down 2 12 22", constant, finished(expected))
}

// The token waits 10 ticks for worker 3, and its wait for worker 2 reaches 10 at the timeout.
test "a place that only ties with the last isn't given" with scenarios {
  expected = """
    Round 1, ticks 0-21: timed out: the token was waiting for worker 2, which was down
    Round 2, ticks 21-43: finished: 0 terms sent and received, and nobody was woken

    Final coefficients:
      7  1

    Network: 30 packets sent, 0 duplicated, 20 lost; 0 repeated terms ignored

    """
  expect_run("--delay 1 --timeout 21 --down 3 0 10 --down 2 12 40", constant, finished(expected))
}

// The token waits 9 ticks for worker 3, and then 5 and 7 for worker 2.
test "separate stays in one place are added together" with scenarios {
  expected = """
    Round 1, ticks 0-25: timed out: the token was on its way to worker 0, after 12 ticks waiting for worker 2, which was down; it came back at tick 26 looking conclusive, and was ignored
    Round 2, ticks 25-29: finished: 0 terms sent and received, and nobody was woken

    Final coefficients:
      7  1

    Network: 27 packets sent, 0 duplicated, 11 lost; 0 repeated terms ignored

    """
  expect_run(
    "--delay 1 --timeout 25 --down 3 0 9 --down 2 10 15 --down 2 16 23",
    constant,
    finished(expected),
  )
}

test "a token that was lost says where it had stayed" with scenarios {
  expected = """
    Round 1, ticks 0-10: timed out: the token was lost when worker 1 went down, after 6 ticks held by worker 1, which was busy
    Round 2, ticks 10-12: finished: 0 terms sent and received, and nobody was woken

    Final coefficients:
      1  a^16
      1  a^15
      1  a^13
      1  a^12
      1  a^11
      1  a^7
      1  a^3
      1  a

    Network: 6 packets sent, 0 duplicated, 0 lost; 0 repeated terms ignored

    """
  expect_run(
    "--workers 2 --delay 1 --timeout 10 --down 1 7 9",
    "symbols a\nformula a + a^3 + a^7 + a^11 + a^12 + a^13 + a^15 + a^16\n",
    finished(expected),
  )
}

// Nearly all of these ticks are skipped. The outage's last is the one that the line describes.
test "ticks that are skipped are counted, up to worker 0's return" with scenarios {
  options = "--delay 1 --down 0 0 4294967295 --down 3 1000000000 4294967294"
  with_tool(() => {
    expect run_command(options, input: constant).stdout.lines()[0]
      == "Round 1, ticks 0-4294967295: timed out: the token was waiting for worker 0, which was down, after 3,294,967,294 ticks waiting for worker 3, which was down"
  })
}
