// Bad input and bad options.
import server/scenarios
import ../main { constant, expect_run, refused }

test "bad input and options are refused" with scenarios {
  expect_run("latin.txt", "", refused("the input isn't UTF-8"))
  expect_run("x", "", refused(`"x": no such file or folder`))
  expect_run("", "symbols a\nformula b", refused("line 2, column 9: `b` isn't in `symbols`"))
  expect_run("--workers 0", "", refused("--workers must be 1 to 1000 (see --help)"))
  expect_run("--loss 100", "", refused("--loss must be 0 to 99 (see --help)"))
  expect_run("--down 3 2 2", "", refused("--down has to end after it begins (see --help)"))

  no_such_worker = refused("--down names a worker that doesn't exist (the first is 0) (see --help)")
  expect_run("--down 4 1 2", "", no_such_worker)
  expect_run("--workers 3 --down 3 0 10", constant, no_such_worker)
}

test "a power of 2^63 is refused if it's written" with scenarios {
  input = "symbols a\nformula a^9223372036854775808\n"
  expect_run("", input, refused("line 2, column 11: the power is too large"))
}

test "an order that leaves out a symbol is refused, and so is a rule that goes against one"
    with scenarios {
  reason = "isn't simpler than the pattern, with the symbols in the order that they're listed"
  expect_run(
    "",
    "symbols a b c\nformula a\nthen symbols c a\n",
    refused("line 3, column 17: `b` is missing from the new order"),
  )
  expect_run(
    "",
    "symbols a b\nformula a\nthen symbols b a\nthen\nrule a -> b\n",
    refused("line 5, column 11: `b` {reason}"),
  )
}
