import ./helpers { term }

const sample = """
  # A comment, and then a blank line.

  symbols a b2  # hardest first
  rule a^2 -> 2 a b2 - 1
  rule b2*b2*b2 -> 0
  formula -a + 3*a^4 b2 ^ 2
  formula 7b2 + 5
  """

test "every part of the format is read" {
  expect parse(sample) == Problem {
    last_order: ["a", "b2"],
    stages: [
      Stage(
        rules: [
          Rule { pattern: [2, 0], replacement: [term(2, [1, 1]), term(-1, [0, 0])] },
          Rule { pattern: [0, 3], replacement: [] },
        ],
        sources: [0, 1],
        places: [0, 1],
      ),
    ],
    formula: [term(-1, [1, 0]), term(3, [4, 2]), term(7, [0, 1]), term(5, [0, 0])],
  }
}

test "a coefficient can have any number of digits" {
  number = "9".repeat(6000)
  expect "{parse("symbols a\nformula {number} a").formula[0].coefficient}" == number
}

fn mistake_in(text: Str) -> Text {
  _ = parse(text) catch e { return "{e.line}:{e.column}: {e.message}" }
  "none"
}

test mistake_in {
  ""                                         => "1:1: expected a `formula` line"
  "symbols a\nrule a -> 1\n"                 => "3:1: expected a `formula` line"
  "formula 1"                                => "1:1: expected `symbols`"
  "symbols"                                  => "1:8: expected a symbol"
  "symbols a 2"                              => "1:11: expected a symbol"
  "symbols a b a"                            => "1:13: `a` is listed twice"
  "symbols a\nsymbols b"                     => "2:1: expected `rule` or `formula`, or `then` for a new stage"
  "symbols a\nformula"                       => "2:8: expected a term"
  "symbols a\nformula a +"                   => "2:12: expected a term"
  "symbols a\nformula a 2"                   => "2:11: expected `+`, `-` or the end of the line"
  "symbols a\nformula 2 *"                   => "2:12: expected a symbol"
  "symbols a\nformula ab"                    => "2:9: `ab` isn't in `symbols`"
  "symbols a\nformula a^-1"                  => "2:11: expected a power, which is 0 or more"
  "symbols a\nformula a^9223372036854775808" => "2:11: the power is too large"
  "symbols a\nformula a^9223372036854775807 a" => "2:31: the power is too large"
  "symbols a\nrule 2 a -> 1"                 => "2:6: expected a symbol"
  "symbols a\nrule a + 1 -> 1"               => "2:8: expected `->`"
}

test "a rule that might rewrite forever is refused" {
  reason = "isn't simpler than the pattern, with the symbols in the order that they're listed"
  expect mistake_in("symbols a b\nrule a -> b + 2 a") == "2:11: `a` {reason}"
  expect mistake_in("symbols a b\nrule b^9 -> a") == "2:13: `a` {reason}"
  expect mistake_in("symbols a b\nrule a^0 -> 1") == "2:13: `1` {reason}"
  expect mistake_in("symbols a b\nrule a -> b^9\nformula a") == "none"
}

test "a monomial reads back as it's written" (a: Power, b: Power) {
  text = monomial_text([a, b], ["a", "b"])
  expect parse("symbols a b\nformula {text}").formula == [term(1, [a, b])]
}

test "a rule belongs to its own stage, and every formula to the first" {
  given = parse("symbols a\nthen # nothing yet\nrule a -> 0\nformula a\nthen\nformula 2")
  expect given.stages.map(stage => stage.rules)
    == [[], [Rule { pattern: [1], replacement: [] }], []]
  expect given.formula == [term(1, [1]), term(2, [0])]
}

test "a new order holds for the rules from there on, and never for a formula" {
  given = parse("symbols a b c\nthen symbols c a b\nthen\nrule c -> a\nformula a b^2 c^3")
  expect given.last_order == ["c", "a", "b"] and given.formula == [term(1, [1, 2, 3])]
  expect given.stages[1] == Stage(rules: [], sources: [2, 0, 1], places: [1, 2, 0])
  expect given.stages[2]
    == Stage(
      rules: [Rule { pattern: [1, 0, 0], replacement: [term(1, [0, 1, 0])] }],
      sources: [0, 1, 2],
      places: [1, 2, 0],
    )
}

fn mistake_in_line_3(line: Str) -> Text { mistake_in("symbols a b\nformula a\n{line}") }

test mistake_in_line_3 {
  "then b a"              => "3:6: expected `symbols` or the end of the line"
  "then rule a -> b"      => "3:6: expected `symbols` or the end of the line"
  "then symbolsb a"       => "3:6: expected `symbols` or the end of the line"
  "thensymbols b a"       => "3:1: expected `rule` or `formula`, or `then` for a new stage"
  "then symbols"          => "3:13: expected a symbol"
  "then symbols b, a"     => "3:15: expected a symbol"
  "then symbols b"        => "3:15: `a` is missing from the new order"
  "then symbols b a b"    => "3:18: `b` is listed twice"
  "then symbols b a c"    => "3:18: `c` isn't in `symbols`"
  "  then symbols b a# c" => "none"
}
