import ./helpers { term }

// With the symbols a and b, these are a^2 -> 3 a b - 1, and a b^2 -> 0.
fn sample_stage() -> Stage {
  rules: List<Rule> = [
    Rule { pattern: [2, 0], replacement: [term(3, [1, 1]), term(-1, [0, 0])] },
    Rule { pattern: [1, 2], replacement: [] },
  ]

  Stage(rules, sources: [0, 1], places: [0, 1])
}

test "a rule replaces its pattern once, and keeps the rest of the term" {
  expect rewrite(sample_stage(), term(5, [4, 1])) == [term(15, [3, 2]), term(-5, [2, 1])]
}

test "the first rule that matches is used" {
  expect rewrite(sample_stage(), term(1, [2, 2])) == [term(3, [1, 3]), term(-1, [0, 2])]
  expect rewrite(sample_stage(), term(1, [1, 2])) == []
}

test "a term that no rule matches is final" {
  expect rewrite(sample_stage(), term(1, [1, 1])) is none
}

test "a power that outgrows 63 bits is a failure" {
  expect rewrite(sample_stage(), term(1, [2, Int.max_value()])) fails PowerTooLarge {}
}

test "terms are spread over all the workers" {
  var shares = List.filled(4, 0)
  for a in 0..20 {
    for b in 0..20 { shares[owner([a, b], [0, 1], 4)] += 1 }
  }

  expect shares.all(share => 70 <= share <= 130)
}
