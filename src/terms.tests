import ./helpers { term }

fn sum_of(terms: [Term]) -> Polynomial {
  var sum = Polynomial()
  for each_term in terms { sum.add(each_term) }
  sum
}

test "like terms combine, and the hardest comes first" {
  sum = sum_of([term(1, [0, 9]), term(2, [1, 0]), term(4, [0, 9])])
  expect sum.terms() == [term(2, [1, 0]), term(5, [0, 9])]
}

test "terms that cancel leave nothing behind" {
  expect sum_of([term(3, [1]), term(-3, [1]), term(0, [2])]).is_empty()
}

test "a coefficient can outgrow 64 bits" {
  largest = term(Int.max_value(), [1])
  expect "{sum_of([largest, largest, largest]).terms()[0].coefficient}" == "27670116110564327421"
}

test "terms are taken out from the hardest to the simplest" {
  var sum = sum_of([term(7, [0, 9]), term(2, [1, 0])])
  expect sum.take_hardest() == term(2, [1, 0])
  expect sum.take_hardest() == term(7, [0, 9])
  expect sum.take_hardest() is none
}
