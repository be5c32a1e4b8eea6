// Terms with whole-number coefficients of any size, and sums of them.
import big
import sorted
import ./answer { Goal }

pub type Power = Int where it >= 0

// The power of each symbol, from the hardest symbol to the simplest. So `a < b` says that a is the
// simpler of two monomials.
pub type Monomial = List<Power>

pub data Term { coefficient: big.Integer, monomial: Monomial }

// The same term, for another order of the symbols. `sources` is where each of them stands now.
fn Term.reordered(self, sources: [Size]) -> Term {
  claim result.coefficient == @coefficient
    and result.monomial == answer.reordered(@monomial, sources)

  Term { coefficient: @coefficient, monomial: sources.map(source => @monomial[source]) }
}

pub spec fn Term.coefficient_of(self, monomial: Monomial) -> Int {
  if @monomial == monomial { @coefficient.value() } else { 0 }
}

pub spec fn coefficient_in(sum: [Term], monomial: Monomial) -> Int {
  sum.sum(term => term.coefficient_of(monomial))
}

pub spec fn reordered_coefficient_in(sum: [Term], sources: [Size], monomial: Monomial) -> Int {
  sum.sum(term => if answer.reordered(term.monomial, sources) == monomial {
    term.coefficient.value()
  } else {
    0
  })
}

// No monomial is listed twice, and none with a coefficient of 0.
pub spec fn is_combined(sum: [Term]) -> Bool {
  every at, term in sum {
    term.coefficient.value() != 0
      and every earlier in 0..at { sum[earlier].monomial != term.monomial }
  }
}

// A sum in which like terms are combined, and those that cancel are left out.
pub type Polynomial { coefficients: sorted.SortedMap<Monomial, big.Integer> }
  claim @coefficients.is_valid()
  claim every entry in @coefficients.entries() { entry.value.value() != 0 }

pub fn Polynomial.new() -> Polynomial {
  claim result.is_empty()

  Polynomial { coefficients: sorted.SortedMap.new() }
}

pub fn Polynomial.is_empty(self) -> Bool { @coefficients.is_empty() }

pub spec fn Polynomial.coefficient(self, monomial: Monomial) -> Int {
  if @coefficients.get(monomial) is some(coefficient) { coefficient.value() } else { 0 }
}

pub spec fn Polynomial.worth(self, goal: Goal) -> Int {
  opaque

  claim if @is_empty() { result == 0 }

  @coefficients.entries().sum(entry => entry.value.value() * goal.unit_worth(entry.key))
}

pub fn Polynomial.add(edit self, term: Term) {
  claim @coefficient(term.monomial)
    == (old self).coefficient(term.monomial) + term.coefficient.value()
  claim every other: Monomial {
    other == term.monomial or @coefficient(other) == (old self).coefficient(other)
  }

  claim every goal: Goal { @worth(goal) == (old self).worth(goal) + goal.worth(term) }

  total = match @coefficients.remove(term.monomial) {
    some(earlier) => earlier.add(term.coefficient)
    none => term.coefficient
  }

  // Only this monomial's entry changes: the old one's worth goes, and the new one's is added.
  spec rest = self
  spec before = (old self).coefficient(term.monomial)
  spec after = total.value()
  prove after == before + term.coefficient.value()
  prove every goal: Goal {
    @worth(goal) == (old self).worth(goal) - before * goal.unit_worth(term.monomial)
  }

  if not total.is_zero() { _ = @coefficients.put(term.monomial, total) }
  prove every goal: Goal {
    @worth(goal) == rest.worth(goal) + after * goal.unit_worth(term.monomial)
  }
}

pub fn Polynomial.add_all(edit self, sum: [Term]) {
  claim every monomial: Monomial {
    @coefficient(monomial) == (old self).coefficient(monomial) + coefficient_in(sum, monomial)
  }

  for at, term in sum {
    invariant every monomial: Monomial {
      @coefficient(monomial)
        == (old self).coefficient(monomial) + coefficient_in(sum[..at], monomial)
    }

    @add(term)
  }
}

pub fn Polynomial.add_reordered(edit self, sum: [Term], sources: [Size]) {
  claim every monomial: Monomial {
    @coefficient(monomial)
      == (old self).coefficient(monomial) + reordered_coefficient_in(sum, sources, monomial)
  }

  claim every goal: Goal {
    @worth(goal) == (old self).worth(goal) + goal.reordered_total(sum, sources)
  }

  for term in sum { @add(term.reordered(sources)) }
}

pub fn Polynomial.take_hardest(edit self) -> Term? {
  claim (result is none) == (old self).is_empty()
  claim if result is none { @is_empty() }
  claim if result is some(term) {
    every goal: Goal { @worth(goal) == (old self).worth(goal) - goal.worth(term) }
  }

  hardest = try @coefficients.pop_last()
  Term { coefficient: hardest.value, monomial: hardest.key }
}

pub spec fn Polynomial.listed(self) -> [Term] {
  opaque

  claim every monomial: Monomial { coefficient_in(result, monomial) == @coefficient(monomial) }

  @coefficients.entries()
    .reversed()
    .map(entry => Term { coefficient: entry.value, monomial: entry.key })
}

// Lists the terms from the hardest to the simplest.
pub fn Polynomial.terms(self) -> List<Term> {
  claim result == @listed()
  claim is_combined(result)
  claim every monomial: Monomial { coefficient_in(result, monomial) == @coefficient(monomial) }

  @coefficients.iter().descending().map((monomial, coefficient) => Term { coefficient, monomial })
}
