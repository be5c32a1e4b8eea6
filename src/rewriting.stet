// Rewrite rules, and which worker is responsible for each term.
import splitmix
import ./answer { Goal }
import ./terms { Monomial, Power, Term }

// A rule rewrites any term that its pattern divides. Multiplying by the rest of that term keeps the
// order of monomials, and that order has no endless descent, so rewriting always ends.
pub data Rule { pattern: Monomial, replacement: List<Term> }
  where replacement.all(term => term.monomial.size == pattern.size and term.monomial < pattern)

// One part of a calculation. Its formula is the answer of the stage before. Its rules and its terms
// have their powers in its own order of the symbols, so that `<` means "simpler" in every stage.
pub type Stage {
  pub readonly rules: List<Rule>,
  pub readonly sources: List<Size>,  // where each of its symbols stood in the stage before
  pub readonly places: List<Size>,   // where each of the first stage's symbols stands in this one

  // The factors of each rule's pattern, so that trying it doesn't take a step for every symbol.
  factors: List<List<Factor>>,
}
  claim every rule in @rules { rule.pattern.size == @places.size }
  claim @factors.size == @rules.size
    and every at, rule in @rules { are_factors(@factors[at], rule.pattern) }

data Factor { symbol: Size, power: Power }

spec fn are_factors(factors: [Factor], pattern: Monomial) -> Bool {
  (every factor in factors { pattern.get(factor.symbol) == factor.power })
    and every symbol, power in pattern {
      power == 0 or any factor in factors { factor.symbol == symbol }
    }
}

fn factors_of(pattern: Monomial) -> List<Factor> {
  claim are_factors(result, pattern)

  var factors = List<Factor>()
  for symbol, power in pattern {
    if power > 0 { factors.push(Factor { symbol, power }) }
  }

  factors
}

pub fn Stage.new(
  take rules: List<Rule>,
  take sources: List<Size>,
  take places: List<Size>,
) -> Stage {
  require rules.all(rule => rule.pattern.size == places.size)

  var factors = rules.map(rule => factors_of(rule.pattern)), rules_with = Map<Size, Int>()
  for pattern in factors {
    for factor in pattern { rules_with.increment(factor.symbol) }
  }

  // A symbol that many rules share does little to tell them apart, so it's tried last.
  for edit pattern in factors { pattern.sort_by(factor => rules_with[factor.symbol]) }

  Stage { rules, sources, places, factors }
}

fn Stage.first_match(self, monomial: Monomial) -> Size? {
  require monomial.size == @places.size
  claim result == @rules.find_where(rule => answer.matches(rule.pattern, monomial))

  for at, factors in @factors {
    if factors.all(factor => monomial[factor.symbol] >= factor.power) { return at }
  }

  none
}

pub type PowerTooLarge {}

// Applies the first rule that matches, once. Returns none if no rule does. The choice depends only
// on the monomial, so the final sum doesn't depend on when like terms are combined.
pub fn rewrite(stage: Stage, term: Term) -> List<Term>? {
  // The parts are worth just what the term was, and a term is final only if it's part of the
  // answer.
  claim if succeeds {
    every goal: Goal {
      if goal.rules == stage.rules {
        match result {
          some(parts) => goal.total(parts) == goal.worth(term)
          none => term.coefficient_of(goal.target) == goal.worth(term)
        }
      }
    }
  }

  rule = stage.rules[try stage.first_match(term.monomial)]
  parts = apply(rule, term)
  prove every goal: Goal {
    if goal.rules == stage.rules { goal.total(parts) == goal.worth(term) }
  } by {
    answer.rewriting_keeps_worth(goal, rule, term, parts)
  }

  parts
}

fn apply(rule: Rule, term: Term) -> List<Term> {
  require rule.pattern.size == term.monomial.size
  claim if succeeds { answer.is_rewritten(rule, term, result) }

  rule.replacement.map(part => {
    Term {
      coefficient: term.coefficient.mul(part.coefficient),
      monomial: substitute(term.monomial, rule.pattern, part.monomial),
    }
  })
}

fn substitute(monomial: Monomial, removed: Monomial, added: Monomial) -> Monomial {
  require monomial.size == removed.size == added.size
  claim if succeeds { result == answer.replaced(monomial, removed, added) }

  var powers = List<Power>()
  for symbol, power in monomial {
    powers.push((power - removed[symbol]).checked_add(added[symbol]) else fail PowerTooLarge {})
  }

  powers
}

// Like terms have the same owner, so they meet there and combine. `places` is the stage's, which
// makes the owner the same in every order of the symbols.
pub fn owner(monomial: Monomial, places: [Size], workers: Int) -> Int {
  require workers >= 1
  claim 0 <= result < workers

  var hash: u64 = 0
  for place in places {
    hash = splitmix.mix(hash +% splitmix.increment +% u64(monomial[place]))
  }

  Int(hash % u64(workers))
}
