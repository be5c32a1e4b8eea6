// Rewrite rules, and which worker is responsible for each term.
import splitmix
import ./answer { Goal }
import ./terms { Monomial, Power, Term }

// A rule rewrites any term that its pattern divides. Multiplying by the rest of that term keeps the
// order of monomials, and that order has no endless descent, so rewriting always ends.
pub data Rule { pattern: Monomial, replacement: List<Term> }
  where replacement.all(term => term.monomial.size == pattern.size and term.monomial < pattern)

// One part of a calculation. Its formula is the answer of the stage before. Its rules and its terms
// have their powers in its own order of the symbols, so that `<` means "simpler" in every stage.
pub data Stage {
  rules: List<Rule>,
  sources: List<Size>,  // where each of its symbols stood in the stage before
  places: List<Size>,   // where each of the first stage's symbols stands in this one
}

pub type PowerTooLarge {}

// Applies the first rule that matches, once. Returns none if no rule does. The choice depends only
// on the monomial, so the final sum doesn't depend on when like terms are combined.
pub fn rewrite(rules: [Rule], term: Term) -> List<Term>? {
  // The parts are worth just what the term was, and a term is final only if it's part of the
  // answer.
  claim if succeeds {
    every goal: Goal {
      if goal.rules == rules {
        match result {
          some(parts) => goal.total(parts) == goal.worth(term)
          none => term.coefficient_of(goal.target) == goal.worth(term)
        }
      }
    }
  }

  rule = try rules.first_where(rule => divides(rule.pattern, term.monomial))
  parts = apply(rule, term)
  prove every goal: Goal {
    if goal.rules == rules { goal.total(parts) == goal.worth(term) }
  } by {
    answer.rewriting_keeps_worth(goal, rule, term, parts)
  }

  parts
}

fn apply(rule: Rule, term: Term) -> List<Term> {
  require rule.pattern.size == term.monomial.size
  claim if succeeds { answer.is_rewritten(rule, term, result) }

  rule.replacement.map(part => {
    Term {
      coefficient: term.coefficient.mul(part.coefficient),
      monomial: substitute(term.monomial, rule.pattern, part.monomial),
    }
  })
}

fn divides(pattern: Monomial, monomial: Monomial) -> Bool {
  require pattern.size == monomial.size
  claim result == answer.matches(pattern, monomial)

  for symbol, power in pattern {
    if monomial[symbol] < power { return false }
  }

  true
}

fn substitute(monomial: Monomial, removed: Monomial, added: Monomial) -> Monomial {
  require monomial.size == removed.size == added.size
  claim if succeeds { result == answer.replaced(monomial, removed, added) }

  var powers = List<Power>()
  for symbol, power in monomial {
    powers.push((power - removed[symbol]).checked_add(added[symbol]) else fail PowerTooLarge {})
  }

  powers
}

// Like terms have the same owner, so they meet there and combine. `places` is the stage's, which
// makes the owner the same in every order of the symbols.
pub fn owner(monomial: Monomial, places: [Size], workers: Int) -> Int {
  require workers >= 1
  claim 0 <= result < workers

  var hash: u64 = 0
  for place in places {
    hash = splitmix.mix(hash +% splitmix.increment +% u64(monomial[place]))
  }

  Int(hash % u64(workers))
}
