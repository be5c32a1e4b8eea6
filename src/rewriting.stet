// Rewrite rules, and which worker is responsible for each term.
import splitmix
import ./terms { Monomial, Power, Term }

// A rule rewrites any term that its pattern divides. Multiplying by the rest of that term keeps the
// order of monomials, and that order has no endless descent, so rewriting always ends.
pub data Rule { pattern: Monomial, replacement: List<Term> }
  where replacement.all(term => term.monomial.size == pattern.size and term.monomial < pattern)

pub type PowerTooLarge {}

// Applies the first rule that matches, once. Returns none if no rule does. The choice depends only
// on the monomial, so the final sum doesn't depend on when like terms are combined.
pub fn rewrite(rules: [Rule], term: Term) -> List<Term>? {
  rule = try rules.first_where(rule => divides(rule.pattern, term.monomial))
  rule.replacement.map(part => {
    Term {
      coefficient: term.coefficient.mul(part.coefficient),
      monomial: substitute(term.monomial, rule.pattern, part.monomial),
    }
  })
}

fn divides(pattern: Monomial, monomial: Monomial) -> Bool {
  for symbol, power in pattern {
    if monomial[symbol] < power { return false }
  }

  true
}

fn substitute(monomial: Monomial, removed: Monomial, added: Monomial) -> Monomial {
  var powers = List<Power>()
  for symbol, power in monomial {
    powers.push((power - removed[symbol]).checked_add(added[symbol]) else fail PowerTooLarge {})
  }

  powers
}

// Like terms have the same owner, so they meet there and combine.
pub fn owner(monomial: Monomial, workers: Int) -> Int {
  require workers >= 1
  claim 0 <= result < workers

  var hash: u64 = 0
  for power in monomial {
    hash = splitmix.mix(hash +% splitmix.increment +% u64(power))
  }

  Int(hash % u64(workers))
}
