// Small random problems, and their answers by a slow and plain method that shares no logic with the
// workers.
import big
import random
import ./helpers { term }
import ./problem { Problem }
import ./rewriting { Rule, Stage }
import ./terms { Monomial, Term }

fn random_monomial(edit rng: random.Rng, most: Int) -> Monomial {
  [rng.between(0, most), rng.between(0, most), rng.between(0, most)]
}

fn random_terms(edit rng: random.Rng, most: Int) -> List<Term> {
  List.filled_by(rng.between(1, 4), _ => term(rng.between(-2, 2), random_monomial(edit rng, most)))
}

pub fn random_problem(edit rng: random.Rng) -> Problem {
  var rules = List<Rule>()
  for _ in 0..3 {
    pattern = random_monomial(edit rng, 2)
    replacement = random_terms(edit rng, 1).filter(part => part.monomial < pattern)
    if not replacement.is_empty() { rules.push(Rule { pattern, replacement }) }
  }

  Problem {
    symbols: ["a", "b", "c"],
    stages: [Stage { rules, sources: [0, 1, 2], places: [0, 1, 2] }],
    formula: random_terms(edit rng, 4),
  }
}

// Rewrites every term by itself to the end, and only then combines like terms.
pub fn answer(given: Problem) -> List<Term> {
  [stage] = given.stages else panic("the model runs one stage at a time")
  var left = copy given.formula, totals = Map<Monomial, big.Integer>()
  symbols = List.filled_by(given.symbols.size, at => at)
  while left.pop() is some(next) {
    matching = stage.rules.filter(rule => symbols.all(at => next.monomial[at] >= rule.pattern[at]))
    if matching.first() is some(rule) {
      for part in rule.replacement {
        var monomial = copy next.monomial
        for at in symbols {
          monomial[at] = monomial[at] - rule.pattern[at] + part.monomial[at]
        }

        left.push(Term { coefficient: next.coefficient.mul(part.coefficient), monomial })
      }
    } else {
      edit total = totals.get_or_insert(next.monomial, big.Integer.from_int(0))
      total = total.add(next.coefficient)
    }
  }

  var found = totals.map((monomial, coefficient) => Term { coefficient, monomial })
  found.retain(part => not part.coefficient.is_zero())
  found.sort_with((a, b) => a.monomial > b.monomial)
  found
}
