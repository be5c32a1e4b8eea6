// Small random problems, and their answers by a slow and plain method that shares no logic with the
// workers.
import big
import random
import ./helpers { term }
import ./problem { Problem }
import ./rewriting { Rule, Stage }
import ./terms { Monomial, Term }

fn random_monomial(edit rng: random.Rng, most: Int) -> Monomial {
  [rng.between(0, most), rng.between(0, most), rng.between(0, most)]
}

fn random_terms(edit rng: random.Rng, most: Int) -> List<Term> {
  List.filled_by(rng.between(1, 4), _ => term(rng.between(-2, 2), random_monomial(edit rng, most)))
}

pub fn random_problem(edit rng: random.Rng) -> Problem {
  var rules = List<Rule>()
  for _ in 0..3 {
    pattern = random_monomial(edit rng, 2)
    replacement = random_terms(edit rng, 1).filter(part => part.monomial < pattern)
    if not replacement.is_empty() { rules.push(Rule { pattern, replacement }) }
  }

  Problem {
    last_order: ["a", "b", "c"],
    stages: [Stage(rules, sources: [0, 1, 2], places: [0, 1, 2])],
    formula: random_terms(edit rng, 4),
  }
}

// Rewrites every term by itself to the end, and only then combines like terms.
pub fn answer(given: Problem) -> List<Term> {
  [stage] = given.stages else panic("the model runs one stage at a time")
  var left = copy given.formula, totals = Map<Monomial, big.Integer>()
  symbols = List.filled_by(given.last_order.size, at => at)
  while left.pop() is some(next) {
    matching = stage.rules.filter(rule => symbols.all(at => next.monomial[at] >= rule.pattern[at]))
    if matching.first() is some(rule) {
      for part in rule.replacement {
        var monomial = copy next.monomial
        for at in symbols {
          monomial[at] = monomial[at] - rule.pattern[at] + part.monomial[at]
        }

        left.push(Term { coefficient: next.coefficient.mul(part.coefficient), monomial })
      }
    } else {
      edit total = totals.get_or_insert(next.monomial, big.Integer.from_int(0))
      total = total.add(next.coefficient)
    }
  }

  var found = totals.map((monomial, coefficient) => Term { coefficient, monomial })
  found.retain(part => not part.coefficient.is_zero())
  found.sort_with((a, b) => a.monomial > b.monomial)
  found
}

pub data Calculation { given: Problem, answer: List<Term> }

// A problem of several stages. Its answer comes from running each stage alone, as a problem of its
// own, and retyping the result as the next one's formula.
pub fn random_calculation(edit rng: random.Rng) -> Calculation {
  var symbols: List<Text> = ["a", "b", "c"], found = random_terms(edit rng, 3)
  var text = "symbols a b c\nformula {sum_text(found, symbols)}\n"
  for stage in 0..rng.between(2, 4) {
    formula = sum_text(found, symbols)
    if stage > 0 and rng.below(3) == 0 {
      text.add("then\n")
    } else if stage > 0 {
      rng.shuffle(edit symbols)
      text.add("then symbols {symbols.join(" ")}\n")
    }

    rules = List.filled_by(rng.between(0, 4), _ => random_rule_line(edit rng, symbols)).join("")
    text.add(rules)
    found = answer(problem.parse("symbols {symbols.join(" ")}\n{rules}formula {formula}"))
  }

  Calculation { given: problem.parse(text), answer: found }
}

// It has no like parts and raises no term's degree, or the model's work could explode from one
// stage to the next.
fn random_rule_line(edit rng: random.Rng, symbols: [Text]) -> Text {
  most = rng.between(1, 2)
  pattern = random_monomial(edit rng, most)
  var parts = random_terms(edit rng, 1).sorted_by(part => part.monomial)
  parts.dedup_by(part => part.monomial)
  parts.retain(part => part.monomial < pattern and part.monomial.sum() <= pattern.sum())
  if parts.is_empty() { return "" }
  "rule {factors_text(pattern, symbols)} -> {sum_text(parts, symbols)}\n"
}

fn sum_text(sum: [Term], symbols: [Text]) -> Text {
  parts = sum.map(part => " + {part.coefficient} {factors_text(part.monomial, symbols)}")
  "0{parts.join("")}".replace("+ -", "- ")
}

fn factors_text(monomial: Monomial, symbols: [Text]) -> Text {
  List.filled_by(symbols.size, at => "{symbols[at]}^{monomial[at]}").join(" ")
}
