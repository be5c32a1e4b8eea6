// What the right answer is: the coefficients that one patient person would get, by rewriting each
// term on its own until no rule matches, and only then adding up. None of this runs, and it calls
// none of the workers' code.
import ./rewriting { Rule, Stage }
import ./terms { Monomial, Term, coefficient_in }

// Asks for the coefficient that `target` has once the rules have been applied to the end.
pub data Goal { rules: List<Rule>, target: Monomial }

// What these terms contribute to that coefficient. For a stage's whole formula, it's the right
// answer.
pub spec fn Goal.total(self, sum: [Term]) -> Int { sum.sum(term => @worth(term)) }

// The same, once the terms are written in a new order of the symbols.
pub spec fn Goal.reordered_total(self, sum: [Term], sources: [Size]) -> Int {
  sum.sum(term => term.coefficient.value() * @unit_worth(reordered(term.monomial, sources)))
}

// The same for a stage's formula, which is the last of the `earlier` stages' answers, if there are
// any.
pub spec fn Goal.stage_total(self, stage: Stage, formula: [Term], earlier: [List<Term>]) -> Int {
  previous = earlier.last() else return @total(formula)
  @reordered_total(previous, stage.sources)
}

// These are the answers of the first few stages, if each is run alone on the answer of the one
// before.
pub spec fn are_answers(answers: [List<Term>], stages: [Stage], formula: [Term]) -> Bool {
  last = answers.last() else return true
  earlier = answers[..answers.size - 1]
  stage = stages.get(earlier.size) else return false
  are_answers(earlier, stages, formula) and every goal: Goal {
    if goal.rules == stage.rules {
      coefficient_in(last, goal.target) == goal.stage_total(stage, formula, earlier)
    }
  }
}

pub spec fn Goal.worth(self, term: Term) -> Int {
  term.coefficient.value() * @unit_worth(term.monomial)
}

// What a term with these powers and a coefficient of 1 contributes.
pub spec fn Goal.unit_worth(self, powers: [Int]) -> Int {
  opaque

  decreases (hardness(powers, @rules), 1, 0)

  at = @rules.find_where(rule => matches(rule.pattern, powers)) else return Int(powers == @target)
  @parts_worth(powers, @rules[at], @rules[at].replacement.size)
}

// The same for the first `count` parts that a rule makes of that term.
spec fn Goal.parts_worth(self, powers: [Int], rule: Rule, count: Int) -> Int {
  require @rules.has(rule), matches(rule.pattern, powers), 0 <= count <= rule.replacement.size
  decreases (hardness(powers, @rules), 0, count)

  if count == 0 { return 0 }
  part = rule.replacement[count - 1]
  rewriting_simplifies(@rules, rule, part, powers)  // So the recursion ends.
  @parts_worth(powers, rule, count - 1)
    + part.coefficient.value() * @unit_worth(replaced(powers, rule.pattern, part.monomial))
}

pub spec fn matches(pattern: Monomial, powers: [Int]) -> Bool {
  pattern.size == powers.size and every symbol, power in pattern { power <= powers[symbol] }
}

pub spec fn replaced(powers: [Int], removed: Monomial, added: Monomial) -> [Int] {
  require powers.size == removed.size == added.size

  range_list(0, powers.size).map(symbol => powers[symbol] - removed[symbol] + added[symbol])
}

// The same powers in a new order, whose symbols stood at `sources` in the old one.
pub spec fn reordered(powers: Monomial, sources: [Size]) -> [Int] {
  sources.map(source => if source < powers.size { Int(powers[source]) } else { 0 })
}

pub spec fn is_rewritten(rule: Rule, term: Term, parts: [Term]) -> Bool {
  rule.pattern.size == term.monomial.size
    and parts.size == rule.replacement.size
    and every at, part in rule.replacement {
      parts[at].coefficient.value() == term.coefficient.value() * part.coefficient.value()
        and parts[at].monomial == replaced(term.monomial, rule.pattern, part.monomial)
    }
}

pub proof fn rewriting_keeps_worth(goal: Goal, rule: Rule, term: Term, parts: [Term]) {
  require goal.rules.first_where(other => matches(other.pattern, term.monomial)) == rule
  require is_rewritten(rule, term, parts)
  claim goal.total(parts) == goal.worth(term)

  first_parts_keep_worth(goal, rule, term, parts, parts.size)
}

proof fn first_parts_keep_worth(goal: Goal, rule: Rule, term: Term, parts: [Term], count: Int) {
  require goal.rules.has(rule), matches(rule.pattern, term.monomial)
  require is_rewritten(rule, term, parts), 0 <= count <= parts.size
  claim goal.total(parts[..count])
    == term.coefficient.value() * goal.parts_worth(term.monomial, rule, count)

  if count > 0 { first_parts_keep_worth(goal, rule, term, parts, count - 1) }
}

// The rest shows that the patient person finishes. Read the powers as the digits of a number, in a
// base that's larger than any power that a rule adds. Then each rewrite makes that number smaller.
spec fn hardness(powers: [Int], rules: [Rule]) -> Int {
  opaque

  claim result >= 0

  as_number(powers, base_for(rules))
}

spec fn as_number(powers: [Int], base: Int) -> Int {
  require base >= 1
  claim result >= 0

  last = powers.last() else return 0
  as_number(powers[..powers.size - 1], base) * base + max(last, 0)
}

spec fn base_for(rules: [Rule]) -> Int {
  claim result >= 1

  1 + rules.sum(rule => added_powers(rule))
}

spec fn added_powers(rule: Rule) -> Int {
  claim result >= 0

  rule.replacement.sum(part => degree(part.monomial))
}

spec fn degree(monomial: Monomial) -> Int {
  claim result >= 0 and every power in monomial { power <= result }

  monomial.sum()
}

proof fn rewriting_simplifies(rules: [Rule], rule: Rule, part: Term, powers: [Int]) {
  require rules.has(rule), rule.replacement.has(part), matches(rule.pattern, powers)
  claim hardness(replaced(powers, rule.pattern, part.monomial), rules) < hardness(powers, rules)

  after = replaced(powers, rule.pattern, part.monomial)

  // Some symbol is the first whose power drops, and whichever it is, the term gets simpler.
  prove any drop in 0..powers.size { drops_first_at(part.monomial, rule.pattern, drop) }
  prove every drop in 0..powers.size {
    if drops_first_at(part.monomial, rule.pattern, drop) {
      hardness(after, rules) < hardness(powers, rules)
    }
  } by {
    first_drop_decides(after, powers, drop, base_for(rules))
  }
}

spec fn drops_first_at(after: [Int], before: [Int], drop: Int) -> Bool {
  0 <= drop < after.size == before.size
    and 0 <= after[drop] < before[drop]
    and every symbol in 0..drop { after[symbol] == before[symbol] }
}

proof fn first_drop_decides(after: [Int], before: [Int], drop: Int, base: Int) {
  require base >= 1, drops_first_at(after, before, drop)
  require every symbol in 0..after.size { after[symbol] < before[symbol] + base }
  claim as_number(after, base) < as_number(before, base)

  last = after.size - 1
  if drop < last {
    first_drop_decides(after[..last], before[..last], drop, base)
  }
}
