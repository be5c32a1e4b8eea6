// The text form of a problem, which has one statement on each line:
//
//     symbols a b            # from the hardest to the simplest
//     rule a^2 -> 2 a b - 1
//     formula 3 a^4 - b
//     then symbols b a       # a new stage, which needn't give a new order
//     rule b -> a + 1
import big
import scan
import ./rewriting { Rule, Stage }
import ./terms { Monomial, Power, Term }

pub data Problem {
  last_order: List<Text>,  // of the symbols, in which the answer is written
  stages: List<Stage>,
  formula: List<Term>,  // in the first stage's order
}

pub data Mistake { line: Int, column: Int, message: Text }

const digits = ascii_set_where(c => c.is_digit())
const name_bytes = ascii_set_where(c => c.is_letter() or c.is_digit() or c == '_')

// The names of the symbols, from the hardest to the simplest.
type Order = Set<Text>

// The problem as far as it has been read. It has no stage until its `symbols` line.
type Draft {
  first_order: Order = Set(),   // for the formula
  latest_order: Order = Set(),  // for the rules of the latest stage
  stages: List<StageDraft> = [],
  formula: List<Term> = [],
}

data StageDraft { rules: List<Rule> = [], sources: List<Size>, places: List<Size> }

pub fn parse(text: Str) -> Problem {
  var draft = Draft {}
  for index, line in text.lines() {
    draft.read_line(line) catch e {
      fail Mistake { line: index + 1, column: e.column, message: e.message }
    }
  }

  if draft.formula.is_empty() {
    fail Mistake { line: text.lines().size + 1, column: 1, message: "expected a `formula` line" }
  }

  draft.into_problem()
}

fn Draft.read_line(edit self, line: Str) {
  var scanner = scan.new(line, scan.Comments { line: "#" })
  if scanner.skip_to_token() is none { return }

  if @stages.is_empty() {
    if not scanner.eat_keyword("symbols", name_bytes) { fail scanner.error("expected `symbols`") }
    @first_order = read_order(edit scanner, _ => true)
    @begin_stage(@first_order)
  } else if scanner.eat_keyword("rule", name_bytes) {
    @stages[@stages.size - 1].rules.push(read_rule(edit scanner, @latest_order))
  } else if scanner.eat_keyword("formula", name_bytes) {
    @formula.append(read_sum(edit scanner, @first_order))
  } else if scanner.eat_keyword("then", name_bytes) {
    @begin_stage(read_next_order(edit scanner, @latest_order))
  } else {
    fail scanner.error("expected `rule` or `formula`, or `then` for a new stage")
  }
}

fn Draft.begin_stage(edit self, take order: Order) {
  previous = if @stages.is_empty() { @first_order } else { @latest_order }
  stage = StageDraft { sources: positions(order, previous), places: positions(@first_order, order) }
  @stages.push(stage)
  @latest_order = order
}

// Where each of the names stands in `order`.
fn positions(names: Order, order: Order) -> List<Size> {
  names.map(name => order.position(name) else panic("every stage has the same symbols"))
}

fn Draft.into_problem(take self) -> Problem {
  var stages = List<Stage>()
  stages.reserve(@stages.size)
  for stage in take @stages { stages.push(Stage(stage.rules, stage.sources, stage.places)) }
  Problem { last_order: @latest_order.into_list(), stages, formula: @formula }
}

// Reads what follows `then`.
fn read_next_order(edit scanner: scan.Scanner, previous: Order) -> Order {
  if scanner.skip_to_token() is none { return previous }
  if not scanner.eat_keyword("symbols", name_bytes) {
    fail scanner.error("expected `symbols` or the end of the line")
  }

  order = read_order(edit scanner, name => previous.has(name))
  if order.size < previous.size {
    missing = previous.keys().filter(name => not order.has(name))
    fail scanner.error("`{missing[0]}` is missing from the new order")
  }

  order
}

fn read_order(edit scanner: scan.Scanner, is_allowed: fn(Str) -> Bool) -> Order {
  var order: Order = Set()
  while scanner.skip_to_token() is not none or order.is_empty() {
    start = scanner.offset()
    name = read_name(edit scanner)
    if not is_allowed(name) { fail scanner.error_at(start, "`{name}` isn't in `symbols`") }
    if not order.add(name) { fail scanner.error_at(start, "`{name}` is listed twice") }
  }

  order
}

fn read_rule(edit scanner: scan.Scanner, order: Order) -> Rule {
  pattern = read_monomial(edit scanner, order)
  if not scanner.eat_token("->") { fail scanner.error("expected `->`") }
  _ = scanner.skip_to_token()
  start = scanner.offset()
  replacement = read_sum(edit scanner, order).filter(term => not term.coefficient.is_zero())
  if replacement.first_where(term => term.monomial >= pattern) is some(term) {
    harder = monomial_text(term.monomial, order.keys())
    fail scanner.error_at(
      start,
      "`{harder}` isn't simpler than the pattern, with the symbols in the order that they're listed",
    )
  }

  // allow(slow-guard): it runs once for each rule that's read.
  Rule { pattern, replacement }
}

// Reads to the end of the line.
fn read_sum(edit scanner: scan.Scanner, order: Order) -> List<Term> {
  var sum = List<Term>()
  while scanner.skip_to_token() is not none or sum.is_empty() {
    is_negative = scanner.eat("-")
    if not is_negative and not scanner.eat("+") and not sum.is_empty() {
      fail scanner.error("expected `+`, `-` or the end of the line")
    }

    var term = read_term(edit scanner, order)
    if is_negative { term.coefficient = term.coefficient.neg() }
    sum.push(term)
  }

  sum
}

fn read_term(edit scanner: scan.Scanner, order: Order) -> Term {
  number = scanner.eat_word(digits)
  if number.is_empty() {
    if not is_at_name(edit scanner) { fail scanner.error("expected a term") }
    return Term {
      coefficient: big.Integer.from_int(1),
      monomial: read_monomial(edit scanner, order),
    }
  }

  coefficient = big.Integer.parse_decimal(number, number.size) else panic("it's all digits")
  monomial: Monomial = if has_another_factor(edit scanner) {
    read_monomial(edit scanner, order)
  } else {
    List.filled(order.size, Power(0))
  }

  Term { coefficient, monomial }
}

// Reads one factor or more, such as `a^2 b` or `a*a*b`.
fn read_monomial(edit scanner: scan.Scanner, order: Order) -> Monomial {
  var powers = List.filled(order.size, Power(0))
  loop {
    _ = scanner.skip_to_token()
    start = scanner.offset()
    name = read_name(edit scanner)
    symbol = order.position(name) else fail scanner.error_at(start, "`{name}` isn't in `symbols`")
    power = if scanner.eat_token("^") { read_power(edit scanner) } else { 1 }
    powers[symbol] =
      powers[symbol].checked_add(power) else fail scanner.error_at(start, "the power is too large")
    if not has_another_factor(edit scanner) { return powers }
  }
}

fn read_power(edit scanner: scan.Scanner) -> Power {
  _ = scanner.skip_to_token()
  start = scanner.offset()
  number = scanner.eat_while(digits)
  if number.is_empty() { fail scanner.error("expected a power, which is 0 or more") }
  number.to_int() else fail scanner.error_at(start, "the power is too large")
}

fn read_name(edit scanner: scan.Scanner) -> Text {
  if not is_at_name(edit scanner) { fail scanner.error("expected a symbol") }
  scanner.eat_while(name_bytes)
}

fn is_at_name(edit scanner: scan.Scanner) -> Bool {
  scanner.skip_to_token() is some(byte) and byte.is_letter()
}

fn has_another_factor(edit scanner: scan.Scanner) -> Bool {
  scanner.eat_token("*") or is_at_name(edit scanner)
}

// Writes a monomial as `parse` reads it, such as `a^2 b`, or `1` if it has no symbols.
pub fn monomial_text(monomial: Monomial, order: [Text]) -> Text {
  var factors = List<Text>()
  for symbol, power in monomial {
    if power == 1 { factors.push(order[symbol]) }
    if power > 1 { factors.push("{order[symbol]}^{power}") }
  }

  if factors.is_empty() { "1" } else { factors.join(" ") }
}
