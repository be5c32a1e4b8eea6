// The text form of a problem, which has one statement on each line:
//
//     symbols a b            # from the hardest to the simplest
//     rule a^2 -> 2 a b - 1
//     formula 3 a^4 - b
//     then symbols b a       # a new stage, which needn't give a new order
//     rule b -> a + 1
import big
import scan
import ./rewriting { Rule, Stage }
import ./terms { Monomial, Power, Term }

pub data Problem {
  symbols: List<Text>,  // in the last stage's order, which is the answer's
  stages: List<Stage>,
  formula: List<Term>,  // in the first stage's order
}

pub data Mistake { line: Int, column: Int, message: Text }

const digits = ascii_set_where(c => c.is_digit())
const name_bytes = ascii_set_where(c => c.is_letter() or c.is_digit() or c == '_')

pub fn parse(text: Str) -> Problem {
  var symbols = Set<Text>(), order = Set<Text>()  // as in the first stage, and as in the latest
  var previous_order = Set<Text>()
  var stages = List<Stage>(), rules = List<Rule>()  // those before the latest, and its rules
  var formula = List<Term>()
  for index, line in text.lines() {
    var scanner = scan.new(line, scan.Comments { line: "#" })
    if scanner.skip_to_token() is none { continue }
    {
      if symbols.is_empty() {
        if not scanner.eat_keyword("symbols", name_bytes) {
          fail scanner.error("expected `symbols`")
        }

        symbols = read_symbols(edit scanner, _ => true)
        order = symbols
        previous_order = symbols
      } else if scanner.eat_keyword("rule", name_bytes) {
        rules.push(read_rule(edit scanner, order))
      } else if scanner.eat_keyword("formula", name_bytes) {
        formula.append(read_sum(edit scanner, symbols))
      } else if scanner.eat_keyword("then", name_bytes) {
        next = read_order(edit scanner, order)
        stages.push(new_stage(replace(edit rules, []), symbols, previous_order, order))
        previous_order = replace(edit order, next)
      } else {
        fail scanner.error("expected `rule` or `formula`, or `then` for a new stage")
      }
    } catch e {
      fail Mistake { line: index + 1, column: e.column, message: e.message }
    }
  }

  if formula.is_empty() {
    fail Mistake { line: text.lines().size + 1, column: 1, message: "expected a `formula` line" }
  }

  stages.push(new_stage(rules, symbols, previous_order, order))
  Problem { symbols: order.into_list(), stages, formula }
}

fn new_stage(
  take rules: List<Rule>,
  first: Set<Text>,
  previous: Set<Text>,
  order: Set<Text>,
) -> Stage {
  Stage(rules, sources: positions(order, previous), places: positions(first, order))
}

fn positions(names: Set<Text>, order: Set<Text>) -> List<Size> {
  names.map(name => order.position(name) else panic("every stage has the same symbols"))
}

// Reads what follows `then`.
fn read_order(edit scanner: scan.Scanner, previous: Set<Text>) -> Set<Text> {
  if scanner.skip_to_token() is none { return previous }
  if not scanner.eat_keyword("symbols", name_bytes) {
    fail scanner.error("expected `symbols` or the end of the line")
  }

  order = read_symbols(edit scanner, name => previous.has(name))
  for name in previous {
    if not order.has(name) { fail scanner.error("`{name}` is missing from the new order") }
  }

  order
}

fn read_symbols(edit scanner: scan.Scanner, is_allowed: fn(Str) -> Bool) -> Set<Text> {
  var symbols = Set<Text>()
  while scanner.skip_to_token() is not none or symbols.is_empty() {
    start = scanner.offset()
    name = read_name(edit scanner)
    if not is_allowed(name) { fail scanner.error_at(start, "`{name}` isn't in `symbols`") }
    if not symbols.add(name) { fail scanner.error_at(start, "`{name}` is listed twice") }
  }

  symbols
}

fn read_rule(edit scanner: scan.Scanner, symbols: Set<Text>) -> Rule {
  pattern = read_monomial(edit scanner, symbols)
  if not scanner.eat_token("->") { fail scanner.error("expected `->`") }
  _ = scanner.skip_to_token()
  start = scanner.offset()
  replacement = read_sum(edit scanner, symbols).filter(term => not term.coefficient.is_zero())
  if replacement.first_where(term => term.monomial >= pattern) is some(term) {
    harder = monomial_text(term.monomial, symbols.keys())
    fail scanner.error_at(
      start,
      "`{harder}` isn't simpler than the pattern, with the symbols in the order that they're listed",
    )
  }

  // allow(slow-guard): it runs once for each rule that's read.
  Rule { pattern, replacement }
}

// Reads to the end of the line.
fn read_sum(edit scanner: scan.Scanner, symbols: Set<Text>) -> List<Term> {
  var sum = List<Term>()
  while scanner.skip_to_token() is not none or sum.is_empty() {
    is_negative = scanner.eat("-")
    if not is_negative and not scanner.eat("+") and not sum.is_empty() {
      fail scanner.error("expected `+`, `-` or the end of the line")
    }

    var term = read_term(edit scanner, symbols)
    if is_negative { term.coefficient = term.coefficient.neg() }
    sum.push(term)
  }

  sum
}

fn read_term(edit scanner: scan.Scanner, symbols: Set<Text>) -> Term {
  number = scanner.eat_word(digits)
  if number.is_empty() {
    if not is_at_name(edit scanner) { fail scanner.error("expected a term") }
    return Term {
      coefficient: big.Integer.from_int(1),
      monomial: read_monomial(edit scanner, symbols),
    }
  }

  coefficient = big.Integer.parse_decimal(number, number.size) else panic("it's all digits")
  monomial: Monomial = if has_another_factor(edit scanner) {
    read_monomial(edit scanner, symbols)
  } else {
    List.filled(symbols.size, Power(0))
  }

  Term { coefficient, monomial }
}

// Reads one factor or more, such as `a^2 b` or `a*a*b`.
fn read_monomial(edit scanner: scan.Scanner, symbols: Set<Text>) -> Monomial {
  var powers = List.filled(symbols.size, Power(0))
  loop {
    _ = scanner.skip_to_token()
    start = scanner.offset()
    name = read_name(edit scanner)
    symbol = symbols.position(name) else fail scanner.error_at(start, "`{name}` isn't in `symbols`")
    power = if scanner.eat_token("^") { read_power(edit scanner) } else { 1 }
    powers[symbol] =
      powers[symbol].checked_add(power) else fail scanner.error_at(start, "the power is too large")
    if not has_another_factor(edit scanner) { return powers }
  }
}

fn read_power(edit scanner: scan.Scanner) -> Power {
  _ = scanner.skip_to_token()
  start = scanner.offset()
  number = scanner.eat_while(digits)
  if number.is_empty() { fail scanner.error("expected a power, which is 0 or more") }
  number.to_int() else fail scanner.error_at(start, "the power is too large")
}

fn read_name(edit scanner: scan.Scanner) -> Text {
  if not is_at_name(edit scanner) { fail scanner.error("expected a symbol") }
  scanner.eat_while(name_bytes)
}

fn is_at_name(edit scanner: scan.Scanner) -> Bool {
  scanner.skip_to_token() is some(byte) and byte.is_letter()
}

fn has_another_factor(edit scanner: scan.Scanner) -> Bool {
  scanner.eat_token("*") or is_at_name(edit scanner)
}

// Writes a monomial as `parse` reads it, such as `a^2 b`, or `1` if it has no symbols.
pub fn monomial_text(monomial: Monomial, symbols: [Text]) -> Text {
  var factors = List<Text>()
  for symbol, power in monomial {
    if power == 1 { factors.push(symbols[symbol]) }
    if power > 1 { factors.push("{symbols[symbol]}^{power}") }
  }

  if factors.is_empty() { "1" } else { factors.join(" ") }
}
