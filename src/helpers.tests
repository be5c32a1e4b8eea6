// Shared by the tests of several modules.
import big
import ./terms { Monomial, Term }

pub fn term(coefficient: Int, monomial: Monomial) -> Term {
  Term { coefficient: big.Integer.from_int(coefficient), monomial }
}
