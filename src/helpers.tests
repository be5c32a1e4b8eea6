// Shared by the tests of several modules.
import big
import random
import ./conditions { Conditions, Outage }
import ./problem { Problem }
import ./rewriting
import ./terms { Monomial, Term }

pub fn term(coefficient: Int, monomial: Monomial) -> Term {
  Term { coefficient: big.Integer.from_int(coefficient), monomial }
}

// A problem with no rules, all of whose terms belong to one worker. Each keeps it busy for a tick.
pub fn one_busy_worker(worker: Size, workers: Size, terms: Size) -> Problem {
  powers = List
    .filled_by(1000, power => power)
    .filter(power => rewriting.owner([power], [0], workers) == worker)
  problem.parse("symbols a\nformula {powers[..terms].map(power => "a^{power}").join(" + ")}")
}

// Timeouts are short and outages come early, so that they often catch a token.
pub fn random_conditions(edit rng: random.Rng, seed: u64) -> Conditions {
  workers = rng.between(1, 5)
  outages = List.filled_by(rng.between(0, 6), _ => {
    from = rng.below(40)
    Outage { worker: rng.below(workers), from, until: from + 1 + rng.below(rng.between(1, 60)) }
  })

  Conditions {
    workers,
    seed,
    loss: 25 * rng.below(4),
    duplicates: 50 * rng.below(3),
    max_delay: u32(rng.between(1, rng.between(1, 24))),
    outages,
    timeout: if rng.below(5) == 0 { none } else { u32(rng.between(1, rng.between(1, 20))) },
  }
}
