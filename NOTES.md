# Notes

## Open questions
- SPEC.md doesn't say which faults there are. Here packets are lost, duplicated, delayed and
  reordered, and a worker can go down for a while and lose the token that it holds. It keeps its
  terms and its counts. Should a worker that loses those, or never comes back, be covered too?
  Safra's method alone can't do that.
- SPEC.md rules out acknowledging work along a tree, but has terms resent. Here the receiver of a
  term returns a receipt at once. That only stops the resending and makes room for another term, and
  says nothing about the work that the term leads to. Is such a receipt acceptable?
- SPEC.md doesn't say what makes a term simpler. Here the input lists its symbols from the hardest
  to the simplest, and a rule that goes against that order is refused, so rewriting always ends.
- Should a timeout be explained by where the token lost its time? It's now explained by where the
  token was at the end. With `--down 2 0 79`, round 1 waits for worker 2 nearly throughout, and is
  said to be "on its way to worker 2". The alternative is to name the place where it stayed longest.
- Should powers be of any size, as coefficients are? A term whose rewrite would make a power of 2^63
  can cancel first, or not, depending on the workers and the faults. So one run of a problem can
  print the answer while another ends with 1. Neither prints a wrong coefficient.
- How many symbols, and how big a ring, have to be fast? README.md lists the costs that grow faster
  than the input. Storing only the powers that aren't 0, capping the padding, and having workers
  wait for like terms would each remove one. The last two would change what's printed.

## Rules that must always hold
1. I'm never told that the algebra has finished while a worker still has a term to look at, or a
   term is still on its way to one.
2. A term that's resent or duplicated changes the counts and my coefficients only once.
3. A token that was replaced after a timeout never announces completion.
4. The coefficients are exactly those that one patient person would get, whatever the faults and
   however many workers there are.
5. Once the work is done, I'm told so, as long as some packets get through.
6. Every round before the last is listed, with the true reason why it settled nothing.

## Other rules
- At most 64 terms are unconfirmed on one link. Others wait and combine with their like terms, and
  their worker is active until they've been sent.
- Terms that a worker makes for itself, and its share of the formula, aren't counted as sent or
  received, and don't mark it as woken.
- A packet is resent if its receipt isn't back within twice `--delay`.
- Packets that reach a worker while it's down are counted as lost. If worker 0 is down, no token is
  replaced until it's back.
- Worker 0 doesn't replace a token that it's holding while it finishes its own work.
- A round that timed out is explained by where its token was at that tick, or at the tick before if
  worker 0 was down until then. It's "lost" only if no copy is left that could go on. It's "waiting
  for" a worker that's down if that's its next stop, or else if that worker has to send it and no
  copy is on the wire.
- A replaced token is reported as having come back at the tick when it first gets home, unless a
  newer one has overtaken it by then. It's "looking conclusive" only if worker 0 goes on to add its
  own counts and finds no doubt. It can't announce, but later rounds may then look back to it.
- Terms are printed from the hardest to the simplest, and those whose coefficient is 0 are left out.
- With no `--max-ticks`, a run is stopped after 2^60 ticks.
- A power of 2^63 or more is bad input if it's written, and ends the run with 1 if rewriting makes it.
