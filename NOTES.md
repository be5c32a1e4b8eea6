# Notes

## Open questions
- SPEC.md doesn't say which faults there are. Here packets are lost, duplicated, delayed and
  reordered, and a worker can go down for a while and lose the token that it holds. It keeps its
  terms and its counts. Should a worker that loses those, or never comes back, be covered too?
  Safra's method alone can't do that.
- SPEC.md rules out acknowledging work along a tree, but has terms resent. Here the receiver of a
  term returns a receipt at once, which only stops the resending and plays no part in deciding that
  the work is over. Is such a receipt acceptable?
- SPEC.md doesn't say what makes a term simpler. Here the input lists its symbols from the hardest
  to the simplest, and a rule that goes against that order is refused, so rewriting always ends.

## Rules that must always hold
1. I'm never told that the algebra has finished while a worker still has a term to look at, or a
   term is still on its way to one.
2. A term that's resent or duplicated changes the counts and my coefficients only once.
3. A token that was replaced after a timeout never announces completion.
4. The coefficients are exactly those that one patient person would get, whatever the faults and
   however many workers there are.
5. Once the work is done, I'm told so, as long as some packets get through.
6. Every round before the last is listed, with the true reason why it settled nothing.
