# Notes

## Rules that must always hold
1. I'm never told that the algebra has finished while a worker still has a term to look at, or a
   term is still on its way to one.
2. A term that's resent or duplicated changes the counts and my coefficients only once.
3. A token that was replaced after a timeout never announces completion.
4. The coefficients are exactly those that one patient person would get, whatever the faults and
   however many workers there are. With stages, they're those that I'd get by running each stage
   alone on the answer of the one before.
5. Once the work is done, I'm told so, as long as some packets get through.
6. Every round that ended is listed once, whether the run finishes, reaches `--max-ticks` or makes too
   large a power. Its line has the stage that it finished or the true reason why it settled nothing,
   and any count of ticks in it is exact.
7. A token is called lost only if no copy of it is left that could go on.
8. No worker begins a stage while any worker is still active in the one before, or an unprocessed
   term of it is in transit.
9. Nothing left over from an earlier stage, whether a repeated term or a replaced token, changes a
   later stage's counts or coefficients, or ends it.
10. With `--hold`, no worker holds a token for more than that many ticks at a stretch.
11. A printed line is final: it's exactly the line that the whole report has, including any "it came
    back".

## Other rules

### Terms and packets
- At most 64 terms are unconfirmed on one link, including any from an earlier stage. Others wait and
  combine with their like terms, and their worker is active, and so "busy", until they've been sent.
- A packet is resent if its receipt isn't back within twice `--delay`, even if its stage has ended.
- Packets that reach a worker while it's down are counted as lost.
- Terms that a worker makes for itself, its share of the formula, and those that it carries into a
  new stage aren't counted as sent or received, and don't mark it as woken.
- Worker 0 sends a later stage's first token in the tick in which it begins that stage, and looks at
  its first term in the tick after. Any other worker can look at one in the tick in which it begins.

### Tokens
- Worker 0 doesn't replace a token while it's down, or while it's holding that token itself.
- `--hold` also limits how long a replaced token is held. A hold ends when the token is first sent
  on, so resending doesn't count. A worker that lost a token by going down starts its ticks afresh if
  it takes another copy.
- A round's own token is in one *place*, which is a kind and a worker, at the end of each tick. Unless
  it's held or lost, it's "waiting for" a worker that's down if that's its next stop, or else if that
  worker has to send it and no copy is on the wire. A timed-out line describes the moment before the
  token was replaced, or the end of the tick before if worker 0 was down until then. Each place's
  ticks are counted from the round's first to that one, including both and any that were skipped, and
  separate stays are added together. Of places that tie for the most, the line gives the one that the
  token reached first, before any "it came back".
- A replaced token "came back" at the tick when it first got home, unless a newer one had overtaken it
  by then, as the token that ends its stage has. It's "looking conclusive" only if worker 0 goes on to
  add its own counts and finds no doubt, so never if a busy worker passed it on. Later rounds may
  look back to a replaced token once worker 0 has added its counts.

### The report
- Terms are printed from the hardest to the simplest, and those whose coefficient is 0 are left out.
- Rounds and stages are numbered from 1, without commas.
- With no `--max-ticks`, a run is stopped after 2^60 ticks.
- A power of 2^63 or more is bad input if it's written. If a rewrite makes one, the report counts all
  that came before that rewrite, including that tick's arrivals, their receipts, and the steps of
  workers with lower numbers.
