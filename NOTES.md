# Notes

## Rules that must always hold
1. I'm never told that the algebra has finished while a worker still has a term to look at, or a
   term is still on its way to one.
2. A term that's resent or duplicated changes the counts and my coefficients only once.
3. A token that was replaced after a timeout never announces completion.
4. The coefficients are exactly those that one patient person would get, whatever the faults and
   however many workers there are. With stages, they're those that I'd get by running each stage
   alone on the answer of the one before.
5. Once the work is done, I'm told so, as long as some packets get through.
6. Every round that ended is listed once, whether the run finishes, reaches `--max-ticks` or makes too
   large a power. Its line has the stage that it finished or the true reason why it settled nothing,
   and any count of ticks in it is exact.
7. A token is called lost only if no copy of it is left that could go on.
8. No worker begins a stage while any worker is still active in the one before, or an unprocessed
   term of it is in transit.
9. Nothing left over from an earlier stage, whether a repeated term or a replaced token, changes a
   later stage's counts or coefficients, or ends it.
10. With `--hold`, no worker holds a token for more than that many ticks at a stretch.
11. A printed line is final: it's exactly the line that the whole report has, including any "it came
    back".

## Other rules
- A timed-out round's line waits until a later round ends without timing out, or the run ends, even
  if its token has already come back or been lost.
- At most 64 terms are unconfirmed on one link. Others wait and combine with their like terms, and
  their worker is active until they've been sent.
- Terms that a worker makes for itself, its share of the formula, and those that it carries into a
  new stage aren't counted as sent or received, and don't mark it as woken.
- A packet is resent if its receipt isn't back within twice `--delay`.
- Packets that reach a worker while it's down are counted as lost. If worker 0 is down, no token is
  replaced until it's back.
- Worker 0 doesn't replace a token that it's holding while it finishes its own work.
- A round that timed out is explained by where its token was just before it was replaced, or at the
  end of the tick before if worker 0 was down until then. Unless it's held or lost, it's "waiting
  for" a worker that's down if that's its next stop, or else if that worker has to send it and no
  copy is on the wire.
- By the same rules, a round's own token is in one place at the end of each tick. A place is a kind
  and a worker. Its ticks are counted from the round's first to the one that the line describes,
  including both, and including any that were skipped. Separate stays are added together.
- If some place has more ticks than the place at the end, the line adds the one with the most, before
  any "it came back". Of places that tie, it's the one that the token reached first.
- A replaced token is reported as having come back at the tick when it first gets home, unless a
  newer one has overtaken it by then. It's "looking conclusive" only if worker 0 goes on to add its
  own counts and finds no doubt. It can't announce, but later rounds may then look back to it.
- Terms are printed from the hardest to the simplest, and those whose coefficient is 0 are left out.
- With no `--max-ticks`, a run is stopped after 2^60 ticks.
- A power of 2^63 or more is bad input if it's written. A rewrite that makes one stops the run there,
  with 1, and the report is like that of `--max-ticks`. It counts all that came before that rewrite,
  including that tick's arrivals, their receipts, and the steps of workers with lower numbers.
- Worker 0 begins the next stage, and sends its first token, in the tick in which it announces that
  one has finished. It looks at its first term in the tick after.
- Any other worker begins a stage when a token or a term of that stage first reaches it, and can look
  at a term in that tick. A receipt doesn't tell it, and nor does a resent term of an earlier stage.
- A term belongs to the same worker in every stage as in the first, whatever the order of the symbols.
- A term that's still unconfirmed when its stage ends goes on being resent, and keeps its room on the
  link, until its receipt comes.
- The token that ends a stage has overtaken all the earlier ones, so none of them is reported as
  coming back in a later stage.
- Stages are numbered like rounds, from 1 and without commas.
- A worker is "still busy" if it was active as it passed the token on, even if it was only waiting for
  room on a link. That's given as a reason only if the counts match and nobody was woken. A replaced
  token that a busy worker passed on is never "looking conclusive".
- `--hold` also limits how long a replaced token is held. A worker that lost a token by going down
  starts its ticks afresh if it takes another copy.
- A token has been passed on once it's first sent, so resending it doesn't count as holding it.
