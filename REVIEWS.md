# Reviews

## 2027-01-08, of b9ebb28

No bug was found.

### What was tried
- 5,913 random problems of up to four stages gave the coefficients of a separately written model, in
  the right order. They had up to 20 workers, 85% loss, 100% duplicates, overlapping outages that
  included worker 0, timeouts from 1 tick, and `--hold` from 0 to 20 or none. With a limit and no loss
  or outage, no round outlasted workers × (delay + hold). Each run that was stopped early by
  `--max-ticks` exited with 1 and printed no coefficients.
- The given cases and README.md's examples match. Without `--hold`, 500 runs with faults match the
  build from before that option byte for byte, and three timings are about the same or better.
- Odd input was read sensibly or refused: symbols named `rule` or `then`, `2a`, `a**2`, `1e5`, CR LF,
  a byte-order mark, a line cut short, two problems joined, the program's own output, a power of
  2^63 - 1, and a coefficient of a million digits. So were options at and beyond their limits.
- A link, a pipe and a folder as the file, a full disk, and a reader that went away.
- 1,000 workers with an outage each, and the longest delay with 99% loss. `--down 1 0 100000000` took
  7 seconds on README.md's first example.

### For the owner to decide
None of these breaks a stated rule, but each could hurt a user.

1. **A long job can't be watched while it runs.** The ticket asks to "watch the counts grow", and
   README.md has "Watching a long job", but nothing is printed until the run ends. With `symbols x`,
   `rule x -> 1`, `formula x^10000000` and `--hold 10`, Ctrl-C after 3 of its 8 seconds leaves no
   output at all. Only `--max-ticks` gives part of a report. Should rounds be printed as they end?
2. **Rounds can fill memory without `--hold` too.** README.md names that cost for a short hold. The
   same three lines, with no options, make 2 million rounds and 310 MB of output, and take 920 MB.
   With `--workers 1` they take 13 MB. Is that cost accepted?
3. **Heavy loss makes a small problem slow.** README.md names that cost for 1,000 workers at 99%. The
   ticket's `x^20` takes under 0.1 seconds with `--workers 100`, and 88 seconds once `--loss 90` is
   added, in which it sends 140 million packets. Four workers take 21 seconds with `--loss 99 --hold 0`.
   Is that cost accepted?
4. **A power that grows too large loses the whole report, on some runs only.** With `symbols a b c`,
   `rule a -> -b`, `rule b -> c` and `formula a c^9223372036854775807 + b c^9223372036854775807`, one
   or three workers print the answer, 0, while two or four exit with 1, as README.md warns. Those
   runs give an error but list no round, unlike one that's stopped by `--max-ticks`. Should they?

## 2027-01-08, of 982da8e

This review looked where the one above didn't. It found one bug, of speed, and no wrong answer.

### The bug: giving each of many symbols a value takes minutes
This problem is a sum of 10,000 unknowns with a rule for each, as when solved values are put back into
a formula. It's 386 KB, and is run with no options.

    n=10000
    { echo symbols $(seq -f c%g $n); seq $n | sed 's/.*/rule c& -> &\nformula c&/'; } | tmp/main

- **The right answer** is `50005000  1`, in seconds. Each of its 10,000 terms is rewritten once, to a
  number. Just reading it (`--max-ticks 0`) takes 1.4 seconds, and a whole run of the same formula
  without the rules takes 1.5.
- **The program** printed that answer after 130 seconds, in which it sent only 14,986 packets.
  Doubling `n` multiplies the time by 8: 2,500 takes 2.5 seconds, and 5,000 takes 19. `--workers 1` is
  about as slow. README.md's accepted costs give the memory that many symbols take, but not this time.

### What else was tried
- 20,000 random runs with every kind of fault, some in stages or with `--hold`. Each round's ticks,
  place, longest stay and return agreed with the outages, the timeout and the other rounds. No token
  that was called lost came back. The report stayed the same when outages were split, repeated or
  reordered, or `--hold 1000000` was added. A run that was stopped early listed the same earlier rounds.
- 2,000 problems with written coefficients of up to 13,000 digits, many of them next to a power of 2
  or 10 or nearly canceling, matched Python's arithmetic.
- 20,000 problems with random typing mistakes caused no panic. Each refusal gave a line and a column,
  which pointed at the symbol if that was unknown or listed twice. Leading zeros were read correctly,
  and `1,000`, `1/2`, `a^-1`, `a²` and a sum that ran on to the next line were refused.
- 2.2 GB of input and 4.6 GB of output weren't cut short. Non-blocking pipes that stalled for a minute
  changed nothing. A closed standard input exits with 2, and a closed standard output with 3.
- Each of these took under 10 seconds: 100,000 rules on three symbols, a million terms on one line or
  in one rule, 10,000 outages, and 300 stages on 1,000 workers.

### For the owner to decide
The four questions above are still open.

5. **A few hundred symbols can fill memory.** README.md names that cost for a sum of 8,000 symbols. But
   a 9 KB problem that squares a sum of 800 (`rule M -> s0 + s1 + … + s799` and `formula M^2`) takes
   6 GB, for an answer of 5 MB. The bug's problem takes 5 GB. Is that cost accepted?
