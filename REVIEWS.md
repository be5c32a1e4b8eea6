# Reviews

## 2027-01-08, of b9ebb28

No bug was found.

### What was tried
- 5,913 random problems of up to four stages gave the coefficients of a separately written model, in
  the right order. They had up to 20 workers, 85% loss, 100% duplicates, overlapping outages that
  included worker 0, timeouts from 1 tick, and `--hold` from 0 to 20 or none. With a limit and no loss
  or outage, no round outlasted workers × (delay + hold). Each run that was stopped early by
  `--max-ticks` exited with 1 and printed no coefficients.
- The given cases and README.md's examples match. Without `--hold`, 500 runs with faults match the
  build from before that option byte for byte, and three timings are about the same or better.
- Odd input was read sensibly or refused: symbols named `rule` or `then`, `2a`, `a**2`, `1e5`, CR LF,
  a byte-order mark, a line cut short, two problems joined, the program's own output, a power of
  2^63 - 1, and a coefficient of a million digits. So were options at and beyond their limits.
- A link, a pipe and a folder as the file, a full disk, and a reader that went away.
- 1,000 workers with an outage each, and the longest delay with 99% loss. `--down 1 0 100000000` took
  7 seconds on README.md's first example.

### For the owner to decide
None of these breaks a stated rule, but each could hurt a user.

1. **A long job can't be watched while it runs.** The ticket asks to "watch the counts grow", and
   README.md has "Watching a long job", but nothing is printed until the run ends. With `symbols x`,
   `rule x -> 1`, `formula x^10000000` and `--hold 10`, Ctrl-C after 3 of its 8 seconds leaves no
   output at all. Only `--max-ticks` gives part of a report. Should rounds be printed as they end?
2. **Rounds can fill memory without `--hold` too.** README.md names that cost for a short hold. The
   same three lines, with no options, make 2 million rounds and 310 MB of output, and take 920 MB.
   With `--workers 1` they take 13 MB. Is that cost accepted?
3. **Heavy loss makes a small problem slow.** README.md names that cost for 1,000 workers at 99%. The
   ticket's `x^20` takes under 0.1 seconds with `--workers 100`, and 88 seconds once `--loss 90` is
   added, in which it sends 140 million packets. Four workers take 21 seconds with `--loss 99 --hold 0`.
   Is that cost accepted?
4. **A power that grows too large loses the whole report, on some runs only.** With `symbols a b c`,
   `rule a -> -b`, `rule b -> c` and `formula a c^9223372036854775807 + b c^9223372036854775807`, one
   or three workers print the answer, 0, while two or four exit with 1, as README.md warns. Those
   runs give an error but list no round, unlike one that's stopped by `--max-ticks`. Should they?
