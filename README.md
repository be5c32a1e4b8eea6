# Has the Algebra Finished

This command simulates workers that simplify a formula together, and shows how they find out that
they've finished. Each worker rewrites its terms into simpler ones, and sends those to the workers
that are responsible for them. An idle worker may get more work at any moment, so silence proves
nothing. Instead, a token goes around and gathers their counts, by Safra's method. You can make the
network lose, duplicate and delay packets, and take workers down, to see how the method copes.

## A first run

The file examples/cube.txt lists two symbols, a rule that replaces `a` with `b + 1`, and a formula.

```text
# Expands (b + 1)^3.
symbols a b
rule a -> b + 1
formula a^3
```

Build the program, and give it that file.

    stet build
    tmp/main examples/cube.txt

```text
Round 1, ticks 0-14: inconclusive: counted 9 terms sent but 8 received; workers 0, 1, 2, 3 were woken since the start
Round 2, ticks 14-24: inconclusive: worker 3 was woken since round 1
Round 3, ticks 24-33: finished: 12 terms sent and received, and nobody was woken

Final coefficients:
  1  b^3
  3  b^2
  3  b
  1  1

Network: 48 packets sent, 0 duplicated, 0 lost; 0 repeated terms ignored
```

The answer is b^3 + 3 b^2 + 3 b + 1. The lines above it tell how the four workers, which are numbered
from 0, came to be sure of that.

- A *tick* is one step of simulated time. A worker rewrites one term in a tick, and a packet takes a
  tick or more to arrive.
- A *round* is one trip of the token, from worker 0 through all the others and back. Each worker adds
  how many terms it has sent and received.
- A worker is *woken* when a new term reaches it.

Round 1 counted a term that was sent but not received. Round 2's counts matched, but worker 3 had been
woken, so it might have made work that the token missed. Round 3 left no doubt, so worker 0 announced
*completion*, and the coefficients were printed.

## Writing a problem

The problem is in the named file, or on standard input.

```text
symbols a b            # from the hardest to the simplest
rule a^2 -> 2 a b - 1
rule b^3 -> 0
formula 3 a^4 - b      # several formula lines are added together
```

Coefficients are whole numbers of any size. Symbols commute, and are multiplied by a space or `*`.
There are no parentheses. A term is rewritten by the first rule whose left side divides it, until no
rule does. Each term on a rule's right side has to be simpler than its left side, which means that
it has a lower power of the first listed symbol in which they differ.

### In stages

The file examples/stages.txt has a problem of two stages.

```text
symbols s t u m
formula s^2 + t^2 + u^2
rule s -> -t - u + 4 m^2
rule m^4 -> 0
then symbols u t s m
rule u -> -t - s + 4 m^2
```

A `then` line starts a new stage, whose formula is the answer of the one before. A rule applies only
in its own stage, and a stage may have none. `then` alone keeps the order of the symbols, and
`then symbols` gives a new one, which lists each symbol exactly once. Every `formula` line feeds the
first stage, wherever it stands.

    tmp/main examples/stages.txt

```text
Round 1, ticks 0-9: inconclusive: counted 11 terms sent but 8 received; workers 0, 1, 2 were woken since the start
Round 2, ticks 9-21: inconclusive: workers 0, 2, 3 were woken since round 1
Round 3, ticks 21-28: finished stage 1 of 2: 11 terms sent and received, and nobody was woken
Round 4, ticks 28-40: inconclusive: counted 8 terms sent but 4 received; workers 0, 1 were woken since round 3
Round 5, ticks 40-53: inconclusive: workers 1, 2, 3 were woken since round 4
Round 6, ticks 53-62: finished stage 2 of 2: 13 terms sent and received, and nobody was woken

Final coefficients:
   2  t^2
   2  t s
  -8  t m^2
   2  s^2
  -8  s m^2

Network: 96 packets sent, 0 duplicated, 0 lost; 0 repeated terms ignored
```

It's one run, so ticks, round numbers, outages, the doubled timeout and the network's counts all carry
on. Each round's counts of terms cover its own stage alone. Only the last stage's coefficients are
printed, in that stage's order. A run that's stopped first prints none, and names worker 0's stage.

## Options

| Option | Default | Meaning |
|-|-|-|
| `--workers N` | 4 | How many workers there are, from 1 to 1,000 |
| `--delay TICKS` | 5 | Each packet takes from 1 to this many ticks |
| `--loss PERCENT` | 0 | The chance that a packet is lost, up to 99 |
| `--duplicates PERCENT` | 0 | The chance that a packet arrives twice |
| `--down WORKER FROM UNTIL` | | Takes a worker down between two ticks. It loses the token if it holds it. Can be repeated |
| `--timeout TICKS` | 4 × workers × delay | When a token is replaced. It doubles after each timeout |
| `--hold TICKS` | no limit | The longest that a busy worker holds the token, from 0 to 1,000,000 |
| `--seed N` | 1 | The same seed gives the same run |
| `--max-ticks N` | | Stops then, with no coefficients, if completion hasn't been announced |

### Adding faults

This run of a larger problem loses and duplicates packets, and takes worker 2 down from tick 10 until
tick 60. When a token takes too long, its round *times out*, and worker 0 replaces it.

    tmp/main examples/spin.txt --loss 20 --duplicates 10 --down 2 10 60 --timeout 20

```text
Round 1, ticks 0-15: inconclusive: counted 16 terms sent but 10 received; workers 0, 1 were woken since the start
Round 2, ticks 15-35: timed out: the token was waiting for worker 2, which was down, after 11 ticks on its way to worker 3
Round 3, ticks 35-75: timed out: the token was on its way to worker 0, after 23 ticks waiting for worker 2, which was down; it came back at tick 76 and was ignored
Round 4, ticks 75-106: inconclusive: workers 0, 1, 2, 3 were woken since round 1
Round 5, ticks 106-125: finished: 27 terms sent and received, and nobody was woken

Final coefficients:
   -6  q m^4 g
   -4  q m^3 g
  -12  q m^3
    4  q m^2
    1  m^6
    2  m^2
  -34  m g
    8  g
   -2  1

Network: 157 packets sent, 8 duplicated, 59 lost; 8 repeated terms ignored
```

A round that timed out says where its token was just before it was replaced. If the token spent more
of that round's ticks in another place, the line adds the place with the most, and how many.

### Watching a long job

Rounds are printed in order as the run goes, to a terminal, a pipe or a file, each within about a
second of its line being final. A timed-out round may yet gain "it came back", so its line waits
until a later round ends without timing out, or the run ends.

A busy worker normally holds the token, so a long job's rounds just time out. With `--hold`, a worker
that takes the token at tick t passes it on by tick t + TICKS, with its counts as they stand, and goes
on working. That includes worker 0, and every stage. A repeat of the token doesn't restart those
ticks, and a newer token that takes its place starts its own.

    printf 'symbols x a b c d\nrule x -> a + b + c + d\nformula x^20\n' | tmp/main --hold 10

```text
Round 1, ticks 0-52: inconclusive: counted 368 terms sent but 332 received; workers 0, 1, 2, 3 were woken since the start
Round 2, ticks 52-102: inconclusive: counted 957 terms sent but 936 received; workers 0, 1, 2, 3 were woken since round 1
...
Round 56, ticks 2735-2748: finished: 26,638 terms sent and received, and nobody was woken
```

A token that a busy worker passed on can't end a stage. If its counts match and nobody was woken, its
round reads `inconclusive: worker 1 was still busy`.

## How a run ends

The command exits with 0 once completion is announced, 1 if the run ended without that, 2 for bad
input or options, 3 if the output couldn't be written, and 141 if its reader went away. A write that
fails stops the run, so piping a long job into `head` ends promptly.

A run that's stopped, by `--max-ticks` or by a rewrite that makes too large a power, still lists the
rounds that ended, the one that was stopped first, and the network's counts.

## How it works

Worker 0 sends the token to the last worker, and it comes back through all the others. A worker
passes it on when it's idle, or when `--hold` makes it. It adds how many terms it has sent and
received, whether it's still busy, and whether it has been *woken*, which means that a new term has
reached it. Worker 0 announces completion if the counts match and nobody was woken or busy.

Terms and tokens are resent until a receipt comes back over the same link. Terms are numbered, so
repeats are ignored. A token that's overdue is replaced, though the old one may still be traveling.
So unlike the textbook's, this token never clears a worker's mark, which its replacement may need.
It asks who was woken since the last round that came home.

Worker 0 begins the next stage as it announces that one has finished. Any other worker begins it when
a token or a term of that stage first reaches it, and then looks again at the terms that it had
settled. *Completion* is the end of the last stage.

## What's proved, and what's only tested

The proofs hold for any number of workers, any order of their steps, and any loss, duplication, delay
or outage, with or without `--hold`. They don't say that a run ends, or that it can't panic or run out
of memory.

### The coefficients are right

**Proved**
- Once completion is announced, the workers' coefficients are exactly those that you'd get by
  rewriting each term on its own to the end, by the first rule that matches, and then adding up. Each
  later stage does the same with the answer of the one before. Like terms are combined, and none has
  a coefficient of 0.
- No coefficient is dropped or doubled on its way. A term is counted once by its sender, and is
  counted and added once by its receiver, however often it's resent or duplicated.

**Only tested**
- The problem is read correctly, including where each symbol moves in a new order, and the answer is
  printed correctly and in order. The proof covers what lies between those two. Printed coefficients
  are compared with the multinomial theorem, on expansions of up to 23,426 terms.
- The proof's definition of the right answer agrees with a plain model, on random problems with
  random faults.
- Each term goes to the worker that's responsible for it, which is the same in every stage. The
  answer doesn't depend on that.

The program checks that a rule makes terms simpler as it reads it, and that powers stay below 2^63 on
every rewrite.

### Nothing is announced too early

**Proved**
- Completion is never announced while a worker is active, or while a term that was sent has yet to
  be taken in. Any term that's still on the wire then is a repeat.
- No worker begins a stage until the one before has finished in the same sense, and completion is
  announced only once all are in the last stage.
- A token that was replaced after a timeout can't end a stage or announce completion.
- A term or a token that's left over from an earlier stage doesn't change its receiver's stage, terms,
  counts or tokens, or end a round.
- The report has no table of coefficients unless completion was announced.

**Only tested**
- The report says "finished", and the command exits with 0, only after an announcement.

### A run keeps moving, and ends

**Proved**
- A term that was sent stays on its sender's schedule for resending until it has arrived. A link
  never has more unconfirmed terms than its limit, and others wait only while it's full.
- With `--hold`, a worker gives up each token within that many ticks of taking it, and a repeat of
  the token doesn't restart those ticks. This proof relies on the simulation's order of steps.

**Only tested**
- Completion is announced in the end, and a rewrite fails only if a power is too large.
- Resending happens on time, and a link's limit is 64.
- A busy worker keeps the token until `--hold` or idleness releases it, and then sends it on at once.
- The options are read correctly, the exit codes are right, and a failed write stops the run.
- Many rules don't make a run slow.

### The report tells what happened

**Proved**
- Once a round has ended without timing out, nothing that's recorded of it or of an earlier round
  changes. That covers how it ended, where its token was, and whether and how that came back.
- Given where a timed-out token was at each tick, the place with the most ticks is picked if it has
  more than the place where the token ended, and its count is exact. A tie goes to the place that the
  token reached first.
- Worker 0's list of rounds has just the last to end, and any that timed out just before it.

**Only tested**
- Each round's line is true. That includes its stage and counts, who was woken or busy, where its
  token was at each tick, whether that was lost, and when it came back. An onlooker watches 25,000
  random runs with every kind of fault, and writes each line for itself. The same runs check when
  each worker begins a stage, and that skipping the ticks in which nothing happens changes nothing.
- Every round that ended is printed once, in order, and only when its line is final. The command's
  lines are compared with the onlooker's on 1,000 more runs, which finish or are stopped.
- Lines appear on time, and memory doesn't grow with the rounds.

## Its limits

- A worker that goes down keeps its terms and its counts, and comes back. One that loses them, or
  never comes back, is out of scope.
- Each term and each token gets a receipt. That only stops the resending and makes room on the link,
  and says nothing about the work that a term leads to.
- Only the order of the symbols defines "simpler". A rule that goes against it is refused, so
  rewriting always ends.
- Powers stay below 2^63. A term whose rewrite would reach that may cancel first, depending on the
  workers and the faults, so one run of a problem can print the answer while another ends with 1.
- Some runs take a lot of time or memory. "What it costs", below, lists those accepted costs.

## What it costs

- A formula of a million terms that are each rewritten once takes about 3 seconds and 800 MB.
- Ticks in which nothing happens are skipped, but every worker is simulated in each of the others.
  With 1,000 workers and `--loss 99`, one round takes about half a minute.
- Heavy loss makes even a small problem slow. The `x^20` above sends 140 million packets with
  `--workers 100 --loss 90`, and takes about a minute and a half.
- Packets for a worker that's down are resent throughout its outage, so `--down 1 0 100000000` takes
  about 8 seconds on examples/spin.txt, and the longest outage about 5 minutes. It takes longer
  the more packets are waiting for that worker.
- Every round is printed, and a short `--hold` makes many. With `--workers 1 --delay 1 --hold 0`, a
  million terms that are each rewritten once make 2 million rounds, and 160 MB of output.
- On a big ring with long delays, like terms seldom meet before they're rewritten. Expanding the
  20th power of four terms takes 0.1 seconds with `--delay 1000`, but about 12 with 100 workers,
  and far longer with 1,000.
- Memory grows with terms times symbols, since every term stores a power for every symbol. A sum of
  8,000 different symbols takes 2 GB, and squaring a sum of 800 takes 6 to 7 GB. Rules are stored the
  same way, so giving each of 10,000 symbols a value takes 5.5 GB, and a few seconds.
- Each stage takes at least one round, and looks at every term again. A million stages with two terms
  take about 2 seconds and 260 MB. Each stores its order, so 8,000 stages of 8,000 symbols take 2 GB.
- The line that finishes a stage waits for worker 0 to carry its terms into the next. That takes up
  to a second for a sum of 10,000 symbols on one worker, and longer for a larger one.
- Every coefficient is padded to the longest, so one of 20,000 digits among 20,000 terms makes
  400 MB of output.

## Working on the code

| In src/ | What's there |
|-|-|
| main, problem, conditions | The command, the input format, and what a user chooses about a run |
| worker, leader, station, inbox, outbox | The rules that each worker follows |
| terms, rewriting | The algebra |
| cluster | All the workers, and the packets between them |
| simulation, network | The ticks, and the fate of each packet |
| tracker, journey | The story of each token that times out |
| report, printer | The wording of the output, and the thread that writes it |
| steps, safety | The proof that no announcement is early |
| answer, ledger | The definition of the right coefficients, and the proof that the workers get them |

A module's tests are beside it, and those of the whole command are in src/command/. The scripts in
test/ try the built program. The spec functions, src/model.tests and src/onlooker.tests check the code
by saying things again in their own way, so keep them independent of it. These two commands run every
proof and every test.

    stet prove --thorough
    stet test --thorough --scripts
