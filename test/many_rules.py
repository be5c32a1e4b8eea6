#!/usr/bin/env python3
# Gives each of many symbols a value. Reading such a problem takes time in the square of its size,
# so solving it should take only a few times as long as that, on any machine.
import itertools
import os
import random
import resource
import subprocess

SIZE = 3000
NUMBERS = range(1, SIZE + 1)
NAMES = [f"c{n}" for n in NUMBERS]


def run(lines, *options):
    """Returns the output, and the seconds of processor time that it took."""
    before = sum(resource.getrusage(resource.RUSAGE_CHILDREN)[:2])
    command = [os.environ["PROGRAM"], *options]
    done = subprocess.run(command, input="\n".join(lines), capture_output=True, text=True, timeout=50)
    return done.stdout, sum(resource.getrusage(resource.RUSAGE_CHILDREN)[:2]) - before


def check(title, lines):
    run(lines)  # A virtual machine's memory is slow when it's first used.
    _, reading = run(lines, "--max-ticks", "0")
    output, solving = run(lines)
    assert f"Final coefficients:\n  {sum(NUMBERS)}  1\n\n" in output, title
    assert solving < 10 * reading, f"{title}: {solving:.1f} s to solve, and {reading:.1f} s to read"


def problem(order, is_later, shared, place):
    """The symbols of the shared factor are listed after the first `place` of the others."""
    factor = [f"x{n}" for n in range(shared)]
    product = " ".join(factor)
    return [
        "symbols " + " ".join(NAMES[:place] + factor + NAMES[place:]),
        *(f"formula {product} c{n}" for n in NUMBERS),
        "then" if is_later else "",
        *(f"rule {product} c{n} -> {n}" for n in order),
    ]


rng = random.Random(1)
orders = {"rising": NUMBERS, "falling": NUMBERS[::-1], "shuffled": rng.sample(NUMBERS, SIZE)}
for is_later, shared, place in itertools.product((False, True), (0, 1, 500), (0, SIZE)):
    order = rng.choice(list(orders))
    title = f"{order=} {is_later=} {shared=} {place=}"
    check(title, problem(orders[order], is_later, shared, place))

check("a rule for each symbol", [
    "symbols " + " ".join(NAMES),
    *(f"rule c{n} -> {n}\nformula c{n}" for n in NUMBERS),
])
