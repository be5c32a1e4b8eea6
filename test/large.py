#!/usr/bin/env python3
# Expands large powers with the built program, and checks each coefficient by the multinomial
# theorem.
import math
import os
import subprocess

NAMES = "bcde"


def expansion(power):
    """The coefficients of (b - 2 c + 3 d - e)^power."""
    expected = {}
    for b in range(power + 1):
        for c in range(power + 1 - b):
            for d in range(power + 1 - b - c):
                e = power - b - c - d
                ways = math.factorial(power) // math.prod(map(math.factorial, (b, c, d, e)))
                factors = [n if p == 1 else f"{n}^{p}" for n, p in zip(NAMES, (b, c, d, e)) if p]
                expected[" ".join(factors)] = ways * (-2) ** c * 3**d * (-1) ** e
    return expected


def check(power, options, later_stages="", expected=None):
    problem = f"symbols a b c d e\nrule a -> b - 2 c + 3 d - e\nformula a^{power}\n{later_stages}"
    command = [os.environ["PROGRAM"], *options.split()]
    run = subprocess.run(command, input=problem, capture_output=True, text=True, timeout=50)
    assert run.returncode == 0, (options, run.stderr)
    rows = [line.split(None, 1) for line in run.stdout.splitlines() if line.startswith(" ")]
    expected = expected or expansion(power)
    assert len(rows) == len(expected), options
    assert {monomial: int(number) for number, monomial in rows} == expected, options


check(50, "--workers 16 --loss 20 --duplicates 20")
check(40, "--down 1 10 100000")

# Slow links once kept like terms apart, until memory ran out.
check(30, "--delay 1000")
check(20, "--workers 8 --loss 90")

# Workers hold the token through long waits here, while their links are full.
check(30, "--delay 4294967295 --timeout 1")

check(20, "--workers 1000 --loss 20 --duplicates 100")
check(5, "--workers 8 --loss 99")

# Solving the rule for e undoes the expansion, so all but one of the terms have to cancel.
UNDO = "then symbols e d c b a\nrule e -> b - 2 c + 3 d - a\n"
check(25, "--workers 16 --loss 20 --duplicates 20", UNDO, {"a^25": 1})
check(15, "--delay 1000 --loss 50", UNDO, {"a^15": 1})
check(10, "--workers 1000 --loss 20 --duplicates 100", UNDO, {"a^10": 1})

# There may be any number of stages.
check(2, "--loss 20 --duplicates 20", "then symbols c a e b d\nthen symbols a b c d e\n" * 50_000)

# Busy workers pass the token on, through thousands of rounds and through long waits for a link.
check(40, "--hold 0 --delay 1")
check(30, "--hold 0 --workers 1 --delay 1")
check(30, "--hold 1000000 --delay 4294967295 --timeout 1")
check(20, "--hold 0 --workers 1000 --loss 20 --duplicates 100")
check(20, "--hold 3 --workers 16 --loss 20 --duplicates 20 --down 1 50 5000", UNDO, {"a^20": 1})
