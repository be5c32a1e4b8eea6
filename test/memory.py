#!/usr/bin/env python3
# Checks that the built program's memory doesn't grow with the rounds that it has printed.
import os
import subprocess
import time

SLACK = 20_000  # kilobytes


def peak_memory(power, options, stall):
    """In kilobytes, for a job that never has more than one term."""
    with open("problem", "w") as file:
        file.write(f"symbols x\nrule x -> 1\nformula x^{power}\n")
    command = [os.environ["PROGRAM"], "problem", *options.split()]
    with subprocess.Popen(command, stdout=subprocess.PIPE) as job:
        time.sleep(stall)
        while job.stdout.read(65536):
            pass
        _, status, usage = os.wait4(job.pid, 0)
    assert status == 0, options
    return usage.ru_maxrss


def check(options, stall=0):
    short, long = peak_memory(1000, options, 0), peak_memory(2_000_000, options, stall)
    assert long < short + SLACK, f"{options=}: {long} KB for a long job, and {short} for a short one"


check("")
check("--hold 10")

# These also fill the records of timeouts, returns, lost tokens, repeats and resending.
for hold in "", "--hold 0":
    check(f"--workers 2 --timeout 1 --loss 30 --duplicates 50 --down 0 5 90 --down 1 200 900 {hold}")

# Lines mustn't pile up for a reader that's late, either.
check("--workers 1 --delay 1 --hold 0", stall=2)
