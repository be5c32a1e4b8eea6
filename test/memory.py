#!/usr/bin/env python3
# Checks that the built program's memory doesn't grow with the rounds that it has printed.
import os
import subprocess

SLACK = 20_000  # kilobytes


def peak_memory(power, options):
    """In kilobytes, for a job that never has more than one term."""
    with open("problem", "w") as file:
        file.write(f"symbols x\nrule x -> 1\nformula x^{power}\n")
    command = [os.environ["PROGRAM"], "problem", *options.split()]
    with subprocess.Popen(command, stdout=subprocess.PIPE) as job:
        while job.stdout.read(65536):
            pass
        _, status, usage = os.wait4(job.pid, 0)
    assert status == 0, options
    return usage.ru_maxrss


def check(options):
    short, long = peak_memory(1000, options), peak_memory(1_000_000, options)
    assert long < short + SLACK, f"{options=}: {long} KB for a long job, and {short} for a short one"


check("")
