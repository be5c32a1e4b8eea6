#!/usr/bin/env python3
# Watches the built program while it runs jobs that would take days.
import contextlib
import os
import select
import subprocess

PROGRAM = os.environ["PROGRAM"]
PATIENCE = 3  # seconds, which allows for a busy machine
ENDLESS = "symbols x\nrule x -> 1\nformula x^1000000000000\n"


@contextlib.contextmanager
def running(problem, options, output):
    with open("problem", "w") as file:
        file.write(problem)
    command = [PROGRAM, "problem", *options.split()]
    with subprocess.Popen(command, stdout=output, stderr=subprocess.PIPE) as job:
        try:
            yield job
        finally:
            job.kill()


# This is what `| head -3` does.
with running(ENDLESS, "--hold 10", subprocess.PIPE) as job:
    assert select.select([job.stdout], [], [], PATIENCE)[0], "nothing was printed"
    for number in 1, 2, 3:
        assert job.stdout.readline().startswith(b"Round %d, " % number)
    job.stdout.close()
    assert job.wait(PATIENCE) == 141 and job.stderr.read() == b""
