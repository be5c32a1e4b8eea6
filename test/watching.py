#!/usr/bin/env python3
# Watches the built program while it runs jobs that would take days.
import contextlib
import os
import pty
import select
import signal
import subprocess
import time
import tty

PROGRAM = os.environ["PROGRAM"]
PATIENCE = 3  # seconds, which allows for a busy machine
ENDLESS = "symbols x\nrule x -> 1\nformula x^1000000000000\n"

# If this script was started with Ctrl-C ignored, the program would ignore it too.
signal.signal(signal.SIGINT, signal.default_int_handler)


@contextlib.contextmanager
def running(problem, options, output):
    with open("problem", "w") as file:
        file.write(problem)
    command = [PROGRAM, "problem", *options.split()]
    with subprocess.Popen(command, stdout=output, stderr=subprocess.PIPE) as job:
        try:
            yield job
        finally:
            job.kill()


# This is what `| head -3` does.
with running(ENDLESS, "--hold 10", subprocess.PIPE) as job:
    assert select.select([job.stdout], [], [], PATIENCE)[0], "nothing was printed"
    for number in 1, 2, 3:
        assert job.stdout.readline().startswith(b"Round %d, " % number)
    job.stdout.close()
    assert job.wait(PATIENCE) == 141 and job.stderr.read() == b""

# Ctrl-C leaves whole lines, even in a pipe that has filled up.
with running(ENDLESS, "", subprocess.PIPE) as job:
    assert select.select([job.stdout], [], [], PATIENCE)[0], "nothing was printed"
    time.sleep(0.2)
    job.send_signal(signal.SIGINT)
    job.wait(PATIENCE)
    for number, line in enumerate(job.stdout, 1):
        assert line.startswith(b"Round %d, " % number) and line.endswith(b"\n"), line


def final_lines(problem, options, ticks):
    """The lines that mustn't wait beyond those ticks, as a run that's stopped then gives them."""
    with running(problem, f"{options} --max-ticks {ticks}", subprocess.PIPE) as job:
        lines = [line for line in job.stdout if b", ticks " in line]
    while b"timed out" in lines[-1]:
        lines.pop()
    return b"".join(lines)


def open_file():
    writer = os.open("output", os.O_WRONLY | os.O_CREAT | os.O_TRUNC)
    return os.open("output", os.O_RDONLY), writer


def open_terminal():
    reader, writer = pty.openpty()
    tty.setraw(writer)
    return reader, writer


def read_soon(reader, size):
    text, deadline = b"", time.monotonic() + PATIENCE
    while len(text) < size and time.monotonic() < deadline:
        more = os.read(reader, size - len(text)) if select.select([reader], [], [], 0)[0] else b""
        text += more
        if not more:
            time.sleep(0.001)
    return text


def check(title, problem, options, ticks):
    expected = final_lines(problem, options, ticks)
    for open_output in os.pipe, open_file, open_terminal:
        reader, writer = open_output()
        with running(problem, options, writer) as job:
            printed = read_soon(reader, len(expected))
            assert printed == expected, f"{title}, {open_output.__name__}: ends {printed[-200:]}"
            assert job.poll() is None, title
        os.close(reader)
        os.close(writer)

    # A write that fails has to stop the run, even if no other round is coming.
    reader, writer = os.pipe()
    os.close(reader)
    with running(problem, options, writer) as job:
        assert job.wait(PATIENCE) == 141 and job.stderr.read() == b"", title
    os.close(writer)
    if os.access("/dev/full", os.W_OK):
        with open("/dev/full", "w") as full, running(problem, options, full) as job:
            assert job.wait(PATIENCE) == 3 and b"output is incomplete" in job.stderr.read(), title


def after_stages(count, problem):
    return problem.replace("\n", "\n" + "then\n" * count, 1)


check("no options", ENDLESS, "", 10_000)
check("--hold", ENDLESS, "--hold 10", 10_000)
check("faults", ENDLESS, "--timeout 1 --loss 30 --duplicates 30 --down 0 500 900", 10_000)
check("slow rounds", ENDLESS, "--workers 1000", 10_000)

# A lone worker that's busy keeps the token, so these never end another round.
check("one round, and then none", after_stages(1, ENDLESS), "--workers 1", 100)
check("many rounds, and then none", after_stages(1000, ENDLESS), "--workers 1", 10_000)

# The last stage's only rewrite, at tick 201, takes many seconds.
SLOW = f"symbols x\nrule x -> {' + '.join(['9' * 10_000] * 1000)}\nformula {'7' * 2_000_000} x\n"
check("a slow tick", after_stages(200, SLOW), "--workers 1 --delay 1", 201)
