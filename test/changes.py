#!/usr/bin/env python3
"""Changes a file while the built program reads it, in ways that a simulated machine doesn't have."""
import os
import subprocess
import time

# The duplicates' report is more than a pipe holds, so a run waits there until it has been read.
FIRST = b"z = old\n"
REPEATS = b"repeats {\n" + b"r = 1\n" * 5000 + b"}\n"
ENTRIES = [b"k%05d = %s old\n" % (n, b"x" * 400) for n in range(20_000)]
EXPORT = FIRST + REPEATS + b"".join(ENTRIES)


def write(name, text):
    with open(name, "wb") as file:
        file.write(text)


def read(name):
    with open(name, "rb") as file:
        return file.read()


def run_with(change, command):
    """Makes the change in the middle of the run. Returns the exit code, output and other messages."""
    with open("out", "wb") as out:
        line = command.replace("nestsort", '"$PROGRAM"')
        run = subprocess.Popen(line, shell=True, stdout=out, stderr=subprocess.PIPE, bufsize=0)
    stderr = run.stderr.read(1)
    time.sleep(0.02)  # The disk's clock has to tick.
    change()
    stderr += run.stderr.read()
    messages = [line for line in stderr.decode().splitlines() if "duplicate key" not in line]
    return run.wait(), read("out"), messages


def check_noticed(change, command):
    """The run fails with 2, prints nothing, and leaves f as the other program did."""
    left = []
    write("f", EXPORT)
    code, output, messages = run_with(lambda: (change(), left.append(read("f"))), command)
    case = (change.__name__, command, code, messages)
    assert code == 2 and output == b"" and read("f") == left[0], case
    assert len(messages) == 1 and messages[0].endswith("it has changed since it was read"), case


def replace():
    write("g", b"fresh = new\n")
    os.rename("g", "f")


def cut():
    os.truncate("f", len(EXPORT) - 10_000 * len(ENTRIES[0]))


write("old", b"a = 1\n")
check_noticed(replace, "nestsort -m 4M -o f <> f")
check_noticed(replace, "{ read x; nestsort -m 4M -o f; } < f")
check_noticed(cut, "nestsort -m 4M <> f")
check_noticed(cut, "nestsort -m 4M --compare old <> f")
