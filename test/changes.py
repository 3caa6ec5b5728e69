#!/usr/bin/env python3
"""Changes a file while the built program reads it, in ways that a simulated machine doesn't have."""
import mmap
import os
import subprocess
import time

# The duplicates' messages are more than a pipe holds, so a run waits until they've been read.
FIRST = b"z = old\n"
REPEATS = b"repeats {\n" + b"r = old\n" * 5000 + b"}\n"
ENTRIES = [b"k%05d = %s old\n" % (n, b"x" * 400) for n in range(20_000)]
EXPORT = FIRST + REPEATS + b"".join(ENTRIES)
REWRITTEN = EXPORT.replace(b"old", b"new")
GARBLED = REWRITTEN.replace(b"k10000 =", b"k10000 -")


def write(name, text):
    with open(name, "wb") as file:
        file.write(text)


def read(name):
    with open(name, "rb") as file:
        return file.read()


def run_with(change, command):
    """Makes the change in the middle of the run. Returns the exit code, output and other messages."""
    with open("out", "wb") as out:
        line = command.replace("nestsort", '"$PROGRAM"')
        run = subprocess.Popen(line, shell=True, stdout=out, stderr=subprocess.PIPE, bufsize=0)
    stderr = run.stderr.read(1)
    time.sleep(0.02)  # The disk's clock has to tick.
    change()
    stderr += run.stderr.read()
    messages = [line for line in stderr.decode().splitlines() if "duplicate key" not in line]
    return run.wait(), read("out"), messages


def check_noticed(change, command):
    """The run fails with 2, prints nothing, and leaves f as the other program did."""
    left = []
    write("f", EXPORT)
    code, output, messages = run_with(lambda: (change(), left.append(read("f"))), command)
    case = (change.__name__, command, code, messages)
    assert code == 2 and output == b"" and read("f") == left[0], case
    assert len(messages) == 1 and messages[0].endswith("it has changed since it was read"), case


def check_unaffected(change, command, output, saved=None):
    """The run gives its answer for the file as it was opened."""
    write("f", EXPORT)
    answer = run_with(change, command)
    case = (change.__name__, command, answer[0], answer[2])
    assert answer == (3 if "--compare" in command else 0, output, []), case
    assert saved is None or read("f") == saved, case


def nothing():
    pass


def replace():
    write("g", b"fresh = new\n")
    os.rename("g", "f")


def cut():
    os.truncate("f", len(EXPORT) - 10_000 * len(ENTRIES[0]))


def lengthen():
    with open("f", "ab") as file:
        file.write(b"added = new\n")


def rewrite(text=REWRITTEN):
    with open("f", "r+b") as file:
        file.write(text)


def backdate(text=REWRITTEN):
    was = os.stat("f")
    rewrite(text)
    os.utime("f", ns=(was.st_atime_ns, was.st_mtime_ns))


def backdate_and_link():
    backdate()
    os.link("f", f"backup{len(os.listdir())}")


def backdate_and_replace():
    backdate()
    replace()


def garble_and_replace():
    backdate(GARBLED)
    replace()


def check_mapped_edit(command):
    """A write through a map only moves the file's times if it's the page's first for a while."""
    write("f", EXPORT)
    with open("f", "r+b") as file, mmap.mmap(file.fileno(), 0) as mapped:
        early = EXPORT.index(b"old", len(FIRST))

        def set_texts(text):
            mapped[early : early + 3] = mapped[-4:-1] = text

        set_texts(b"one")
        time.sleep(0.02)
        code, _, messages = run_with(lambda: set_texts(b"two"), command)
    assert code == 2 and read("f").count(b"two\n") == 2, (command, code, messages)


# Each way to give f to the program, and what's then read of its first line.
WAYS = [
    ("nestsort %s f", FIRST),
    ("nestsort %s < f", FIRST),
    ("nestsort %s <> f", FIRST),
    ("nestsort %s /dev/stdin <> f", FIRST),
    ("{ read x; nestsort %s; } < f", b""),
    ("{ read x; nestsort %s -; } <> f", b""),
]
EDITS = [cut, lengthen, rewrite, backdate, backdate_and_link, backdate_and_replace]

write("old", REPEATS[:10] + b"}\n" + b"".join(ENTRIES))
for way, first in WAYS:
    in_order = b"".join(ENTRIES) + REPEATS + first
    report = b"added repeats { r\n+ old\n" * 5000 + (b"added z\n+ old\n" if first else b"")

    # With 24M there are workers.
    for memory in ["4M", "24M"]:
        printed, compared, in_place = (way % f"-m {memory} {rest}" for rest in ["", "--compare old", "-o f"])
        check_unaffected(nothing, in_place, b"", saved=in_order)
        check_noticed(replace, in_place)
        check_mapped_edit(in_place)
        for change in [nothing, replace]:
            check_unaffected(change, printed, in_order)
            check_unaffected(change, compared, report)
        for change in EDITS:
            for command in [printed, compared, in_place]:
                check_noticed(change, command)

    # A refused line only counts if it was read from one version.
    for text, change, expected in [(GARBLED, replace, 1), (EXPORT, garble_and_replace, 2)]:
        write("f", text)
        code, output, messages = run_with(change, way % "-m 4M")
        assert (code, output) == (expected, b""), (change.__name__, way, code, messages)
