#!/usr/bin/env python3
"""Checks that long keys that start alike don't take much longer from a named file than from a pipe."""
import random
import resource
import subprocess


def time_sort(command, expected):
    """Returns the processor time, which other scripts affect less than they do the clock."""
    before = resource.getrusage(resource.RUSAGE_CHILDREN)
    output = subprocess.run(command, shell=True, stdout=subprocess.PIPE, check=True).stdout
    after = resource.getrusage(resource.RUSAGE_CHILDREN)
    assert output == expected, f"{command}: wrong output"
    return after.ru_utime - before.ru_utime


for start, count, options in [
    (b"7" * 5000, 40_000, ""),
    (b"x" * 2500, 100_000, ""),
    (b"7" * 5000, 12_000, "--natural"),
]:
    entries = [b"%s%06d = x\n" % (start, n) for n in range(count)]
    with open("f", "wb") as file:
        file.writelines(random.Random(1).sample(entries, count))
    expected = b"".join(entries)
    piped = time_sort(f'cat f | "$PROGRAM" {options}', expected)
    named = time_sort(f'"$PROGRAM" {options} f', expected)
    print(f"{count} keys {options}: {named:.1f} s from the file, and {piped:.1f} s from a pipe")
    assert named <= 2 * piped + 1
