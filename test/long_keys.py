#!/usr/bin/env python3
"""Checks that long keys don't take much longer from a named file than from a pipe."""
import random
import resource
import subprocess


def time_sort(command, expected):
    """Returns the processor time, which other scripts affect less than they do the clock."""
    before = resource.getrusage(resource.RUSAGE_CHILDREN)
    output = subprocess.run(command, shell=True, stdout=subprocess.PIPE, check=True).stdout
    after = resource.getrusage(resource.RUSAGE_CHILDREN)
    assert output == expected, f"{command}: wrong output"
    return after.ru_utime - before.ru_utime


def alike(start, count):
    return [b"%s%06d = x\n" % (start, n) for n in range(count)]


def long_numbers(count):
    rng, to_digit = random.Random(1), bytes(b"123456789"[byte % 9] for byte in range(256))
    return sorted(rng.randbytes(8000).translate(to_digit) + b" = x\n" for _ in range(count))


for entries, options in [
    (alike(b"7" * 5000, 40_000), ""),
    (alike(b"x" * 2500, 100_000), ""),
    (alike(b"7" * 5000, 12_000), "--natural"),
    (long_numbers(25_000), "--natural"),
]:
    count = len(entries)
    with open("f", "wb") as file:
        file.writelines(random.Random(1).sample(entries, count))
    expected = b"".join(entries)
    piped = time_sort(f'cat f | "$PROGRAM" {options}', expected)
    named = time_sort(f'"$PROGRAM" {options} f', expected)
    print(f"{count} keys {options}: {named:.1f} s from the file, and {piped:.1f} s from a pipe")
    assert named <= 2 * piped + 1
