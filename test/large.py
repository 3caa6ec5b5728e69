#!/usr/bin/env python3
"""Sorts files of several awkward shapes with the built program, each far larger than its budget.

Checks the output, the number of duplicates, the peak memory, and that no temporary file is left.
"""
import os
import random
import subprocess
from concurrent.futures import ThreadPoolExecutor

rng = random.Random(1)


def shuffled(items):
    return "".join(rng.sample(items, len(items)))


# Each shape returns an input, its sorted form and how many duplicates it has.
def flat():
    entries = [f"# about {n}\nmenu.file.recent.{n:07} = text {n}\n" for n in range(1_000_000)]
    return shuffled(entries), "".join(entries), 0


def nested():
    def section(name, depth):
        if depth == 0:
            return (f"{name} = {'text ' * rng.randrange(12)}\n",) * 2
        children = [section(f"key{n:02}", depth - 1) for n in range(30)]
        order = rng.sample(children, len(children))
        opener, closer = rng.choice(["{}", "{}", "[]"])
        final = order if opener == "[" else children
        return tuple(
            f"{name} {opener}\n{''.join(child[side] for child in listed)}{closer}\n"
            for side, listed in enumerate([order, final])
        )

    return *section("all", 4), 0


def deep(levels=500_000):
    return "z=\nm {\n" * levels + "}\na=\n" * levels, "a=\nm {\n" * levels + "}\nz=\n" * levels, 0


def long_lines():
    a = "# c\n" * 5_000_000 + "a = 1\n"
    b = "b = " + "x" * 30_000_000 + "\n" + "| more\n" * 3_000_000
    return b + a, a + b, 0


def long_keys():
    entries = [f"{'k' * 50_000}{n:04}=\n" for n in range(1000)]
    return shuffled(entries), "".join(entries), 0


def dialogue():
    text = "scene [\n" + shuffled([f"line{n % 900_000} = Hello\n" for n in range(1_000_000)]) + "]\n"
    return text, text, 100_000


def in_sections(parts):
    wrap = lambda side: "".join(f"s{n} {{\n{part[side]}}}\n" for n, part in enumerate(parts))
    return wrap(0), wrap(1), sum(part[2] for part in parts)


def every_share_at_once():
    return in_sections([nested(), long_keys(), flat(), deep()])


def long_lines_after_the_rest():
    """The last pass fills its buffers once reading and merging have filled theirs."""
    return in_sections([dialogue(), deep(30_000), flat(), long_lines()])


def check(name, budget_mib, given, is_piped, expected, duplicates):
    os.makedirs(f"{name}/temp")
    with open(f"{name}/in", "wb") as file:
        file.write(given)
    run = subprocess.run(
        ["/usr/bin/time", "-f", "%M", "-o", f"{name}/peak", os.environ["PROGRAM"], "-m", f"{budget_mib}M"]
        + ([] if is_piped else [f"{name}/in"]),
        input=given if is_piped else None,
        capture_output=True,
        env={**os.environ, "TMPDIR": os.path.abspath(f"{name}/temp")},
    )
    os.remove(f"{name}/in")
    assert run.returncode == 0, (name, run.stderr[-500:])
    assert run.stdout == expected, f"{name}: wrong output"
    assert run.stderr.count(b"\n") == duplicates, f"{name}: wrong report"
    peak_kib = int(open(f"{name}/peak").read())
    assert peak_kib <= budget_mib * 1024, f"{name}: took {peak_kib} KiB"
    assert os.listdir(f"{name}/temp") == []
    print(f"{name}: {len(given) >> 20} MiB in {peak_kib} KiB")


# 12M is the least budget that gets the larger buffers.
for shape, budget_mib in [
    (dialogue, 16),
    (long_lines, 16),
    (every_share_at_once, 16),
    (long_lines_after_the_rest, 12),
]:
    text, expected, duplicates = shape()
    text, expected = text.encode(), expected.encode()
    # A pipe is read by one sorter, and a file by a worker on each core.
    ways = [(text, True), (text, False), (expected, False), (expected, True)]
    with ThreadPoolExecutor() as pool:
        checks = [
            pool.submit(check, f"{shape.__name__}-{n}", budget_mib, *way, expected, duplicates)
            for n, way in enumerate(ways)
        ]
    for done in checks:
        done.result()
