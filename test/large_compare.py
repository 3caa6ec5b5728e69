#!/usr/bin/env python3
"""Compares exports of several awkward shapes with the built program, each far larger than its budget.

Checks the report, the number of duplicates, the peak memory, and that no temporary file is left.
"""
import random
from concurrent.futures import ThreadPoolExecutor

from measured import run_within

rng = random.Random(1)


def shuffled(items):
    return rng.sample(items, len(items))


# Each shape is one section, and returns its two versions, their report and how many duplicates they
# have. Their names are in key order.
def deep(levels=30_000):
    top, bottom = "deep {\n" + "z=\nm [\n" * levels, "]\na=\n" * levels + "}\n"
    report = "changed deep {" + " m [" * levels + " x\n-1\n+2\n"
    return top + "x=1\n" + bottom, top + "x=2\n" + bottom, report, 0


def dialogue(count=300_000):
    older = shuffled(range(count))
    newer = shuffled([n for n in range(count + 1000) if n % 100 or n >= count])
    text = lambda numbers: "dialogue [\n" + "".join(f"line{n} = Hello {n}\n" for n in numbers) + "]\n"
    report = ["reordered dialogue [\n"]
    report += [f"removed dialogue [ line{n}\n- Hello {n}\n" for n in older if n % 100 == 0]
    report += [f"added dialogue [ line{n}\n+ Hello {n}\n" for n in newer if n >= count]
    return text(older), text(newer), "".join(report), 0


def flat(count=300_000):
    text = lambda word: "".join(
        shuffled([f"# about {n}\nkey{n:07} = {word if n % 3 == 0 else 'same'}\n" for n in range(count)])
    )
    report = "".join(f"changed flat {{ key{n:07}\n- old\n+ new\n" for n in range(0, count, 3))
    return f"flat {{\n{text('old')}}}\n", f"flat {{\n{text('new')}}}\n", report, 0


def long_keys(size):
    keys = [f"{n:04}".rjust(size, "k") for n in range(20_000_000 // size)]
    text = lambda order: "long_keys [\n" + "".join(f"{key}=\n" for key in order) + "]\n"
    return text(keys), text(reversed(keys)), "reordered long_keys [\n", 0


def long_path(size):
    key, levels = "k" * size, 30_000_000 // size
    top, bottom = "long_path {\n" + f"{key}{{\n" * levels, "}\n" * (levels + 1)
    return top + bottom, top + "x=1\n" + bottom, "added long_path {" + f" {key} {{" * levels + " x\n+1\n", 0


def long_texts():
    long, lines = "x" * 30_000_000, 1_000_000
    text = lambda end: f"long_texts {{\na={long}\nb={long}\r\n" + "|more\n" * lines + f"|{end}\n}}\n"
    signed = lambda sign, end: f"{sign}{long}\n" + f"{sign}more\n" * lines + f"{sign}{end}\n"
    return text(1), text(2), "changed long_texts { b\n" + signed("-", 1) + signed("+", 2), 0


def repeats(count=100_000):
    older = "repeats [\n" + "a=\n" * count + "b=\n]\n"
    newer = "repeats [\nb=\n" + "a=\n" * (count + 1) + "]\n"
    return older, newer, "reordered repeats [\nadded repeats [ a\n+\n", 2 * count - 1


def steps(is_natural, count=100_000):
    text = lambda numbers: "steps {\n" + "".join(shuffled([f"step{n}=\n" for n in numbers])) + "}\n"
    added = sorted(range(0, count, 3), key=int if is_natural else str)
    report = "".join(f"added steps {{ step{n}\n+\n" for n in added)
    return text(n for n in range(count) if n % 3), text(range(count)), report, 0


def check(budget_mib, piped, *options):
    """`piped` is the export that comes through a pipe, if either does."""
    name = f"{budget_mib}-{piped}{''.join(options)}"
    longest_key = (budget_mib - 2) * 4096 - 2
    parts = shapes + [long_keys(longest_key), long_path(longest_key), steps("--natural" in options)]
    parts.sort(key=lambda part: part[0][:20])
    exports = {"old": "".join(part[0] for part in parts), "new": "".join(part[1] for part in parts[::-1])}
    files = {f"{name}/{side}": text.encode() for side, text in exports.items() if side != piped}
    arguments = [*options, "--compare", *("-" if side == piped else f"{name}/{side}" for side in exports)]
    run = run_within(name, budget_mib, arguments, files, exports.get(piped, "").encode())
    assert run.returncode == 3, (name, run.stderr[-500:])
    assert run.stdout == "".join(part[2] for part in parts).encode(), f"{name}: wrong report"
    assert run.stderr.count(b"\n") == sum(part[3] for part in parts), f"{name}: wrong duplicates"


shapes = [deep(), dialogue(), flat(), long_texts(), repeats()]

# 12M is the least budget that gets the larger buffers, and 22M is the least that gets workers.
# A pipe is read by one sorter, so it and a file fill different lists.
ways = [(4, None), (4, "old"), (12, "new"), (22, None), (22, "old"), (22, "new"), (64, "old")]
ways += [(4, "new", "--natural"), (22, None, "--natural")]
with ThreadPoolExecutor(4) as pool:
    for done in [pool.submit(check, *way) for way in ways]:
        done.result()
