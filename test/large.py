#!/usr/bin/env python3
"""Sorts files of several awkward shapes with the built program, each far larger than its budget.

Checks the output, the number of duplicates, the peak memory, and that no temporary file is left.
Large files that have to be refused are held to the same budgets.
"""
import random
from concurrent.futures import ThreadPoolExecutor

from measured import run_within

rng = random.Random(1)


def shuffled(items):
    return "".join(rng.sample(items, len(items)))


# Each shape returns an input, its sorted form and how many duplicates it has.
def flat():
    entries = [f"# about {n}\nmenu.file.recent.{n:07} = text {n}\n" for n in range(1_000_000)]
    return shuffled(entries), "".join(entries), 0


def nested():
    def section(name, depth):
        if depth == 0:
            return (f"{name} = {'text ' * rng.randrange(12)}\n",) * 2
        children = [section(f"key{n:02}", depth - 1) for n in range(30)]
        order = rng.sample(children, len(children))
        opener, closer = rng.choice(["{}", "{}", "[]"])
        final = order if opener == "[" else children
        return tuple(
            f"{name} {opener}\n{''.join(child[side] for child in listed)}{closer}\n"
            for side, listed in enumerate([order, final])
        )

    return *section("all", 4), 0


def deep(levels=500_000):
    return "z=\nm {\n" * levels + "}\na=\n" * levels, "a=\nm {\n" * levels + "}\nz=\n" * levels, 0


def long_lines():
    a = "# c\n" * 5_000_000 + "a = 1\n"
    b = "b = " + "x" * 30_000_000 + "\n" + "| more\n" * 3_000_000
    return b + a, a + b, 0


def long_keys():
    entries = [f"{'k' * 50_000}{n:04}=\n" for n in range(1000)]
    return shuffled(entries), "".join(entries), 0


def dialogue():
    text = "scene [\n" + shuffled([f"line{n % 900_000} = Hello\n" for n in range(1_000_000)]) + "]\n"
    return text, text, 100_000


def in_sections(parts):
    wrap = lambda side: "".join(f"s{n} {{\n{part[side]}}}\n" for n, part in enumerate(parts))
    return wrap(0), wrap(1), sum(part[2] for part in parts)


def every_share_at_once():
    return in_sections([nested(), long_keys(), flat(), deep()])


def long_lines_after_the_rest():
    """The last pass fills its buffers once reading and merging have filled theirs."""
    return in_sections([dialogue(), deep(30_000), flat(), long_lines()])


# These three are for --natural.
def steps():
    """Each number has two spellings, which aren't duplicates."""
    entries = [f"step{zeros}{n} = text\n" for n in range(1, 500_000) for zeros in ["00", ""]]
    return shuffled(entries + entries[:1]), "".join(entries[:1] + entries), 1


def long_numbers():
    entries = [f"n{'7' * 50_000}{n}=\n" for n in range(300)]
    return shuffled(entries), "".join(entries), 0


def numbered(levels=30_000):
    deep = "m10=\nm9 {\n" * levels + "}\nm8=\n" * levels, "m8=\nm9 {\n" * levels + "}\nm10=\n" * levels, 0
    return in_sections([steps(), long_numbers(), deep, nested(), dialogue()])


def sort(name, budget_mib, given, is_piped, options):
    """The file is there even if its text is piped, for `-o` to name."""
    path = f"{name}/in"
    arguments = [*options] if is_piped else [*options, path]
    return run_within(name, budget_mib, arguments, {path: given}, given if is_piped else None)


def check(name, budget_mib, given, is_piped, expected, duplicates, options):
    run = sort(name, budget_mib, given, is_piped, options)
    assert run.returncode == 0, (name, run.stderr[-500:])
    assert run.stdout == expected, f"{name}: wrong output"
    assert run.stderr.count(b"\n") == duplicates, f"{name}: wrong duplicates"


def check_refused(name, given, message):
    for budget_mib, is_piped in [(4, False), (12, False), (12, True)]:
        folder = f"{name}-{budget_mib}-{is_piped}"
        run = sort(folder, budget_mib, given, is_piped, ["-o", f"{folder}/in"])
        answer = (run.returncode, run.stdout, run.stderr.decode())
        assert answer == (1, b"", f"nestsort: {message}\n"), (folder, answer)


# 12M is the least budget that gets the larger buffers.
for shape, budget_mib, *options in [
    (dialogue, 16),
    (long_lines, 16),
    (every_share_at_once, 16),
    (long_lines_after_the_rest, 12),
    (steps, 4, "--natural"),
    (numbered, 16, "--natural"),
]:
    text, expected, duplicates = shape()
    text, expected = text.encode(), expected.encode()
    # A pipe is read by one sorter, and a file by a worker on each core.
    ways = [(text, True), (text, False), (expected, False), (expected, True)]
    with ThreadPoolExecutor() as pool:
        checks = [
            pool.submit(check, f"{shape.__name__}-{n}", budget_mib, *way, expected, duplicates, options)
            for n, way in enumerate(ways)
        ]
    for done in checks:
        done.result()

# Each is refused for something that's far into it.
ZERO = "a zero byte can't be in a line. If this is UTF-16, convert it to UTF-8"
CR = "lines have to end in LF or CR LF, not in CR alone"
entries = b"".join(b"key%07d = text\n" % n for n in range(1_000_000))
long = b"x" * 30_000_000
check_refused("zero_in_a_comment", entries + b"# \0\n" + entries, f"line 1000001: {ZERO}")
check_refused("zero_in_a_long_text", entries + b"a = " + long + b"\0", f"line 1000001: {ZERO}")
check_refused("zero_after_a_mistake", entries + b"= " + long + b"\0\n", f"line 1000001: {ZERO}")
check_refused("cr_alone", entries.replace(b"\n", b"\r"), f"line 1: {CR}")
check_refused("cr_after_a_mistake", b"= " + long + b"\ra = 1", f"line 1: {CR}")
