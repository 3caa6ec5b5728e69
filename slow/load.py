#!/usr/bin/env python3
"""Prints a shuffled export to time the program on: slow/load.py [LOCALES] > export.txt

With the default of 40 locales it has 1.9 GB and 24 million lines, and takes about a minute to make.
"""
import random
import sys

WORDS = """the of and to a in is you that it open save quest dragon sword größe straße café naïve
    привет мир спасибо こんにちは 世界 設定 garçon español niño öffnen beenden fenêtre lighthouse keeper
    window button cancel continue player inventory""".split()
NAMES = """title label hint button tooltip error warning name description confirm cancel header
    footer status message placeholder action option""".split()

rng = random.Random(1)
texts = [" ".join(rng.choices(WORDS, k=rng.randint(2, 16))) for _ in range(50_000)]


def shuffled(items):
    return rng.sample(items, len(items))


def entry(indent, key):
    comment = f"{indent}# {rng.choice(texts)[:30]}\n" if rng.random() < 1 / 5 else ""
    further = f"{indent}  | {rng.choice(texts)}\n" if rng.random() < 1 / 20 else ""
    return f"{comment}{indent}{key} = {rng.choice(texts)}\n{further}"


def section(indent, key, children, brackets="{}"):
    listed = shuffled(children) if brackets == "{}" else children
    return f"{indent}{key} {brackets[0]}\n{''.join(listed)}{indent}{brackets[1]}\n"


def screen(number):
    keys = [f"{rng.choice(NAMES)}_{rng.choice(NAMES)}{n}" for n in range(rng.randint(5, 60))]
    if rng.random() < 1 / 500:
        keys.append(keys[0])
    return section("    ", f"screen_{number:02}", [entry("      ", key) for key in keys])


def scene(number):
    keys = [f"line_{n:03}_{rng.choice(NAMES)}" for n in range(rng.randint(10, 90))]
    return section("    ", f"scene_{number:04}", [entry("      ", key) for key in keys], "[]")


def items():
    keys = [
        f"item.{kind}.{number:06}.{field}"
        for kind in ["quest", "weapon", "armor", "potion", "key"]
        for number in range(10_000)
        for field in ["name", "description", "tooltip", "lore"]
    ]
    return section("  ", "items", [entry("    ", key) for key in keys + rng.sample(keys, 5)])


def locale(number):
    modules = [section("  ", f"module_{m:03}", [screen(n) for n in range(50)]) for m in range(120)]
    scenes = section("  ", "scenes", [scene(n) for n in range(1500)])
    return section("", f"locale_{number:02}", modules + [scenes, items()])


sys.stdout.buffer.write(b"! export\n")
for number in shuffled(range(int(sys.argv[1]) if len(sys.argv) > 1 else 40)):
    sys.stdout.buffer.write(locale(number).encode())
