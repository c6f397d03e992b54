#!/usr/bin/env python3
"""Filters a list up to thirty times, each time in a random way and only if a switch says so.

No formula may state a switch or a test twice, the sheet has to be quick, and it has to agree with Python.
"""
import random
import re
import sys
from collections import Counter
from textwrap import indent

sys.dont_write_bytecode = True
from command import review
from sheet_reader import Sheet

CPU_SECONDS = 5

# {s} and {t} are switches, and {p} and {q} are tests.
FILTERS = [
    "if {s}: kept = [m for m in kept if {p}]",
    "if not {s}: pass\nelse: kept = [m for m in kept if {p} if {q}]",
    "kept = kept if {s} else [m for m in kept if {p} or {q}]",
    "if {s} and {t}: kept = list(m for m in kept if {p})",
    "if {s}:\n    kept = [m for m in kept if {p}]\n    if {t}: kept = [m for m in kept if {q}]",
    "if {s}: kept = [m for m in kept if {p}]\nelse: kept = [m for m in kept if {q}]",
    "if {s}: kept = [m for m in kept if {p}]\nelif {t}: kept = [m for m in kept if {q}]",
    "if {s}:\n    some = []\n    for m in kept:\n        if {p}: some.append(m)\n    kept = some",
    "some = []\nfor m in kept:\n    if {s}: some.append(m)\n    elif {p}: some.append(m)\nkept = some",
    "kept = narrowed(kept, {s}, {t}, {limit})",
    "kept = [m for m in kept if {p}]",
    "if {s} and {t}: kept = []\nelif {u}: kept = [m for m in kept if {p}]",
    "if {s}: kept = [m for m in kept if {p}]\nelif {t} and {u}: kept = []",
]
USES = [
    "return len(kept), sum(m['paid'] for m in kept)", "return [m['paid'] * 2 for m in kept]",
    "total = 0\nfor m in kept: total = total * 2 + m['paid']\nreturn [total]",
]
HELPER = """\
def narrowed(members, is_skipped, is_strict, limit):
    if is_skipped: return members
    if not is_strict: return members
    return [m for m in members if m['paid'] != limit]
"""


def program(draw, ways, count):
    steps = [
        draw.choice(ways).format(
            s=f"on['s{n}']", t=f"on['t{n}']", u=f"on['u{n}']", p=f"m['p{n}'] > 0", q=f"1 / m['q{n}'] > 0", limit=n
        )
        for n in range(count)
    ]
    return HELPER + "def f(kept, on):\n" + indent("\n".join([*steps, draw.choice(USES)]), "    ")


def inputs(draw, count):
    tests = lambda: {f"{p}{n}": -1 if draw.random() < 0.3 / count else 1 for p in "pq" for n in range(count)}
    switches = {f"{s}{n}": draw.random() < (0.5 if s == "s" else 1 / count) for s in "stu" for n in range(count)}
    return {"kept": [{"paid": draw.randrange(9), **tests()} for _ in range(4)], "on": switches}


def check(draw, ways, count):
    code, example = program(draw, ways, count), inputs(draw, count)
    done = review(code, example, "--function", "f", "--width", 10_000, cpu_seconds=CPU_SECONDS)
    assert done.returncode == 0, f"no sheet in {CPU_SECONDS} s: {done.stderr}\n{code}"

    sheet = Sheet(done.stdout, example)
    for formula in [*map(str, sheet.formulas.values()), sheet.outputs]:
        repeated = [name for name, times in Counter(re.findall(r"\b[stupq]\d+\b", formula)).items() if times > 1]
        assert not repeated, f"a formula states {repeated[0]} more than once:\n{code}"

    names = {}
    exec(code, names)
    for given in [example, *(inputs(draw, count) for _ in range(10))]:
        assert list(sheet.for_inputs(given).results()) == list(names["f"](**given)), f"{given}\n{code}"


draw = random.Random(0)
for count in (3, 30):
    for ways in [[way] for way in FILTERS] + [FILTERS] * 10:
        check(draw, ways, count)
