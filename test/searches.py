#!/usr/bin/env python3
"""Searches each short list in each way, with items that may stop the code, and sees what Python does.

There has to be a sheet just when Python gets an answer, and it has to give that answer.
"""
import itertools
import sys
from concurrent.futures import ThreadPoolExecutor

sys.dont_write_bytecode = True
from command import review
from sheet_reader import Sheet

# Each of these is true for 1, false for 2, and raises an error for 0.
TESTS = ["2 / x > 1", "share(x) > 1", "checked(x) < 2", "RATES[x] > 5", "ys[2 - x] > 5"]
SEARCHES = [
    "any({} for x in xs)", "all({} for x in xs)", "any([{} for x in xs])", "any(list({} for x in xs))",
    "any(True for x in xs if {})", "any(t for t in ({} for x in xs))", "any(t for t in [{} for x in xs])",
    "any([t for t in ({} for x in xs)])", "any(t for _, t in enumerate({} for x in xs))",
    "any(t for t, _ in zip(({} for x in xs), range(9)))", "any({} for row in rows for x in row)",
    "any([{} for row in rows for x in row])", "any(sum({} for x in row) > 0 for row in rows)",
    "[all({} for x in row) for row in rows]", "True in ({} for x in xs)", "True in [{} for x in xs]",
    "any({0} for x in xs), sum({0} for x in xs)", "any({0} for x in xs), all({0} for x in xs)",
    "any(({} for x in xs) if ys else (x > 9 for x in xs))",
    "any({} for x in sorted(xs))", "all({} for x in sorted(xs, reverse=True))",
    "True in ({} for x in sorted(xs, key=lambda x: -(x % 2)))", "any(True for x in sorted(xs, reverse=True) if {})",
    "any({} for row in sorted(rows, key=len) for x in sorted(row, reverse=True))",
]
LISTS = [[1, 2, 2], [1, 0, 2], [2, 0, 1], [2, 1, 0], [0, 1, 2]]

CODE = """\
RATES = {{1: 9, 2: 3}}
def share(x):
    part = 2 / x
    return part
def checked(x):
    assert x > 0
    return x
def f(xs, rows, ys):
    return {}
"""


def check(search, test, xs):
    code, inputs = CODE.format(search.format(test)), {"xs": xs, "rows": [xs[:2], xs[2:]], "ys": [3, 9]}
    done = review(code, inputs, "--function", "f")
    case = f"{search.format(test)} on {xs}"

    names = {}
    exec(code, names)
    try:
        answer = names["f"](**inputs)
    except (ZeroDivisionError, AssertionError, LookupError):
        assert done.returncode == 1, f"Python stops, but the example isn't refused: {case}"
        return

    assert done.returncode == 0, f"Python has an answer for {case}\n{done.stderr}"
    sheet = Sheet(done.stdout, inputs)
    assert list(sheet.results()) == list(answer if isinstance(answer, (list, tuple)) else [answer]), case
    assert sheet.ends_early == any(sheet.stops_that_hold()), f"the sheet seems to rule out its own example: {case}"


with ThreadPoolExecutor(4) as pool:
    list(pool.map(lambda case: check(*case), itertools.product(SEARCHES, TESTS, LISTS)))
