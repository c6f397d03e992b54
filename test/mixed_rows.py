#!/usr/bin/env python3
"""Picks a part of a row or a record whose parts differ in kind, in each way, and uses it in each way.

A part that is named has to get formulas that agree with Python on other inputs too, and the same ones whether
or not the example reaches it. Any other way of picking has to be refused with its line.
"""
import itertools
import json
import sys
from concurrent.futures import ProcessPoolExecutor

sys.dont_write_bytecode = True
from command import review
from exact_python import exact_inputs
from sheet_reader import Sheet

CODE = """\
PART = {key!r}
SAME = PART
FIRST, SECOND, THIRD = range(3)
NEXT = FIRST + 1
KEYS = {{"wanted": {key!r}}}
def part_of(row, at): return row[at]
def f(rows, on, k):
    t = 0
    for row in rows:
        if on:
            x = {pick}
            {use}
    return t
"""
HELPER_LINE, PICK_LINE = 6, 11

# Two values of each kind. Python takes the first as false.
KINDS = {"number": [0, 300], "text": ["", "Ali"], "truth": [False, True]}
TESTS = ["t += 1 if x else 0", "t += any([x if k else x])"]
USES = {"number": ["t += x", *TESTS], "text": ["t += x == 'Ali'", *TESTS], "truth": ["t += x * 5", *TESTS]}

NAMED = ["row[{key!r}]", "row[PART]", "row[SAME]", "row[KEYS['wanted']]", "part_of(row, PART)", "row.copy()[PART]"]
OTHERS = ["row[k]", "row[PART if on else k]", "part_of(row, k)"]
IN_A_LIST = ["row[NEXT]", "row[SECOND]", "row[-1]", "(row if k else rows[0])[PART]"]
OTHERS_IN_A_LIST = ["row[NEXT * 1]", "row[len(row) - 1]", "any(row[1:])", "row[1:][0]", "any(row)", "[y for y in row][1]"]
IN_A_RECORD = ["row.get(PART, row[PART])"]
OTHERS_IN_A_RECORD = ["row.get(k, 0)", "any(row.values())", "any(y for _, y in row.items())", "any(row[y] for y in row)"]


def layouts(other, wanted):
    """Yields the key of the wanted part, the rows, the picks that name it, and those that don't."""
    pairs = list(itertools.product(KINDS[other], KINDS[wanted]))
    yield 1, [[a, b] for a, b in pairs], NAMED + IN_A_LIST, OTHERS + OTHERS_IN_A_LIST
    yield "b", [{"a": a, "b": b} for a, b in pairs], NAMED + IN_A_RECORD, OTHERS + OTHERS_IN_A_RECORD
    yield 1, [[a] * size + [b] for size, (a, b) in zip([1, 2, 1, 3], pairs)], ["row[-1]"], ["row[k]"]
    yield 1, [[a, b, *[None] * size] for size, (a, b) in enumerate(pairs)], ["row[1]"], ["row[k]"]
    yield 1, [[[a], [b]] for a, b in pairs], ["row[1][0]", "any(row[PART])"], ["bool(row[k][0])", "any(row[k])"]
    yield 1, [[{"v": a}, {"v": b}] for a, b in pairs], ["row[PART]['v']"], []
    # The example doesn't say what kind these are.
    yield 1, [[a, None] for a, _ in pairs], [], ["row[1]"]
    yield "b", [{"a": a, "b": None} for a, _ in pairs], [], ["row[PART]"]


def cases():
    for number, (other, wanted) in enumerate(itertools.permutations(KINDS, 2)):
        for key, rows, named, others in layouts(other, wanted):
            for at, pick in enumerate(named + others):
                use = USES[wanted][(number + at) % 3] if not pick.startswith(("any", "bool")) else TESTS[0]
                yield CODE.format(key=key, pick=pick.format(key=key), use=use), key, rows, pick in named, "None" in str(rows)


def needed(code):
    return {"FIRST"} if "row[NEXT]" in code else {"SECOND"} if "row[SECOND]" in code else set()


def check(case):
    code, key, rows, is_named, has_nulls = case
    unreached, reached = (review(code, {"rows": rows, "on": on, "k": key}, "--function", "f") for on in (False, True))
    if not is_named:
        # A part that has no value is refused where it's used.
        lines = [HELPER_LINE] if "part_of(row, k)" in code else [PICK_LINE, PICK_LINE + has_nulls]
        for done in unreached, reached:
            assert done.returncode == 1 and any(f".py:{line}: " in done.stderr for line in lines), f"{rows}\n{code}{done.stderr}"
        return

    assert unreached.returncode == reached.returncode == 0, f"{rows}\n{code}{unreached.stderr}{reached.stderr}"
    assert len({done.stdout.partition("Worked example")[0] for done in (unreached, reached)}) == 1, f"{rows}\n{code}"
    names = {}
    exec(code, names)
    for some in [rows, *([row] for row in rows)]:
        inputs = {"rows": some, "on": True, "k": key}
        sheet = Sheet(unreached.stdout, exact_inputs(json.dumps(inputs)))
        assert list(sheet.results()) == [names["f"](**inputs)], f"the formulas are wrong for {some}\n{code}"
        assert set(sheet.without_effect) <= {"k", "FIRST", "SECOND", "THIRD"} - needed(code), f"{sheet.without_effect}\n{code}"


if __name__ == "__main__":
    with ProcessPoolExecutor() as pool:
        list(pool.map(check, cases()))
