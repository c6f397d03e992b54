#!/usr/bin/env python3
"""Names a value in each way and in each place, and checks the glossary's two lists of values.

Python has to get the same results when a value that is said to have no effect is changed. One that
really has none has to be listed, and an item of a written table is in neither list.
"""
import itertools
import json
import sys
from concurrent.futures import ProcessPoolExecutor
from textwrap import indent

sys.dont_write_bytecode = True
from command import review
from exact_python import exact_inputs, run_in_python
from sheet_reader import Sheet

CODE = """\
from decimal import Decimal
BANDS = [(6, 3), (2, 5)]
ROWS = [{{"least": 6, "rate": 3}}, {{"least": 2, "rate": 5}}]
RATES = {{6: 3, 2: 5}}
PLANS = {{"gold": (6, 3), "basic": (2, 5)}}
SEN = Decimal("0.01")
FEE = 4
def same(table):
    return table
def g(a, b, xs):
    t = 1
    spare = b * FEE
{body}
    return t + a + b + sum(xs)
def f(a, b, xs, fee=FEE + 1):
    return g(a, b, xs) + g(b, a, xs) + fee
"""
INPUTS = [json.dumps({"a": a, "b": b, "xs": [3, -8, 4]}) for a, b in [(6, 2), (2, 0), (0, 6), (7, 3)]]

# A loop's target and its table, and how it reads an item's two figures.
TABLES = [
    ("low, rate", "BANDS", "low", "rate"), ("low, rate", "[(6, 3), (2, 5)]", "low", "rate"),
    ("low, rate", "((b, 3), (2, a))", "low", "rate"), ("low, rate", "RATES.items()", "low", "rate"),
    ("low, rate", "sorted(BANDS, reverse=True)", "low", "rate"), ("_, (low, rate)", "PLANS.items()", "low", "rate"),
    ("band", "BANDS", "band[0]", "band[1]"), ("band", "ROWS", "band['least']", "band['rate']"),
    ("band", "[[6, 3], [2, 5, 0]]", "band[0]", "len(band)"), ("low", "[6, 2]", "low", "low"),
]
BODIES = [
    "if a >= {0}:\n    t = {1}\n    break", "t += {1}\nif a >= {0}: break", "if a >= {0}: break",
    "if a < {0}: continue\nt *= {1}\nif t > 4: break",
]
PLACES = [
    lambda code: code,
    lambda code: f"if b > 1:\n{indent(code, '    ')}\nelse:\n{indent(code, '    ')}",
    lambda code: f"if b > 1:\n{indent(code, '    ')}\nelse:\n{indent(code.replace('6', '7'), '    ')}",
    lambda code: f"for x in xs:\n{indent(code, '    ')}\n    a += x",
    lambda code: f"{code}\nfor x in xs:\n    if x < 0: continue\n{indent(code, '    ')}",
    lambda code: f"for turn in [1, 2]:\n{indent(code, '    ')}\n    if t > turn: break",
]

# Other values that have no formula of their own where they are named.
OTHERS = [
    "top = max(xs, key=lambda y: abs(y - 5))\nt += top", "top = min(a, b, key=lambda y: abs(y - 5))\nif top > 1: t = 4",
    "for low in [1, 6]: t += 1\nt *= low", "ys = xs\nt += len(ys)",
]

# Values that can count without their figures, the ways to put one in a dictionary, and to get it out again.
ENTRIES = [
    ("[y * 2 for y in xs if y > 0]", "len({})"), ("[1, 2]", "sum(1 for _ in {})"), ("{5: a + 1}", "(5 in {})"),
    ("SEN", "Decimal(a / 7).quantize({})"), ("Decimal('0.1')", "Decimal(a / 7).quantize({})"),
]
HOLDERS = [
    "d = {{'own': {0}}}", "d = {{}}\nd['own'] = {0}", "first = {{'own': {0}}}\nd = same(first)",
    "outer = {{'inner': {{'own': {0}}}}}\nd = dict(outer['inner'])", "d = {{'own': {0}}}\nif b > 9: d = {{'other': {0}}}",
]
READERS = ["d['own']", "d.get('own', d['own'])", "d['own' if b < 9 else 'other']", "list(d.values())[0]", "list(d.items())[0][1]"]


def lists_for(body):
    """Checks that what the sheet says is true, and returns all of the names that it lists."""
    source = CODE.format(body=indent(body, "    "))
    done = review(source, INPUTS[0], "--function", "f")
    assert done.returncode == 0, f"{done.stderr}{body}"
    sheet = Sheet(done.stdout, exact_inputs(INPUTS[0]))
    assert "spare" in sheet.without_effect, f"spare isn't listed:\n{body}"
    for given in INPUTS:
        results = run_in_python(source, given).results
        for name in sheet.without_effect:
            assert run_in_python(source, given, [name]).results == results, f"{name} affects the result:\n{body}"
    return sheet.written_in + sheet.without_effect


def check_unlisted(body):
    listed = lists_for(body)
    assert not any(name.startswith(("low", "rate", "band", "turn", "_")) for name in listed), f"{listed}:\n{body}"


if __name__ == "__main__":
    loops, others = [], list(OTHERS)
    for (target, source, low, rate), body in itertools.product(TABLES, BODIES):
        loops.append(f"for {target} in {source}:\n{indent(body.format(low, rate), '    ')}")
        others += [f"{loops[-1]}\nt += {rate}", f"{loops[-1]}\nidle = {low}"]
    loops, others = ([place(code) for code in pieces for place in PLACES] for pieces in (loops, others))
    for (value, use), holder, reader in itertools.product(ENTRIES, HOLDERS, READERS):
        if "quantize" in use and "if " in holder:
            continue  # A unit that depends on a test is refused.
        others.append(f"{holder.format(value)}\nt += {use.format(reader)}")
    with ProcessPoolExecutor() as pool:
        list(pool.map(check_unlisted, loops))
        list(pool.map(lists_for, others))
