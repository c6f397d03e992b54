#!/usr/bin/env python3
"""Makes random calculations, and compares what Python gets by running each with what its sheet says.

The printed formulas have to give Python's results, and each line of the worked example has to follow
from its formula. Python runs on exact fractions here. To try more: against_python.py FIRST_SEED COUNT
"""
import json
import os
import subprocess
import sys
from fractions import Fraction

sys.dont_write_bytecode = True
from exact_python import TooLarge, run_in_python
from programs import Writer
from sheet_reader import Sheet

PLACES = 40


def check(seed):
    """Returns whether there was a sheet to check."""
    writer = Writer(seed)
    source, given = writer.program(), json.dumps(writer.inputs())
    inputs = json.loads(given, parse_float=Fraction, parse_int=Fraction)
    try:
        expected = run_in_python(source, inputs)
    except ZeroDivisionError:
        expected = None
    except TooLarge:
        return False

    for name, text in [("code.py", source), ("example.json", given)]:
        with open(name, "w") as file:
            file.write(text)
    command = [os.environ["PROGRAM"], "code.py", "example.json", "--function", "f", "--places", str(PLACES)]
    for width in (10_000, writer.pick(40, 60, 80, 80, 120)):
        if not check_sheet(command + ["--width", str(width)], inputs, expected):
            return False
    return True


def check_sheet(command, inputs, expected):
    done = subprocess.run(command, capture_output=True, encoding="utf-8")
    if expected is None:
        assert done.returncode == 1 and "divides by zero" in done.stderr, f"Python divides by zero. {done.stderr}"
        return False

    assert done.returncode == 0, done.stderr
    sheet = Sheet(done.stdout, inputs)
    assert list(sheet.results()) == expected, "the formulas don't give Python's results"
    for value, sums, reasons in sheet.worked_lines():
        assert abs(sheet.evaluate(sums[-1], {}) - value) <= Fraction(1, 2 * 10**PLACES), f"wrong figure: {sums}"
        if len(sums) > 1 and "≈" not in sums[0]:
            assert sheet.evaluate(sums[0], {}) == value, f"wrong working: {sums}"
        for reason in reasons:
            if "≈" not in reason and not any(f" {letter} = " in f" {reason}" for letter in "ijkmpqrsvw"):
                assert sheet.evaluate(reason, {}), f"wrong reason: {reason}"
    return True


first, count = map(int, sys.argv[1:] or [0, 200])
sheets = 0
for seed in range(first, first + count):
    try:
        sheets += check(seed)
    except Exception as error:
        raise SystemExit(f"seed {seed}: {error!r}\n{open('example.json').read()}\n{open('code.py').read()}")
assert sheets > count / 2, f"only {sheets} of {count} calculations had a sheet"
