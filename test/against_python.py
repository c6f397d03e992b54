#!/usr/bin/env python3
"""Makes random calculations, and compares what Python gets by running each with what its sheet says.

The printed formulas have to give Python's results, and each line of the worked example has to follow
from its formula. Python runs on exact fractions here. To try more: against_python.py FIRST_SEED COUNT
"""
import json
import os
import re
import subprocess
import sys
from fractions import Fraction

sys.dont_write_bytecode = True
from exact_python import TooLarge, exact_inputs, run_in_python
from programs import MemberWriter, Writer
from sheet_reader import Sheet

PLACES = 40
REFUSALS = {
    ZeroDivisionError: "divides by zero",
    KeyError: "the key isn't in the table|looks up a key or a position that isn't there",
    IndexError: r"the example needs .* item \d",
}


def check(writer):
    """Returns whether there was a sheet to check."""
    source, given = writer.program(), json.dumps(writer.inputs())
    for name, text in [("code.py", source), ("example.json", given)]:
        with open(name, "w", encoding="utf-8") as file:
            file.write(text)
    try:
        outcome = run_in_python(source, given)
    except TooLarge:
        return False

    command = [os.environ["PROGRAM"], "code.py", "example.json", "--function", "f", "--places", str(PLACES)]
    for width in (10_000, writer.pick(40, 60, 80, 80, 120)):
        done = subprocess.run(command + ["--width", str(width)], capture_output=True, encoding="utf-8")
        if outcome.error or done.returncode != 0:
            check_refusal(done, outcome)
            return False
        sheet = Sheet(done.stdout, exact_inputs(given))
        assert list(sheet.results()) == outcome.results, "the formulas don't give Python's results"
        check_worked_example(sheet)
    return True


def check_refusal(done, outcome):
    assert done.returncode == 1, f"Python has {outcome.error!r}. {done.stderr}"
    if "no formula covers this" in done.stderr:
        assert outcome.is_unusual or outcome.error, done.stderr
    else:
        assert outcome.error and re.search(REFUSALS[type(outcome.error)], done.stderr), f"Python has {outcome}. {done.stderr}"


def check_worked_example(sheet):
    for value, sums, reasons in sheet.worked_lines():
        figure = sheet.evaluate(sums[-1], {})
        assert figure == value or abs(figure - value) <= Fraction(1, 2 * 10**PLACES), f"wrong figure: {sums}"
        if len(sums) > 1 and "≈" not in sums[0]:
            assert sheet.evaluate(sums[0], {}) == value, f"wrong working: {sums}"
        for reason in reasons:
            if "≈" not in reason and not any(f" {letter} = " in f" {reason}" for letter in "ijkmpqrsvw"):
                assert sheet.evaluate(reason, {}), f"wrong reason: {reason}"


first, count = map(int, sys.argv[1:] or [0, 200])
for kind in (Writer, MemberWriter):
    sheets = 0
    for seed in range(first, first + count):
        try:
            sheets += check(kind(seed))
        except Exception as error:
            raise SystemExit(f"{kind.__name__} {seed}: {error!r}\n{open('example.json').read()}\n{open('code.py').read()}")
    assert sheets > count / 2, f"only {sheets} of {count} calculations by {kind.__name__} had a sheet"
