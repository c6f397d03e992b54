#!/usr/bin/env python3
"""Makes random calculations, and compares what Python gets by running each with what its sheet says.

The printed formulas have to give Python's results, for other inputs as well as the example's, and each
line of the worked example has to follow from its formula.
Python runs on exact fractions here. To try more: against_python.py FIRST_SEED COUNT
"""
import json
import os
import re
import subprocess
import sys
from concurrent.futures import ProcessPoolExecutor
from fractions import Fraction
from pathlib import Path

sys.dont_write_bytecode = True
from exact_python import TooLarge, exact_inputs, run_in_python
from programs import MemberWriter, Writer
from sheet_reader import Sheet

PLACES = 40
OTHER_INPUTS = 6
REFUSALS = {
    AssertionError: "the code stops here",
    ZeroDivisionError: "divides by zero",
    KeyError: "the key isn't in the table|looks up a key or a position that isn't there",
    IndexError: r"the example needs .* item \d",
}


def check_seed(kind, seed):
    """Returns whether there was a sheet to check."""
    writer = kind(seed)
    source, given = writer.program(), json.dumps(writer.inputs())
    files = [Path(f"{kind.__name__}{seed}.{ending}") for ending in ("py", "json")]
    for file, text in zip(files, (source, given)):
        file.write_text(text, encoding="utf-8")
    try:
        has_sheet = check(writer, source, given, files)
    except Exception as error:
        raise AssertionError(f"{kind.__name__} {seed}: {error!r}\n{given}\n{source}") from error
    for file in files:
        file.unlink()
    return has_sheet


def check(writer, source, given, files):
    try:
        outcome = run_in_python(source, given)
    except TooLarge:
        return False

    command = [os.environ["PROGRAM"], *files, "--function", "f", "--places", str(PLACES)]
    for width in (10_000, writer.pick(40, 60, 80, 80, 120)):
        done = subprocess.run(command + ["--width", str(width)], capture_output=True, encoding="utf-8")
        if outcome.error or done.returncode != 0:
            check_refusal(done, outcome)
            return False
        sheet = Sheet(done.stdout, exact_inputs(given))
        assert list(sheet.results()) == outcome.results, "the formulas don't give Python's results"
        assert not list(sheet.stops_that_hold()), "the sheet rules out its own example"
        check_worked_example(sheet)

    for _ in range(OTHER_INPUTS):
        check_other_inputs(sheet, source, json.dumps(writer.inputs(least=writer.pick(0, 1))))
    return True


def check_other_inputs(sheet, source, given):
    """The advisers approve the formulas for all inputs, apart from those that the sheet says it leaves out."""
    try:
        outcome = run_in_python(source, given)
    except TooLarge:
        return

    sheet = sheet.for_inputs(exact_inputs(given))
    stops = list(sheet.stops_that_hold())
    if any(stop.startswith("This sheet doesn't apply") for stop in stops):
        assert outcome.is_unusual or outcome.error, f"the sheet needlessly leaves out {given}"
    elif outcome.error is None:
        assert not stops, f"the sheet wrongly says that there is no result for {given}"
        assert list(sheet.results()) == outcome.results, f"the formulas don't give Python's results for {given}"
    elif isinstance(outcome.error, (AssertionError, KeyError)):
        assert set(stops) - {"undefined"}, f"the sheet doesn't say that there is no result for {given}"


def check_refusal(done, outcome):
    assert done.returncode == 1, f"Python has {outcome.error!r}. {done.stderr}"
    if "no formula covers this" in done.stderr:
        assert outcome.is_unusual or outcome.error, done.stderr
    else:
        assert outcome.error and re.search(REFUSALS[type(outcome.error)], done.stderr), f"Python has {outcome}. {done.stderr}"


def check_worked_example(sheet):
    for value, sums, reasons in sheet.worked_lines():
        figure = sheet.evaluate(sums[-1], {})
        assert figure == value or abs(figure - value) <= Fraction(1, 2 * 10**PLACES), f"wrong figure: {sums}"
        if len(sums) > 1 and "≈" not in sums[0]:
            assert sheet.evaluate(sums[0], {}) == value, f"wrong working: {sums}"
        for reason in reasons:
            if "≈" not in reason and not any(f" {letter} = " in f" {reason}" for letter in "ijkmpqrsvw"):
                assert sheet.evaluate(reason, {}), f"wrong reason: {reason}"


if __name__ == "__main__":
    first, count = map(int, sys.argv[1:] or [0, 200])
    with ProcessPoolExecutor() as pool:
        for kind in (Writer, MemberWriter):
            sheets = sum(pool.map(check_seed, [kind] * count, range(first, first + count)))
            assert sheets > count / 2, f"only {sheets} of {count} calculations by {kind.__name__} had a sheet"
