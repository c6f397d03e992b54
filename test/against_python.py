#!/usr/bin/env python3
"""Makes random calculations, and compares what Python gets by running each with what its sheet says.

The printed formulas have to give Python's results, for other inputs as well as the example's, and each
line of the worked example has to follow from its formula.
Python runs on exact fractions here. To try more: against_python.py FIRST_SEED COUNT
"""
import itertools
import json
import re
import sys
from fractions import Fraction

sys.dont_write_bytecode = True
from command import review
from exact_python import TooLarge, exact_inputs, run_in_python
from programs import MemberWriter, Writer
from seeds import check_seeds
from sheet_reader import Sheet

OTHER_INPUTS = 6
REFUSALS = {
    AssertionError: "the code stops here",
    ZeroDivisionError: "divides by zero",
    KeyError: "the key isn't in the table",
    IndexError: r"a position is outside its list|the example needs .* item \d",
}


def check(writer, source, given):
    """Returns whether there was a sheet to check."""
    try:
        outcome = run_in_python(source, given)
    except TooLarge:
        return False

    for width, places in [(10_000, 40), (writer.pick(40, 60, 80, 80, 120), writer.pick(0, 2, 4, 4))]:
        done = review(source, given, "--function", "f", "--width", width, "--places", places)
        if outcome.error or done.returncode != 0:
            check_refusal(done, outcome, writer.errors)
            return False
        sheet = Sheet(done.stdout, exact_inputs(given))
        assert list(sheet.results()) == outcome.results, "the formulas don't give Python's results"
        assert any(sheet.stops_that_hold()) == sheet.ends_early, "the sheet rules out its own example"
        assert outcome.is_unusual or not sheet.ends_early, "Python leaves no item that would have stopped it"
        check_worked_example(sheet, outcome.results, places)

    check_values_without_effect(sheet, source, given, outcome)
    for _ in range(OTHER_INPUTS):
        check_other_inputs(sheet, source, json.dumps(writer.inputs(least=writer.pick(0, 1))))
    return True


def check_values_without_effect(sheet, source, given, outcome):
    """An adviser won't ask about a value if the sheet says that it doesn't affect the result."""
    try:
        other = run_in_python(source, given, sheet.without_effect)
    except TooLarge:
        return
    assert other.error or other.results == outcome.results, f"one of {sheet.without_effect} affects the result"


def check_other_inputs(sheet, source, given):
    """The advisers approve the formulas for all inputs, apart from those that the sheet says it leaves out."""
    try:
        outcome = run_in_python(source, given)
    except TooLarge:
        return

    sheet = sheet.for_inputs(exact_inputs(given))
    stops = list(sheet.stops_that_hold())
    if any(stop.startswith("This sheet doesn't apply") for stop in stops):
        assert outcome.is_unusual or outcome.error, f"the sheet needlessly leaves out {given}"
    elif outcome.error is None:
        assert not stops, f"the sheet wrongly says that there is no result for {given}"
        assert list(sheet.results()) == outcome.results, f"the formulas don't give Python's results for {given}"
    elif isinstance(outcome.error, (AssertionError, KeyError)):
        assert set(stops) - {"undefined"}, f"the sheet doesn't say that there is no result for {given}"


def check_refusal(done, outcome, errors):
    """An example may have several faults, and the command needn't name the one that Python gets to first."""
    assert done.returncode == 1, f"Python has {outcome.error!r}. {done.stderr}"
    if re.search("no formula covers this|a position that isn't there", done.stderr):
        assert outcome.is_unusual or outcome.error, done.stderr
    else:
        is_known = any(re.search(REFUSALS[error], done.stderr) for error in errors)
        assert type(outcome.error) in errors and is_known, f"Python has {outcome}. {done.stderr}"


def is_display_of(digits, number, places):
    """Whether a figure that is marked ≈ is the number, rounded to at least this many places."""
    shown, decimals = Fraction(digits.replace(",", "")), len(digits.partition(".")[2])
    return shown != number and abs(shown - number) <= Fraction(1, 2 * 10**decimals) and decimals >= places


def is_figure_for(sheet, figure, value, places):
    if "≈" not in figure:
        return sheet.evaluate(figure, {}) == value
    return ("−" in figure) == (value < 0) and is_display_of(figure.strip("≈−"), abs(value), places)


def exact_readings(text, sources, places):
    """Yields the text with each rounded figure put back to one of the formula's values that it can stand for."""
    parts = re.split(r"≈([\d,.]*\d)", text)
    sizes = {abs(source) for source in sources if not isinstance(source, str)}
    choices = [[f"({size})" for size in sizes if is_display_of(digits, size, places)] for digits in parts[1::2]]
    for parts[1::2] in itertools.product(*choices):
        yield "".join(parts)


def check_worked_example(sheet, results, places):
    for value, figure in [*sheet.input_cells(), *zip(results, sheet.printed_results(), strict=True)]:
        assert is_figure_for(sheet, figure, value, places), f"a table has {figure} for {value}"

    for line in sheet.worked_lines():
        def comes_to(text, value):
            return any(sheet.evaluate(each, {}) == value for each in exact_readings(text, line.sources, places))

        assert is_figure_for(sheet, line.figure, line.value, places), f"wrong figure: {line}"
        assert not line.working or comes_to(line.working, line.value), f"wrong working: {line}"
        for reason in line.reasons:
            # A search starts by naming the position that settled it, as in "because i = 2 and 7 > 5".
            facts = re.sub(r"^([i-sv-w]|index\S*) = \d+", "yes", reason)
            assert comes_to(facts, True), f"wrong reason: {line}"


if __name__ == "__main__":
    check_seeds(check, [Writer, MemberWriter], 200)
