#!/usr/bin/env python3
"""Sets the precision of Decimals in each way and in each place, and sees in Python how many digits are left.

A file has to be refused at that line if Python keeps fewer than 28, or if the number isn't written out.
"""
import decimal
import itertools
import sys

sys.dont_write_bytecode = True
from command import review

USUAL = ["getcontext().prec = {}", "decimal.getcontext().prec = {}", "current().prec = {}"]
UNUSUAL = [
    "context = getcontext(); context.prec = {}", "getcontext().prec: int = {}", "_ = getcontext().prec = {}",
    "getcontext().prec, _ = {}, 0", "setattr(getcontext(), 'prec', {})", "setcontext(Context(prec={}))",
    "setcontext(decimal.Context({}))", "setcontext(Settings(prec={}))", "localcontext(prec={}).__enter__()",
    "DefaultContext.prec = {}; setcontext(Context())",
]
NUMBERS = ["4", "27", "28", "50", "DIGITS", "2 * 14"]
WITHOUT_A_NUMBER = [
    "getcontext().prec -= 1", "setcontext(BasicContext)", "setcontext(decimal.ExtendedContext.copy())",
    "setcontext(Context(**{'prec': 4}))", "for getcontext().prec in [4]: pass",
    "getcontext().traps[Inexact] = False", "setcontext(Context(traps=[]))", "print(dict(prec=4))",
]

# Each @ is a place for the statement.
CODE = """\
import decimal
from decimal import *
from decimal import Context as Settings, getcontext as current
DIGITS = 28
@
class Member:
    @
    def __init__(self, prec):
        self.prec = prec
        @
def third(x):
    @
    return Decimal(x) / 3
def f(x):
    if x > 0:
        @
    return third(x)
def main():
    @
if __name__ == "__main__":
    @
    main()
    Member(2)
"""
PLACES = [at for at, line in enumerate(CODE.splitlines()) if line.endswith("@")]
IN_MAIN = PLACES[-2]
EXAMPLE = {"x": 1}


def source(statement, place):
    lines = [line.replace("@", "pass") for line in CODE.splitlines()]
    lines[place] = lines[place].replace("pass", statement)
    return "\n".join(lines)


def digits_kept(code):
    decimal.DefaultContext.prec = 28
    decimal.setcontext(decimal.Context())
    names = {"__name__": "__main__", "print": lambda *_: None}
    exec(code, names)
    return len(names["f"](1).as_tuple().digits)


plain_sheet = review(source("pass", IN_MAIN), EXAMPLE).stdout
assert "Worked example" in plain_sheet

statements = [(way.format(number), way in USUAL, number.isdigit()) for way in USUAL + UNUSUAL for number in NUMBERS]
statements += [(statement, False, True) for statement in WITHOUT_A_NUMBER]
for (statement, is_usual, is_written), place in itertools.product(statements, PLACES):
    if not is_usual and place != IN_MAIN:
        continue  # The calculation and the top of the file can't have other statements, whatever they do.
    code = source(statement, place)
    done = review(code, EXAMPLE)
    if digits_kept(code) < 28 or not is_written:
        is_refused = done.returncode == 1 and f"code.py:{place + 1}: " in done.stderr and "precision" in done.stderr
        assert is_refused, f"line {place + 1} isn't refused for its precision: {statement}\n{done.stderr}"
    else:
        assert done.stdout == plain_sheet, f"line {place + 1} isn't ignored: {statement}\n{done.stderr}"
