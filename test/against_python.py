#!/usr/bin/env python3
"""Makes random calculations, and compares what Python gets by running each with what its sheet says.

The printed formulas have to give Python's results, and each line of the worked example has to follow
from its formula. Python runs on exact fractions here. To try more: against_python.py FIRST_SEED COUNT
"""
import ast
import json
import os
import random
import subprocess
import sys
from fractions import Fraction

sys.dont_write_bytecode = True
from sheet_reader import Sheet

PLACES = 40
VARIABLES = ["a", "b", "t", "u"]  # So few that they are reused all the time.


class Writer:
    def __init__(self, seed):
        self.random = random.Random(seed)
        self.counter = 0

    def pick(self, *makers):
        choice = self.random.choice(makers)
        return choice() if callable(choice) else choice

    def header(self, names):
        """The `for` of a loop or a comprehension, and the names that are known inside it."""
        self.counter += 1
        x, y = f"x{self.counter}", f"y{self.counter}"
        text, new = self.pick(
            (f"{x} in xs", [x]), (f"{x} in ys", [x]), (f"{x}, {y} in zip(xs, ys)", [x, y]),
            (f"{x}, {y} in enumerate(xs)", [x, y]), (f"{x} in range(len(ys))", [x, f"ys[{x}]"]),
            (f"{x}, {y} in BANDS", [x, y]), (f"{x} in [z for z in xs if z > 0]", [x]),
        )
        return f"for {text}", names + new * 2

    def comprehension(self, names, make):
        header, inside = self.header(names)
        return f"{make(inside, 1)} {header}" + self.pick("", lambda: f" if {self.test(inside, 0)}")

    def number(self, names, depth):
        if depth <= 0:
            return self.pick(*names, *names, "0", "1", "2", "0.5", "RATE")
        part = lambda: self.number(names, depth - self.pick(1, 1, 2))
        arithmetic = lambda: f"({part()} {self.pick(*'++--**', '/')} {part()})"
        return self.pick(
            *[arithmetic] * 9, part, lambda: f"(-{part()})", lambda: f"({part()} ** 2)",
            lambda: f"({part()} {self.pick('//', '%')} {self.pick('2', '-3')})",
            lambda: f"{self.pick('min', 'max')}({part()}, {part()})",
            lambda: f"{self.pick('abs', 'int', 'round', 'math.ceil')}({part()})",
            lambda: f"({part()} if {self.test(names, 1)} else {part()})",
            lambda: f"({part()} {self.pick('and', 'or')} {part()})",
            lambda: f"sum({self.comprehension(names, self.number)})",
            lambda: f"{self.pick('max', 'min')}(ys)",
            lambda: f"helper({part()}, {part()})" if self.has_helper else part(),
        )

    def test(self, names, depth):
        compare = lambda: f"{self.number(names, depth)} {self.pick('<', '<=', '>', '>=', '==', '!=')} {self.number(names, 0)}"
        if depth <= 0:
            return compare()
        part = lambda: self.test(names, depth - 1)
        return self.pick(
            compare, compare, compare, lambda: f"(not {part()})", lambda: f"({part()} {self.pick('and', 'or')} {part()})",
            lambda: self.number(names, 0),
            lambda: f"{self.pick('any', 'all')}({self.comprehension(names, lambda inside, _: self.test(inside, 0))})",
        )

    def block(self, names, depth, exits, size):
        lines = [line for _ in range(self.random.randint(1, size)) for line in self.statement(names, depth, exits)]
        return ["    " + line for line in lines]

    def statement(self, names, depth, exits):
        def branch():
            def body():
                leave = ["    " + self.pick(*exits)] if exits and self.random.random() < 0.35 else []
                return self.block(names, depth - 1, exits, 2) + leave

            lines = [f"if {self.test(names, 2)}:", *body()]
            lines += self.pick([], [], lambda: [f"elif {self.test(names, 1)}:", *body()])
            return lines + self.pick([], lambda: ["else:", *self.block(names, depth - 1, exits, 2)])

        def loop():
            header, inside = self.header(names)
            returns = [exit for exit in exits if exit not in ("break", "continue")]
            ways_out = ["continue", "break", *returns] if "BANDS" in header else ["continue"]
            return [f"{header}:", *self.block(inside, depth - 1, ways_out, 3)]

        assign = lambda: [f"{self.pick(*VARIABLES)} {self.pick('=', '=', '+=', '+=', '-=', '*=')} {self.number(names, self.pick(0, 1, 2))}"]
        swap = lambda: ["{0}, {1} = {1}, {0}".format(*self.random.sample(VARIABLES, 2))]
        return self.pick(assign, assign, assign, assign, swap, *([branch, branch, loop, loop] if depth > 0 else []))

    def program(self):
        self.has_helper = False
        helper = self.block(VARIABLES, 1, [lambda: f"return {self.number(VARIABLES, 1)}"], 2)
        self.has_helper = True
        body = self.block(VARIABLES, 3, [lambda: f"return {self.number(VARIABLES, 1)}, t, []"], 5)
        header, inside = self.header(VARIABLES)
        return "\n".join([
            "import math", "RATE = 0.25", "BANDS = [(0, 3), (2, -1.5)]",
            "def helper(a, b, xs=[1, -2], ys=[3]):", "    t, u = 0, 1", *helper, "    return a + t - u * b",
            "def f(a, b, xs, ys):", "    t, u = 0, 1", *body, "    out = []",
            f"    {header.replace('BANDS', 'zip(xs, xs)')}:", *["    " + line for line in self.block(inside, 1, ["continue"], 1)],
            f"        if {self.test(inside, 1)}:", f"            out.append({self.number(inside, 2)})",
            f"    return {self.number(VARIABLES, 3)}, t - u * a + b, out", "",
        ])

    def inputs(self):
        figure = lambda: self.pick(-3, -1, 0, 1, 2, 2.5, 7, 1200)
        figures = lambda: [figure() for _ in range(self.random.randint(1, 3))]
        return {"a": figure(), "b": figure(), "xs": figures(), "ys": figures()}


class TooLarge(Exception):
    """Repeated squaring made a number that would take Python and the sheet minutes."""


def exact(number):
    number = Fraction(number)
    if max(number.numerator.bit_length(), number.denominator.bit_length()) > 2000:
        raise TooLarge
    return number


class Exactly(ast.NodeTransformer):
    def visit_Constant(self, node):
        return ast.parse(f"exact('{node.value}')", mode="eval").body if isinstance(node.value, float) else node

    def visit_BinOp(self, node):
        self.generic_visit(node)
        node.left = ast.Call(ast.Name("exact", ast.Load()), [node.left], [])
        return node

    def visit_AugAssign(self, node):
        return ast.Assign([node.target], self.visit(ast.BinOp(ast.Name(node.target.id, ast.Load()), node.op, node.value)))


def run_in_python(source, inputs):
    names = {"exact": exact}
    exec(compile(ast.fix_missing_locations(Exactly().visit(ast.parse(source))), "code", "exec"), names)
    first, second, rest = names["f"](**inputs)
    return [first, second, *rest]


def check(seed):
    """Returns whether there was a sheet to check."""
    writer = Writer(seed)
    source, given = writer.program(), json.dumps(writer.inputs())
    inputs = json.loads(given, parse_float=Fraction, parse_int=Fraction)
    try:
        expected = run_in_python(source, inputs)
    except ZeroDivisionError:
        expected = None
    except TooLarge:
        return False

    for name, text in [("code.py", source), ("example.json", given)]:
        with open(name, "w") as file:
            file.write(text)
    command = [os.environ["PROGRAM"], "code.py", "example.json", "--function", "f", "--places", str(PLACES)]
    for width in (10_000, writer.pick(40, 60, 80, 80, 120)):
        if not check_sheet(command + ["--width", str(width)], inputs, expected):
            return False
    return True


def check_sheet(command, inputs, expected):
    done = subprocess.run(command, capture_output=True, encoding="utf-8")
    if expected is None:
        assert done.returncode == 1 and "divides by zero" in done.stderr, f"Python divides by zero. {done.stderr}"
        return False

    assert done.returncode == 0, done.stderr
    sheet = Sheet(done.stdout, inputs)
    assert list(sheet.results()) == expected, "the formulas don't give Python's results"
    for value, sums, reasons in sheet.worked_lines():
        assert abs(sheet.evaluate(sums[-1], {}) - value) <= Fraction(1, 2 * 10**PLACES), f"wrong figure: {sums}"
        if len(sums) > 1 and "≈" not in sums[0]:
            assert sheet.evaluate(sums[0], {}) == value, f"wrong working: {sums}"
        for reason in reasons:
            if "≈" not in reason and not any(f" {letter} = " in f" {reason}" for letter in "ijkmpqrsvw"):
                assert sheet.evaluate(reason, {}), f"wrong reason: {reason}"
    return True


first, count = map(int, sys.argv[1:] or [0, 200])
sheets = 0
for seed in range(first, first + count):
    try:
        sheets += check(seed)
    except Exception as error:
        raise SystemExit(f"seed {seed}: {error!r}\n{open('example.json').read()}\n{open('code.py').read()}")
assert sheets > count / 2, f"only {sheets} of {count} calculations had a sheet"
