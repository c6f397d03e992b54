"""Writes random calculations that the command should be able to follow, and inputs for them."""
import random

VARIABLES = ["a", "b", "t", "u"]  # So few that they are reused all the time.


class Writer:
    errors = [ZeroDivisionError]  # What its calculations may raise on an example.

    def __init__(self, seed):
        self.random = random.Random(seed)
        self.counter = 0

    def pick(self, *makers):
        choice = self.random.choice(makers)
        return choice() if callable(choice) else choice

    def header(self, names):
        """The `for` of a loop or a comprehension, and the names that are known inside it."""
        self.counter += 1
        x, y = f"x{self.counter}", f"y{self.counter}"
        text, new = self.pick(
            (f"{x} in xs", [x]), (f"{x} in ys", [x]), (f"{x}, {y} in zip(xs, ys)", [x, y]),
            (f"{x}, {y} in enumerate(xs)", [x, y]), (f"{x} in range(len(ys))", [x, f"ys[{x}]"]),
            (f"{x}, {y} in BANDS", [x, y]), (f"{x} in [z for z in xs if z > 0]", [x]),
        )
        return f"for {text}", names + new * 2

    def comprehension(self, names, make):
        header, inside = self.header(names)
        return f"{make(inside, 1)} {header}" + self.pick("", lambda: f" if {self.test(inside, 0)}")

    def number(self, names, depth):
        if depth <= 0:
            return self.pick(*names, *names, "0", "1", "2", "0.5", "RATE")
        part = lambda: self.number(names, depth - self.pick(1, 1, 2))
        arithmetic = lambda: f"({part()} {self.pick(*'++--**', '/')} {part()})"
        return self.pick(
            *[arithmetic] * 9, part, lambda: f"(-{part()})", lambda: f"({part()} ** 2)",
            lambda: f"({part()} {self.pick('//', '%')} {self.pick('2', '-3')})",
            lambda: f"{self.pick('min', 'max')}({part()}, {part()})",
            lambda: f"{self.pick('abs', 'int', 'round', 'math.ceil')}({part()})",
            lambda: f"({part()} if {self.test(names, 1)} else {part()})",
            lambda: f"({part()} {self.pick('and', 'or')} {part()})",
            lambda: f"sum({self.comprehension(names, self.number)})",
            lambda: f"{self.pick('max', 'min')}(ys)",
            lambda: f"helper({part()}, {part()})" if self.has_helper else part(),
        )

    def test(self, names, depth):
        compare = lambda: f"{self.number(names, depth)} {self.pick('<', '<=', '>', '>=', '==', '!=')} {self.number(names, 0)}"
        if depth <= 0:
            return compare()
        part = lambda: self.test(names, depth - 1)
        return self.pick(
            compare, compare, compare, lambda: f"(not {part()})", lambda: f"({part()} {self.pick('and', 'or')} {part()})",
            lambda: self.number(names, 0),
            lambda: f"{self.pick('any', 'all')}({self.comprehension(names, lambda inside, _: self.test(inside, 0))})",
        )

    def block(self, names, depth, exits, size):
        lines = [line for _ in range(self.random.randint(1, size)) for line in self.statement(names, depth, exits)]
        return ["    " + line for line in lines]

    def statement(self, names, depth, exits):
        def branch():
            def body():
                leave = ["    " + self.pick(*exits)] if exits and self.random.random() < 0.35 else []
                return self.block(names, depth - 1, exits, 2) + leave

            lines = [f"if {self.test(names, 2)}:", *body()]
            lines += self.pick([], [], lambda: [f"elif {self.test(names, 1)}:", *body()])
            return lines + self.pick([], lambda: ["else:", *self.block(names, depth - 1, exits, 2)])

        def loop():
            header, inside = self.header(names)
            returns = [exit for exit in exits if exit not in ("break", "continue")]
            ways_out = ["continue", "break", *returns] if "BANDS" in header else ["continue"]
            return [f"{header}:", *self.block(inside, depth - 1, ways_out, 3)]

        assign = lambda: [f"{self.pick(*VARIABLES)} {self.pick('=', '=', '+=', '+=', '-=', '*=')} {self.number(names, self.pick(0, 1, 2))}"]
        swap = lambda: ["{0}, {1} = {1}, {0}".format(*self.random.sample(VARIABLES, 2))]
        return self.pick(assign, assign, assign, assign, swap, *([branch, branch, loop, loop] if depth > 0 else []))

    def program(self):
        self.has_helper = False
        helper = self.block(VARIABLES, 1, [lambda: f"return {self.number(VARIABLES, 1)}"], 2)
        self.has_helper = True
        body = self.block(VARIABLES, 3, [lambda: f"return {self.number(VARIABLES, 1)}, t, []"], 5)
        header, inside = self.header(VARIABLES)
        return "\n".join([
            "import math", "RATE = 0.25", "BANDS = [(0, 3), (2, -1.5)]",
            "def helper(a, b, xs=[1, -2], ys=[3]):", "    t, u = 0, 1", *helper, "    return a + t - u * b",
            "def f(a, b, xs, ys):", "    t, u = 0, 1", *body, "    out = []",
            f"    {header.replace('BANDS', 'zip(xs, xs)')}:", *["    " + line for line in self.block(inside, 1, ["continue"], 1)],
            f"        if {self.test(inside, 1)}:", f"            out.append({self.number(inside, 2)})",
            f"    return {self.number(VARIABLES, 3)}, t - u * a + b, out", "",
        ])

    def inputs(self, least=1):
        """`least` is the fewest items that a list may have."""
        figure = lambda: self.pick(-3, -1, 0, 1, 2, 2.5, 7, 1200)
        figures = lambda: [figure() for _ in range(self.random.randint(least, 3))]
        return {"a": figure(), "b": figure(), "xs": figures(), "ys": figures()}


ROUNDINGS = [f"ROUND_{way}" for way in "HALF_EVEN HALF_UP HALF_DOWN UP DOWN CEILING FLOOR".split()]
NAMES = ["Ali", "Mei Ling", "陈伟", 'Raj "R"', "Siti", "a + b", ""]
TIERS = ["gold", "basic", "金"]

MEMBER_PRELUDE = """\
import decimal
import math
from dataclasses import dataclass
from decimal import *
RATE = Decimal("0.25")
SEN = Decimal("0.01")
BANDS = [(0, 3), (2, Decimal("-1.5"))]
RATES = {"gold": Decimal("0.125"), "basic": 2, "金": Decimal("-0.35")}
@dataclass
class Member:
    name: str
    tier: str
    paid: Decimal  # What the member paid in
    claims: list
    is_active: bool
    @property
    def net(self):
        return max(self.paid - sum(self.claims), 0)
"""


class Text(str):
    """Among the names that are known, one whose value is a text."""


class Claims(str):
    """The same, for a list of numbers."""


class MemberWriter(Writer):
    """Adds what a real surplus method is made of: records, dictionaries, texts and Decimal.

    The helper doesn't see the members, so it's written without them.
    """

    errors = [ZeroDivisionError, AssertionError, KeyError, IndexError]

    def header(self, names):
        if not self.has_helper or self.random.random() < 0.2:
            return super().header(names)
        self.counter += 1
        x, y = f"x{self.counter}", f"y{self.counter}"
        member = [
            f"{x}.paid", f"{x}.net", f"len({x}.claims)", f"({x}.is_active * 3)", f"RATES[{x}.tier]",
            Text(f"{x}.name"), Text(f"{x}.tier"), Claims(f"{x}.claims"),
        ]
        text, new = self.pick(
            *[(f"{x} in members", member)] * 3, (f"{x}, {y} in zip(members, xs)", [*member, y]),
            (f"{x} in [z for z in members if z.is_active]", member),
            (f"{x}, {y} in owed.items()", [Text(x), y]), (f"{x} in owed", [Text(x), f"owed[{x}]"]),
            (f"{x} in owed.values()", [x]), (f"{x}, {y} in RATES.items()", [Text(x), y]),
            (f"{x} in rows", [f"{x}['fee']", f"{x}.get('bonus', 1)", Text(f"{x}['name']")]),
            (f"{x}, {y} in pairs", [Text(x), y]),
            (f"{x} in range({self.pick('k', 0, 1, -1)}, len(xs){self.pick('', ' - 1')})", [x, f"xs[{x}]"]),
            (f"{x} in range(size)", [x, f"xs[{x}]"]), (f"{x} in fees", self.pick([x], [])),
            (f"{x}, {y} in enumerate(ys, {self.pick('k', 1)})", [x, y]),
            *[(f"{x} in {name}", [x]) for name in names if isinstance(name, Claims)],
        )
        return f"for {text}", names + new * 2

    def text(self, names, written=NAMES + TIERS):
        return self.pick(*[name for name in names if isinstance(name, Text)] * 3, "policy['tier']", repr(self.pick(*written)))

    def key(self, names):
        """A key of an input that is written out is in the glossary, where the reader needs it to be one word."""
        return self.text(names, ["Ali", "陈伟"])

    def quantized(self, number):
        unit = self.pick("SEN", "unit", "Decimal('0.1')", "Decimal('1')", "Decimal('0.50')", "Decimal('1E1')")
        way = self.pick(*ROUNDINGS)
        return f"Decimal(str({number})).quantize({unit}{self.pick('', *[f', {way}', f', rounding=decimal.{way}'] * 3)})"

    def number(self, names, depth):
        if depth <= 0:
            return super().number([name for name in names if not isinstance(name, (Text, Claims))], 0)
        if not self.has_helper or self.random.random() < 0.6:
            return super().number(names, depth)
        part = lambda: self.number(names, depth - 1)
        return self.pick(
            *[lambda: self.quantized(part())] * 4, lambda: f"round({part()}, {self.pick(-1, 1, 2)})",
            lambda: f"owed.get({self.key(names)}, {part()})", lambda: f"RATES.get({self.text(names)}, {part()})",
            lambda: f"({part()} + ({self.test(names, 0)}))", lambda: f"({part()} * {self.pick('True', 'False')})",
            lambda: self.pick("policy['fee']", "Decimal('1.005')", "len(owed)", "len(fees)", "xs[-1]", "xs[k]", "members[k].net"),
        )

    def test(self, names, depth):
        if not self.has_helper or self.random.random() < 0.6:
            return super().test(names, depth)
        text = self.text(names)
        return self.pick(
            lambda: f"{text} {self.pick('==', '==', '!=', '<', '>=')} {self.text(names)}",
            lambda: f"{text} {self.pick('in', 'not in')} {self.pick('RATES', repr(tuple(TIERS[:2])))}",
            f"{self.key(names)} in owed",
            f"{text} in [z.name for z in members]", f"bool({text})", "policy['is_open']", "'cap' in policy",
        )

    def statement(self, names, depth, exits):
        if self.random.random() < 0.06:
            rare = f"{self.number(names, 0)} < 0 and {self.test(names, 1)}"
            return self.pick([f"assert not ({rare})"], [f"if {rare}:", "    raise AssertionError('refused')"])
        lines = super().statement(names, depth, exits)
        return [lines[0] + self.pick("", "", "", "  # A remark that keeps this on a line of its own"), *lines[1:]]

    def shares(self):
        """Lines that fill a dictionary, which is then looked into."""
        known = [*VARIABLES, *["m.paid", "m.net", Text("m.name"), Text("m.tier"), Claims("m.claims")] * 2]
        test, share = self.pick("True", lambda: self.test(known, 1)), self.quantized(self.number(known, 2))
        return self.pick(
            [f"shares = {{m.name: {share} for m in members if {test}}}"],
            ["shares = {}", "for m in members:", f"    if {test}: shares[m.name] = {share}"],
        ) + [f"t += sum(shares.values()) * shares.get({self.text([])}, 2)"]

    def program(self):
        self.has_helper = False
        helper = self.block(VARIABLES, 1, [lambda: f"return {self.number(VARIABLES, 1)}"], 2)
        self.has_helper = True
        body = self.block(VARIABLES, 3, [lambda: f"return {self.number(VARIABLES, 1)}, t, 'early', {{}}"], 3)
        word = f"{self.text([])} if {self.test(VARIABLES, 1)} else {self.text([])}"
        return MEMBER_PRELUDE + "\n".join([
            "def helper(a, b, xs=[1, -2], ys=[3]):", "    t, u = 0, 1", *helper, "    return a + t - u * b",
            "def f(a, b, k, xs, ys, members, owed, rows, pairs, policy):", "    t, u = 0, 1",
            "    size, unit, fees = len(xs), Decimal('0.1'), [z.paid / 2 for z in members if z.is_active]", *body,
            *["    " + line for line in self.shares()],
            f"    return {self.number(VARIABLES, 3)}, t - u * a + b, {word}, shares", "",
        ])

    def inputs(self, least=1):
        money = lambda: self.pick(0, 0.125, 0.135, 1.25, 2.5, 7, 15, 25, 650.505, 1200, -0.125, -1.21, -2.5)
        some = lambda make, least=least: [make() for _ in range(self.random.randint(least, 3))]
        names = self.random.sample(NAMES, 3) if self.random.random() < 0.9 else ["Ali"] * 3
        member = lambda: {
            "name": names.pop(), "tier": self.pick(*TIERS * 9, "other"), "paid": money(),
            "claims": some(money, 0), "is_active": self.pick(True, True, False),
        }
        row = lambda: {"name": self.pick(*NAMES), "fee": money(), **self.pick({}, {"bonus": money()})}
        members, rows = some(member), some(row)

        # The example has to show what kind of value each input is.
        if least > 0:
            self.pick(*members)["claims"].append(money())
            self.pick(*rows)["bonus"] = money()
        return {
            **super().inputs(least), "k": self.pick(0, 0, 0, 1, -1), "members": members, "rows": rows,
            "owed": dict(some(lambda: (self.pick(*NAMES), money()))), "pairs": some(lambda: [self.pick(*NAMES), money()]),
            "policy": {"tier": self.pick(*TIERS), "fee": money(), "is_open": self.pick(True, False), **self.pick({}, {"cap": 1})},
        }
