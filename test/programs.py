"""Writes random calculations that the command should be able to follow, and inputs for them."""
import random

VARIABLES = ["a", "b", "t", "u"]  # So few that they are reused all the time.


class Writer:
    def __init__(self, seed):
        self.random = random.Random(seed)
        self.counter = 0

    def pick(self, *makers):
        choice = self.random.choice(makers)
        return choice() if callable(choice) else choice

    def header(self, names):
        """The `for` of a loop or a comprehension, and the names that are known inside it."""
        self.counter += 1
        x, y = f"x{self.counter}", f"y{self.counter}"
        text, new = self.pick(
            (f"{x} in xs", [x]), (f"{x} in ys", [x]), (f"{x}, {y} in zip(xs, ys)", [x, y]),
            (f"{x}, {y} in enumerate(xs)", [x, y]), (f"{x} in range(len(ys))", [x, f"ys[{x}]"]),
            (f"{x}, {y} in BANDS", [x, y]), (f"{x} in [z for z in xs if z > 0]", [x]),
        )
        return f"for {text}", names + new * 2

    def comprehension(self, names, make):
        header, inside = self.header(names)
        return f"{make(inside, 1)} {header}" + self.pick("", lambda: f" if {self.test(inside, 0)}")

    def number(self, names, depth):
        if depth <= 0:
            return self.pick(*names, *names, "0", "1", "2", "0.5", "RATE")
        part = lambda: self.number(names, depth - self.pick(1, 1, 2))
        arithmetic = lambda: f"({part()} {self.pick(*'++--**', '/')} {part()})"
        return self.pick(
            *[arithmetic] * 9, part, lambda: f"(-{part()})", lambda: f"({part()} ** 2)",
            lambda: f"({part()} {self.pick('//', '%')} {self.pick('2', '-3')})",
            lambda: f"{self.pick('min', 'max')}({part()}, {part()})",
            lambda: f"{self.pick('abs', 'int', 'round', 'math.ceil')}({part()})",
            lambda: f"({part()} if {self.test(names, 1)} else {part()})",
            lambda: f"({part()} {self.pick('and', 'or')} {part()})",
            lambda: f"sum({self.comprehension(names, self.number)})",
            lambda: f"{self.pick('max', 'min')}(ys)",
            lambda: f"helper({part()}, {part()})" if self.has_helper else part(),
        )

    def test(self, names, depth):
        compare = lambda: f"{self.number(names, depth)} {self.pick('<', '<=', '>', '>=', '==', '!=')} {self.number(names, 0)}"
        if depth <= 0:
            return compare()
        part = lambda: self.test(names, depth - 1)
        return self.pick(
            compare, compare, compare, lambda: f"(not {part()})", lambda: f"({part()} {self.pick('and', 'or')} {part()})",
            lambda: self.number(names, 0),
            lambda: f"{self.pick('any', 'all')}({self.comprehension(names, lambda inside, _: self.test(inside, 0))})",
        )

    def block(self, names, depth, exits, size):
        lines = [line for _ in range(self.random.randint(1, size)) for line in self.statement(names, depth, exits)]
        return ["    " + line for line in lines]

    def statement(self, names, depth, exits):
        def branch():
            def body():
                leave = ["    " + self.pick(*exits)] if exits and self.random.random() < 0.35 else []
                return self.block(names, depth - 1, exits, 2) + leave

            lines = [f"if {self.test(names, 2)}:", *body()]
            lines += self.pick([], [], lambda: [f"elif {self.test(names, 1)}:", *body()])
            return lines + self.pick([], lambda: ["else:", *self.block(names, depth - 1, exits, 2)])

        def loop():
            header, inside = self.header(names)
            returns = [exit for exit in exits if exit not in ("break", "continue")]
            ways_out = ["continue", "break", *returns] if "BANDS" in header else ["continue"]
            return [f"{header}:", *self.block(inside, depth - 1, ways_out, 3)]

        assign = lambda: [f"{self.pick(*VARIABLES)} {self.pick('=', '=', '+=', '+=', '-=', '*=')} {self.number(names, self.pick(0, 1, 2))}"]
        swap = lambda: ["{0}, {1} = {1}, {0}".format(*self.random.sample(VARIABLES, 2))]
        return self.pick(assign, assign, assign, assign, swap, *([branch, branch, loop, loop] if depth > 0 else []))

    def program(self):
        self.has_helper = False
        helper = self.block(VARIABLES, 1, [lambda: f"return {self.number(VARIABLES, 1)}"], 2)
        self.has_helper = True
        body = self.block(VARIABLES, 3, [lambda: f"return {self.number(VARIABLES, 1)}, t, []"], 5)
        header, inside = self.header(VARIABLES)
        return "\n".join([
            "import math", "RATE = 0.25", "BANDS = [(0, 3), (2, -1.5)]",
            "def helper(a, b, xs=[1, -2], ys=[3]):", "    t, u = 0, 1", *helper, "    return a + t - u * b",
            "def f(a, b, xs, ys):", "    t, u = 0, 1", *body, "    out = []",
            f"    {header.replace('BANDS', 'zip(xs, xs)')}:", *["    " + line for line in self.block(inside, 1, ["continue"], 1)],
            f"        if {self.test(inside, 1)}:", f"            out.append({self.number(inside, 2)})",
            f"    return {self.number(VARIABLES, 3)}, t - u * a + b, out", "",
        ])

    def inputs(self):
        figure = lambda: self.pick(-3, -1, 0, 1, 2, 2.5, 7, 1200)
        figures = lambda: [figure() for _ in range(self.random.randint(1, 3))]
        return {"a": figure(), "b": figure(), "xs": figures(), "ys": figures()}
