#!/usr/bin/env python3
"""Makes random calculations that order, slice and change lists, and compares their sheets with Python.

The figures are small and whole, so that Python is exact and ties are common. The printed formulas have to give
each member what Python does, on other inputs too. To try more: last_sen.py FIRST_SEED COUNT
"""
import ast
import copy
import json
import random
import re
import sys
from textwrap import indent

sys.dont_write_bytecode = True
from against_python import check_worked_example
from command import review
from exact_python import Disturbing, exact_inputs, single_values, with_disturbed
from seeds import check_seeds
from sheet_reader import Sheet

OTHER_INPUTS = 8
NAMES = ["Ali", "ali", "Bee", "Zul", "陈伟"]

PRELUDE = """\
def seniority(m):
    return -m["years"], m["name"]
def same(xs):
    return xs
def bumped(xs, by):
    xs = list(xs)
    for i in sorted(range(len(xs)), key=lambda i: xs[i])[:1]:
        xs[i] += by
    return xs
def f(members, paid, owed, picks, k, pool):
    a = [m["paid"] * 2 for m in members]
    b = COPY
    d = {m["name"]: m["paid"] for m in members}
    t = pool
"""

# Each of these leaves a second name for a list, or has passes that may see each other's changes.
DOUBTFUL = [
    "a = b", "b = same(a)", "b = a if k > 1 else list(paid)", "a = paid", "view = d.values()\nd['Ali'] = 1\nt += sum(view)",
    "kept = [a]\na[0] += 1\nt += kept[0][0]", "for i in range(1, len(a)): a[i] += a[i - 1]",
    "for i, x in zip(sorted(range(len(a)), key=lambda i: a[i]), a): a[i] += x", "for i, x in enumerate(b[1:]): b[i] += x",
    "for i, x in zip(range(1, len(b)), b): b[i] += x", "for name in d: d[name] += sum(d.values())",
]


class Writer:
    def __init__(self, seed):
        self.random = random.Random(seed)
        self.is_doubtful = False

    def pick(self, *makers):
        choice = self.random.choice(makers)
        return choice() if callable(choice) else choice

    def order(self, source, keys, has_own_order=True):
        key = self.pick(*keys, f"({self.pick(*keys)}, {self.pick(*keys)})")
        with_key = f", key=lambda x: {key}"
        return source + self.pick(with_key, with_key, "" if has_own_order else with_key) + self.pick("", "", ", reverse=True")

    def cut(self):
        return self.pick("[:k]", "[:k]", "[k:]", "[:2]", "[1:]", "[:-1]", "[-2:]", "[:]", "[:t % 3]")

    def varied(self, plain, keys, test, depth, has_own_order=True):
        """A list of the same kind of item."""
        if depth == 0:
            return plain()
        inner = lambda: self.varied(plain, keys, test, depth - 1, has_own_order)
        ordered = lambda: f"sorted({self.order(inner(), keys, has_own_order)})"
        return self.pick(
            inner, ordered, ordered, lambda: inner() + self.cut(), lambda: ordered() + self.cut(),
            lambda: f"[x for x in {inner()} if {test}]", lambda: f"({inner()} if pool > 3 else {inner()})",
        )

    def numbers(self, depth=2):
        plain = lambda: self.pick(
            "a", "b", "paid", "[k, 2, pool]", "list(d.values())", "bumped(b, k)",
            lambda: f"[m['paid'] for m in {self.members(1)}]", lambda: f"[x - y for x, y in zip({self.numbers(1)}, b[:])]",
        )
        return self.varied(plain, ["x", "-x", "x % 2", "-(x % 3)", "x > k"], "x % 3 != 0", depth)

    def members(self, depth=2):
        keys = ["x['years']", "-x['years']", "x['name']", "-x['paid']", "seniority(x)", "x['paid'] // 2"]
        return self.varied(lambda: "members", keys, "x['years'] > 0", depth, has_own_order=False)

    def positions(self, of):
        return self.varied(lambda: f"range(len({of}))", [f"{of}[x]", f"-{of}[x]", f"{of}[x] % 2", "-x"], f"{of}[x] % 3 != 0", 2)

    def names(self):
        plain = lambda: self.pick("list(d)", "sorted(d, key=d.get)", "sorted(d.keys(), key=d.get, reverse=True)")
        return self.varied(plain, ["d[x]", "-d[x]", "x"], "d[x] > 1", 2)

    def update(self, item, *others):
        figure = self.pick("1", "k", "t", f"{item} // 2", *others)
        return f"{item} {self.pick('+=', '+=', '-=', '*=', '=')} {figure}"

    def body(self, item, *others):
        update = lambda: self.update(item, *others)
        test = lambda: self.pick(f"{item} > 2", "t > 1", *(f"{other} % 2" for other in others))
        return indent(self.pick(
            update, update, lambda: f"if {test()}: {update()}", lambda: f"if {test()}: continue\n{update()}",
            lambda: f"if {test()}: {update()}\nelse: {update()}\nif {test()}: {update()}",
            f"given = min(t, {item})\n{item} = given\nt -= given", lambda: f"if t > 0:\n    {update()}\n    t -= 1",
        ), "    ")

    def statement(self, may_branch=True):
        xs, extreme = self.pick("a", "b"), self.pick("max", "min")
        ways = [
            lambda: f"{xs} = list({self.numbers()})",
            lambda: f"{xs}.sort({self.order('', ['x % 2', '-x', 'x // 2']).lstrip(', ')})",
            lambda: f"d = {{x: d[x] for x in {self.names()}}}",
            lambda: self.pick("d = dict(owed)", "d = dict(sorted(d.items()))", "d = {'Zul': k, 'Ali': 2}", "b = [k, 2, 1]"),
            lambda: self.update(f"{xs}[{self.pick('0', '-1', 'k', f'len({xs}) - 1')}]", f"sum({xs})"),
            lambda: f"top = {extreme}({self.positions(xs)}, key=lambda x: {xs}[x])\n{self.update(f'{xs}[top]')}",
            lambda: f"name = {extreme}({self.names()}, key=d.get)\n{self.update('d[name]')}",
            lambda: self.update("d['Ali']"),
            lambda: f"for i in {self.positions(xs)}:\n{self.body(f'{xs}[i]', 'i')}",
            lambda: f"order = {self.positions(xs)}\nfor n in range(k):\n{self.body(f'{xs}[order[n]]', 'n')}",
            lambda: f"for n, i in enumerate({self.positions(xs)}):\n{self.body(f'{xs}[i]', 'n')}",
            lambda: f"for i, y in enumerate({xs}):\n{self.body(f'{xs}[i]', 'y')}",
            lambda: f"for i in {self.pick('picks', 'range(k)', f'range(k, len({xs}))', f'range(1, len({xs}))')}:\n{self.body(f'{xs}[i]', 'i')}",
            lambda: f"for name in {self.names()}:\n{self.body('d[name]')}",
            lambda: f"for name, y in {self.pick('d', 'owed')}.items():\n    if name in d:\n{indent(self.body('d[name]', 'y'), '    ')}",
            lambda: f"for m in {self.members()}:\n" + self.body("d[m['name']]", "m['years']"),
            lambda: f"for y in {self.numbers()}: t = t * 2 - y",
            lambda: f"out = []\nfor y in [x for x in {self.numbers()}]:\n    t -= min(t, y)\n    if y != 2: out.append(t)\n{xs} = list(out)",
            lambda: f"t += {self.numbers()}[{self.pick('0', '-1', 'k')}]",
            lambda: f"t += sum(n * y for n, y in enumerate({self.numbers()}))",
            lambda: f"t += {extreme}({self.members()}, key=seniority)['paid']",
            lambda: f"t += sum(sum(sorted(m['claims'])[:k]) * len({self.numbers(1)}) for m in {self.members(1)})",
        ]
        if may_branch:
            ways += [lambda: f"if {self.pick('k > 1', 't % 2')}:\n{indent(self.statement(False), '    ')}"] * 3
        if self.random.random() < 0.04:
            self.is_doubtful = True
            return self.pick(*DOUBTFUL)
        return self.pick(*ways)

    def program(self):
        statements = [self.statement() for _ in range(self.random.randint(1, 3))]
        prelude = PRELUDE.replace("COPY", self.pick("paid[:]", "list(paid)"))  # Nothing may rely on an earlier slice.
        return prelude + indent("\n".join([*statements, "return t, a, b, {x: d[x] for x in d}"]), "    ") + "\n"

    def inputs(self):
        figures = lambda most: [self.random.randrange(most) for _ in range(self.random.randint(1, 5))]
        names = lambda: self.random.sample(NAMES, self.random.randint(2, 5))
        member = lambda name: {"name": name, "paid": self.random.randrange(6), "years": self.random.randrange(3), "claims": figures(4)}
        return {
            "members": [member(name) for name in names()], "paid": figures(6), "owed": dict(zip(names(), figures(5))),
            "picks": figures(3)[:2], "k": self.pick(0, 1, 1, 2, 2, 2, 7, -1), "pool": self.random.randrange(9),
        }


def run_in_python(source, inputs, names_to_disturb=()):
    """Returns the results, or None for an error, and whether the code did something that a sheet may leave out."""
    unusual = ["picks:" in source and len(set(inputs["picks"])) < len(inputs["picks"])]

    def checked(key):
        unusual.append(isinstance(key, int) and key < 0)
        return key

    def stored(container, key):
        unusual.append(isinstance(container, dict) and key not in container)
        return key

    class Watching(ast.NodeTransformer):
        def watched(self, key):
            is_written = key is None or isinstance(key, (ast.UnaryOp, ast.Slice))
            return key if is_written else ast.Call(ast.Name("checked", ast.Load()), [key], [])

        def visit_Slice(self, node):
            self.generic_visit(node)
            return ast.Slice(self.watched(node.lower), self.watched(node.upper))

        def visit_Subscript(self, node):
            self.generic_visit(node)
            node.slice = self.watched(node.slice)
            if isinstance(node.ctx, ast.Store):
                node.slice = ast.Call(ast.Name("stored", ast.Load()), [node.value, node.slice], [])
            return node

    names = {"checked": checked, "stored": stored, "with_disturbed": with_disturbed}
    tree = Disturbing(names_to_disturb).visit(Watching().visit(ast.parse(source)))
    exec(compile(ast.fix_missing_locations(tree), "code", "exec"), names)
    try:
        return single_values(names["f"](**copy.deepcopy(inputs))), any(unusual)
    except (LookupError, ValueError):
        return None, any(unusual)


def check_orderings(sheet):
    """The worked example has every place in order, with its keys, and marks just the ties."""
    for symbol, lines in sheet.worked_places().items():
        equation = sheet.formulas[symbol[0]]
        at = lambda position: dict(zip(equation.subscripts, (*symbol[1], position)))
        keys = [[key for key, _ in sheet.keys(equation, at(line.position))[:-1]] for line in lines]
        assert [line.place for line in lines] == list(range(1, len(sheet.ranked(equation, at(1))) + 1)), symbol
        for number, line in enumerate(lines):
            is_tied = number > 0 and keys[number] and keys[number] == keys[number - 1]
            assert [sheet.evaluate(key, {}) for key in line.keys] == keys[number], f"wrong keys: {line}"
            assert line.tied_with == (lines[number - 1].position if is_tied else None), f"wrong tie: {line}"


def check_other_inputs(sheet, source, inputs):
    results, is_unusual = run_in_python(source, inputs)
    sheet = sheet.for_inputs(exact_inputs(json.dumps(inputs)))
    if stops := list(sheet.stops_that_hold()):
        assert results is None or is_unusual, f"the sheet needlessly leaves out {inputs}: {stops}"
    elif results is not None:
        assert list(sheet.results()) == results, f"the formulas don't give Python's results for {inputs}"


def check(writer, source, given):
    """Returns whether there was a sheet to check."""
    inputs = json.loads(given)
    results, is_unusual = run_in_python(source, inputs)
    done = review(source, given, "--function", "f", "--width", writer.pick(60, 80, 10_000))
    if results is None or done.returncode != 0:
        assert done.returncode == 1, f"Python has {results}. {done.stderr}"
        is_excused = writer.is_doubtful and re.search("can't be changed|a loop that", done.stderr)
        assert results is None or is_excused or (is_unusual and "no formula covers this" in done.stderr), done.stderr
        return False

    sheet = Sheet(done.stdout, exact_inputs(given))
    assert list(sheet.results()) == results, "the formulas don't give Python's results"
    assert not any(sheet.stops_that_hold()), "the sheet rules out its own example"
    check_worked_example(sheet, results, 4)
    check_orderings(sheet)
    disturbed, _ = run_in_python(source, inputs, sheet.without_effect)
    assert disturbed in (None, results), f"one of {sheet.without_effect} affects the result"
    for _ in range(OTHER_INPUTS):
        check_other_inputs(sheet, source, writer.inputs())
    return True


if __name__ == "__main__":
    check_seeds(check, [Writer], 400)
