#!/usr/bin/env python3
"""Runs files in which other code may change a constant, a table or a function that the calculation uses.

Python says whether it has changed. If it has there must be no sheet, and otherwise there must be one.
"""
import itertools
import sys
import textwrap
from functools import partial
from multiprocessing import Pool

sys.dont_write_bytecode = True
from command import review

WITH_NAMES = """\
import contextlib
import math
from math import floor
RATE = 1
TABLE = {"gold": [2], "basic": [3]}
def bonus(): return 4
def f(): return RATE + TABLE["gold"][-1] * bonus() + math.floor(0.5) + floor(0.5)
"""

# Each of these is tried on a name that the calculation uses, and on one that it doesn't.
REBINDINGS = [
    ("RATE", "{} = 9"), ("RATE", "_, *_, {} = 9, 9"), ("RATE", "for {} in [9]: pass"), ("RATE", "_ = ({} := 9)"),
    ("RATE", "_ = [({} := x) for x in [9]]"), ("RATE", "with contextlib.nullcontext(9) as {}: pass"),
    ("RATE", "from math import pi as {}"), ("RATE", "match 9:\n    case {}: pass"),
    ("bonus", "def {}(): return 9"), ("bonus", "class {}(int): pass"), ("floor", "from math import ceil as {}"),
]
TOP_LEVEL = [("RATE", "_ = ({} := 9)"), ("RATE", "print({} := 9)"), ("RATE", "def other(x=({} := 9)): pass")]

# Ways to get at {value}, and then to do {action} to it under the name t.
HANDOVERS = [
    "t = {value}\n{action}",
    "u = t = {value}\n{action}",
    "t: dict = {value}\n{action}",
    "u, t = 0, {value}\n{action}",
    "u = {value}\nt = u\n{action}",
    "t = {value} if RATE else None\n{action}",
    "t = None or {value}\n{action}",
    "if t := {value}: {action}",
    "for t in [{value}]: {action}",
    "def load(u, t): {action}\nload(0, {value})",
    "def load(u, *, t): {action}\nload(t={value}, u=0)",
    "def load(t={value}): {action}\nload()",
    "def load(u, t): {action}\nload({value}, {{'gold': [0]}})",
    "def table(): return {value}\nt = table()\n{action}",
    "class Rules:\n    def __init__(self, t): self.t = t\nt = Rules({value}).t\n{action}",
    "class Rules:\n    def load(self, t): {action}\nRules().load({value})",
    "t = dict({value})\nt['gold'] = [0]\nt = [x for x in {value}]\nt.sort()",
]
DICTIONARY_ACTIONS = [
    "t['gold'] = [9]", "t.update(gold=[9])", "t |= dict(gold=[9])", "t['gold'].append(9)", "t.get('gold')[0] += 9",
    "[row.append(9) for row in t.values()]", "[row.append(9) for _, row in t.items()]",
    "x = t['gold']; x += [9]", "x = t['gold'][0]; x += 9", "x = sorted(t); x.reverse()", "len(t)",
]
OTHERS = ["math.floor = math.ceil", "m = math\nm.floor = m.ceil", "import math\nfrom math import floor"]

WITH_TABLES = """\
import bisect, collections, copy, dataclasses, functools, heapq, itertools, json, logging, operator, queue, random, types
def made():
    rows = []
    rows.append([7, 8])
    return rows
BANDS = [[1, 10], [5, 20]]
PLANS = {"gold": [2, 3], "cap": 4}
FIXED = ([1, 2], (3, 4))
MADE = made()
EXTRA = [9]
def f(): return BANDS[0][0] + PLANS["cap"] + FIXED[1][0] + MADE[0][0]
"""

# Each of these gives t a list, a tuple or a number, and then does {action} to it.
VALUES = [
    "BANDS", "BANDS[0]", "BANDS[-1][1]", "BANDS[1:]", "BANDS[1:][0]", "list(BANDS)", "list(BANDS)[0]", "BANDS.copy()[0]",
    "BANDS + []", "(BANDS + [])[0]", "[*BANDS][0]", "[BANDS][0]", "[list(b) for b in BANDS][0]", "[b for b in BANDS][0]",
    "{'all': BANDS, 'own': [1, 2]}['all']", "{'all': BANDS, 'own': [1, 2]}['own']", "max(BANDS)", "max(BANDS[0])",
    "min(BANDS[0], BANDS[1])", "next(iter(BANDS))", "sum(BANDS, [])", "sum(BANDS[0])", "len(BANDS)", "random.choice(BANDS)",
    "copy.copy(BANDS)", "copy.copy(BANDS)[0]", "copy.deepcopy(BANDS)[0]", "json.loads(json.dumps(BANDS))[0]",
    "(lambda: BANDS)()", "types.SimpleNamespace(rows=BANDS).rows", "collections.namedtuple('Pair', 'a')(BANDS).a",
    "PLANS['gold']", "PLANS['cap']", "PLANS.get('gold')", "PLANS.get('cap', 0)", "{}.get(1, BANDS)", "dict(PLANS)['gold']",
    "{**PLANS}['gold']", "(PLANS | {})['gold']", "dict(zip('ab', BANDS))['a']", "dict(rows=BANDS)['rows']",
    "{k: list(b) for k, b in enumerate(BANDS)}[0]", "FIXED", "FIXED[0]", "FIXED[1]", "MADE", "MADE[0]", "made()[0]",
]
LOOPS = [
    "for i, t in enumerate(BANDS)", "for t, band in enumerate(BANDS)", "for i, (_, t) in enumerate(BANDS)",
    "for t, _ in zip(BANDS, EXTRA)", "for _, t in zip(BANDS, EXTRA)", "for t in zip(*BANDS)", "for t, _ in zip(*[BANDS, EXTRA])",
    "for t in reversed(BANDS)", "for _, t in reversed(BANDS)", "for t in sorted(BANDS, key=sum)", "for t in filter(None, BANDS)",
    "for t in map(list, BANDS)", "for t in map(lambda b: b, BANDS)", "for t in itertools.chain(BANDS, [])",
    "for t, _ in itertools.product(BANDS, EXTRA)", "for t in itertools.chain.from_iterable([BANDS])",
    "for t in (b for b in BANDS)", "for t in list(PLANS.values())[:1]", "for _, t in sorted(PLANS.items())[1:]",
]
ROUTES = [f"t = {value}\n{{action}}" for value in VALUES] + [f"{loop}:\n    {{action}}" for loop in LOOPS] + [
    "t, *_ = BANDS\n{action}",
    "_, *t = BANDS\n{action}",
    "_, *rest = BANDS\nt = rest[0]\n{action}",
    "t = BANDS\nt = list(t)\n{action}",
    "t = BANDS\nif not EXTRA:\n    t = list(t)\n{action}",
    "t = [1, 2]\nfor _ in range(2):\n    {action}\n    t = BANDS",
    "for t in BANDS:\n    len(t)\nt = [1, 2]\n{action}",
    "for t in BANDS:\n    len(t)\nfor t in [[1, 2]]:\n    {action}",
    "n = [len(t) for t in BANDS]\nt = n\n{action}",
    "box = []\nbox.append(BANDS)\nt = box.pop()\n{action}",
    "box = []\nbox += BANDS\nt = box[0]\n{action}",
    "box = [[1, 2], BANDS]\nbox.reverse()\nt = box[0]\n{action}",
    "box = collections.defaultdict(list)\nbox['k'].extend(BANDS)\nt = box['k'][0]\n{action}",
    "box = dict()\nbox.update(k=BANDS)\nt = box['k']\n{action}",
    "def load(t): {action}\nlist(map(load, BANDS))",
    "def load(t): {action}\nlist(map(load, BANDS[0]))",
    "def load(t): {action}\nrule = load\nrule(BANDS)",
    "def load(t): {action}\nfunctools.partial(load, BANDS)()",
    "def load(u, t): {action}\nload(*BANDS)",
    "def load(t): {action}\nload(**dict(t=BANDS))",
    "def load(*rows): t = rows[0]; {action}\nload(BANDS)",
    "def load(t): t = list(t); {action}\nload(BANDS)",
    "def rows(): yield from BANDS\nfor t in rows(): {action}",
    "def outer(u):\n    def inner(): t = u; {action}\n    inner()\nouter(BANDS)",
    "match BANDS:\n    case [t, _]: {action}",
    "class Rules: t = BANDS\nt = Rules.t\n{action}",
    "class Rules:\n    @property\n    def rows(me): return BANDS\nt = Rules().rows\n{action}",
    "class Base:\n    def __init__(me, t): {action}\nclass Rules(Base): pass\nRules(BANDS)",
    "@dataclasses.dataclass\nclass Rules:\n    rows: list\n    n: int\nt = Rules(BANDS, 1).rows\n{action}",
    "@dataclasses.dataclass\nclass Rules:\n    rows: list\n    n: int\nt = Rules(BANDS, 1).n\n{action}",
]
# Each is tried on every route where Python can run it.
ACTIONS = ["t += t", "t *= 2", "t[1] *= 2"]
OTHER_ACTIONS = [
    "t += EXTRA", "t += tuple(EXTRA)", "t += range(2)", "t[:] = EXTRA", "del t[1]", "add = t.append; add(1)", "list.append(t, 1)",
    "t.__iadd__(EXTRA)", "getattr(t, 'append')(1)", "bisect.insort(t, 5)", "heapq.heappush(t, 5)", "operator.setitem(t, 1, 5)",
    "random.Random(1).shuffle(t)", "q = collections.deque(); q.appendleft(t); q[0].pop()",
    "log = logging.getLogger('x'); log.debug('%s', t); log.filters.clear()",
    "q = queue.Queue(); q.put(t); q.get().pop()",
    "u = [t]; u[0] += EXTRA", "[u.pop() for u in [t]]", "sorted([t], key=lambda u: u.pop())",
    "t = t + EXTRA", "u = []; u += t; u.sort()", "u = str(t); u += u", "u = json.dumps(t); u += u", "bisect.bisect(t, 5)",
]


def inside(header, code):
    return f"{header}\n{textwrap.indent(code, '    ')}\n"


def code_for_names():
    """Code that may give a name another value, or that is handed a dictionary by its name."""
    main = "if __name__ == '__main__':"
    for name, code in REBINDINGS:
        yield inside(main, code.format(name))
        yield inside(main, code.format("unrelated"))
        yield inside("def main():", code.format(name)) + inside(main, "main()")
        yield inside("def main():", f"global {name}\n{code.format(name)}") + inside(main, "main()")
    for name, code in TOP_LEVEL:
        yield from (code.format(each) + "\n" for each in (name, "unrelated"))
    ways = itertools.product(HANDOVERS, DICTIONARY_ACTIONS)
    for code in OTHERS + [route.format(value="TABLE", action=action) for route, action in ways]:
        yield inside(main, code)
        yield inside("def main():", code) + inside(main, "main()")


def code_for_tables():
    """Code that gets hold of a table, of a row of it or of a copy, and does something to that."""
    ways = [*itertools.product(ROUTES, ACTIONS), *itertools.product(["t = BANDS[0]\n{action}"], OTHER_ACTIONS)]
    for number, (route, action) in enumerate(ways):
        code = textwrap.indent(route.replace("{action}", action), "    ")
        yield f"def main():\n{code}\nif __name__ == '__main__': main()\n" if number % 2 else f"if __name__ == '__main__':\n{code}\n"


def values_after(code, expressions):
    names = {"__name__": "__main__", "print": lambda *_: None}
    exec(code, names)
    return {expression: eval(expression, names) for expression in expressions}


def check(calculation, refusals, unchanged, code):
    """Returns whether Python could run the file."""
    try:
        changed = [each for each, value in values_after(calculation + code, refusals).items() if value != unchanged[each]]
    except (TypeError, IndexError):
        return False

    done = review(calculation + code, {}, "--function", "f")
    if changed:
        assert done.returncode == 1 and refusals[changed[0]] in done.stderr, f"this changes {changed}:\n{code}{done.stderr}"
    else:
        assert done.returncode == 0, f"this changes nothing:\n{code}{done.stderr}"
    return True


def check_all(calculation, refusals, others):
    """`refusals` has each expression to watch, with the words that a change in it has to be refused with."""
    unchanged = values_after(calculation, refusals)
    # A file may change a module, as `math.floor = math.ceil` does, so each gets a new process.
    with Pool(4, maxtasksperchild=1) as pool:
        return pool.map(partial(check, calculation, refusals, unchanged), others, chunksize=1)


if __name__ == "__main__":
    assert all(check_all(WITH_NAMES, {"f()": "code.py:7: "}, code_for_names())), "Python couldn't run one of the files"
    by_table = {name: f"{name} isn't a constant" for name in ["BANDS", "PLANS", "FIXED", "MADE"]}
    assert sum(check_all(WITH_TABLES, by_table, code_for_tables())) > 2 * len(ROUTES), "Python ran few of the files"
