#!/usr/bin/env python3
"""Runs files in which other code gets hold of a table, of a row of it or of a copy, and does something to that.

Python says whether the table has changed. If it has there must be no sheet, and otherwise there must be one.
"""
import itertools
import os
import subprocess
import textwrap
from concurrent.futures import ThreadPoolExecutor
from pathlib import Path

CALCULATION = """\
import bisect, collections, copy, dataclasses, functools, heapq, itertools, json, logging, operator, queue, random, types
def made():
    rows = []
    rows.append([7, 8])
    return rows
BANDS = [[1, 10], [5, 20]]
PLANS = {"gold": [2, 3], "cap": 4}
FIXED = ([1, 2], (3, 4))
MADE = made()
EXTRA = [9]
def f(): return BANDS[0][0] + PLANS["cap"] + FIXED[1][0] + MADE[0][0]
"""
TABLES = ["BANDS", "PLANS", "FIXED", "MADE"]

# Each of these gives t a list, a tuple or a number, and then does {action} to it.
VALUES = [
    "BANDS", "BANDS[0]", "BANDS[-1][1]", "BANDS[1:]", "BANDS[1:][0]", "list(BANDS)", "list(BANDS)[0]", "BANDS.copy()[0]",
    "BANDS + []", "(BANDS + [])[0]", "[*BANDS][0]", "[BANDS][0]", "[list(b) for b in BANDS][0]", "[b for b in BANDS][0]",
    "{'all': BANDS, 'own': [1, 2]}['all']", "{'all': BANDS, 'own': [1, 2]}['own']", "max(BANDS)", "max(BANDS[0])",
    "min(BANDS[0], BANDS[1])", "next(iter(BANDS))", "sum(BANDS, [])", "sum(BANDS[0])", "len(BANDS)", "random.choice(BANDS)",
    "copy.copy(BANDS)", "copy.copy(BANDS)[0]", "copy.deepcopy(BANDS)[0]", "json.loads(json.dumps(BANDS))[0]",
    "(lambda: BANDS)()", "types.SimpleNamespace(rows=BANDS).rows", "collections.namedtuple('Pair', 'a')(BANDS).a",
    "PLANS['gold']", "PLANS['cap']", "PLANS.get('gold')", "PLANS.get('cap', 0)", "{}.get(1, BANDS)", "dict(PLANS)['gold']",
    "{**PLANS}['gold']", "(PLANS | {})['gold']", "dict(zip('ab', BANDS))['a']", "dict(rows=BANDS)['rows']",
    "{k: list(b) for k, b in enumerate(BANDS)}[0]", "FIXED", "FIXED[0]", "FIXED[1]", "MADE", "MADE[0]", "made()[0]",
]
LOOPS = [
    "for i, t in enumerate(BANDS)", "for t, band in enumerate(BANDS)", "for i, (_, t) in enumerate(BANDS)",
    "for t, _ in zip(BANDS, EXTRA)", "for _, t in zip(BANDS, EXTRA)", "for t in zip(*BANDS)", "for t, _ in zip(*[BANDS, EXTRA])",
    "for t in reversed(BANDS)", "for _, t in reversed(BANDS)", "for t in sorted(BANDS, key=sum)", "for t in filter(None, BANDS)",
    "for t in map(list, BANDS)", "for t in map(lambda b: b, BANDS)", "for t in itertools.chain(BANDS, [])",
    "for t, _ in itertools.product(BANDS, EXTRA)", "for t in itertools.chain.from_iterable([BANDS])",
    "for t in (b for b in BANDS)", "for t in list(PLANS.values())[:1]", "for _, t in sorted(PLANS.items())[1:]",
]
ROUTES = [f"t = {value}\n{{action}}" for value in VALUES] + [f"{loop}:\n    {{action}}" for loop in LOOPS] + [
    "t, *_ = BANDS\n{action}",
    "_, *t = BANDS\n{action}",
    "_, *rest = BANDS\nt = rest[0]\n{action}",
    "t = BANDS\nt = list(t)\n{action}",
    "t = BANDS\nif not EXTRA:\n    t = list(t)\n{action}",
    "t = [1, 2]\nfor _ in range(2):\n    {action}\n    t = BANDS",
    "for t in BANDS:\n    len(t)\nt = [1, 2]\n{action}",
    "for t in BANDS:\n    len(t)\nfor t in [[1, 2]]:\n    {action}",
    "n = [len(t) for t in BANDS]\nt = n\n{action}",
    "box = []\nbox.append(BANDS)\nt = box.pop()\n{action}",
    "box = []\nbox += BANDS\nt = box[0]\n{action}",
    "box = [[1, 2], BANDS]\nbox.reverse()\nt = box[0]\n{action}",
    "box = collections.defaultdict(list)\nbox['k'].extend(BANDS)\nt = box['k'][0]\n{action}",
    "box = dict()\nbox.update(k=BANDS)\nt = box['k']\n{action}",
    "def load(t): {action}\nlist(map(load, BANDS))",
    "def load(t): {action}\nlist(map(load, BANDS[0]))",
    "def load(t): {action}\nrule = load\nrule(BANDS)",
    "def load(t): {action}\nfunctools.partial(load, BANDS)()",
    "def load(u, t): {action}\nload(*BANDS)",
    "def load(t): {action}\nload(**dict(t=BANDS))",
    "def load(*rows): t = rows[0]; {action}\nload(BANDS)",
    "def load(t): t = list(t); {action}\nload(BANDS)",
    "def rows(): yield from BANDS\nfor t in rows(): {action}",
    "def outer(u):\n    def inner(): t = u; {action}\n    inner()\nouter(BANDS)",
    "match BANDS:\n    case [t, _]: {action}",
    "class Rules: t = BANDS\nt = Rules.t\n{action}",
    "class Rules:\n    @property\n    def rows(me): return BANDS\nt = Rules().rows\n{action}",
    "class Base:\n    def __init__(me, t): {action}\nclass Rules(Base): pass\nRules(BANDS)",
    "@dataclasses.dataclass\nclass Rules:\n    rows: list\n    n: int\nt = Rules(BANDS, 1).rows\n{action}",
    "@dataclasses.dataclass\nclass Rules:\n    rows: list\n    n: int\nt = Rules(BANDS, 1).n\n{action}",
]
# Each is tried on every route where Python can run it.
ACTIONS = ["t += t", "t *= 2", "t[1] *= 2"]
OTHER_ACTIONS = [
    "t += EXTRA", "t += tuple(EXTRA)", "t += range(2)", "t[:] = EXTRA", "del t[1]", "add = t.append; add(1)", "list.append(t, 1)",
    "t.__iadd__(EXTRA)", "getattr(t, 'append')(1)", "bisect.insort(t, 5)", "heapq.heappush(t, 5)", "operator.setitem(t, 1, 5)",
    "random.Random(1).shuffle(t)", "q = collections.deque(); q.appendleft(t); q[0].pop()",
    "log = logging.getLogger('x'); log.debug('%s', t); log.filters.clear()",
    "q = queue.Queue(); q.put(t); q.get().pop()",
    "u = [t]; u[0] += EXTRA", "[u.pop() for u in [t]]", "sorted([t], key=lambda u: u.pop())",
    "t = t + EXTRA", "u = []; u += t; u.sort()", "u = str(t); u += u", "u = json.dumps(t); u += u", "bisect.bisect(t, 5)",
]


def other_code():
    ways = [*itertools.product(ROUTES, ACTIONS), *itertools.product(["t = BANDS[0]\n{action}"], OTHER_ACTIONS)]
    for number, (route, action) in enumerate(ways):
        code = textwrap.indent(route.replace("{action}", action), "    ")
        yield f"def main():\n{code}\nif __name__ == '__main__': main()\n" if number % 2 else f"if __name__ == '__main__':\n{code}\n"


def tables_after(code):
    names = {"__name__": "__main__"}
    exec(CALCULATION + code, names)
    return {name: names[name] for name in TABLES}


def check(number, code):
    try:
        changed = [name for name, table in tables_after(code).items() if table != written[name]]
    except (TypeError, IndexError):
        return False

    Path(f"{number}.py").write_text(CALCULATION + code)
    done = subprocess.run([os.environ["PROGRAM"], f"{number}.py", "none.json", "--function", "f"], capture_output=True, text=True)
    if changed:
        assert done.returncode == 1 and f"{changed[0]} isn't a constant" in done.stderr, f"this changes {changed}:\n{code}"
    else:
        assert done.returncode == 0, f"this changes no table:\n{code}{done.stderr}"
    return True


written = tables_after("")
Path("none.json").write_text("{}")
with ThreadPoolExecutor(4) as pool:
    assert sum(pool.map(check, itertools.count(), other_code())) > 2 * len(ROUTES), "Python ran few of the files"
