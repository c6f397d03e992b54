#!/usr/bin/env python3
"""Runs files in which other code gets hold of a name that the calculation uses, and may change it.

Python says whether the result has changed. If it has there must be no sheet, and otherwise there must be one.
"""
import itertools
import os
import subprocess
import sys
import textwrap
from concurrent.futures import ThreadPoolExecutor
from pathlib import Path

CALCULATION = """\
import contextlib
import math
from math import floor
RATE = 1
TABLE = {"gold": [2], "basic": [3]}
def bonus(): return 4
def f(): return RATE + TABLE["gold"][-1] * bonus() + math.floor(0.5) + floor(0.5)
"""

# Each of these is tried on a name that the calculation uses, and on one that it doesn't.
REBINDINGS = [
    ("RATE", "{} = 9"), ("RATE", "_, *_, {} = 9, 9"), ("RATE", "for {} in [9]: pass"), ("RATE", "_ = ({} := 9)"),
    ("RATE", "_ = [({} := x) for x in [9]]"), ("RATE", "with contextlib.nullcontext(9) as {}: pass"),
    ("RATE", "from math import pi as {}"), ("RATE", "match 9:\n    case {}: pass"),
    ("bonus", "def {}(): return 9"), ("bonus", "class {}(int): pass"), ("floor", "from math import ceil as {}"),
]
TOP_LEVEL = [("RATE", "_ = ({} := 9)"), ("RATE", "print({} := 9)"), ("RATE", "def other(x=({} := 9)): pass")]

# Ways to get at {value}, and then to do {action} to it under the name t.
ROUTES = [
    "t = {value}\n{action}",
    "u = t = {value}\n{action}",
    "t: dict = {value}\n{action}",
    "u, t = 0, {value}\n{action}",
    "u = {value}\nt = u\n{action}",
    "t = {value} if RATE else None\n{action}",
    "t = None or {value}\n{action}",
    "if t := {value}: {action}",
    "for t in [{value}]: {action}",
    "def load(u, t): {action}\nload(0, {value})",
    "def load(u, *, t): {action}\nload(t={value}, u=0)",
    "def load(t={value}): {action}\nload()",
    "def load(u, t): {action}\nload({value}, {{'gold': [0]}})",
    "def table(): return {value}\nt = table()\n{action}",
    "class Rules:\n    def __init__(self, t): self.t = t\nt = Rules({value}).t\n{action}",
    "class Rules:\n    def load(self, t): {action}\nRules().load({value})",
    "t = dict({value})\nt['gold'] = [0]\nt = [x for x in {value}]\nt.sort()",
]
ACTIONS = [
    "t['gold'] = [9]", "t.update(gold=[9])", "t |= dict(gold=[9])", "t['gold'].append(9)", "t.get('gold')[0] += 9",
    "[row.append(9) for row in t.values()]", "[row.append(9) for _, row in t.items()]",
    "x = t['gold']; x += [9]", "x = t['gold'][0]; x += 9", "x = sorted(t); x.reverse()", "len(t)",
]
OTHERS = ["math.floor = math.ceil", "m = math\nm.floor = m.ceil", "import math\nfrom math import floor"]


def inside(header, code):
    return f"{header}\n{textwrap.indent(code, '    ')}\n"


def other_code():
    main = "if __name__ == '__main__':"
    for name, code in REBINDINGS:
        yield inside(main, code.format(name))
        yield inside(main, code.format("unrelated"))
        yield inside("def main():", code.format(name)) + inside(main, "main()")
        yield inside("def main():", f"global {name}\n{code.format(name)}") + inside(main, "main()")
    for name, code in TOP_LEVEL:
        yield from (code.format(each) + "\n" for each in (name, "unrelated"))
    for code in OTHERS + [route.format(value="TABLE", action=action) for route, action in itertools.product(ROUTES, ACTIONS)]:
        yield inside(main, code)
        yield inside("def main():", code) + inside(main, "main()")


def result(source):
    return subprocess.check_output([sys.executable, "-S", "-c", source + "print(f())"]).split()[-1]


def check(number, code):
    Path(f"{number}.py").write_text(CALCULATION + code)
    done = subprocess.run([os.environ["PROGRAM"], f"{number}.py", "none.json", "--function", "f"], capture_output=True, text=True)
    if result(CALCULATION + code) == unchanged:
        assert done.returncode == 0, f"this changes nothing:\n{code}{done.stderr}"
    else:
        assert done.returncode == 1 and f"{number}.py:7: " in done.stderr, f"this changes the result:\n{code}{done.stderr}"


unchanged = result(CALCULATION)
Path("none.json").write_text("{}")
with ThreadPoolExecutor(4) as pool:
    list(pool.map(check, itertools.count(), other_code()))
