#!/usr/bin/env python3
"""Builds records whose field goes through constructors, base classes and helpers, and sees in Python what it ends up as.

The field may be shown as an input just if it's always what the record was given. It may get a property's
formula just if no other kind of record in the file has that field.
"""
import itertools
import sys
import textwrap
from concurrent.futures import ThreadPoolExecutor

sys.dont_write_bytecode = True
from command import review

START = """\
import collections, dataclasses, types, typing
from dataclasses import dataclass
def f(m): return m.paid[0]
"""

# Each of these is a place in a constructor, which has kept the field before it gets there.
PLACES = [
    "{action}",
    "if len(paid) > 1:\n    {action}",
    "if len(paid) < 2:\n    pass\nelse:\n    {action}",
    "if len(paid) < 2:\n    return\n{action}",
    "if other is not None and len(paid) > 1:\n    {action}",
    "for _ in paid[1:]:\n    {action}",
    "try:\n    paid[2]\nexcept IndexError:\n    {action}",
    "match paid:\n    case [_, _]:\n        {action}",
]
OWN_ACTIONS = [
    "self.paid = other", "self.paid = []", "self.paid = list(other)", "setattr(self, 'paid', other)",
    "self.paid, self.other = other, paid", "self.paid.append(10)", "self.paid.sort()", "self.paid[0] = 10",
    "del self.paid[0]", "self.paid += other", "self.add_fee()",
    "self.paid = list(paid)", "self.other = other", "self.other = sorted(self.paid)", "assert paid",
]
# These only stand in for a value that is left out, or check one.
ORDINARY = [
    "if paid is None:\n    self.paid = []\nelse:\n    self.paid = paid",
    "if not paid:\n    raise ValueError()\nself.paid = paid",
]

BASES = [
    "class Base:\n    def __init__(self, name, paid): self.name, self.paid = name, paid",
    "class Base:\n    def __init__(me, name, paid=None):\n        if paid is None:\n            me.paid = []\n        else:\n            me.paid = paid",
    "@dataclass\nclass Base:\n    name: str\n    paid: list",
    "@dataclass\nclass Named:\n    name: str\n@dataclass\nclass Base(Named):\n    paid: list",
    "class Top:\n    def __init__(self, amounts): self.paid = amounts\nclass Base(Top):\n    def __init__(self, name, paid): super().__init__(paid)",
    "class Top:\n    def __init__(self, name, paid): self.paid = paid\nclass Base(Top): pass",
    "class Top:\n    def __init__(self, name, paid): self.paid = paid\nclass Base(Top):\n    def __init__(self, *args, **more): super().__init__(*args, **more)",
    "from library import Base",
]
CALLS = [
    "super().__init__(name.strip(), {})", "super(Member, self).__init__(name, paid={})", "Base.__init__(self, name, {})",
    "paid = {}; super().__init__(name, paid)", "if paid is None: paid = []\n        super().__init__(name, {})",
    "super().__init__(*[name, {}])",
]
VALUES = ["paid", "list(paid)", "paid[:1]", "[5]"]

# Each is the constructor's last line, and then any more of the class and of the file.
HELPERS = [
    "rule(self)\ndef rule(m): {}",
    "rule(0, m=self)\ndef rule(n, m): {}",
    "outer(self)\ndef outer(x): rule(x, 1)\ndef rule(m, n): {}",
    "self.rule(1)\n    def rule(m, n): {}",
    "Rules.rule(self, 1)\nclass Rules:\n    @staticmethod\n    def rule(m, n): {}",
    "[each(self) for each in RULES]\ndef rule(m): {}\nRULES = [rule]",
    "m = self; {}",
]
ACTIONS = [
    "m.paid = m.paid[:1]", "m.paid = [5]", "setattr(m, 'paid', m.paid[:1])", "m.paid += [5]", "m.paid.append(5)",
    "xs = m.paid; xs.sort()", "xs = m.paid; xs += [5]", "m.__dict__['paid'] = [5]", "vars(m).update(paid=[5])",
    "m.other = sorted(m.paid)", "xs = list(m.paid); xs.sort()", "x = m.paid[0]; x += 1", "assert m.paid",
]
CONSTRUCTORS = [
    "self.keep({})\n    def keep(self, amounts): self.paid = amounts",
    "keep(self, {})\ndef keep(m, paid): m.paid = paid",
    "self.keep(paid)\n        if len(paid) > 1: self.keep([5])\n    def keep(self, amounts): self.paid = amounts",
    "self.paid = paid; self.reset()\n    def reset(self): self.paid = []",
    "self.reset(); self.paid = {}\n    def reset(self): self.paid = []",
    "paid.sort(); self.paid = {}",
    "self.paid = paid; trim({})\ndef trim(xs): del xs[1:]",
]
# What the rest of the file does to a record `m` that it has been given.
AFTERWARDS = ["m.paid = m.paid[:1]", "m.paid.sort()", "m.keep(m.paid[:1])", "m.other = m.paid[:1]", "len(m.paid)"]
# These are how a caller gives a new record its inputs.
FILLING = ["m.paid = [int(x) for x in text]", "m.keep([5])", "m.paid.append(5)"]
PLAIN = "class Member:\n    def __init__(self, name, paid): self.paid = paid\n    def keep(self, paid): self.paid = paid\n"

OTHER_RECORDS = [
    "Claim = collections.namedtuple('Claim', 'amount {}')", "Claim = collections.namedtuple('Claim', 'amount,{}')",
    "Claim = collections.namedtuple('Claim', field_names=['amount', '{}'])",
    "from collections import namedtuple as nt\nClaim = nt('Claim', ('amount', '{}'))",
    "NAMES = 'amount {}'\nClaim = collections.namedtuple('Claim', NAMES)",
    "class Claim(collections.namedtuple('Base', 'amount {}')): pass",
    "Claim = typing.NamedTuple('Claim', [('amount', int), ('{}', list)])",
    "Claim = dataclasses.make_dataclass('Claim', ['amount', ('{}', list)])",
    "def Claim(a, b): return types.SimpleNamespace(amount=a, {}=b)",
    "class Plain: pass\ndef Claim(a, b):\n    c = Plain()\n    c.{} = b\n    return c",
]
WITH_PROPERTY = "class Member:\n    @property\n    def paid(self): return self.amounts\n"


def run(code):
    names = {}
    exec(START + code.replace("from library import Base", BASES[0]), names)
    return names


def keeps_paid(code):
    names = run(code)
    records = [(names["Member"]("Ali", list(paid)), paid) for paid in ([1], [2, 1])]
    for record, _ in records:
        names.get("afterwards", id)(record)
    return all(record.paid == paid for record, paid in records)


def can_be_told(base, call):
    """After a *, it isn't known which argument is the field. Such a file only has to be refused if it's changed."""
    return "*[" not in call and not ("*args" in base and "strip" in call)


def with_constructor(body):
    return "\n".join([
        "class Member:",
        "    def add_payment(self, amount): self.paid.append(amount)",
        *["    def add_fee(self): self.paid.append(10)"] * ("add_fee" in body),
        "    def __init__(self, other, paid):",
        textwrap.indent(body, " " * 8),
    ])


def cases():
    """Yields each file, and whether it has to get a sheet."""
    bodies = ["self.paid = paid\n" + place.format(action=action) for place, action in itertools.product(PLACES, OWN_ACTIONS)]
    files = [with_constructor(body) for body in bodies + ORDINARY]
    member = "class Member{}:\n    def __init__(self, name, paid):\n        {}\n"
    files += [
        f"{base}\n" + member.format("(Base)", call.format(value))
        for base, call, value in itertools.product(BASES, CALLS, VALUES) if can_be_told(base, call) or "[" in value
    ]
    files += [member.format("", "self.paid = paid; " + helper.format(action)) for helper, action in itertools.product(HELPERS, ACTIONS)]
    files += sorted({member.format("", body.format(value)) for body, value in itertools.product(CONSTRUCTORS, VALUES)})
    files += [f"{PLAIN}def afterwards(m): {action}" for action in AFTERWARDS]
    files += [f"{PLAIN}def afterwards(x, n=0):\n    for m in [x]: {action}" for action in AFTERWARDS]
    yield from ((code, keeps_paid(code)) for code in files)

    for header, action in itertools.product(["def load(text):", "if __name__ == '__main__':"], FILLING):
        yield PLAIN + header + textwrap.indent(f"\nm = Member('Ali', [])\n{action}", "    "), True
    yield PLAIN + "class Deficit(ValueError):\n    def __init__(self, paid): super().__init__(f'{paid} is short')", True

    for other, name in itertools.product(OTHER_RECORDS, ["paid", "due"]):
        code = WITH_PROPERTY + other.format(name)
        yield code, not hasattr(run(code)["Claim"](1, [2]), "paid")


def check(case):
    code, has_sheet = case
    done = review(START + code, {"m": {"paid": [1], "amounts": [1]}}, "--function", "f")
    if has_sheet:
        assert done.returncode == 0, f"this only keeps the field:\n{code}\n{done.stderr}"
    else:
        assert done.returncode == 1 and "paid is neither an input" in done.stderr, f"this has another rule for the field:\n{code}"


with ThreadPoolExecutor(4) as pool:
    list(pool.map(check, cases()))
