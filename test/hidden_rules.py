#!/usr/bin/env python3
"""Builds records of classes that do various things to a field, and sees in Python what the field ends up as.

The field may be shown as an input just if it's always what the record was given.
"""
import itertools
import os
import subprocess
import textwrap
from pathlib import Path

# Each place has {action} in it. The record keeps its claims before it gets there.
PLACES = [
    "{action}",
    "if len(claims) > 1:\n    {action}",
    "if len(claims) < 2:\n    pass\nelse:\n    {action}",
    "if len(claims) < 2:\n    return\n{action}",
    "if other is not None and len(claims) > 1:\n    {action}",
    "for _ in claims[1:]:\n    {action}",
    "try:\n    claims[2]\nexcept IndexError:\n    {action}",
    "match claims:\n    case [_, _]:\n        {action}",
]
ACTIONS = [
    "self.claims = other", "self.claims = []", "self.claims = list(other)", "setattr(self, 'claims', other)",
    "self.claims, self.other = other, claims", "self.claims.append(10)", "self.claims.sort()", "self.claims[0] = 10",
    "del self.claims[0]", "self.claims += other", "self.add_fee()",
    "self.claims = list(claims)", "self.other = other", "self.other = sorted(self.claims)", "assert claims",
]
# These only stand in for a value that is left out, or check one.
ORDINARY = [
    "if claims is None:\n    self.claims = []\nelse:\n    self.claims = claims",
    "if not claims:\n    raise ValueError()\nself.claims = claims",
]


def source(body):
    return "\n".join([
        "def f(member): return member.claims[0]",
        "class Member:",
        "    def add_claim(self, amount): self.claims.append(amount)",
        *["    def add_fee(self): self.claims.append(10)"] * ("add_fee" in body),
        "    def __init__(self, claims, other):",
        textwrap.indent(body, " " * 8),
    ])


def keeps_claims(code):
    names = {}
    exec(code, names)
    return all(names["Member"](list(claims), [7]).claims == claims for claims in ([1], [2, 1]))


Path("example.json").write_text('{"member": {"claims": [1]}}')
bodies = ["self.claims = claims\n" + place.format(action=action) for place, action in itertools.product(PLACES, ACTIONS)]
for code in map(source, bodies + ORDINARY):
    Path("code.py").write_text(code)
    done = subprocess.run([os.environ["PROGRAM"], "code.py", "example.json"], capture_output=True, text=True)
    if keeps_claims(code):
        assert done.returncode == 0, f"this only keeps the claims:\n{code}\n{done.stderr}"
    else:
        assert done.returncode == 1 and "claims is neither an input" in done.stderr, f"this changes the claims:\n{code}"
