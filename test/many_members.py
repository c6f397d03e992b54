#!/usr/bin/env python3
"""Usual ways of writing a calculation, each on many members. Each takes a few seconds at most.

One whose time grows much faster than the number of members takes minutes, and is stopped.
"""
import json
import random
import sys

sys.dont_write_bytecode = True
from command import review

CPU_SECONDS = 30

LOOKUPS = [
    "return [paid[m.name] for m in members]",
    "return [claims.get(m.name, 0) for m in members]",
    "return [m.paid for m in members if m.name not in lapsed]",
    "weights = {m.name: m.paid for m in members if m.claims > 9}\n return [weights.get(m.name, 0) for m in members]",
    "names = [m.name for m in members]\n return [name in names for name in lapsed]",
]
FRACTIONS = [
    "total = sum(m.claims / m.paid for m in members)\n return [round(m.paid / total, 2) for m in members]",
    "total = sum(1 / m.paid for m in members)\n return [m.paid * total - m.claims for m in members]",
    "left = 0\n for m in members: left = max(left + m.claims / m.paid - 0.05, 0)\n return left",
    "total = sum(m.claims / m.paid for m in members)\n return [m.name for m in sorted(members, key=lambda m: m.paid / total)]",
]

SEN = """total = sum(m.claims for m in members)
 sen = [10**8 * m.claims // total for m in members]
 left = 10**8 - sum(sen)
 order = sorted(range(len(sen)), key=lambda i: 10**8 * members[i].claims % total, reverse=True)
 """
HANDOUTS = [
    SEN + "for i in order[:left]: sen[i] += 1\n return sen",
    SEN + "for k in range(left): sen[order[k]] += 1\n return sen",
    SEN + "for i in order:\n  if left > 0: sen[i] += 1; left -= 1\n return sen",
    "d = dict(paid)\n d[max(d, key=d.get)] += 1\n for name in lapsed[:99]: d[name] -= 1\n return d",
    "kept = sorted((m for m in members if m.claims > 9), key=lambda m: (-m.claims, m.name))\n"
    " return [k * m.paid for k, m in enumerate(m for m in kept if m.paid > 999)]",
    "kept = [m.paid for m in members if m.claims > 9]\n return [k * (x - kept[k - 1 if k else 0]) for k, x in enumerate(kept)]",
]


def inputs(count):
    draw = random.Random(0).randint
    members = [{"name": f"M{n}", "paid": draw(50_000, 500_000) / 100, "claims": draw(0, 500)} for n in range(count)]
    return {
        "members": members,
        "paid": {member["name"]: member["paid"] for member in members},
        "claims": {member["name"]: member["claims"] for member in members[::2]},
        "lapsed": [member["name"] for member in members[::-1]],
    }


for bodies, count in [(LOOKUPS, 30_000), (FRACTIONS, 10_000), (HANDOUTS, 20_000)]:
    example = json.dumps(inputs(count))
    for body in bodies:
        done = review(f"def f(members, paid, claims, lapsed):\n {body}\n", example, cpu_seconds=CPU_SECONDS)
        assert done.returncode == 0, f"no sheet for {count} members in {CPU_SECONDS} s: {body}\n{done.stderr}"
