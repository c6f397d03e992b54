#!/usr/bin/env python3
"""Adds to three totals in random branches with comments, and reads what the glossary says of each total.

A comment may only describe a total that its branch adds to, unless it's labelled as one case's. A sum that
only counts where one branch is taken has to have that branch's comments. No comment may be lost.
"""
import random
import re
import sys
from concurrent.futures import ThreadPoolExecutor

sys.dont_write_bytecode = True
from command import review

TOTALS = ["back", "charity", "fund"]


class Writer:
    def __init__(self, seed):
        self.random = random.Random(seed)
        self.describes = {}  # The totals that each comment's branch adds to.
        self.headings = {total: [] for total in TOTALS}  # The comments on the `if`s around each addition.
        self.tests = 0
        self.is_sum = self.random.random() < 0.75  # Otherwise each addition is a value of its own.

    def note(self, totals):
        self.describes[f"Note{len(self.describes)}"] = totals
        return [*self.describes][-1]

    def commented(self, line, totals):
        """Returns the lines and their comments."""
        above, beside = ([self.note(totals)] if self.random.random() < 0.4 else [] for _ in range(2))
        return [f"# {note}" for note in above] + ["  # ".join([line, *beside])], above + beside

    def block(self, depth, headings, adds):
        """The totals that it adds to are put in `adds`."""
        lines = []
        for _ in range(self.random.choice([1, 1, 2])):
            total = self.random.choice(TOTALS)
            match self.random.choice(["if"] * 4 * depth + ["add", "add", "pass", "nothing"]):
                case "if":
                    lines += self.branches(depth, headings, adds)
                case "add":
                    adds.add(total)
                    self.headings[total].append(headings)
                    lines += self.commented(f"{total} += m.paid", {total})[0]
                case "pass":
                    lines += self.commented("pass", adds)[0]
                case "nothing":
                    adds.update([] if self.is_sum else [total])
                    lines += self.commented(f"{total} += 0", set() if self.is_sum else {total})[0]
        return lines

    def branches(self, depth, headings, adds):
        lines = []
        for at, word in enumerate(self.random.choice([["if"], ["if", "else"], ["if", "elif"], ["if", "elif", "else"]])):
            self.tests += 1
            own = set()
            header, notes = self.commented("else:" if word == "else" else f"{word} m.paid % {self.tests + 1}:", own)
            body = self.block(depth - 1, headings + notes, own)
            if at == 0 and self.random.random() < 0.4:
                body += self.commented("continue", own)[0]
            if self.random.random() < 0.2:
                body += ["pass", f"# {self.note(own)}"]
            lines += header + ["    " + line for line in body]
            adds |= own
        return lines


def check(seed):
    writer = Writer(seed)
    loop = "for m in members:" if writer.is_sum else "for m in [members[0], members[1]]:"
    body = [loop, *("    " + line for line in writer.block(2, [], set()))]
    code = "\n    ".join(["def f(members):", *(f"{total} = 0" for total in TOTALS), *body, f"return {', '.join(TOTALS)}"])
    done = review(code, {"members": [{"paid": 6}, {"paid": 35}]}, "--width", 10_000)
    assert done.returncode == 0, f"{done.stderr}{code}"
    sheet = done.stdout

    for note in writer.describes:
        assert re.search(rf"{note}\b", sheet), f"{note} is lost\n{code}"
    for total in filter(writer.headings.get, TOTALS):
        entries = re.findall(rf"(?m)^(?:total_)?{total}\S* +(.*) Formula", sheet)
        unlabelled = {note for entry in entries for note in re.findall(r"Note\d+", re.split("Case|Otherwise", entry)[0])}
        for note in unlabelled:
            assert total in writer.describes[note], f"{note} describes {total}\n{code}"
        match writer.headings[total]:
            case [[*notes]] if writer.is_sum and f"{total}_term" not in sheet:
                assert set(notes) <= unlabelled, f"{total} lacks one of {notes}\n{code}"


with ThreadPoolExecutor(4) as pool:
    list(pool.map(check, range(300)))
