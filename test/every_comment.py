#!/usr/bin/env python3
"""Puts a comment of its own on many lines of random calculations, and looks for each on the sheet.

One has to be among the other comments, under its line, just if it's nowhere else.
"""
import re
import sys

sys.dont_write_bytecode = True
from command import review
from programs import MemberWriter, Writer


def with_comments(writer, source):
    """Returns the code, and the lines of each function that have a comment."""
    lines, commented, function = [], {"f": [], "helper": []}, None
    for line in source.splitlines():
        line = line.partition("  #")[0]
        if name := re.match(r"def (\w+)", line):
            function = name[1]
        if function and (place := writer.pick("above", "beside", None)):
            number = len(lines) + 1
            commented[function].append(number)
            if place == "above":
                lines.append(f"# Note{number}.")
            else:
                line += f"  # Note{number}."
        lines.append(line)
    return "\n".join(lines), commented


def check(writer):
    """Returns whether there was a sheet to check."""
    code, commented = with_comments(writer, writer.program())
    done = review(code, writer.inputs(), "--function", "f")
    if done.returncode == 1:
        return False

    others = re.search(r"(?s)\nOther comments in the code:\n\n(.+?)\nWorked example\n", done.stdout)
    elsewhere = done.stdout.replace(others[1], "") if others else done.stdout
    expected = commented["f"] if code.count("helper(") == 1 else commented["helper"] + commented["f"]
    missing = [f"Line {line}: Note{line}." for line in expected if f"Note{line}." not in elsewhere]
    listed = [entry.strip() for entry in others[1].splitlines()] if others else []
    assert listed == missing, f"the other comments should be {missing}, and are {listed}\n{code}"
    return True


for kind in (Writer, MemberWriter):
    assert sum(check(kind(seed)) for seed in range(100)) > 50, f"few calculations by {kind.__name__} had a sheet"
