#!/usr/bin/env python3
"""Renames the symbols of random calculations, and compares each sheet with the one that has the code's names.

With its old names put back, the sheet has to have the same words and figures. Read as it's printed, with its
lines both whole and broken, it has to give the same results. To try more: renaming.py FIRST_SEED COUNT
"""
import re
import sys

sys.dont_write_bytecode = True
import last_sen
from against_python import check_worked_example
from command import review
from exact_python import exact_inputs
from programs import MemberWriter, Writer
from seeds import check_seeds
from sheet_reader import SYMBOL, Sheet

NEW_NAME = r"(?:Z|wajaran_yang_bersih|权重|index)_\d+_"


def run(source, given, width, renames):
    options = [word for old, new in renames.items() for word in ("--rename", f"{old}={new}")]
    return review(source, given, "--function", "f", "--width", width, *options)


def parts(text):
    """What is before the glossary's entries, the entries by symbol, its lists, the example and the notation."""
    start, entries, *rest = re.fullmatch(r"(?s)(.*\nGlossary\n-+\n\n)(.*?)\n\n(.*?)(Worked example\n.*)(How to read.*)", text).groups()
    return start, {re.match(SYMBOL, entry)[0]: entry for entry in re.split(r"\n(?=\S)", entries)}, *rest


def without_spacing(text):
    return re.sub("─+", "─", text).replace(" ", "").replace("\n", "")


def check_words(plain, renamed, renames):
    old_names = {new: old for old, new in renames.items()}
    restored = lambda text: without_spacing(re.sub(NEW_NAME, lambda name: old_names[name[0]], text))
    (start, entries, lists, example, notation), new = parts(plain), parts(renamed)
    assert restored(new[0]) == without_spacing(start), "the method has changed"
    assert restored(new[3]) == without_spacing(example), "the worked example has changed"
    assert (new[2], new[4]) == (lists, notation), "something that isn't a symbol has changed"

    heads = [entry.split()[0].lower() for entry in new[1].values()]
    assert heads == sorted(heads) and len(heads) == len(entries), "the glossary isn't in order"
    for old, entry in entries.items():
        ending = f"Renamed from {old}." if old in renames else ""
        assert restored(new[1][renames.get(old, old)]) == without_spacing(entry + ending), f"wrong entry for {old}"


def check(writer, source, given):
    """Returns whether there was a sheet to check."""
    plain = run(source, given, 10_000, {})
    if plain.returncode == 1:
        return False
    results = list(Sheet(plain.stdout, exact_inputs(given)).results())

    # The reader knows a counter by its name.
    renames, share = {}, writer.pick(0.3, 1)
    for number, (old, entry) in enumerate(parts(plain.stdout)[1].items()):
        word = "index" if re.search("A counter|A position in", entry) else writer.pick("Z", "wajaran_yang_bersih", "权重")
        if writer.random.random() < share:
            renames[old] = f"{word}_{number}_"

    for width in (10_000, writer.pick(40, 60, 80)):
        done = run(source, given, width, renames)
        assert done.returncode == 0, done.stderr
        if width == 10_000:
            check_words(plain.stdout, done.stdout, renames)
        sheet = Sheet(done.stdout, exact_inputs(given))
        assert list(sheet.results()) == results, "the formulas give other results"
        check_worked_example(sheet, results, 4)
    return True


if __name__ == "__main__":
    check_seeds(check, [Writer, MemberWriter, last_sen.Writer], 50)
