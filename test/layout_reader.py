"""Turns the two-dimensional text of a sheet into single lines, going only by where things are drawn."""
import re

BRACKETS = {**dict.fromkeys("⎛⎜⎝", "("), **dict.fromkeys("⎞⎟⎠", ")"), **dict.fromkeys("⎡⎢⎣", "["), **dict.fromkeys("⎤⎥⎦", "]")}
BRACE = "{⎧⎪⎩"


def columns(rows, start, end=None):
    return [row[start:end] for row in rows]


def padded(text):
    lines = text.split("\n")
    return [line.ljust(max(map(len, lines))) for line in lines]


def is_blank(rows):
    return not "".join(rows).strip()


def indent(row):
    return len(row) - len(row.lstrip())


def strips(rows):
    """Yields where each line of writing starts and ends. One with a fraction or a power takes several rows."""
    for run in re.finditer("x+", "".join("x" if row.strip() else " " for row in rows)):
        group = rows[run.start():run.end()]
        if set("".join(group)) & {"─", *BRACKETS, *BRACE} or indent(group[0]) > min(map(indent, group)):
            yield run.span()
        else:
            yield from ((at, at + 1) for at in range(*run.span()))


def items(rows):
    """Splits rows into equations or cases. Each begins at the left edge, and may go on over indented lines."""
    starts = [start for start, end in strips(rows) if "".join(columns(rows[start:end], 0, 1)).strip(" ;")]
    return [rows[start:end] for start, end in zip(starts, starts[1:] + [None])]


def split_off(rows, words):
    """Separates a formula from the note or the test that is set beside it or below it."""
    for at, row in enumerate(rows):
        if note := re.search(rf"(?<=   )({words})", row):
            if row[:note.start()].strip():
                return columns(rows, 0, note.start()), unbroken(columns(rows, note.start()))
            while rows[at - 1].strip() and not rows[at - 1][:note.start()].strip():
                at -= 1
            return rows[:at], unbroken(rows[at:])
    return rows, ""


def split_at_brace(rows):
    """The line before a brace and the cases after it, or else the whole line and None."""
    for row in rows:
        if brace := re.search(f"[{BRACE}]", row):
            return unbroken(columns(rows, 0, brace.start())), items(columns(rows, brace.end() + 1))
    return unbroken(rows), None


def unbroken(rows):
    line = " ".join(flat(rows[start:end]) for start, end in strips(rows))
    return " ".join(line.split()).replace(" ,", ",")


def flat(rows):
    """Writes stacked text on one line, with fractions and exponents in brackets of their own.

    A sign with limits becomes ∑{letter}{last position}.
    """
    base = next(at for column in zip(*rows) for at, char in enumerate(column) if char != " " and char not in BRACKETS)
    line = ""
    for run in re.finditer(r"(?<==) +(∑|∏|min|max) +|─+| +|.", rows[base]):
        above, below = columns(rows[:base], *run.span()), columns(rows[base + 1:], *run.span())
        if run[1]:
            letter = re.fullmatch(r"(\S+) = 1", flat(below))[1]
            line += f" {run[1]}{{{letter}}}{{{flat(above)}}}"
        elif run[0][0] == "─":
            line += f"(({flat(above)})/({flat(below)}))"
        elif run[0][0] == " " and not is_blank(above):
            line += f"**({flat(above)}){run[0]}"
        else:
            assert run[0] in BRACKETS or is_blank(above + below), "something is drawn that belongs to nothing"
            line += BRACKETS.get(run[0], run[0])
    return line.strip()
