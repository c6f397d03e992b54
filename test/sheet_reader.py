"""Reads a printed sheet as a person would, from its two-dimensional text alone.

It shares nothing with the program. The sheet has to be wide enough that no line is broken.
"""
import functools
import math
import re
from fractions import Fraction

BRACKETS = {**dict.fromkeys("⎛⎜⎝", "("), **dict.fromkeys("⎞⎟⎠", ")"), **dict.fromkeys("⎡⎢⎣", "["), **dict.fromkeys("⎤⎥⎦", "]")}
SIGNS = {"×": "*", "−": "-", ";": ",", "=": "==", "≠": "!=", "≤": "<=", "≥": ">=", "≈": ""}
WORDS = {"and": "and", "or": "or", "not": "not", "yes": "True", "no": "False"}
FUNCTIONS = {
    "min": min, "max": max, "abs": abs, "mod": lambda a, b: a % b,
    "floor": lambda x: Fraction(math.floor(x)),
    "ceiling": lambda x: Fraction(math.ceil(x)),
    "whole_part": lambda x: Fraction(int(x)),
    "round_half_even": lambda x, places: round(x, int(places)),
}
GATHERS = {"∑": sum, "∏": math.prod, "min": min, "max": max}
SYMBOL = r"[^\W\d][\w₀-₉]*"


def columns(rows, start, end=None):
    return [row[start:end] for row in rows]


def padded(text):
    lines = text.split("\n")
    return [line.ljust(max(map(len, lines))) for line in lines]


def is_blank(rows):
    return not "".join(rows).strip()


def flat(rows, base=None):
    """Writes stacked text on one line, with fractions and exponents in brackets of their own."""
    if base is None:
        base = next(at for column in zip(*rows) for at, char in enumerate(column) if char != " " and char not in BRACKETS)
    line = ""
    for run in re.finditer(r"─+| +|.", rows[base]):
        above, below = columns(rows[:base], *run.span()), columns(rows[base + 1:], *run.span())
        if run[0][0] == "─":
            line += f"(({flat(above)})/({flat(below)}))"
        elif run[0][0] == " " and not is_blank(above):
            line += f"**({flat(above)}){run[0]}"
        else:
            line += BRACKETS.get(run[0], run[0])
    return line


@functools.cache
def compiled(line):
    def token(match):
        number, word, bracket = match[1], match[2], match[3]
        if number:
            return f"Fraction('{number.replace(',', '')}')"
        if not word:
            return SIGNS[match[0]]
        if word in WORDS or word in FUNCTIONS:
            return WORDS.get(word, word)
        return f"value('{word}'," if bracket else f"value('{word}')"

    source = re.sub(rf"(\d[\d,.]*)|({SYMBOL})(\[)?|[{''.join(SIGNS)}]", token, line)
    return compile(source.replace("]", ")").strip(), line, "eval")


def equations(section):
    """Yields each equation's symbol and subscripts, its right side, the baseline of that, and whether it has a number."""
    margin = len(re.findall(r"(?m)^\(\d+\)", section)[-1]) + 2
    for paragraph in section.strip("\n").split("\n\n"):
        rows = columns(padded(paragraph), margin)
        heads = [(at, head) for at, row in enumerate(rows) if (head := re.match(rf"({SYMBOL})(?:\[([^]]*)\])? +[=≈] ", row))]
        for at, head in heads:
            own, base = (rows, at) if len(heads) == 1 else ([rows[at]], 0)
            subscripts = head[2].split("; ") if head[2] else []
            yield head[1], subscripts, columns(own, head.end()), base, bool(re.search(r"(?m)^\(\d+\) ", paragraph))


class Sheet:
    def __init__(self, text, inputs):
        """`inputs` has each parameter of the example, which are numbers and lists of numbers."""
        self.inputs, self.formulas, self.starts, self.known = inputs, {}, {}, {}
        self.method, glossary, self.example = re.search(
            r"(?s)The method\n-+\n(.*)\nGlossary\n-+\n(.*)\nWorked example\n-+\n(.*)\nHow to read", text
        ).groups()
        self.sources = dict(re.findall(rf"(?m)^({SYMBOL})\S*(?: \S+\])* .*Input: (.*)\.$", glossary))
        symbols = re.findall(rf"(?m)^({SYMBOL})\S* ", glossary.split("\n\n")[0])
        assert len(symbols) == len(set(symbols)), "a symbol is in the glossary twice"
        for symbol, subscripts, rows, base, _ in equations(self.method.split("The result is:")[0]):
            table = self.starts if subscripts[-1:] == ["0"] else self.formulas
            assert symbol not in table and symbol not in self.sources, f"{symbol} is defined twice"
            note = re.search(r"    for each ", rows[base])
            table[symbol] = (subscripts, columns(rows, 0, note and note.start()), base)

    def evaluate(self, line, at):
        def value(symbol, *positions):
            return Fraction(at[symbol]) if symbol in at else self.value(symbol, *map(int, positions))

        return eval(compiled(line), {"Fraction": Fraction, "value": value, **FUNCTIONS})

    def value(self, symbol, *positions):
        if symbol in self.sources:
            given = self.inputs[self.sources[symbol].split()[-1]]
            return Fraction(len(given)) if "size" in self.sources[symbol] else given[positions[0] - 1] if positions else given
        if (symbol, positions) not in self.known:
            letters, rows, base = (self.starts if positions[-1:] == (0,) else self.formulas)[symbol]
            self.known[symbol, positions] = self.formula(rows, base, dict(zip(letters, positions, strict=True)))
        return self.known[symbol, positions]

    def formula(self, rows, base, at):
        if rows[0][0] in "⎧{":
            return self.cases(columns(rows, 1), at)
        if sign := re.match(r" +(∑|∏|min|max) +", rows[base]):
            letter = rows[base + 1][:sign.end()].split()[0]
            last = flat(columns(rows[:base], 0, sign.end()))
            term, _, test = flat(columns(rows, sign.end()), base).partition("counting only where")
            return Fraction(GATHERS[sign[1]](self.terms(term, letter, last, test, at)))
        line = flat(rows, base)
        if search := re.fullmatch(r"(.*) for (some|every) (\S+) from 1 to (.*?)(?:, where (.*))?", line):
            term, which, letter, last, test = search.groups()
            return (any if which == "some" else all)(self.terms(term, letter, last, test, at))
        return self.evaluate(line, at)

    def terms(self, term, letter, last, test, at):
        assert letter not in at, f"{letter} counts two things at once"
        for position in range(1, int(self.evaluate(last, at)) + 1):
            here = {**at, letter: position}
            if self.evaluate(test or "yes", here):
                yield self.evaluate(term, here)

    def cases(self, rows, at):
        groups = [[]]
        for row in rows:
            groups[-1].append(row) if row.strip() else groups.append([])
        for group in groups if len(groups) > 1 else [[row] for row in rows]:
            value, test = re.split(r" if | otherwise", flat(group))
            if self.evaluate(test.strip() or "yes", at):
                return self.evaluate(value, at)

    def results(self):
        """What the method's formulas give for the symbols that it names as the result."""
        paragraphs = self.method.split("The result is:")[1].strip("\n").split("\n\n")
        blocks = [padded(text) for text in paragraphs] if len(paragraphs) > 1 else [[row] for row in padded(paragraphs[0])]
        for line in map(flat, blocks):
            if each := re.fullmatch(r"(.*) for each (\S+) from 1 to (.*?)(?:, where (.*))?", line):
                yield from self.terms(*each.groups(), {})
            else:
                yield self.evaluate(line, {})

    def worked_lines(self):
        """Yields the exact value of each symbol in the worked example, the sums printed for it, and their reasons."""
        for symbol, subscripts, rows, base, is_numbered in equations(self.example.split("So the result is:")[0]):
            if not is_numbered and all(subscript.isdigit() for subscript in subscripts):
                line, _, reason = flat(rows, base).partition("because")
                yield self.value(symbol, *map(int, subscripts)), re.split(r" [=≈] (?=[^=]*$)", line), reason
