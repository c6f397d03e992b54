"""Reads a printed sheet as a person would, from its text alone. It shares nothing with the program."""
import functools
import math
import re
from fractions import Fraction
from typing import NamedTuple

from layout_reader import columns, items, padded, split_at_brace, split_off, unbroken

SIGNS = {"×": "*", "−": "-", ";": ",", "=": "==", "≠": "!=", "≤": "<=", "≥": ">=", "≈": ""}
WORDS = {"and": "and", "or": "or", "not": "not", "yes": "True", "no": "False"}
FUNCTIONS = {
    "min": min, "max": max, "abs": abs, "mod": lambda a, b: a % b,
    "floor": lambda x: Fraction(math.floor(x)),
    "ceiling": lambda x: Fraction(math.ceil(x)),
    "whole_part": lambda x: Fraction(int(x)),
    "round_half_even": lambda x, places: round(x, int(places)),
}
GATHERS = {"∑": sum, "∏": math.prod, "min": min, "max": max}
SYMBOL = r"[^\W\d][\w₀-₉]*"
HEAD = rf"({SYMBOL})(?:\[([^]]*)\])?"


@functools.cache
def compiled(line):
    def token(match):
        number, word, bracket = match[1], match[2], match[3]
        if number:
            return f"Fraction('{number.replace(',', '')}')"
        if not word:
            return SIGNS[match[0]]
        if word in WORDS or word in FUNCTIONS:
            return WORDS.get(word, word)
        return f"value('{word}'," if bracket else f"value('{word}')"

    source = re.sub(rf"(\d[\d,.]*)|({SYMBOL})(\[)?|[{''.join(SIGNS)}]", token, line)
    return compile(source.replace("]", ")").strip(), line, "eval")


class Equation(NamedTuple):
    symbol: str
    subscripts: tuple
    right: str  # From its = or ≈ on.
    cases: list  # Each value with its test.
    counting: str  # The test that a sum's terms have to pass.
    scope: str


def equations(rows):
    for item in items(rows):
        item, scope = split_off(item, "for each ")
        item, counting = split_off(item, "counting only where ")
        line, cases = split_at_brace(item)
        if head := re.fullmatch(rf"{HEAD} ([=≈].*)", line):  # Anything else is a caption.
            cases = [(unbroken(value), test) for value, test in (split_off(case, "if |otherwise") for case in cases or [])]
            assert all(test != "otherwise" for _, test in cases[:-1]), "a case comes after the one for otherwise"
            subscripts = tuple(head[2].split("; ")) if head[2] else ()
            yield Equation(head[1], subscripts, head[3], cases, counting.removeprefix("counting only "), scope)


class Sheet:
    def __init__(self, text, inputs):
        """`inputs` has each parameter of the example, which are numbers and lists of numbers."""
        self.inputs, self.formulas, self.starts, self.known = inputs, {}, {}, {}
        method, self.outputs, glossary, self.example = re.search(
            r"(?s)The method\n-+\n(.*)The result is:\n(.*)\nGlossary\n-+\n\n(.*)\nWorked example\n-+\n(.*)\nHow to read", text
        ).groups()
        self.margin = len(re.findall(r"(?m)^\(\d+\)", "(0)\n" + method)[-1]) + 2

        entries = [" ".join(entry.split()) for entry in re.split(r"\n(?=\S)", glossary.split("\n\n")[0])]
        symbols = [re.match(SYMBOL, entry)[0] for entry in entries]
        assert len(symbols) == len(set(symbols)), "a symbol is in the glossary twice"
        self.sources = {symbol: entry.split("Input: ")[1][:-1] for symbol, entry in zip(symbols, entries) if "Input: " in entry}

        for equation in equations(self.body(method)):
            symbol, table = equation.symbol, self.table_for(equation)
            assert symbol not in table and symbol not in self.sources, f"{symbol} is defined twice"
            assert symbol in symbols, f"{symbol} isn't in the glossary"
            table[symbol] = equation

    def body(self, section):
        return columns(padded(section), self.margin)

    def table_for(self, equation):
        return self.starts if equation.subscripts[-1:] == ("0",) else self.formulas

    def evaluate(self, line, at):
        def value(symbol, *positions):
            return Fraction(at[symbol]) if symbol in at else self.value(symbol, *map(int, positions))

        return eval(compiled(line), {"Fraction": Fraction, "value": value, **FUNCTIONS})

    def value(self, symbol, *positions):
        if symbol in self.sources:
            given = self.inputs[self.sources[symbol].split()[-1]]
            return Fraction(len(given)) if "size" in self.sources[symbol] else given[positions[0] - 1] if positions else given
        if (symbol, positions) not in self.known:
            equation = (self.starts if positions[-1:] == (0,) else self.formulas)[symbol]
            at = dict(zip(equation.subscripts, positions, strict=True))
            for letter, last in re.findall(r"for each (\S+) from 1 to (.*?)(?:, |$)", equation.scope):
                assert 1 <= at[letter] <= self.evaluate(last, at), f"{symbol} has no formula at {positions}"
            self.known[symbol, positions] = self.formula(equation, at)
        return self.known[symbol, positions]

    def formula(self, equation, at):
        for value, test in equation.cases:
            if test == "otherwise" or self.evaluate(test.removeprefix("if "), at):
                return self.evaluate(value, at)
        assert not equation.cases, f"no case of {equation.symbol} applies"

        line = equation.right.removeprefix("= ")
        if gathered := re.fullmatch(r"(∑|∏|min|max)\{(.*)\}\{(.*)\}(.*)", line):
            sign, letter, last, term = gathered.groups()
            scope = f"{letter} from 1 to {last}, {equation.counting or 'yes'}"
            return Fraction(GATHERS[sign](self.terms(term, scope, at)))
        if search := re.fullmatch(r"(.*) for (some|every) (.*)", line):
            return (any if search[2] == "some" else all)(self.terms(search[1], search[3], at))
        return self.evaluate(line, at)

    def places(self, scope, at):
        """Yields the positions that are meant by words such as "i from 1 to n, where x[i] > 0"."""
        phrase, _, rest = scope.partition(", ")
        if not phrase:
            yield at
        elif counter := re.search(r"(\S+) from 1 to (.*)", phrase):
            assert counter[1] not in at, f"{counter[1]} counts two things at once"
            for position in range(1, int(self.evaluate(counter[2], at)) + 1):
                yield from self.places(rest, {**at, counter[1]: position})
        elif self.evaluate(phrase.removeprefix("where "), at):
            yield from self.places(rest, at)

    def terms(self, term, scope, at):
        return (self.evaluate(term, here) for here in self.places(scope, at))

    def results(self):
        """What the method's formulas give for the symbols that it names as the result."""
        for item in items(self.body(self.outputs)):
            symbol, scope = split_off(item, "for each ")
            yield from self.terms(unbroken(symbol), scope, {})

    def worked_lines(self):
        """Yields the exact value of each symbol in the worked example, the sums printed for it, and their reasons."""
        unseen = [*self.starts.values(), *self.formulas.values()]
        for equation in equations(self.body(self.example.split("So the result is:")[0])):
            if equation in unseen:
                unseen.remove(equation)
            else:
                line, *reasons = re.split(r" (?:position \d+ is left out )?because ", equation.right)
                value = self.value(equation.symbol, *map(int, equation.subscripts))
                yield value, re.split(r" ?[=≈] ", line)[1:], reasons
        assert not unseen, f"the worked example doesn't repeat {unseen[0].symbol}"
