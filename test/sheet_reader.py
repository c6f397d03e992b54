"""Reads a printed sheet as a person would, from its text alone. It shares nothing with the program."""
import copy
import functools
import itertools
import math
import re
import unicodedata
from fractions import Fraction
from typing import NamedTuple

from layout_reader import columns, items, padded, split_at_brace, split_off, unbroken

SIGNS = {"×": "*", "−": "-", ";": ",", "=": "==", "≠": "!=", "≤": "<=", "≥": ">=", "≈": ""}
WORDS = {"and": "and", "or": "or", "not": "not", "yes": "True", "no": "False"}
GATHERS = {"∑": sum, "∏": math.prod, "min": min, "max": max}
SYMBOL = r"[^\W\d][\w₀-₉]*"
HEAD = rf"({SYMBOL})(?:\[([^]]*)\])?"
UNDEFINED = (ZeroDivisionError, LookupError, ValueError)  # What reading a formula raises if it has no value.
SECOND_COLUMN = "ˑ"  # Of a wide letter.
TEXT = "[\ue000-\uf8ff]+"


def to_places(choose):
    """Rounding, by a choice between the two neighbours. `choose` gets the one that is nearer to zero first."""

    def rounded(x, places):
        scaled = x * Fraction(10) ** places
        return choose(scaled, *sorted([math.floor(scaled), math.ceil(scaled)], key=abs)) / Fraction(10) ** places

    return rounded


def nearest(on_tie):
    return to_places(lambda x, a, b: on_tie(a, b) if abs(x - a) == abs(x - b) else min(a, b, key=lambda n: abs(x - n)))


# A function is known by what the sheet says about it, and not by its name.
MEANINGS = {
    "the smallest of its values.": min,
    "the largest of its values.": max,
    "x without its sign.": abs,
    "what is left when a is divided by b. It has the sign of b.": lambda a, b: a % b,
    "the largest whole number that is not above x.": lambda x: Fraction(math.floor(x)),
    "the smallest whole number that is not below x.": lambda x: Fraction(math.ceil(x)),
    "x without its decimals.": lambda x: Fraction(int(x)),
    "x to p decimal places. A tie goes to the even digit.": nearest(lambda inner, outer: outer if inner % 2 else inner),
    "x to p decimal places. A tie goes away from zero.": nearest(lambda inner, outer: outer),
    "x to p decimal places. A tie goes toward zero.": nearest(lambda inner, outer: inner),
    "x to p decimal places, always going away from zero.": to_places(lambda x, inner, outer: outer),
    "x to p decimal places, always going toward zero.": to_places(lambda x, inner, outer: inner),
    "x to p decimal places, never going below x.": to_places(lambda x, a, b: max(a, b)),
    "x to p decimal places, never going above x.": to_places(lambda x, a, b: min(a, b)),
}


def widened(text):
    return "".join(char + SECOND_COLUMN * (unicodedata.east_asian_width(char) == "W") for char in text)


def masked(sheet):
    """The sheet with one character for each column, and its quoted texts, which become private characters."""
    texts = []

    def mask(quoted):
        text = re.sub(r"\\(.)", r"\1", quoted[1])
        if text not in texts:
            texts.append(text)
        return chr(0xE000 + texts.index(text)) * len(widened(quoted[0]))

    return widened(re.sub(r'"((?:[^"\\\n]|\\.)*)"', mask, sheet)), texts


def given(inputs, source, at):
    """Follows words such as "paid of item i of members" into the inputs."""
    here = inputs
    for phrase in reversed(re.findall(r"((?:the name of |the presence of )?.+?)(?: of |$)", source.replace(SECOND_COLUMN, ""))):
        match phrase.split():
            case ["the", "size"]:
                here = Fraction(len(here))
            case ["the", "presence", "of", name]:
                here = name in here
            case ["part", place, "from", "the", "end"]:
                here = here[-int(place)]
            case ["part", place, *_]:
                here = here[int(place) - 1]
            case [*kind, letter] if kind:
                if at[letter] < 1:
                    raise IndexError(source)
                here = list(here.values() if kind == ["entry"] else here)[at[letter] - 1]
            case [name]:
                here = here[name]
    return here


@functools.cache
def compiled(line):
    def token(match):
        number, word, bracket, text = match.groups()
        if text:
            return f"texts[{ord(text[0]) - 0xE000}]"
        if number:
            return f"Fraction('{number.replace(',', '')}')"
        if not word:
            return SIGNS.get(match[0], ")")
        if word in WORDS or bracket == "(":
            return WORDS.get(word, word) + (bracket or "")
        return f"value('{word}'," if bracket else f"value('{word}')"

    source = re.sub(rf"(\d[\d,.]*)|({SYMBOL})([(\[])?|({TEXT})|[]{''.join(SIGNS)}]", token, line)
    return compile(source.strip(), line, "eval")


class Equation(NamedTuple):
    symbol: str
    subscripts: tuple
    right: str  # From its = or ≈ on.
    cases: list  # Each value with its test.
    counting: str  # The test that a sum's terms have to pass.
    scope: str


def equations(rows):
    for item in items(rows):
        item, scope = split_off(item, "for each ")
        item, counting = split_off(item, "counting only where ")
        line, cases = split_at_brace(item)
        if head := re.fullmatch(rf"{HEAD} ([=≈].*)", line):  # Anything else is a caption.
            cases = [(unbroken(value), test) for value, test in (split_off(case, "if |otherwise") for case in cases or [])]
            assert all(test != "otherwise" for _, test in cases[:-1]), "a case comes after the one for otherwise"
            subscripts = tuple(head[2].split("; ")) if head[2] else ()
            yield Equation(head[1], subscripts, head[3], cases, counting.removeprefix("counting only "), scope)


class WorkedLine(NamedTuple):
    value: object  # What the method's formula gives, exactly.
    sources: set  # The values of the symbols in that formula.
    working: str | None  # The formula with figures in it.
    figure: str
    reasons: list


class WorkedPlace(NamedTuple):
    position: int
    place: int
    keys: list
    tied_with: int | None


def cells(rows):
    """Yields each figure of a table with its heading and its position, one column after another."""
    rows = [row for row in rows if row.strip()]
    if all(re.search(" [=≈] |the list is empty", row) for row in rows):
        for single in filter(None, (re.fullmatch(r"(.*?) +([=≈]) (.*?) *", row) for row in rows)):
            yield single[1], {}, single[2].strip("=") + single[3]
        return

    ends = [heading.end() for heading in re.finditer(r"\S+( \S+)*", rows[0])]
    table = [[cell.strip() for cell in columns(rows, start, end)] for start, end in zip([0, *ends], ends)]
    counters = list(itertools.takewhile(lambda column: re.fullmatch("[a-z]|index.*", column[0]), table[:-1]))
    for heading, *figures in table[len(counters):]:
        for row, figure in enumerate(figures, 1):
            yield heading, {column[0]: int(column[row]) for column in counters}, figure


class Sheet:
    def __init__(self, text, inputs):
        text, self.texts = masked(text)
        self.inputs, self.formulas, self.starts, self.known = inputs, {}, {}, {}
        self.reading, self.read_by = set(), {}  # The values that a formula was worked out from.
        method, results, glossary, self.example, notation = re.search(
            r"(?s)The method\n-+\n(.*)The result is:\n(.*)\nGlossary\n-+\n\n(.*)\nWorked example\n-+\n(.*)\nHow to read(.*)", text
        ).groups()
        self.outputs, *self.stops = re.split(r"(?m)^(?=The code gives no result|This sheet doesn't apply)", results)
        self.example, notes = re.subn(r"(?s)\nThe code has its answer.*?this\sexample\.\n", "", self.example)
        self.ends_early = notes > 0  # It says that a search ends before it gets to one of the stops.
        self.has_orderings = "place by" in method
        self.margin = len(re.findall(r"(?m)^\(\d+\)", "(0)\n" + method)[-1]) + 2

        entries = [" ".join(entry.split()) for entry in re.split(r"\n(?=\S)", glossary.split("\n\n")[0])]
        symbols = [re.match(SYMBOL, entry)[0] for entry in entries]
        assert len(symbols) == len(set(symbols)), "a symbol is in the glossary twice"
        listed = lambda part: re.findall(r"(?m)^ +(\w+) \(line \d+\)", part)
        self.written_in, self.without_effect = map(listed, glossary.partition("affect the")[::2])
        sources = [re.fullmatch(rf"{HEAD} .*Input: (.*?)\.(?: Renamed from \S+)?", entry) for entry in entries]
        self.sources = {source[1]: (source[2].split("; ") if source[2] else [], source[3]) for source in sources if source}

        explained = [re.fullmatch(r"(\w+)\(.*?\) is (.*)", " ".join(words.split())) for words in notation.split("\n\n")]
        self.functions = {function[1]: MEANINGS[function[2]] for function in explained if function}

        for equation in equations(self.body(method)):
            symbol, table = equation.symbol, self.table_for(equation)
            assert symbol not in table and symbol not in self.sources, f"{symbol} is defined twice"
            assert symbol in symbols, f"{symbol} isn't in the glossary"
            table[symbol] = equation

    def body(self, section):
        return columns(padded(section), self.margin)

    def table_for(self, equation):
        return self.starts if equation.subscripts[-1:] == ("0",) else self.formulas

    def evaluate(self, line, at):
        def value(symbol, *positions):
            found = Fraction(at[symbol]) if symbol in at else self.value(symbol, *map(int, positions))
            self.reading.add(found)
            return found

        return eval(compiled(line), {"__builtins__": {}, "Fraction": Fraction, "value": value, "texts": self.texts, **self.functions})

    def value(self, symbol, *positions):
        if symbol in self.sources:
            letters, source = self.sources[symbol]
            return given(self.inputs, source, dict(zip(letters, positions, strict=True)))
        if (symbol, positions) not in self.known:
            equation = (self.starts if positions[-1:] == (0,) else self.formulas)[symbol]
            at = dict(zip(equation.subscripts, positions, strict=True))
            for letter, last in re.findall(r"for each (\S+) from 1 to (.*?)(?:, |$)", equation.scope):
                if not 1 <= at[letter] <= self.evaluate(last, at):
                    raise LookupError(f"{symbol} has no formula at {positions}")
            outer, self.reading = self.reading, set()
            try:
                self.known[symbol, positions] = self.formula(equation, at)
            finally:
                self.read_by[symbol, positions], self.reading = self.reading, outer
        return self.known[symbol, positions]

    def formula(self, equation, at):
        for value, test in equation.cases:
            if test == "otherwise" or self.evaluate(test.removeprefix("if "), at):
                return self.evaluate(value, at)
        if equation.cases:
            raise LookupError(f"no case of {equation.symbol} applies")

        line = equation.right.removeprefix("= ")
        if line.startswith("place by "):
            return self.place(equation, at)
        if gathered := re.fullmatch(r"(∑|∏|min|max)\{(.*)\}\{(.*)\}(.*)", line):
            sign, letter, last, term = gathered.groups()
            scope = f"{letter} from 1 to {last}, {equation.counting or 'yes'}"
            return Fraction(GATHERS[sign](self.terms(term, scope, at)))
        if search := re.fullmatch(r"(.*) for (some|every) (.*)", line):
            return self.search(search[2] == "some", search[1], search[3], at)
        if search := re.fullmatch(r"the position where (.*) among ((\S+) .*)", line):
            return Fraction([here[search[3]] for here in self.places(search[2], at) if self.evaluate(search[1], here)][0])
        if search := re.fullmatch(r"whether (.*) is the same for two values of (.*)", line):
            terms = list(self.terms(*search.groups(), at))
            return len(set(terms)) < len(terms)
        return self.evaluate(line, at)

    def search(self, deciding, term, scope, at):
        """Any position that decides will do, whatever the order. The others needn't have a value."""
        counter, _, rest = scope.partition(", ")
        errors = []
        for here in self.places(counter, at):
            try:
                if deciding in map(bool, self.terms(term, rest, here)):
                    return deciding
            except UNDEFINED as error:
                if not self.has_orderings:
                    raise
                errors.append(error)
        if errors:
            raise errors[0]
        return not deciding

    def keys(self, equation, at):
        """The figures that an ordering has for one position, each with whether the largest comes first."""
        criteria = re.findall(r"(?:place|then) by (.*?), (largest|smallest) first", equation.right)
        return [(self.evaluate(key, at), way == "largest") for key, way in criteria]

    def ranked(self, equation, at):
        """The positions that have a place in the same ordering as this one."""
        outer = {letter: at[letter] for letter in equation.subscripts[:-1]}
        return list(self.places(equation.scope.partition(", separately ")[0], outer))

    def place(self, equation, at):
        """One more than the number of others who are ahead."""
        if at not in (rivals := self.ranked(equation, at)):
            raise LookupError(f"{equation.symbol} gives no place at {at}")
        others = [self.keys(equation, other) for other in rivals if other != at]
        self.reading = set()
        mine = self.keys(equation, at)
        assert mine not in others, f"{equation.symbol} leaves a tie unsettled"
        firsts = [next((a, b) for a, b in zip(theirs, mine) if a != b) for theirs in others]
        return Fraction(1 + sum((a > b) == is_largest_first for (a, is_largest_first), (b, _) in firsts))

    def places(self, scope, at):
        """Yields the positions that are meant by words such as "i from 1 to n, where x[i] > 0"."""
        phrase, _, rest = scope.partition(", ")
        if not phrase:
            yield at
        elif counter := re.search(r"(\S+) from 1 to (.*)", phrase):
            assert counter[1] not in at, f"{counter[1]} counts two things at once"
            heres = ({**at, counter[1]: position} for position in range(1, int(self.evaluate(counter[2], at)) + 1))
            if order := re.fullmatch(r"((?:where [^,]*(?:,\d[^,]*)*, )?)in order of (.*?)(?:, (.*))?", rest):
                kept = [here for here in heres if next(self.places(order[1], here), None)]
                heres, rest = sorted(kept, key=lambda here: self.evaluate(order[2], here)), order[3] or ""
            for here in heres:
                yield from self.places(rest, here)
        elif self.evaluate(phrase.removeprefix("where "), at):
            yield from self.places(rest, at)

    def terms(self, term, scope, at):
        return (self.evaluate(term, here) for here in self.places(scope, at))

    def for_inputs(self, inputs):
        sheet = copy.copy(self)
        sheet.inputs, sheet.known, sheet.read_by = inputs, {}, {}
        return sheet

    def stops_that_hold(self):
        """Yields the words of each condition that holds, of those that are listed after the result.

        For one that can't be worked out, it yields "undefined".
        """
        for stop in self.stops:
            words, _, condition = stop.partition("):\n")
            try:
                if next(self.places(unbroken(self.body(condition)), {}), None) is not None:
                    yield " ".join(words.split())
            except UNDEFINED:
                yield "undefined"

    def results(self):
        """What the method's formulas give for the symbols that it names as the result."""
        for item in items(self.body(self.outputs)):
            symbol, scope = split_off(item, "for each ")
            yield from self.terms(unbroken(symbol), scope, {})

    def worked_lines(self):
        unseen = [*self.starts.values(), *self.formulas.values()]
        for equation in equations(self.body(self.example.split("So the result is:")[0])):
            if equation in unseen:
                unseen.remove(equation)
                continue
            line, *reasons = re.split(r" (?:position \d+ is left out )?because ", equation.right)
            working, sign, figure = re.fullmatch(r"(?:= (.*) )?([=≈]) (.*)", line.partition(" by ")[0]).groups()
            key = equation.symbol, tuple(map(int, equation.subscripts))
            value = self.value(key[0], *key[1])
            yield WorkedLine(value, self.read_by.get(key, set()), working, sign.strip("=") + figure, reasons)
        assert not unseen, f"the worked example doesn't repeat {unseen[0].symbol}"

    def worked_places(self):
        """The lines of each ordering as they are printed, by its symbol and the positions outside it."""
        orderings = {}
        for equation in equations(self.body(self.example.split("So the result is:")[0])):
            if equation.subscripts[-1:] and equation.subscripts[-1].replace(",", "").isdigit() and "place by" in str(self.formulas.get(equation.symbol)):
                line = re.fullmatch(r"= (\d+)(?: by (.*?))?(?:, tied with position (\d+))?(?: position .*)?", equation.right)
                *outer, position = map(int, equation.subscripts)
                place = WorkedPlace(position, int(line[1]), line[2].split("; ") if line[2] else [], line[3] and int(line[3]))
                orderings.setdefault((equation.symbol, tuple(outer)), []).append(place)
        return orderings

    def input_cells(self):
        """Yields the exact value and the printed figure for each cell of the example's tables of inputs."""
        for table in self.example.split("\n\n"):
            if re.search(r"(?m)^\(1\)|^So the result", table):
                return
            for heading, at, figure in cells(self.body(table)) if "Suppose that" not in table else []:
                if figure:
                    yield self.evaluate(heading, at), figure

    def printed_results(self):
        tables = self.example.split("So the result is:")[1].split("\n\n")
        return [figure for table in tables for _, _, figure in cells(self.body(table))]
