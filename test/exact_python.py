"""Runs a calculation in Python, on exact fractions. The decimal module still does each `quantize`."""
import ast
import decimal
import json
import math
from fractions import Fraction
from typing import NamedTuple


class TooLarge(Exception):
    """Repeated squaring made a number that would take Python and the sheet minutes."""


def exact(number):
    number = Fraction(number)
    if max(number.numerator.bit_length(), number.denominator.bit_length()) > 2000:
        raise TooLarge
    return number


class Written(Fraction):
    """Stands in for Decimal(…). It remembers its text, whose places `quantize` rounds to."""

    def __new__(cls, text):
        number = super().__new__(cls, text)
        number.text = text
        return number


def quantize(number, unit, rounding=None):
    # Rounding to 05UP first can't make a tie, or hide one.
    context = decimal.Context(prec=3000, rounding=decimal.ROUND_05UP)
    close = context.divide(exact(number).numerator, exact(number).denominator)
    return Fraction(close.quantize(decimal.Decimal(unit.text), rounding, decimal.Context(prec=3000)))


def call(name, *arguments, keywords=()):
    return ast.Call(ast.Name(name, ast.Load()), list(arguments), list(keywords))


class Exactly(ast.NodeTransformer):
    def __init__(self, has_decimals):
        self.has_decimals = has_decimals

    def visit_Constant(self, node):
        return call("exact", ast.Constant(str(node.value))) if isinstance(node.value, float) else node

    def visit_BinOp(self, node):
        self.generic_visit(node)
        node.left = call("exact", node.left)
        if self.has_decimals and isinstance(node.op, (ast.FloorDiv, ast.Mod)):
            return call("divide_decimals", node.left, node.right, ast.Constant(isinstance(node.op, ast.Mod)))
        return node

    def visit_AugAssign(self, node):
        return ast.Assign([node.target], self.visit(ast.BinOp(ast.Name(node.target.id, ast.Load()), node.op, node.value)))

    def visit_Call(self, node):
        match self.generic_visit(node):
            case ast.Call(ast.Name("Decimal"), [ast.Call(ast.Name("str"), [number])] | [number]):
                return call("Written", number)
            case ast.Call(ast.Attribute(number, "quantize"), arguments, keywords):
                return call("quantize", number, *arguments, keywords=keywords)
        return node

    def visit_Subscript(self, node):
        self.generic_visit(node)
        if isinstance(node.slice, ast.UnaryOp):
            return node
        return call("item", node.value, node.slice) if isinstance(node.ctx, ast.Load) else node

    def visit_Dict(self, node):
        return call("Entries", self.generic_visit(node))

    def visit_DictComp(self, node):
        self.generic_visit(node)
        return call("filled", ast.ListComp(ast.Tuple([node.key, node.value], ast.Load()), node.generators))


def disturbed(value):
    """Another value of the same kind."""
    if isinstance(value, Written):
        return Written("1E3")
    if isinstance(value, (list, dict)):
        return type(value)()
    if isinstance(value, tuple):
        return tuple(map(disturbed, value))
    return value + ("?" if isinstance(value, str) else 1)


def with_disturbed(value, name, names):
    """Disturbs a value if it has one of the names, or else its entries that do. RATES["gold"] is called RATES_gold."""
    if name in names:
        return disturbed(value)
    if isinstance(value, dict):
        return type(value)({key: with_disturbed(entry, f"{name}_{key}", names) for key, entry in value.items()})
    if isinstance(value, (list, tuple)):
        return type(value)(with_disturbed(item, name, names) for item in value)
    return value


class Disturbing(ast.NodeTransformer):
    """Gives some variables another value each time that an assignment, a loop or a call gives them one."""

    def __init__(self, names):
        self.names = list(names)

    def changes(self, variables):
        chosen = [each for each in variables if any(f"{name}_".startswith(f"{each}_") for name in self.names)]
        return [ast.parse(f"{each} = with_disturbed({each}, {each!r}, {self.names})").body[0] for each in chosen]

    def changes_to(self, target):
        return self.changes(each.id for each in ast.walk(target) if isinstance(each, ast.Name) and isinstance(each.ctx, ast.Store))

    def visit_Assign(self, node):
        return [node, *self.changes_to(node.targets[0])]

    def visit_For(self, node):
        self.generic_visit(node).body[:0] = self.changes_to(node.target)
        return node

    def visit_FunctionDef(self, node):
        self.generic_visit(node).body[:0] = self.changes(parameter.arg for parameter in node.args.args)
        return node


class Outcome(NamedTuple):
    results: list | None  # The single values that it returned. A dictionary gives its keys, and then its values.
    error: Exception | None
    is_unusual: bool  # It did one of the things that a sheet may say that it doesn't cover.


def exact_inputs(given):
    return json.loads(given, parse_float=Fraction, parse_int=Fraction)


def single_values(result):
    if isinstance(result, dict):
        return [*result, *result.values()]
    return [value for part in result for value in single_values(part)] if isinstance(result, (list, tuple)) else [result]


def run_in_python(source, given, names_to_disturb=()):
    unusual = []

    def divide_decimals(top, bottom, is_remainder):
        unusual.append(top < 0 or bottom < 0)
        quotient = math.trunc(top / bottom)
        return top - quotient * bottom if is_remainder else quotient

    def item(container, key):
        if isinstance(container, dict):
            return container[key]
        unusual.append(not 0 <= key < len(container))
        return container[int(key)]

    class Entries(dict):
        def __setitem__(self, key, value):
            unusual.append(key in self)
            super().__setitem__(key, value)

    def filled(pairs):
        entries = Entries()
        for key, value in pairs:
            entries[key] = value
        return entries

    def search(builtin, generator):
        answer = builtin(generator)
        try:
            list(generator)
        except KeyError:
            unusual.append(True)  # Python didn't get as far as an item that would have stopped it.
        return answer

    names = {each.__name__: each for each in (exact, Written, quantize, divide_decimals, item, Entries, filled, with_disturbed)}
    names.update(any=lambda generator: search(any, generator), all=lambda generator: search(all, generator))
    names.update(range=lambda *ends: range(*map(int, ends)), enumerate=lambda xs, start=0: enumerate(xs, int(start)))
    tree = Disturbing(names_to_disturb).visit(Exactly("decimal" in source).visit(ast.parse(source)))
    exec(compile(ast.fix_missing_locations(tree), "code", "exec"), names)
    inputs = exact_inputs(given)
    if "members" in inputs:
        inputs["members"] = [names["Member"](**fields) for fields in inputs["members"]]
    try:
        return Outcome(single_values(names["f"](**inputs)), None, any(unusual))
    except (ZeroDivisionError, LookupError, AssertionError, ValueError) as error:
        return Outcome(None, error, any(unusual))
