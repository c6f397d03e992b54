"""Finds where a Python file sets how Decimals round, or how many digits they keep."""
import ast
import decimal

from python_variables import values_by_target
from stet import Problem

USUAL_DIGITS = 28
SHORT_CONTEXTS = {"BasicContext", "ExtendedContext"}  # These keep nine.
SIGNS_OF_DECIMALS = {"Context", "Decimal", "decimal", "getcontext", "localcontext"}


def rounding_line(tree):
    """A line that may change how Decimals round by default."""
    return next((node.lineno for node in ast.walk(tree) if sets_rounding(node)), None)


def sets_rounding(node):
    match node:
        case ast.Attribute(ast.Name("self")):
            return False
        case ast.Attribute(_, "rounding", ast.Store()):
            return True
        case ast.Call(ast.Name(name) | ast.Attribute(_, name), arguments, keywords):
            chooses = arguments or any(keyword.arg == "rounding" for keyword in keywords)
            return name in ("setcontext", "localcontext") and chooses
    return False


def without_precision(tree):
    precision = Precision(tree)
    if line := precision.doubtful_line():
        raise Problem(line, f"the precision of Decimals can only be set to a written whole number, {USUAL_DIGITS} or more")
    return precision.visit(tree)


def is_enough(node):
    return isinstance(node, ast.Constant) and type(node.value) is int and node.value >= USUAL_DIGITS


class Precision(ast.NodeTransformer):
    """Visiting a tree takes out each `getcontext().prec = 28`, which changes nothing on a sheet."""

    def __init__(self, tree):
        self.nodes = list(ast.walk(tree))
        self.names = {}  # What the file calls each of the things in the decimal module.
        for node in self.nodes:
            for alias in node.names if isinstance(node, (ast.Import, ast.ImportFrom)) else []:
                is_from_decimal = getattr(node, "module", None) == "decimal"
                if is_from_decimal and alias.name == "*":
                    self.names.update((name, name) for name in dir(decimal))
                elif is_from_decimal:
                    self.names[alias.asname or alias.name] = alias.name
                elif alias.name == "decimal":
                    self.names.update((f"{alias.asname or alias.name}.{name}", name) for name in dir(decimal))
        for node in tree.body:
            self.names.pop(getattr(node, "name", None), None)  # The file may have a class Context of its own.

    def name_of(self, node):
        match node:
            case ast.Name(name):
                return self.names.get(name)
            case ast.Attribute(ast.Name(module), name):
                return self.names.get(f"{module}.{name}")

    def visit_Assign(self, node):
        match node.targets:
            case [ast.Attribute(ast.Call(callee, [], []), "prec")] if is_enough(node.value):
                if "getcontext" in (self.name_of(callee), ast.unparse(callee)):
                    return ast.copy_location(ast.Pass(), node)
        return node

    def settings(self):
        """Yields each node that sets the precision, with the code for its number if there is any."""
        values = values_by_target(self.nodes)
        can_switch = any(self.name_of(node) in ("setcontext", "localcontext") for node in self.nodes)
        for node in self.nodes:
            match node:
                case ast.Attribute(owner, "prec", ast.Store()) if ast.unparse(owner) != "self":
                    yield node, values.get(node)
                case ast.Call(ast.Name("setattr") | ast.Attribute(_, "__setattr__"), [*owner, ast.Constant("prec"), value]):
                    if [ast.unparse(each) for each in owner] != ["self"]:
                        yield node, value
                case ast.Call(callee, arguments, keywords) if self.name_of(callee) in ("Context", "localcontext"):
                    first = 0 if self.name_of(callee) == "Context" else 1
                    yield from ((argument, argument) for argument in arguments[first:first + 1])
                    yield from ((keyword, keyword.value) for keyword in keywords if keyword.arg in ("prec", None))
                case _ if can_switch and self.name_of(node) in SHORT_CONTEXTS:
                    yield node, None

    def doubtful_line(self):
        """The first line that may leave a Decimal with too few digits."""
        words = {getattr(node, field, None) for node in self.nodes for field in ("id", "attr", "name", "module")}
        if not words & SIGNS_OF_DECIMALS:
            return None  # Its `prec` is something else.
        return min((node.lineno for node, value in self.settings() if not is_enough(value)), default=None)
