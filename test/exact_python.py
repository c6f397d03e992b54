"""Runs a calculation in Python, on exact fractions."""
import ast
from fractions import Fraction


class TooLarge(Exception):
    """Repeated squaring made a number that would take Python and the sheet minutes."""


def exact(number):
    number = Fraction(number)
    if max(number.numerator.bit_length(), number.denominator.bit_length()) > 2000:
        raise TooLarge
    return number


class Exactly(ast.NodeTransformer):
    def visit_Constant(self, node):
        return ast.parse(f"exact('{node.value}')", mode="eval").body if isinstance(node.value, float) else node

    def visit_BinOp(self, node):
        self.generic_visit(node)
        node.left = ast.Call(ast.Name("exact", ast.Load()), [node.left], [])
        return node

    def visit_AugAssign(self, node):
        return ast.Assign([node.target], self.visit(ast.BinOp(ast.Name(node.target.id, ast.Load()), node.op, node.value)))


def run_in_python(source, inputs):
    names = {"exact": exact}
    exec(compile(ast.fix_missing_locations(Exactly().visit(ast.parse(source))), "code", "exec"), names)
    first, second, rest = names["f"](**inputs)
    return [first, second, *rest]
