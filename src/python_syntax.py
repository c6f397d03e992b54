"""Puts a Python file's functions, statements and expressions as the records of python.stet."""
import ast
import math
import re

from stet import Action, Code, Comprehension, Cut, Function, Loop, Operator, Parameter, Statement

OPERATORS = {
    ast.Add: Operator.add, ast.Sub: Operator.subtract, ast.Mult: Operator.multiply, ast.Div: Operator.divide,
    ast.FloorDiv: Operator.floor_divide, ast.Mod: Operator.modulo, ast.Pow: Operator.power,
    ast.Eq: Operator.equal, ast.NotEq: Operator.unequal, ast.Lt: Operator.less, ast.LtE: Operator.at_most,
    ast.Gt: Operator.greater, ast.GtE: Operator.at_least, ast.In: Operator.within, ast.NotIn: Operator.within,
    ast.And: Operator.both, ast.Or: Operator.either,
}

LOGGERS = {"log", "logger", "logging"}
HARMLESS_CALLS = {"abs", "float", "format", "int", "len", "max", "min", "repr", "round", "str", "sum"}


def add_else_lines(tree, lines):
    """ast doesn't keep the line of an `else`, which may have a comment."""
    for node in ast.walk(tree):
        if isinstance(node, ast.If) and node.orelse:
            between = range(node.body[-1].end_lineno + 1, node.orelse[0].lineno + 1)
            node.else_line = next((line for line in between if re.match(rb"\s*else\b", lines[line - 1])), None)


def add_last_lines(tree, lines):
    """ast ends a function at its last statement, which indented comments may follow."""
    for node in ast.walk(tree):
        if isinstance(node, (ast.FunctionDef, ast.AsyncFunctionDef)):
            node.last_line = node.end_lineno
            for at in range(node.end_lineno, len(lines)):
                if lines[at].find(b"#") > node.col_offset and lines[at].lstrip().startswith(b"#"):
                    node.last_line = at + 1
                elif lines[at].strip():
                    break


def first_line(definition):
    return min(node.lineno for node in [definition, *definition.decorator_list])


def description(node):
    return valid_text(ast.get_docstring(node) or "")


def valid_text(text):
    """An escape can put half of a surrogate pair in a string, which isn't UTF-8."""
    return text.encode("utf-8", "backslashreplace").decode()


def function(node, is_getter=False):
    arguments = node.args
    positional = arguments.posonlyargs + arguments.args
    presets = [None] * (len(positional) - len(arguments.defaults)) + arguments.defaults + arguments.kw_defaults
    parameters = [
        Parameter(argument.arg, argument.lineno, preset and code(preset))
        for argument, preset in zip(positional + arguments.kwonlyargs, presets)
    ]
    is_decorated = node.decorator_list and not is_getter
    is_plain = isinstance(node, ast.FunctionDef) and not (is_decorated or arguments.vararg or arguments.kwarg)
    lines = node.lineno, first_line(node), node.last_line
    return Function(node.name, *lines, description(node), parameters, block(node.body), is_plain)


def block(nodes):
    return [statement(node) for node in nodes if not changes_nothing(node)]


def changes_nothing(node):
    match node:
        case ast.Pass() | ast.Expr(ast.Constant()) | ast.AnnAssign(value=None):
            return True
        case ast.Expr(ast.Call(ast.Name("print")) as call):
            return only_reads(call)
        case ast.Expr(ast.Call(ast.Attribute(ast.Name(logger))) as call) if logger in LOGGERS:
            return call.func.attr in {"debug", "info", "warning", "error"} and only_reads(call)
    return False


def only_reads(call):
    for node in ast.walk(call):
        if isinstance(node, (ast.NamedExpr, ast.Yield, ast.YieldFrom, ast.Await)):
            return False
        if isinstance(node, ast.Call) and node is not call and ast.unparse(node.func) not in HARMLESS_CALLS:
            return False
    return True


def statement(node):
    parts = [node]
    match node:
        case ast.Assign(targets, value):
            action = Action.assign([code(target) for target in targets], code(value))
        case ast.AnnAssign(target, _, value):
            action, parts = Action.assign([code(target)], code(value)), [target, value]
        case ast.AugAssign(target, operator, value) if type(operator) in OPERATORS:
            action = Action.assign([code(target)], code(ast.BinOp(target, operator, value)))
            parts = [target, node]
        case ast.If(test, body, otherwise):
            action, parts = Action.branch(code(test), block(body), block(otherwise)), [test]
        case ast.For(target, source, body, []):
            action, parts = Action.for_each(code(target), code(source), block(body)), [target, source]
        case ast.Return(value) if value:
            action = Action.give_back(code(value))
        case ast.Raise(error):
            action = Action.refuse(reason(error.args[0] if isinstance(error, ast.Call) and error.args else None))
        case ast.Assert(test, message):
            refusal = Statement(node.lineno, node.end_lineno, None, Action.refuse(reason(message)), [])
            action = Action.branch(Code.opposite(code(test)), [refusal], [])
        case ast.Continue():
            action = Action.next_item
        case ast.Break():
            action = Action.leave_loop
        case ast.Expr(value):
            action = Action.evaluate(code(value))
        case _:
            action = Action.other(quoted(node))
    mentions = [name.id for part in parts for name in ast.walk(part) if isinstance(name, ast.Name)]
    return Statement(node.lineno, parts[-1].end_lineno, getattr(node, "else_line", None), action, mentions)


def reason(message):
    return valid_text(message.value) if isinstance(message, ast.Constant) and isinstance(message.value, str) else ""


def quoted(node):
    return valid_text(ast.unparse(node).partition("\n")[0])


def code(node):
    match node:
        case ast.Constant(bool(value)):
            return Code.truth(value)
        case ast.Constant(int(value) | float(value)) if value != math.inf:
            return Code.number(repr(value))  # For a float, that's the shortest decimal that gives it.
        case ast.Constant(str(value)) if value == valid_text(value):
            return Code.words(value)
        case ast.Name(name):
            return Code.variable(name)
        case ast.UnaryOp(ast.USub(), operand):
            return Code.negative(code(operand))
        case ast.UnaryOp(ast.UAdd(), operand):
            return Code.binary(Operator.multiply, Code.number("1"), code(operand))
        case ast.UnaryOp(ast.Not(), operand):
            return Code.opposite(code(operand))
        case ast.BinOp(left, operator, right) if type(operator) in OPERATORS:
            return Code.binary(OPERATORS[type(operator)], code(left), code(right))
        case ast.BoolOp(operator, values):
            return chain(OPERATORS[type(operator)], [code(value) for value in values])
        case ast.Compare(left, operators, rights) if all(type(operator) in OPERATORS for operator in operators):
            return chain(Operator.both, list(map(comparison, [left, *rights], operators, rights)))
        case ast.IfExp(test, value, otherwise):
            return Code.choice(code(test), code(value), code(otherwise))
        case ast.Call(callee, arguments, keywords) if all(keyword.arg for keyword in keywords):
            named = [(keyword.arg, keyword_value(keyword)) for keyword in keywords]
            return Code.call(code(callee), [code(argument) for argument in arguments], named)
        case ast.Attribute(value, name):
            return Code.attribute(code(value), name)
        case ast.Subscript(value, ast.Slice(start, end, None)) if not (start and end):
            cut = Cut.after(code(start)) if start else Cut.before(code(end)) if end else Cut.all_items
            return Code.slice(code(value), cut)
        case ast.Subscript(value, key):
            return Code.subscript(code(value), code(key))
        case ast.List(items) | ast.Tuple(items):
            return Code.sequence([code(item) for item in items], isinstance(node, ast.Tuple))
        case ast.Dict(keys, values) if all(keys):
            return Code.dictionary([(code(key), code(value)) for key, value in zip(keys, values)])
        case ast.ListComp(item, generators) | ast.GeneratorExp(item, generators):
            is_generator = isinstance(node, ast.GeneratorExp)
            return Code.comprehension(Comprehension(None, code(item), loops(generators), is_generator, reads(node)))
        case ast.DictComp(key, item, generators):
            return Code.comprehension(Comprehension(code(key), code(item), loops(generators), False, reads(node)))
    return Code.other(quoted(node))


def keyword_value(keyword):
    match keyword:
        case ast.keyword("key", ast.Lambda(ast.arguments([], [parameter], None, [], [], None, []), body)):
            return Code.key_function(parameter.arg, code(body))
    return code(keyword.value)


def chain(operator, operands):
    first, *rest = operands
    return Code.binary(operator, first, chain(operator, rest)) if rest else first


def comparison(left, operator, right):
    if isinstance(operator, (ast.In, ast.NotIn)) and isinstance(right, ast.Set):
        right = ast.Tuple(right.elts)
    test = Code.binary(OPERATORS[type(operator)], code(left), code(right))
    return Code.opposite(test) if isinstance(operator, ast.NotIn) else test


def loops(generators):
    return [Loop(code(each.target), code(each.iter), [code(test) for test in each.ifs]) for each in generators]


def reads(comprehension):
    """Python works out the first loop's list at the start, and everything else for each item."""
    at_start = set(ast.walk(comprehension.generators[0].iter))
    own = variables(node for each in comprehension.generators for node in ast.walk(each.target))
    return [
        node.id for node in ast.walk(comprehension)
        if isinstance(node, ast.Name) and node not in at_start and node.id not in own
    ]


def variables(nodes):
    return {node.id for node in nodes if isinstance(node, ast.Name) and not isinstance(node.ctx, ast.Load)}
