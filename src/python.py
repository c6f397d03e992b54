"""Reads a Python file into the records of python.stet. The file is parsed, and never run."""
import ast
import decimal
import fractions
import io
import math
import re
import tokenize
import unicodedata
import warnings

from python_changes import changed_names
from python_fields import Stores
from python_precision import USUAL_DIGITS, Precision
from python_sharing import Sharing
from stet import (
    Action, Class, Code, Comment, Comprehension, Cut, Field, Function, Loop, Module, Operator, Parameter, Part,
    Problem, Source, Statement,
)

OPERATORS = {
    ast.Add: Operator.add, ast.Sub: Operator.subtract, ast.Mult: Operator.multiply, ast.Div: Operator.divide,
    ast.FloorDiv: Operator.floor_divide, ast.Mod: Operator.modulo, ast.Pow: Operator.power,
    ast.Eq: Operator.equal, ast.NotEq: Operator.unequal, ast.Lt: Operator.less, ast.LtE: Operator.at_most,
    ast.Gt: Operator.greater, ast.GtE: Operator.at_least, ast.In: Operator.within, ast.NotIn: Operator.within,
    ast.And: Operator.both, ast.Or: Operator.either,
}

# `from x import *` could replace any name, so it's only followed for these.
KNOWN_MODULES = {"decimal": decimal, "fractions": fractions, "math": math}

# A result that is much deeper than this can't be passed to Stet.
MAX_DEPTH = 240

PROPERTIES = {"property", "cached_property", "functools.cached_property"}

LOGGERS = {"log", "logger", "logging"}
HARMLESS_CALLS = {"abs", "float", "format", "int", "len", "max", "min", "repr", "round", "str", "sum"}


def parse(source):
    try:
        with warnings.catch_warnings():
            warnings.simplefilter("ignore")
            tree = without_precision(ast.parse(source))
        # ast also ends a line at a lone CR, and the comments' line numbers have to agree with it.
        source = source.replace(b"\r\n", b"\n").replace(b"\r", b"\n")
        add_else_lines(tree, source.split(b"\n"))
        add_last_lines(tree, source.split(b"\n"))
        result = module(tree, comments(tree, source))
        for part in result.functions + result.statements + result.fields:
            if depth(part) > MAX_DEPTH:
                raise Problem(part.line, "this is nested too deeply, or has too long a chain of operators or elifs")
        return result
    except SyntaxError as error:
        raise Problem(error.lineno or None, f"this isn't valid Python: {error.msg}") from None
    except (ValueError, tokenize.TokenError) as error:
        raise Problem(None, f"this isn't valid Python: {error}") from None
    except (RecursionError, MemoryError):
        raise Problem(None, "the code is nested too deeply for Python to read") from None


def without_precision(tree):
    precision = Precision(tree)
    if line := precision.doubtful_line():
        raise Problem(line, f"the precision of Decimals can only be set to a written whole number, {USUAL_DIGITS} or more")
    return precision.visit(tree)


def depth(value):
    """How many records and cases are inside each other."""
    if isinstance(value, list):
        return max(map(depth, value), default=0)
    if isinstance(value, tuple):
        return 1 + depth(list(value))
    if isinstance(value, (Action, Code, Cut, Source)):
        return 1 + depth([getattr(value, name) for name in getattr(value, "__match_args__", ())])
    return 0


def comments(tree, source):
    tokens = [token for token in tokenize.tokenize(io.BytesIO(source).readline) if token.type == tokenize.COMMENT]
    texts = {token.start[0]: token.string.lstrip("#:").strip() for token in tokens}
    before = {token.start[0]: token.line[:token.start[1]] for token in tokens}
    alone = {line: len(margin) for line, margin in before.items() if not margin.strip()}
    carrying_on = {line for line in alone if line - 1 in before and are_lined_up(before[line - 1], before[line])}
    beside = {}  # The line of code that each is beside, or that it runs on from.
    for line in texts:
        if line not in alone or (line in carrying_on and line - 1 in beside):
            beside[line] = beside[line - 1] if line in alone else line
    above = alone.keys() - beside.keys() - set(at_ends_of_branches(tree, source.split(b"\n"), alone))

    owners = {}
    for node in tree.body:
        if isinstance(node, (ast.FunctionDef, ast.AsyncFunctionDef, ast.ClassDef)):
            first = first_line(node)
            while first - 1 in above:
                first -= 1
            owners.update((line, node.lineno) for line in range(first, node.end_lineno + 1))
    entries = entries_by_line(tree)

    def comment(line):
        subject = line
        while line in above and subject in above:
            subject += 1
        owner = owners.get(beside.get(line, line))
        return Comment(texts[line], line in above, line in carrying_on, owner, entries.get(subject, []))

    return {line: comment(line) for line in texts}


def are_lined_up(first, second):
    """Whether two texts end in one column, by their characters or as an editor would show their tabs and wide letters."""

    def width(text, tab):
        return len("".join("  " if unicodedata.east_asian_width(char) == "W" else char for char in text).expandtabs(tab))

    return len(first) == len(second) or any(width(first, tab) == width(second, tab) for tab in (4, 8))


def at_ends_of_branches(tree, lines, columns):
    """Yields the lines of the comments that come after a branch's last statement, but are still indented under its `if`."""
    for node in ast.walk(tree):
        for branch in filter(None, [node.body, node.orelse]) if isinstance(node, ast.If) else []:
            for line in range(branch[-1].end_lineno + 1, len(lines) + 1):
                if columns.get(line, 0) > node.col_offset:
                    yield line
                elif lines[line - 1].strip():
                    break


def entries_by_line(node):
    """The way to each innermost entry that is on a line. A table that is all on one line has none of its own."""
    if getattr(node, "lineno", 0) == getattr(node, "end_lineno", None):
        return {}
    match node:
        case ast.Dict(keys, values) if all(isinstance(key, ast.Constant) for key in keys):
            parts = [([Part.entry(code(key))], key, value) for key, value in zip(keys, values)]
        case ast.List(rows) | ast.Tuple(rows) if any(isinstance(each, ast.Dict) for each in ast.walk(node)):
            parts = [([Part.row(at)], row, row) for at, row in enumerate(rows)]
        case _:
            parts = [([], None, child) for child in ast.iter_child_nodes(node)]
    found = {}
    for way, start, value in parts:
        inner = entries_by_line(value)
        for line in range(start.lineno, value.end_lineno + 1) if way else inner:
            found.setdefault(line, []).extend(way + rest for rest in inner.get(line, [[]]))
    return found


def add_else_lines(tree, lines):
    """ast doesn't keep the line of an `else`, which may have a comment."""
    for node in ast.walk(tree):
        if isinstance(node, ast.If) and node.orelse:
            between = range(node.body[-1].end_lineno + 1, node.orelse[0].lineno + 1)
            node.else_line = next((line for line in between if re.match(rb"\s*else\b", lines[line - 1])), None)


def add_last_lines(tree, lines):
    """ast ends a function at its last statement, which indented comments may follow."""
    for node in ast.walk(tree):
        if isinstance(node, (ast.FunctionDef, ast.AsyncFunctionDef)):
            node.last_line = node.end_lineno
            for at in range(node.end_lineno, len(lines)):
                if lines[at].find(b"#") > node.col_offset and lines[at].lstrip().startswith(b"#"):
                    node.last_line = at + 1
                elif lines[at].strip():
                    break


def first_line(definition):
    return min(node.lineno for node in [definition, *definition.decorator_list])


def module(tree, found_comments):
    imports, statements, functions = {}, [], []
    for node in tree.body:
        match node:
            case ast.Import(names):
                imports.update((name.asname or name.name, name.name) for name in names)
            case ast.ImportFrom(source, [ast.alias("*")], 0) if source in KNOWN_MODULES:
                names = [name for name in dir(KNOWN_MODULES[source]) if not name.startswith("_")]
                imports.update((name, f"{source}.{name}") for name in names)
            case ast.ImportFrom(source, names, level) if names[0].name != "*":
                prefix = "." * level + (source or "")
                imports.update((name.asname or name.name, f"{prefix}.{name.name}") for name in names)
            case ast.FunctionDef() | ast.AsyncFunctionDef():
                functions.append(function(node))
            case ast.ClassDef():
                imports[node.name] = f"the class {node.name}"
            case ast.If(test, _, []) if ast.unparse(test) == "__name__ == '__main__'" and not imports_everything(node):
                pass
            case ast.Expr(ast.Call(ast.Name("print"))):
                pass
            case _:
                statements += block([node])
    sharing = Sharing(tree)
    changed, found_fields = changed_names(tree, sharing), all_fields(tree, Stores(sharing))
    rounding_line = next((node.lineno for node in ast.walk(tree) if sets_rounding(node)), None)
    return Module(
        description(tree), imports, changed, rounding_line, statements, functions, found_fields, found_comments
    )


def imports_everything(node):
    return any(isinstance(each, ast.alias) and each.name == "*" for each in ast.walk(node))


def variables(nodes):
    return {node.id for node in nodes if isinstance(node, ast.Name) and not isinstance(node.ctx, ast.Load)}


def sets_rounding(node):
    match node:
        case ast.Attribute(ast.Name("self")):
            return False
        case ast.Attribute(_, "rounding", ast.Store()):
            return True
        case ast.Call(ast.Name(name) | ast.Attribute(_, name), arguments, keywords):
            chooses = arguments or any(keyword.arg == "rounding" for keyword in keywords)
            return name in ("setcontext", "localcontext") and chooses
    return False


def all_fields(tree, stores):
    found, classes = [], {}
    for node in ast.walk(tree):
        if isinstance(node, ast.ClassDef):
            bases = [ast.unparse(base).rpartition(".")[2] for base in node.bases]
            has_keys = any(base == "TypedDict" or (base in classes and classes[base].has_keys) for base in bases)
            classes[node.name] = Class(node.lineno, description(node), has_keys)
            found += [Field(*field, classes[node.name]) for each in node.body for field in fields(each, stores)]
    for node in ast.walk(tree):
        match node:
            case ast.Attribute(ast.Name(owner), name, ast.Store()) if owner in classes:
                found.append(Field(name, node.lineno, Source.worked_out, classes[owner]))
    return found + list(outside_classes(found, stores))


def outside_classes(in_classes, stores):
    """Yields the fields that are worked out anywhere, and those of other records that have a class's name for one."""
    getters = sorted({field.name for field in in_classes if isinstance(field.source, Source.getter)})
    attributes = {field.name for field in in_classes if not field.owner.has_keys}
    others = [(name, line, Source.worked_out) for name, line in stores.worked_out()]
    others += [(name, line, Source.stored) for name, line in stores.kept() if name in getters]
    for names, line, is_class in stores.listed():
        rivals = getters if None in names else [name for name in names if name in (attributes if is_class else getters)]
        others += [(name, line, Source.declared) for name in rivals]
    return (Field(valid_text(name), line, source, Class(line, "", False)) for name, line, source in others)


def fields(node, stores):
    """Yields the name, the line and the source of each field that one statement of a class defines."""
    match node:
        case ast.AnnAssign(ast.Name(name)):
            is_own = re.search(r"\b(ClassVar|init=False|(cached_)?property)\b(?!:)", ast.unparse(node))
            yield name, node.lineno, Source.worked_out if is_own else Source.declared
        case ast.FunctionDef(name, decorator_list=[decorator]) if ast.unparse(decorator) in PROPERTIES:
            yield name, node.lineno, Source.getter(function(node, is_getter=True))
        case ast.FunctionDef(name) | ast.AsyncFunctionDef(name):
            yield name, node.lineno, Source.method
            for store, is_kept in stores.judged(node):
                if store.is_direct and store.name is None:
                    yield "__setattr__", store.node.lineno, Source.method
                elif store.is_direct and is_kept:
                    yield valid_text(store.name), store.node.lineno, Source.stored
        case ast.Assign([ast.Name(name)], ast.Lambda() | ast.Name() | ast.Attribute()):
            yield name, node.lineno, Source.method  # It may be one, as in `__bool__ = is_active`.
        case ast.Name(name, ast.Store()):
            yield name, node.lineno, Source.worked_out
        case ast.ClassDef():
            pass  # Its fields are its own.
        case _:
            for child in ast.iter_child_nodes(node):
                yield from fields(child, stores)


def description(node):
    return valid_text(ast.get_docstring(node) or "")


def valid_text(text):
    """An escape can put half of a surrogate pair in a string, which isn't UTF-8."""
    return text.encode("utf-8", "backslashreplace").decode()


def function(node, is_getter=False):
    arguments = node.args
    positional = arguments.posonlyargs + arguments.args
    presets = [None] * (len(positional) - len(arguments.defaults)) + arguments.defaults + arguments.kw_defaults
    parameters = [
        Parameter(argument.arg, argument.lineno, preset and code(preset))
        for argument, preset in zip(positional + arguments.kwonlyargs, presets)
    ]
    is_decorated = node.decorator_list and not is_getter
    is_plain = isinstance(node, ast.FunctionDef) and not (is_decorated or arguments.vararg or arguments.kwarg)
    lines = node.lineno, first_line(node), node.last_line
    return Function(node.name, *lines, description(node), parameters, block(node.body), is_plain)


def block(nodes):
    return [statement(node) for node in nodes if not changes_nothing(node)]


def changes_nothing(node):
    match node:
        case ast.Pass() | ast.Expr(ast.Constant()) | ast.AnnAssign(value=None):
            return True
        case ast.Expr(ast.Call(ast.Name("print")) as call):
            return only_reads(call)
        case ast.Expr(ast.Call(ast.Attribute(ast.Name(logger))) as call) if logger in LOGGERS:
            return call.func.attr in {"debug", "info", "warning", "error"} and only_reads(call)
    return False


def only_reads(call):
    for node in ast.walk(call):
        if isinstance(node, (ast.NamedExpr, ast.Yield, ast.YieldFrom, ast.Await)):
            return False
        if isinstance(node, ast.Call) and node is not call and ast.unparse(node.func) not in HARMLESS_CALLS:
            return False
    return True


def statement(node):
    parts = [node]
    match node:
        case ast.Assign(targets, value):
            action = Action.assign([code(target) for target in targets], code(value))
        case ast.AnnAssign(target, _, value):
            action, parts = Action.assign([code(target)], code(value)), [target, value]
        case ast.AugAssign(target, operator, value) if type(operator) in OPERATORS:
            action = Action.assign([code(target)], code(ast.BinOp(target, operator, value)))
            parts = [target, node]
        case ast.If(test, body, otherwise):
            action, parts = Action.branch(code(test), block(body), block(otherwise)), [test]
        case ast.For(target, source, body, []):
            action, parts = Action.for_each(code(target), code(source), block(body)), [target, source]
        case ast.Return(value) if value:
            action = Action.give_back(code(value))
        case ast.Raise(error):
            action = Action.refuse(reason(error.args[0] if isinstance(error, ast.Call) and error.args else None))
        case ast.Assert(test, message):
            refusal = Statement(node.lineno, node.end_lineno, None, Action.refuse(reason(message)), [])
            action = Action.branch(Code.opposite(code(test)), [refusal], [])
        case ast.Continue():
            action = Action.next_item
        case ast.Break():
            action = Action.leave_loop
        case ast.Expr(value):
            action = Action.evaluate(code(value))
        case _:
            action = Action.other(quoted(node))
    mentions = [name.id for part in parts for name in ast.walk(part) if isinstance(name, ast.Name)]
    return Statement(node.lineno, parts[-1].end_lineno, getattr(node, "else_line", None), action, mentions)


def reason(message):
    return valid_text(message.value) if isinstance(message, ast.Constant) and isinstance(message.value, str) else ""


def quoted(node):
    return valid_text(ast.unparse(node).partition("\n")[0])


def code(node):
    match node:
        case ast.Constant(bool(value)):
            return Code.truth(value)
        case ast.Constant(int(value) | float(value)) if value != math.inf:
            return Code.number(repr(value))  # For a float, that's the shortest decimal that gives it.
        case ast.Constant(str(value)) if value == valid_text(value):
            return Code.words(value)
        case ast.Name(name):
            return Code.variable(name)
        case ast.UnaryOp(ast.USub(), operand):
            return Code.negative(code(operand))
        case ast.UnaryOp(ast.UAdd(), operand):
            return Code.binary(Operator.multiply, Code.number("1"), code(operand))
        case ast.UnaryOp(ast.Not(), operand):
            return Code.opposite(code(operand))
        case ast.BinOp(left, operator, right) if type(operator) in OPERATORS:
            return Code.binary(OPERATORS[type(operator)], code(left), code(right))
        case ast.BoolOp(operator, values):
            return chain(OPERATORS[type(operator)], [code(value) for value in values])
        case ast.Compare(left, operators, rights) if all(type(operator) in OPERATORS for operator in operators):
            return chain(Operator.both, list(map(comparison, [left, *rights], operators, rights)))
        case ast.IfExp(test, value, otherwise):
            return Code.choice(code(test), code(value), code(otherwise))
        case ast.Call(callee, arguments, keywords) if all(keyword.arg for keyword in keywords):
            named = [(keyword.arg, keyword_value(keyword)) for keyword in keywords]
            return Code.call(code(callee), [code(argument) for argument in arguments], named)
        case ast.Attribute(value, name):
            return Code.attribute(code(value), name)
        case ast.Subscript(value, ast.Slice(start, end, None)) if not (start and end):
            cut = Cut.after(code(start)) if start else Cut.before(code(end)) if end else Cut.all_items
            return Code.slice(code(value), cut)
        case ast.Subscript(value, key):
            return Code.subscript(code(value), code(key))
        case ast.List(items) | ast.Tuple(items):
            return Code.sequence([code(item) for item in items], isinstance(node, ast.Tuple))
        case ast.Dict(keys, values) if all(keys):
            return Code.dictionary([(code(key), code(value)) for key, value in zip(keys, values)])
        case ast.ListComp(item, generators) | ast.GeneratorExp(item, generators):
            is_generator = isinstance(node, ast.GeneratorExp)
            return Code.comprehension(Comprehension(None, code(item), loops(generators), is_generator, reads(node)))
        case ast.DictComp(key, item, generators):
            return Code.comprehension(Comprehension(code(key), code(item), loops(generators), False, reads(node)))
    return Code.other(quoted(node))


def keyword_value(keyword):
    match keyword:
        case ast.keyword("key", ast.Lambda(ast.arguments([], [parameter], None, [], [], None, []), body)):
            return Code.key_function(parameter.arg, code(body))
    return code(keyword.value)


def chain(operator, operands):
    first, *rest = operands
    return Code.binary(operator, first, chain(operator, rest)) if rest else first


def comparison(left, operator, right):
    if isinstance(operator, (ast.In, ast.NotIn)) and isinstance(right, ast.Set):
        right = ast.Tuple(right.elts)
    test = Code.binary(OPERATORS[type(operator)], code(left), code(right))
    return Code.opposite(test) if isinstance(operator, ast.NotIn) else test


def loops(generators):
    return [Loop(code(each.target), code(each.iter), [code(test) for test in each.ifs]) for each in generators]


def reads(comprehension):
    """Python works out the first loop's list at the start, and everything else for each item."""
    at_start = set(ast.walk(comprehension.generators[0].iter))
    own = variables(node for each in comprehension.generators for node in ast.walk(each.target))
    return [
        node.id for node in ast.walk(comprehension)
        if isinstance(node, ast.Name) and node not in at_start and node.id not in own
    ]
