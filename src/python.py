"""Reads a Python file into the Module of python.stet. The file is parsed, and never run."""
import ast
import decimal
import fractions
import math
import re
import tokenize
import warnings

from python_changes import changed_names
from python_comments import comments
from python_decimals import rounding_line, without_precision
from python_fields import Stores
from python_sharing import Sharing
from python_syntax import add_else_lines, add_last_lines, block, description, function, valid_text
from stet import Action, Class, Code, Cut, Field, Module, Problem, Source

# `from x import *` could replace any name, so it's only followed for these.
KNOWN_MODULES = {"decimal": decimal, "fractions": fractions, "math": math}

# A result that is much deeper than this can't be passed to Stet.
MAX_DEPTH = 240

PROPERTIES = {"property", "cached_property", "functools.cached_property"}


def parse(source):
    try:
        with warnings.catch_warnings():
            warnings.simplefilter("ignore")
            tree = without_precision(ast.parse(source))
        # ast also ends a line at a lone CR, and the comments' line numbers have to agree with it.
        source = source.replace(b"\r\n", b"\n").replace(b"\r", b"\n")
        add_else_lines(tree, source.split(b"\n"))
        add_last_lines(tree, source.split(b"\n"))
        result = module(tree, comments(tree, source))
        for part in result.functions + result.statements + result.fields:
            if depth(part) > MAX_DEPTH:
                raise Problem(part.line, "this is nested too deeply, or has too long a chain of operators or elifs")
        return result
    except SyntaxError as error:
        raise Problem(error.lineno or None, f"this isn't valid Python: {error.msg}") from None
    except (ValueError, tokenize.TokenError) as error:
        raise Problem(None, f"this isn't valid Python: {error}") from None
    except (RecursionError, MemoryError):
        raise Problem(None, "the code is nested too deeply for Python to read") from None


def depth(value):
    """How many records and cases are inside each other."""
    if isinstance(value, list):
        return max(map(depth, value), default=0)
    if isinstance(value, tuple):
        return 1 + depth(list(value))
    if isinstance(value, (Action, Code, Cut, Source)):
        return 1 + depth([getattr(value, name) for name in getattr(value, "__match_args__", ())])
    return 0


def module(tree, found_comments):
    imports, statements, functions = {}, [], []
    for node in tree.body:
        match node:
            case ast.Import(names):
                imports.update((name.asname or name.name, name.name) for name in names)
            case ast.ImportFrom(source, [ast.alias("*")], 0) if source in KNOWN_MODULES:
                names = [name for name in dir(KNOWN_MODULES[source]) if not name.startswith("_")]
                imports.update((name, f"{source}.{name}") for name in names)
            case ast.ImportFrom(source, names, level) if names[0].name != "*":
                prefix = "." * level + (source or "")
                imports.update((name.asname or name.name, f"{prefix}.{name.name}") for name in names)
            case ast.FunctionDef() | ast.AsyncFunctionDef():
                functions.append(function(node))
            case ast.ClassDef():
                imports[node.name] = f"the class {node.name}"
            case ast.If(test, _, []) if ast.unparse(test) == "__name__ == '__main__'" and not imports_everything(node):
                pass
            case ast.Expr(ast.Call(ast.Name("print"))):
                pass
            case _:
                statements += block([node])
    sharing = Sharing(tree)
    changed, found_fields = changed_names(tree, sharing), all_fields(tree, Stores(sharing))
    return Module(
        description(tree), imports, changed, rounding_line(tree), statements, functions, found_fields, found_comments
    )


def imports_everything(node):
    return any(isinstance(each, ast.alias) and each.name == "*" for each in ast.walk(node))


def all_fields(tree, stores):
    found, classes = [], {}
    for node in ast.walk(tree):
        if isinstance(node, ast.ClassDef):
            bases = [ast.unparse(base).rpartition(".")[2] for base in node.bases]
            has_keys = any(base == "TypedDict" or (base in classes and classes[base].has_keys) for base in bases)
            classes[node.name] = Class(node.lineno, description(node), has_keys)
            found += [Field(*field, classes[node.name]) for each in node.body for field in fields(each, stores)]
    for node in ast.walk(tree):
        match node:
            case ast.Attribute(ast.Name(owner), name, ast.Store()) if owner in classes:
                found.append(Field(name, node.lineno, Source.worked_out, classes[owner]))
    return found + list(outside_classes(found, stores))


def outside_classes(in_classes, stores):
    """Yields the fields that are worked out anywhere, and those of other records that have a class's name for one."""
    getters = sorted({field.name for field in in_classes if isinstance(field.source, Source.getter)})
    attributes = {field.name for field in in_classes if not field.owner.has_keys}
    others = [(name, line, Source.worked_out) for name, line in stores.worked_out()]
    others += [(name, line, Source.stored) for name, line in stores.kept() if name in getters]
    for names, line, is_class in stores.listed():
        rivals = getters if None in names else [name for name in names if name in (attributes if is_class else getters)]
        others += [(name, line, Source.declared) for name in rivals]
    return (Field(valid_text(name), line, source, Class(line, "", False)) for name, line, source in others)


def fields(node, stores):
    """Yields the name, the line and the source of each field that one statement of a class defines."""
    match node:
        case ast.AnnAssign(ast.Name(name)):
            is_own = re.search(r"\b(ClassVar|init=False|(cached_)?property)\b(?!:)", ast.unparse(node))
            yield name, node.lineno, Source.worked_out if is_own else Source.declared
        case ast.FunctionDef(name, decorator_list=[decorator]) if ast.unparse(decorator) in PROPERTIES:
            yield name, node.lineno, Source.getter(function(node, is_getter=True))
        case ast.FunctionDef(name) | ast.AsyncFunctionDef(name):
            yield name, node.lineno, Source.method
            for store, is_kept in stores.judged(node):
                if store.is_direct and store.name is None:
                    yield "__setattr__", store.node.lineno, Source.method
                elif store.is_direct and is_kept:
                    yield valid_text(store.name), store.node.lineno, Source.stored
        case ast.Assign([ast.Name(name)], ast.Lambda() | ast.Name() | ast.Attribute()):
            yield name, node.lineno, Source.method  # It may be one, as in `__bool__ = is_active`.
        case ast.Name(name, ast.Store()):
            yield name, node.lineno, Source.worked_out
        case ast.ClassDef():
            pass  # Its fields are its own.
        case _:
            for child in ast.iter_child_nodes(node):
                yield from fields(child, stores)
