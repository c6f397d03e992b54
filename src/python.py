"""Reads a Python file into the Module of python.stet. The file is parsed, and never run."""
import ast
import decimal
import fractions
import math
import tokenize
import warnings

from python_changes import changed_names
from python_comments import comments
from python_decimals import rounding_line, without_precision
from python_fields import all_fields
from python_sharing import Sharing
from python_syntax import add_else_lines, add_last_lines, block, description, function
from stet import Action, Code, Cut, Module, Problem, Source

# `from x import *` could replace any name, so it's only followed for these.
KNOWN_MODULES = {"decimal": decimal, "fractions": fractions, "math": math}

# A result that is much deeper than this can't be passed to Stet.
MAX_DEPTH = 240


def parse(source):
    try:
        with warnings.catch_warnings():
            warnings.simplefilter("ignore")
            tree = without_precision(ast.parse(source))
        # ast also ends a line at a lone CR, and the comments' line numbers have to agree with it.
        source = source.replace(b"\r\n", b"\n").replace(b"\r", b"\n")
        add_else_lines(tree, source.split(b"\n"))
        add_last_lines(tree, source.split(b"\n"))
        result = module(tree, comments(tree, source))
        for part in result.functions + result.statements + result.fields:
            if depth(part) > MAX_DEPTH:
                raise Problem(part.line, "this is nested too deeply, or has too long a chain of operators or elifs")
        return result
    except SyntaxError as error:
        raise Problem(error.lineno or None, f"this isn't valid Python: {error.msg}") from None
    except (ValueError, tokenize.TokenError) as error:
        raise Problem(None, f"this isn't valid Python: {error}") from None
    except (RecursionError, MemoryError):
        raise Problem(None, "the code is nested too deeply for Python to read") from None


def depth(value):
    """How many records and cases are inside each other."""
    if isinstance(value, list):
        return max(map(depth, value), default=0)
    if isinstance(value, tuple):
        return 1 + depth(list(value))
    if isinstance(value, (Action, Code, Cut, Source)):
        return 1 + depth([getattr(value, name) for name in getattr(value, "__match_args__", ())])
    return 0


def module(tree, found_comments):
    imports, statements, functions = {}, [], []
    for node in tree.body:
        match node:
            case ast.Import(names):
                imports.update((name.asname or name.name, name.name) for name in names)
            case ast.ImportFrom(source, [ast.alias("*")], 0) if source in KNOWN_MODULES:
                names = [name for name in dir(KNOWN_MODULES[source]) if not name.startswith("_")]
                imports.update((name, f"{source}.{name}") for name in names)
            case ast.ImportFrom(source, names, level) if names[0].name != "*":
                prefix = "." * level + (source or "")
                imports.update((name.asname or name.name, f"{prefix}.{name.name}") for name in names)
            case ast.FunctionDef() | ast.AsyncFunctionDef():
                functions.append(function(node))
            case ast.ClassDef():
                imports[node.name] = f"the class {node.name}"
            case ast.If(test, _, []) if ast.unparse(test) == "__name__ == '__main__'" and not imports_everything(node):
                pass
            case ast.Expr(ast.Call(ast.Name("print"))):
                pass
            case _:
                statements += block([node])
    sharing = Sharing(tree)
    changed, found_fields = changed_names(sharing), all_fields(tree, sharing)
    return Module(
        description(tree), imports, changed, rounding_line(tree), statements, functions, found_fields, found_comments
    )


def imports_everything(node):
    return any(isinstance(each, ast.alias) and each.name == "*" for each in ast.walk(node))
