"""Finds the names in a Python file that don't keep the value that the top of the file gives them."""
import ast

from python_variables import FUNCTIONS, aliases, bound_by


def changed_names(tree, sharing):
    return {*rebound(tree), *sharing.changed_in_place()}


def rebound(tree):
    imports = {ast.unparse(node) for node in tree.body if aliases(node)}
    for statement in tree.body:
        for node in in_scope(statement):
            if isinstance(node, ast.NamedExpr):
                yield node.target.id
            elif isinstance(statement, ast.If) and not (aliases(node) and ast.unparse(node) in imports):
                yield from bound_by(node)
    yield from declared_global(ast.walk(tree))


def declared_global(nodes):
    return {name for node in nodes if isinstance(node, ast.Global) for name in node.names}


def in_scope(node):
    """A node and those inside it, apart from the ones that bind names in a scope of their own."""
    yield node
    for field, value in ast.iter_fields(node):
        is_body = field == "body" and isinstance(node, (*FUNCTIONS, ast.Lambda, ast.ClassDef))
        if not is_body and (field, type(node)) != ("target", ast.comprehension):
            for child in value if isinstance(value, list) else [value]:
                if isinstance(child, ast.AST):
                    yield from in_scope(child)
