"""Finds the names in a Python file that don't keep the value that the top of the file gives them."""
import ast

from python_variables import aliases, bound_by


def changed_names(sharing):
    return {*rebound(sharing.variables), *sharing.changed_in_place()}


def rebound(variables):
    """The file's names that get a value from a `:=`, inside an `if`, or by way of `global`."""
    tree = variables.tree
    yield from (target.id for target in variables.assigned_inside if variables.runner_of(target) is tree)
    yield from (name for (_, name), node in variables.declared.items() if isinstance(node, ast.Global))

    imports = {ast.unparse(node) for node in tree.body if aliases(node)}
    for node in (node for statement in tree.body if isinstance(statement, ast.If) for node in ast.walk(statement)):
        if variables.scopes[node] is tree and not (aliases(node) and ast.unparse(node) in imports):
            yield from bound_by(node)
