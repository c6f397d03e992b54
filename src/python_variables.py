"""Finds the places in a Python file that may have given a variable the value that it has where it's read."""
import ast
from collections import defaultdict

FUNCTIONS = (ast.FunctionDef, ast.AsyncFunctionDef)
COMPREHENSIONS = (ast.ListComp, ast.SetComp, ast.DictComp, ast.GeneratorExp)
SCOPES = (ast.Module, *FUNCTIONS, ast.Lambda, ast.ClassDef, *COMPREHENSIONS)


def aliases(node):
    return node.names if isinstance(node, (ast.Import, ast.ImportFrom)) else []


def bound_by(node):
    match node:
        case ast.Name(name, ast.Store() | ast.Del()) | ast.MatchMapping(rest=str(name)):
            return [name]
        case ast.stmt(name=str(name)) | ast.excepthandler(name=str(name)) | ast.pattern(name=str(name)):
            return [name]
    return [alias.asname or alias.name.partition(".")[0] for alias in aliases(node)]


def values_by_target(nodes):
    """The code for the value of each target of the assignments among some nodes. A tuple is paired part by part."""
    values = {}
    for node in nodes:
        match node:
            case ast.Assign([ast.Tuple(targets)], ast.Tuple(parts)):
                values.update(zip(targets, parts))
            case ast.Assign(targets, value):
                values.update(dict.fromkeys(targets, value))
            case ast.AnnAssign(target, _, value):
                values[target] = value
    return values


def parameters_of(scope):
    if not isinstance(scope, (*FUNCTIONS, ast.Lambda)):
        return []
    return [node for node in ast.iter_child_nodes(scope.args) if isinstance(node, ast.arg)]


def worked_out_outside(node):
    """The parts of a node that belong to the scope around it."""
    match node:
        case ast.FunctionDef() | ast.AsyncFunctionDef():
            return node.args.defaults + node.args.kw_defaults + node.decorator_list
        case ast.Lambda():
            return node.args.defaults + node.args.kw_defaults
        case ast.ClassDef():
            return node.bases + node.decorator_list
    return [node.generators[0].iter] if isinstance(node, COMPREHENSIONS) else []


def heading_of(scope):
    """The parts that have a function's annotations, or a class's keywords."""
    if isinstance(scope, FUNCTIONS):
        return filter(None, [scope.args, scope.returns])
    return scope.keywords if isinstance(scope, ast.ClassDef) else []


class Variables:
    """A variable is a scope and a name. Its binders are the nodes that give it a value."""

    def __init__(self, tree):
        self.tree = tree
        self.scopes = {}  # The one that each node is in. A node comes after those inside it.
        self.place(tree, None, {})
        self.declared = {
            (scope, name): node for node, scope in self.scopes.items()
            if isinstance(node, (ast.Global, ast.Nonlocal)) for name in node.names
        }
        self.assigned_inside = {node.target for node in self.scopes if isinstance(node, ast.NamedExpr)}
        bindings = [
            (node, self.outside_comprehensions(scope) if node in self.assigned_inside else scope, name)
            for node, scope in self.scopes.items()
            for name in ([node.arg] if isinstance(node, ast.arg) else bound_by(node))
        ]
        self.own = {(scope, name) for _, scope, name in bindings} - self.declared.keys()
        self.binders = defaultdict(set)
        for node, scope, name in bindings:
            self.binders[self.owner(scope, name), name].add(node)

        # Code in another scope could assign these at any time.
        self.unsteady = {
            (scope, name) for (scope, name), binders in self.binders.items()
            if any(self.scopes[node] is not scope for node in binders)
        }
        self.reaching = {}
        for scope in self.scopes:
            if isinstance(scope, (ast.Module, *FUNCTIONS)):
                self.follow(scope.body, scope, {node.arg: {node} for node in parameters_of(scope)})

    def place(self, node, scope, outside):
        scope = outside.get(node, scope)
        outside.update(dict.fromkeys(worked_out_outside(node), scope))
        for child in ast.iter_child_nodes(node):
            self.place(child, node if isinstance(node, SCOPES) else scope, outside)
        self.scopes[node] = scope

    def outside_comprehensions(self, scope):
        return self.outside_comprehensions(self.scopes[scope]) if isinstance(scope, COMPREHENSIONS) else scope

    def runner_of(self, node):
        """The scope whose own statements run a node. A comprehension and a heading are run by the one around them."""
        scope = self.scopes[node]
        is_in_heading = any(node in ast.walk(part) for part in heading_of(scope))
        return self.runner_of(scope) if is_in_heading or isinstance(scope, COMPREHENSIONS) else scope

    def owner(self, scope, name):
        while scope is not self.tree and (scope, name) not in self.own:
            if isinstance(self.declared.get((scope, name)), ast.Global):
                return self.tree
            scope = self.scopes[scope]
            while isinstance(scope, ast.ClassDef):
                scope = self.scopes[scope]
        return scope

    def follow(self, block, scope, reaching):
        """Only an assignment or a loop that is sure to have run rules out the binders before it."""
        for statement in block:
            nodes = [node for node in ast.walk(statement) if self.scopes[node] is scope]
            for node in nodes:
                for name in bound_by(node):
                    reaching[name] = reaching.get(name, set()) | {node}
            self.reaching.update((node, reaching.get(node.id, set())) for node in nodes if isinstance(node, ast.Name))

            if isinstance(statement, (ast.For, ast.If, ast.While, ast.With, ast.Try)):
                self.follow(statement.body, scope, reaching | assigned_by(getattr(statement, "target", None)))
                self.follow(getattr(statement, "orelse", []), scope, dict(reaching))
            for target in statement.targets if isinstance(statement, ast.Assign) else []:
                reaching.update(assigned_by(target))
            if isinstance(statement, ast.AnnAssign) and statement.value:
                reaching.update(assigned_by(statement.target))

    def sources(self, node):
        """The binders that a name may get its value from here."""
        scope = self.scopes[node]
        owner = self.owner(scope, node.id)
        if isinstance(owner, ast.ClassDef):
            return self.binders[owner, node.id] | self.binders[self.owner(self.scopes[owner], node.id), node.id]
        is_followed = owner is scope and node in self.reaching and (owner, node.id) not in self.unsteady
        return self.reaching[node] if is_followed else self.binders[owner, node.id]


def assigned_by(target):
    match target:
        case ast.Name(name):
            return {name: {target}}
        case ast.Tuple(parts) | ast.List(parts):
            return {name: binders for part in parts for name, binders in assigned_by(part).items()}
        case ast.Starred(part):
            return assigned_by(part)
    return {}
