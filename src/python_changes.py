"""Finds the names in a Python file that don't keep the value that the top of the file gives them."""
import ast
from collections import defaultdict

FUNCTIONS = (ast.FunctionDef, ast.AsyncFunctionDef)
CHANGING_METHODS = {
    "append", "clear", "extend", "insert", "pop", "popitem", "remove", "reverse", "setdefault", "sort", "update",
}
METHODS_THAT_GIVE_PARTS = {"get", "items", "values"}


def changed_names(tree):
    return {*rebound(tree), *Sharing(tree).changed_in_place()}


def rebound(tree):
    imports = {ast.unparse(node) for node in tree.body if aliases(node)}
    for statement in tree.body:
        for node in in_scope(statement):
            if isinstance(node, ast.NamedExpr):
                yield node.target.id
            elif isinstance(statement, ast.If) and not (aliases(node) and ast.unparse(node) in imports):
                yield from bound_by(node)
    yield from declared_global(ast.walk(tree))


def aliases(node):
    return node.names if isinstance(node, (ast.Import, ast.ImportFrom)) else []


def declared_global(nodes):
    return {name for node in nodes if isinstance(node, ast.Global) for name in node.names}


def in_scope(node):
    """A node and those inside it, apart from the ones that bind names in a scope of their own."""
    yield node
    for field, value in ast.iter_fields(node):
        is_body = field == "body" and isinstance(node, (*FUNCTIONS, ast.Lambda, ast.ClassDef))
        if not is_body and (field, type(node)) != ("target", ast.comprehension):
            for child in value if isinstance(value, list) else [value]:
                if isinstance(child, ast.AST):
                    yield from in_scope(child)


def bound_by(node):
    match node:
        case ast.Name(name, ast.Store() | ast.Del()) | ast.MatchMapping(rest=str(name)):
            return [name]
        case ast.stmt(name=str(name)) | ast.excepthandler(name=str(name)) | ast.pattern(name=str(name)):
            return [name]
    return [alias.asname or alias.name.partition(".")[0] for alias in aliases(node)]


def changed_by(node):
    """The expression whose value a node changes in place, if there is one."""
    match node:
        case ast.Attribute(value, name) if name in CHANGING_METHODS:
            return value
        case ast.Attribute(value, _, ast.Store() | ast.Del()) | ast.Subscript(value, _, ast.Store() | ast.Del()):
            return value
        case ast.AugAssign(target, ast.BitOr()) | ast.AugAssign(target, _, ast.List() | ast.Tuple() | ast.ListComp()):
            return target


def is_copy(node):
    match node:
        case ast.Call(ast.Name("dict" | "list" | "sorted") | ast.Attribute(_, "copy")) | ast.Subscript(_, ast.Slice()):
            return True
    return isinstance(node, (ast.ListComp, ast.DictComp))


class Sharing:
    """Follows a value, or a part of it, from one holder to another, in whatever order the code runs.

    A holder is a name of the file's, a function's own variable, what a function returns, or an attribute.
    """

    def __init__(self, tree):
        self.nodes = list(ast.walk(tree))
        self.owners = {}  # The function that a variable belongs to.
        self.functions = defaultdict(list)  # By the name that they're called by.
        self.sources = defaultdict(set)  # The holders that a holder may have got its value from.
        for node in self.nodes:
            if isinstance(node, FUNCTIONS):
                self.add_function(node)
            elif isinstance(node, ast.ClassDef):
                self.functions[node.name] += [each for each in node.body if getattr(each, "name", "") == "__init__"]
        for node in self.nodes:
            self.add_sources(node)

    def add_function(self, function):
        self.functions[function.name].append(function)
        body = [node for statement in function.body for node in in_scope(statement)]
        own = {name for node in body for name in bound_by(node)} - declared_global(body)
        own |= {node.arg for node in ast.walk(function.args) if isinstance(node, ast.arg)}
        for node in (node for statement in function.body for node in ast.walk(statement)):
            if isinstance(node, ast.Name) and node.id in own:
                self.owners[node] = function

    def holders(self, node):
        match node:
            case ast.Name(name):
                return {(self.owners[node], name) if node in self.owners else name}
            case ast.Attribute(value, name):
                return self.holders(value) | {("attribute", name)}
            case ast.Subscript(value, key) if not isinstance(key, ast.Slice):
                return self.holders(value)
            case ast.NamedExpr(_, value):
                return self.holders(value)
            case ast.IfExp(_, first, second):
                return self.holders(first) | self.holders(second)
            case ast.BoolOp(_, values):
                return set().union(*map(self.holders, values))
            case ast.Call(ast.Attribute(value, name)) if name in METHODS_THAT_GIVE_PARTS:
                return self.holders(value)
            case ast.Call(ast.Name(name) | ast.Attribute(_, name)):
                return {(function, "return") for function in self.functions[name]}
        return set()

    def add_sources(self, node):
        match node:
            case ast.Assign(targets, value):
                for target in targets:
                    self.assign(target, value)
            case ast.AnnAssign(target, _, value) | ast.NamedExpr(target, value):
                self.assign(target, value)
            case ast.For(target, source) | ast.comprehension(target, source):
                for item in source.elts if isinstance(source, (ast.List, ast.Tuple)) else [source]:
                    self.assign(target, item)
            case ast.FunctionDef(args=arguments) | ast.AsyncFunctionDef(args=arguments):
                positional = arguments.posonlyargs + arguments.args
                defaults = [*zip(positional[::-1], arguments.defaults[::-1]), *zip(arguments.kwonlyargs, arguments.kw_defaults)]
                self.give(node, [(parameter.arg, default) for parameter, default in defaults])
                self.give(node, [("return", each.value) for each in ast.walk(node) if isinstance(each, ast.Return)])
            case ast.Call(ast.Name(name) | ast.Attribute(_, name), arguments, keywords):
                for function in self.functions[name]:
                    names = [each.arg for each in function.args.posonlyargs + function.args.args if each.arg not in ("self", "cls")]
                    self.give(function, [*zip(names, arguments), *((keyword.arg, keyword.value) for keyword in keywords)])

    def give(self, function, values):
        for name, value in values:
            self.sources[function, name] |= self.holders(value)

    def assign(self, target, value):
        match target, value:
            case (ast.Tuple(targets) | ast.List(targets)), (ast.Tuple(parts) | ast.List(parts)) if len(targets) == len(parts):
                for each, part in zip(targets, parts):
                    self.assign(each, part)
            case (ast.Tuple(targets) | ast.List(targets)), _:
                for each in targets:
                    self.assign(each, value)
            case ast.Attribute(_, name), _:
                self.sources["attribute", name] |= self.holders(value)
            case ast.Name(), _:
                [holder] = self.holders(target)
                self.sources[holder] |= self.holders(value)

    def is_own_copy(self, node):
        """Whether a variable is sure to hold a copy here, as after `rates = dict(rates)`, whatever it held before."""
        if node not in self.owners:
            return False
        function = self.owners[node]
        for at, statement in enumerate(function.body):
            match statement:
                case ast.Assign([ast.Name(node.id)], value) if is_copy(value) and not self.holders(value):
                    later = [each for after in function.body[at + 1:] for each in ast.walk(after)]
                    is_rebound = any(node.id in bound_by(each) for each in later)
                    if node in later and not is_rebound and not any(isinstance(each, ast.Nonlocal) for each in self.nodes):
                        return True
        return False

    def changed_in_place(self):
        targets = [target for target in map(changed_by, self.nodes) if not self.is_own_copy(target)]
        pending = [holder for target in targets for holder in self.holders(target)]
        changed = set()
        while pending:
            if (holder := pending.pop()) not in changed:
                changed.add(holder)
                pending += self.sources[holder]
        return {holder for holder in changed if isinstance(holder, str)}
