"""Follows each list and dictionary of a Python file to all that may hold it, in whatever order the code runs.

Where it can't be told which of several things a value is, it's taken to be each of them.
"""
import ast
import re
from collections import defaultdict, deque
from typing import NamedTuple

from python_variables import FUNCTIONS, Variables, aliases, bound_by, parameters_of

CHANGING_METHODS = {
    "append", "clear", "extend", "insert", "pop", "popitem", "remove", "reverse", "setdefault", "sort", "update",
    "__delitem__", "__iadd__", "__imul__", "__ior__", "__setitem__",
}
# The standard library's functions that change their first argument.
CHANGING_FUNCTIONS = {
    "delitem", "heapify", "heappop", "heappush", "heappushpop", "heapreplace", "iadd", "iconcat", "imul", "insort",
    "insort_left", "insort_right", "ior", "setitem", "shuffle",
}
# These give nothing that their arguments hold.
FRESH = {
    "abs", "all", "any", "array", "bool", "deepcopy", "dumps", "float", "format", "int", "join", "keys", "len", "pformat",
    "range", "repr", "round", "str",
}
# These give their arguments' items in a new list, or one at a time.
LISTING = {
    "chain", "cycle", "deque", "dropwhile", "filter", "islice", "iter", "list", "reversed", "sorted", "takewhile", "tuple",
}
PAIRING = {"combinations", "pairwise", "product", "zip", "zip_longest"}
DICTIONARIES = {"OrderedDict", "dict"}
CONTAINERS = {"dict", "list", "tuple"}

SOMEWHERE = object()  # The key of a part whose position or key isn't known.
EVERY = object()  # The key that stands for all the parts.


class Thing(NamedTuple):
    """All the values of one kind that one place in the code makes."""

    origin: object
    kind: str  # One of the CONTAINERS, or a function, a class, an import, an unknown, or what a caller gave as a field.
    # The statement that first gave it, or what it's in, one of the file's names. Until then it may still be being built.
    named_by: object = None


def named(things, statement):
    return {thing if thing.named_by else thing._replace(named_by=statement) for thing in things}


def of_kind(things, *kinds):
    return {thing for thing in things if thing.kind in kinds}


def key_of(node):
    return node.value if isinstance(node, ast.Constant) else EVERY


def last_name(node):
    return getattr(node, "id", None) or getattr(node, "attr", None) or getattr(node, "name", "")


def is_decorated(function, *names):
    return any(last_name(decorator) in names for decorator in getattr(function, "decorator_list", []))


class Constructors:
    """The `__init__`s that each class may use. A dataclass is given the one that Python would write for it."""

    def __init__(self, tree):
        self.own, self.inherited, self.written_for, self.unseen_bases = {}, {}, {}, {}
        by_name, fields = {}, {}
        for node in sorted((each for each in ast.walk(tree) if isinstance(each, ast.ClassDef)), key=lambda each: each.lineno):
            bases = [by_name[name] for name in map(last_name, node.bases) if name in by_name]
            unseen = {last_name(base) for base in node.bases} - by_name.keys()
            self.unseen_bases[node] = unseen.union(*(self.unseen_bases[base] for base in bases))
            by_name[node.name] = node
            declared = [each for each in node.body if isinstance(each, ast.AnnAssign) and isinstance(each.target, ast.Name)]
            fields[node] = {name: text for base in bases[::-1] for name, text in fields[base].items()}
            fields[node] |= {each.target.id: ast.unparse(each) for each in declared}
            self.inherited[node] = [function for base in bases for function in self.own[base]]
            self.own[node] = [each for each in node.body if isinstance(each, FUNCTIONS) and each.name == "__init__"]
            if not self.own[node] and fields[node] and (node.decorator_list or not self.inherited[node]):
                self.own[node] = [written_constructor(fields[node])]
                self.written_for[self.own[node][0]] = node
            self.own[node] = self.own[node] or self.inherited[node]


def written_constructor(fields):
    names = [name for name, text in fields.items() if not re.search(r"\b(ClassVar|KW_ONLY|init=False)\b", text)]
    names.sort(key=lambda name: "kw_only=True" in fields[name])
    passing = [name for name in names if "InitVar" in fields[name]]
    body = [f"self.{name} = {name}" for name in names] + [f"self.__post_init__({', '.join(passing)})"]
    return ast.parse(f"def __init__({', '.join(['self', *names])}): {'; '.join(body)}").body[0]


def paired(function, call, skipped):
    """Yields each parameter with each argument that it may get."""
    parameters = function.args
    positional = (parameters.posonlyargs + parameters.args)[skipped:]
    rest = [parameters.vararg] if parameters.vararg else []
    at, is_known = 0, True
    for argument in call.args:
        is_known = is_known and not isinstance(argument, ast.Starred)
        places = positional[at:] + rest
        yield from ((parameter, argument) for parameter in (places[:1] if is_known else places))
        at += not isinstance(argument, ast.Starred)

    others = positional[at:] + parameters.kwonlyargs
    rest = [parameters.kwarg] if parameters.kwarg else []
    for keyword in call.keywords:
        places = [each for each in others if each.arg == keyword.arg] or rest if keyword.arg else others + rest
        yield from ((parameter, keyword) for parameter in places)


class Sharing:
    """A holder is a node, a binder's name, a part of a thing, an attribute, or what a function returns.

    Each node is worked out again whenever a holder that it read gets more things.
    """

    def __init__(self, tree):
        self.constructors = Constructors(tree)
        self.variables = Variables(ast.Module(tree.body + list(self.constructors.written_for), []))
        self.holders = defaultdict(set)
        self.readers = defaultdict(set)
        self.changes = defaultdict(set)  # The things that a node may change in place.
        nodes = [node for node in self.variables.scopes if not isinstance(node, (ast.Constant, ast.expr_context, ast.operator))]
        self.queue, self.waiting = deque(nodes), set(nodes)
        while self.queue:
            self.node = self.queue.popleft()
            self.waiting.remove(self.node)
            self.add(self.node, self.value(self.node))
            self.pass_on(self.node)

    def changed_in_place(self):
        """The file's names that hold something which may be changed."""
        changed = of_kind(set().union(*self.changes.values()), "dict", "list", "function", "class", "import")
        for (scope, name), binders in list(self.variables.binders.items()):
            if scope is self.variables.tree and changed & self.within(self.read_all((node, name) for node in binders)):
                yield name

    def within(self, things):
        found = set()
        while things := things - found:
            found |= things
            things = self.parts(things)
        return found

    def read(self, holder):
        self.readers[holder].add(self.node)
        return set(self.holders.get(holder, ()))

    def read_all(self, holders):
        return set().union(*map(self.read, holders))

    def add(self, holder, things):
        if things and not things <= self.holders[holder]:
            self.holders[holder] |= things
            woken = self.readers[holder] - self.waiting
            self.queue += woken
            self.waiting |= woken

    def parts(self, things, key=EVERY):
        found = of_kind(things, "field")  # A part of a field counts as the field.
        for thing in things:
            found |= named(self.read_all((thing.origin, thing.kind, each) for each in {key, SOMEWHERE}), thing.named_by)
        return found

    def items(self, things, at=EVERY):
        """What a loop gets. From a dictionary that's the keys, which can't be changed."""
        return self.parts({thing for thing in things if thing.kind != "dict"}, at)

    def put(self, things, parts, key=EVERY):
        for thing in things:
            self.add((thing.origin, thing.kind, SOMEWHERE if key is EVERY else key), parts)
            self.add((thing.origin, thing.kind, EVERY), parts)

    def made(self, kind, parts=frozenset(), keyed=(), depth=0):
        """What the node that is being worked out makes. It may make one thing inside another."""
        things = {Thing((self.node, depth), kind)}
        self.put(things, parts.union(*(part for key, part in keyed if key is EVERY)))
        for key, part in keyed:
            self.put(things, part, key)
        return things

    def copied(self, things, more=frozenset()):
        return {
            copy for kind in CONTAINERS if of_kind(things, kind)
            for copy in self.made(kind, self.parts(of_kind(things, kind) | more))
        }

    def change(self, things, parts=frozenset()):
        """A list's items may move, as well as get company."""
        self.changes[self.node] |= things
        self.put(things, parts)
        for thing in of_kind(things, "list"):
            self.put({thing}, self.parts({thing}))

    def value(self, node):
        match node:
            case ast.Name(name):
                return self.read_all((binder, name) for binder in self.variables.sources(node))
            case ast.Attribute(owner, name):
                return self.attribute(owner, name)
            case ast.Subscript(container, ast.Slice()):
                return self.copied(self.read(container)) or self.made("list", self.parts(self.read(container)))
            case ast.Subscript(container, key):
                return self.parts(self.read(container), key_of(key))
            case ast.List(items) | ast.Tuple(items) | ast.Set(items):
                is_known = not any(isinstance(item, ast.Starred) for item in items)
                keyed = [(at if is_known else EVERY, self.read(item)) for at, item in enumerate(items)]
                return self.made("tuple" if isinstance(node, ast.Tuple) else "list", keyed=keyed)
            case ast.Dict(keys, values):
                spread = self.read_all(value for key, value in zip(keys, values) if not key)
                keyed = [(key_of(key), self.read(value)) for key, value in zip(keys, values) if key]
                return self.made("dict", self.parts(spread), keyed)
            case ast.ListComp(item) | ast.SetComp(item) | ast.GeneratorExp(item):
                return self.made("list", self.read(item))
            case ast.DictComp(_, item):
                return self.made("dict", self.read(item))
            case ast.BinOp(left, ast.Add() | ast.Mult() | ast.BitOr(), right):
                return self.copied(self.read(left) | self.read(right), self.read(left) | self.read(right))
            case ast.IfExp(_, first, second):
                return self.read(first) | self.read(second)
            case ast.BoolOp(_, values):
                return self.read_all(values)
            case ast.Starred(value):
                return self.items(self.read(value))
            case ast.keyword(None, value):
                return self.parts(self.read(value))
            case ast.keyword(_, value) | ast.NamedExpr(_, value) | ast.Await(value):
                return self.read(value)
            case ast.Lambda() | ast.FunctionDef() | ast.AsyncFunctionDef():
                return {Thing(node, "function")}
            case ast.ClassDef():
                return {Thing(node, "class")}
            case ast.Call():
                return self.call(node)
        return set()

    def attribute(self, owner, name):
        """The code doesn't say which class a record has, so all attributes of one name are one holder."""
        things = self.read(owner)
        if name in CHANGING_METHODS:
            self.change(things)
        if name == "__init__":
            classes = [self.constructors.own[thing.origin] for thing in of_kind(things, "class")]
            if isinstance(owner, ast.Call) and last_name(owner.func) == "super":
                classes.append(self.constructors.inherited.get(self.class_of(owner), []))
            return {Thing(function, "function") for functions in classes for function in functions}

        found = self.read(("attribute", name))
        methods = [thing.origin for thing in of_kind(found, "function")]
        found |= self.read_all((each, "return") for each in methods if is_decorated(each, "property", "cached_property"))
        return found | (of_kind(things, "import") or {Thing(name, "field")}) | self.parts(of_kind(things, "unknown"), name)

    def class_of(self, node):
        while node and not isinstance(node, ast.ClassDef):
            node = self.variables.scopes[node]
        return node

    def pass_on(self, node):
        match node:
            case ast.Assign(targets, value):
                for target in targets:
                    self.assign(target, self.read(value))
            case ast.AnnAssign(target, _, value) | ast.NamedExpr(target, value):
                self.assign(target, self.read(value))
            case ast.AugAssign(target, operator, value):
                held, more = self.read(target), self.read(value)
                is_number = isinstance(value, ast.Constant) and isinstance(value.value, (int, float))
                if isinstance(operator, ast.Mult) or (isinstance(operator, (ast.Add, ast.BitOr)) and not is_number):
                    self.change(of_kind(held, "dict", "list"), self.parts(more))
                    self.put(of_kind(held, "unknown"), self.parts(more))
                if of_kind(more, *CONTAINERS):
                    self.change(of_kind(held, "field"), self.parts(more))
                self.assign(target, held | self.copied(of_kind(held, "tuple"), more))
            case ast.Subscript(container, _, ast.Del()):
                self.change(self.read(container))
            case ast.For(target, source) | ast.AsyncFor(target, source) | ast.comprehension(target, source):
                self.assign(target, self.items(self.read(source)))
            case ast.withitem(context, target):
                self.assign(target, self.read(context))
            case ast.Match(subject, cases):
                for part in (part for case in cases for part in ast.walk(case.pattern)):
                    self.bind(part, self.within(self.read(subject)))
            case ast.Import() | ast.ImportFrom():
                for alias, name in zip(aliases(node), bound_by(node)):
                    self.add((node, name), {Thing(alias.name, "import", named_by=self.variables.tree)})
            case ast.Return(value):
                self.add((self.variables.scopes[node], "return"), self.read(value))
            case ast.Yield(value):
                self.add((self.variables.scopes[node], "return"), self.made("list", self.read(value)))
            case ast.YieldFrom(value):
                self.add((self.variables.scopes[node], "return"), self.made("list", self.items(self.read(value))))
            case ast.arguments():
                self.bind_parameters(node)
            case ast.Lambda(_, body):
                self.add((node, "return"), self.read(body))
            case ast.FunctionDef() | ast.AsyncFunctionDef() | ast.ClassDef():
                self.bind(node, self.read(node))

    def bind(self, binder, things):
        scope = self.variables.scopes[binder]
        for name in bound_by(binder):
            is_the_files = self.variables.owner(scope, name) is self.variables.tree
            self.add((binder, name), named(things, self.node) if is_the_files else things)
            if isinstance(scope, ast.ClassDef):
                self.add(("attribute", name), things)

    def bind_parameters(self, parameters):
        positional = parameters.posonlyargs + parameters.args
        defaults = dict(zip(positional[::-1], parameters.defaults[::-1]))
        defaults.update(zip(parameters.kwonlyargs, parameters.kw_defaults))
        for parameter in positional + parameters.kwonlyargs:
            self.add((parameter, parameter.arg), self.read((parameter, "given as")) | self.read(defaults.get(parameter)))
        if last_name(self.variables.scopes[parameters]) == "__init__":
            for parameter in filter(None, [*positional[1:], *parameters.kwonlyargs, parameters.kwarg]):
                self.add((parameter, parameter.arg), {Thing(parameter, "field")})
        for parameter, kind in (parameters.vararg, "tuple"), (parameters.kwarg, "dict"):
            if parameter:
                self.add((parameter, parameter.arg), self.made(kind, self.read((parameter, "given as"))))

    def assign(self, target, things):
        match target:
            case ast.Name():
                self.bind(target, things)
            case ast.Tuple(parts) | ast.List(parts):
                is_known = not any(isinstance(part, ast.Starred) for part in parts)
                for at, part in enumerate(parts):
                    self.assign(part, self.items(things, at if is_known else EVERY))
            case ast.Starred(part):
                self.assign(part, self.made("list", things, depth=target))
            case ast.Attribute(owner, name):
                self.changes[self.node] |= of_kind(self.read(owner), "function", "class", "import")
                self.add(("attribute", name), things)
            case ast.Subscript(container, ast.Slice()):
                self.change(self.read(container), self.items(things))
            case ast.Subscript(container, key):
                self.changes[self.node] |= self.read(container)
                self.put(self.read(container), things, key_of(key))

    def callees(self, call):
        """Yields each of the file's functions that a call may run, with its parameters and their arguments."""
        called = self.read(call.func)
        is_on_class = isinstance(call.func, ast.Attribute) and of_kind(self.read(call.func.value), "class")
        for function in (thing.origin for thing in of_kind(called, "function")):
            is_method = isinstance(self.variables.scopes[function], ast.ClassDef) or function in self.constructors.written_for
            is_bound = is_decorated(function, "classmethod") or not (is_on_class or is_decorated(function, "staticmethod"))
            yield function, list(paired(function, call, is_method and is_bound))
        for function in (each for thing in of_kind(called, "class") for each in self.constructors.own[thing.origin]):
            yield function, list(paired(function, call, True))

    def call(self, call):
        callees, results = list(self.callees(call)), set()
        for function, pairs in callees:
            for parameter, argument in pairs:
                self.add((parameter, "given as"), self.read(argument))
            results |= self.read((function, "return"))

        arguments = [self.read(argument) for argument in call.args]
        receivers = set()
        if isinstance(call.func, ast.Attribute):
            kinds = CONTAINERS if callees else {*CONTAINERS, "field", "unknown"}
            is_unbound = last_name(call.func.value) in CONTAINERS and arguments
            receivers = of_kind(arguments.pop(0) if is_unbound else self.read(call.func.value), *kinds)
        if receivers:
            results |= self.method_call(call, receivers, arguments)
        return results if callees or receivers else self.library_call(call, arguments)

    def method_call(self, call, receivers, arguments):
        name, given = call.func.attr, set().union(*arguments)
        if name in CHANGING_METHODS:
            if name in ("extend", "update", "__iadd__", "__ior__"):
                given = self.parts(given) | (self.items(self.items(given)) if name == "update" else set())
            self.change(receivers, given | self.read_all(call.keywords))
        self.called_back(call, self.items(receivers))
        match name:
            case "get" | "pop" | "setdefault" | "__getitem__":
                return self.parts(receivers, key_of(call.args[0] if call.args else None)).union(*arguments[1:])
            case "values":
                return self.made("tuple", self.parts(receivers))
            case "items":
                return self.made("tuple", self.made("tuple", keyed=[(1, self.parts(receivers))], depth=1))
            case "popitem":
                return self.made("tuple", keyed=[(1, self.parts(receivers))])
            case "copy":
                return self.copied(receivers) or self.made("unknown", self.parts(receivers))
            case "add" | "appendleft" | "put" | "put_nowait":
                self.put(receivers, given)
        unknown = of_kind(receivers, "field", "unknown")
        return self.library_call(call, [*arguments, unknown]) if unknown else set()

    def library_call(self, call, arguments):
        name, given, labelled = self.library_name(call.func), set().union(*arguments), self.read_all(call.keywords)
        items, keywords = self.items(given), [(each.arg or EVERY, self.read(each)) for each in call.keywords]
        results = self.called_back(call, items if name in LISTING | {"map", "max", "min"} else self.within(given | labelled))
        if name in CHANGING_FUNCTIONS and arguments:
            self.change(arguments[0], set().union(*arguments[1:]))
        match name, call.args:
            case _ if name in FRESH:
                return set()
            case _ if name in LISTING:
                return self.made("tuple" if name == "tuple" else "list", items)
            case _ if name in DICTIONARIES:
                entries = self.parts(of_kind(given, "dict", "field", "unknown")) | self.items(items, 1)
                return self.made("dict", entries, keywords)
            case _ if name in PAIRING | {"enumerate"}:
                is_known = name in ("zip", "enumerate") and not any(isinstance(each, ast.Starred) for each in call.args)
                columns = enumerate(map(self.items, arguments), 1 if name == "enumerate" else 0)
                keyed = [(at if is_known else EVERY, column) for at, column in columns]
                return self.made("tuple", self.made("tuple", keyed=keyed, depth=1))
            case "map", [function, *_]:
                inner = self.items(items) if not self.read(function) - of_kind(self.read(function), "import") else set()
                return self.made("tuple", results | inner | self.made("list", inner, depth=1))
            case "copy", _:
                return self.copied(given)
            case "sum", _:
                return self.copied(set().union(*arguments[1:], labelled), items)
            case ("max" | "min"), [first] if not isinstance(first, ast.Starred):
                return items | labelled
            case "next", [_, *_]:
                return self.items(arguments[0]).union(*arguments[1:])
            case ("max" | "min" | "cast" | "nullcontext"), _:
                return given
            case "getattr", [owner, ast.Constant(str(attribute)), *_]:
                return self.attribute(owner, attribute).union(*arguments[2:])

        # Any other function may hand out its arguments' parts, and a class may keep the arguments themselves.
        if name[:1].isupper() or isinstance(call.func, ast.Call):
            things = self.made("unknown", given | self.parts(given), keywords)
        else:
            things = self.made("unknown", self.within(self.parts(given | labelled)) | results)
        self.put(things, self.made("unknown", self.parts(things), depth=1))
        return things if name[:1].isupper() else things | items | results

    def library_name(self, callee):
        """A function's own name, even if it's imported under another."""
        imports = sorted(thing.origin for thing in of_kind(self.read(callee), "import")) if isinstance(callee, ast.Name) else []
        return imports[0] if imports else last_name(callee)

    def called_back(self, call, things):
        """Gives things to each function that is an argument of a call, and returns what those return."""
        functions = [thing.origin for thing in of_kind(self.read_all(call.args + call.keywords), "function")]
        for function in functions:
            for parameter in parameters_of(function):
                self.add((parameter, "given as"), things)
        return self.read_all((function, "return") for function in functions)
