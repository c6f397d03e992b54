"""Finds the fields of a Python file's records, and what the file does to each. A field is known by its name alone.

A field is an input if the file only declares it, or stores what it's given. It's worked out if any code, in a class or
outside one, may give it another value or change it in place.
"""
import ast
import builtins
import re
from collections import defaultdict
from typing import NamedTuple

from python_sharing import last_name, of_kind
from python_syntax import description, function as function_record, valid_text
from python_variables import FUNCTIONS, bound_by, parameters_of, values_by_target
from stet import Class, Field, Source

PROPERTIES = {"property", "cached_property", "functools.cached_property"}
CONVERSIONS = {"Decimal", "decimal.Decimal", "Fraction", "fractions.Fraction", "float", "list", "str", "tuple"}
ADDING_METHODS = {"append", "extend", "insert", "setdefault", "update"}


def all_fields(tree, sharing):
    stores = Stores(sharing)
    found = fields_in_classes(tree, stores)
    return found + fields_elsewhere(found, stores)


def fields_in_classes(tree, stores):
    found, classes = [], {}
    for node in ast.walk(tree):
        if isinstance(node, ast.ClassDef):
            bases = [ast.unparse(base).rpartition(".")[2] for base in node.bases]
            has_keys = any(base == "TypedDict" or (base in classes and classes[base].has_keys) for base in bases)
            classes[node.name] = Class(node.lineno, description(node), has_keys)
            found += [Field(*field, classes[node.name]) for each in node.body for field in defined_by(each, stores)]
    for node in ast.walk(tree):
        match node:
            case ast.Attribute(ast.Name(owner), name, ast.Store()) if owner in classes:
                found.append(Field(name, node.lineno, Source.worked_out, classes[owner]))
    return found


def fields_elsewhere(in_classes, stores):
    """The fields that are worked out anywhere, and those of other records that have a class's name for one."""
    getters = sorted({field.name for field in in_classes if isinstance(field.source, Source.getter)})
    attributes = {field.name for field in in_classes if not field.owner.has_keys}
    others = [(name, line, Source.worked_out) for name, line in stores.worked_out()]
    others += [(name, line, Source.stored) for name, line in stores.kept() if name in getters]
    for names, line, is_class in stores.listed():
        rivals = getters if None in names else [name for name in names if name in (attributes if is_class else getters)]
        others += [(name, line, Source.declared) for name in rivals]
    return [Field(valid_text(name), line, source, None) for name, line, source in others]


def defined_by(node, stores):
    """Yields the name, the line and the source of each field that one statement of a class defines."""
    match node:
        case ast.AnnAssign(ast.Name(name)):
            is_own = re.search(r"\b(ClassVar|init=False|(cached_)?property)\b(?!:)", ast.unparse(node))
            yield name, node.lineno, Source.worked_out if is_own else Source.declared
        case ast.FunctionDef(name, decorator_list=[decorator]) if ast.unparse(decorator) in PROPERTIES:
            yield name, node.lineno, Source.getter(function_record(node, is_getter=True))
        case ast.FunctionDef(name) | ast.AsyncFunctionDef(name):
            yield name, node.lineno, Source.method
            for store, is_kept in stores.judged(node):
                if store.is_direct and store.name is None:
                    yield name, store.node.lineno, Source.sets_any_field
                elif store.is_direct and is_kept:
                    yield valid_text(store.name), store.node.lineno, Source.stored
        case ast.Assign([ast.Name(name)], ast.Lambda() | ast.Name() | ast.Attribute()):
            yield name, node.lineno, Source.method  # It may be one, as in `__bool__ = is_active`.
        case ast.Name(name, ast.Store()):
            yield name, node.lineno, Source.worked_out
        case ast.ClassDef():
            pass  # Its fields are its own.
        case _:
            for child in ast.iter_child_nodes(node):
                yield from defined_by(child, stores)


class Store(NamedTuple):
    name: str | None  # With none, it could be any field.
    node: ast.AST  # The assignment's target, or the call that leads to one.
    value: ast.AST | None
    is_direct: bool = True


class Stores:
    """A function only stores a field if it keeps what it's given, and doesn't choose what to keep."""

    def __init__(self, sharing):
        self.sharing, self.scopes = sharing, sharing.variables.scopes
        self.nodes = defaultdict(list)  # Those of each function, and of the top of the file.
        for node in ast.walk(sharing.variables.tree):
            self.nodes[self.function_of(node)].append(node)
        called = {node.func for node in self.scopes if isinstance(node, ast.Call)}
        self.read = {node.attr for node in self.scopes if isinstance(node, ast.Attribute) and node not in called}
        self.constructing = self.called_from([node for node in self.nodes if last_name(node) in ("__init__", "__post_init__")])
        self.changed_by_constructors = {
            thing.origin for node, things in sharing.changes.items() for thing in of_kind(things, "field")
            if self.function_of(node) in self.constructing and not takes_keyword(node, self.function_of(node))
        }
        self.known = {}

    def function_of(self, node):
        scope = self.scopes[node]
        return scope if scope is None or isinstance(scope, (*FUNCTIONS, ast.Module)) else self.function_of(scope)

    def is_method(self, function):
        return isinstance(self.scopes[function], ast.ClassDef)

    def calls(self, function):
        """Those that don't make a new record, whose inputs are the caller's to choose."""
        return [node for node in self.nodes[function] if isinstance(node, ast.Call) and not self.is_new(node)]

    def callees(self, call):
        """A lambda's stores count as those of the function that it's in."""
        return [(callee, pairs) for callee, pairs in self.sharing.callees(call) if isinstance(callee, FUNCTIONS)]

    def is_new(self, node):
        return isinstance(node, ast.Call) and bool(
            of_kind(self.sharing.read(node.func), "class") or re.fullmatch("[A-Z].*|cls", last_name(node.func))
        )

    def called_from(self, functions):
        found = set()
        while functions:
            if (function := functions.pop()) not in found:
                found.add(function)
                functions += [callee for call in self.calls(function) for callee, _ in self.callees(call)]
        return found

    def given(self, function):
        """The parameters that keep the value that they were given, or one that stands in for it."""
        nodes = list(ast.walk(function)) if isinstance(function, FUNCTIONS) else []
        harmless = {target for node in nodes for target in keeping_targets(node)}
        assigned = {name for node in nodes if isinstance(node, ast.Name) and node not in harmless for name in bound_by(node)}
        return {node.arg for node in nodes if isinstance(node, ast.arg) and node not in self.changed_by_constructors} - assigned

    def stores(self, function):
        if function not in self.known:
            self.known[function] = found = list(stores_in(self.nodes[function]))
            for call in self.calls(function):
                found += list(self.stores_through(call, function, found))
        return self.known[function]

    def stores_through(self, call, function, others):
        """What a callee keeps is stored by the call, from the caller's own argument."""
        callees = self.callees(call)
        for callee, pairs in callees:
            given, defaults, filling = self.given(callee), self.defaults(callee), self.filling(callee)
            for name, node, value, _ in list(self.stores(callee)):
                match unconverted(value):
                    case _ if node in filling:
                        pass
                    case ast.Name(kept) if kept in given:
                        yield from (Store(name, call, argument, False) for parameter, argument in pairs if parameter.arg == kept)
                    case ast.List([]) | ast.Dict([]) if node not in defaults:
                        if any(other.name == name and place(other.node) < place(call) for other in others):
                            yield Store(name, call, value, False)
        if last_name(call.func) == "__init__" and not callees and not self.is_pythons_own(self.sharing.class_of(call)):
            yield from self.stores_by_unseen_base(call, self.given(function), others)

    def is_pythons_own(self, definition):
        """Whether a class only builds on those of Python's that have no fields, as an exception does."""
        bases = self.sharing.constructors.unseen_bases.get(definition)
        return bases and all(hasattr(builtins, base) or base.endswith(("Error", "Exception")) for base in bases)

    def stores_by_unseen_base(self, call, given, others):
        """An argument is taken to be the field of its name. If it has none, it could be any that isn't set later."""
        names = {keyword: keyword.arg for keyword in call.keywords}
        for argument in call.args:
            name = getattr(unconverted(argument), "id", None)
            names[argument] = name if name in given and not isinstance(argument, ast.Starred) else None
        set_later = {store.name for store in others if place(store.node) > place(call)}
        rest = sorted(self.read - set_later - set(names.values()))
        for argument, name in names.items():
            yield from (Store(each, call, argument, False) for each in ([name] if name else rest))

    def defaults(self, function):
        return {node for statement in self.nodes[function] for part in only_if_none(statement) for node in ast.walk(part)}

    def filling(self, function):
        """The nodes that give a record its inputs, between making it and reading any of them."""
        found = set()
        for block in (getattr(node, part, None) for node in [function, *self.nodes[function]] for part in ("body", "orelse")):
            new = set()
            for statement in block if isinstance(block, list) else []:
                nodes = list(ast.walk(statement)) if new else []
                new -= records_read(nodes)
                found.update(node for node in nodes if records_in(node) & new)
                if isinstance(statement, ast.Assign) and self.is_new(statement.value):
                    new |= {target.id for target in statement.targets if isinstance(target, ast.Name)}
        return found

    def judged(self, function):
        """Yields each store, and whether it only keeps what it's given."""
        given, defaults, stores = self.given(function), self.defaults(function), self.stores(function)
        certain = {node for statement in sure_to_run(function.body) for node in ast.walk(statement)}
        filling = self.filling(function)
        by_name = defaultdict(list)
        for store in stores:
            by_name[store.name].append(store)

        def is_the_one_way(store):
            rivals = (other for other in by_name[store.name] if other.node is not store.node and other.node not in defaults)
            return store.node in defaults or (store.node in certain and all(is_same(other.value, store.value) for other in rivals))

        def is_kept(store):
            match unconverted(store.value):
                case _ if store.node in filling and not (store.is_direct and self.is_method(function)):
                    return True
                case ast.Name(name):
                    return name in given and (name == store.name or is_the_one_way(store))
                case ast.Attribute(ast.Name(owner), name):
                    return name == store.name and (owner == "self" or records_in(store.node) == {owner})
                case ast.List([]) | ast.Dict([]):
                    return is_the_one_way(store)
            return False

        return [(store, is_kept(store)) for store in stores]

    def everywhere(self):
        functions = (each for each in self.nodes if each and each not in self.sharing.constructors.written_for)
        return (judgement for function in functions for judgement in self.judged(function))

    def kept(self):
        return ((store.name, store.node.lineno) for store, is_kept in self.everywhere() if is_kept)

    def worked_out(self):
        """Yields the name and the line of each field that the file may give any other value, or change in place."""
        for store in (store for store, is_kept in self.everywhere() if not is_kept):
            yield from ((name, store.node.lineno) for name in ([store.name] if store.name else sorted(self.read)))
        for node, things in self.sharing.changes.items():
            names = sorted({thing.origin for thing in of_kind(things, "field") if isinstance(thing.origin, str)})
            if names and not self.is_an_input(node, names):
                yield from ((name, line_of(node)) for name in names)

    def is_an_input(self, change, names):
        """A method such as `add_claim(self, amount)` is how the caller gives a record its claims, and so is a loader."""
        function = self.function_of(change)
        match change:
            case ast.Call(ast.Attribute(container, method)) | ast.Attribute(container, method):
                is_adding = method in ADDING_METHODS
            case ast.Assign([ast.Subscript(container)], value):
                is_adding = not any(last_name(node) in names for node in ast.walk(value) if isinstance(node, ast.Attribute))
            case _:
                return False
        parameters = [node.arg for node in parameters_of(function)]
        has_only_the_record = len(parameters) == 1 and (self.is_method(function) or last_name(root_of(container)) in parameters)
        return is_adding and function not in self.constructing and not has_only_the_record

    def listed(self):
        """Yields the names and the line of each call that makes a kind of record, and whether it's a class."""
        written = {target: node.value for node in self.scopes if isinstance(node, ast.Assign) for target in node.targets}

        def names_in(node):
            match node:
                case ast.Constant(str(text)) | ast.Call(ast.Attribute(ast.Constant(str(text)), "split")):
                    return re.findall(r"\w+", text)
                case ast.List(items) | ast.Tuple(items):
                    return [name for item in items for name in names_in((getattr(item, "elts", None) or [item])[0])]
                case ast.Name() if len(binders := self.sharing.variables.sources(node)) == 1:
                    value = written.get(*binders)
                    return [None] if isinstance(value, ast.Name) else names_in(value)
            return [None]  # It could be any name.

        for call in (node for node in self.scopes if isinstance(node, ast.Call)):
            keywords = {keyword.arg: keyword.value for keyword in call.keywords}
            match self.sharing.library_name(call.func), call.args:
                case "SimpleNamespace", _:
                    yield list(keywords), call.lineno, False
                case "NamedTuple", [_]:
                    yield list(keywords), call.lineno, True
                case ("namedtuple" | "NamedTuple" | "make_dataclass"), arguments:
                    names = arguments[1] if arguments[1:] else keywords.get("field_names") or keywords.get("fields")
                    yield names_in(names), call.lineno, True


def stores_in(nodes):
    # In a chain such as `self.paid = self.due = paid`, neither counts as keeping what it's given.
    values = values_by_target(node for node in nodes if not (isinstance(node, ast.Assign) and len(node.targets) > 1))
    for node in nodes:
        match node:
            case ast.Attribute(_, name, ast.Store()):
                yield Store(name, node, values.get(node))
            case ast.Call(ast.Name("setattr") | ast.Attribute(_, "__setattr__"), [*_, key, value]):
                yield Store(name_in(key), node, value)
            case ast.Subscript(fields, key, ast.Store()) if is_all_fields(fields):
                yield Store(name_in(key), node, values.get(node))
            case ast.Call(ast.Attribute(fields, "update"), arguments, keywords) if is_all_fields(fields):
                yield from (Store(keyword.arg, node, keyword.value, keyword.arg is not None) for keyword in keywords)
                yield from (Store(None, node, argument, False) for argument in arguments)


def is_all_fields(node):
    return last_name(node.func if isinstance(node, ast.Call) else node) in ("vars", "__dict__")


def name_in(key):
    return key.value if isinstance(key, ast.Constant) and isinstance(key.value, str) else None


def unconverted(value):
    match value:
        case ast.Call(callee, [inner], []) if ast.unparse(callee) in CONVERSIONS:
            return unconverted(inner)
        case ast.BoolOp(ast.Or(), [inner, ast.List([]) | ast.Dict([])]) | ast.Starred(inner) | ast.keyword(_, inner):
            return unconverted(inner)
    return value


def is_same(first, second):
    return first and ast.dump(unconverted(first)) == ast.dump(unconverted(second))


def keeping_targets(statement):
    """As in `paid = Decimal(paid)`, and in `if claims is None: claims = []`."""
    match statement:
        case ast.Assign([ast.Name(name) as target], value) if getattr(unconverted(value), "id", None) == name:
            yield target
        case ast.If(ast.Compare(ast.Name(name))):
            for each in only_if_none(statement):
                yield from (target for target in getattr(each, "targets", []) if last_name(target) == name)


def takes_keyword(change, function):
    """Taking one entry out of `**kwargs` leaves the rest as they were."""
    match change.func if isinstance(change, ast.Call) else change, function.args.kwarg:
        case ast.Attribute(ast.Name(name), "pop"), ast.arg(keywords):
            return name == keywords
    return False


def records_in(node):
    """The variables whose records a store or a call is about."""
    parts = [node.func, *node.args] if isinstance(node, ast.Call) else [node]
    return {root.id for root in map(root_of, parts) if isinstance(root, ast.Name)} - {"setattr", "object"}


def records_read(nodes):
    """The variables that are given another record, or whose record has a field read other than to add to it."""
    methods = [node.func for node in nodes if isinstance(node, ast.Call)]
    added_to = [each.value for each in methods if isinstance(each, ast.Attribute) and each.attr in ADDING_METHODS]
    passed_over = {*methods, *added_to}
    updated = {node.target for node in nodes if isinstance(node, ast.AugAssign)}
    read = [node for node in nodes if isinstance(node, ast.Attribute) and (isinstance(node.ctx, ast.Load) or node in updated)]
    rebound = {node.id for node in nodes if isinstance(node, ast.Name) and isinstance(node.ctx, ast.Store)}
    return rebound | {last_name(node.value) for node in read if node not in passed_over}


def root_of(node):
    return root_of(node.value) if isinstance(node, (ast.Attribute, ast.Subscript)) else node


def line_of(node):
    """Some nodes, such as a comprehension's `for`, have no line of their own."""
    return next(each.lineno for each in ast.walk(node) if hasattr(each, "lineno"))


def place(node):
    return node.lineno, node.col_offset


def sure_to_run(statements):
    for statement in statements:
        if any(isinstance(node, ast.Return) for node in ast.walk(statement)):
            return
        if isinstance(statement, (ast.Assign, ast.AnnAssign, ast.Expr)):
            yield statement


def only_if_none(statement):
    """The statements that stand in for a value which was left out."""
    match statement:
        case ast.If(ast.Compare(_, [ast.Is()], [ast.Constant(None)]), body):
            return sure_to_run(body)
    return []
