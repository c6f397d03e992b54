"""Finds a Python file's comments, and where each stands. commentary.stet decides what they describe."""
import ast
import io
import tokenize
import unicodedata

from python_syntax import code, first_line
from stet import Comment, Part


def comments(tree, source):
    tokens = [token for token in tokenize.tokenize(io.BytesIO(source).readline) if token.type == tokenize.COMMENT]
    texts = {token.start[0]: token.string.lstrip("#:").strip() for token in tokens}
    before = {token.start[0]: token.line[:token.start[1]] for token in tokens}
    alone = {line: len(margin) for line, margin in before.items() if not margin.strip()}
    carrying_on = {line for line in alone if line - 1 in before and are_lined_up(before[line - 1], before[line])}
    beside = {}  # The line of code that each is beside, or that it runs on from.
    for line in texts:
        if line not in alone or (line in carrying_on and line - 1 in beside):
            beside[line] = beside[line - 1] if line in alone else line
    above = alone.keys() - beside.keys() - set(at_ends_of_branches(tree, source.split(b"\n"), alone))

    owners = {}
    for node in tree.body:
        if isinstance(node, (ast.FunctionDef, ast.AsyncFunctionDef, ast.ClassDef)):
            first = first_line(node)
            while first - 1 in above:
                first -= 1
            owners.update((line, node.lineno) for line in range(first, node.end_lineno + 1))
    entries = entries_by_line(tree)

    def comment(line):
        subject = line
        while line in above and subject in above:
            subject += 1
        owner = owners.get(beside.get(line, line))
        return Comment(texts[line], line in above, line in carrying_on, owner, entries.get(subject, []))

    return {line: comment(line) for line in texts}


def are_lined_up(first, second):
    """Whether two texts end in one column, by their characters or as an editor would show their tabs and wide letters."""

    def width(text, tab):
        return len("".join("  " if unicodedata.east_asian_width(char) == "W" else char for char in text).expandtabs(tab))

    return len(first) == len(second) or any(width(first, tab) == width(second, tab) for tab in (4, 8))


def at_ends_of_branches(tree, lines, columns):
    """Yields the lines of the comments that come after a branch's last statement, but are still indented under its `if`."""
    for node in ast.walk(tree):
        for branch in filter(None, [node.body, node.orelse]) if isinstance(node, ast.If) else []:
            for line in range(branch[-1].end_lineno + 1, len(lines) + 1):
                if columns.get(line, 0) > node.col_offset:
                    yield line
                elif lines[line - 1].strip():
                    break


def entries_by_line(node):
    """The way to each innermost entry that is on a line. A table that is all on one line has none of its own."""
    if getattr(node, "lineno", 0) == getattr(node, "end_lineno", None):
        return {}
    match node:
        case ast.Dict(keys, values) if all(isinstance(key, ast.Constant) for key in keys):
            parts = [([Part.entry(code(key))], key, value) for key, value in zip(keys, values)]
        case ast.List(rows) | ast.Tuple(rows) if any(isinstance(each, ast.Dict) for each in ast.walk(node)):
            parts = [([Part.row(at)], row, row) for at, row in enumerate(rows)]
        case _:
            parts = [([], None, child) for child in ast.iter_child_nodes(node)]
    found = {}
    for way, start, value in parts:
        inner = entries_by_line(value)
        for line in range(start.lineno, value.end_lineno + 1) if way else inner:
            found.setdefault(line, []).extend(way + rest for rest in inner.get(line, [[]]))
    return found
