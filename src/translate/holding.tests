import /src/helpers { indented, outcome, results }

const inputs = `{"xs": [3, 1, 2], "k": 1}`

// The body starts on line 12.
fn with_helpers(body: Str) -> Text {
  """
    TABLE = [3, 1, 2]
    def same(ys): return ys
    def doubled(ys): return [y * 2 for y in ys]
    def with_total(ys):
        zs = list(ys)
        return zs, sum(zs)
    def twice(ys): return ys, [ys]
    def in_place(ys):
        ys.sort()
        return ys
    def f(xs, k, preset=[3, 1, 2]):
    {indented(body)}
    """
}

test "a list that nothing else holds can be sorted in place" {
  start = each(
    "a = list(xs)",
    "a = xs.copy()",
    "a = xs[:]",
    "a = TABLE[:9]",
    "a = preset.copy()",
    "a = [3, k, 2]",
    "a = []\nfor x in xs: a.append(x)",
    "a = list(xs) if k else [k]",
    "if k: a = sorted(xs, reverse=True)\nelse: a = list(xs)",
    "a, b = list(xs), list(xs)",
    "a, total = with_total(xs)",
    "a = same(list(xs))\na = same(a)",
    "a = list(xs)\nb = doubled(a)\nc = a[:]\nd = sum(a) + len(same(a))",
    "a = list(xs)\nb = a\nb = k",
    "a = list(xs)\nif k > 1: return \{'a': a}['a']",
    "a = in_place(list(xs))",
  )
  expect outcome(with_helpers("{start}\na.sort()\nreturn a"), inputs) == "1 2 3"
}

test "a copy that was made earlier keeps its order" {
  expect outcome(
    with_helpers("a = list(xs)\nb = a.copy()\na.sort(reverse=True)\nreturn b, a"),
    inputs,
  ) == "3 1 2 3 2 1"
}

test "an input, a tuple or a list with a second name is never sorted in place" {
  start = each(
    "a = xs",
    "a = preset",
    "a = list(xs) if k else xs",
    "a = (3, k)",
    "a = tuple(xs)[:]",
    "a = range(k)",
    "a = \{1: 2}",
    "a = \{1: 2}.values()",
    "a = b = list(xs)",
    "b = list(xs); a = b",
    "a = list(xs); b = a if k else xs",
    "a = list(xs); b = a or []",
    "a = list(xs); b = [a]",
    "a = list(xs); b = (a, k)",
    "a = list(xs); b = \{'a': a}",
    "a = list(xs); b = [a for x in xs]",
    "a = list(xs); b = [a] * k",
    "a = list(xs); b = []; b.append(a)",
    "a = list(xs); b = \{}; b['a'] = a",
    "a = list(xs); b = \{}.get('a', a)",
    "a = list(xs); b = max(a, a, key=len)",
    "a = list(xs); b = same(a)",
    "a, b = twice(list(xs))",
    "b = [list(xs)]; a = b[0]",
  )
  expect outcome(with_helpers("{start}\na.sort()\nreturn k"), inputs).starts_with("line 13: ")
}

test "a constant, a caller's list, and a list that its own key reads, aren't sorted in place" {
  expect outcome(with_helpers("TABLE.sort()\nreturn k"), inputs).starts_with("line 12: ")
  expect outcome(with_helpers("a = list(xs)\nreturn in_place(a)"), inputs).starts_with("line 9: ")
  expect outcome(with_helpers("a = list(xs)\na.sort(key=lambda x: x % len(a))\nreturn a"), inputs)
    .starts_with("line 13: ")
}

test "a dictionary is copied, or made of pairs" {
  expect outcome(
    with_helpers(
      "d = \{'b': k, 'a': 5}\nreturn d.copy()['b'], dict(d)['a'], dict(sorted(d.items()))"
    ),
    inputs,
  ) == `1 5 "a" 5 "b" 1`
}

test "an empty list that a helper returns can't be added to, as it may have two names" {
  code =
    "def empty():\n out = []\n return out\ndef f():\n a = b = empty()\n a.append(1)\n return len(b)"
  expect results(code, "\{}") fails Problem { line: some(6), .. }
}

test "a constant stays one if a function only changes its own copy, under the same name" {
  start = "T = [3, 1]\ndef bumped(ys):\n"
  end = "\n return ys\ndef f():\n return bumped(T), T"
  copying = each("list(ys)", "ys.copy()", "ys[:]", "[y for y in ys]")
  expect results("{start} ys = {copying}\n ys[0] += 1{end}", "\{}") == "4 1 3 1"
}

test "a constant isn't one if other code may change it before or instead of a copy" {
  body = each(
    "ys[0] = 1; ys = list(ys)",
    "ys = list(ys); ys = T; ys[0] = 1",
    "ys = list(ys); ys[0][0] = 1",
  )
  code = "T = [[3], [1]]\ndef main(ys=T): {body}\ndef f():\n return len(T)"
  expect results(code, "\{}") fails Problem { line: some(4), .. }
}

test "a second name counts even if the sheet couldn't give its value" {
  naming = each("if k: b = a", "for x in xs: b = a")
  expect outcome(with_helpers("a = list(xs)\n{naming}\na.sort()\nreturn a"), inputs)
    .starts_with("line 14: ")
}
