import /src/helpers { drawn, results, translated }

const members = `{"members": [{"paid": 100, "claims": [30, 5]}, {"paid": 0, "claims": []}, {"paid": 50, "claims": [80]}]}`

test "a list gets one formula for all of its positions" {
  code = """
    def f(members):
        first = members[0].paid
        ratios = [first / m["paid"] for m in members if m.paid]
        return ratios
    """
  expect drawn(translated(code, members)) == """
    (1)  first = paid[1]
                       first
    (2)  ratios[i] = ─────────    for each i from 1 to n
                      paid[i]
    """
  expect results(code, members) == "1 2"
}

test "a list inside a list has a counter of its own" {
  expect results(
    "def f(members):\n return [[a.paid - b.paid for b in members] for a in members]",
    members,
  ) == "0 100 50 −100 0 −50 −50 50 0"
  expect results("def f(members):\n return [[c * 2 for c in m.claims] for m in members]", members)
    == "60 10 160"
}

test "a position is followed from either end, but never outside its list" {
  code = "def f(xs, k):\n ys = [x + 1 for x in xs]\n return ys[-1], ys[k], (7, 8)[k]"
  expect results(code, `{"xs": [1, 2, 3], "k": 1}`) == "4 3 8"
  expect results(code, "\{\"xs\": [1, 2, 3], \"k\": {each("-1", "2", "0.5")}}") fails Problem { .. }
  expect results("def f(xs):\n return [x for x in xs if x][0]", `{"xs": [0, 1]}`) == "1"
  expect results("def f(xs):\n return [x for x in xs if x][1]", `{"xs": [0, 1]}`) fails Problem {
    line: some(2),
    ..,
  }
}

test "a position in an input list isn't covered where Python would count from the end" {
  (code, inputs) = each(
    ("xs[k]", `{"xs": [1, 2], "k": -1}`),
    ("xs[k].paid", `{"xs": [{"paid": 1}], "k": -1}`),
    ("[xs[j - 1] for j in range(k)]", `{"xs": [1, 2], "k": 1}`),
    ("[xs[j] for j in range(-1, k)]", `{"xs": [1, 2], "k": 1}`),
    ("xs[len(xs) - 2]", `{"xs": [1], "k": 0}`),
  )
  expect results("def f(xs, k):\n return {code}", inputs) fails Problem {
    line: some(2),
    message: "with the example's figures, no formula covers this: the code would count from the end of a list",
  }
}

test "a position past the end of an input list is refused, even if its item isn't used" {
  (body, item) = each(("m = xs[k]\n return k", `{"paid": 1}`), ("return k if xs[k] else k", "1"))
  code = "def f(xs, k):\n {body}"
  expect results(code, "\{\"xs\": [{item}], \"k\": 0}") == "0"
  expect results(code, "\{\"xs\": [{item}], \"k\": 1}") fails Problem {
    line: some(2),
    message: "with the example's figures, the code stops here: a position is outside its list",
  }
}

test "a position that can't be before the start needs no remark" {
  code =
    each("xs[0]", "xs[-1]", "xs[len(xs) - 1]", "[xs[k] - xs[k - 1] for k in range(1, len(xs))]")
  expect translated("def f(xs):\n return {code}", `{"xs": [1]}`).stops.is_empty()
}

test "a generator can't be kept, as it would be empty the second time" {
  expect results("def f(xs):\n g = (x for x in xs)\n return g", `{"xs": [1]}`) fails Problem {
    line: some(2),
    ..,
  }
}

test "the code isn't said to stop at an item that it may never get to" {
  (use, is_certain) = each(
    ("any(g(x) for x in xs)", false),
    ("1 in (g(x) for x in xs)", false),
    ("list(zip([1], (g(x) for x in xs)))", false),
    ("any([g(x) for x in xs])", true),
    ("sum(g(x) for x in xs)", true),
  )
  method = translated("def g(x):\n assert x > 0\n return x\ndef f(xs): return {use}", `{"xs": [1]}`)
  expect method.stops.map(stop => stop.is_raised) == [is_certain]
}

test "the parts of a row are called what the loop calls them" {
  code = "def f(rows):\n return [paid * 2 for _, paid in rows]"
  expect drawn(translated(code, `{"rows": [["Ali", 5]]}`)).starts_with("(1)  f[i] = paid[i] × 2")
  expect results(code, `{"rows": [["Ali", 5], ["Mei", 6, 7]]}`) fails Problem { .. }
}
