import /src/helpers { method_of, outcome_of }

const inputs = `{"xs": [3, 1, 2], "paid": {"Ali": 5, "Bee": 7, "Chan": 7}, "k": 1, "who": "Bee"}`

test "an item of a list is changed, and what was worked out earlier keeps the old figures" {
  (change, answer) = each(
    ("ys[k] = 9", "6 9 4"),
    ("ys[-1] += k", "6 2 5"),
    ("ys[0] -= ys[k]", "4 2 4"),
    ("ys[len(ys) - 1] *= 3\nys[0] = max(ys[0], ys[-1])", "12 2 12"),
    ("ys[0], ys[k] = ys[k], ys[0]", "2 6 4"),
    ("ys[-1] = 20 - sum(ys[:-1])", "6 2 12"),
    ("if k > 0: ys[0] += 1\nelse: ys[5] += 1", "7 2 4"),
    ("ys[min(range(len(xs)), key=lambda i: xs[i])] += 1", "6 3 4"),
    ("ys.sort()\nys[0] += 9", "11 4 6"),
    ("ys = [y for y in ys if y > 2]\nys[-1] += 1\nys[0] = 0", "0 5"),
    ("ys = ys[k:]\nys[0] += 1", "3 4"),
    ("ys = [0] * len(xs)\nys[k] = 1", "0 1 0"),
    ("ys = [k, 2]\nys[-2] += 4\nys[k] *= 5\na, b = ys\nys = [b, a]", "10 5"),
  )
  body = "ys = [x * 2 for x in xs]\ntotal = sum(ys)\ncopied = ys[:]\n{change}\nreturn total, sum(copied), ys"
  expect outcome_of(body, inputs) == "12 12 {answer}"
}

test "an entry of a dictionary is changed" {
  (body, answer) = each(
    ("d = dict(paid)\nd[who] += k", "5 8 7"),
    ("d = paid.copy()\nd['Ali'] = 0", "0 7 7"),
    ("d = dict(paid)\nd[max(d, key=d.get)] -= k", "5 6 7"),
    (
      "d = \{n: x for n, x in paid.items() if x > 5}\nd[min(paid, key=lambda n: (-paid[n], n))] *= 2",
      "14 7",
    ),
    ("d = \{'Ali': k, 'Bee': 2}\nd['Ali'] += 5\nd[who] += 1", "6 3"),
    ("d = \{}\nd['a'] = 1\nd['a'] += k\nd['b'] = 4", "2 4"),
  )
  expect outcome_of("{body}\nreturn list(d.values())", inputs) == answer
}

test "a changed list has a new symbol with a list of cases, under an if too" {
  body = "ys = list(xs)\ntop = max(range(len(xs)), key=lambda i: xs[i])\nif k > 0: ys[top] += k\nreturn ys"
  expect method_of(body, inputs).contains("""
    (2)  ys[i] = ⎧ xs[i] + k   if k > 0 and rank[i] = 1    for each i from 1 to n
                 ⎩ xs[i]       otherwise
    """)
}

test "a position or a key that may be missing is listed, and an example that has one is refused" {
  (change, reason) = each(
    ("ys[k] = 0", "a position would be outside its list"),
    ("ys[k - 1] += 1", "a position would be outside its list"),
    ("d[who] = 0", "a key would be missing from its dictionary"),
    ("d[who] += 1", "a key would be missing from its dictionary"),
  )
  body = "ys, d = list(xs), dict(paid)\n{change}\nreturn ys, d"
  expect method_of(body, inputs).contains("doesn't apply, because {reason}, if this holds (line 3)")
  missing = inputs.replace(`"k": 1, "who": "Bee"`, "\"k\": {each(-1, 4)}, \"who\": \"Raj\"")
  expect outcome_of(body, missing)
    == "line 3: with the example's figures, no formula covers this: {reason}"
}

test "a change that can't be followed is refused, with its line" {
  (start, change) = each(
    ("ys = xs", "ys[0] = 1"),
    ("ys = 0", "paid['Ali'] += 1"),
    ("ys = (1, 2)", "ys[0] = 1"),
    ("ys = dict(paid); shares = ys.values()", "ys['Ali'] = 1"),
    ("ys = list(xs); before = ys", "ys[0] += 1"),
    ("ys = list(xs)", "ys[k / 2] = 1"),
    ("ys = list(xs)", "ys[0] = 'a'"),
    ("ys = list(xs)", "ys[:1] = [1]"),
    ("ys = [[x] for x in xs]", "ys[0][0] = 1"),
    ("ys = [[x] for x in xs]", "ys[0] += [1]"),
    ("ys = []", "ys[0] = 1"),
    ("ys = \{'a': 1}", "ys['b'] = 1"),
  )
  expect outcome_of("{start}\n{change}\nreturn k", inputs).starts_with("line 3: ")
}
