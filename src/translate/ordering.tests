import /src/helpers { between, method_of, outcome_of, sheet_for, with_body }

const lists = `{"xs": [3, 1, 2, 3], "names": ["devi", "Zul", "Ali", "Bee"], "k": 2}`
const club = """
  \{"members": [
    \{"name": "devi", "paid": 100, "claims": 0, "years": 9},
    \{"name": "Ali", "paid": 200, "claims": 50, "years": 20},
    \{"name": "Zul", "paid": 300, "claims": 0, "years": 9},
    \{"name": "Bee", "paid": 400, "claims": 0, "years": 12}
  ]}
  """

test "a list, a range or a dictionary is sorted as Python sorts it" {
  (code, answer) = each(
    ("sorted(xs)", "1 2 3 3"),
    ("sorted(names, reverse=True)", `"devi" "Zul" "Bee" "Ali"`),
    ("sorted(range(len(xs)), key=lambda i: xs[i], reverse=True)", "0 3 2 1"),
    ("sorted(range(len(xs)), key=lambda i: (-xs[i], -i))", "3 0 2 1"),
    ("sorted(range(len(xs)), key=lambda i: xs[i] < 3, reverse=False)", "0 3 1 2"),
    ("sorted((x - k for x in xs if x != k), key=abs)", "1 −1 1"),
    ("[n for _, n in sorted(zip(xs, names))]", `"Zul" "Ali" "Bee" "devi"`),
    ("sorted([k, 5, -1]), sorted([])", "−1 2 5"),
    ("sorted(\{'b': 1, 'a': 2})", `"a" "b"`),
    ("\{n: x for n, x in sorted(zip(names, xs)) if x < 3}", `"Ali" 2 "Zul" 1`),
    ("[sorted(x * y for y in xs if y < 3) for x in sorted([1, -1])]", "−2 −1 1 2"),
  )
  expect outcome_of("return {code}", lists) == answer
}

test "a dictionary's get is a key, and rows among the inputs are tuples" {
  inputs = `{"paid": {"Ali": 5, "Bee": 2}, "rows": [[2, "b"], [2, "a"], [1, "c"]]}`
  expect outcome_of("return sorted(paid, key=paid.get)", inputs) == `"Bee" "Ali"`
  expect outcome_of("return [name for _, name in sorted(rows)]", inputs) == `"c" "a" "b"`
  expect outcome_of(
    "return [row[1] for row in sorted(rows, key=lambda row: (-row[0], row[-1]))]",
    inputs,
  ) == `"a" "b" "c"`
}

test "an ordering has a line for each key and one for ties, and a result says that it's in order" {
  body = """
    # The longest-standing come first
    ranked = sorted((m for m in members if m.claims == 0), key=lambda m: (-m.years, m.paid // 500))
    return [m.name for m in ranked]
    """
  sheet = sheet_for(with_body(body, club), club)
  expect sheet.contains("""
    (2)  The longest-standing come first.

         rank[i] = place by years[i], largest first
                    then by key[i], smallest first
                    then by i, smallest first

             for each i from 1 to n, where claims[i] = 0

    The result is:

         name[i]    for each i from 1 to n, where claims[i] = 0, in order of rank[i]
    """)
  expect sheet.contains("""
    rank[4] = 1   by 12; 0
         rank[1] = 2   by 9; 0
         rank[3] = 3   by 9; 0, tied with position 1
           position 2 is left out because 50 ≠ 0
    """)
  expect between(sheet, "So the result is:", "How to").words().list().join(" ")
    == `i name[i] 4 "Bee" 1 "devi" 3 "Zul"`
}

test "a list that was ordered before keeps that order in a tie, even in reverse" {
  body = "by_name = sorted(members, key=lambda m: m.name)\nreturn [m.name for m in sorted(by_name, key=lambda m: m.years, reverse=True)]"
  expect outcome_of(body, club) == `"Ali" "Bee" "Zul" "devi"`
  expect method_of(body, club).contains("then by rank₁[i], smallest first\n\n")
}

test "a helper's minus sign isn't shown either, and its description isn't lost" {
  code = """
    def seniority(m):
        "By years, and then by name."
        return -m.years, m.name
    def f(members):
        return [m.paid for m in sorted(members, key=seniority, reverse=True)]
    """
  expect sheet_for(code, club).contains("""
    (1)  By years, and then by name.

         rank[i] = place by years[i], smallest first
                    then by name[i], largest first
    """)
}

test "exact figures decide, and figures that are only displayed alike aren't tied" {
  inputs = `{"xs": [1000001, 1000000]}`
  expect sheet_for(with_body("return sorted(xs, key=lambda x: x / 3000000)", inputs), inputs)
    .contains("rank[2] = 1   by ≈0.3333\n     rank[1] = 2   by ≈0.3333\n")
}

test "a list may be ordered in only some cases" {
  body = "if k == 0: return []\nif k == 1: xs = sorted(xs)\nif k == 2: xs = sorted(xs, reverse=True)\nreturn xs"
  expect [0, 1, 2, 3].map(k => outcome_of(body, "\{\"xs\": [2, 3, 1], \"k\": {k}}"))
    == ["", "1 2 3", "3 2 1", "2 3 1"]
}

test "an ordering that can't be followed, or that would stop the code, is refused" {
  code = each(
    "sorted(xs, reverse=k > 1)",
    "sorted(xs, key=None)",
    "sorted(xs, key=lambda x, y=1: x)",
    "sorted(xs, cmp=abs)",
    "sorted(names, key=str.lower)",
    "sorted([k, 'a'])",
    "sorted(xs, key=lambda x: x if x > 1 else 'none')",
    "sorted(xs, key=lambda x: [y for y in xs])",
    "sorted(xs, key=lambda x: 1 / (x - 1))",
    "sorted(names, key=\{'Ali': 1}.get)",
  )
  expect outcome_of("unused = {code}\nreturn k", lists).starts_with("line 2: ")
  expect outcome_of("return sorted(xs)", `{"xs": [1, "2"]}`).contains("needs a number for item 2")
}

test "max and min pick the first of those that tie" {
  expect outcome_of(
    "return max(members, key=lambda m: -m.years).name, min(members, key=lambda m: m.claims).name",
    club,
  ) == `"devi" "devi"`
  expect outcome_of(
    "top = max(range(len(xs)), key=lambda i: xs[i])\nreturn top, names[top], min(k, -2, key=abs)",
    lists,
  ) == `0 "devi" 2`
  expect outcome_of(
    "return max(sorted(members, key=lambda m: m.name), key=lambda m: -m.years).name",
    club,
  ) == `"Zul"`
}

test "an empty list has no largest, and a sheet says so if a filter may empty it" {
  body = "top = max([x for x in xs if x > k], key=abs)\nreturn k"
  expect method_of(body, lists)
    .contains("saying \"the list is empty\", if this holds (line 2):\n\n     count ≤ 0")
  expect outcome_of(body, `{"xs": [1], "k": 2}`).ends_with("the list is empty")
}

const in_turn = """
  paid = []
  for m in sorted(members, key=lambda m: -m.years):
      amount = min(m.paid, pool)  # What is paid back
      pool -= amount
      paid.append(amount)
  return paid, pool
  """

test "members are paid in turn until the pool is empty, and keep their positions" {
  inputs = club.replace("\{\"members", "\{\"pool\": 650, \"members")
  expect outcome_of(in_turn, inputs) == "200 400 50 0 0"
  sheet = method_of(in_turn, inputs)
  expect sheet.contains("amount[i] = min(paid[i]; pool₂[rank[i] − 1])    for each i from 1 to n")
  expect sheet.contains("position[j] = the position where (rank[i] = j) among i from 1 to n")
  expect sheet.contains(
    "pool₂[j] = pool₂[j − 1] − amount[position[j]]    for each j from 1 to turns"
  )
}

test "a value is carried in order through a filter, a loop inside a loop, and a sorted table" {
  (body, answer) = each(
    ("for x in [x for x in sorted(xs, reverse=True) if x != k]: t = t * 10 + x", "331"),
    ("for x in sorted(x for x in xs if x > 9): t = t * 10 + x", "0"),
    ("ys = sorted([k, 1])\nfor x in ys:\n for y in ys: t = t * 10 + x * y", "1,224"),
    ("for x in sorted([5, 1, k]):\n if x > k: break\n t = t * 10 + x", "12"),
  )
  expect outcome_of("t = 0\n{body}\nreturn t", lists) == answer
}

test "a search of an ordered list stops where Python's does, and not at the first position" {
  inputs = `{"xs": [1, 0, 2]}`
  expect outcome_of("return any(2 / x == 1 for x in sorted(xs, reverse=True))", inputs) == "yes"
  expect outcome_of("return any(2 / x == 2 for x in sorted(xs))", inputs)
    .ends_with("divides by zero")
}

test "a table's own keys are never listed as missing from it" {
  body =
    "parts = \{'reserve': k, 'charity': 5}\ntop = max(parts, key=parts.get)\nreturn top, parts[top]"
  expect outcome_of(body, lists) == `"charity" 5`
    and not method_of(body, lists).contains("if this holds")
}
