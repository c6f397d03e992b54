import /src/helpers { method_of, outcome_of, results, sheet_for, with_body }

const lists = `{"xs": [3, 1, 2, 3], "names": ["devi", "Zul", "Ali", "Bee"], "k": 2}`

test "an ordered list is indexed, numbered, paired and unpacked by place" {
  (code, answer) = each(
    ("return ys[0], ys[k], ys[-1], ys[len(ys) // 2]", "1 3 3 3"),
    ("return [y for y in ys if y > 1][0]", "2"),
    ("return [n * y for n, y in enumerate(ys, 1)]", "1 4 9 12"),
    ("return [n for n, y in enumerate(y for y in ys if y != 2)]", "0 1 2"),
    ("return [ys[n] - ys[n - 1] for n in range(1, len(ys))]", "1 1 0"),
    ("return [prize + y for prize, y in zip([100, 50], ys)]", "101 52"),
    ("return list(zip(ys, sorted(names), strict=True))", `1 "Ali" 2 "Bee" 3 "Zul" 3 "devi"`),
    ("low, middle, high = sorted([k, 9, -1])\nreturn high, low", "9 −1"),
    (
      "kept = [x for x in xs if x > 1]\nreturn sorted(range(len(kept)), key=lambda i: kept[i])",
      "1 0 2",
    ),
  )
  expect outcome_of("ys = sorted(xs)\n{code}", lists) == answer
}

test "a place that an ordered list doesn't have is refused" {
  code = each(
    "return ys[k + 2]",
    "return ys[1 - k]",
    "return ys[-5]",
    "y = ys[k / 4]\nreturn k",
    "a, b = ys\nreturn a",
    "return list(zip(ys, [1], strict=True))",
  )
  expect outcome_of("ys = sorted(xs)\n{code}", lists)
    .starts_with("line 3: with the example's figures")
}

test "an item is found by its rank, and only a place that may be missing is listed" {
  expect method_of("return sorted(xs)[-1]", lists).contains("""
    (2)  position = the position where (rank[i] = n) among i from 1 to n

    (3)  f = xs[position]

    The result is:

         f

    This sheet doesn't apply, because a position would be outside its list, if this holds (line 2):

         n < 1

    """)
  body = "order = sorted(range(len(xs)), key=lambda i: xs[i])\nreturn [xs[order[n]] for n in range(len(xs))]"
  expect not method_of(body, lists).contains("doesn't apply")
}

fn is_same_with_a_slice(body: Str, inputs: Str) -> Bool {
  sheet_for(with_body("\n{body}", inputs), inputs)
    == sheet_for(with_body("_ = [][:]\n{body}", inputs), inputs)
}

const with_rows = `{"xs": [3, 1, 2, 4], "rows": [["Ali", 0], ["Bee", 7]], "k": 2}`

test "a filtered list's positions get the same sheet with an unrelated slice as without one" {
  (code, answer) = each(
    ("return ys[0], ys[k], ys[-1]", "3 4 4"),
    ("return [n * y for n, y in enumerate(ys, 1)]", "3 4 12"),
    ("t = 0\nfor n, y in enumerate(ys): t = t * n + y\nreturn t", "14"),
    ("return [ys[n] - ys[n - 1] for n in range(1, len(ys))]", "−1 2"),
    ("return [x * y for x, y in zip(xs, ys)]", "9 2 8"),
    ("a, b, c = ys\nreturn b", "2"),
    ("zs = []\nfor x in xs:\n if x < 3: zs.append(x)\nreturn zs[1]", "2"),
    // These two have a line that is followed in another way once there are places.
    ("zs = [x + 1 for x in xs]\nt = zs[1]\nreturn t + ys[0]", "5"),
    ("paying = [row for row in rows if row[1] > 0]\nreturn paying[0][0]", `"Bee"`),
  )
  body = "ys = [x for x in xs if x > 1]\n{code}"
  expect outcome_of(body, with_rows) == answer
  expect is_same_with_a_slice(body, with_rows)
}

test "a default can take a position in a filtered list" {
  code = "RATES = [0, 3]\ndef f(a, rate=[r for r in RATES if r][0]): return a * rate"
  expect results(code, `{"a": 2}`) == "6"
  expect sheet_for(code, `{"a": 2, "rate": 1}`).contains("If it isn't given, the code uses 3.")
}

test "a refusal names its own line, and not that of a position in a filtered list" {
  first = "y = [x for x in xs if x > 1][0]"
  expect outcome_of("{first}\nwhile y: y -= 1\nreturn y", lists).starts_with("line 3: ")
  expect outcome_of("while k: k -= 1\n{first}\nreturn y", lists).starts_with("line 2: ")
}

test "a list that the code built is unpacked, with the sheet that an unrelated slice gives it" {
  (body, answer) = each(
    ("a, b, c, d = [x * 2 for x in xs]\nreturn a - b", "4"),
    ("a, b, c, d = (x + k for x in xs)\nreturn d", "5"),
    ("ys = []\nfor x in xs: ys.append(-x)\na, b, c, d = ys\nreturn c", "−2"),
    ("a, b = range(k)\nreturn b - a", "1"),
    ("return [a * b for a, b in [[x + j for j in range(k)] for x in xs]]", "12 2 6 12"),
    ("ys = [x + 1 for x in xs]\nt = ys[k]\na, b, c, d = ys\nreturn t + a", "7"),
  )
  expect outcome_of(body, lists) == answer
  expect is_same_with_a_slice(body, lists)
}

test "code that unpacks a list is refused for its own fault" {
  expect outcome_of("a, b, c, d = [x * 2 for x in xs]\nwhile a: a -= 1", lists)
    .starts_with("line 3: ")
  expect outcome_of("a, b = [x * 2 for x in xs]\nreturn a", lists)
    == "line 2: with the example's figures, the code stops here: the list has too many items or too few"
}

test "a default that unpacks a list is mentioned, whether or not the example gives it" {
  code = "LOW, HIGH = [r * 3 for r in range(2)]\ndef f(a, rate=HIGH): return a * rate"
  (left_out, given) = (sheet_for(code, `{"a": 2}`), sheet_for(code, `{"a": 2, "rate": 3}`))
  expect left_out.contains("f = 2 × 3 = 6\n") and left_out == given
  expect given.contains("Input: rate. If it isn't given, the code uses 3.")
}

const mixed = `{"rows": [["Ali", 300], ["Bee", 0]], "turned": [[5, "Ali"], [7, ""]], "k": 0}`

test "a row of texts and numbers is read by part, with the sheet that an unrelated slice gives it" {
  (body, answer) = each(
    ("return sum(row[1] for row in rows)", "300"),
    ("return sum(row[0] for row in turned if row[1] == 'Ali')", "5"),
    ("a, b = [row[1] for row in rows]\nreturn a - b", "300"),
    ("t = sum(row[1] for row in rows)\nreturn t, sorted(row[0] for row in turned)", "300 5 7"),
    // In these, only working the example shows that a part isn't of the first one's kind.
    ("return [row[1] for row in rows]", "300 0"),
    ("return rows[0][-1]", "300"),
    ("return \{row[1]: row[0] for row in turned}", `"Ali" 5 "" 7`),
    // This example never gets to these tests, but the formulas have to be right for one that does.
    ("return [row[0] for row in rows if not k or row[1]]", `"Ali" "Bee"`),
    ("return 1 if k and turned[0][-1] else 2", "2"),
    ("t = 0\nfor row in rows:\n if k:\n  paid = row[1]\n  if paid: t += 1\nreturn t", "0"),
  )
  expect outcome_of(body, mixed) == answer
  expect is_same_with_a_slice(body, mixed)
}

test "a part of a mixed row has its own symbol, even if it's of the first one's kind" {
  (body, formula) = each(
    ("return [row[0] for row in rows if row[0]]", `rows_1[i] ≠ ""`),
    ("return sum(row[0] for row in turned)", "turned_1[i]"),
    ("return turned[0][1] if k else turned[1][1]", "turned_2[2]"),
  )
  expect method_of(body, mixed).contains(formula)
}

test "code that reads a row by part is refused for its own fault" {
  expect outcome_of("return turned[0][1] if k else turned[0][0]", mixed)
    == "line 2: choice isn't the same kind of value in every case"
  expect outcome_of("return [1 / row[1] for row in rows]", mixed)
    == "line 2: with the example's figures, this divides by zero"
  expect outcome_of("t = rows[0][1] + 1\nwhile t: t -= 1", mixed).starts_with("line 3: ")
}

test "a constant names a part of a mixed row or record, though the example doesn't reach it" {
  (formula, inputs, words) = each(
    (
      "sum(1 for r in rows if not k or r[PAID])",
      `{"rows": [["Siti", 0]], "k": 0}`,
      "rows_2[i] ≠ 0",
    ),
    (
      "sum(m[FIELD] for m in rows if m['lapsed'] or k)",
      `{"rows": [{"lapsed": false, "paid": 300}], "k": 0}`,
      "∑   paid[i]",
    ),
  )
  text = sheet_for("PAID = 1\nFIELD = 'paid'\ndef f(rows, k): return {formula}", inputs)
  expect text.contains(words)
}
