import /src/helpers { outcome_of, results, sheet_for, with_body }

const lists = `{"xs": [3, 1, 2, 3], "names": ["devi", "Zul", "Ali", "Bee"], "k": 2}`

fn is_same_with_a_slice(body: Str, inputs: Str) -> Bool {
  sheet_for(with_body("\n{body}", inputs), inputs)
    == sheet_for(with_body("_ = [][:]\n{body}", inputs), inputs)
}

const with_rows = `{"xs": [3, 1, 2, 4], "rows": [["Ali", 0], ["Bee", 7]], "k": 2}`

test "a filtered list's positions get the same sheet with an unrelated slice as without one" {
  (code, answer) = each(
    ("return ys[0], ys[k], ys[-1]", "3 4 4"),
    ("return [n * y for n, y in enumerate(ys, 1)]", "3 4 12"),
    ("t = 0\nfor n, y in enumerate(ys): t = t * n + y\nreturn t", "14"),
    ("return [ys[n] - ys[n - 1] for n in range(1, len(ys))]", "−1 2"),
    ("return [x * y for x, y in zip(xs, ys)]", "9 2 8"),
    ("a, b, c = ys\nreturn b", "2"),
    ("zs = []\nfor x in xs:\n if x < 3: zs.append(x)\nreturn zs[1]", "2"),
    // These two have a line that is followed in another way once there are places.
    ("zs = [x + 1 for x in xs]\nt = zs[1]\nreturn t + ys[0]", "5"),
    ("paying = [row for row in rows if row[1] > 0]\nreturn paying[0][0]", `"Bee"`),
  )
  body = "ys = [x for x in xs if x > 1]\n{code}"
  expect outcome_of(body, with_rows) == answer
  expect is_same_with_a_slice(body, with_rows)
}

test "a default can take a position in a filtered list" {
  code = "RATES = [0, 3]\ndef f(a, rate=[r for r in RATES if r][0]): return a * rate"
  expect results(code, `{"a": 2}`) == "6"
  expect sheet_for(code, `{"a": 2, "rate": 1}`).contains("If it isn't given, the code uses 3.")
}

test "a refusal names its own line, and not that of a position in a filtered list" {
  first = "y = [x for x in xs if x > 1][0]"
  expect outcome_of("{first}\nwhile y: y -= 1\nreturn y", lists).starts_with("line 3: ")
  expect outcome_of("while k: k -= 1\n{first}\nreturn y", lists).starts_with("line 2: ")
}

test "a list that the code built is unpacked, with the sheet that an unrelated slice gives it" {
  (body, answer) = each(
    ("a, b, c, d = [x * 2 for x in xs]\nreturn a - b", "4"),
    ("a, b, c, d = (x + k for x in xs)\nreturn d", "5"),
    ("ys = []\nfor x in xs: ys.append(-x)\na, b, c, d = ys\nreturn c", "−2"),
    ("a, b = range(k)\nreturn b - a", "1"),
    ("return [a * b for a, b in [[x + j for j in range(k)] for x in xs]]", "12 2 6 12"),
    ("ys = [x + 1 for x in xs]\nt = ys[k]\na, b, c, d = ys\nreturn t + a", "7"),
  )
  expect outcome_of(body, lists) == answer
  expect is_same_with_a_slice(body, lists)
}

test "code that unpacks a list is refused for its own fault" {
  expect outcome_of("a, b, c, d = [x * 2 for x in xs]\nwhile a: a -= 1", lists)
    .starts_with("line 3: ")
  expect outcome_of("a, b = [x * 2 for x in xs]\nreturn a", lists)
    == "line 2: with the example's figures, the code stops here: the list has too many items or too few"
}

test "a default that unpacks a list is mentioned, whether or not the example gives it" {
  code = "LOW, HIGH = [r * 3 for r in range(2)]\ndef f(a, rate=HIGH): return a * rate"
  (left_out, given) = (sheet_for(code, `{"a": 2}`), sheet_for(code, `{"a": 2, "rate": 3}`))
  expect left_out.contains("f = 2 × 3 = 6\n") and left_out == given
  expect given.contains("Input: rate. If it isn't given, the code uses 3.")
}

const mixed = `{"rows": [["Ali", 300], ["Bee", 0]], "turned": [[5, "Ali"], [7, ""]], "k": 0}`

test "a row of texts and numbers is read by part, with the sheet that an unrelated slice gives it" {
  (body, answer) = each(
    ("return sum(row[1] for row in rows)", "300"),
    ("return sum(row[0] for row in turned if row[1] == 'Ali')", "5"),
    ("a, b = [row[1] for row in rows]\nreturn a - b", "300"),
    ("t = sum(row[1] for row in rows)\nreturn t, sorted(row[0] for row in turned)", "300 5 7"),
    // In these, only working the example shows that a part isn't of the first one's kind.
    ("return [row[1] for row in rows]", "300 0"),
    ("return rows[0][-1]", "300"),
    ("return \{row[1]: row[0] for row in turned}", `"Ali" 5 "" 7`),
    // This example never gets to these tests, but the formulas have to be right for one that does.
    ("return [row[0] for row in rows if not k or row[1]]", `"Ali" "Bee"`),
    ("return 1 if k and turned[0][-1] else 2", "2"),
    ("t = 0\nfor row in rows:\n if k:\n  paid = row[1]\n  if paid: t += 1\nreturn t", "0"),
  )
  expect outcome_of(body, mixed) == answer
  expect is_same_with_a_slice(body, mixed)
}

test "the first try's refusal stands if the second finds that the code doesn't need places" {
  // Only the second try gives `len(kept)` one symbol inside the loop and outside it.
  body = """
    kept = [x for x in xs if x > 1]
    large = [x for x in xs if x > len(kept)]
    return [y + sum(a * b for a, b in zip(large, [x for x in xs if x > len(kept)])) for y in xs]
    """
  expect outcome_of(body, lists)
    == "line 4: pairing lists that were filtered differently can't be put as a formula"
  expect outcome_of("_ = [x for x in xs if x][0]\n{body}", lists) == "3 1 2 3"
}
