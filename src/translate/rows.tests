import /src/helpers { method_of, outcome_of, results, sheet_for }

const inputs = `{"row": ["Ali", 300], "m": {"name": "Ali", "paid": 300}, "key": "paid"}`

test "a mixed row's size and a mixed record's keys pick no part" {
  expect outcome_of("return len(row), bool(row), len(m), key in m, [name for name in m]", inputs)
    == `2 yes 2 yes "name" "paid"`
}

test "a copy of a mixed row or record is read as the original is, and can't be changed" {
  expect outcome_of("return list(row)[1], row[:][0], dict(m)['paid']", inputs) == `300 "Ali" 300`
  change = each("c = list(row)\nc[1] = 5", "c = dict(m)\nc['paid'] = 5")
  expect outcome_of("{change}\nreturn 1", inputs).starts_with("line 3: parts that differ in kind")
}

test "a constant names a part of a mixed row or record that is written out" {
  code = """
    AT, KEY = 1, "rate"
    ROW, TIER = ("gold", 2), \{"name": "gold", "rate": 3}
    def f(): return ROW[AT], TIER[KEY], TIER.get(KEY, 0)
    """
  expect results(code, "\{}") == "2 3 3"
}

test "a constant that names a part is listed as written in, with those that it's worked out from" {
  code = "NAME = 0\nPAID = NAME + 1  # What was paid\ndef f(row): return row[PAID] * 2"
  expect sheet_for(code, `{"row": ["Ali", 300]}`)
    .contains("use them:\n\n     NAME (line 1)\n     PAID (line 2) What was paid.\n")
}

test "a row whose parts are of one kind is still a list" {
  code = "AT = 1\ndef f(xs, k): return xs[AT] + xs[k]"
  expect sheet_for(code, `{"xs": [1, 2, null], "k": 0}`).contains("f = xs[AT + 1] + xs[k + 1]\n")
}

test "a field that differs in kind between members is only refused where its kind matters" {
  members = `{"members": [{"on": true, "paid": 5}, {"on": false, "paid": "n/a"}], "k": 0}`
  expect outcome_of("return sum(m.paid for m in members if m.on)", members) == "5"

  flags = `{"members": [{"paid": false}, {"paid": 300}], "k": 0}`
  body = each("m.paid * 2", "bool(m.paid)", "bool(m.paid if k > 1 else True)")
  expect outcome_of("return sum({body} for m in members if k)", flags)
    .starts_with("line 2: this depends on what kind of value")
}

const mixed = `{"rows": [["Ali", 300], ["Bee", 0]], "turned": [[5, "Ali"], [7, ""]], "k": 0}`

test "a part of a mixed row has its own symbol, even if it's of the first one's kind" {
  (body, formula) = each(
    ("return [row[0] for row in rows if row[0]]", `rows_1[i] ≠ ""`),
    ("return sum(row[0] for row in turned)", "turned_1[i]"),
    ("return turned[0][1] if k else turned[1][1]", "turned_2[2]"),
  )
  expect method_of(body, mixed).contains(formula)
}

test "code that reads a row by part is refused for its own fault" {
  expect outcome_of("return turned[0][1] if k else turned[0][0]", mixed)
    == "line 2: choice isn't the same kind of value in every case"
  expect outcome_of("return [1 / row[1] for row in rows]", mixed)
    == "line 2: with the example's figures, this divides by zero"
  expect outcome_of("t = rows[0][1] + 1\nwhile t: t -= 1", mixed).starts_with("line 3: ")
}

test "a constant names a part of a mixed row or record, though the example doesn't reach it" {
  (formula, given, words) = each(
    (
      "sum(1 for r in rows if not k or r[PAID])",
      `{"rows": [["Siti", 0]], "k": 0}`,
      "rows_2[i] ≠ 0",
    ),
    (
      "sum(m[FIELD] for m in rows if m['lapsed'] or k)",
      `{"rows": [{"lapsed": false, "paid": 300}], "k": 0}`,
      "∑   paid[i]",
    ),
  )
  text = sheet_for("PAID = 1\nFIELD = 'paid'\ndef f(rows, k): return {formula}", given)
  expect text.contains(words)
}
