import /src/helpers { outcome_of, results, sheet_for }

const inputs = `{"row": ["Ali", 300], "m": {"name": "Ali", "paid": 300}, "key": "paid"}`

test "a mixed row's size and a mixed record's keys pick no part" {
  expect outcome_of("return len(row), bool(row), len(m), key in m, [name for name in m]", inputs)
    == `2 yes 2 yes "name" "paid"`
}

test "a copy of a mixed row or record is read as the original is, and can't be changed" {
  expect outcome_of("return list(row)[1], row[:][0], dict(m)['paid']", inputs) == `300 "Ali" 300`
  change = each("c = list(row)\nc[1] = 5", "c = dict(m)\nc['paid'] = 5")
  expect outcome_of("{change}\nreturn 1", inputs).starts_with("line 3: parts that differ in kind")
}

test "a constant names a part of a mixed row or record that is written out" {
  code = """
    AT, KEY = 1, "rate"
    ROW, TIER = ("gold", 2), \{"name": "gold", "rate": 3}
    def f(): return ROW[AT], TIER[KEY], TIER.get(KEY, 0)
    """
  expect results(code, "\{}") == "2 3 3"
}

test "a constant that names a part is listed as written in, with those that it's worked out from" {
  code = "NAME = 0\nPAID = NAME + 1  # What was paid\ndef f(row): return row[PAID] * 2"
  expect sheet_for(code, `{"row": ["Ali", 300]}`)
    .contains("use them:\n\n     NAME (line 1)\n     PAID (line 2) What was paid.\n")
}

test "a row whose parts are of one kind is still a list" {
  code = "AT = 1\ndef f(xs, k): return xs[AT] + xs[k]"
  expect sheet_for(code, `{"xs": [1, 2, null], "k": 0}`).contains("f = xs[AT + 1] + xs[k + 1]\n")
}

test "a field that differs in kind between members is only refused where its kind matters" {
  members = `{"members": [{"on": true, "paid": 5}, {"on": false, "paid": "n/a"}], "k": 0}`
  expect outcome_of("return sum(m.paid for m in members if m.on)", members) == "5"

  flags = `{"members": [{"paid": false}, {"paid": 300}], "k": 0}`
  body = each("m.paid * 2", "bool(m.paid)", "bool(m.paid if k > 1 else True)")
  expect outcome_of("return sum({body} for m in members if k)", flags)
    .starts_with("line 2: this depends on what kind of value")
}
