import ./helpers { between, sheet_for }
import ./problem { Problem }

fn with_default(preset: Str, formula: Str) -> Text {
  """
    from decimal import Decimal
    from fractions import Fraction
    FEE = 0.1  # The usual fee
    SAME = FEE
    TIER = "gold"
    RATES = \{"gold": 0.2, "silver": 0.1}
    def usual(rate=0.05): return rate * 2
    def f(a, x={preset}, b=2):
        return {formula}
    """
}

test "a sheet is the same whether a single figure comes from the example or from its default" {
  (preset, given, shown) = each(
    ("0.1", "0.1", "0.1"),
    ("-1250.00001", "-1250.00001", "−1,250.00001"),
    ("FEE", "0.1", "0.1"),
    ("SAME", "0.1", "0.1"),
    ("Decimal('0.10')", "0.10", "0.1"),
    ("Fraction(1, 1024)", "0.0009765625", "0.0009765625"),
    ("RATES['gold'] + usual()", "0.3", "0.3"),
    ("True", "true", "yes"),
    ("FEE > 1", "false", "no"),
    ("TIER", `"gold"`, `"gold"`),
    ("'a  b.'", `"a  b."`, `"a  b."`),
  )
  code = with_default(preset, each("x", "a if x else b", "x, FEE * usual()"))
  text = sheet_for(code, `{"a": 1}`)
  expect text == sheet_for(code, "\{\"a\": 1, \"x\": {given}}")
  expect text.contains("Input: x. If it isn't given, the code uses {shown}.\n")
  expect not text.contains("A caller may")
}

test "a default that no decimal gives is exact, and is marked as rounded" {
  text = sheet_for(with_default("1 / 3", "x * 3"), `{"a": 1}`)
  expect text.contains("the code uses ≈0.3333.\n") and text.contains("f = ≈0.3333 × 3 = 1\n")
}

test "the method says that a caller may replace a list or a table that the example leaves out" {
  (preset, formula, given) = each(
    ("[1, 2]", "sum(x)", "[3]"),
    ("()", "a + len(x)", "[3]"),
    ("RATES", "x['gold']", `{"gold": 1}`),
    ("[k * 2 for k in range(3)]", "max(x)", "[3]"),
  )
  code = with_default(preset, formula)
  method = between(sheet_for(code, `{"a": 1}`), "The method\n", "The result is")
  expect method.contains("A caller may replace x (line 8).")
  expect not sheet_for(code, "\{\"a\": 1, \"x\": {given}}").contains("A caller may")
}

test "a helper's default is a part of the method" {
  text = sheet_for("def g(a, x=5, ys=[1]): return a * x * ys[0]\ndef f(a): return g(a)", `{"a": 1}`)
  expect text.contains("(1)  x = 5\n")
    and not text.contains("given")
    and not text.contains("caller")
}

test "a default that can't be followed only matters if the example leaves it out" {
  code = with_default(each("None", "float('inf')", "1 / 0", "UNKNOWN"), "a * x")
  expect sheet_for(code, `{"a": 1, "x": 2}`).contains("Input: x.\n")
  expect sheet_for(code, `{"a": 1}`) fails Problem { line: some(8), .. }
}

test "each optional filter is stated once" {
  code = """
    def f(members, no_claims, active, years):
        eligible = members
        if no_claims: eligible = [m for m in eligible if m["claims"] == 0]
        if active: eligible = [m for m in eligible if m["is_active"]]
        if years > 0: eligible = [m for m in eligible if m["joined"] >= years]
        return len(eligible)
    """
  member = `{"claims": 0, "is_active": true, "joined": 3}`
  inputs = "\{\"members\": [{member}], \"no_claims\": true, \"active\": false, \"years\": 2}"
  expect between(sheet_for(code, inputs), "counting only where ", "\n")
    == "(not no_claims or claims[i] = 0) and (not active or is_active[i]) and (years ≤ 0 or joined[i] ≥ years)"
}

test "an optional filter on a list of figures adds no line of its own" {
  code = """
    def f(xs, a, b):
        if a: xs = [x for x in xs if x > 0]  # Only gains
        if b: xs = [x for x in xs if x < 9]
        return sum(xs)
    """
  method = between(sheet_for(code, `{"xs": [1], "a": true, "b": true}`), "(1)", "The result is")
  expect method.lines()[0]
    == "  total_xs =   ∑   xs[i]    counting only where (not a or xs[i] > 0) and (not b or xs[i] < 9)"
}

test "a comment that belongs to no value ends the glossary" {
  code = """
    def share(surplus, members):
        if surplus < 0:
            # A deficit is met by an interest-free loan
            raise ValueError("deficit")
        # Members who claimed get nothing (by-law 12)
        eligible = [m for m in members if m["claims"] == 0]
        return surplus / len(eligible)  # noqa: E501
    """
  expect sheet_for(code, `{"surplus": 900, "members": [{"claims": 0}, {"claims": 5}]}`).contains("""
    Input: surplus.

    Other comments in the code:

         Line 3: A deficit is met by an interest-free loan.
         Line 5: Members who claimed get nothing (by-law 12).

    Worked example
    """)
}

// The entries under "Other comments in the code:".
fn other_comments(code: Str) -> List<Text> {
  text = between(sheet_for(code, `{"a": 1}`), "Other comments in the code:\n\n", "\nWorked example")
  text.lines().map(line => "{line.trim()}")
}

test "each comment is listed once, whole, and without its notes to tools" {
  (lines, entries): (Text, List<Text>) = each(
    ("# One rule\n #\n # in two lines\n pass", ["Line 2: One rule in two lines."]),
    ("pass  # One rule\n       # in two lines\n pass", ["Line 2: One rule in two lines."]),
    ("pass  # One\n # Two\n pass", ["Line 2: One.", "Line 3: Two."]),
    ("# One\n\n # Two\n pass", ["Line 2: One.", "Line 4: Two."]),
    ("# fmt: off\n # One\n print(a)  # NOQA", ["Line 3: One."]),
    ("pass  # noqa: E501  # By-law #12 # type: ignore", ["Line 2: By-law #12."]),
    ("a = a + 1  # Shown  # Not shown", ["Line 2: Not shown."]),
    (
      "pass  # pragmatic, and so\n pass  # !! Check",
      ["Line 2: pragmatic, and so.", "Line 3: !! Check."],
    ),
    ("# a: Shown\n # Not shown\n pass", ["Line 2: a: Shown Not shown."]),
    ("# a: Shown\n pass  # pragma: no cover\n pass  # -----", []),
  )
  expect other_comments("def f(a):\n {lines}\n return a") == entries
}

test "a comment isn't taken to be shown just because its words are" {
  words = each("The fee", "fee", "Glossary", "a")
  expect other_comments("def f(a):\n pass  # {words}\n return a + 1  # The fee")
    == ["Line 2: {words}."]
  expect sheet_for("def f(a):\n # Not due\n return a + 1  # due", `{"a": 1}`)
    .contains("Not due. due.")
}

test "a comment isn't dropped because another starts like it" {
  (first, second) = each(("By-law 12.3", "By-law 12"), ("Due. See rules.pdf", "See rules"))
  expect sheet_for("def f(a):\n # {first}\n return a + 1  # {second}", `{"a": 1}`)
    .contains("{first}. {second}.")
}

test "a comment that is repeated on the same value is shown with that value" {
  code = "def f(a):\n if a > 9: x = 5  # Flat\n elif a > 2: x = a\n else: x = 5  # Flat\n return x"
  expect other_comments(code).is_empty()
}

test "the other comments are those of the functions that the calculation uses" {
  code = """
    # Not in a function

    def unused():
        pass  # Not used
    def usual():
        pass  # In a default
        return 2
    class Member:
        @property
        def net(self):
            pass  # In a property
            return self.paid
        def pay(self): pass  # Not used
    # Above a docstring
    def f(a, rate=usual()):
        "Shares."
        return a.net * rate
        # At the end

    # Not in a function
    """
  text = sheet_for(code, each(`{"a": {"paid": 1}}`, `{"a": {"paid": 1}, "rate": 3}`))
  expect between(text, "Other comments in the code:\n\n", "\n\n")
      .lines()
      .map(line => "{line.trim()}")
    == [
      "Line 6: In a default.",
      "Line 11: In a property.",
      "Line 14: Above a docstring.",
      "Line 18: At the end.",
    ]
}

const rates = """
  # Share by tier
  RATES = \{
      "gold": 0.2,    # Ten years or more
      "silver": 0.1,  # Under ten years
  }
  """

test "an entry that is a result is named for its table and key, and has its own comment" {
  text = sheet_for("{rates}\ndef f(): return RATES['gold'], RATES['silver']", "\{}")
  expect between(text, "Glossary\n--------\n\n", "\n\nWorked example") == """
    RATES_gold    Share by tier. Ten years or more. Formula (1), from line 2.
    RATES_silver  Share by tier. Under ten years. Formula (2), from line 2.
    """
}

test "a table that is described whole has each entry's comment under its key" {
  formula = each("a * (RATES['gold'] - RATES['silver'])", "RATES['gold'], a * RATES['silver']")
  expect sheet_for("{rates}\ndef f(a): return {formula}", `{"a": 1000}`)
    .contains(`RATES (line 2) Share by tier. "gold": Ten years or more. "silver": Under ten years.`)
}

// The ways to lay out a dictionary of two entries, which are described as "One thing" and
// "Another".
fn layouts(first: Str, second: Str) -> List<Text> {
  [
    "\{\n  {first},  # One thing\n  {second},  # Another\n }",
    "\{\n  # One\n  # thing\n  {first},\n  # Another\n  {second},\n }",
    "\{{first},  # One thing\n  {second}}  # Another",
    "\{\n  {first},\n  {second},\n }".replace(
      "{first},",
      "{first},  # One\n{" ".repeat(first.size + 5)}# thing\n  # Another",
    ),
  ]
}

// What the glossary says of a symbol, without where it comes from.
fn described(text: Str, symbol: Str) -> Text { between(text, "\n{symbol}  ", " Formula (").trim() }

test "an entry with a symbol has its table's comment, then its own, and no other entry's" {
  set_time_limit(120s)
  (key, other, name) = each(("'x'", "'y'", "x"), ("5", "10", "5"))
  (value, other_value) = each(("1", "2"), ("1", "1"), ("1 / 3", "-1 / 3"))
  table = each(layouts("{key}: {value}", "{other}: {other_value}"))
  (code, symbol) = each(
    ("# All\nT = {table}\ndef f(): return T[{key}]", "T_{name}"),
    ("def f():\n # All\n t = {table}\n return t.get({key}, 0)", "t_{name}"),
    (
      "# All\nT = \{'a': \{{key}: 7},\n'b':\n{table}\n}\ndef f(): return T['b'][{key}]",
      "T_b_{name}",
    ),
    ("# All\nT = [\n\{{key}: 7},  # Not it\n{table}\n]\ndef f(): return T[1][{key}]", "T_{name}"),
  )
  expect described(sheet_for(code, "\{}"), symbol) == "All. One thing."
}

test "the same goes for a dictionary that is returned, even if it's one of several" {
  table = each(layouts("'x': a + 1", "'y': a + 2"))
  (start, first, second) = each(
    ("", "One thing.", "Another."),
    (" if a > 9: return \{'x': 0, 'y': 0}\n", "Otherwise: One thing.", "Otherwise: Another."),
  )
  text = sheet_for("def f(a):\n{start} return {table}", `{"a": 1}`)
  expect described(text, "x") == first and described(text, "y") == second
}

test "however a table is laid out, its whole description has the keys" {
  (key, other) = each((`"x"`, `"y"`), ("5", "0.5"))
  table = each(layouts("{key}: 1", "{other}: 2"))
  expect sheet_for("# All\nT = {table}\ndef f(a): return a * sum(T.values())", `{"a": 1}`)
    .contains("T (line 2) All. {key}: One thing. {other}: Another.\n")
}

const every_place_for_a_comment = """
  RESERVE = 0.1
  RATES = \{
      "gold": 2,
      "basic": 1,
  }
  BANDS = [
      5,
      9]
  class Member:
      paid: int
      years: int
      def __init__(self, tier):
          self.tier = tier
      @property
      def net(self):
          return self.paid - 1
  def loyalty(years):
      if years > BANDS[1]:
          return 3
      elif years > BANDS[0]:
          return 2
      else:
          return 1
  def f(
      members,
      pool,
      fee=2,
  ):
      total = 0
      # Each in turn
      for m in members:
          if m.net < 0:
              continue
          total += (m.net
                    * loyalty(m.years)
                    * RATES[m.tier])
      assert total > 0
      rate = pool * (1 - RESERVE) / total
      return rate - fee
  """

test "a comment beside any line gives the same sheet, whether or not it runs on" {
  set_time_limit(120s)
  lines = every_place_for_a_comment.lines().map(line => "{line}")
  at = each(0..lines.size)
  start = each("One", "pool: One")
  if lines[at].contains("#") { return }

  // A blank line keeps the lines' numbers the same.
  margin = " ".repeat(lines[at].size)
  sheets = ["# {start} two three\n\n", "# {start}\n{margin}  # two\n{margin}  # three"].map(
    comment => {
      code = lines[..at] + ["{lines[at]}  {comment}"] + lines[at + 1..]
      sheet_for(
        code.join("\n"),
        `{"members": [{"paid": 5, "years": 1, "tier": "gold"}], "pool": 9}`,
      )
    }
  )

  expect sheets[0] == sheets[1]
}

test "a comment runs on if it looks lined up, and only then" {
  (first, second, is_one) = each(
    ("A = 1  # One", "       # two", true),
    ("A = 1\t# One", "\t# two", true),
    ("A = '金'  # One", "          # two", true),
    ("A = 1  # One", "# two", false),
    ("A = 1  # One", "        # two", false),
    ("A = 1  # One", "\n       # two", false),
  )
  text = sheet_for("{first}\n{second}\nB = 2\ndef f(): return A, B", "\{}")
  expect (described(text, "A") == "One two.") == is_one
    and (described(text, "B") == "two.") != is_one
}
