import ./helpers { between, sheet_for }
import ./problem { Problem }

fn with_default(preset: Str, formula: Str) -> Text {
  """
    from decimal import Decimal
    from fractions import Fraction
    FEE = 0.1  # The usual fee
    SAME = FEE
    TIER = "gold"
    RATES = \{"gold": 0.2, "silver": 0.1}
    def usual(rate=0.05): return rate * 2
    def f(a, x={preset}, b=2):
        return {formula}
    """
}

test "a sheet is the same whether a single figure comes from the example or from its default" {
  (preset, given, shown) = each(
    ("0.1", "0.1", "0.1"),
    ("-1250.00001", "-1250.00001", "−1,250.00001"),
    ("FEE", "0.1", "0.1"),
    ("SAME", "0.1", "0.1"),
    ("Decimal('0.10')", "0.10", "0.1"),
    ("Fraction(1, 1024)", "0.0009765625", "0.0009765625"),
    ("RATES['gold'] + usual()", "0.3", "0.3"),
    ("True", "true", "yes"),
    ("FEE > 1", "false", "no"),
    ("TIER", `"gold"`, `"gold"`),
    ("'a  b.'", `"a  b."`, `"a  b."`),
  )
  code = with_default(preset, each("x", "a if x else b", "x, FEE * usual()"))
  text = sheet_for(code, `{"a": 1}`)
  expect text == sheet_for(code, "\{\"a\": 1, \"x\": {given}}")
  expect text.contains("Input: x. If it isn't given, the code uses {shown}.\n")
  expect not text.contains("A caller may")
}

test "a default that no decimal gives is exact, and is marked as rounded" {
  text = sheet_for(with_default("1 / 3", "x * 3"), `{"a": 1}`)
  expect text.contains("the code uses ≈0.3333.\n") and text.contains("f = ≈0.3333 × 3 = 1\n")
}

test "the method says that a caller may replace a list or a table that the example leaves out" {
  (preset, formula, given) = each(
    ("[1, 2]", "sum(x)", "[3]"),
    ("()", "a + len(x)", "[3]"),
    ("RATES", "x['gold']", `{"gold": 1}`),
    ("[k * 2 for k in range(3)]", "max(x)", "[3]"),
  )
  code = with_default(preset, formula)
  method = between(sheet_for(code, `{"a": 1}`), "The method\n", "The result is")
  expect method.contains("A caller may replace x (line 8).")
  expect not sheet_for(code, "\{\"a\": 1, \"x\": {given}}").contains("A caller may")
}

test "a helper's default is a part of the method" {
  text = sheet_for("def g(a, x=5, ys=[1]): return a * x * ys[0]\ndef f(a): return g(a)", `{"a": 1}`)
  expect text.contains("(1)  x = 5\n")
    and not text.contains("given")
    and not text.contains("caller")
}

test "a default that can't be followed only matters if the example leaves it out" {
  code = with_default(each("None", "float('inf')", "1 / 0", "UNKNOWN"), "a * x")
  expect sheet_for(code, `{"a": 1, "x": 2}`).contains("Input: x.\n")
  expect sheet_for(code, `{"a": 1}`) fails Problem { line: some(8), .. }
}

test "each optional filter is stated once" {
  code = """
    def f(members, no_claims, active, years):
        eligible = members
        if no_claims: eligible = [m for m in eligible if m["claims"] == 0]
        if active: eligible = [m for m in eligible if m["is_active"]]
        if years > 0: eligible = [m for m in eligible if m["joined"] >= years]
        return len(eligible)
    """
  member = `{"claims": 0, "is_active": true, "joined": 3}`
  inputs = "\{\"members\": [{member}], \"no_claims\": true, \"active\": false, \"years\": 2}"
  expect between(sheet_for(code, inputs), "counting only where ", "\n")
    == "(not no_claims or claims[i] = 0) and (not active or is_active[i]) and (years ≤ 0 or joined[i] ≥ years)"
}

test "an optional filter on a list of figures adds no line of its own" {
  code = """
    def f(xs, a, b):
        if a: xs = [x for x in xs if x > 0]  # Only gains
        if b: xs = [x for x in xs if x < 9]
        return sum(xs)
    """
  method = between(sheet_for(code, `{"xs": [1], "a": true, "b": true}`), "(1)", "The result is")
  expect method.lines()[0]
    == "  total_xs =   ∑   xs[i]    counting only where (not a or xs[i] > 0) and (not b or xs[i] < 9)"
}

test "a comment that belongs to no value ends the glossary" {
  code = """
    def share(surplus, members):
        if surplus < 0:
            # A deficit is met by an interest-free loan
            raise ValueError("deficit")
        # Members who claimed get nothing (by-law 12)
        eligible = [m for m in members if m["claims"] == 0]
        return surplus / len(eligible)  # noqa: E501
    """
  expect sheet_for(code, `{"surplus": 900, "members": [{"claims": 0}, {"claims": 5}]}`).contains("""
    Input: surplus.

    Other comments in the code:

         Line 3: A deficit is met by an interest-free loan.
         Line 5: Members who claimed get nothing (by-law 12).

    Worked example
    """)
}
