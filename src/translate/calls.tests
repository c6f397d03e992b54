import /src/helpers { drawn, outcome, results, steps, translated }

test "Python's own functions keep their meaning" {
  expect results(
    """
      import math
      from math import ceil as up
      def f(a, b):
          return round(a), round(b, ndigits=1), int(-a), math.floor(-a), up(a), -a // 2, -a % 2, min(a, b)
      """,
    `{"a": 2.5, "b": 0.35}`,
  ) == "2 0.4 −2 −3 3 −2 1.5 0.35"
}

test "a Decimal is rounded to the places that its unit is written with" {
  expect results(
    """
      from decimal import *
      SEN = Decimal("0.01")
      def f(a):
          d = Decimal(str(a))
          return d.quantize(SEN), d.quantize(Decimal("1.00"), ROUND_HALF_UP), d.quantize(Decimal("1E1"))
      """,
    `{"a": 12.345}`,
  ) == "12.34 12.35 10"
  expect results(
    "import decimal\ndef f(a):\n return a.quantize(decimal.Decimal(0.01))",
    `{"a": 1}`,
  ) fails Problem { line: some(3), .. }
}

// These answers are Python's, and no two rows are the same.
const roundings: List<(Text, Text)> = [
  ("ROUND_HALF_EVEN", "1.2 1.2 1.4 1.3 −1.2 −1.2 −1.4 −1.3 1.2"),
  ("ROUND_HALF_UP", "1.2 1.3 1.4 1.3 −1.2 −1.3 −1.4 −1.3 1.2"),
  ("ROUND_HALF_DOWN", "1.2 1.2 1.3 1.3 −1.2 −1.2 −1.3 −1.3 1.2"),
  ("ROUND_UP", "1.3 1.3 1.4 1.3 −1.3 −1.3 −1.4 −1.3 1.2"),
  ("ROUND_DOWN", "1.2 1.2 1.3 1.2 −1.2 −1.2 −1.3 −1.2 1.2"),
  ("ROUND_CEILING", "1.3 1.3 1.4 1.3 −1.2 −1.2 −1.3 −1.2 1.2"),
  ("ROUND_FLOOR", "1.2 1.2 1.3 1.2 −1.3 −1.3 −1.4 −1.3 1.2"),
]

const near_ties = `{"xs": [1.21, 1.25, 1.35, 1.29, -1.21, -1.25, -1.35, -1.29, 1.2]}`

fn quantizing(imports: Str, mode: Str) -> Text {
  "from decimal import Decimal\n{imports}\ndef f(xs):\n return [x.quantize(Decimal('0.1'){mode}) for x in xs]"
}

test "each way of rounding keeps its name and gives Python's answers, however it's written" {
  (mode, answers) = each(roundings)
  for code in [
    quantizing("from decimal import *", ", {mode}"),
    quantizing("import decimal", ", rounding=decimal.{mode}"),
    quantizing("from decimal import {mode} as ROUND_UP", ", ROUND_UP"),
  ] {
    expect results(code, near_ties) == answers
    expect drawn(translated(code, near_ties)).contains("= {mode.lower_ascii()}(xs[i]; 1)")
  }
}

test "a way of rounding is half to even if it's left out, and is refused if it isn't known" {
  expect results(quantizing("", ""), near_ties) == roundings[0].1
  (imports, mode) = each(
    ("from decimal import *", ", ROUND_05UP"),
    ("from rules import ROUND_UP", ", ROUND_UP"),
    ("from decimal import *; ROUND_UP = ROUND_DOWN", ", ROUND_UP"),
    ("from decimal import *", ", context=BasicContext"),
  )
  expect results(quantizing(imports, mode), near_ties) fails Problem { line: some(4), .. }
}

test "a rounding has to say which way it goes, if the file may change the default" {
  main = each(
    "def main(): getcontext().rounding = ROUND_UP",
    "if __name__ == '__main__': setcontext(Context(rounding=ROUND_UP))",
    "def main():\n with localcontext(rounding=ROUND_UP): pass",
  )
  start = "from decimal import *\ndef g(a):\n return"
  end = "\n{main}\ndef f(a): return g(a)"
  expect outcome("{start} a.quantize(Decimal(1)){end}", `{"a": 2.5}`).starts_with("line 3: ")
  expect outcome("{start} round(a, 0){end}", `{"a": 2.5}`).starts_with("line 3: ")
  expect outcome("{start} a.quantize(Decimal(1), ROUND_UP), round(a){end}", `{"a": 2.5}`) == "3 2"
}

test "a division that a Decimal would do differently isn't covered" {
  code = "from decimal import Decimal\ndef f(a):\n return a // 2"
  expect results(code, `{"a": 7}`) == "3"
  expect results(code, `{"a": -7}`) fails Problem { line: some(3), .. }
}

test "a helper is followed at each call, in its caller's case" {
  code = """
    def round(x, by=2):
        if x < 0: raise ValueError()
        return x / by
    def f(a, b):
        return round(a) + (round(by=b, x=b) if b > 0 else 0)
    """
  expect results(code, `{"a": 3, "b": -1}`) == "1.5" and results(code, `{"a": 3, "b": 5}`) == "2.5"
  expect results(code, `{"a": -3, "b": 1}`) fails Problem { line: some(2), .. }
}

test "a call that can't be followed is refused" {
  call = each("f(a, b)", "math.sqrt(a)", "abs(a)", "max(a, b, key=b)", "b(a)", "a.scaleb(2)")
  expect steps("from numpy import abs\ndef f(a, b):\n return {call}") fails Problem {
    line: some(3),
    ..,
  }
}

test "a default that calls its own function is refused" {
  expect steps("def g(p=g()): return p\ndef f(a, b):\n return g()") fails Problem {
    line: some(1),
    ..,
  }
}
