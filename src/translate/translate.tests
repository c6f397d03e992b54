import /src/helpers { drawn, outcome, results, results_of, translated }

fn steps(code: Str) -> Text { drawn(translated(code, `{"a": 1, "b": 2}`)) }

test "a variable that is reused gets a new symbol each time" {
  expect steps("""
    RATE = 0.10
    UNUSED = open("x")
    def f(a, b, fee=5):
        a -= fee
        a, b = b * RATE, a
        return a - b
    """)
    == """
      (1)  a₂ = a₁ − fee
      (2)  RATE = 0.1
      (3)  a₃ = b₁ × RATE
      (4)  b₂ = a₂
      (5)  f = a₃ − b₂
      """
}

test "code that can't be followed is refused, with its line" {
  expect steps("def f(a, b):\n a += 1\n while a: a -= 1") fails Problem {
    line: some(3),
    message: "`while a:` can't be put as a formula",
  }

  expect steps("def f(a, b):\n return a + 'x'") fails Problem { line: some(2), .. }
  expect steps("def f(a, b):\n a = b") fails Problem {
    message: "f can end without returning a value",
    ..,
  }

  expect steps("@cached\ndef f(a, b):\n return a") fails Problem { line: some(2), .. }
  expect steps("getcontext().prec = 2\ndef f(a, b):\n return a") fails Problem { line: some(1), .. }
}

test "a constant has to have one value" {
  expect steps("K = 1\nK = 2\ndef f(a, b):\n return K") fails Problem { line: some(4), .. }
  expect steps(
    "K = 1\n{each("from x import K", "def g(): global K")}\ndef f(a, b):\n return K"
  ) fails Problem { line: some(4), .. }
  expect steps("K = K\ndef f(a, b):\n return K") fails Problem { line: some(1), .. }
  expect steps("K = 1\ndef f(a, b):\n a = K\n K = 2\n return a") fails Problem {
    line: some(3),
    message: "K may have no value here",
  }
}

test "a name that other code in the file may change is refused" {
  others = each(
    "_ = T.update(k=[2])",
    "print(T.pop('k'))",
    "def load(): T['k'][0] = 2",
    "def load(): del T['k']",
    "class Rules: T['k'].append(2)",
    "if __name__ == '__main__': T = \{'k': [2]}",
    "if __name__ == '__main__': abs = round",
    "def load(): global g; g = abs",
  )
  code = "T = \{'k': [1]}\ndef g(x): return x\n{others}\ndef f():\n return abs(g(T['k'][-1]))"
  expect outcome(code, "\{}").starts_with("line 5: ")
}

test "a name is refused if it's replaced by an import, a definition or a change through another" {
  others = each(
    "if __name__ == '__main__':\n from local_settings import T",
    "if __name__ == '__main__':\n def g(x): return x * 2",
    "if __name__ == '__main__':\n math.floor = math.ceil",
    "\nOLD = (T := \{'k': [2]})",
    "def load(table): table['k'] = [2]\nif __name__ == '__main__': load(T)",
    "U = T\ndef load(): U.update(k=[2])",
  )
  code = "import math\nT = \{'k': [1]}\ndef g(x): return x\n{others}\ndef f():\n return math.floor(g(T['k'][-1]))"
  expect outcome(code, "\{}").starts_with("line 7: ")
}

test "a := changes a constant just if the top of the file runs it" {
  (other, answer) = each(
    ("def g(x: (K := 2)): pass", "line 3"),
    ("def g() -> [(K := 2) for _ in 'a']: pass", "line 3"),
    ("class A(metaclass=(K := type)): pass", "line 3"),
    ("def g(): return [(K := 2) for _ in 'a']", "1"),
    ("def g(x: lambda: (K := 2)): pass", "1"),
  )
  expect outcome("K = 1\n{other}\ndef f(): return K", "\{}").cut(':').0 == answer
}

test "a table is refused if it's added to under another name, or changed through enumerate" {
  (name, others) = each(
    ("RATES", "ALL_RATES = RATES\nALL_RATES += EXTRA"),
    ("BANDS", "if __name__ == '__main__':\n for i, band in enumerate(BANDS): band[1] *= 2"),
  )
  tables = "RATES = [0.1, 0.2]\nEXTRA = [0.3]\nBANDS = [[0, 10], [5, 20]]"
  code = "{tables}\n{others}\ndef f(): return sum(RATES) + sum(bonus for _, bonus in BANDS)"
  expect results(code, "\{}") fails Problem {
    line: some(6),
    message: "{name} isn't a constant, since an import or other code in the file may change it",
  }
}

test "an import that could replace any name is refused, even in the __main__ block" {
  code = "K = 1\ndef f(): return K\nif __name__ == '__main__':\n from local_settings import *"
  expect outcome(code, "\{}").starts_with("line 3: ")
}

test "another function's variable with a constant's name doesn't change it" {
  other = each("def g(T): T.append(2)", "def g(): T = [0]; T[0] = 2")
  expect outcome("T = [1]\n{other}\ndef f():\n return T[0]", "\{}") == "1"
}

test "the function under review is refused if its name is given to something else" {
  expect outcome("def f():\n return 1\n{each("f = capped(f)", "from new import f")}", "\{}")
    .starts_with("line 1: ")
}

test "the example has to match the parameters" {
  expect steps("def f(a):\n return a") fails Problem {
    message: "the example gives b, which f doesn't take",
    ..,
  }

  expect steps("def f(a, b, c):\n return c") fails Problem {
    message: "the example has no value for c",
    ..,
  }
}

test "early returns become cases, without repeating what is already ruled out" {
  expect steps("""
    def f(a, b):
        if a <= 0:
            return 0
        elif a < b or not b:
            if b > 9: return 9
        else:
            b = a
        return b
    """)
    == """
      (1)  b₂ = a
      (2)  b₃ = ⎧ b₁   if a < b₁ or b₁ = 0
                ⎩ b₂   otherwise
                ⎧ 0    if a ≤ 0
      (3)  b₄ = ⎪ 9    if (a < b₁ or b₁ = 0) and b₁ > 9
                ⎩ b₃   otherwise
      """
}

test "and, or and true are values, as they are in Python" {
  expect results(
    "def f(a, b):\n return a or b, a and b, (b > a) + True, a < b < 3, b in (1, 2)",
    `{"a": 0, "b": 2}`,
  ) == "2 0 2 yes yes"
}

test "a test that is plainly true or false leaves no list of cases" {
  body = each(
    "return a + True",
    "return a + (1 if 'x' in \{'x': 0} else b)",
    "if True: return a + 1\n return b",
    "if False: return b\n return a + 1",
    "if not True: raise ValueError()\n return a + 1",
  )
  method = translated("def f(a, b):\n {body}", `{"a": 1, "b": 2}`)
  expect drawn(method) == "(1)  f = a + 1" and method.stops.is_empty()
}

test "a variable that only some paths assign can't be read" {
  expect steps("def f(a, b):\n if a: x = 1\n return x") fails Problem {
    line: some(3),
    message: "x may have no value here",
  }

  expect steps("def f(a, b):\n if a: return 1") fails Problem { line: some(1), .. }
}

test "an example is refused just when it would stop the code" {
  guarded = "def f(a):\n assert a >= 0, 'negative'\n if a and 1 / a > 2: return 1 / a\n return 0"
  expect results(guarded, `{"a": 0}`) == "0"
  expect results(guarded, `{"a": -1}`) fails Problem {
    line: some(2),
    message: "with the example's figures, the code stops here: negative",
  }

  expect results("def f(a):\n unused = 1 / a\n return a", `{"a": 0}`) fails Problem {
    line: some(2),
    ..,
  }
}

test "Python's own functions keep their meaning" {
  expect results(
    """
      import math
      from math import ceil as up
      def f(a, b):
          return round(a), round(b, ndigits=1), int(-a), math.floor(-a), up(a), -a // 2, -a % 2, min(a, b)
      """,
    `{"a": 2.5, "b": 0.35}`,
  ) == "2 0.4 −2 −3 3 −2 1.5 0.35"
}

test "a Decimal is rounded to the places that its unit is written with" {
  expect results(
    """
      from decimal import *
      SEN = Decimal("0.01")
      def f(a):
          d = Decimal(str(a))
          return d.quantize(SEN), d.quantize(Decimal("1.00"), ROUND_HALF_UP), d.quantize(Decimal("1E1"))
      """,
    `{"a": 12.345}`,
  ) == "12.34 12.35 10"
  expect results(
    "import decimal\ndef f(a):\n return a.quantize(decimal.Decimal(0.01))",
    `{"a": 1}`,
  ) fails Problem { line: some(3), .. }
}

// These answers are Python's, and no two rows are the same.
const roundings: List<(Text, Text)> = [
  ("ROUND_HALF_EVEN", "1.2 1.2 1.4 1.3 −1.2 −1.2 −1.4 −1.3 1.2"),
  ("ROUND_HALF_UP", "1.2 1.3 1.4 1.3 −1.2 −1.3 −1.4 −1.3 1.2"),
  ("ROUND_HALF_DOWN", "1.2 1.2 1.3 1.3 −1.2 −1.2 −1.3 −1.3 1.2"),
  ("ROUND_UP", "1.3 1.3 1.4 1.3 −1.3 −1.3 −1.4 −1.3 1.2"),
  ("ROUND_DOWN", "1.2 1.2 1.3 1.2 −1.2 −1.2 −1.3 −1.2 1.2"),
  ("ROUND_CEILING", "1.3 1.3 1.4 1.3 −1.2 −1.2 −1.3 −1.2 1.2"),
  ("ROUND_FLOOR", "1.2 1.2 1.3 1.2 −1.3 −1.3 −1.4 −1.3 1.2"),
]

const near_ties = `{"xs": [1.21, 1.25, 1.35, 1.29, -1.21, -1.25, -1.35, -1.29, 1.2]}`

fn quantizing(imports: Str, mode: Str) -> Text {
  "from decimal import Decimal\n{imports}\ndef f(xs):\n return [x.quantize(Decimal('0.1'){mode}) for x in xs]"
}

test "each way of rounding keeps its name and gives Python's answers, however it's written" {
  (mode, answers) = each(roundings)
  for code in [
    quantizing("from decimal import *", ", {mode}"),
    quantizing("import decimal", ", rounding=decimal.{mode}"),
    quantizing("from decimal import {mode} as ROUND_UP", ", ROUND_UP"),
  ] {
    expect results(code, near_ties) == answers
    expect drawn(translated(code, near_ties)).contains("= {mode.lower_ascii()}(xs[i]; 1)")
  }
}

test "a way of rounding is half to even if it's left out, and is refused if it isn't known" {
  expect results(quantizing("", ""), near_ties) == roundings[0].1
  (imports, mode) = each(
    ("from decimal import *", ", ROUND_05UP"),
    ("from rules import ROUND_UP", ", ROUND_UP"),
    ("from decimal import *; ROUND_UP = ROUND_DOWN", ", ROUND_UP"),
    ("from decimal import *", ", context=BasicContext"),
  )
  expect results(quantizing(imports, mode), near_ties) fails Problem { line: some(4), .. }
}

test "a rounding has to say which way it goes, if the file may change the default" {
  main = each(
    "def main(): getcontext().rounding = ROUND_UP",
    "if __name__ == '__main__': setcontext(Context(rounding=ROUND_UP))",
    "def main():\n with localcontext(rounding=ROUND_UP): pass",
  )
  start = "from decimal import *\ndef g(a):\n return"
  end = "\n{main}\ndef f(a): return g(a)"
  expect outcome("{start} a.quantize(Decimal(1)){end}", `{"a": 2.5}`).starts_with("line 3: ")
  expect outcome("{start} round(a, 0){end}", `{"a": 2.5}`).starts_with("line 3: ")
  expect outcome("{start} a.quantize(Decimal(1), ROUND_UP), round(a){end}", `{"a": 2.5}`) == "3 2"
}

test "a division that a Decimal would do differently isn't covered" {
  code = "from decimal import Decimal\ndef f(a):\n return a // 2"
  expect results(code, `{"a": 7}`) == "3"
  expect results(code, `{"a": -7}`) fails Problem { line: some(3), .. }
}

test "a helper is followed at each call, in its caller's case" {
  code = """
    def round(x, by=2):
        if x < 0: raise ValueError()
        return x / by
    def f(a, b):
        return round(a) + (round(by=b, x=b) if b > 0 else 0)
    """
  expect results(code, `{"a": 3, "b": -1}`) == "1.5" and results(code, `{"a": 3, "b": 5}`) == "2.5"
  expect results(code, `{"a": -3, "b": 1}`) fails Problem { line: some(2), .. }
}

test "a call that can't be followed is refused" {
  call = each("f(a, b)", "math.sqrt(a)", "abs(a)", "max(a, b, key=b)", "b(a)", "a.scaleb(2)")
  expect steps("from numpy import abs\ndef f(a, b):\n return {call}") fails Problem {
    line: some(3),
    ..,
  }
}

const members = `{"members": [{"paid": 100, "claims": [30, 5]}, {"paid": 0, "claims": []}, {"paid": 50, "claims": [80]}]}`

test "a list gets one formula for all of its positions" {
  code = """
    def f(members):
        first = members[0].paid
        ratios = [first / m["paid"] for m in members if m.paid]
        return ratios
    """
  expect drawn(translated(code, members)) == """
    (1)  first = paid[1]
                       first
    (2)  ratios[i] = ─────────    for each i from 1 to n
                      paid[i]
    """
  expect results(code, members) == "1 2"
}

test "a list inside a list has a counter of its own" {
  expect results(
    "def f(members):\n return [[a.paid - b.paid for b in members] for a in members]",
    members,
  ) == "0 100 50 −100 0 −50 −50 50 0"
  expect results("def f(members):\n return [[c * 2 for c in m.claims] for m in members]", members)
    == "60 10 160"
}

test "a position is followed from either end, but never outside its list" {
  code = "def f(xs, k):\n ys = [x + 1 for x in xs]\n return ys[-1], ys[k], (7, 8)[k]"
  expect results(code, `{"xs": [1, 2, 3], "k": 1}`) == "4 3 8"
  expect results(code, "\{\"xs\": [1, 2, 3], \"k\": {each("-1", "2", "0.5")}}") fails Problem { .. }
  expect results("def f(xs):\n return [x for x in xs if x][0]", `{"xs": [0, 1]}`) == "1"
  expect results("def f(xs):\n return [x for x in xs if x][1]", `{"xs": [0, 1]}`) fails Problem {
    line: some(2),
    ..,
  }
}

test "a position in an input list isn't covered where Python would count from the end" {
  (code, inputs) = each(
    ("xs[k]", `{"xs": [1, 2], "k": -1}`),
    ("xs[k].paid", `{"xs": [{"paid": 1}], "k": -1}`),
    ("[xs[j - 1] for j in range(k)]", `{"xs": [1, 2], "k": 1}`),
    ("[xs[j] for j in range(-1, k)]", `{"xs": [1, 2], "k": 1}`),
    ("xs[len(xs) - 2]", `{"xs": [1], "k": 0}`),
  )
  expect results("def f(xs, k):\n return {code}", inputs) fails Problem {
    line: some(2),
    message: "with the example's figures, no formula covers this: the code would count from the end of a list",
  }
}

test "a position past the end of an input list is refused, even if its item isn't used" {
  (body, item) = each(("m = xs[k]\n return k", `{"paid": 1}`), ("return k if xs[k] else k", "1"))
  code = "def f(xs, k):\n {body}"
  expect results(code, "\{\"xs\": [{item}], \"k\": 0}") == "0"
  expect results(code, "\{\"xs\": [{item}], \"k\": 1}") fails Problem {
    line: some(2),
    message: "with the example's figures, the code stops here: a position is outside its list",
  }
}

test "a position that can't be before the start needs no remark" {
  code =
    each("xs[0]", "xs[-1]", "xs[len(xs) - 1]", "[xs[k] - xs[k - 1] for k in range(1, len(xs))]")
  expect translated("def f(xs):\n return {code}", `{"xs": [1]}`).stops.is_empty()
}

test "a list may be empty in one case" {
  code = "def f(xs, k):\n if k == 0: return []\n if k < 0: return [k]\n return [x / k for x in xs]"
  expect [0, -1, 2].map(k => results(code, "\{\"xs\": [1, 2], \"k\": {k}}")) == ["", "−1", "0.5 1"]
}

test "a generator can't be kept, as it would be empty the second time" {
  expect results("def f(xs):\n g = (x for x in xs)\n return g", `{"xs": [1]}`) fails Problem {
    line: some(2),
    ..,
  }
}

test "a loop can't change what its generator reads, as each item is only made when it's needed" {
  loop_over = each(
    "for x in (t * y for y in xs): t += x",
    "for k, x in enumerate(y + t for y in xs): t += x",
    "for x in (y for y in (t * z for z in xs)): t += x",
    "for t in (t * y for y in xs): u += t",
  )
  expect outcome("def f(xs):\n t, u = 1, 0\n {loop_over}\n return u", `{"xs": [1, 2]}`)
    .starts_with("line 3: ")
  expect results_of("t = 1\nfor x in [t * y for y in xs]: t += x\nreturn t", numbers) == "7"
  expect results_of("t = 2\nfor x in (x * 2 for x in range(t)): t += x\nreturn t", numbers) == "4"
}

test "the code isn't said to stop at an item that it may never get to" {
  (use, is_certain) = each(
    ("any(g(x) for x in xs)", false),
    ("1 in (g(x) for x in xs)", false),
    ("list(zip([1], (g(x) for x in xs)))", false),
    ("any([g(x) for x in xs])", true),
    ("sum(g(x) for x in xs)", true),
  )
  method = translated("def g(x):\n assert x > 0\n return x\ndef f(xs): return {use}", `{"xs": [1]}`)
  expect method.stops.map(stop => stop.is_raised) == [is_certain]
}

test "a sum has its limits, its filter, and brackets around a difference" {
  code = "def f(members):\n return sum(m.paid - 10 for m in members if m.paid > 0)"
  expect drawn(translated(code, members)) == """
                   n
    (1)  total =   ∑   (paid[i] − 10)    counting only where paid[i] > 0
                 i = 1
    """
  expect results(code, members) == "130"
}

// What a function of these two lists returns.
fn of_lists(code: Str) -> Text {
  results(
    "import math; from fractions import Fraction\ndef f(xs, ys):\n return {code}",
    `{"xs": [3, 1, 2], "ys": [10, 20]}`,
  )
}

test "lists are made and gathered as Python does it" {
  expect of_lists("sum(xs, 1), math.prod(xs), min(xs), max(ys), len([x for x in xs if x > 1])")
    == "7 6 1 20 2"
  expect of_lists("any(x > 2 for x in xs), all(x > 1 for x in xs), 2 in xs, not ys")
    == "yes no yes no"
  expect of_lists("[x * y for x, y in zip(xs, ys)]") == "30 20"
  expect of_lists("[k * x for k, x in enumerate(xs)], list(range(2, 4))") == "0 1 4 2 3"
  expect of_lists("[xs[k] - xs[k - 1] for k in range(1, len(xs))]") == "−2 1"
  expect of_lists("len(range(xs[0], 1)), [7] * len(ys)") == "0 7 7"
  expect of_lists("sum(x * y for x in xs if x > 1 for y in ys), sum(x > 1 for x in xs)") == "150 2"
}

test "a counter starts and ends where Python's does" {
  expect of_lists("[k for k, _ in enumerate(xs, 5)], [k for k, _ in enumerate(ys, start=xs[0])]")
    == "5 6 7 3 4"
  expect of_lists("list(range(xs[1], xs[0])), list(range(-1, 2)), list(range(2, len(xs) + 1))")
    == "1 2 −1 0 1 2 3"
  expect of_lists("list(range(1, -2)), list(range(-3, -1)), list(range(1, len(xs) - 1))")
    == "−3 −2 1"
  expect of_lists("[xs[k + 1] for k in range(2)], ys[xs[1] - 1]") == "1 2 10"
  expect of_lists("[k + 2 - 5 for k in range(2)]") == "−3 −2"
}

test "Python's less common functions keep their meaning" {
  expect of_lists(
    "math.fabs(-2.5), math.trunc(-2.5), pow(xs[0], 2), math.pow(2, xs[0]), math.fsum(xs)"
  ) == "2.5 −2 9 8 6"
  expect of_lists("Fraction(xs[0], 4), float(xs[0]), +xs[0], sum(xs, start=4), tuple(ys)")
    == "0.75 3 3 10 10 20"
  expect of_lists("[x * y for x, y in zip(xs, [2] * 3, strict=True)]") == "6 2 4"
}

test "lists of different lengths stop a strict zip" {
  expect of_lists("list(zip({each("xs, ys", "ys, xs")}, strict=True))") fails Problem {
    message: "with the example's figures, the code stops here: the lists have different lengths",
    ..,
  }
}

test "what Python would stop at is refused" {
  expect of_lists(
    each("max(x for x in xs if x > 9)", "list(zip(xs, ys, strict=True))", "xs[3]")
  ) fails Problem { .. }
}

test "a total that is the same at every position is worked out once" {
  method = translated("def f(xs):\n return [x / sum(xs) for x in xs]", `{"xs": [1]}`)
  expect method.steps.any((_, step) => step.name == "total_xs" and step.indexes.is_empty())
}

const numbers = `{"xs": [3, 1, 2]}`

test "a variable that a loop only adds to becomes a sum" {
  body = """
    total, count, product = 10, 0, 1
    for x in xs:
        product *= x
        if x == 1: continue
        count += 1
        for y in xs:
            total = total + x - y
    return total, count, product
    """
  expect results_of(body, numbers) == "13 2 6"
}

test "a variable that a loop also reads is carried from one position to the next" {
  code = "def f(xs):\n b = 9\n for x in xs:\n  b = b * 2 - x\n return b"
  expect drawn(translated(code, `{"xs": [1]}`)).contains("""
    (3)  b₃[0] = b₁
         b₃[i] = b₂[i]    for each i from 1 to n
    """)
  expect results_of("a, b = 0, 1\nfor x in xs:\n a, b = b, a + b * x\nreturn a, b", numbers)
    == "4 11"
  expect results_of("t = 0\nys = []\nfor x in xs:\n t += x\n ys.append(t)\nreturn ys", numbers)
    == "3 4 6"
  expect results_of("t = 1\nfor x in [x for x in xs if x > 1]:\n t += t * x\nreturn t", numbers)
    == "12"
  expect results_of("t = 5\nfor k in range(-xs[0]):\n t += t\nreturn t", numbers) == "5"
}

test "a list that a loop fills keeps only the items that were added" {
  body = """
    ys, zs = [], []
    if not xs: return ys, zs
    for x in xs:
        if x > 2: ys.append(0)
        elif x > 1: ys.append(x)
        zs.append(-x)
    return ys, zs
    """
  expect results_of(body, numbers) == "0 2 −3 −1 −2"
}

test "a loop over a table that is written out can be left early" {
  body = """
    due = 0
    for limit, rate in [(0, 1), (1, 2), (2, 3), (9, 4)]:
        if limit == 0: continue
        if xs[2] <= limit: break
        if xs[0] < limit: return -1
        due += rate
    return due * rate
    """
  expect results_of(body, numbers) == "6"
}

test "a loop that can't be put as a formula is refused" {
  body = each(
    "for x in xs:\n if x: return x\nreturn 0",
    "t = 0\nfor x in xs:\n if x: break\n t += 1\nreturn t",
    "for x in xs:\n y = x\nreturn y",
    "ys = []\nzs = ys\nfor x in xs:\n ys.append(x)\nreturn zs",
    "ys = zs = []\nfor x in xs:\n ys.append(x)\nreturn zs",
    "ys = []\nt = 0\nfor x in xs:\n ys.append(x)\n t += len(ys)\nreturn t",
    "ys = []\nfor x in xs:\n ys.append(x)\n ys.append(x)\nreturn ys",
    "ys = []\nys.append(1)\nfor x in xs:\n ys.append(x)\nreturn ys",
    "ys = []\nfor x in xs:\n for y in xs: ys.append(y)\nreturn ys",
    "for x in xs:\n xs.append(x)\nreturn 0",
    "for x in xs:\n xs[0] = x\nreturn 0",
  )
  expect results_of(body, numbers) fails Problem { .. }
}

const rates = "RATES = \{'gold': 0.5, 'basic': 0.25}\n"
const club = `{"paid": {"Ali": 10, "Mei": 30}, "members": [{"name": "Mei", "tier": "gold", "bonus": 1}, {"name": "Raj", "tier": "basic"}]}`

test "a dictionary among the inputs can be looped over and looked up" {
  expect results_of("return \{name: paid[name] / sum(paid.values()) for name in paid}", club)
    == `"Ali" 0.25 "Mei" 0.75`
  expect results_of("return [paid.get(m.name, 0) + m.get('bonus', 0) for m in members]", club)
    == "31 0"
  expect results_of(
    "return len(paid), 'Ali' in paid, [x for name, x in paid.items() if name != 'Ali']",
    club,
  ) == "2 yes 30"
  expect results_of("return [paid[m.name] for m in members]", club) fails Problem {
    line: some(2),
    ..,
  }
}

test "a list that is searched again and again gives the answers of a plain search" (
  xs: List<u8>,
  ys: List<u8>,
) {
  (items, wanted) = (xs.map(x => Int(x) % 5) + [1], ys.map(y => Int(y) % 6) + [1])
  code = "def f(xs, ys):\n kept = [x for x in xs if x != 2]\n return [y in kept for y in ys]"
  expect results(code, "\{\"xs\": {items}, \"ys\": {wanted}}")
    == wanted.map(y => if y != 2 and items.has(y) { "yes" } else { "no" }).join(" ")
}

test "an entry that has a fallback needn't be in the example" {
  expect results_of("return paid.get('Raj', 7), [m.get('branch', 'KL') for m in members]", club)
    == `7 "KL" "KL"`
}

test "a table that is written out becomes a list of cases" {
  expect drawn(translated("R = \{'a': 1, 'b': 2}\ndef f(k):\n return R[k]", `{"k": "a"}`))
    .ends_with("from_R = ⎧ R₁   if k = \"a\"\n              ⎩ R₂   if k = \"b\"")
  expect results_of("return [RATES[m.tier] for m in members], RATES['gold']", club, above: rates)
    == "0.5 0.25 0.5"
  expect results_of(
    "return [RATES.get(m.name, 7) for m in members], RATES.get('x', 1)",
    club,
    above: rates,
  ) == "7 7 1"
  expect results_of("return [RATES[m.name] for m in members]", club, above: rates) fails Problem {
    line: some(3),
    ..,
  }
}

test "a lookup that fails is refused, even if an assert in the next pass depends on it" {
  (lookup, key) = each(
    ("\{0: 1, 1: 2}[k]", 2),
    ("(1, 2)[k]", 2),
    ("ys[k]", -5),
    ("ks[k] + 1", -1),
    ("ys[k]", 1_000_000_000_000),
  )
  code = """
    def f(ks):
        ys, t, u = [], 0, 0
        for _ in range(2):
            t = 2 * t + 1
            ys.append(t)
        for k in ks:
            assert u >= 0
            u = 2 * u + {lookup}
        return u
    """
  expect results(code, "\{\"ks\": [{key}, 0]}") fails Problem {
    message: "with the example's figures, this looks up a key or a position that isn't there",
    ..,
  }

  expect results(code, `{"ks": [0, 0]}`) == "3"
}

test "a dictionary can be filled by a loop, and returned in a record" {
  body = """
    shares = \{}
    if not members: return \{"sum": 0, "shares": shares}
    for m in members:
        if m.tier != 'none': shares[m.name] = RATES[m.tier]
    return \{"sum": sum(shares.values()) + shares['Raj'], "shares": shares}
    """
  expect results_of(body, club, above: rates) == `1 "Mei" 0.5 "Raj" 0.25`
}

test "an entry that a filter left out of a dictionary is never found" {
  expect results_of("d = \{1: x for x in paid.values() if x > 10}\nreturn d[1]", club) == "30"
  expect results_of(
    "d = \{name: x for name, x in paid.items() if x > 10}\nreturn [d[name] for name in paid]",
    club,
  ) fails Problem {
    message: "with the example's figures, this looks up a key that isn't there",
    ..,
  }
}

test "an entry that would replace another is never counted twice" {
  expect results_of(
    "return sum(\{1: m.name == 'Mei' for m in members}.values())",
    club,
  ) fails Problem {
    message: "with the example's figures, no formula covers this: one entry would replace another",
    ..,
  }

  expect results_of("return \{'a': 1, 'a': 2}", club) == "2"
  expect results_of(
    "d = \{}\nfor m in members:\n d[m.tier] = d.get(m.tier, 0) + 1\nreturn d",
    club,
  ) fails Problem { .. }
}

test "the parts of a row are called what the loop calls them" {
  code = "def f(rows):\n return [paid * 2 for _, paid in rows]"
  expect drawn(translated(code, `{"rows": [["Ali", 5]]}`)).starts_with("(1)  f[i] = paid[i] × 2")
  expect results(code, `{"rows": [["Ali", 5], ["Mei", 6, 7]]}`) fails Problem { .. }
}

test "a default that calls its own function is refused" {
  expect steps("def g(p=g()): return p\ndef f(a, b):\n return g()") fails Problem {
    line: some(1),
    ..,
  }
}

// A class with these lines after its two fields, and then a function of a list of its records.
fn with_class(lines: Str, body: Str) -> Text {
  "class Member:\n paid: int\n claims: int\n{lines}\ndef net(members):\n return {body}"
}

const net_property = " @property\n def net(self): return max(self.paid - self.claims, 0)"
const with_stale_net = `{"members": [{"paid": 100, "claims": 30, "net": 5}]}`

test "a property is worked out, whatever the example gives for it" {
  code = with_class(net_property, "sum(m.net for m in members)")
  expect results(code, each(with_stale_net, `{"members": [{"paid": 100, "claims": 30}]}`)) == "70"
  expect drawn(translated(code, with_stale_net))
    .starts_with("(1)  net[i] = max(paid[i] − claims[i]; 0)")
}

test "a property may use another, and a dictionary's key isn't one" {
  half = "{net_property}\n @functools.cached_property\n def half(me): return me.net / 2"
  expect results(with_class(half, "members[0].half, members[0]['net']"), with_stale_net) == "35 5"
}

test "a property is refused if it's unclear which one is meant, or if it can't be followed" {
  (lines, line) = each(
    ("{net_property}\nclass Policy:\n net: int", 9),
    ("{net_property}\nclass Senior(Member):\n{net_property}", 10),
    (" @property\n def net(self): return self.net", 5),
    (" @property\n def net(self): return sorted(self.paid)", 5),
  )
  expect outcome(with_class(lines, "members[0].net"), with_stale_net).starts_with("line {line}: ")
}

test "a field that a class works out in any other way is never taken for an input" {
  lines = each(
    " def __post_init__(self): self.net = self.paid - self.claims",
    " def __post_init__(self): object.__setattr__(self, 'net', self.paid - self.claims)",
    " def __init__(self, net): self.paid, self.net = net, max(net, 0)",
    " def __init__(self, net): net *= 2; self.net = net",
    " def __init__(self, paid): self.net: int = Decimal(self.paid)",
    " def __init__(self, net): self.net = self.due = net",
    " def pay(self, amount): self.net += amount",
    " net = property(lambda self: self.paid)",
    " net: ClassVar[int] = 70",
    " net: int = field(init=False, default=70)",
    " if True: net = 70",
    " def net(self): return 70",
  )
  expect results(with_class(lines, "members[0].net"), with_stale_net) fails Problem {
    line: some(6),
    message: "net is neither an input nor a single @property (see line 4)",
  }
}

test "a field isn't taken for an input if a rule that changes it is kept out of sight" {
  lines = each(
    " def __init__(self, net, cap):\n  self.net = net\n  if net > cap: self.net = cap",
    " def __post_init__(self):\n  if self.claims: self.net = []\n",
    " def __post_init__(self):\n  self.net.append(10)\n",
    " net: int\ndef main():\n Member.net = property(lambda self: 70)",
  )
  expect outcome(with_class(lines, "members[0].net"), with_stale_net).starts_with("line 8: ")
}

test "a field is refused if it's capped on its way to a base class, or by a helper" {
  classes = each(
    """
      class Person:
          "Anyone who pays in."
          def __init__(self, paid): self.paid = paid
      class Member(Person):
          def __init__(self, paid): super().__init__(min(paid, 1000))
      """,
    """
      @dataclass
      class Member:
          paid: int
          def __post_init__(self): cap(self)
      def cap(m): m.paid = min(m.paid, 1000)
      """,
  )
  code = "{classes}\ndef share(members): return sum(m.paid for m in members)"
  expect results(code, `{"members": [{"paid": 5000}]}`) fails Problem {
    message: "paid is neither an input nor a single @property (see line 3, 5)",
    ..,
  }
}

test "a namedtuple's field doesn't get another class's property" {
  lines = "{net_property}\nClaim = namedtuple('Claim', 'amount net')"
  expect results(with_class(lines, "members[0].net"), with_stale_net) fails Problem {
    line: some(8),
    message: "net is neither an input nor a single @property (see line 5, 6)",
  }
}

test "a field that a class only keeps is an input" {
  lines = each(
    " net: int = 0",
    " def __init__(self, paid, net): self.paid, self.net = paid, net",
    " def __init__(self, amount): self.net = Decimal(str(amount))",
    " def __post_init__(self): object.__setattr__(self, 'net', Decimal(self.net))",
    " def __repr__(self): return str(self.net)",
  )
  expect results(with_class(lines, "members[0].net"), with_stale_net) == "5"
}

test "a class that changes what Python's own operations do is refused" {
  (lines, body, line) = each(
    (" def __getattr__(self, name): return 70", "members[0].net", 4),
    (" def __getitem__(self, name): return 70", "members[0]['net']", 4),
    (" def __bool__(self): return False", "[m.net for m in members if m]", 4),
    (" __bool__ = lambda self: False", "[m.net for m in members if m]", 4),
    (" def __init__(self, name): setattr(self, name, 70)", "members[0].net", 4),
    (" def get(self, name, other): return 70", "members[0].get('net', 0)", 6),
  )
  expect outcome(with_class(lines, body), with_stale_net).starts_with("line {line}: ")
}

test "a method that may set any field is refused as a __setattr__ is" {
  lines = " def __init__(self, name):\n  setattr(self, name, 70)"
  expect results(with_class(lines, "members[0].net"), with_stale_net) fails Problem {
    line: some(5),
    message: "a class with its own __setattr__ can't be put as a formula",
  }
}
