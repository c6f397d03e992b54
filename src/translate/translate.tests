import /src/helpers { outcome, results, steps }

test "a variable that is reused gets a new symbol each time" {
  expect steps("""
    RATE = 0.10
    UNUSED = open("x")
    def f(a, b, fee=5):
        a -= fee
        a, b = b * RATE, a
        return a - b
    """)
    == """
      (1)  a₂ = a₁ − fee
      (2)  RATE = 0.1
      (3)  a₃ = b₁ × RATE
      (4)  b₂ = a₂
      (5)  f = a₃ − b₂
      """
}

test "code that can't be followed is refused, with its line" {
  expect steps("def f(a, b):\n a += 1\n while a: a -= 1") fails Problem {
    line: some(3),
    message: "`while a:` can't be put as a formula",
  }

  expect steps("def f(a, b):\n return a + 'x'") fails Problem { line: some(2), .. }
  expect steps("def f(a, b):\n a = b") fails Problem {
    message: "f can end without returning a value",
    ..,
  }

  expect steps("@cached\ndef f(a, b):\n return a") fails Problem { line: some(2), .. }
  expect steps("getcontext().prec = 2\ndef f(a, b):\n return a") fails Problem { line: some(1), .. }
}

test "a constant has to have one value" {
  expect steps("K = 1\nK = 2\ndef f(a, b):\n return K") fails Problem { line: some(4), .. }
  expect steps(
    "K = 1\n{each("from x import K", "def g(): global K")}\ndef f(a, b):\n return K"
  ) fails Problem { line: some(4), .. }
  expect steps("K = K\ndef f(a, b):\n return K") fails Problem { line: some(1), .. }
  expect steps("K = 1\ndef f(a, b):\n a = K\n K = 2\n return a") fails Problem {
    line: some(3),
    message: "K may have no value here",
  }
}

test "a name that other code in the file may change is refused" {
  others = each(
    "_ = T.update(k=[2])",
    "print(T.pop('k'))",
    "def load(): T['k'][0] = 2",
    "def load(): del T['k']",
    "class Rules: T['k'].append(2)",
    "if __name__ == '__main__': T = \{'k': [2]}",
    "if __name__ == '__main__': abs = round",
    "def load(): global g; g = abs",
  )
  code = "T = \{'k': [1]}\ndef g(x): return x\n{others}\ndef f():\n return abs(g(T['k'][-1]))"
  expect outcome(code, "\{}").starts_with("line 5: ")
}

test "a name is refused if it's replaced by an import, a definition or a change through another" {
  others = each(
    "if __name__ == '__main__':\n from local_settings import T",
    "if __name__ == '__main__':\n def g(x): return x * 2",
    "if __name__ == '__main__':\n math.floor = math.ceil",
    "\nOLD = (T := \{'k': [2]})",
    "def load(table): table['k'] = [2]\nif __name__ == '__main__': load(T)",
    "U = T\ndef load(): U.update(k=[2])",
  )
  code = "import math\nT = \{'k': [1]}\ndef g(x): return x\n{others}\ndef f():\n return math.floor(g(T['k'][-1]))"
  expect outcome(code, "\{}").starts_with("line 7: ")
}

test "a := changes a constant just if the top of the file runs it" {
  (other, answer) = each(
    ("def g(x: (K := 2)): pass", "line 3"),
    ("def g() -> [(K := 2) for _ in 'a']: pass", "line 3"),
    ("class A(metaclass=(K := type)): pass", "line 3"),
    ("def g(): return [(K := 2) for _ in 'a']", "1"),
    ("def g(x: lambda: (K := 2)): pass", "1"),
  )
  expect outcome("K = 1\n{other}\ndef f(): return K", "\{}").cut(':').0 == answer
}

test "a table is refused if it's added to under another name, or changed through enumerate" {
  (name, others) = each(
    ("RATES", "ALL_RATES = RATES\nALL_RATES += EXTRA"),
    ("BANDS", "if __name__ == '__main__':\n for i, band in enumerate(BANDS): band[1] *= 2"),
  )
  tables = "RATES = [0.1, 0.2]\nEXTRA = [0.3]\nBANDS = [[0, 10], [5, 20]]"
  code = "{tables}\n{others}\ndef f(): return sum(RATES) + sum(bonus for _, bonus in BANDS)"
  expect results(code, "\{}") fails Problem {
    line: some(6),
    message: "{name} isn't a constant, since an import or other code in the file may change it",
  }
}

test "an import that could replace any name is refused, even in the __main__ block" {
  code = "K = 1\ndef f(): return K\nif __name__ == '__main__':\n from local_settings import *"
  expect outcome(code, "\{}").starts_with("line 3: ")
}

test "another function's variable with a constant's name doesn't change it" {
  other = each("def g(T): T.append(2)", "def g(): T = [0]; T[0] = 2")
  expect outcome("T = [1]\n{other}\ndef f():\n return T[0]", "\{}") == "1"
}

test "the function under review is refused if its name is given to something else" {
  expect outcome("def f():\n return 1\n{each("f = capped(f)", "from new import f")}", "\{}")
    .starts_with("line 1: ")
}

test "the example has to match the parameters" {
  expect steps("def f(a):\n return a") fails Problem {
    message: "the example gives b, which f doesn't take",
    ..,
  }

  expect steps("def f(a, b, c):\n return c") fails Problem {
    message: "the example has no value for c",
    ..,
  }
}
