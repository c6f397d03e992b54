import /src/helpers { drawn, results, steps, translated }

test "early returns become cases, without repeating what is already ruled out" {
  expect steps("""
    def f(a, b):
        if a <= 0:
            return 0
        elif a < b or not b:
            if b > 9: return 9
        else:
            b = a
        return b
    """)
    == """
      (1)  b₂ = a
      (2)  b₃ = ⎧ b₁   if a < b₁ or b₁ = 0
                ⎩ b₂   otherwise
                ⎧ 0    if a ≤ 0
      (3)  b₄ = ⎪ 9    if (a < b₁ or b₁ = 0) and b₁ > 9
                ⎩ b₃   otherwise
      """
}

test "a test that is plainly true or false leaves no list of cases" {
  body = each(
    "return a + True",
    "return a + (1 if 'x' in \{'x': 0} else b)",
    "if True: return a + 1\n return b",
    "if False: return b\n return a + 1",
    "if not True: raise ValueError()\n return a + 1",
  )
  method = translated("def f(a, b):\n {body}", `{"a": 1, "b": 2}`)
  expect drawn(method) == "(1)  f = a + 1" and method.stops.is_empty()
}

test "a variable that only some paths assign can't be read" {
  expect steps("def f(a, b):\n if a: x = 1\n return x") fails Problem {
    line: some(3),
    message: "x may have no value here",
  }

  expect steps("def f(a, b):\n if a: return 1") fails Problem { line: some(1), .. }
}

test "an example is refused just when it would stop the code" {
  guarded = "def f(a):\n assert a >= 0, 'negative'\n if a and 1 / a > 2: return 1 / a\n return 0"
  expect results(guarded, `{"a": 0}`) == "0"
  expect results(guarded, `{"a": -1}`) fails Problem {
    line: some(2),
    message: "with the example's figures, the code stops here: negative",
  }

  expect results("def f(a):\n unused = 1 / a\n return a", `{"a": 0}`) fails Problem {
    line: some(2),
    ..,
  }
}

test "a list may be empty in one case" {
  code = "def f(xs, k):\n if k == 0: return []\n if k < 0: return [k]\n return [x / k for x in xs]"
  expect [0, -1, 2].map(k => results(code, "\{\"xs\": [1, 2], \"k\": {k}}")) == ["", "−1", "0.5 1"]
}
