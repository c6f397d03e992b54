import /src/helpers { drawn, translated }

fn steps(code: Str) -> Text { drawn(translated(code, `{"a": 1, "b": 2}`)) }

test "a variable that is reused gets a new symbol each time" {
  expect steps("""
    RATE = 0.10
    UNUSED = open("x")
    def f(a, b, fee=5):
        a -= fee
        a, b = b * RATE, a
        return a - b
    """)
    == """
      (1)  fee = 5
      (2)  a₂ = a₁ − fee
      (3)  RATE = 0.1
      (4)  a₃ = b₁ × RATE
      (5)  b₂ = a₂
      (6)  f = a₃ − b₂
      """
}

test "code that can't be followed is refused, with its line" {
  expect steps("def f(a, b):\n a += 1\n while a: a -= 1") fails Problem {
    line: some(3),
    message: "`while a:` can't be put as a formula",
  }

  expect steps("def f(a, b):\n return a + 'x'") fails Problem { line: some(2), .. }
  expect steps("def f(a, b):\n a = b") fails Problem {
    message: "f can end without returning a value",
    ..,
  }

  expect steps("@cached\ndef f(a, b):\n return a") fails Problem { line: some(2), .. }
  expect steps("getcontext().prec = 2\ndef f(a, b):\n return a") fails Problem { line: some(1), .. }
}

test "a constant has to have one value" {
  expect steps("K = 1\nK = 2\ndef f(a, b):\n return K") fails Problem { line: some(4), .. }
  expect steps("K = K\ndef f(a, b):\n return K") fails Problem { line: some(1), .. }
  expect steps("K = 1\ndef f(a, b):\n a = K\n K = 2\n return a") fails Problem {
    line: some(3),
    message: "K may have no value here",
  }
}

test "the example has to match the parameters" {
  expect steps("def f(a):\n return a") fails Problem {
    message: "the example gives b, which f doesn't take",
    ..,
  }

  expect steps("def f(a, b, c):\n return c") fails Problem {
    message: "the example has no value for c",
    ..,
  }
}
