import /src/helpers { results }

test "and, or and true are values, as they are in Python" {
  expect results(
    "def f(a, b):\n return a or b, a and b, (b > a) + True, a < b < 3, b in (1, 2)",
    `{"a": 0, "b": 2}`,
  ) == "2 0 2 yes yes"
}
