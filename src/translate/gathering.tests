import /src/helpers { drawn, results, translated }

const members = `{"members": [{"paid": 100, "claims": [30, 5]}, {"paid": 0, "claims": []}, {"paid": 50, "claims": [80]}]}`

test "a sum has its limits, its filter, and brackets around a difference" {
  code = "def f(members):\n return sum(m.paid - 10 for m in members if m.paid > 0)"
  expect drawn(translated(code, members)) == """
                   n
    (1)  total =   ∑   (paid[i] − 10)    counting only where paid[i] > 0
                 i = 1
    """
  expect results(code, members) == "130"
}

// What a function of these two lists returns.
fn of_lists(code: Str) -> Text {
  results(
    "import math; from fractions import Fraction\ndef f(xs, ys):\n return {code}",
    `{"xs": [3, 1, 2], "ys": [10, 20]}`,
  )
}

test "lists are made and gathered as Python does it" {
  expect of_lists("sum(xs, 1), math.prod(xs), min(xs), max(ys), len([x for x in xs if x > 1])")
    == "7 6 1 20 2"
  expect of_lists("any(x > 2 for x in xs), all(x > 1 for x in xs), 2 in xs, not ys")
    == "yes no yes no"
  expect of_lists("[x * y for x, y in zip(xs, ys)]") == "30 20"
  expect of_lists("[k * x for k, x in enumerate(xs)], list(range(2, 4))") == "0 1 4 2 3"
  expect of_lists("[xs[k] - xs[k - 1] for k in range(1, len(xs))]") == "−2 1"
  expect of_lists("len(range(xs[0], 1)), [7] * len(ys)") == "0 7 7"
  expect of_lists("sum(x * y for x in xs if x > 1 for y in ys), sum(x > 1 for x in xs)") == "150 2"
}

test "a counter starts and ends where Python's does" {
  expect of_lists("[k for k, _ in enumerate(xs, 5)], [k for k, _ in enumerate(ys, start=xs[0])]")
    == "5 6 7 3 4"
  expect of_lists("list(range(xs[1], xs[0])), list(range(-1, 2)), list(range(2, len(xs) + 1))")
    == "1 2 −1 0 1 2 3"
  expect of_lists("list(range(1, -2)), list(range(-3, -1)), list(range(1, len(xs) - 1))")
    == "−3 −2 1"
  expect of_lists("[xs[k + 1] for k in range(2)], ys[xs[1] - 1]") == "1 2 10"
  expect of_lists("[k + 2 - 5 for k in range(2)]") == "−3 −2"
}

test "Python's less common functions keep their meaning" {
  expect of_lists(
    "math.fabs(-2.5), math.trunc(-2.5), pow(xs[0], 2), math.pow(2, xs[0]), math.fsum(xs)"
  ) == "2.5 −2 9 8 6"
  expect of_lists("Fraction(xs[0], 4), float(xs[0]), +xs[0], sum(xs, start=4), tuple(ys)")
    == "0.75 3 3 10 10 20"
  expect of_lists("[x * y for x, y in zip(xs, [2] * 3, strict=True)]") == "6 2 4"
}

test "lists of different lengths stop a strict zip" {
  expect of_lists("list(zip({each("xs, ys", "ys, xs")}, strict=True))") fails Problem {
    message: "with the example's figures, the code stops here: the lists have different lengths",
    ..,
  }
}

test "what Python would stop at is refused" {
  expect of_lists(
    each("max(x for x in xs if x > 9)", "list(zip(xs, ys, strict=True))", "xs[3]")
  ) fails Problem { .. }
}

test "a total that is the same at every position is worked out once" {
  method = translated("def f(xs):\n return [x / sum(xs) for x in xs]", `{"xs": [1]}`)
  expect method.steps.any((_, step) => step.name == "total_xs" and step.indexes.is_empty())
}

test "a list that is searched again and again gives the answers of a plain search" (
  xs: List<u8>,
  ys: List<u8>,
) {
  (items, wanted) = (xs.map(x => Int(x) % 5) + [1], ys.map(y => Int(y) % 6) + [1])
  code = "def f(xs, ys):\n kept = [x for x in xs if x != 2]\n return [y in kept for y in ys]"
  expect results(code, "\{\"xs\": {items}, \"ys\": {wanted}}")
    == wanted.map(y => if y != 2 and items.has(y) { "yes" } else { "no" }).join(" ")
}
