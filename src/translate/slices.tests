import /src/helpers { method_of, outcome_of }

fn with_k(k: Str) -> Text { "\{\"xs\": [3, 1, 4, 2], \"k\": {k}}" }

fn spaced(items: [Int]) -> Text { items.map(item => "{item}").join(" ") }

test "each kind of list is cut where Python cuts it, even past its end" {
  (code, items): (Text, List<Int>) = each(
    ("xs", [3, 1, 4, 2]),
    ("sorted(xs)", [1, 2, 3, 4]),
    ("[x for x in xs if x != 1]", [3, 4, 2]),
    ("sorted(xs, reverse=True)[1:]", [3, 2, 1]),
    ("(7, 8, 9)", [7, 8, 9]),
    ("range(5, 8)[:]", [5, 6, 7]),
  )
  k = each(-5, -1, 0, 2, 9)
  at = (if k < 0 { k + items.size } else { k }).clamp(0, items.size)
  for end in if k < 0 { ["{k}"] } else { ["{k}", "k"] } {
    expect outcome_of("return [x for x in {code}[:{end}]]", with_k("{k}")) == spaced(items[..at])
    expect outcome_of("return [x * 10 + n for n, x in enumerate({code}[{end}:])]", with_k("{k}"))
      == spaced(List.filled_by(items.size - at, n => items[at + n] * 10 + n))
  }
}

test "a slice is indexed and paired by its own places" {
  expect outcome_of(
    "return xs[1:][k:][0], sorted(xs)[k:][-1], [b - a for a, b in zip(xs, xs[1:])]",
    with_k("1"),
  ) == "4 4 −2 3 −2"
  expect outcome_of("return xs[:k][1]", with_k("1")).ends_with("outside its list")
}

test "a negative end is listed unless it's written out, and one that isn't whole is refused" {
  body = "return sum(xs[{each(":k", "k:")}])"
  expect method_of(body, with_k("1"))
    .contains("count from the end of a list, if this holds (line 2):\n\n     k < 0")
  expect outcome_of(body, with_k("-1")).ends_with("count from the end of a list")
  expect outcome_of(body, with_k("1.5")).ends_with("the end of a slice isn't a whole number")
  expect not method_of("return sum(xs[:-1]), sum(xs[len(xs):])", with_k("1"))
    .contains("doesn't apply")
}

test "other slices, and slices of other things, are refused" {
  code = each("xs[1:k]", "xs[::-1]", "xs[:k:1]", "'abc'[:k]", "\{1: 2}[:k]", "(x for x in xs)[:k]")
  expect outcome_of("return list({code})", with_k("1")).starts_with("line 2: ")
}
