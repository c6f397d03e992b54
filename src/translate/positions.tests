import /src/helpers { method_of, outcome_of }

const lists = `{"xs": [3, 1, 2, 3], "names": ["devi", "Zul", "Ali", "Bee"], "k": 2}`

test "an ordered list is indexed, numbered, paired and unpacked by place" {
  (code, answer) = each(
    ("return ys[0], ys[k], ys[-1], ys[len(ys) // 2]", "1 3 3 3"),
    ("return [y for y in ys if y > 1][0]", "2"),
    ("return [n * y for n, y in enumerate(ys, 1)]", "1 4 9 12"),
    ("return [n for n, y in enumerate(y for y in ys if y != 2)]", "0 1 2"),
    ("return [ys[n] - ys[n - 1] for n in range(1, len(ys))]", "1 1 0"),
    ("return [prize + y for prize, y in zip([100, 50], ys)]", "101 52"),
    ("return list(zip(ys, sorted(names), strict=True))", `1 "Ali" 2 "Bee" 3 "Zul" 3 "devi"`),
    ("low, middle, high = sorted([k, 9, -1])\nreturn high, low", "9 −1"),
    (
      "kept = [x for x in xs if x > 1]\nreturn sorted(range(len(kept)), key=lambda i: kept[i])",
      "1 0 2",
    ),
  )
  expect outcome_of("ys = sorted(xs)\n{code}", lists) == answer
}

test "a place that an ordered list doesn't have is refused" {
  code = each(
    "return ys[k + 2]",
    "return ys[1 - k]",
    "return ys[-5]",
    "y = ys[k / 4]\nreturn k",
    "a, b = ys\nreturn a",
    "return list(zip(ys, [1], strict=True))",
  )
  expect outcome_of("ys = sorted(xs)\n{code}", lists)
    .starts_with("line 3: with the example's figures")
}

test "an item is found by its rank, and only a place that may be missing is listed" {
  expect method_of("return sorted(xs)[-1]", lists).contains("""
    (2)  position = the position where (rank[i] = n) among i from 1 to n

    (3)  f = xs[position]

    The result is:

         f

    This sheet doesn't apply, because a position would be outside its list, if this holds (line 2):

         n < 1

    """)
  body = "order = sorted(range(len(xs)), key=lambda i: xs[i])\nreturn [xs[order[n]] for n in range(len(xs))]"
  expect not method_of(body, lists).contains("doesn't apply")
}
