import /src/helpers { method_of, outcome_of }

const inputs =
  `{"xs": [3, 1, 2, 3], "paid": {"Ali": 5, "Bee": 7, "Chan": 7}, "k": 2, "picks": [3, 1]}`

// The body starts on line 4.
fn with_lists(body: Str) -> Text {
  "ys, d = [x * 10 for x in xs], dict(paid)\norder = sorted(range(len(xs)), key=lambda i: -xs[i])\n{body}"
}

test "a loop changes each item that it reaches" {
  (body, answer) = each(
    ("for i in order[:k]: ys[i] += 1", "31 10 20 31"),
    ("for n in range(k + 1): ys[order[n]] += n", "30 10 22 31"),
    ("for n in range(k):\n i = order[n + 1]\n ys[i] = xs[i]", "30 10 2 3"),
    ("for n, i in enumerate(order):\n if n >= k: continue\n ys[i] *= 2", "60 10 20 60"),
    ("for i in range(k): ys[i] -= 1", "29 9 20 30"),
    ("for i in range(k - 1, len(ys) - 1): ys[i + 1] = i", "30 10 1 2"),
    ("for n in range(k): ys[len(ys) - 1 - n] += 1", "30 10 21 31"),
    ("for i in picks: ys[i] += i", "30 11 20 33"),
    ("for i, y in enumerate(ys): ys[i] = y + 1", "31 11 21 31"),
    ("for i in [0, 0, k]: ys[i] += 1", "32 10 21 30"),
    (
      "for i in order:\n if ys[i] > 15: ys[i] -= 9\n else: ys[i] = 0\n if ys[i] > 20: ys[i] = 20",
      "20 0 11 20",
    ),
    ("left = 65\nfor i in order:\n ys[i] = min(ys[i], left)\n left -= ys[i]", "30 0 5 30"),
    ("for i in order:\n if k > 0:\n  ys[i] += 1\n  k -= 1", "31 10 20 31"),
    ("ys.sort()\nfor n in range(k): ys[n] += 1", "11 21 30 30"),
    (
      "ys = [y for y in ys if y > 10]\nfor i in sorted(range(len(ys)), key=lambda i: ys[i])[:k]: ys[i] += 1",
      "31 21 30",
    ),
    ("ys = [y for y in ys if y > 10]\nfor i, y in enumerate(ys): ys[i] += i", "30 21 32"),
    ("ys = [k, 5, 1]\nfor i, y in enumerate(ys): ys[i] += y", "4 10 2"),
    ("ys = []\nfor x in xs:\n ys.append(x)\n if ys[-1] > 2: ys[-1] -= 3", "0 1 2 0"),
  )
  expect outcome_of(with_lists("{body}\nreturn ys"), inputs) == answer
}

test "a loop changes each entry that it reaches" {
  (body, answer) = each(
    ("for name in sorted(d, key=d.get, reverse=True)[:1]: d[name] += 1", "5 8 7"),
    ("for name, share in d.items(): d[name] = share * len(d)", "15 21 21"),
    ("d = \{'Chan': 1, 'Raj': 2}\nfor name in paid:\n if name in d: d[name] += paid[name]", "8 2"),
    ("d = \{'a': 1, 'b': k}\nfor name, share in d.items(): d[name] += share", "2 4"),
    ("d = \{}\nfor name in paid:\n d[name] = paid[name]\n if d[name] > 6: d[name] -= k", "5 5 5"),
  )
  expect outcome_of(with_lists("{body}\nreturn list(d.values())"), inputs) == answer
}

test "both usual ways of handing out the sen have the same formula" {
  (body, stop) = each(
    ("for i in order[:k]: ys[i] += 1", "k < 0"),
    ("for n in range(k): ys[order[n]] += 1", "k > n"),
  )
  sheet = method_of(with_lists("{body}\nreturn ys"), inputs)
  expect sheet.contains("ys₂[i] = ⎧ ys₁[i] + 1   if rank[i] ≤ k    for each i from 1 to n")
  expect sheet.ends_with("(line 4):\n\n     {stop}\n\n") and sheet.count("doesn't apply") == 1
}

test "a loop that may reach an item twice says so, and an example in which it does is refused" {
  body = with_lists("for i in picks:\n if i > 0: ys[i] += 1\nreturn ys")
  expect method_of(body, inputs).contains("because the loop would get to an item twice")
  expect outcome_of(body, inputs.replace("[3, 1]", "[0, 1, 0]")) == "30 11 20 30"
  expect outcome_of(body, inputs.replace("[3, 1]", "[1, 0, 1]")).ends_with("get to an item twice")
}

test "a loop whose passes may see each other's changes is refused" {
  body = each(
    "for i in range(1, len(ys)): ys[i] += ys[i - 1]",
    "for i in order: ys[i] = sum(ys)",
    "for i in order: ys[i] = ys[:][0]",
    "for x in xs: ys[0] += x",
    "for i in order: ys[i], ys[0] = 1, 2",
    "for i, y in zip(order, ys): ys[i] += y",
    "for i, y in enumerate(ys[:] if k > 5 else ys, -1): ys[i + 2] = y",
    "for i in (i for i in order if sum(ys) < 91): ys[i] += 1",
    "for name in d: d[name] = max(d.values()) + 1",
    "for x in xs: ys.sort()",
    "ys = [1, 2]; t = 0\nfor y in ys: ys[1] = 5; t += y",
    "ys = []\nfor x in xs: ys.append(x); ys[0] += 1",
    "for x in xs:\n for i in order: ys[i] += x",
    "for i in order:\n for x in xs: ys[i] += x",
    "d = \{}\nfor name in paid:\n d[name] = 0\n for x in xs: d[name] += x",
  )
  expect outcome_of(with_lists("{body}\nreturn ys, d"), inputs)
    .starts_with("line {3 + body.lines().size}: a loop that ")
}

test "a changed list has its change's comment, or else its loop's, and each case has its own" {
  (body, caption) = each(
    (" ys[i] += 1  # One more", "One more."),
    (" ys[i] += 1", "In turn."),
    (
      " if i > 0: ys[i] += 1  # More\n else: ys[i] -= 1  # Less",
      "In turn. Case 1: More. Case 2: Less.",
    ),
  )
  expect method_of(with_lists("for i in order[:k]:  # In turn\n{body}\nreturn ys"), inputs)
    .contains("(3)  {caption}\n")
}
