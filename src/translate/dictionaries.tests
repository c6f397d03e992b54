import /src/helpers { drawn, results, results_of, translated }

const rates = "RATES = \{'gold': 0.5, 'basic': 0.25}\n"
const club = `{"paid": {"Ali": 10, "Mei": 30}, "members": [{"name": "Mei", "tier": "gold", "bonus": 1}, {"name": "Raj", "tier": "basic"}]}`

test "a dictionary among the inputs can be looped over and looked up" {
  expect results_of("return \{name: paid[name] / sum(paid.values()) for name in paid}", club)
    == `"Ali" 0.25 "Mei" 0.75`
  expect results_of("return [paid.get(m.name, 0) + m.get('bonus', 0) for m in members]", club)
    == "31 0"
  expect results_of(
    "return len(paid), 'Ali' in paid, [x for name, x in paid.items() if name != 'Ali']",
    club,
  ) == "2 yes 30"
  expect results_of("return [paid[m.name] for m in members]", club) fails Problem {
    line: some(2),
    ..,
  }
}

test "an entry that has a fallback needn't be in the example" {
  expect results_of("return paid.get('Raj', 7), [m.get('branch', 'KL') for m in members]", club)
    == `7 "KL" "KL"`
}

test "a table that is written out becomes a list of cases" {
  expect drawn(translated("R = \{'a': 1, 'b': 2}\ndef f(k):\n return R[k]", `{"k": "a"}`))
    .ends_with("from_R = ⎧ R₁   if k = \"a\"\n              ⎩ R₂   if k = \"b\"")
  expect results_of("return [RATES[m.tier] for m in members], RATES['gold']", club, above: rates)
    == "0.5 0.25 0.5"
  expect results_of(
    "return [RATES.get(m.name, 7) for m in members], RATES.get('x', 1)",
    club,
    above: rates,
  ) == "7 7 1"
  expect results_of("return [RATES[m.name] for m in members]", club, above: rates) fails Problem {
    line: some(3),
    ..,
  }
}

test "a lookup that fails is refused, even if an assert in the next pass depends on it" {
  (lookup, key) = each(
    ("\{0: 1, 1: 2}[k]", 2),
    ("(1, 2)[k]", 2),
    ("ys[k]", -5),
    ("ks[k] + 1", -1),
    ("ys[k]", 1_000_000_000_000),
  )
  code = """
    def f(ks):
        ys, t, u = [], 0, 0
        for _ in range(2):
            t = 2 * t + 1
            ys.append(t)
        for k in ks:
            assert u >= 0
            u = 2 * u + {lookup}
        return u
    """
  expect results(code, "\{\"ks\": [{key}, 0]}") fails Problem {
    message: "with the example's figures, this looks up a key or a position that isn't there",
    ..,
  }

  expect results(code, `{"ks": [0, 0]}`) == "3"
}

test "a dictionary can be filled by a loop, and returned in a record" {
  body = """
    shares = \{}
    if not members: return \{"sum": 0, "shares": shares}
    for m in members:
        if m.tier != 'none': shares[m.name] = RATES[m.tier]
    return \{"sum": sum(shares.values()) + shares['Raj'], "shares": shares}
    """
  expect results_of(body, club, above: rates) == `1 "Mei" 0.5 "Raj" 0.25`
}

test "an entry that a filter left out of a dictionary is never found" {
  expect results_of("d = \{1: x for x in paid.values() if x > 10}\nreturn d[1]", club) == "30"
  expect results_of(
    "d = \{name: x for name, x in paid.items() if x > 10}\nreturn [d[name] for name in paid]",
    club,
  ) fails Problem {
    message: "with the example's figures, this looks up a key that isn't there",
    ..,
  }
}

test "an entry that would replace another is never counted twice" {
  expect results_of(
    "return sum(\{1: m.name == 'Mei' for m in members}.values())",
    club,
  ) fails Problem {
    message: "with the example's figures, no formula covers this: one entry would replace another",
    ..,
  }

  expect results_of("return \{'a': 1, 'a': 2}", club) == "2"
  expect results_of(
    "d = \{}\nfor m in members:\n d[m.tier] = d.get(m.tier, 0) + 1\nreturn d",
    club,
  ) fails Problem { .. }
}
