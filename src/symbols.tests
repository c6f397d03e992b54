import ./renames

fn symbols_for(names: [Text], index_count: Size = 0) -> Text {
  steps = List.filled_by(names.size, at => (StepId(at), names[at]))
  indexes = List.filled_by(index_count, at => IndexId(at))
  symbols = assign(steps, indexes)
  (steps.map(((id, _)) => symbols.of(:step(id))) + indexes.map(id => symbols.of(:index(id)))).join(
    " "
  )
}

expect symbols_for(["pool", "rate", "pool", "RATE", "fee"]) == "pool₁ rate₁ pool₂ RATE₂ fee"
expect symbols_for(["floor", "yes"]) == "floor₁ yes₁"

expect symbols_for(["a + b", "a___b", "2024", "", "x₁", "a\u{200b}"])
  == "a___b₁ a___b₂ _2024 _ x_ a_"

expect symbols_for(["cafe\u{301}", "café"]) == "cafe\u{301}₁ café₂"

expect symbols_for(["i", "K"], 2) == "i K j m"
expect symbols_for([], 14).ends_with("v w index index₁")

// What the symbols w, café, pool₁, pool₂ and i become, on a sheet that uses max.
fn after(options: [Text]) -> Text {
  steps: List<(StepId, Text)> = [
    (StepId(0), "w"),
    (StepId(1), "café"),
    (StepId(2), "pool"),
    (StepId(3), "pool"),
  ]
  symbols = assign(steps, [IndexId(0)]).renamed(renames.parse(options), [:max]) catch e {
    return e.message
  }

  symbols.by_owner.values().join(" ")
}

expect after([]) == "w café pool₁ pool₂ i"
expect after(["pool₂=pool", "i=W"]) == "w café pool₁ pool W"
expect after(["w=i", "i=w"]) == "i café pool₁ pool₂ w"
expect after(["w=i", "i=min", "café=café"]) == "i café pool₁ pool₂ min"

test "only a symbol can be renamed, just as it's printed" {
  symbol = each("pool", "pool2", "W", "w[i]", "a", "")
  expect after(["i=a", "{symbol}=b"]) == "\"{symbol}\" isn't a symbol in the glossary"
}

test "a rename never gives two values one symbol" {
  name = each("i", "café", "cafe\u{301}")
  expect after(["pool₂={name}"]) == "\"{name}\" would stand for two different values"
  expect after(["pool₁=dana", "pool₂=dana"]) == "\"dana\" would stand for two different values"
}

test "nor does it give a value one of the sheet's own words" {
  name = each("yes", "not", "otherwise", "max")
  expect after(["w={name}"]) == "\"{name}\" is one of the sheet's own words"
}
