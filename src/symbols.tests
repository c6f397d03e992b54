fn symbols_for(names: [Text], index_count: Size = 0) -> Text {
  steps = List.filled_by(names.size, at => (StepId(at), names[at]))
  indexes = List.filled_by(index_count, at => IndexId(at))
  symbols = assign(steps, indexes)
  (steps.map(((id, _)) => symbols.of(:step(id))) + indexes.map(id => symbols.of(:index(id)))).join(
    " "
  )
}

expect symbols_for(["pool", "rate", "pool", "RATE", "fee"]) == "pool₁ rate₁ pool₂ RATE₂ fee"
expect symbols_for(["floor", "yes"]) == "floor₁ yes₁"

expect symbols_for(["a + b", "a___b", "2024", "", "x₁", "a\u{200b}"])
  == "a___b₁ a___b₂ _2024 _ x_ a_"

expect symbols_for(["cafe\u{301}", "café"]) == "cafe\u{301}₁ café₂"

expect symbols_for(["i", "K"], 2) == "i K j m"
expect symbols_for([], 14).ends_with("v w index index₁")
