expect parse(["surplus₂=lebihan_2", "n=B"]) == Map.of_pairs([("surplus₂", "lebihan_2"), ("n", "B")])
expect parse(["w"]) fails BadRename { message: "\"w\" has no =" }
expect parse(["w=a", "n=b", "w=a"]) fails BadRename { message: "\"w\" is given twice" }

test "a name may be in any script" {
  name = each("x", "Rm_1_", "café", "cafe\u{301}", "权重", "பங்கு", "واجرن٢")
  expect parse(["w={name}"])["w"] == name
}

test "a name starts with a letter, and has nothing but letters, digits and underscores" {
  name = each(
    "",
    "_a",
    "1a",
    "a-b",
    "a b",
    "a=b",
    "a[i]",
    "a₂",
    "a²",
    "\u{301}a",
    "a\u{200b}",
    "\u{3164}",
  )
  expect parse(["w={name}"]) fails BadRename { .. }
}
