fn sample() -> Example {
  parse(
    `{"rate": 0.1, "members": [{"claims": []}, {"claims": [7], "paid": "x"}], "by": {"a": 1}}`
  ) catch _ {
    panic("the sample is valid")
  }
}

const claim_path: List<Move> = [:field("members"), :item, :field("claims"), :item]

test "a decimal is read exactly" {
  expect sample().figure([:field("rate")], [], :number)
    == :number(try ratio.whole(1).over(ratio.whole(10)))
}

test "a shape comes from the first item that has one" {
  expect sample().shape(claim_path) == :number
  expect sample().shape([:field("by")]) == :object and sample().shape([:field("x")]) is none
}

test "positions start at 1" {
  expect sample().figure(claim_path, [2, 1], :number) == :number(ratio.whole(7))
  expect sample().figure([:field("by"), :key], [1], :words) == :words("a")
  expect sample().figure(claim_path, [2, each(Int.min_value(), 0, 2)], :number) fails Problem { .. }
}

test "a value that is missing or of the wrong kind is named" {
  expect sample().figure([:field("members"), :item, :field("paid")], [2], :number) fails Problem {
    message: "the example needs a number for paid of item 2 of members",
    ..,
  }
}

expect parse(each("", "[]", `{"a": 1, "a": 2}`, `{"a": 1e999999999}`)) fails Problem { .. }
