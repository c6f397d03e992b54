fn member(position: Int, share: Str, name: Str) -> Member {
  keys: List<Key> = [:number(Number(ratio.parse(share) else panic("it's a number"))), :words(name)]
  Member { position, keys: Frozen.of(keys) }
}

fn positions(members: [Member], directions: [Direction]) -> List<Int> {
  in_order(members, directions).map(each => each.position)
}

test "a later key only settles the ties of those before it" {
  members = [member(1, "9", "devi"), member(2, "9.0", "Zul"), member(3, "12", "zain")]
  expect positions(members, [:descending, :ascending]) == [3, 2, 1]
  expect positions(members, [:ascending, :descending]) == [1, 2, 3]
  expect positions([], [:ascending, :ascending]).is_empty()
}

test "figures that would be displayed alike are told apart, and texts go by character codes" {
  close = [member(1, "0.30000000000000000000001", ""), member(2, "0.3", ""), member(3, "-1", "")]
  expect positions(close, [:ascending, :ascending]) == [3, 2, 1]
  names = [member(1, "0", "\u{10000}"), member(2, "0", "\u{ffee}"), member(3, "0", "")]
  expect positions(names, [:ascending, :ascending]) == [3, 2, 1]
}
