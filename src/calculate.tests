import ./expression { whole }

fn decimal(text: Str) -> Expr {
  expression.exact(ratio.parse(text) else panic("the test's numbers are valid"))
}

fn gives(function: Function, arguments: [Str], answer: Str) -> Bool {
  number(:call(function, arguments.map(argument => decimal(argument)))) == number(decimal(answer))
}

expect number(:multiply(:divide(whole(1), whole(3)), whole(3))) == ratio.whole(1)
expect holds(:compare(:equal, :add(decimal("0.1"), decimal("0.2")), decimal("0.3")))

// These answers are Python's.
expect gives(:mod, ["-7", "3"], "2") and gives(:mod, ["7.5", "-2"], "-0.5")
expect gives(:floor, ["-1.5"], "-2") and gives(:ceiling, ["-1.5"], "-1")
expect gives(:whole_part, ["-1.5"], "-1") and gives(:abs, ["-1.5"], "1.5")
expect gives(:min, ["2", "-3", "1"], "-3") and gives(:max, ["2", "3", "1"], "3")

expect gives(:round_half_even, ["0.125", "2"], "0.12")
  and gives(:round_half_up, ["-0.125", "2"], "-0.13")

expect gives(:round_half_down, ["0.135", "2"], "0.13")
  and gives(:round_up, ["-0.121", "2"], "-0.13")

expect gives(:round_down, ["-0.129", "2"], "-0.12")
  and gives(:round_floor, ["-0.121", "2"], "-0.13")

expect gives(:round_ceiling, ["-0.129", "2"], "-0.12")

test "each relation agrees with that of whole numbers" {
  (a, b) = (each(1, 2, 3), 2)
  expect Relation.all.map(relation => holds(:compare(relation, whole(a), whole(b))))
    == [a == b, a != b, a < b, a <= b, a > b, a >= b]
}

test "a figure that has no exact value is refused" {
  expect number(:divide(whole(1), whole(0))) fails :division_by_zero
  expect number(:call(:mod, [whole(1), whole(0)])) fails :division_by_zero
  expect number(:power(whole(0), whole(-1))) fails :division_by_zero
  expect number(:power(whole(2), decimal("0.5"))) fails :fractional_power
  expect number(:power(whole(2), decimal("1e30"))) fails :too_large
  expect number(:call(:round_up, [whole(1), decimal("0.5")])) fails :fractional_places
}
