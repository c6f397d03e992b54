fn number(text: Str) -> Ratio { ratio.parse(text) else panic("the test's numbers are valid") }

fn fraction(top: Int, bottom: Int) -> Ratio {
  ratio.whole(top).over(ratio.whole(bottom)) else panic("the bottom isn't zero")
}

expect in_full(number("1234567.000000125")) == "1,234,567.000000125"
expect in_full(number("-100")) == "−100" and in_full(number("0")) == "0"

expect displayed(number("1200.50"), 4) == "1,200.5"
expect displayed(fraction(2, 3), 4) == "≈0.6667" and displayed(fraction(-2000, 3), 0) == "≈−667"
expect displayed(number("999.99999"), 2) == "≈1,000.00"
expect displayed(fraction(1, 30_000_000), 4) == "≈0.0000000333"

test "a figure is marked just when it was rounded, and is off by at most half of its last digit" (
  top: i32,
  bottom: u16,
  places: u8,
) {
  exact = fraction(top, Int(bottom) + 1)
  text = displayed(exact, places % 8)
  shown = number(text.replace("≈", "").replace(",", "").replace("−", "-"))
  expect text.starts_with("≈") == (shown != exact)

  decimals = (text.cut('.').1 else "").size
  expect shown.minus(exact).abs().compare(number("0.5e-{decimals}")) <= 0
  expect shown == exact or decimals >= places % 8
}
