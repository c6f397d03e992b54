fn number(text: Str) -> Ratio { parse(text) else panic("the test's numbers are valid") }

expect number("0.1").plus(number("0.2")) == number("0.3")
expect number("1e-05") == number("0.00001") and number("-12.50") == number("-125E-1")
expect number(".5") == number("0.5") and number("5.") == whole(5)
expect parse(each("", ".", "-", "1.-2", ".-2", "1e", "NaN", "1,000", "1e999999999")) is none

expect whole(1).over(whole(0)) is none
expect whole(3).over(whole(-6)) == number("-0.5")

expect number("1.1").to_the(2) == number("1.21") and whole(-2).to_the(-3) == number("-0.125")
expect whole(0).to_the(0) == whole(1) and whole(-1).to_the(1_000_000_001) == whole(-1)
expect whole(0).to_the(-1) fails :division_by_zero
expect whole(10).to_the(each(10_000_000_000, Int.min_value())) fails :too_large

expect number("2.675").rounded(2, :half_even) == number("2.68")
expect number("2.665").rounded(2, :half_even) == number("2.66")
expect number("-2.665").rounded(2, :half_up) == number("-2.67")
expect whole(1250).rounded(-2, :half_even) == whole(1200)

test "equal values are ==, however they were reached" (a: i32, b: i32, c: i32) {
  quotient = whole(a).over(whole(b)) else return
  expect quotient.times(whole(b)) == whole(a)
  expect quotient.plus(whole(c)).minus(quotient) == whole(c)
}

test "each operation leaves its answer in lowest terms" (p: i8, q: i8, r: i8, s: i8) {
  a = whole(p).over(whole(q)) else return
  b = whole(r).over(whole(s)) else return
  for answer in [a, a.plus(b), a.minus(b), a.minus(a), a.times(b), a.over(b) else a] {
    expect answer == reduced(answer.top, answer.bottom)
  }
}
