// Exact fractions of any size. Every figure on a sheet is one of these until it is displayed.
import big { Integer }

// A fraction in its lowest terms, so `==` compares values.
pub type Ratio { pub readonly top: Integer, pub readonly bottom: Integer }
  claim @bottom.value() > 0

// A power or an exponent such as 1e999999999 takes a few characters to write, and would take all of
// the machine's memory to work out.
pub const max_power_digits = 100_000

// Whether this number is exactly `top / bottom`.
pub spec fn Ratio.is_exactly(self, top: Int, bottom: Int) -> Bool {
  bottom != 0 and @top.value() * bottom == top * @bottom.value()
}

pub fn whole(number: Int) -> Ratio {
  claim result.is_exactly(number, 1)

  Ratio { top: Integer.from_int(number), bottom: Integer.from_int(1) }
}

fn exact_quotient(number: Integer, factor: Integer) -> Integer {
  claim result.value() * factor.value() == number.value()

  division = number.div_rem_floor(factor) else panic("a common factor isn't zero")
  if not division.remainder.is_zero() { panic("a common factor leaves no remainder") }
  division.quotient
}

fn reduced(top: Integer, bottom: Integer) -> Ratio {
  proved require bottom.value() != 0
  claim result.is_exactly(top.value(), bottom.value())

  factor = top.magnitude.gcd(bottom.magnitude).to_integer()
  (new_top, new_bottom) = (exact_quotient(top, factor), exact_quotient(bottom, factor))
  if new_bottom.sign() < 0 {
    return Ratio { top: new_top.neg(), bottom: new_bottom.neg() }
  }

  Ratio { top: new_top, bottom: new_bottom }
}

pub fn Ratio.is_negative(self) -> Bool { @top.negative }
pub fn Ratio.is_zero(self) -> Bool { @top.is_zero() }
pub fn Ratio.is_whole(self) -> Bool { @bottom.to_int() == 1 }

// A digit takes less than four bits, so this leaves room for `max_power_digits`.
pub fn Ratio.is_too_long(self) -> Bool {
  max(@top.magnitude.bit_length(), @bottom.magnitude.bit_length()) > 4 * max_power_digits
}

// Returns none for a fraction, or a number that is too large.
pub fn Ratio.to_int(self) -> Int? {
  if @is_whole() { @top.to_int() } else { none }
}

pub fn Ratio.negated(self) -> Ratio {
  claim result.is_exactly(-@top.value(), @bottom.value())

  Ratio { top: @top.neg(), bottom: @bottom }
}

pub fn Ratio.abs(self) -> Ratio { Ratio { top: @top.abs(), bottom: @bottom } }

// The four operations cancel before they multiply. A common factor of two long numbers takes long
// to find, and a total over many members is long, but what it's combined with seldom is.
pub fn Ratio.plus(self, other: Ratio) -> Ratio {
  claim result.is_exactly(
    @top.value() * other.bottom.value() + other.top.value() * @bottom.value(),
    @bottom.value() * other.bottom.value(),
  )

  // Only a factor that the two bottoms share can cancel.
  shared = @bottom.magnitude.gcd(other.bottom.magnitude).to_integer()
  (mine, theirs) = (exact_quotient(@bottom, shared), exact_quotient(other.bottom, shared))
  part = reduced(@top.mul(theirs).add(other.top.mul(mine)), shared)
  Ratio { top: part.top, bottom: part.bottom.mul(mine.mul(theirs)) }
}

pub fn Ratio.minus(self, other: Ratio) -> Ratio {
  claim result.is_exactly(
    @top.value() * other.bottom.value() - other.top.value() * @bottom.value(),
    @bottom.value() * other.bottom.value(),
  )

  @plus(other.negated())
}

pub fn Ratio.times(self, other: Ratio) -> Ratio {
  claim result.is_exactly(@top.value() * other.top.value(), @bottom.value() * other.bottom.value())

  (first, second) = (reduced(@top, other.bottom), reduced(other.top, @bottom))
  Ratio { top: first.top.mul(second.top), bottom: first.bottom.mul(second.bottom) }
}

pub fn Ratio.over(self, other: Ratio) -> Ratio? {
  claim (result is none) == (other.top.value() == 0)
  claim if result is some(quotient) {
    quotient.is_exactly(@top.value() * other.bottom.value(), @bottom.value() * other.top.value())
  }

  if other.is_zero() { return none }
  top = if other.is_negative() { other.bottom.neg() } else { other.bottom }
  @times(Ratio { top, bottom: other.top.abs() })
}

// Returns -1, 0 or 1 as this number is less than, equal to or greater than the other.
pub fn Ratio.compare(self, other: Ratio) -> Int {
  claim result == (@top.value() * other.bottom.value() - other.top.value() * @bottom.value()).sign()

  @top.mul(other.bottom).compare(other.top.mul(@bottom))
}

pub type PowerError = division_by_zero | too_large

pub fn Ratio.to_the(self, exponent: Int) -> Ratio {
  spec size = max(exponent, -exponent)
  claim if succeeds and exponent >= 0 {
    result.top.value() == big.power(@top.value(), size)
      and result.bottom.value() == big.power(@bottom.value(), size)
  }

  claim if succeeds and exponent < 0 {
    result.is_exactly(big.power(@bottom.value(), size), big.power(@top.value(), size))
  }

  // A digit takes a little over three bits. This is 0 for 0, 1 and -1, whose powers stay small.
  bits = max(@top.magnitude.bit_length(), @bottom.magnitude.bit_length()) - 1
  if not -Size.max_items() <= exponent <= Size.max_items() { fail PowerError.too_large }
  if bits > 0 and exponent.abs() > 3 * max_power_digits / bits { fail PowerError.too_large }

  (top, bottom) = (@top.pow(exponent.abs()), @bottom.pow(exponent.abs()))
  if bottom.sign() <= 0 { panic("a power of a positive number is positive") }
  raised = Ratio { top, bottom }
  if exponent >= 0 { raised } else { whole(1).over(raised) else fail PowerError.division_by_zero }
}

pub fn Ratio.to_whole(self, rounding: Round) -> Ratio {
  claim result.bottom.value() == 1
  claim big.is_rounded_quotient(result.top.value(), @top.value(), @bottom.value(), rounding)

  top = @top.div_rounded(@bottom, rounding) else panic("the bottom is positive")
  Ratio { top, bottom: Integer.from_int(1) }
}

// How many there are of the last place that is kept, such as sen. It may be of any size.
pub spec data Units { count: Int }

// The last place that is kept is worth `unit_top(places) / unit_bottom(places)`.
pub spec fn unit_top(places: Int) -> Int { big.power(10, max(-places, 0)) }
pub spec fn unit_bottom(places: Int) -> Int { big.power(10, max(places, 0)) }

// Rounds to a number of decimal places. With -2, that's to the nearest hundred.
pub fn Ratio.rounded(self, places: Int, rounding: Round) -> Ratio {
  claim if succeeds {
    any units: Units {
      result.is_exactly(units.count * unit_top(places), unit_bottom(places))
        and big.is_rounded_quotient(
          units.count,
          @top.value() * unit_bottom(places),
          @bottom.value() * unit_top(places),
          rounding,
        )
    }
  }

  if places < -Size.max_items() { fail PowerError.too_large }
  (top, bottom) = (ten_to_the(max(-places, 0)), ten_to_the(max(places, 0)))
  count =
    @top.mul(bottom).div_rounded(@bottom.mul(top), rounding) else panic("the bottom is positive")
  spec units = Units { count: count.value() }
  answer = reduced(count.mul(top), bottom)
  prove answer.is_exactly(units.count * unit_top(places), unit_bottom(places))
  answer
}

fn ten_to_the(exponent: Int) -> Integer {
  claim if succeeds and exponent >= 0 {
    result.value() == big.power(10, exponent) and result.value() > 0
  }

  whole(10).to_the(exponent).top
}

// Reads a decimal such as -12.50 or 1e-05.
pub fn parse(text: Str) -> Ratio? {
  lowered = text.lower_ascii()
  (mantissa, exponent_text) = lowered.cut('e')
  (before_point, after_point) = mantissa.cut('.')
  decimals = after_point else ""
  if not decimals.bytes.all(byte => byte.is_digit()) { return none }

  digits = try Integer.parse_decimal("{before_point}{decimals}", text.size)
  exponent = try (try (exponent_text else "0").to_int()).checked_sub(decimals.size)
  scale = whole(10).to_the(exponent) catch _ { return none }
  Ratio { top: digits, bottom: Integer.from_int(1) }.times(scale)
}
