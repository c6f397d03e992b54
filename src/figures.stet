// Writes numbers as decimals. This is the only place where a figure is rounded for display.
import big { Integer }
import ./ratio { Ratio }

pub type Places = Int where 0 <= it <= 1000

// A small figure keeps this many digits, so that it never looks like zero.
const least_digits = 3

// The number times 10^places, to the nearest whole number.
fn units(number: Ratio, places: Size) -> Integer {
  scaled = number.top.mul(Integer.from_int(10).pow(places))
  scaled.div_rounded(number.bottom, :half_up) else panic("the bottom is positive")
}

fn fits_in(number: Ratio, places: Size) -> Bool {
  units(number, places).mul(number.bottom) == number.top.mul(Integer.from_int(10).pow(places))
}

fn with_commas(digits: Str) -> Text {
  var grouped = ""
  for at, digit in digits.bytes {
    if at > 0 and (digits.size - at) % 3 == 0 { grouped.push(',') }
    grouped.push_char(Char(digit))
  }

  grouped
}

fn decimal(number: Ratio, places: Size) -> Text {
  digits = units(number, places).magnitude.decimal().pad_start(places + 1, '0')
  point = digits.size - places
  sign = if number.is_negative() { "−" } else { "" }
  "{sign}{with_commas(digits[..point])}.{digits[point..]}"
}

fn without_padding(number: Str) -> Text {
  var end = number.size
  while number[end - 1] == '0' { end -= 1 }
  number[..end].trim_suffix(".")
}

// A decimal's bottom has only the factors 2 and 5, and fewer of each than it has bits.
fn most_places(number: Ratio) -> Size { number.bottom.magnitude.bit_length() }

pub fn is_decimal(number: Ratio) -> Bool { fits_in(number, most_places(number)) }

// Writes every digit of a number that was read as a decimal.
pub fn in_full(number: Ratio) -> Text {
  if not is_decimal(number) { panic("only a decimal is written in full") }
  without_padding(decimal(number, most_places(number)))
}

// Writes a number exactly if it fits in the places, and otherwise rounds it and marks it with ≈.
pub fn displayed(number: Ratio, places: Places) -> Text {
  // A digit takes less than four bits, so this skips only places that are certainly zero.
  zeros = (number.bottom.magnitude.bit_length() - number.top.magnitude.bit_length()) / 4
  var shown: Size = max(Int(places), zeros)
  while not fits_in(number, shown)
      and units(number, shown).magnitude.decimal().size < least_digits {
    shown += 1
  }

  if fits_in(number, shown) { return without_padding(decimal(number, shown)) }
  "≈{decimal(number, shown).trim_suffix(".")}"
}
