// Says what a sheet's last section tells its reader about each function.
part of calculate

spec fn is_as_explained(function: Function, arguments: [Ratio], answer: Ratio) -> Bool {
  x = arguments.first() else return false
  (top, bottom) = (x.top.value(), x.bottom.value())
  match function {
    :min => arguments.has(answer) and every other in arguments { is_at_most(answer, other) }
    :max => arguments.has(answer) and every other in arguments { is_at_most(other, answer) }
    :abs => answer.is_exactly(max(top, -top), bottom)
    :mod => {
      divisor = arguments.get(1) else return false
      is_remainder(answer, x, divisor)
    }
    :floor | :ceiling | :whole_part =>
      answer.bottom.value() == 1 and goes_as_named(function, top, bottom, answer.top.value())
    else => {
      places = arguments.get(1) else return false
      (up, down) = (ratio.unit_top(places.top.value()), ratio.unit_bottom(places.top.value()))
      places.bottom.value() == 1 and any units: ratio.Units {
        answer.is_exactly(units.count * up, down)
          and goes_as_named(function, top * down, bottom * up, units.count)
      }
    }
  }
}

spec fn is_at_most(a: Ratio, b: Ratio) -> Bool {
  a.top.value() * b.bottom.value() <= b.top.value() * a.bottom.value()
}

// What is left when a whole number of divisors is taken away. It's between 0 and the divisor.
spec fn is_remainder(rest: Ratio, x: Ratio, divisor: Ratio) -> Bool {
  (a, b, c, d) = (x.top.value(), x.bottom.value(), divisor.top.value(), divisor.bottom.value())
  any times: ratio.Units {
    left = a * d - times.count * c * b
    rest.is_exactly(left, b * d) and (0 <= left < c * b or c * b < left <= 0)
  }
}

// Whether the function takes `top / bottom` to this whole number.
spec fn goes_as_named(function: Function, top: Int, bottom: Int, whole: Int) -> Bool {
  rise = whole * bottom - top
  distance = max(rise, -rise)
  outward = if top < 0 { -rise } else { rise }
  is_tie = 2 * distance == bottom
  distance < bottom and match function {
    :floor | :round_floor => rise <= 0
    :ceiling | :round_ceiling => rise >= 0
    :whole_part | :round_down => outward <= 0
    :round_up => outward >= 0
    :round_half_even => 2 * distance < bottom or (is_tie and whole % 2 == 0)
    :round_half_up => 2 * distance < bottom or (is_tie and outward > 0)
    :round_half_down => 2 * distance < bottom or (is_tie and outward < 0)
    :min | :max | :abs | :mod => false
  }
}

proof fn leaves_remainder(
  x: Ratio,
  divisor: Ratio,
  quotient: Ratio,
  times: ratio.Units,
  taken: Ratio,
  rest: Ratio,
) {
  spec (a, b, c, d) = (x.top.value(), x.bottom.value(), divisor.top.value(), divisor.bottom.value())
  spec (p, q, t, u) =
    (quotient.top.value(), quotient.bottom.value(), taken.top.value(), taken.bottom.value())
  spec n = times.count

  require quotient.is_exactly(a * d, b * c), n * q <= p < n * q + q
  require taken.is_exactly(n * c, d), rest.is_exactly(a * u - t * b, b * u)

  claim is_remainder(rest, x, divisor)

  spec left = a * d - n * c * b
  same_fraction(rest, a * u - t * b, b * u, left, b * d)
  is_a_part(left, c * b, p - n * q, q)
}

proof fn is_a_part(part: Int, whole: Int, top: Int, bottom: Int) {
  require part * bottom == top * whole, 0 <= top < bottom
  claim if whole > 0 { 0 <= part < whole }
  claim if whole < 0 { whole < part <= 0 }
}
