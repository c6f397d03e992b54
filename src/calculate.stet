// Works out, exactly, an expression whose symbols have all been replaced by figures.
part functions_proof

import ./example { Figure }
import ./expression { Expr, Function, Relation }
import ./ratio { Ratio }

pub table Fault     | message: Str {
  division_by_zero  | "divides by zero"
  fractional_power  | "has a power that isn't whole, so its figure can't be exact"
  fractional_places | "rounds to a number of places that isn't whole"
  not_a_position    | "has a position or a count that isn't a whole number"
  empty_list        | "takes the smallest or the largest of an empty list"
  missing_key       | "looks up a key that isn't there"
  not_in_table      | "looks up a key or a position that isn't there"
  too_large         | "has too many digits to work out exactly"
}

// A line of the worked example: what is printed, and the figure that is printed after it.
pub type Line { pub readonly shown: Expr, pub readonly figure: Figure }
  claim calculate(@shown) == @figure

pub fn Line.new(take shown: Expr) -> Line {
  claim if succeeds { result.shown == old shown }

  figure = calculate(shown)
  Line { shown, figure }
}

// The figure as later lines use it. It's exact, however it ends up displayed.
pub fn Line.answer(self) -> Expr {
  claim if @figure is :number(number) {
    is_arithmetic(result) and number.is_exactly(top(result), bottom(result))
  }

  is_as_written = @shown is :number(_) | :negate(:number(_))
  match @figure {
    :number(number) => {
      size = if is_as_written { Expr.number(number.abs()) } else { Expr.worked(number.abs()) }
      if number.is_negative() { :negate(size) } else { size }
    }
    :words(words) => :words(words)
    :truth(is_true) => :truth(is_true)
  }
}

pub fn calculate(expr: Expr) -> Figure {
  claim if succeeds and is_arithmetic(expr) {
    result is :number(figure) and figure.is_exactly(top(expr), bottom(expr))
  }

  match expr {
    :words(words) => :words(words)
    :truth(_) | :compare(_, _, _) | :all_of(_) | :any_of(_) | :opposite(_) => :truth(holds(expr))
    else => :number(number(expr))
  }
}

pub fn holds(test: Expr) -> Bool {
  match test {
    :truth(is_true) => is_true
    :compare(relation, left, right) =>
      is_related(relation, order(calculate(left), calculate(right)))
    :all_of(tests) => tests.all(each => holds(each))
    :any_of(tests) => tests.any(each => holds(each))
    :opposite(inner) => not holds(inner)
    else => panic("the translation only puts a test here")
  }
}

fn order(left: Figure, right: Figure) -> Int {
  match (left, right) {
    (:number(a), :number(b)) => a.compare(b)
    (:words(a), :words(b)) => Int(a > b) - Int(a < b)
    (:truth(a), :truth(b)) => Int(a) - Int(b)
    else => panic("the translation only compares like with like")
  }
}

table is_related(relation: Relation, order: Int) -> Bool {
  :equal or :at_most or :at_least   | 0  => true
  :unequal or :less or :at_most     | -1 => true
  :unequal or :greater or :at_least | 1  => true
  _                                 | _  => false
}

pub fn number(expr: Expr) -> Ratio {
  claim if succeeds and is_arithmetic(expr) { result.is_exactly(top(expr), bottom(expr)) }

  // No operation starts from a figure of unlimited size, so none takes unlimited time.
  claim if succeeds { not result.is_too_long() }

  outcome = match expr {
    :number(figure) | :worked(figure) => figure
    :negate(inner) => number(inner).negated()
    :add(left, right) | :subtract(left, right) | :multiply(left, right) | :divide(left, right) => {
      (a, b) = (number(left), number(right))
      answer = match expr {
        :add(_, _) => a.plus(b)
        :subtract(_, _) => a.minus(b)
        :multiply(_, _) => a.times(b)
        else => a.over(b) else fail Fault.division_by_zero
      }

      proof any_form_will_do(a, top(left), bottom(left), b, top(right), bottom(right), answer)
      answer
    }
    :power(base, exponent) => power(number(base), number(exponent))
    :call(function, arguments) => apply(function, arguments.map(argument => number(argument)))
    else => panic("the translation only puts a number here")
  }

  if outcome.is_too_long() { fail Fault.too_large }
  outcome
}

fn power(base: Ratio, exponent: Ratio) -> Ratio {
  if not exponent.is_whole() { fail Fault.fractional_power }
  base.to_the(exponent.to_int() else fail Fault.too_large) catch ratio.PowerError(error) {
    fail match error {
      :division_by_zero => Fault.division_by_zero
      :too_large => Fault.too_large
    }
  }
}

fn apply(function: Function, arguments: [Ratio]) -> Ratio {
  claim if succeeds { is_as_explained(function, arguments, result) }

  x = arguments[0]
  match function {
    :min => extreme(arguments, -1)
    :max => extreme(arguments, 1)
    :abs => x.abs()
    :mod => remainder(x, arguments[1])
    :floor => x.to_whole(:floor)
    :ceiling => x.to_whole(:ceiling)
    :whole_part => x.to_whole(:down)
    :round_half_even => rounded(x, arguments[1], :half_even)
    :round_half_up => rounded(x, arguments[1], :half_up)
    :round_half_down => rounded(x, arguments[1], :half_down)
    :round_up => rounded(x, arguments[1], :up)
    :round_down => rounded(x, arguments[1], :down)
    :round_ceiling => rounded(x, arguments[1], :ceiling)
    :round_floor => rounded(x, arguments[1], :floor)
  }
}

fn remainder(x: Ratio, divisor: Ratio) -> Ratio {
  claim if succeeds { is_remainder(result, x, divisor) }

  quotient = x.over(divisor) else fail Fault.division_by_zero
  times = quotient.to_whole(:floor)
  taken = times.times(divisor)
  rest = x.minus(taken)
  proof leaves_remainder(
    x,
    divisor,
    quotient,
    ratio.Units { count: times.top.value() },
    taken,
    rest,
  )
  rest
}

fn extreme(numbers: [Ratio], direction: Int) -> Ratio {
  require not numbers.is_empty()
  claim numbers.has(result)
  claim every other in numbers {
    (if direction == 1 { is_at_most(other, result) })
      and (if direction == -1 { is_at_most(result, other) })
  }

  var best = 0
  for at, each in numbers {
    invariant every other in numbers[..at] {
      (if direction == 1 { is_at_most(other, numbers[best]) })
        and (if direction == -1 { is_at_most(numbers[best], other) })
    }

    if each.compare(numbers[best]) == direction { best = at }
  }

  numbers[best]
}

fn rounded(figure: Ratio, places: Ratio, rounding: Round) -> Ratio {
  if not places.is_whole() { fail Fault.fractional_places }
  figure.rounded(places.to_int() else fail Fault.too_large, rounding) catch ratio.PowerError(_) {
    fail Fault.too_large
  }
}

// The four operations on fractions, as they are taught, with nothing cancelled.
spec fn is_arithmetic(expr: Expr) -> Bool {
  match expr {
    :number(_) | :worked(_) => true
    :negate(a) => is_arithmetic(a)
    :add(a, b) | :subtract(a, b) | :multiply(a, b) | :divide(a, b) =>
      is_arithmetic(a) and is_arithmetic(b)
    else => false
  }
}

spec fn top(expr: Expr) -> Int {
  match expr {
    :number(figure) | :worked(figure) => figure.top.value()
    :negate(a) => -top(a)
    :add(a, b) => top(a) * bottom(b) + top(b) * bottom(a)
    :subtract(a, b) => top(a) * bottom(b) - top(b) * bottom(a)
    :multiply(a, b) => top(a) * top(b)
    :divide(a, b) => top(a) * bottom(b)
    else => 0
  }
}

spec fn bottom(expr: Expr) -> Int {
  match expr {
    :number(figure) | :worked(figure) => figure.bottom.value()
    :negate(a) => bottom(a)
    :add(a, b) | :subtract(a, b) | :multiply(a, b) => bottom(a) * bottom(b)
    :divide(a, b) => bottom(a) * top(b)
    else => 1
  }
}

// An operation has the same answer whether it starts from a and b in lowest terms, or from p/q and
// r/s.
proof fn any_form_will_do(a: Ratio, p: Int, q: Int, b: Ratio, r: Int, s: Int, answer: Ratio) {
  spec (t, u, v, w) = (a.top.value(), a.bottom.value(), b.top.value(), b.bottom.value())
  claim if a.is_exactly(p, q) and b.is_exactly(r, s) {
    (if answer.is_exactly(t * w + v * u, u * w) { answer.is_exactly(p * s + r * q, q * s) })
      and (if answer.is_exactly(t * w - v * u, u * w) { answer.is_exactly(p * s - r * q, q * s) })
      and (if answer.is_exactly(t * v, u * w) { answer.is_exactly(p * r, q * s) })
      and (if answer.is_exactly(t * w, u * v) { answer.is_exactly(p * s, q * r) })
  }

  same_fraction(answer, t * w + v * u, u * w, p * s + r * q, q * s)
  same_fraction(answer, t * w - v * u, u * w, p * s - r * q, q * s)
  same_fraction(answer, t * v, u * w, p * r, q * s)
  same_fraction(answer, t * w, u * v, p * s, q * r)
}

proof fn same_fraction(figure: Ratio, p: Int, q: Int, r: Int, s: Int) {
  claim if figure.is_exactly(p, q) and p * s == r * q and s != 0 { figure.is_exactly(r, s) }
}
