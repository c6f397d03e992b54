// The mathematics that a sheet is written in. Nothing here knows about Python or about layout.
import ./ratio { Ratio }

// Which step of the method gives a value. A variable that the code reuses has several.
pub type StepId = distinct Int

// Which counter, such as i, runs through a list. Counters start at 1.
pub type IndexId = distinct Int

// A negative number is written as the negation of one of these, so that its sign gets brackets.
pub type Unsigned = Ratio where not it.is_negative()

pub type Expr =
  | number(Unsigned)  // A number from the code or the example, which is displayed in full.
  | worked(Unsigned)  // A number that was worked out, which may be rounded for display.
  | words(Text)
  | truth(Bool)
  | value(StepId, List<Expr>)  // The list has its subscripts.
  | index(IndexId)
  | negate(Expr)
  | add(Expr, Expr)
  | subtract(Expr, Expr)
  | multiply(Expr, Expr)
  | divide(Expr, Expr)
  | power(Expr, Expr)
  | call(Function, List<Expr>)
  | compare(Relation, Expr, Expr)
  | all_of(List<Expr>)  // These two stop at the first test that settles the answer, as Python does.
  | any_of(List<Expr>)
  | opposite(Expr)

pub table Function | meaning: Str {
  min              | "min(a; b) is the smallest of its values."
  max              | "max(a; b) is the largest of its values."
  abs              | "abs(x) is x without its sign."
  mod              | "mod(a; b) is what is left when a is divided by b. It has the sign of b."
  floor            | "floor(x) is the largest whole number that is not above x."
  ceiling          | "ceiling(x) is the smallest whole number that is not below x."
  whole_part       | "whole_part(x) is x without its decimals."
  round_half_even  | "round_half_even(x; p) is x to p decimal places. A tie goes to the even digit."
  round_half_up    | "round_half_up(x; p) is x to p decimal places. A tie goes away from zero."
  round_half_down  | "round_half_down(x; p) is x to p decimal places. A tie goes toward zero."
  round_up         | "round_up(x; p) is x to p decimal places, always going away from zero."
  round_down       | "round_down(x; p) is x to p decimal places, always going toward zero."
  round_ceiling    | "round_ceiling(x; p) is x to p decimal places, never going below x."
  round_floor      | "round_floor(x; p) is x to p decimal places, never going above x."
}

pub table Relation | sign: Str {
  equal            | "="
  unequal          | "≠"
  less             | "<"
  at_most          | "≤"
  greater          | ">"
  at_least         | "≥"
}

table contrary(relation: Relation) -> Relation {
  :equal    => :unequal
  :unequal  => :equal
  :less     => :at_least
  :at_most  => :greater
  :greater  => :at_most
  :at_least => :less
}

pub fn exact(number: Ratio) -> Expr {
  if number.is_negative() { :negate(:number(number.abs())) } else { :number(number) }
}

pub fn whole(number: Int) -> Expr { exact(ratio.whole(number)) }

// The value of a whole number that is written out.
pub fn Expr.to_int(self) -> Int? {
  match self {
    :number(number) => number.to_int()
    :negate(:number(number)) => number.negated().to_int()
    else => none
  }
}

// Adds a whole number, and joins it to one that is already added, so that i − 1 + 1 is just i.
pub fn Expr.plus(self, amount: Int) -> Expr { @shifted(ratio.whole(amount)) }

pub fn Expr.shifted(self, amount: Ratio) -> Expr {
  match self {
    :number(number) => exact(number.plus(amount))
    :negate(:number(number)) => exact(amount.minus(number))
    :add(base, :number(number)) => base.shifted(amount.plus(number))
    :subtract(base, :number(number)) => base.shifted(amount.minus(number))
    _ if amount.is_zero() => self
    _ if amount.is_negative() => :subtract(self, :number(amount.abs()))
    else => :add(self, :number(amount))
  }
}

pub fn Expr.at(self, index: IndexId, position: Expr) -> Expr { @substituted([index], [position]) }

// These three leave out a 0 or a 1 that a total starts from, and tidy a counter's offset.
pub fn sum(left: Expr, right: Expr) -> Expr {
  if left == whole(0) { return right }
  if is_counter(left) and right is :number(number) {
    left.shifted(number)
  } else {
    :add(left, right)
  }
}

pub fn difference(left: Expr, right: Expr) -> Expr {
  if left == whole(0) { return :negate(right) }
  if is_counter(left) and right is :number(number) {
    left.shifted(number.negated())
  } else {
    :subtract(left, right)
  }
}

pub fn product(left: Expr, right: Expr) -> Expr {
  if left == whole(1) { right } else { :multiply(left, right) }
}

pub fn is_counter(expr: Expr) -> Bool {
  expr is :index(_) | :add(:index(_), :number(_)) | :subtract(:index(_), :number(_))
}

// Replaces each of the counters by its position, all at once.
pub fn Expr.substituted(self, indexes: [IndexId], positions: [Expr]) -> Expr {
  @rewritten(part => if part is :index(id) { positions[try indexes.find(id)] } else { none })
}

pub fn Expr.replaced(self, unwanted: Expr, other: Expr) -> Expr {
  @rewritten(part => if part == unwanted { other } else { none })
}

pub fn Expr.has_part(self, wanted: Expr) -> Bool {
  var is_found = false
  @each_part(part => { is_found = is_found or part == wanted })
  is_found
}

pub fn Expr.is_test(self) -> Bool {
  self is :compare(_, _, _) | :all_of(_) | :any_of(_) | :opposite(_)
}

pub fn Expr.negated(self) -> Expr {
  match self {
    :truth(is_true) => :truth(not is_true)
    :compare(relation, left, right) => :compare(contrary(relation), left, right)
    :opposite(test) => test
    else => :opposite(self)
  }
}

pub fn all(tests: [Expr]) -> Expr {
  parts = tests
    .filter(test => test != :truth(true))
    .flat_map(test => if test is :all_of(inner) { inner } else { [test] })
  match parts {
    [] => :truth(true)
    [only] => only
    else => :all_of(parts)
  }
}

pub fn any(tests: [Expr]) -> Expr {
  parts = tests
    .filter(test => test != :truth(false))
    .flat_map(test => if test is :any_of(inner) { inner } else { [test] })
  match parts {
    [] => :truth(false)
    [only] => only
    else => :any_of(parts)
  }
}

// Replaces each outermost part for which `replacement` has an answer.
pub fn Expr.rewritten<E>(self, replacement: fn(Expr) -> Expr? fails E) -> Expr {
  if replacement(self) is some(replaced) { return replaced }
  match self {
    :number(_) | :worked(_) | :words(_) | :truth(_) | :index(_) => self
    :value(id, subscripts) => :value(id, subscripts.map(each => each.rewritten(replacement)))
    :negate(a) => :negate(a.rewritten(replacement))
    :add(a, b) => :add(a.rewritten(replacement), b.rewritten(replacement))
    :subtract(a, b) => :subtract(a.rewritten(replacement), b.rewritten(replacement))
    :multiply(a, b) => :multiply(a.rewritten(replacement), b.rewritten(replacement))
    :divide(a, b) => :divide(a.rewritten(replacement), b.rewritten(replacement))
    :power(a, b) => :power(a.rewritten(replacement), b.rewritten(replacement))
    :call(function, arguments) =>
      :call(function, arguments.map(each => each.rewritten(replacement)))
    :compare(relation, a, b) =>
      :compare(relation, a.rewritten(replacement), b.rewritten(replacement))
    :all_of(tests) => :all_of(tests.map(each => each.rewritten(replacement)))
    :any_of(tests) => :any_of(tests.map(each => each.rewritten(replacement)))
    :opposite(a) => :opposite(a.rewritten(replacement))
  }
}

// Calls `visit` on the expression, and on everything inside it.
pub fn Expr.each_part(self, visit: fn(Expr)) {
  visit(self)
  match self {
    :number(_) | :worked(_) | :words(_) | :truth(_) | :index(_) => {}
    :negate(a) | :opposite(a) => a.each_part(visit)
    :add(a, b)
        | :subtract(a, b)
        | :multiply(a, b)
        | :divide(a, b)
        | :power(a, b)
        | :compare(_, a, b) => {
      a.each_part(visit)
      b.each_part(visit)
    }
    :value(_, parts) | :call(_, parts) | :all_of(parts) | :any_of(parts) => for part in parts {
      part.each_part(visit)
    }
  }
}
