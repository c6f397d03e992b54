// Decides where a formula needs brackets.
part brackets_lemmas
part brackets_proof

import ./expression { Expr, Relation }

// What the reader sees, in the order that it's read in.
pub type Mark =
  | operand(Expr)  // A symbol, a figure or a function with its own brackets.
  | plus
  | minus
  | times
  | sign
  | relation(Relation)
  | connective(Connective)
  | denial
  | open
  | close
  | fraction  // What follows is above a bar, and after `bar` it's below it, as far as `end`.
  | bar
  | exponent  // What follows is raised, as far as `end`.
  | end

pub table Connective | word: Str {
  both               | "and"
  either             | "or"
}

// The marks for an expression. It's proved that they read back as the same value.
pub fn marks(expr: Expr) -> List<Mark> {
  claim result == written(expr)

  match expr {
    :add(left, right) => enclosed(marks(left), left.is_test())
      + [:plus]
      + enclosed(marks(right), right.is_test() or starts_with_sign(right))
    :subtract(left, right) =>
      enclosed(marks(left), left.is_test()) + [:minus] + enclosed(marks(right), is_loose(right))
    :multiply(left, right) => enclosed(marks(left), is_sum_or_test(left))
      + [:times]
      + enclosed(marks(right), is_loose(right))
    :negate(inner) => [Mark.sign] + enclosed(marks(inner), is_loose(inner))
    :divide(top, bottom) => [Mark.fraction] + marks(top) + [:bar] + marks(bottom) + [:end]
    :power(base, exponent) =>
      enclosed(marks(base), not is_single(base)) + [:exponent] + marks(exponent) + [:end]
    :compare(relation, left, right) => enclosed(marks(left), left.is_test())
      + [:relation(relation)]
      + enclosed(marks(right), right.is_test())
    :opposite(test) => [Mark.denial] + enclosed(marks(test), not is_operand(test))
    :all_of(tests) if not tests.is_empty() => joined(:both, tests)
    :any_of(tests) if not tests.is_empty() => joined(:either, tests)
    else => [:operand(expr)]
  }
}

fn joined(connective: Connective, tests: [Expr]) -> List<Mark> {
  claim result == written_tests(connective, tests, tests.size)

  var line = List<Mark>()
  for at, test in tests {
    if at > 0 { line.push(:connective(connective)) }
    line.append(enclosed(marks(test), is_mixed_with(connective, test)))
  }

  line
}

fn enclosed(take inner: List<Mark>, is_needed: Bool) -> List<Mark> {
  if is_needed { [Mark.open] + inner + [:close] } else { inner }
}

// An exponent belongs to just the symbol or the number before it.
fn is_single(expr: Expr) -> Bool { expr is :number(_) | :worked(_) | :value(_, _) | :index(_) }

fn is_operand(expr: Expr) -> Bool {
  is_single(expr) or expr is :words(_) | :truth(_) | :call(_, _)
}

fn is_sum_or_test(expr: Expr) -> Bool { expr is :add(_, _) | :subtract(_, _) or expr.is_test() }

// A reader needn't know whether "and" comes before "or", so a mixture always has brackets.
fn is_mixed_with(connective: Connective, test: Expr) -> Bool {
  if connective == :both { test is :any_of(_) } else { test is :all_of(_) }
}

// Two signs in a row, as in a − −b, would mean the right thing, but are easy to misread.
fn starts_with_sign(expr: Expr) -> Bool {
  match expr {
    :negate(_) => true
    :add(left, _) | :subtract(left, _) => starts_with_sign(left)
    :multiply(left, _) => not is_sum_or_test(left) and starts_with_sign(left)
    else => false
  }
}

// Whether an expression needs brackets after a minus, a times or a summation sign.
pub fn is_loose(expr: Expr) -> Bool { is_sum_or_test(expr) or starts_with_sign(expr) }
