// Decides where a line of additions, subtractions and multiplications needs brackets.
part brackets_proof

import ./expression { Expr }

// What the reader sees, from left to right. An operand is anything that the layout keeps together,
// such as a symbol, a stacked fraction or a power.
pub type Mark = operand(Expr) | plus | minus | times | sign | open | close

// The marks for an expression. It's proved that they read back as the same value.
pub fn marks(expr: Expr) -> List<Mark> {
  claim result == written(expr)

  match expr {
    :add(left, right) => marks(left) + [:plus] + enclosed(marks(right), starts_with_sign(right))
    :subtract(left, right) => marks(left) + [:minus] + enclosed(marks(right), is_loose(right))
    :multiply(left, right) =>
      enclosed(marks(left), is_sum(left)) + [:times] + enclosed(marks(right), is_loose(right))
    :negate(inner) => [Mark.sign] + enclosed(marks(inner), is_loose(inner))
    else => [:operand(expr)]
  }
}

fn enclosed(take inner: List<Mark>, is_needed: Bool) -> List<Mark> {
  if is_needed { [Mark.open] + inner + [:close] } else { inner }
}

fn is_sum(expr: Expr) -> Bool { expr is :add(_, _) | :subtract(_, _) }

// Two signs in a row, as in a − −b, would mean the right thing, but are easy to misread.
fn starts_with_sign(expr: Expr) -> Bool {
  match expr {
    :negate(_) => true
    :add(left, _) | :subtract(left, _) => starts_with_sign(left)
    :multiply(left, _) => not is_sum(left) and starts_with_sign(left)
    else => false
  }
}

// Whether an expression needs brackets after a minus, a times or a summation sign.
pub fn is_loose(expr: Expr) -> Bool { is_sum(expr) or starts_with_sign(expr) }
