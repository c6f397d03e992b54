// Says what the marks mean, and proves that they mean what the code does.
part of brackets

// Gives each operand a value. The claims hold for all of them, and an identity of sums and products
// that holds for all whole numbers holds for fractions too.
type Operands = Map<Expr, Int>

// The value that the code means.
spec fn meaning(expr: Expr, operands: Operands) -> Int {
  match expr {
    :add(left, right) => meaning(left, operands) + meaning(right, operands)
    :subtract(left, right) => meaning(left, operands) - meaning(right, operands)
    :multiply(left, right) => meaning(left, operands) * meaning(right, operands)
    :negate(inner) => -meaning(inner, operands)
    else => operands.get(expr) else 0
  }
}

// A reader who goes from left to right, and multiplies before adding. They keep the total of the
// finished terms and the product so far, and put both aside at an opening bracket.
spec data Reader { total: Int, product: Int, aside: Aside, wants_operand: Bool, is_lost: Bool }
spec type Aside = nothing | outer(Int, Int, Aside)

spec fn read_mark(reader: Reader, mark: Mark, operands: Operands) -> Reader {
  is_lost = reader.is_lost or reader.wants_operand != (mark is :operand(_) | :sign | :open)
  next = Reader { ..reader, wants_operand: mark is not :operand(_) | :close, is_lost }
  match mark {
    :operand(expr) => Reader { ..next, product: reader.product * (operands.get(expr) else 0) }
    :sign => Reader { ..next, product: -reader.product }
    :times => next
    :plus => Reader { ..next, total: reader.total + reader.product, product: 1 }
    :minus => Reader { ..next, total: reader.total + reader.product, product: -1 }
    :open => Reader {
      ..next,
      total: 0,
      product: 1,
      aside: :outer(reader.total, reader.product, reader.aside),
    }
    :close => match reader.aside {
      :outer(total, product, aside) => Reader {
        ..next,
        total,
        product: product * (reader.total + reader.product),
        aside,
      }
      :nothing => Reader { ..next, is_lost: true }
    }
  }
}

spec fn read_all(reader: Reader, line: [Mark], operands: Operands) -> Reader {
  last = line.last() else return reader
  read_mark(read_all(reader, line[..line.size - 1], operands), last, operands)
}

// The same as `marks`, without a limit on the length of a list.
spec fn written(expr: Expr) -> [Mark] {
  match expr {
    :add(left, right) => written(left) + [:plus] + around(written(right), starts_with_sign(right))
    :subtract(left, right) => written(left) + [:minus] + around(written(right), is_loose(right))
    :multiply(left, right) =>
      around(written(left), is_sum(left)) + [:times] + around(written(right), is_loose(right))
    :negate(inner) => [Mark.sign] + around(written(inner), is_loose(inner))
    else => [:operand(expr)]
  }
}

spec fn around(inner: [Mark], is_needed: Bool) -> [Mark] {
  if is_needed { [Mark.open] + inner + [:close] } else { inner }
}

// Brackets are dropped only where the meaning stays the same: the line is well formed, and a reader
// gets the code's value from it, whatever the operands are.
pub proof fn reads_back(expr: Expr, operands: Operands) {
  spec start = Reader { total: 0, product: 1, aside: :nothing, wants_operand: true, is_lost: false }
  spec end = read_all(start, marks(expr), operands)
  claim not end.is_lost and not end.wants_operand and end.aside is :nothing
  claim end.total + end.product == meaning(expr, operands)

  reads_from(start, expr, operands)
}

// Says that the reader has taken in one more value, as a factor or else as a run of terms.
spec fn has_read(before: Reader, after: Reader, value: Int, is_factor: Bool) -> Bool {
  after.is_lost == before.is_lost
    and not after.wants_operand
    and after.aside == before.aside
    and (if is_factor {
      after.total == before.total and after.product == before.product * value
    })
    and (if before.product == 1 { after.total + after.product == before.total + value })
}

proof fn reads_in_parts(reader: Reader, first: [Mark], second: [Mark], operands: Operands) {
  claim read_all(reader, first + second, operands)
    == read_all(read_all(reader, first, operands), second, operands)
}

proof fn reads_around(reader: Reader, expr: Expr, is_needed: Bool, operands: Operands) {
  require reader.wants_operand
  claim has_read(
    reader,
    read_all(reader, around(written(expr), is_needed), operands),
    meaning(expr, operands),
    is_needed or not is_sum(expr),
  )
  decreases (written(expr).size, 1)

  if is_needed {
    reads_in_parts(reader, [Mark.open], written(expr), operands)
    reads_from(read_all(reader, [Mark.open], operands), expr, operands)
  } else {
    reads_from(reader, expr, operands)
  }
}

proof fn reads_from(reader: Reader, expr: Expr, operands: Operands) {
  require reader.wants_operand
  claim has_read(
    reader,
    read_all(reader, written(expr), operands),
    meaning(expr, operands),
    not is_sum(expr),
  )
  decreases (written(expr).size, 0)

  match expr {
    :add(left, right) => {
      reads_from(reader, left, operands)
      reads_joined(
        reader,
        written(left),
        :plus,
        around(written(right), starts_with_sign(right)),
        operands,
      )
      reads_around(
        read_mark(read_all(reader, written(left), operands), :plus, operands),
        right,
        starts_with_sign(right),
        operands,
      )
    }
    :subtract(left, right) => {
      reads_from(reader, left, operands)
      reads_joined(reader, written(left), :minus, around(written(right), is_loose(right)), operands)
      reads_around(
        read_mark(read_all(reader, written(left), operands), :minus, operands),
        right,
        is_loose(right),
        operands,
      )
    }
    :multiply(left, right) => {
      first = around(written(left), is_sum(left))
      reads_around(reader, left, is_sum(left), operands)
      reads_joined(reader, first, :times, around(written(right), is_loose(right)), operands)
      reads_around(
        read_mark(read_all(reader, first, operands), :times, operands),
        right,
        is_loose(right),
        operands,
      )
    }
    :negate(inner) => {
      reads_joined(reader, [], :sign, around(written(inner), is_loose(inner)), operands)
      reads_around(read_mark(reader, :sign, operands), inner, is_loose(inner), operands)
    }
    else => {}
  }
}

proof fn reads_joined(
  reader: Reader,
  first: [Mark],
  mark: Mark,
  second: [Mark],
  operands: Operands,
) {
  claim read_all(reader, first + [mark] + second, operands)
    == read_all(read_mark(read_all(reader, first, operands), mark, operands), second, operands)
}
