// The steps of the proof in brackets_proof.stet. Nothing here has to be trusted.
part of brackets

// The same as `marks`, without a limit on the length of a list.
spec fn written(expr: Expr) -> [Mark] {
  match expr {
    :add(left, right) => around(written(left), left.is_test())
      + [:plus]
      + around(written(right), right.is_test() or starts_with_sign(right))
    :subtract(left, right) =>
      around(written(left), left.is_test()) + [:minus] + around(written(right), is_loose(right))
    :multiply(left, right) => around(written(left), is_sum_or_test(left))
      + [:times]
      + around(written(right), is_loose(right))
    :negate(inner) => [Mark.sign] + around(written(inner), is_loose(inner))
    :divide(top, bottom) => [Mark.fraction] + written(top) + [:bar] + written(bottom) + [:end]
    :power(base, exponent) =>
      around(written(base), not is_single(base)) + [:exponent] + written(exponent) + [:end]
    :compare(relation, left, right) => around(written(left), left.is_test())
      + [:relation(relation)]
      + around(written(right), right.is_test())
    :opposite(test) => [Mark.denial] + around(written(test), not is_operand(test))
    :all_of(tests) if not tests.is_empty() => written_tests(:both, tests, tests.size)
    :any_of(tests) if not tests.is_empty() => written_tests(:either, tests, tests.size)
    else => [:operand(expr)]
  }
}

spec fn written_tests(connective: Connective, tests: [Expr], count: Int) -> [Mark] {
  if not 0 < count <= tests.size { return [] }
  last = around(written(tests[count - 1]), is_mixed_with(connective, tests[count - 1]))
  if count == 1 {
    last
  } else {
    written_tests(connective, tests, count - 1) + [:connective(connective)] + last
  }
}

spec fn around(inner: [Mark], is_needed: Bool) -> [Mark] {
  if is_needed { [Mark.open] + inner + [:close] } else { inner }
}

spec fn parts(expr: Expr) -> Int {
  claim result > 0

  match expr {
    :negate(a) | :opposite(a) => 1 + parts(a)
    :add(a, b)
      | :subtract(a, b)
      | :multiply(a, b)
      | :divide(a, b)
      | :power(a, b)
      | :compare(_, a, b) => 1 + parts(a) + parts(b)
    :all_of(tests) | :any_of(tests) => 1 + parts_of_tests(tests, tests.size)
    else => 1
  }
}

spec fn parts_of_tests(tests: [Expr], count: Int) -> Int {
  claim result >= 0

  if 0 < count <= tests.size {
    parts_of_tests(tests, count - 1) + parts(tests[count - 1])
  } else {
    0
  }
}

// How tightly some marks hold together, from the tightest. They can also stand where looser ones
// can.
type Level = single | operand | product | sum | clause | tests(Connective)

spec fn level_of(expr: Expr) -> Level {
  match expr {
    :number(_) | :worked(_) | :value(_, _) | :index(_) => :single
    :words(_) | :truth(_) | :call(_, _) => :operand
    :multiply(_, _) | :negate(_) | :divide(_, _) | :power(_, _) => :product
    :add(_, _) | :subtract(_, _) => :sum
    :compare(_, _, _) | :opposite(_) => :clause
    :all_of(_) => :tests(:both)
    :any_of(_) => :tests(:either)
  }
}

spec fn Level.rank(self) -> Int {
  match self {
    :single => 0
    :operand => 1
    :product => 2
    :sum => 3
    :clause => 4
    :tests(_) => 5
  }
}

spec fn Level.fits(self, wanted: Level) -> Bool { self == wanted or @rank() < wanted.rank() }

spec fn Row.is_ready_for(self, level: Level) -> Bool {
  match level {
    :single | :operand => @wants_operand()
    :product => @wants_operand() and not @is_denied
    :sum => @wants_operand() and not @is_denied and @product == 1
    :clause => self == new_row(@earlier)
    :tests(connective) => self == new_row(@earlier) and @earlier.allows(connective)
  }
}

// Says that the reader has taken in one more value, and has disturbed nothing that binds more
// loosely.
spec fn has_read(before: Reader, after: Reader, value: Int, level: Level, world: World) -> Bool {
  (a, b) = (before.row, after.row)
  is_same_clause = b.earlier == a.earlier and b.left == a.left and b.is_denied == a.is_denied
  after.is_lost == before.is_lost
    and after.aside == before.aside
    and not b.wants_operand()
    and match level {
      :single => b == Row { ..a, factor: value, place: :after_single }
      :operand => b == Row { ..a, factor: value, place: b.place }
      :product =>
        is_same_clause and b.total == a.total and b.product * b.factor == a.product * value
      :sum => is_same_clause and b.sum() == a.total + value
      :clause => b.earlier == a.earlier and b.clause(world) == value
      :tests(connective) => b.earlier.allows(connective) and b.value(world) == a.earlier.then(value)
    }
}

proof fn loosens(
  before: Reader,
  after: Reader,
  value: Int,
  level: Level,
  wanted: Level,
  world: World,
) {
  require level.fits(wanted), before.row.is_ready_for(wanted)
  claim before.row.is_ready_for(level)
  claim if has_read(before, after, value, level, world) {
    has_read(before, after, value, wanted, world)
  }
}

proof fn reads_then(reader: Reader, first: [Mark], mark: Mark, world: World) {
  claim read_all(reader, first + [mark], world)
    == read_mark(read_all(reader, first, world), mark, world)
}

proof fn reads_joined(reader: Reader, first: [Mark], mark: Mark, second: [Mark], world: World) {
  claim read_all(reader, first + [mark] + second, world)
    == read_all(read_mark(read_all(reader, first, world), mark, world), second, world)
}

proof fn reads_after(reader: Reader, mark: Mark, rest: [Mark], world: World) {
  claim read_all(reader, [mark] + rest, world)
    == read_all(read_mark(reader, mark, world), rest, world)
}

// An expression that has a row to itself.
proof fn reads_whole(reader: Reader, expr: Expr, world: World) {
  require reader.row == new_row(:nothing)

  spec end = read_all(reader, written(expr), world)
  claim end.is_lost == reader.is_lost and end.aside == reader.aside and not end.row.wants_operand()
  claim end.row.value(world) == meaning(expr, world)

  decreases (parts(expr), 2)

  reads_bare(reader, expr, world)
}

proof fn reads_around(reader: Reader, expr: Expr, is_needed: Bool, wanted: Level, world: World) {
  require reader.row.is_ready_for(wanted), is_needed or level_of(expr).fits(wanted)

  spec end = read_all(reader, around(written(expr), is_needed), world)
  claim has_read(reader, end, meaning(expr, world), wanted, world)

  decreases (parts(expr), 3)

  if is_needed {
    loosens(reader, end, meaning(expr, world), :single, wanted, world)
    reads_after(reader, :open, written(expr), world)
    reads_whole(read_mark(reader, :open, world), expr, world)
    reads_then(reader, [Mark.open] + written(expr), :close, world)
    prove has_read(reader, end, meaning(expr, world), :single, world)
  } else {
    loosens(reader, end, meaning(expr, world), level_of(expr), wanted, world)
    reads_bare(reader, expr, world)
  }
}

proof fn reads_bare(reader: Reader, expr: Expr, world: World) {
  require reader.row.is_ready_for(level_of(expr))
  claim has_read(
    reader,
    read_all(reader, written(expr), world),
    meaning(expr, world),
    level_of(expr),
    world,
  )
  decreases (parts(expr), 1)

  match expr {
    :add(left, right) => {
      reads_around(reader, left, left.is_test(), :sum, world)
      reads_on(
        reader,
        around(written(left), left.is_test()),
        :plus,
        right,
        right.is_test() or starts_with_sign(right),
        :sum,
        world,
      )
    }
    :subtract(left, right) => {
      reads_around(reader, left, left.is_test(), :sum, world)
      reads_on(
        reader,
        around(written(left), left.is_test()),
        :minus,
        right,
        is_loose(right),
        :product,
        world,
      )
    }
    :multiply(left, right) => {
      reads_around(reader, left, is_sum_or_test(left), :product, world)
      reads_on(
        reader,
        around(written(left), is_sum_or_test(left)),
        :times,
        right,
        is_loose(right),
        :product,
        world,
      )
    }
    :compare(relation, left, right) => {
      reads_around(reader, left, left.is_test(), :sum, world)
      reads_on(
        reader,
        around(written(left), left.is_test()),
        :relation(relation),
        right,
        right.is_test(),
        :sum,
        world,
      )
    }
    :negate(inner) => reads_on(reader, [], :sign, inner, is_loose(inner), :product, world)
    :opposite(test) => reads_on(reader, [], :denial, test, not is_operand(test), :operand, world)
    :divide(top, bottom) => {
      first = [Mark.fraction] + written(top)
      reads_after(reader, :fraction, written(top), world)
      reads_whole(read_mark(reader, :fraction, world), top, world)
      reads_to_end(reader, first, :bar, bottom, world)
    }
    :power(base, exponent) => {
      reads_around(reader, base, not is_single(base), :single, world)
      reads_to_end(reader, around(written(base), not is_single(base)), :exponent, exponent, world)
    }
    :all_of(tests) if not tests.is_empty() => reads_tests(reader, :both, tests, tests.size, world)
    :any_of(tests) if not tests.is_empty() => reads_tests(reader, :either, tests, tests.size, world)
    else => reads_then(reader, [], :operand(expr), world)
  }
}

// The reader goes on through an operator and what follows it.
proof fn reads_on(
  reader: Reader,
  first: [Mark],
  mark: Mark,
  expr: Expr,
  is_needed: Bool,
  wanted: Level,
  world: World,
) {
  spec middle = read_mark(read_all(reader, first, world), mark, world)

  require middle.row.is_ready_for(wanted), is_needed or level_of(expr).fits(wanted)

  spec end = read_all(reader, first + [mark] + around(written(expr), is_needed), world)
  claim has_read(middle, end, meaning(expr, world), wanted, world)

  decreases (parts(expr), 4)

  reads_around(middle, expr, is_needed, wanted, world)
}

// The same for what is below a bar or raised.
proof fn reads_to_end(reader: Reader, first: [Mark], mark: Mark, expr: Expr, world: World) {
  spec middle = read_mark(read_all(reader, first, world), mark, world)

  require middle.row == new_row(:nothing)

  spec inner = read_all(middle, written(expr), world)
  claim read_all(reader, first + [mark] + written(expr) + [Mark.end], world)
    == inner.leaving(:end, world)
  claim inner.is_lost == middle.is_lost and inner.aside == middle.aside
  claim inner.row.value(world) == meaning(expr, world)

  decreases (parts(expr), 4)

  reads_joined(reader, first, mark, written(expr), world)
  reads_whole(middle, expr, world)
}

proof fn reads_tests(
  reader: Reader,
  connective: Connective,
  tests: [Expr],
  count: Int,
  world: World,
) {
  require 0 < count <= tests.size, reader.row.is_ready_for(:tests(connective))

  spec end = read_all(reader, written_tests(connective, tests, count), world)
  claim has_read(
    reader,
    end,
    meaning_of_tests(connective, tests, count, world),
    :tests(connective),
    world,
  )

  decreases (parts_of_tests(tests, count), 5)

  last = tests[count - 1]
  if count == 1 {
    reads_around(reader, last, is_mixed_with(connective, last), :tests(connective), world)
  } else {
    reads_tests(reader, connective, tests, count - 1, world)
    reads_on(
      reader,
      written_tests(connective, tests, count - 1),
      :connective(connective),
      last,
      is_mixed_with(connective, last),
      :tests(connective),
      world,
    )
  }
}
