// Says what the marks mean, and proves that they mean what the code does.
part of brackets

// Gives a value to each operand, and to each quotient, power and comparison of two values. The
// claims hold for all of them, so they rest on no law of those three. An identity of sums and
// products that holds for all whole numbers holds for fractions too. A test is false if its value
// is 0.
spec data World { operands: Map<Expr, Int>, operations: SpecMap<Operation, Int> }
spec type Operation = quotient(Int, Int) | power(Int, Int) | comparison(Relation, Int, Int)

spec fn World.operand(self, expr: Expr) -> Int { @operands.get(expr) else 0 }
spec fn World.result(self, operation: Operation) -> Int { @operations.get(operation) else 0 }

spec fn denied(value: Int) -> Int {
  if value == 0 { 1 } else { 0 }
}

spec fn connected(connective: Connective, first: Int, second: Int) -> Int {
  is_settled = if connective == :both { first == 0 } else { first != 0 }
  if is_settled { first } else { second }
}

// The value that the code means.
spec fn meaning(expr: Expr, world: World) -> Int {
  match expr {
    :add(left, right) => meaning(left, world) + meaning(right, world)
    :subtract(left, right) => meaning(left, world) - meaning(right, world)
    :multiply(left, right) => meaning(left, world) * meaning(right, world)
    :negate(inner) => -meaning(inner, world)
    :divide(top, bottom) => world.result(:quotient(meaning(top, world), meaning(bottom, world)))
    :power(base, exponent) => world.result(:power(meaning(base, world), meaning(exponent, world)))
    :compare(relation, left, right) =>
      world.result(:comparison(relation, meaning(left, world), meaning(right, world)))
    :opposite(test) => denied(meaning(test, world))
    :all_of(tests) if not tests.is_empty() => meaning_of_tests(:both, tests, tests.size, world)
    :any_of(tests) if not tests.is_empty() => meaning_of_tests(:either, tests, tests.size, world)
    else => world.operand(expr)
  }
}

// Of the first `count` tests.
spec fn meaning_of_tests(connective: Connective, tests: [Expr], count: Int, world: World) -> Int {
  if not 0 < count <= tests.size { return 0 }
  last = meaning(tests[count - 1], world)
  if count == 1 {
    last
  } else {
    connected(connective, meaning_of_tests(connective, tests, count - 1, world), last)
  }
}

// A reader who goes from left to right, and who puts their row aside at an opening bracket, a
// fraction or an exponent. They're lost wherever two readers might disagree.
spec data Reader { row: Row, aside: Aside, is_lost: Bool }
spec type Aside = nothing | outer(Row, Inside, Aside)
spec type Inside = brackets | top | bottom(Int) | exponent

// In `a and b < c + d × e`, these hold a, b, c, d and e.
spec data Row {
  earlier: Earlier,
  left: Left,
  total: Int,
  product: Int,
  factor: Int,
  is_denied: Bool,
  place: Place,
}

spec type Earlier = nothing | tests(Connective, Int)
spec type Left = nothing | side(Relation, Int)

// Only a single symbol or number, or a closing bracket, can take an exponent.
spec type Place = start | after_operator | after_single | after_other

spec fn new_row(earlier: Earlier) -> Row {
  Row { earlier, left: :nothing, total: 0, product: 1, factor: 0, is_denied: false, place: :start }
}

spec fn Row.wants_operand(self) -> Bool { @place is :start | :after_operator }
spec fn Row.sum(self) -> Int { @total + @product * @factor }

// The value since the last "and" or "or".
spec fn Row.clause(self, world: World) -> Int {
  if @is_denied { return denied(@sum()) }
  if @left is :side(relation, left) {
    world.result(:comparison(relation, left, @sum()))
  } else {
    @sum()
  }
}

spec fn Earlier.then(self, value: Int) -> Int {
  if self is :tests(connective, first) { connected(connective, first, value) } else { value }
}

spec fn Earlier.allows(self, connective: Connective) -> Bool {
  if self is :tests(other, _) { other == connective } else { true }
}

spec fn Row.value(self, world: World) -> Int { @earlier.then(@clause(world)) }

// This rules out `a < b < c`, `a and b or c`, `not a = b`, and an exponent on a fraction or a
// power.
spec fn Row.allows(self, mark: Mark) -> Bool {
  match mark {
    :operand(_) | :open => @wants_operand()
    :sign | :fraction => @wants_operand() and not @is_denied
    :denial => @place is :start
    :plus | :minus | :times => not @wants_operand() and not @is_denied
    :exponent => @place is :after_single and not @is_denied
    :relation(_) => not @wants_operand() and not @is_denied and @left is :nothing
    :connective(connective) => not @wants_operand() and @earlier.allows(connective)
    :close | :bar | :end => not @wants_operand()
  }
}

spec fn Reader.entering(self, inside: Inside) -> Reader {
  Reader { ..self, row: new_row(:nothing), aside: :outer(@row, inside, @aside) }
}

spec fn Reader.with_factor(self, factor: Int, place: Place) -> Reader {
  Reader { ..self, row: Row { ..@row, factor, place } }
}

spec fn Reader.leaving(self, mark: Mark, world: World) -> Reader {
  :outer(row, inside, aside) = @aside else return Reader { ..self, is_lost: true }
  (value, outer) = (@row.value(world), Reader { ..self, row, aside })
  match (inside, mark) {
    (:brackets, :close) => outer.with_factor(value, :after_single)
    (:top, :bar) => outer.entering(:bottom(value))
    (:bottom(top), :end) => outer.with_factor(world.result(:quotient(top, value)), :after_other)
    (:exponent, :end) => outer.with_factor(world.result(:power(row.factor, value)), :after_other)
    else => Reader { ..self, is_lost: true }
  }
}

spec fn read_mark(reader: Reader, mark: Mark, world: World) -> Reader {
  row = reader.row
  if not row.allows(mark) { return Reader { ..reader, is_lost: true } }
  next = Row { ..row, place: :after_operator }
  match mark {
    :operand(expr) => {
      is_single = expr is :number(_) | :worked(_) | :value(_, _) | :index(_)
      reader.with_factor(world.operand(expr), if is_single { :after_single } else { :after_other })
    }
    :sign => Reader { ..reader, row: Row { ..next, product: -row.product } }
    :times => Reader { ..reader, row: Row { ..next, product: row.product * row.factor } }
    :plus => Reader { ..reader, row: Row { ..next, total: row.sum(), product: 1 } }
    :minus => Reader { ..reader, row: Row { ..next, total: row.sum(), product: -1 } }
    :relation(relation) => Reader {
      ..reader,
      row: Row { ..next, left: :side(relation, row.sum()), total: 0, product: 1 },
    }
    :denial => Reader { ..reader, row: Row { ..next, is_denied: true } }
    :connective(connective) => Reader {
      ..reader,
      row: new_row(:tests(connective, row.value(world))),
    }
    :open => reader.entering(:brackets)
    :fraction => reader.entering(:top)
    :exponent => reader.entering(:exponent)
    :close | :bar | :end => reader.leaving(mark, world)
  }
}

spec fn read_all(reader: Reader, line: [Mark], world: World) -> Reader {
  last = line.last() else return reader
  read_mark(read_all(reader, line[..line.size - 1], world), last, world)
}

// Brackets are dropped only where the meaning stays the same: the formula is well formed, and a
// reader gets the code's value from it, whatever the operands are.
pub proof fn reads_back(expr: Expr, world: World) {
  spec start = Reader { row: new_row(:nothing), aside: :nothing, is_lost: false }
  spec end = read_all(start, marks(expr), world)
  claim not end.is_lost and not end.row.wants_operand() and end.aside is :nothing
  claim end.row.value(world) == meaning(expr, world)

  reads_whole(start, expr, world)
}
