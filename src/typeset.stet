// Lays an expression out as mathematics, with stacked fractions and raised powers.
import printf
import ./block { Block, beside, text }
import ./brackets
import ./expression { Expr, StepId }
import ./figures
import ./symbols { Symbols }

pub data Style { symbols: Symbols, places: figures.Places }

// The expression on one row.
pub fn Style.row(self, expr: Expr) -> Block { beside(@pieces(expr)) }

// The expression in pieces, between which a long row may be broken.
pub fn Style.pieces(self, expr: Expr) -> List<Block> {
  var pieces = List<Block>(), opened = List<Int>()

  // An operator or an opening bracket stays with the operand after it.
  var starts: List<Int> = [0]
  for mark in brackets.marks(expr) {
    if mark is :plus | :minus | :times { starts.push(pieces.size) }
    match mark {
      :plus => pieces.push(text(" + "))
      :minus => pieces.push(text(" − "))
      :times => pieces.push(text(" × "))
      :sign => pieces.push(text("−"))
      :open => {
        opened.push(pieces.size)
        pieces.push(text("("))
      }
      :close => {
        at = opened.pop() else panic("brackets are proved to match")
        inside = beside(pieces[at + 1..])
        pieces[at] = block.fence(:open_round, inside)
        pieces.push(block.fence(:close_round, inside))
      }
      :operand(operand) => {
        // A sign that touched a fraction's bar would look like a part of it.
        if operand is :divide(_, _) and pieces.last() == text("−") { pieces.push(text(" ")) }
        for at, piece in @operand_pieces(operand) {
          if at > 0 { starts.push(pieces.size) }
          pieces.push(piece)
        }
      }
    }
  }

  List.filled_by(
    starts.size,
    at => beside(pieces[starts[at]..(starts.get(at + 1) else pieces.size)]),
  )
}

fn Style.operand_pieces(self, expr: Expr) -> List<Block> {
  match expr {
    :number(number) => [text(figures.in_full(number))]
    :worked(number) => [text(figures.displayed(number, @places))]
    :words(words) => [text(quoted(words))]
    :truth(is_true) => [text(if is_true { "yes" } else { "no" })]
    :index(id) => [text(@symbols.of(:index(id)))]
    :value(id, subscripts) => [@symbol(id, subscripts)]
    :divide(top, bottom) => [block.fraction(@row(top), @row(bottom))]
    :power(base, exponent) => [block.raised(beside(@base(base)), @row(exponent))]
    :call(function, arguments) => {
      // Numbers have commas in them, so a comma can't separate them.
      var inside = joined(arguments.map(argument => @pieces(argument)), "; ")

      // The number of places in a rounding would look lost on a row of its own.
      if arguments is [_, :number(_)] { inside.push(beside(inside.split_off(inside.size - 2))) }
      after(function.name, bracketed(inside))
    }
    :compare(relation, left, right) => joined([@side(left), @side(right)], " {relation.sign} ")
    :all_of(tests) => joined(tests.map(test => @test(test, test is :any_of(_))), " and ")
    :any_of(tests) => joined(tests.map(test => @test(test, test is :all_of(_))), " or ")
    :opposite(test) => after("not ", @test(test, test.is_test()))
    :negate(_) | :add(_, _) | :subtract(_, _) | :multiply(_, _) => panic("these aren't operands")
  }
}

pub fn Style.symbol(self, id: StepId, subscripts: [Expr]) -> Block {
  if subscripts.is_empty() { return text(@symbols.of(:step(id))) }
  inside = beside(joined(subscripts.map(subscript => @pieces(subscript)), "; "))
  beside([
    text(@symbols.of(:step(id))),
    block.fence(:open_square, inside),
    inside,
    block.fence(:close_square, inside),
  ])
}

// An exponent belongs to just the symbol or the number before it.
fn Style.base(self, expr: Expr) -> List<Block> {
  is_single = expr is :number(_) | :worked(_) | :value(_, _) | :index(_)
  if is_single { @pieces(expr) } else { bracketed(@pieces(expr)) }
}

// An expression that is on one side of an equals sign.
pub fn Style.side(self, expr: Expr) -> List<Block> { @test(expr, expr.is_test()) }

// A reader needn't know whether "and" comes before "or", so a mixture always has brackets.
fn Style.test(self, expr: Expr, needs_brackets: Bool) -> List<Block> {
  if needs_brackets { bracketed(@pieces(expr)) } else { @pieces(expr) }
}

pub fn quoted(words: Str) -> Text {
  escaped = words.replace("\\", "\\\\").replace("\"", "\\\"")
  "\"{printf.replace_control_chars(escaped)}\""
}

pub fn bracketed(take pieces: List<Block>) -> List<Block> {
  inside = beside(pieces)
  last = pieces.size - 1
  pieces[0] = beside([block.fence(:open_round, inside), copy pieces[0]])
  pieces[last] = beside([copy pieces[last], block.fence(:close_round, inside)])
  pieces
}

// Puts words before the first piece.
pub fn after(words: Str, take pieces: List<Block>) -> List<Block> {
  pieces[0] = beside([text(words), copy pieces[0]])
  pieces
}

pub fn joined(parts: [List<Block>], separator: Str) -> List<Block> {
  var pieces = List<Block>()
  for at, part in parts {
    pieces.append(after(if at == 0 { "" } else { separator }, part))
  }

  pieces
}
