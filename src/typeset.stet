// Lays an expression out as mathematics, with stacked fractions and raised powers.
import unicode
import ./block { Block, beside, text }
import ./brackets { Mark }
import ./expression { Expr, StepId }
import ./figures
import ./symbols { Symbols }

pub data Style { symbols: Symbols, places: figures.Places }

// The expression on one row.
pub fn Style.row(self, expr: Expr) -> Block { beside(@pieces(expr)) }

// The expression in pieces, between which a long row may be broken.
pub fn Style.pieces(self, expr: Expr) -> List<Block> {
  var at = 0
  @run(brackets.marks(expr), edit at)
}

// Draws the marks from `at` on, and goes past the bracket, the bar or the end that closes them.
fn Style.run(self, marks: [Mark], edit at: Int) -> List<Block> {
  var pieces = List<Block>()
  var lead = ""  // An operator stays with the operand after it.
  while marks.get(at) is some(mark) {
    at += 1
    var operand = List<Block>()
    match mark {
      :plus => lead += " + "
      :minus => lead += " − "
      :times => lead += " × "
      :sign => lead += "−"
      :relation(relation) => lead += " {relation.sign} "
      :connective(connective) => lead += " {connective.word} "
      :denial => lead += "not "
      :operand(expr) => operand = @operand_pieces(expr)
      :open => operand = bracketed(@run(marks, edit at))
      :fraction => {
        // A sign that touched the bar would look like a part of it.
        if lead.ends_with("−") { lead += " " }
        top = beside(@run(marks, edit at))
        operand = [block.fraction(top, beside(@run(marks, edit at)))]
      }
      :close | :bar | :end => break
      :exponent => panic("an exponent is proved to follow its base")
    }

    if operand.is_empty() { continue }
    if marks.get(at) is some(:exponent) {
      at += 1
      operand = [block.raised(beside(operand), beside(@run(marks, edit at)))]
    }

    pieces.append(after(replace(edit lead, ""), operand))
  }

  pieces
}

fn Style.operand_pieces(self, expr: Expr) -> List<Block> {
  match expr {
    :number(number) => [text(figures.in_full(number))]
    :worked(number) => [text(figures.displayed(number, @places))]
    :words(words) => [text(quoted(words))]
    :truth(is_true) => [text(if is_true { "yes" } else { "no" })]
    :index(id) => [text(@symbols.of(:index(id)))]
    :value(id, subscripts) => [@symbol(id, subscripts)]
    :call(function, arguments) => {
      // Numbers have commas in them, so a comma can't separate them.
      var inside = joined(arguments.map(argument => @pieces(argument)), "; ")

      // The number of places in a rounding would look lost on a row of its own.
      if arguments is [_, :number(_)] { inside.push(beside(inside.split_off(inside.size - 2))) }
      after(function.name, bracketed(inside))
    }
    else => panic("the others are made of several marks")
  }
}

pub fn Style.symbol(self, id: StepId, subscripts: [Expr]) -> Block {
  if subscripts.is_empty() { return text(@symbols.of(:step(id))) }
  inside = beside(joined(subscripts.map(subscript => @pieces(subscript)), "; "))
  beside([
    text(@symbols.of(:step(id))),
    block.fence(:open_square, inside),
    inside,
    block.fence(:close_square, inside),
  ])
}

// An expression that is on one side of an equals sign.
pub fn Style.side(self, expr: Expr) -> List<Block> {
  if expr.is_test() { bracketed(@pieces(expr)) } else { @pieces(expr) }
}

// A character that can't be seen, or that could pass for a space, is written by its number.
pub fn quoted(words: Str) -> Text {
  var escaped = ""
  for char in words.chars {
    is_hidden = char.is_unsafe_to_print()
      or unicode.is_default_ignorable(char)
      or (unicode.category(char).label == "Zs" and char != ' ')
    if char is '\\' | '"' { escaped.push('\\') }
    if is_hidden { escaped.add("\\u\{{Int(char).hex(1)}}") } else { escaped.push_char(char) }
  }

  "\"{escaped}\""
}

pub fn bracketed(take pieces: List<Block>) -> List<Block> {
  inside = beside(pieces)
  last = pieces.size - 1
  pieces[0] = beside([block.fence(:open_round, inside), copy pieces[0]])
  pieces[last] = beside([copy pieces[last], block.fence(:close_round, inside)])
  pieces
}

// Puts words before the first piece.
pub fn after(words: Str, take pieces: List<Block>) -> List<Block> {
  pieces[0] = beside([text(words), copy pieces[0]])
  pieces
}

pub fn joined(parts: [List<Block>], separator: Str) -> List<Block> {
  var pieces = List<Block>()
  for at, part in parts {
    pieces.append(after(if at == 0 { "" } else { separator }, part))
  }

  pieces
}
