// Lays out the steps of a method, as they appear in the method and again in the worked example.
import printf
import unicode
import unicode/wrapping
import ./block { Block, beside, text }
import ./brackets
import ./expression { Expr, Function, IndexId, StepId }
import ./figures
import ./method { Aggregate, Case, Clause, Method, Output, Ranking, Step, Stop }
import ./renames { Renames }
import ./symbols { Owner }
import ./typeset { Style }

pub data Layout {
  style: Style,
  width: Int,
  counts: Map<IndexId, Expr>,
  numbers: Map<StepId, Int>,  // Every step but an input has one.
  renamed_from: Map<Owner, Text> = Map(),
}

pub fn Layout.new(method: Method, width: Int, places: figures.Places) -> Layout {
  var numbers = Map<StepId, Int>()
  for id, step in method.steps {
    if step.origin != :input { numbers[id] = numbers.size + 1 }
  }

  names = method.steps.map((id, step) => (id, step.name))
  Layout {
    style: Style { symbols: symbols.assign(names, method.counts.keys()), places },
    width,
    counts: method.counts,
    numbers,
  }
}

pub fn Layout.renamed(self, renames: Renames, functions: [Function]) -> Layout {
  Layout {
    ..self,
    style: Style { ..@style, symbols: @style.symbols.renamed(renames, functions) },
    renamed_from: @style.symbols.by_owner.filter((_, symbol) => renames.has(symbol)),
  }
}

// The width of the margin that holds the steps' numbers.
pub fn Layout.margin(self) -> Int { "({@numbers.size})  ".size }

// Wraps words, which may have come from the code's comments, to the sheet's width.
pub fn Layout.prose(self, words: Str, indent: Int = 0) -> Text {
  safe = printf.replace_control_chars(unicode.words(words).join(" "))
  lines = wrapping.at_spaces(safe, F64(@width - indent), line => F64(unicode.display_width(line)))
  lines.map(line => "{" ".repeat(indent)}{line}\n").join("")
}

// Continues a row after `lead`, on as many rows as it takes.
pub fn Layout.hanging(self, lead: Block, pieces: [Block], indent: Int = 0) -> Block {
  beside([lead, block.wrapped(pieces, @width - @margin() - indent - lead.width)])
}

pub fn Layout.formula(self, id: StepId, step: Step) -> Block { @numbered(id, @equation(id, step)) }

// The same, with the number beside some words above the formula.
pub fn Layout.captioned(self, id: StepId, step: Step, caption: Str) -> Text {
  if caption.is_empty() { return @formula(id, step).printed() }
  lines = @prose(caption, @margin()).lines().map(line => text(line[@margin()..]))
  "{@numbered(id, block.below(lines)).printed()}\n{@indented(@equation(id, step))}"
}

fn Layout.numbered(self, id: StepId, body: Block) -> Block {
  beside([text("({@numbers[id]})".pad_end(@margin())), body])
}

fn Layout.equation(self, id: StepId, step: Step) -> Block {
  lead = beside([@symbol(id, step), text(" = ")])
  body = match step.formula {
    :plain(expr) => @hanging(lead, @style.side(expr))
    :cases(cases) => beside([lead, @cases(cases, lead.width)])
    :over(aggregate) => @aggregate(lead, aggregate)
    :ranked(ranking) => return @ranking(lead, ranking, step.indexes[..step.indexes.size - 1])
    :carried(_, next) => @hanging(lead, @style.side(next))
    :input(_) => panic("an input has no formula to show")
  }

  var whole = body
  if not step.indexes.is_empty() {
    // The gap only narrows after a test that is shorter than the widest, as i = n is.
    is_closer = step.has_closer_note and body.lines[body.baseline].ends_with(" ")
    gap = if is_closer { "   " } else { "    " }
    whole = @with_note(body, @scope(step.indexes.map(index => Clause.each(index)), "for each"), gap)
  }

  if step.formula is :carried(start, _) {
    outer = step.indexes[..step.indexes.size - 1].map(index => Expr.index(index))
    first = beside([@style.symbol(id, outer + [expression.whole(0)]), text(" = ")])
    whole = block.below([@hanging(first, @style.side(start)), whole])
  }

  whole
}

pub fn Layout.symbol(self, id: StepId, step: Step) -> Block {
  @style.symbol(id, step.indexes.map(index => Expr.index(index)))
}

// Puts words after a formula, or below it if there's no room.
pub fn Layout.with_note(self, body: Block, note: [Block], gap: Str = "    ") -> Block {
  one_row = beside([body, text(gap), beside(note)])
  if @margin() + one_row.width <= @width {
    one_row
  } else {
    block.below([body, @hanging(text("    "), note)])
  }
}

// Reads "for each i from 1 to n, where x[i] > 0".
pub fn Layout.scope(self, scope: [Clause], quantifier: Str) -> List<Block> {
  var phrases = List<List<Block>>()
  for run in scope.chunks_by(clause => clause is :when(_)) {
    for clause in run {
      if clause is :in_order(rank) {
        phrases.push(typeset.after("in order of ", @style.pieces(rank)))
      }

      :each(index) = clause else continue
      lead =
        "{if phrases.is_empty() { "" } else { "and " }}{quantifier} {@letter(index)} from 1 to "
      phrases.push(typeset.after(lead, @style.pieces(@counts[index])))
    }

    tests = run.filter_map(clause => if clause is :when(test) { test } else { none })
    if not tests.is_empty() {
      phrases.push(
        typeset.after(
          if phrases.is_empty() and quantifier != "for each" { "" } else { "where " },
          @style.pieces(expression.all(tests)),
        )
      )
    }
  }

  typeset.joined(phrases, ", ")
}

pub fn Layout.letter(self, index: IndexId) -> Text { @style.symbols.of(:index(index)) }

pub fn Layout.output(self, output: Output) -> Block {
  var symbol = @style.row(output.value)

  // A key is one of the code's words, so it's compared with the symbol that the code gave.
  former = if output.value is :value(id, _) { @renamed_from.get(:step(id)) } else { none }
  is_named = output.keys is [key] and key == (former else symbol.lines[0].cut('[').0)
  if not output.keys.is_empty() and not is_named {
    keys = output.keys.map(each => typeset.quoted(each)).join(", then ")
    symbol = beside([symbol, text(", under {keys}")])
  }

  if output.scope.is_empty() {
    symbol
  } else {
    @with_note(symbol, @scope(output.scope, "for each"))
  }
}

fn Layout.aggregate(self, lead: Block, aggregate: Aggregate) -> Block {
  var scope: List<Clause> = [:each(aggregate.index)]
  if aggregate.filter != :truth(true) { scope.push(:when(aggregate.filter)) }
  (before, after): (Str, Str) = match aggregate.gather {
    :total | :product | :smallest | :largest => return @under_sign(lead, aggregate)
    :any => ("", "for some")
    :all_of => ("", "for every")
    :position => ("the position where ", "among")
    :repeated => ("whether ", "is the same for two values of")
  }

  term = typeset.after(before, @style.side(aggregate.term))
  @hanging(lead, typeset.joined([term, @scope(scope, after)], " "))
}

// A line for each key, and below them the positions that have a place.
fn Layout.ranking(self, lead: Block, ranking: Ranking, outer: [IndexId]) -> Block {
  var rows = List<Block>()
  for at, criterion in ranking.criteria() {
    words = text(if at == 0 { "place by " } else { " then by " })
    pieces = @style.pieces(criterion.key) + [text(", {criterion.direction.words}")]
    rows.push(@hanging(words, pieces, lead.width))
  }

  var scope: List<Clause> = [:each(ranking.index)]
  if ranking.filter != :truth(true) { scope.push(:when(ranking.filter)) }
  var note = @scope(scope, "for each")
  if not outer.is_empty() {
    note += typeset.after(
      ", separately ",
      @scope(outer.map(index => Clause.each(index)), "for each"),
    )
  }

  block.below([beside([lead, block.below(rows)]), @hanging(text("    "), note)])
}

fn Layout.under_sign(self, lead: Block, aggregate: Aggregate) -> Block {
  first = text("{@letter(aggregate.index)} = 1")
  sign = block.stacked(@style.row(@counts[aggregate.index]), text(aggregate.gather.sign), first)
  var term = @style.pieces(aggregate.term)
  if brackets.is_loose(aggregate.term) { term = typeset.bracketed(term) }
  body = @hanging(lead, [beside([sign, text(" ")])] + term)
  if aggregate.filter == :truth(true) { return body }
  @with_note(body, typeset.after("counting only where ", @style.pieces(aggregate.filter)))
}

// Each case has its test beside its value, or below it if there's no room.
fn Layout.cases(self, cases: [Case], indent: Int) -> Block {
  values = cases.map(case => @hanging(text(" "), @style.side(case.value), indent + 1))
  tests: List<List<Block>> = List.filled_by(cases.size, at => {
    if method.reads_otherwise(cases, at) {
      [text("otherwise")]
    } else {
      typeset.after("if ", @style.pieces(cases[at].test))
    }
  })

  // The tests line up after the widest value that leaves room for its own.
  room = @width - @margin() - indent - 1
  ends = List.filled_by(cases.size, at => values[at].width + 3)
  column = List
      .filled_by(cases.size, at => if ends[at] + beside(tests[at]).width <= room {
        ends[at]
      } else {
        0
      })
      .max()
    else 0
  rows = List.filled_by(cases.size, at => {
    test = beside(tests[at])
    if ends[at] <= column and column + test.width <= room {
      return beside([values[at], text(" ".repeat(column - values[at].width)), test])
    }

    block.below([values[at], @hanging(text("     "), tests[at], indent + 1)])
  })

  body = block.below(rows).centred()
  beside([block.fence(:brace, body), body])
}

pub fn Layout.stop(self, stop: Stop) -> Text {
  outcome = match (stop.is_raised, stop.reason.is_empty()) {
    (true, true) => "The code gives no result"
    (true, false) => "The code gives no result, saying {typeset.quoted(stop.reason)},"
    (false, _) => "This sheet doesn't apply, because {stop.reason},"
  }

  test = @hanging(text(""), @scope(stop.scope, "for some"))
  "{@prose("{outcome} if this holds (line {stop.line}):")}\n{@indented(test)}"
}

pub fn Layout.indented(self, body: Block) -> Text {
  beside([text(" ".repeat(@margin())), body]).printed()
}
