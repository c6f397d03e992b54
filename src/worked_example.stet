// Lays out the worked example: the inputs, each formula with its figures below it, and the results.
import unicode
import ./block { Block, beside, text }
import ./expression { Expr, StepId }
import ./formulas { Layout }
import ./method { Method }
import ./typeset
import ./work { Table, Worked, Working }

pub fn paragraphs(method: Method, worked: Worked, layout: Layout) -> List<Text> {
  var parts = List<Text>()
  if not worked.inputs.is_empty() { parts.push("Suppose that:\n") }
  for table in worked.inputs { parts.push(drawn(table, layout)) }
  for line in worked.unreached {
    parts.push(layout.prose("""
      The code has its answer before it gets to any position at which the condition for line {line}
      may hold. So the sheet does apply to this example.
      """))
  }

  for id, _ in layout.numbers {
    parts.push(layout.formula(id, method.steps[id]).printed())
    workings = worked.workings[id]

    // An ordering's lines stay in order of place, with no gaps between them.
    lines = if method.steps[id].formula is :ranked(_) {
      workings.keys()
        .sorted_by(positions => copy positions[..positions.size - 1])
        .flat_map(positions => worked_lines(layout, id, positions, workings[positions]))
    } else {
      workings.keys()
        .sorted()
        .map(positions => block.below(worked_lines(layout, id, positions, workings[positions])))
    }

    parts.push(
      layout.indented(
        if lines.is_empty() { text("This example doesn't need it.") } else { block.below(lines) }
      )
    )
  }

  parts.push("So the result is:\n")
  parts + worked.results.map(table => drawn(table, layout))
}

// Single values get an equation each, and lists get a row for each position.
fn drawn(table: Table, layout: Layout) -> Text {
  headings = table.columns.map(column => layout.style.row(column).lines[0])
  var rows = List<List<Text>>(), alignments = List<unicode.Align>()
  if table.indexes.is_empty() {
    for (_, cells) in table.rows {
      for at, cell in cells {
        if cell is some(figure) { rows.push([headings[at], equals(layout, figure)]) }
      }
    }
  } else {
    rows.push(table.indexes.map(index => layout.letter(index)) + headings)
    for (positions, cells) in table.rows {
      figures =
        cells.map(cell => if cell is some(figure) { layout.style.row(figure).lines[0] } else { "" })
      rows.push(positions.map(position => "{position}") + figures)
    }

    if table.rows.is_empty() {
      return layout.indented(text("{headings.join(", ")}: the list is empty"))
    }

    alignments = List.filled(rows[0].size, unicode.Align.right)
  }

  layout.indented(
    block.below(unicode.format_table(rows, alignments).lines().map(line => text(line)))
  )
}

// Gives "= 5", or "≈ 0.3333" for a figure that is displayed rounded.
fn equals(layout: Layout, figure: Expr) -> Text {
  shown = layout.style.row(figure).lines[0]
  if figure is not :words(_) and shown.contains("≈") {
    "≈ {shown.replace("≈", "")}"
  } else {
    "= {shown}"
  }
}

// A figure's line, and one for each position that it leaves out.
fn worked_lines(layout: Layout, id: StepId, positions: [Int], working: Working) -> List<Block> {
  line = working.line
  var pieces = List<Block>()
  if line.shown != line.answer() {
    pieces = typeset.after(" = ", layout.style.pieces(line.shown))
  }

  pieces.push(text(" {equals(layout, line.answer())}"))
  if not working.reasons.is_empty() { pieces += because(layout, "   ", working.reasons) }
  if not working.keys.is_empty() {
    pieces += typeset.after(
      "   by ",
      typeset.joined(working.keys.map(key => layout.style.pieces(key)), "; "),
    )
  }

  if working.tied_with is some(other) { pieces.push(text(", tied with position {other}")) }

  symbol = layout.style.symbol(id, positions.map(position => expression.whole(position)))
  left_out = working.left_out.map(((position, reasons)) => {
    layout.hanging(text("  "), because(layout, "position {position} is left out ", reasons))
  })

  [layout.hanging(symbol, pieces)] + left_out
}

fn because(layout: Layout, lead: Str, reasons: [Expr]) -> List<Block> {
  typeset.after("{lead}because ", layout.style.pieces(expression.all(reasons)))
}
