// Lays out the worked example: the inputs, each formula with its figures below it, and the results.
import unicode
import ./block { Block, beside, text }
import ./calculate
import ./expression { Expr, StepId }
import ./formulas { Layout }
import ./method { Method }
import ./typeset
import ./work { Worked, Working }

pub fn paragraphs(method: Method, worked: Worked, layout: Layout) -> List<Text> {
  var parts = List<Text>(), inputs = List<List<Text>>()
  for id, step in method.steps {
    if step.origin == :input and worked.workings.get(id) is some(working) {
      inputs.push(equation(layout, :value(id, []), working.line.answer()))
    }
  }

  if not inputs.is_empty() { parts += ["Suppose that:\n", indented(layout, inputs)] }
  for id, _ in layout.numbers {
    parts.push(layout.formula(id, method.steps[id]).printed())
    lines = if worked.workings.get(id) is some(working) {
      worked_line(layout, id, working)
    } else {
      text("This example doesn't need it.")
    }

    parts.push(layout.indented(lines))
  }

  results = List.filled_by(method.outputs.size, at => {
    equation(layout, method.outputs[at].value, calculate.as_worked(worked.results[at]))
  })

  parts + ["So the result is:\n", indented(layout, results)]
}

fn equation(layout: Layout, symbol: Expr, figure: Expr) -> List<Text> {
  [layout.style.row(symbol).lines[0], equals(layout, figure)]
}

// Gives "= 5", or "≈ 0.3333" for a figure that is displayed rounded.
fn equals(layout: Layout, figure: Expr) -> Text {
  shown = layout.style.row(figure).lines[0]
  if figure is not :words(_) and shown.contains("≈") {
    "≈ {shown.replace("≈", "")}"
  } else {
    "= {shown}"
  }
}

fn worked_line(layout: Layout, id: StepId, working: Working) -> Block {
  line = working.line
  var pieces = List<Block>()
  if line.shown != line.answer() {
    pieces = typeset.after(" = ", layout.style.pieces(line.shown))
  }

  pieces.push(text(" {equals(layout, line.answer())}"))
  if not working.reasons.is_empty() {
    pieces += typeset.after("   because ", layout.style.pieces(expression.all(working.reasons)))
  }

  layout.hanging(layout.style.symbol(id, []), pieces)
}

fn indented(layout: Layout, rows: [List<Text>]) -> Text {
  unicode.format_table(rows, [])
    .lines()
    .map(line => "{" ".repeat(layout.margin())}{line}\n")
    .join("")
}
