// Lays out the worked example: the inputs, each formula with its figures below it, and the results.
import unicode
import ./block { Block, beside, text }
import ./calculate { Line }
import ./expression { Expr, StepId }
import ./formulas { Layout }
import ./method { Method }
import ./typeset
import ./work { Worked }

pub fn paragraphs(method: Method, worked: Worked, layout: Layout) -> List<Text> {
  var parts = List<Text>(), inputs = List<List<Text>>()
  for id, step in method.steps {
    if step.origin == :input and worked.workings.get(id) is some(working) {
      inputs.push(equation(layout, :value(id, []), working.line.answer()))
    }
  }

  if not inputs.is_empty() { parts += ["Suppose that:\n", indented(layout, inputs)] }
  for id, _ in layout.numbers {
    parts.push(layout.formula(id, method.steps[id]).printed())
    lines = if worked.workings.get(id) is some(working) {
      worked_line(layout, id, working.line)
    } else {
      text("This example doesn't need it.")
    }

    parts.push(beside([text(" ".repeat(layout.margin())), lines]).printed())
  }

  results = List.filled_by(method.outputs.size, at => {
    equation(layout, method.outputs[at].value, calculate.as_worked(worked.results[at]))
  })

  parts + ["So the result is:\n", indented(layout, results)]
}

fn equation(layout: Layout, symbol: Expr, figure: Expr) -> List<Text> {
  [layout.style.row(symbol).lines[0], equals(layout, figure)]
}

// Gives "= 5", or "≈ 0.3333" for a figure that is displayed rounded.
fn equals(layout: Layout, figure: Expr) -> Text {
  shown = layout.style.row(figure).lines[0]
  if figure is not :words(_) and shown.contains("≈") {
    "≈ {shown.replace("≈", "")}"
  } else {
    "= {shown}"
  }
}

fn worked_line(layout: Layout, id: StepId, line: Line) -> Block {
  symbol = layout.style.symbol(id, [])
  answer = text(" {equals(layout, line.answer())}")
  if line.shown == line.answer() { return beside([symbol, answer]) }
  layout.hanging(beside([symbol, text(" = ")]), layout.style.pieces(line.shown) + [answer])
}

fn indented(layout: Layout, rows: [List<Text>]) -> Text {
  unicode.format_table(rows, [])
    .lines()
    .map(line => "{" ".repeat(layout.margin())}{line}\n")
    .join("")
}
