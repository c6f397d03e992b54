// Puts a review sheet together.
import ./absorb
import ./block
import ./calculate
import ./example { Example, Figure }
import ./figures
import ./formulas { Layout }
import ./glossary
import ./method { Method, Step }
import ./renames { Renames }
import ./work { Worked }
import ./worked_example

pub data Settings { file_name: Text, width: Int, places: figures.Places, renames: Renames = Map() }

pub fn sheet(original: Method, example: Example, settings: Settings) -> Text {
  // The steps as the code has them are worked first, so that a problem is reported at its own line.
  expected = result_figures(work.work(original, example))
  absorb.Trimmed { method, absorbed, unused } = absorb.trimmed(original)
  worked = work.work(method, example)
  if result_figures(worked) != expected { panic("absorbing a value changed a result") }

  layout = Layout(method, settings.width, settings.places)
    .renamed(settings.renames, glossary.functions(method))

  var paragraphs: List<Text> = [heading("Calculation review sheet", "=")]
  paragraphs.push(layout.prose("For the function {method.name} in {settings.file_name}."))
  for words in method.introduction { paragraphs.push(layout.prose(words.text)) }

  paragraphs.push(heading("The method", "-"))
  for (name, line) in method.replaceable {
    paragraphs.push(layout.prose("""
      A caller may replace {name} (line {line}). The formulas here are for the list or table that the
      code uses if it isn't given.
      """))
  }

  for id, _ in layout.numbers {
    step = method.steps[id]
    paragraphs.push(layout.captioned(id, step, glossary.remarks(step).text))
  }

  paragraphs.push("The result is:\n")
  paragraphs.push(layout.indented(block.below(method.outputs.map(output => layout.output(output)))))
  for stop in method.stops { paragraphs.push(layout.stop(stop)) }

  paragraphs += [heading("Glossary", "-"), glossary.symbols(method, layout)]
  paragraphs += missing(
    "These values in the code are written into any formulas that use them:",
    absorbed,
    layout,
  )
  paragraphs += missing("These values in the code don't affect the result:", unused, layout)
  paragraphs += glossary.other_comments(method, absorbed + unused, layout)

  paragraphs.push(heading("Worked example", "-"))
  paragraphs += worked_example.paragraphs(method, worked, layout)

  paragraphs.push(heading("How to read this sheet", "-"))
  paragraphs += glossary.notation(method, layout)
  paragraphs.join("\n")
}

fn heading(title: Str, rule: Str) -> Text { "{title}\n{rule.repeat(title.size)}\n" }

fn result_figures(worked: Worked) -> List<(List<Int>, List<Figure>)> {
  worked.results.flat_map(table => table.rows.map(((positions, cells)) => {
    (
      positions,
      cells.map(cell => calculate.calculate(cell else panic("a result has a figure")) catch _ {
        panic("it's a single figure")
      }),
    )
  }))
}

fn missing(introduction: Str, steps: [Step], layout: Layout) -> List<Text> {
  if steps.is_empty() { return [] }
  entries = steps.map(
    step => layout.prose("{step.name} (line {step.line}) {step.meaning.text}", layout.margin())
  )
  [layout.prose(introduction), entries.join("")]
}
