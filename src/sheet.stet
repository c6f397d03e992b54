// Puts a review sheet together.
import ./block
import ./example { Example }
import ./figures
import ./formulas { Layout }
import ./glossary
import ./method { Method }
import ./work
import ./worked_example

pub data Settings { file_name: Text, width: Int, places: figures.Places }

pub fn sheet(method: Method, example: Example, settings: Settings) -> Text {
  worked = work.work(method, example)
  layout = Layout(method, settings.width, settings.places)

  var paragraphs: List<Text> = [heading("Calculation review sheet", "=")]
  paragraphs.push(layout.prose("For the function {method.name} in {settings.file_name}."))
  for words in method.introduction { paragraphs.push(layout.prose(words)) }

  paragraphs.push(heading("The method", "-"))
  for id, _ in layout.numbers {
    step = method.steps[id]
    meaning = glossary.meaning(step)
    if not meaning.is_empty() { paragraphs.push(layout.prose(meaning)) }
    paragraphs.push(layout.formula(id, step).printed())
  }

  paragraphs.push("The result is:\n")
  paragraphs.push(layout.indented(block.below(method.outputs.map(output => layout.output(output)))))
  for stop in method.stops { paragraphs.push(layout.stop(stop)) }

  paragraphs += [heading("Glossary", "-"), glossary.symbols(method, layout)]

  paragraphs.push(heading("Worked example", "-"))
  paragraphs += worked_example.paragraphs(method, worked, layout)

  paragraphs.push(heading("How to read this sheet", "-"))
  paragraphs += glossary.notation(method, layout)
  paragraphs.join("\n")
}

fn heading(title: Str, rule: Str) -> Text { "{title}\n{rule.repeat(title.size)}\n" }
