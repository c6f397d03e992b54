import ./example
import ./formulas { Layout }
import ./method { Method }
import ./problem { Problem }
import ./python { Python }
import ./sheet
import ./work
import ./translate/translate

// Translates the last function in the code.
pub fn translated(code: Str, inputs: Str) -> Method {
  module = Python.parse(code)
  translate.translate(module, module.functions[module.functions.size - 1], example.parse(inputs))
}

pub fn drawn(method: Method) -> Text {
  layout = Layout(method, 80, 4)
  layout.numbers.map((id, _) => layout.formula(id, method.steps[id]).printed()).join("").trim_end()
}

// The formulas of a function of a and b.
pub fn steps(code: Str) -> Text { drawn(translated(code, `{"a": 1, "b": 2}`)) }

// The figures that the code returns for the inputs.
pub fn results(code: Str, inputs: Str) -> Text {
  method = translated(code, inputs)
  style = Layout(method, 80, 4).style
  tables = work.work(method, example.parse(inputs)).results
  tables
    .flat_map(table => table.rows.flat_map(((_, cells)) => cells))
    .map(cell => style.row(cell else panic("a result has a figure")).lines[0])
    .join(" ")
}

// The same, or else the line and the words that the code is refused with.
pub fn outcome(code: Str, inputs: Str) -> Text {
  results(code, inputs) catch Problem(problem) { "line {problem.line else 0}: {problem.message}" }
}

pub fn indented(body: Str) -> Text { body.lines().map(line => " {line}\n").join("") }

// A function f with this body, whose parameters are the names in the example.
pub fn with_body(body: Str, inputs: Str) -> Text {
  "def f({example.parse(inputs).names().join(", ")}):\n{indented(body)}"
}

// The results of such a function, which may have other code above it.
pub fn results_of(body: Str, inputs: Str, above: Str = "") -> Text {
  results(above + with_body(body, inputs), inputs)
}

pub fn outcome_of(body: Str, inputs: Str) -> Text { outcome(with_body(body, inputs), inputs) }

// The part of its sheet that has the method.
pub fn method_of(body: Str, inputs: Str) -> Text {
  between(sheet_for(with_body(body, inputs), inputs), "The method\n", "Glossary\n")
}

// The whole sheet, with no line broken.
pub fn sheet_for(code: Str, inputs: Str) -> Text {
  settings = sheet.Settings { file_name: "code.py", width: 10_000, places: 4 }
  sheet.sheet(translated(code, inputs), example.parse(inputs), settings)
}

// What a sheet has after one heading and before another.
pub fn between(sheet_text: Str, first: Str, second: Str) -> Text {
  (sheet_text.cut_text(first).1 else "").cut_text(second).0
}
