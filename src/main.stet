// review-sheet CODE EXAMPLE
//
// Prints a Python calculation as mathematics, with a glossary and a worked example.
import cli
import io
import system
import ./example
import ./figures
import ./problem { Problem }
import ./python { Function, Module, Python }
import ./renames { BadRename }
import ./sheet
import ./translate/translate

// Prints the calculation in a Python file as formulas, with a glossary and a worked example.
// EXAMPLE is a JSON file with a value for each of the function's parameters.
data Options {
  code: cli.File,
  example: cli.File,
  function: Text?,             // the function to review, if the file has several
  width: Width = 80,           // where long lines are broken
  places: figures.Places = 4,  // how many decimal places of a figure to display
  renames: List<Text>,         // print the glossary's symbol OLD as NEW
}

type Width = Int where 40 <= it <= 10_000

Options is cli.Cli {
  code as "CODE", example as "EXAMPLE", function as "--function NAME", renames as "--rename OLD=NEW"
}

// With no name, that's the one function that the others are there for.
fn chosen_function(module: Module, name: Text?) -> Function {
  calculations = module.functions.filter(
    function => function.name != "main" and not function.name.starts_with("test_")
  )
  in_getters = module.fields.flat_map(field => match field.source {
    :getter(getter) => python.mentions(getter.body)
    else => List<Text>()
  })

  used = in_getters + calculations.flat_map(
    function => python.mentions(function.body).filter(other => other != function.name)
  )
  candidates = if name is some(wanted) {
    module.functions.filter(function => function.name == wanted)
  } else {
    calculations.filter(function => not used.has(function.name))
  }

  if candidates is [function] { return function }
  names = module.functions.map(function => function.name).join(", ")
  message = if names.is_empty() {
    "there is no function to review"
  } else {
    "choose one of {names} with --function"
  }

  fail Problem { line: none, message }
}

fn run(options: Options) {
  new_names = renames.parse(options.renames)
  module = Python.parse(io.read(options.code.path()))
  inputs = example.parse(io.read(options.example.path()))
  method = translate.translate(module, chosen_function(module, options.function), inputs)

  file_name = options.code.text()
  settings = sheet.Settings {
    file_name,
    width: options.width,
    places: options.places,
    renames: new_names,
  }

  io.write_stdout(sheet.sheet(method, inputs, settings))
}

fn main() -> u8 {
  options = cli.read<Options>("review-sheet") catch e { return cli.report(e) }
  run(options) catch failure {
    return match failure {
      Problem(problem) => {
        line = if problem.line is some(number) { ":{number}" } else { "" }
        message = "{options.code.text()}{line}: {problem.message}"
        io.report(1, "review-sheet: {system.unquoted_line(message)}")
      }
      BadRename(bad) => io.report(2, "review-sheet: --rename: {system.unquoted_line(bad.message)}")
      io.Error(error) => io.report(2, "review-sheet: {error}")
    }
  }

  0
}
