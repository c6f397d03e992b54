// Turns a Python function into a Method, by running it on formulas in place of numbers. Whatever
// can't be put as a formula is refused.
part bindings, branches, calls, conditions, statements, values

import /src/commentary
import /src/example { Example, Move, Shape }
import /src/expression { Expr, Relation, StepId, whole }
import /src/method { Case, Clause, Formula, Method, Origin, Output, Step, Stop, Visit }
import /src/problem { Problem }
import /src/python { Code, Function, Module, Operator, Parameter, Statement }
import /src/ratio

type Translator {
  module: Module,
  function: Function,
  example: Example,
  steps: Map<StepId, Step> = Map(),
  shapes: List<Shape> = [],  // By StepId.
  known: Map<(Text, Text, Formula), Expr> = Map(),
  constants: Map<Text, Binding> = Map(),
  stops: List<Stop> = [],
  visits: List<Visit> = [],
  calling: List<Text> = [],  // The functions that the translation is inside.
  place: Place = Place {},
}

// Where the translation has got to.
type Place {
  names: Names = Map(),
  outer: List<Clause> = [],   // The scope that the function is called in.
  branches: List<Expr> = [],  // The tests of the `if`s that this is inside.
  exits: List<Exit> = [],
  line: Int = 0,
  comment: Text = "",         // The one on the current statement.
  branch_comment: Text = "",  // The one on the `if` that this is directly inside.
  origin: Origin = :assigned,
}

// What a new step is called, and what the code says about it.
type Label { name: Text, meaning: Text = "", origin: Origin }

pub fn translate(module: Module, function: Function, example: Example) -> Method {
  var translator = Translator { module, function, example }
  translator.check_top_level()
  translator.bind_inputs(function)
  result = translator.run_function(function)
  outputs = translator.outputs(function.name, result)
  Method {
    name: function.name,
    line: function.line,
    introduction: commentary.introduction(module.description)
      + commentary.introduction(function.description),
    steps: translator.steps,
    outputs,
    stops: translator.stops,
    visits: translator.visits,
  }
}

fn Translator.problem(self, message: Text) -> Problem { Problem { line: @place.line, message } }

fn Translator.unsupported(self, what: Str) -> Problem {
  @problem("{what} can't be put as a formula")
}

// Anything but an assignment could change a constant, or how Decimals round.
fn Translator.check_top_level(edit self) {
  for statement in @module.statements {
    if statement.action is :assign(targets, _) and targets.all(target => only_names(target)) {
      continue
    }

    @place.line = statement.line
    fail @problem("outside a function, only imports, definitions and constants can be followed")
  }
}

fn Translator.bind_inputs(edit self, function: Function) {
  for name in @example.names() {
    if function.parameters.any(parameter => parameter.name == name) { continue }
    fail Problem {
      line: none,
      message: "the example gives {name}, which {function.name} doesn't take",
    }
  }

  var names: Names = Map()
  for parameter in function.parameters {
    @place.line = parameter.line
    preset = if @example.names().has(parameter.name) { none } else { @preset(function, parameter) }
    names[parameter.name] = preset else @input([:field(parameter.name)])
  }

  @place.names = names
}

// A parameter's default, which can only use the file's constants.
fn Translator.preset(edit self, function: Function, parameter: Parameter) -> Binding? {
  code = try parameter.preset
  caller = replace(edit @place, Place { line: parameter.line })
  meaning = commentary.on_parameter(@module, function, parameter)
  value = @value(code)
  named = @named(Label { name: parameter.name, meaning, origin: :constant }, value)
  @place = caller
  named
}

fn Translator.input(edit self, path: [Move]) -> Binding {
  shape = @example.shape(path)
    else return :unavailable("the example has no value for {example.describe(path, [])}")
  if shape is :list | :object {
    return :unavailable("only single values are supported so far")
  }

  [:field(name)] = path else panic("an input is a parameter")
  parameter = @function.parameters.first_where(each => each.name == name)
    else panic("an input is a parameter")
  meaning = commentary.on_parameter(@module, @function, parameter)
  :scalar(@define(Label { name, meaning, origin: :input }, shape, :input(path)))
}

// Adds a step, unless there is one just like it, and returns its symbol.
fn Translator.define(edit self, label: Label, shape: Shape, formula: Formula) -> Expr {
  Label { name, meaning, origin } = label
  key: (Text, Text, Formula) = (name, meaning, copy formula)
  if @known.get(key) is some(symbol) { return symbol }

  id = StepId(@shapes.size)
  @shapes.push(shape)
  @steps[id] = Step { name, meaning, line: @place.line, origin, shape, formula }
  @known[key] = :value(id, [])
  :value(id, [])
}

fn Translator.visit(edit self, value: Expr) {
  @visits.push(Visit { scope: @scope(), value, line: @place.line })
}

// A constant is translated when it's first used, so that the others may be anything.
fn Translator.constant(edit self, name: Str) -> Binding {
  if @constants.get(name) is some(binding) { return binding }
  [statement] = @module.statements.filter(statement => assigned_names([statement]).has(name))
    else fail @problem("{name} must be a variable, or a constant that this file assigns once")

  @constants[name] = :unavailable("{name} is defined in terms of itself")
  caller = replace(edit @place, Place { origin: :constant })
  _ = @run(statement)
  @constants[name] = @place.names[name]
  @place = caller
  @constants[name]
}

fn Translator.outputs(edit self, name: Str, result: Binding) -> List<Output> {
  match result {
    :scalar(value) if value is :value(_, []) => [Output { name, value }]
    :scalar(value) => [
      Output {
        name,
        value: @define(
          Label { name, meaning: @place.comment, origin: :returned },
          @shape(value),
          :plain(value),
        ),
      },
    ]
    :decimal(value, _) => @outputs(name, :scalar(copy value))
    :items(items) => {
      var outputs = List<Output>()
      for at, item in items { outputs.append(@outputs("{name}_{at + 1}", item)) }
      outputs
    }
    :unavailable(reason) => fail @problem(reason)
  }
}
