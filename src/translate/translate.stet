// Turns a Python function into a Method, by running it on formulas in place of numbers. Whatever
// can't be put as a formula is refused.
part attempts
part bindings
part branches
part calls
part changes
part conditions
part defaults
part dictionaries
part filters
part gathering
part growing
part holding
part labels
part lists
part loops
part merges
part ordering
part passes
part positions
part records
part roles
part rows
part slices
part statements
part turns
part values

import /src/commentary
import /src/example { Example, Move, Shape }
import /src/expression { Expr, IndexId, Relation, StepId, whole }
import /src/figures
import /src/meaning { Key, Meaning }
import /src/method {
  Aggregate, Case, Clause, Criterion, Entry, Formula, Gather, GeneratorId, Method, Origin, Output,
  Ranking, Step, Stop, Visit,
}
import /src/problem { Problem }
import /src/python {
  Code, Comprehension, Cut, Function, Module, Operator, Parameter, Statement, assigned_names,
  target_names,
}
import /src/ranking { Direction }
import /src/ratio
import /src/totals
import /src/work

type Translator {
  module: Module,
  function: Function,
  example: Example,
  steps: Map<StepId, Step> = Map(),
  shapes: List<Shape> = [],  // By StepId.
  known: Map<(Text, Text, Text, Formula), Expr> = Map(),
  inputs: Map<List<Move>, StepId> = Map(),
  attributes: Set<List<Move>> = Set(),  // The inputs that are read as m.paid, and not as m["paid"].
  replaceable: List<(Text, Int)> = [],
  constants: Map<Text, Binding> = Map(),
  counts: Map<IndexId, Expr> = Map(),
  hole_count: Int = 0,
  generator_count: Int = 0,
  serial_count: Int = 0,
  // What was said of each growing list when it was empty.
  list_comments: Map<Serial, Meaning> = Map(),
  seen: Set<Serial> = Set(),           // The growing lists that have been read.
  shared: Set<Serial> = Set(),         // The lists that something other than a variable may hold.
  passes: Map<Serials, Pass> = Map(),  // For the lists that the loops around here change.
  attempt: Attempt = Attempt {},
  // The inputs that the example gives several kinds, and the values that may be one of them.
  of_several_kinds: Set<StepId> = Set(),
  stops: List<Stop> = [],
  checks: List<Stop> = [],  // The same stops, with the generators that they are in.
  obvious_stops: List<Stop> = [],
  visits: List<Visit> = [],
  searches: Map<GeneratorId, Aggregate> = Map(),
  drawn_on: Set<Text> = Set(),
  // The names of the entries that are lists or dictionaries, by their keys.
  entry_names: Map<Text, Set<Text>> = Map(),
  merges: Merges = Merges {},
  used: Map<Int, Function> = Map(),  // The functions that have been followed, by line.
  calling: List<Int> = [],  // The first lines of the functions that the translation is inside.
  place: Place = Place {},
}

// Where the translation has got to.
type Place {
  names: Names = Map(),
  lent: Serials = [],  // The lists that a caller holds, or that a loop is going through.
  flow: Flow = Flow {},
  line: Int = 0,
  comment: Meaning = Meaning {},         // The one on the current statement.
  branch_comment: Meaning = Meaning {},  // The one on the `if` that this is directly inside.
  gathering: List<Text> = [],            // The variables that hold one term of their total.
  origin: Origin = :assigned,
}

pub fn translate(module: Module, function: Function, example: Example) -> Method {
  var translator = Translator { module, function, example }
  translator.with_places_if_needed((edit fresh) => fresh.translated(function))
}

fn Translator.translated(edit self, function: Function) -> Method {
  @check_top_level()
  @check_classes()
  @bind_inputs(function)
  result = @run_function(function)
  @place.flow = Flow {}
  outputs = @outputs(function.name, @place.comment, bare(result))
  if outputs.is_empty() { fail @problem("{function.name} returns no values") }
  @finished(outputs)
}

fn Translator.finished(self, outputs: [Output]) -> Method {
  Method {
    name: @function.name,
    line: @function.line,
    introduction: commentary.introduction(@module.description)
      + commentary.on_function(@module, @function),
    comments: commentary.in_functions(@module, @used.values()),
    replaceable: @replaceable,
    steps: @steps,
    counts: @counts,
    outputs,
    stops: @stops,
    checks: @checks + @obvious_stops,
    visits: @visits,
    searches: @searches,
    drawn_on: @drawn_on,
    unlisted: @unlisted(),
  }
}

fn Translator.problem(self, message: Text) -> Problem { Problem { line: @place.line, message } }

fn Translator.unsupported(self, what: Str) -> Problem {
  @problem("{what} can't be put as a formula")
}

// Anything but an assignment could change a constant, or how Decimals round.
fn Translator.check_top_level(edit self) {
  for statement in @module.statements {
    if statement.action is :assign(targets, _) and targets.all(target => only_names(target)) {
      continue
    }

    @place.line = statement.line
    fail @problem("outside a function, only imports, definitions and constants can be followed")
  }

  @place.line = @function.line
  _ = @only_function(@function.name)
}

fn Translator.bind_inputs(edit self, function: Function) {
  for name in @example.names() {
    if function.parameters.any(parameter => parameter.name == name) { continue }
    fail Problem {
      line: none,
      message: "the example gives {name}, which {function.name} doesn't take",
    }
  }

  var names: Names = Map()
  for parameter in function.parameters {
    @place.line = parameter.line
    names[parameter.name] = @parameter(parameter)
  }

  @place.names = names
}

// An input becomes a step when the code gets as far as a single value of it.
// `usual` is the shape to take if the example doesn't show one.
fn Translator.input(edit self, path: [Move], subscripts: [Expr], usual: Shape? = none) -> Binding {
  shape = (@example.shape(path) else usual) else {
    place = example.describe(path, subscripts.map(_ => "1"))
    return :unavailable("the example has no value for {place}")
  }

  if shape is :list | :object { return :given(path, subscripts) }
  if not @inputs.has(path) {
    var indexes = List<IndexId>()
    for at, move in path {
      if move is not :item | :key | :entry { continue }
      count = @input(path[..at] + [Move.count], indexes.map(id => Expr.index(id)))
      indexes.push(@counter(@as_scalar(count), []))
    }

    id = @new_id(shape)
    @add_step(id, @input_label(path), indexes, :input(path))
    @inputs[path] = id
  }

  :scalar(:value(@inputs[path], subscripts))
}

fn Translator.input_label(self, path: [Move]) -> Label {
  some(at) =
    path.find_last_where(move => move is :field(_)) else panic("a path starts at a parameter")
  :field(field) = path[at] else panic("that's what was looked for")
  comment = if at == 0 {
    parameter = @function.parameters.first_where(each => each.name == field)
      else panic("a path starts at a parameter")
    commentary.on_parameter(@module, @function, parameter)
  } else {
    commentary.on_field(@module, @function, field, is_key: not @attributes.has(path[..at + 1]))
  }

  (name, remarks): (Text, Meaning) = match path[path.size - 1] {
    :field(_) | :item | :entry => (field, comment)
    :member(place, _) if place < 0 => ("{field}_end_{-place}", comment)
    :member(place, _) => ("{field}_{place + 1}", comment)
    :key => ("name", meaning.said("The name of an entry in {field}"))
    :count if at < path.size - 2 => ("n", meaning.said("How many there are in one item of {field}"))
    :count => ("n", comment.after("How many there are in {field}"))
    :has(other) => ("has_{other}", meaning.said("Whether {other} is given"))
  }

  Label { name, meaning: remarks, origin: :input }
}

fn Translator.is_input_size(self, expr: Expr) -> Bool {
  expr is :value(id, []) and @steps.get(id) is some(step) and step.sized_input() is not none
}

fn Translator.new_id(edit self, shape: Shape) -> StepId {
  @shapes.push(shape)
  StepId(@shapes.size - 1)
}

fn Translator.add_step(edit self, id: StepId, label: Label, indexes: [IndexId], formula: Formula) {
  if label.merged_variable is some(name) { @merges.variables[id] = name }
  if @has_several_kinds(formula) { @of_several_kinds.add(id) }
  @steps[id] = Step {
    name: label.name,
    meaning: label.step_meaning(),
    line: @place.line,
    origin: label.origin,
    shape: @shapes[Int(id)],
    indexes,
    formula,
    entry: label.entry,
  }
}

// Adds a step, unless there is one just like it, and returns its symbol.
fn Translator.define(edit self, label: Label, shape: Shape, formula: Formula) -> Expr {
  own = label.own()
  key: (Text, Text, Text, Formula) =
    (label.name, own.name, own.meaning.text, without_lines(formula))
  if @known.get(key) is some(symbol) {
    :value(same, _) = symbol else panic("it's a step's symbol")
    edit step = @steps[same]
    if step.meaning != label.step_meaning() {
      step.meaning = meaning.joined([step.meaning, label.step_meaning()])
    }

    return symbol
  }

  id = @new_id(shape)
  indexes = @free_indexes(formula)
  @add_step(id, label, indexes, formula)
  symbol = Expr.value(id, indexes.map(index => Expr.index(index)))
  @known[key] = symbol
  symbol
}

// Two lists of cases are alike wherever their comments stand.
fn without_lines(formula: Formula) -> Formula {
  :cases(cases) = formula else return formula
  :cases(cases.map(case => Case { ..case, remark: Meaning { text: case.remark.text } }))
}

// The counters that a formula depends on, outermost first. A value that is worked out inside a loop
// but is the same each time has none, and so appears once in the worked example.
fn Translator.free_indexes(self, formula: Formula) -> List<IndexId> {
  var found = List<IndexId>(), pending = formula.expressions()
  own: IndexId? = match formula {
    :over(aggregate) => aggregate.index
    :ranked(ordering) => ordering.index
    else => none
  }

  if own is some(index) { pending.push(:index(index)) }
  while pending.pop() is some(expr) {
    expr.each_part(part => {
      if part is :index(id) and not found.has(id) {
        found.push(id)
        pending.push(@counts[id])
      }
    })
  }

  outer = found.filter(id => id != own).sorted_by(id => Int(id))
  if formula is :ranked(ordering) { outer + [ordering.index] } else { outer }
}

fn Translator.visit(edit self, value: Expr) {
  @visits.push(Visit { scope: @scope(), value, line: @place.line })
}

// A constant is translated when it's first used, so that the others may be anything.
fn Translator.constant(edit self, name: Str) -> Binding {
  if @constants.get(name) is some(binding) { return binding }
  [statement] = @module.statements.filter(statement => assigned_names([statement]).has(name))
    else fail @problem("{name} must be a variable, or a constant that this file assigns once")

  if @module.changed.has(name) or @module.imports.has(name) {
    fail @problem(
      "{name} isn't a constant, since an import or other code in the file may change it"
    )
  }

  @constants[name] = :unavailable("{name} is defined in terms of itself")
  caller = replace(edit @place, Place { origin: :constant })
  _ = @run(statement)
  @constants[name] = @place.names[name]
  @shared.extend(serials_in(@constants[name]))
  @place = caller
  @constants[name]
}

// Lists the single values in what the function returns.
fn Translator.outputs(edit self, name: Str, remarks: Meaning, result: Binding) -> List<Output> {
  var outputs = List<Output>()
  match result {
    :scalar(value) | :decimal(value, _) => outputs.push(@output(name, remarks, value))
    :items(items) => for at, item in items {
      outputs.append(@outputs("{name}_{at + 1}", remarks.of_entry(:row(at)), item))
    }
    :given(path, _) if @example.shape(path) == :object =>
      fail @unsupported("returning a whole record of the inputs")
    :dictionary(:items(pairs))
      if pairs.all(entry => halves(entry).0 is :scalar(:words(_))) => for entry in pairs {
        (:scalar(:words(key)), value) = halves(entry) else panic("each key is a text")
        for output in @outputs(key, remarks.of_entry(:words(key)), value) {
          outputs.push(Output { ..output, keys: [copy key] + output.keys })
        }
      }
    :dictionary(pairs) => {
      (visitor, here) = @enter_result(pairs)
      (key, value) = halves(here.item)
      outputs = @outputs("name", remarks, key) + @outputs(name, remarks, value)
      @place.flow = visitor.outside
    }
    :series(_) | :given(_, _) => {
      (visitor, here) = @enter_result(result)
      outputs = @outputs(name, remarks, here.item)
      @place.flow = visitor.outside
    }
    :unavailable(reason) => fail @problem(reason)
    :built(_, _) => panic("the result is bare")
  }

  outputs
}

fn Translator.output(edit self, name: Str, remarks: Meaning, value: Expr) -> Output {
  is_symbol = value is :value(_, subscripts) and subscripts.all(subscript => subscript is :index(_))
  label = Label { name, meaning: remarks, origin: :returned }
  symbol = if is_symbol { copy value } else { @define(label, @shape(value), :plain(copy value)) }
  Output { scope: @scope(), value: symbol }
}

fn Translator.enter_result(edit self, list: Binding) -> (Visitor, Series) {
  (visitor, here) = @enter_series(@as_series(list))
  if here.rank is some(rank) {
    @place.flow = Flow { outer: @scope() + [Clause.in_order(rank)] }
  }

  (visitor, here)
}
