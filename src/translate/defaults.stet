// Translates the parameters' defaults.
part of translate

// What a parameter of the function under review stands for. If its default is a single figure, it's
// an input whether or not the example gives it.
fn Translator.parameter(edit self, parameter: Parameter) -> Binding {
  path: List<Move> = [:field(parameter.name)]
  is_given = @example.names().has(parameter.name)

  // A default that can't be followed is refused below, if it's needed.
  figure = @single_figure(parameter) catch Problem(_) { none }
  if not is_given and figure is none and @preset(copy @function, parameter) is some(list) {
    @replaceable.push((parameter.name, parameter.line))
    return list
  }

  input = @input(path, [], usual: if is_given { none } else { figure.map(each => @shape(each)) })
  if input is :scalar(:value(id, _)) { @steps[id].preset = figure }
  input
}

// Works a default out as a method of its own, so that it leaves no steps in this one.
fn Translator.single_figure(edit self, parameter: Parameter) -> Expr? {
  if parameter.preset is none { return none }
  var apart = Translator {
    module: copy @module,
    function: copy @function,
    example: example.empty(),
  }

  preset = try apart.with_places_if_needed((edit fresh) => fresh.preset(@function, parameter))
  (:scalar(value) | :decimal(value, _)) = preset else return none
  output = apart.output(parameter.name, Meaning {}, value)
  working = apart.finished([output])
  answer = work.only_figure(working)
  for line, helper in apart.used { @used[line] = helper }

  // What the default is worked out from affects the result, though only its figure is shown.
  sources = working.pruned().steps.map((_, step) => step.name) + working.drawn_on.keys()
  @drawn_on.extend(sources.filter(name => name != parameter.name))

  // A decimal is displayed in full, as it would be if the example gave it.
  answer.rewritten(part => match part {
    :worked(number) if figures.is_decimal(number) => some(Expr.number(number))
    else => none
  })
}

// A parameter's default, which can only use the file's constants.
fn Translator.preset(edit self, function: Function, parameter: Parameter) -> Binding? {
  code = try parameter.preset
  caller = replace(edit @place, Place { line: parameter.line })
  comment = commentary.on_parameter(@module, function, parameter)
  @calling.push(function.line)
  value = @for_variable(@held(code))
  @shared.extend(serials_in(value))
  _ = @calling.pop()
  named = @named(Label { name: parameter.name, meaning: comment, origin: :constant }, value)
  @place = caller
  named
}
