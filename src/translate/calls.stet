// Translates calls, of the file's own functions and of Python's.
part of translate

type Call { name: Text, arguments: List<Code>, keywords: List<(Text, Code)> }

fn Translator.call(
  edit self,
  callee: Code,
  arguments: [Code],
  keywords: [(Text, Code)],
) -> Binding {
  if @library_name(callee) is some(name) {
    return @library_call(Call { name, arguments, keywords })
  }

  match callee {
    :variable(name) => @own_call(Call { name, arguments, keywords })
    :attribute(receiver, name) => {
      value = @held(receiver)
      @method_call(value, Call { name, arguments, keywords })
    }
    else => fail @unsupported("this call")
  }
}

fn Translator.is_constant(self, name: Str) -> Bool { assigned_names(@module.statements).has(name) }

// The full name of something that is built in or imported, unless the file gives the name a
// meaning.
fn Translator.library_name(self, code: Code) -> Text? {
  match code {
    :variable(name) => {
      is_own = @place.names.has(name)
        or @is_constant(name)
        or @module.changed.has(name)
        or @module.functions.any(function => function.name == name)
      if is_own { none } else { @module.imports.get(name) else name }
    }
    :attribute(owner, name) => "{try @library_name(owner)}.{name}"
    else => none
  }
}

// Puts keyword arguments in their places. A parameter that is left out gets none.
fn Translator.arranged(self, call: Call, parameters: [Text]) -> List<Code?> {
  mismatch = @problem("these aren't arguments that {call.name} can be followed with")
  if call.arguments.size > parameters.size { fail mismatch }
  var places: List<Code?> = List.filled_by(parameters.size, at => call.arguments.get(at))
  for (name, code) in call.keywords {
    at = parameters.find(name) else fail mismatch
    if places[at] is not none { fail mismatch }
    places[at] = code
  }

  places
}

// The function with this name, if the name can't mean anything else.
fn Translator.only_function(self, name: Str) -> Function {
  functions = @module.functions.filter(function => function.name == name)
  is_hidden = @place.names.has(name)
    or @is_constant(name)
    or @module.imports.has(name)
    or @module.changed.has(name)
  if is_hidden or functions.size != 1 {
    fail @problem("{name} must be a function that this file defines once")
  }

  functions[0]
}

// A function of the file's own is translated again for each call.
fn Translator.own_call(edit self, call: Call) -> Binding {
  function = @only_function(call.name)
  @check_not_inside(function)
  var names: Names = Map()
  for at, code in @arranged(call, function.parameters.map(parameter => parameter.name)) {
    parameter = function.parameters[at]
    names[parameter.name] = if code is some(argument) {
      value = @for_variable(@held(argument))
      @named(Label { name: parameter.name, origin: :assigned }, value)
    } else {
      @preset(function, parameter)
        else fail @problem("{call.name} needs a value for {parameter.name}")
    }
  }

  @followed(function, names)
}

fn Translator.check_not_inside(self, function: Function) {
  if @calling.has(function.line) { fail @unsupported("a function that calls itself") }
}

// What a function returns when its parameters have these values.
fn Translator.followed(edit self, function: Function, take names: Names) -> Binding {
  lent = @place.lent + serials_held_by(@place.names)
  caller = replace(edit @place, Place { names, lent, flow: Flow { outer: @scope() } })
  result = @run_function(function)
  @seen.extend(serials_in(result))
  summary = commentary.on_function(@module, function).first_items(1)
  remarks = meaning.joined(summary + [@place.comment])
  named = @named(Label { name: function.name, meaning: remarks, origin: :returned }, result)
  @place = caller
  named
}

fn Translator.library_call(edit self, call: Call) -> Binding {
  if @list_call(call) is some(result) { return result }
  if call.name == "round" { return @round(call) }
  if not call.keywords.is_empty() { fail @unsupported("a keyword argument to {call.name}") }
  if call.name is "decimal.Decimal" | "fractions.Fraction" | "float" and call.arguments is [code] {
    return @converted(code)
  }

  values = call.arguments.map(argument => @value(argument))
  :scalar(match (call.name[..], values[..]) {
    ("min", [_, _, ..]) => :call(:min, values.map(value => @as_number(value)))
    ("max", [_, _, ..]) => :call(:max, values.map(value => @as_number(value)))
    ("abs" | "math.fabs", [x]) => :call(:abs, [@as_number(x)])
    ("math.floor", [x]) => :call(:floor, [@as_number(x)])
    ("math.ceil", [x]) => :call(:ceiling, [@as_number(x)])
    ("int" | "math.trunc", [x]) => :call(:whole_part, [@as_number(x)])
    ("pow" | "math.pow", [x, y]) => :power(@as_number(x), @as_number(y))
    ("fractions.Fraction", [x, y]) => :divide(@as_number(x), @as_number(y))
    ("bool", [x]) => @as_test(x)
    else => fail @unsupported("this call of {call.name}")
  })
}

// Python's round takes a tie to the even digit.
fn Translator.round(edit self, call: Call) -> Binding {
  [some(code), places] =
    @arranged(call, ["number", "ndigits"]) else fail @problem("round needs a number")
  if places is not none { @check_default_rounding() }
  :scalar(:call(:round_half_even, [@number(code), @number(places else :number("0"))]))
}

// Where no way of rounding is given, a Decimal uses one that any code can change.
fn Translator.check_default_rounding(self) {
  line = @module.rounding_line else return
  fail @problem("this doesn't say how it rounds, and line {line} may change how Decimals do")
}

// Every number on a sheet is exact, so converting one changes nothing.
fn Translator.converted(edit self, code: Code) -> Binding {
  match code {
    :words(text) | :number(text) => {
      digits = text.trim().replace("_", "").lower_ascii()
      number = @literal(digits)
      (mantissa, exponent) = digits.cut('e')
      shift = (exponent else "0").to_int() else panic("the number has been read")
      places = (mantissa.cut('.').1 else "").size - shift

      // Decimal(0.01) has the 59 places of the nearest float.
      if code is :words(_) or digits.bytes.all(byte => byte.is_digit()) {
        :decimal(number, places)
      } else {
        :scalar(number)
      }
    }
    :call(callee, [inner], []) if @library_name(callee) == "str" => :scalar(@number(inner))
    else => :scalar(@number(code))
  }
}

table rounding_function(mode: Str) -> expression.Function? {
  "decimal.ROUND_HALF_EVEN" => :round_half_even
  "decimal.ROUND_HALF_UP"   => :round_half_up
  "decimal.ROUND_HALF_DOWN" => :round_half_down
  "decimal.ROUND_UP"        => :round_up
  "decimal.ROUND_DOWN"      => :round_down
  "decimal.ROUND_CEILING"   => :round_ceiling
  "decimal.ROUND_FLOOR"     => :round_floor
  else                      => none
}

fn Translator.method_call(edit self, held: Binding, call: Call) -> Binding {
  receiver = @contents(held)
  if receiver is not :dictionary(_) and @is_own_method(call.name) {
    fail @unsupported("a class's own method {call.name}")
  }

  if call.name == "copy" and call.arguments.is_empty() and call.keywords.is_empty() {
    if @is_dictionary(receiver) { return @new_dictionary(receiver) }
    if @is_sequence(receiver) { return @built(@copied(receiver)) }
  }

  if @is_dictionary(receiver) {
    result = @dictionary_call(receiver, call)

    // These two show any later change to the dictionary, and can't be changed themselves.
    if call.name is "items" | "values" and held is :built(serials, _) {
      return :built(serials + [@fixed_serial()], result)
    }

    return result
  }

  if call.name != "quantize" { fail @unsupported("the method {call.name}") }
  [some(unit), mode] =
    @arranged(call, ["exp", "rounding"]) else fail @problem("quantize needs a unit")
  :decimal(symbol, places) = @value(unit)
    else fail @problem("quantize needs a unit that is written out, such as Decimal(\"0.01\")")

  // Only the unit's places are in the formula, but each name that it has had affects the result.
  if @original(symbol) is :value(id, _) { @drawn_on.add(@steps[id].name) }

  if mode is none { @check_default_rounding() }
  name = if mode is some(code) { @library_name(code) else "" } else { "decimal.ROUND_HALF_EVEN" }
  function = rounding_function(name) else fail @unsupported("this way of rounding")
  :scalar(:call(function, [@as_number(receiver), whole(places)]))
}

// Decimals divide toward zero, and Python's other numbers divide downward. The code doesn't say
// which it has, so in a file that uses Decimal the sheet only covers the cases where they agree.
fn Translator.floor_operands(edit self, left: Binding, right: Binding) -> (Expr, Expr) {
  (a, b) = (@as_number(left), @as_number(right))
  if @module.imports.any((_, name) => name.cut('.').0 == "decimal") {
    signed = [a, b].filter(operand => operand is not :number(_))
    @exclude(
      expression.any(signed.map(operand => Expr.compare(:less, operand, whole(0)))),
      "a Decimal would be divided differently",
    )
  }

  (a, b)
}
