// Translates expressions.
part of translate

fn Translator.value(edit self, code: Code) -> Binding { @contents(@held(code)) }

// A value that still says which of the code's lists it is, for whatever may go on to hold it.
fn Translator.held(edit self, code: Code) -> Binding {
  if not may_skip_items(code) { return @evaluated(code) }
  @with_uncertain_stops((edit translator) => translator.evaluated(code))
}

fn Translator.evaluated(edit self, code: Code) -> Binding {
  match code {
    :number(text) => :scalar(@literal(text))
    :words(words) => :scalar(:words(words))
    :truth(is_true) => :scalar(:truth(is_true))
    :variable(name) => @variable(name)
    :negative(inner) => :scalar(:negate(@number(inner)))
    :opposite(_) => :scalar(@test(code))
    :choice(test, chosen, otherwise) => @choice(test, chosen, otherwise)
    :binary(operator, left, right) => @binary(operator, left, right)
    :call(callee, arguments, keywords) => @call(callee, arguments, keywords)
    :sequence(items, true) => :items(items.map(item => @held(item)))
    :sequence(items, false) => @built(:items(items.map(item => @stored(item))))
    :other(source) => fail @unsupported("`{source}`")
    :key_function(_, _) => fail @unsupported("this lambda")
    :comprehension(comprehension) => @comprehension(comprehension)
    :attribute(record, name) => @attribute(@value(record), name)
    :subscript(:variable(name), key) if @item_in_pass(name, key) is some(item) => item
    :subscript(container, key) => @subscript(@value(container), @value(key))
    :slice(list, cut) => @sliced(list, cut)
    :dictionary(entries) => @built(@dictionary(entries))
  }
}

// Whether Python may leave a generator unfinished, and so never get to an item that would stop it.
fn may_skip_items(code: Code) -> Bool {
  match code {
    :call(:variable("any" | "all" | "zip"), lists, _) =>
      lists.any(list => not list.generators().is_empty())
    :binary(:within, _, list) => not list.generators().is_empty()
    else => false
  }
}

fn Translator.number(edit self, code: Code) -> Expr {
  binding = @value(code)
  @as_number(binding)
}

fn Translator.literal(self, text: Str) -> Expr {
  expression.exact(ratio.parse(text) else fail @unsupported("the number {text}"))
}

fn Translator.variable(edit self, name: Str) -> Binding {
  binding = if @place.names.has(name) { @place.names[name] } else { @constant(name) }
  if binding is :unavailable(reason) { fail @problem(reason) }
  @merges.note_reading(name, binding)

  // A list also has a length and a filter, and a Decimal has its places.
  if binding is not :scalar(_) { @drawn_on.add(name) }
  if binding is :built(serials, _) { @seen.extend(serials) }
  binding
}

fn Translator.binary(edit self, operator: Operator, left: Code, right: Code) -> Binding {
  if operator is :both | :either { return @logic(operator, left, right) }
  (a, b) = (@value(left), @value(right))
  if operator == :multiply and left is :sequence(_, is_tuple) and a is :items([item]) {
    list = Binding.series(Series { hole: @new_hole(), count: @original(@as_number(b)), item })
    return if is_tuple { list } else { @built(list) }
  }

  @operation(operator, a, b)
}

fn Translator.operation(edit self, operator: Operator, a: Binding, b: Binding) -> Binding {
  result: Expr = match operator {
    :add => expression.sum(@as_number(a), @as_number(b))
    :subtract => expression.difference(@as_number(a), @as_number(b))
    :multiply => expression.product(@as_number(a), @as_number(b))
    :divide => :divide(@as_number(a), @as_number(b))
    :power => :power(@as_number(a), @as_number(b))
    :floor_divide | :modulo => {
      (top, bottom) = @floor_operands(a, b)
      if operator == :modulo {
        :call(:mod, [top, bottom])
      } else {
        :call(:floor, [:divide(top, bottom)])
      }
    }
    :equal => @compared(:equal, a, b)
    :unequal => @compared(:unequal, a, b)
    :less => @compared(:less, a, b)
    :at_most => @compared(:at_most, a, b)
    :greater => @compared(:greater, a, b)
    :at_least => @compared(:at_least, a, b)
    :within => if @is_dictionary(b) { @has_key(b, a) } else { @contains(b, a) }
    :both | :either => panic("these only work out one side at first")
  }

  if operator is :divide | :floor_divide | :modulo | :power { @visit(result) }
  :scalar(result)
}
