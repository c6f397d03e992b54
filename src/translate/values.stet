// Translates expressions.
part of translate

fn Translator.value(edit self, code: Code) -> Binding {
  match code {
    :number(text) => :scalar(@literal(text))
    :words(words) => :scalar(:words(words))
    :truth(is_true) => :scalar(:truth(is_true))
    :variable(name) => @variable(name)
    :negative(inner) => :scalar(:negate(@number(inner)))
    :binary(operator, left, right) => @binary(operator, left, right)
    :sequence(items) => :items(items.map(item => @value(item)))
    :other(source) => fail @unsupported("`{source}`")
    else => fail @unsupported("this expression")
  }
}

fn Translator.number(edit self, code: Code) -> Expr {
  binding = @value(code)
  @as_number(binding)
}

fn Translator.literal(self, text: Str) -> Expr {
  expression.exact(ratio.parse(text) else fail @unsupported("the number {text}"))
}

fn Translator.variable(edit self, name: Str) -> Binding {
  binding = if @place.names.has(name) { @place.names[name] } else { @constant(name) }
  if binding is :unavailable(reason) { fail @problem(reason) }
  binding
}

fn Translator.binary(edit self, operator: Operator, left: Code, right: Code) -> Binding {
  (a, b) = (@number(left), @number(right))
  :scalar(match operator {
    :add => :add(a, b)
    :subtract => :subtract(a, b)
    :multiply => :multiply(a, b)
    :divide => :divide(a, b)
    :power => :power(a, b)
    :floor_divide => :call(:floor, [:divide(a, b)])
    :modulo => :call(:mod, [a, b])
    else => fail @unsupported("this operator")
  })
}
