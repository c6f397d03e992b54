// Translates tests, and the values that depend on one.
part of translate

fn Translator.test(edit self, code: Code) -> Expr {
  match code {
    :opposite(inner) => @test(inner).negated()
    :binary(operator, left, right) if operator is :both | :either => {
      first = @test(left)
      goes_on = if operator == :both { first } else { first.negated() }
      second = @assuming(goes_on, (edit translator) => translator.test(right))
      if operator == :both {
        expression.all([first, second])
      } else {
        expression.any([first, second])
      }
    }
    else => {
      value = @value(code)
      @as_test(value)
    }
  }
}

// Python takes a number, a text or a list as true unless it's zero or empty.
fn Translator.as_test(edit self, binding: Binding) -> Expr {
  if @is_list(binding) or @is_dictionary(binding) {
    if binding is :series(series) and series.is_one_shot {
      fail @unsupported("testing a generator")
    }

    return :compare(:greater, @size(binding), whole(0))
  }

  expr = @as_scalar(binding)
  @check_one_kind(expr)
  match @shape(expr) {
    :truth => expr
    :words => :compare(:unequal, expr, :words(""))
    else => :compare(:unequal, expr, whole(0))
  }
}

// `a or b` is a itself if that's true, which matters when they aren't tests.
fn Translator.logic(edit self, operator: Operator, left: Code, right: Code) -> Binding {
  first = @held(left)
  test = @as_test(bare(first))
  goes_on = if operator == :both { test } else { test.negated() }
  second = @value_if(goes_on, right)
  if @shape_of(first) == :truth and @shape_of(second) == :truth {
    tests = [test, @as_scalar(second)]
    return :scalar(if operator == :both { expression.all(tests) } else { expression.any(tests) })
  }

  @either(goes_on.negated(), first, second)
}

fn Translator.choice(edit self, test_code: Code, chosen: Code, otherwise: Code) -> Binding {
  test = @test(test_code)
  first = @value_if(test, chosen)
  second = @value_if(test.negated(), otherwise)
  @either(test, first, second)
}

fn Translator.either(edit self, test: Expr, first: Binding, second: Binding) -> Binding {
  choices = [Choice { test, value: first }, Choice { test: :truth(true), value: second }]
  merged = @merged(Label { name: "choice", origin: :unnamed }, choices)
  if merged is :unavailable(reason) { fail @problem(reason) }
  merged
}

fn Translator.compared(edit self, relation: Relation, left: Binding, right: Binding) -> Expr {
  is_as_written = @shape_of(left) == @shape_of(right)
    and (@shape_of(left) != :truth or relation is :equal | :unequal)
  if is_as_written {
    return :compare(relation, @as_scalar(left), @as_scalar(right))
  }

  :compare(relation, @as_number(left), @as_number(right))
}

fn Translator.contains(edit self, container: Binding, wanted: Binding) -> Expr {
  if container is :items(items) {
    return expression.any(items.map(item => @compared(:equal, wanted, item)))
  }

  (visitor, here) = @enter_series(@as_series(container))
  @leave_gathered(visitor, here, :any, @compared(:equal, here.item, wanted))
}
