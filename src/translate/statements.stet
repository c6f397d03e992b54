// Follows a function's statements.
part of translate

// The function's parameters are already bound.
fn Translator.run_function(edit self, function: Function) -> Binding {
  @place.line = function.line
  if not function.is_plain { fail @unsupported("a decorator, async, *args or **kwargs") }

  // In Python, a variable that is assigned anywhere in a function hides a constant throughout it.
  for name in assigned_names(function.body) {
    _ = @place.names.get_or_insert(name, :unavailable("{name} may have no value here"))
  }

  _ = @used.get_or_insert_by(function.line, () => function)
  @calling.push(function.line)
  can_fall_off = @run_block(function.body)
  _ = @calling.pop()
  if can_fall_off or @place.flow.exits.is_empty() {
    @place.line = function.line
    fail @problem("{function.name} can end without returning a value")
  }

  choices = @place.flow.exits.map(exit => Choice {
    test: exit.test,
    value: exit.value else fail @problem("`break` or `continue` isn't in a loop"),
    remark: exit.remark,
  })

  @place.comment = if choices is [only] { only.remark } else { Meaning {} }
  if choices.size > 1 { @place.line = function.line }
  @merged(Label { name: function.name, origin: :returned }, with_otherwise(choices))
}

// This and `run` return false if the code never goes on to the next statement.
fn Translator.run_block(edit self, statements: [Statement]) -> Bool {
  statements.all(statement => @run(statement))
}

fn Translator.run(edit self, statement: Statement) -> Bool {
  @place.line = statement.line
  @place.comment = commentary.around(@module, statement.line, statement.last_line)
  match statement.action {
    :assign(
      [:subscript(:variable(name), key)],
      :binary(operator, :subscript(:variable(same), same_key), code),
    ) if same == name and same_key == key and operator is :add | :subtract | :multiply => {
      @expect_changes([name])
      @change(name, @value(key), :combine(operator, code))
      return true
    }
    :assign(targets, code) => {
      @expect_changes(targets.flat_map(target => containers(target)))
      value = @held(code)
      if targets is [:variable(name)] and @only_rearranges(code) {
        @place.names[name] = value
        return true
      }

      for target in targets { @assign(target, value) }
      if targets is [target] { @start_growing(target, code) }
      return true
    }
    :branch(test, body, otherwise) => return @branch(statement, test, body, otherwise)
    :for_each(target, source, body) => return @for_loop(statement, target, source, body)
    :evaluate(:call(:attribute(:variable(name), "append"), [item], [])) => {
      @append(name, item)
      return true
    }
    :evaluate(:call(:attribute(:variable(name), "sort"), [], keywords)) => {
      @sort(name, keywords)
      return true
    }
    :next_item => @exit(:next_item, none)
    :leave_loop => @exit(:leave_loop, none)
    :give_back(code) => @give_back(code)
    :refuse(reason) => @stop(reason)
    :other(source) => fail @unsupported("`{source}`")
    :evaluate(_) => fail @unsupported("a call that is made for its effect")
  }

  false
}

fn Translator.assign(edit self, target: Code, value: Binding) {
  match target {
    :variable(name) => @place.names[name] = @named(@label(name), @for_variable(value))
    :subscript(:variable(name), key) => @set_entry(name, key, @put_away(value))
    :sequence(targets, _) => for at, part in @unpacked(value, targets.size) {
      @assign(targets[at], part)
    }
    else => fail @unsupported("changing a part of a list or a record")
  }
}

fn Translator.label(self, name: Str) -> Label {
  if @place.gathering.has(name) { return Label { name: "{name}_term", origin: :unnamed } }
  Label { name, meaning: @place.comment, origin: @place.origin }
}

// Gives a loop's variables an item. They need no steps, as the item is already a formula.
fn Translator.bind(edit self, target: Code, value: Binding) {
  match target {
    :variable(name) => {
      if value is :series(series) and series.is_one_shot {
        fail @unsupported("a list of generators")
      }

      @place.names[name] = value

      // In `for name, paid in rows`, these are the only names that the inputs have.
      if value is :scalar(:value(id, _))
          and edit @steps.get(id) is some(step)
          and step.formula is :input(path)
          and path.last() is some(:member(_, _))
          and name != "_" {
        step.name = name
      }
    }
    :sequence(targets, _) => for at, part in @unpacked(value, targets.size) {
      @bind(targets[at], part)
    }
    else => fail @unsupported("changing a part of a list or a record")
  }
}

fn Translator.unpacked(edit self, value: Binding, size: Int) -> List<Binding> {
  match value {
    :items(items) if items.size == size => items
    :built(_, list) => @unpacked(list, size)
    :given(path, subscripts) if @example.shape(path) == :list =>
      List.filled_by(size, at => @input(copy path + [Move.member(at, size)], subscripts))
    :series(series) => {
      @need_places()
      @by_place(series, size)
    }
    :unavailable(reason) => fail @problem(reason)
    else => fail @problem("this can't be unpacked into {size} values")
  }
}

fn only_names(target: Code) -> Bool {
  if target is :sequence(parts, _) {
    parts.all(part => only_names(part))
  } else {
    target is :variable(_)
  }
}

fn containers(target: Code) -> List<Text> {
  match target {
    :subscript(:variable(name), _) => [name]
    :sequence(parts, _) => parts.flat_map(part => containers(part))
    else => []
  }
}

// The variables whose lists or dictionaries are changed in place, other than by `append`.
fn changed_names(statements: [Statement]) -> List<Text> {
  python.flattened(statements).flat_map(statement => match statement.action {
    :evaluate(:call(:attribute(:variable(name), "sort"), _, _)) => [name]
    :assign(targets, _) => targets.flat_map(target => containers(target))
    else => List<Text>()
  })
}
