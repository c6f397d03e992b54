// Translates the rows and records whose parts differ in kind, such as ["Ali", 300]. A formula is
// written for one kind, so each part that the code names is a value of its own.
part of translate

const only_by_name = "parts that differ in kind can only be picked by a position or a key that is written out, or is a constant"

fn Translator.is_mixed_input(self, container: Binding) -> Bool {
  container is :given(path, _) and @example.part_shapes(path).size > 1
}

fn Translator.check_not_mixed(self, container: Binding) {
  if container is :given(path, _) and @example.lack(path) is some(lack) {
    fail @problem("{only_by_name}, and this way needs {lack}")
  }
}

// Each part of such a row has its own kind already, so no way of picking one can mistake it.
fn Translator.is_written_and_mixed(self, container: Binding) -> Bool {
  parts = if container is :dictionary(pairs) {
    column(pairs, entry => copy entry.1)
  } else {
    container
  }

  parts is :items(items) and items.any(item => @shape_of(item) != @shape_of(items[0]))
}

// The position or the key as it would be written out, if it names a part that isn't like the rest.
fn Translator.part_named(edit self, container: Binding, key: Binding) -> Expr? {
  (:scalar(expr) | :decimal(expr, _)) = key else return none
  if container is not :given(_, _) and not @is_written_and_mixed(container) { return none }
  var names = List<Text>()
  figure = try @fixed_figure(expr, edit names)
  if container is :given(path, _) {
    part: Move = if figure is :words(name) {
      :field(name)
    } else {
      :member(try figure.to_int(), none)
    }

    if not @example.is_odd_part(path, part) { return none }
  }

  @drawn_on.extend(names)
  figure
}

// The figure that a key stands for, if it's written out or is a constant, under whatever name. This
// adds the names of the values that it comes from.
fn Translator.fixed_figure(self, key: Expr, edit names: List<Text>) -> Expr? {
  if key is :words(_) or key.to_int() is not none { return key }
  :value(id, []) = key else return none
  step = try @steps.get(id)
  names.push(step.name)
  if step.formula is :plain(other) and @fixed_figure(other, edit names) is some(figure) {
    return figure
  }

  if step.origin != :constant { return none }
  working = Method { ..@finished([Output { scope: [], value: key }]), stops: [] }.pruned()
  names += working.steps.map((_, each) => each.name)
  work.only_figure(working)
    .rewritten(part => if part is :worked(number) { Expr.number(number) } else { none })
}

// The part of a row that the code names. A negative offset counts from the end.
fn Translator.part_at(edit self, row: Binding, offset: Int) -> Binding {
  if row is :given(path, subscripts) {
    @need_places()
    if @example.sizes(path).size > 1 {
      return @input(path + [Move.member(offset, none)], subscripts)
    }
  }

  parts = @unpacked(row, @row_size(row))
  parts.get(if offset < 0 { offset + parts.size } else { offset })
    else fail @problem("the list has no item {offset}")
}

fn Translator.row_size(self, row: Binding) -> Int {
  match row {
    :items(parts) => parts.size
    :given(path, _) => @example.sizes(path).max() else panic("the example has the row")
    else => panic("a row is written out, or is an input")
  }
}

// A mixed row as if it were written out, so that it can be merged with another part by part.
fn Translator.spelled_out(edit self, value: Binding) -> Binding {
  :given(path, _) = value else return value
  if not @is_mixed_input(value) { return value }
  [size] = @example.sizes(path) else return :unavailable(only_by_name)
  :items(@unpacked(value, size))
}

fn Translator.has_several_kinds(self, formula: Formula) -> Bool {
  if formula is :input(path) { return @example.shapes(path).size > 1 }
  formula is :plain(_) | :cases(_) | :carried(_, _)
    and formula.expressions().any(expr => expr is :value(id, _) and @of_several_kinds.has(id))
}

// An input has the kind of its first value in the example. If its others differ, the example
// doesn't tell what makes it true, or whether it counts as 1.
fn Translator.check_one_kind(self, value: Expr) {
  if value is :value(id, _) and @of_several_kinds.has(id) {
    fail @problem(
      "this depends on what kind of value {@steps[id].name} is, and the example has several"
    )
  }
}
