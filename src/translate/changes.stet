// Translates a change to an item of a list or a dictionary. The variable gets new formulas, so
// whatever was worked out earlier keeps the old figures.
part of translate

type Update = put(Binding) | combine(Operator, Code)  // As in `x[k] = …` and `x[k] += …`.

fn Translator.updated(edit self, item: Binding, update: Update) -> Binding {
  match update {
    :put(value) => value
    :combine(operator, code) => @operation(operator, item, @value(code))
  }
}

// What a change works out on the way may need places too. Filling a dictionary isn't a change.
fn Translator.expect_changes(edit self, names: [Text]) {
  for name in names {
    some(:built(serials, list)) = @place.names.get(name) else continue
    is_filled = list is :dictionary(:items(_)) and serials is [serial] and @can_grow(serial)
    if not is_filled { @note_rearranging() }
  }
}

fn Translator.change(edit self, name: Str, key: Binding, update: Update) {
  (serials, list) = @changeable(name)
  if @passes.has(serials) and @change_in_pass(name, serials, key, update) { return }
  if written_position(list, key) is some(at) {
    @place.names[name] = :built(serials, @with_written_item(name, list, at, update))
    return
  }

  target = @target(list)
  position = @located(target, key)
  value = @updated(target.item_at(position), update)
  if value is :scalar(expr) { @visit(expr) }

  trace = @traced(target.series, position)
  test = expression.all(trace.tests + [Expr.compare(:equal, trace.own, trace.wanted)])
  choice = Choice { test, value: target.in_own_terms(value, position) }
  @place.names[name] = :built(serials, @rebuilt(@label(name), target, [choice]))
}

// Which item of a list or a dictionary that is written out a key plainly stands for.
fn written_position(list: Binding, key: Binding) -> Int? {
  if list is :dictionary(:items(pairs)) { return pairs.find_where(entry => halves(entry).0 == key) }
  :items(items) = list else return none
  :scalar(offset) = key else return none
  at = try offset.to_int()
  if -items.size <= at < items.size { at.floor_mod(items.size) } else { none }
}

fn written_item(list: Binding, at: Int) -> Binding {
  match list {
    :dictionary(:items(pairs)) => halves(pairs[at]).1
    :items(items) => items[at]
    else => panic("the list is written out")
  }
}

// Each item of a list that is written out has a symbol of its own, so only that one is new.
fn Translator.with_written_item(
  edit self,
  name: Str,
  take list: Binding,
  at: Int,
  update: Update,
) -> Binding {
  value = @updated(written_item(list, at), update)
  label = @label(name)
  if edit list is :items(items) { items[at] = @named(label, value) }
  if edit list is :dictionary(:items(pairs)) {
    key = halves(pairs[at]).0
    pairs[at] =
      pair(key, @named(Label { ..label, name: @entry_label(label, key, value).name }, value))
  }

  list
}

// A list that is being changed, and its items, or a dictionary and its pairs.
type Target { list: Binding, series: Series }

fn Translator.target(edit self, list: Binding) -> Target {
  @check_not_mixed(list)
  if list is :dictionary(pairs) { @draw_on_entries(pairs) }
  Target { list, series: @as_series(if list is :dictionary(pairs) { pairs } else { list }) }
}

fn Target.item_at(self, position: Expr) -> Binding {
  item = @series.at(position).item
  if @list is :dictionary(_) { halves(item).1 } else { item }
}

// The position of the item that the code asks for.
fn Translator.located(edit self, target: Target, key: Binding) -> Expr {
  if target.list is not :dictionary(_) {
    return @position_in(target.series, @counted(@as_number(key)))
  }

  keys = target.series.keys()
  if @known_entry(keys, key) is some(position) { return position }

  is_there = @has_key(target.list, key)
  if not tests_of(@scope()).has(is_there) {
    @exclude(is_there.negated(), "a key would be missing from its dictionary")
  }

  @position_where(keys, key)
}

// A list's hole is at some position just when the tests hold, and `own` is `wanted`.
type Trace { tests: List<Expr> = [], own: Expr, wanted: Expr }

// Turns "the position where rank[i] = 1" back into "rank[i] = 1".
fn Translator.traced(edit self, series: Series, position: Expr) -> Trace {
  var trace = Trace { own: :index(series.hole), wanted: position }
  while @is_position(series, trace.own)
      and @search_for(trace.wanted) is some(search)
      and search.term is :compare(:equal, item, wanted) {
    count = @limit(trace.wanted) else panic("a search has a limit")
    trace.tests += @up_to(series, trace.own, count)
      + tests_in(search.filter.at(search.index, trace.own))
    (trace.own, trace.wanted) = (item.at(search.index, copy trace.own), wanted)
  }

  trace
}

// Whether a formula in a list's hole is sure to be a whole number from 1.
fn Translator.is_position(self, series: Series, own: Expr) -> Bool {
  own == :index(series.hole) or @limit(own) is not none
}

// The test that such a formula is at most `count`, if it needs one.
fn Translator.up_to(edit self, series: Series, own: Expr, count: Expr) -> List<Expr> {
  last = @original(count)
  is_within = last == (@limit(own) else series.count)
    or (own == @place_in(series) and last == @size(:series(series)))
  if is_within { [] } else { [:compare(:at_most, own, count)] }
}

// Puts the hole in place of the changed item's position, so that sen[n] + 1 reads sen[i] + 1.
fn Target.in_own_terms(self, value: Binding, position: Expr) -> Binding {
  :scalar(formula) = value else return value
  var own = copy formula
  hole = Expr.index(@series.hole)
  if @item_at(position) is :scalar(item)
      and item is :value(_, _)
      and @item_at(hole) is :scalar(general) {
    own = own.replaced(item, general)
  }

  :scalar(own)
}

// The list whose item is the first of the choices that applies, or else the old one. The choices
// are formulas in the list's hole.
fn Translator.rebuilt(edit self, label: Label, target: Target, choices: [Choice]) -> Binding {
  (visitor, here) = @enter_series(target.series)
  index = Expr.index(visitor.index)
  cases = choices.map(choice => Choice {
    test: choice.test.at(target.series.hole, index),
    value: choice.value.at(target.series.hole, index),
    remark: copy choice.remark,
  })

  value = if cases[0].test == :truth(true) {
    @named(label, cases[0].value)
  } else {
    @merged(label, cases + [Choice { test: :truth(true), value: target.item_at(index) }])
  }

  if value is :unavailable(reason) { fail @problem(reason) }
  if value is :scalar(:value(id, _)) and edit @steps.get(id) is some(step) {
    step.has_closer_note = true
  }

  item = if target.list is :dictionary(_) { pair(halves(here.item).0, value) } else { value }
  changed = Target { list: target.list, series: @leave(visitor, here.filter, item) }

  // One that was written out can still be unpacked, and returned by its keys.
  match target.list {
    :items(items) => :items(List.filled_by(items.size, at => changed.item_at(whole(at + 1))))
    :dictionary(:items(pairs)) => :dictionary(:items(List.filled_by(pairs.size, at => {
      pair(halves(pairs[at]).0, changed.item_at(whole(at + 1)))
    })))
    :dictionary(_) => :dictionary(:series(changed.series))
    else => :series(changed.series)
  }
}
