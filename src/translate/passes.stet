// Translates a loop that changes one item of a list in each pass. The changes are noted as the body
// is followed, and at the end each item takes those of the pass that reaches it.
part of translate

// What a pass has done so far to a list from outside its loop.
type Pass {
  target: Target?,  // As it was before the loop. There is none if the loop is what fills it.
  depth: Int,       // How much of the scope is the same throughout the pass.
  position: Expr? = none,
  reaches: List<List<Expr>> = [],  // The tests for each way of getting to read or change the item.
  changes: List<Change> = [],      // The first whose tests hold gives the item's value.
}

type Change { tests: List<Expr>, value: Binding, remark: Meaning, line: Int }

// Returns whether the variable's list now has a Pass for the loop that is about to be entered.
fn Translator.begin_pass(edit self, name: Str) -> Bool {
  some(:built(serials, list)) = copy @place.names.get(name) else return false
  if @passes.has(serials) { return false }
  depth = @scope().size + 1
  if list is :items([]) | :dictionary(:items([])) {
    @passes[serials] = Pass { target: none, depth }
    return true
  }

  target = @target(list)
  @passes[serials] = Pass { target, depth }
  @seen.extend(serials)

  // Its size and its keys stay as they are, but any item may have been changed.
  item = Binding.unavailable("a loop that changes {name} can only read the item that it changes")
  unknown = Series {
    ..target.series,
    item: if list is :dictionary(_) { pair(halves(target.series.item).0, item) } else { item },
  }

  @place.names[name] = :built(
    serials,
    if list is :dictionary(_) { :dictionary(:series(unknown)) } else { :series(unknown) },
  )
  true
}

fn Translator.crossed_passes(self, name: Str) -> Problem {
  @unsupported("a loop that may change an item of {name} twice, or read what another pass changed,")
}

// In a list that the loop fills, a pass can only be sure of the item that it has just added.
fn just_added(list: Binding, key: Binding) -> Int? {
  if list is :items(_) and key is not :scalar(:negate(_)) {
    none
  } else {
    written_position(list, key)
  }
}

// `name[key]`, if that's a list which a loop is changing.
fn Translator.item_in_pass(edit self, name: Str, key_code: Code) -> Binding? {
  some(:built(serials, list)) = copy @place.names.get(name) else return none
  pass = copy @passes.get(serials) else return none
  key = @value(key_code)
  target = pass.target else {
    if just_added(list, key) is some(at) { return written_item(list, at) }
    return @subscript(bare(@variable(name)), key)
  }

  @reach(name, serials, target, key)
}

// Notes that the pass gets to an item here, and returns the value that it has by now.
fn Translator.reach(
  edit self,
  name: Str,
  serials: Serials,
  target: Target,
  key: Binding,
) -> Binding {
  position = @located(target, key)
  scope = @scope()
  edit pass = @passes[serials]
  :each(index) = scope[pass.depth - 1] else panic("a pass starts with its counter")
  is_own = (pass.position else position) == position and position.has_part(:index(index))
  if not is_own
      or method.indexes_of(scope[pass.depth..]).any(inner => position.has_part(:index(inner))) {
    fail @crossed_passes(name)
  }

  pass.position = position
  inside = scope[pass.depth..]
  tests = tests_of(inside[..inside.find_where(clause => clause is :each(_)) else inside.size])
  if not pass.reaches.any(earlier => earlier.all(test => tests.has(test))) {
    pass.reaches.push(tests)
  }

  choices = pass.changes
    .filter(change => not are_exclusive(change.tests, tests))
    .map(change => Choice {
      test: expression.all(change.tests.filter(test => not tests.has(test))),
      value: copy change.value,
    })

  before = Choice { test: :truth(true), value: target.item_at(position) }
  @merged(Label { name, origin: :assigned }, choices + [before])
}

fn are_exclusive(first: [Expr], second: [Expr]) -> Bool {
  first.any(test => second.has(test.negated()))
}

// Returns false if the item has only just been added, and so is changed as it would be outside a
// loop.
fn Translator.change_in_pass(
  edit self,
  name: Str,
  serials: Serials,
  key: Binding,
  update: Update,
) -> Bool {
  inside = @scope()[@passes[serials].depth..]
  if inside.any(clause => clause is :each(_)) { fail @crossed_passes(name) }
  target = copy @passes[serials].target else {
    if just_added(bare(@place.names[name]), key) is none { fail @crossed_passes(name) }
    return false
  }

  value = @updated(@reach(name, serials, target, key), update)
  if value is :scalar(expr) { @visit(expr) }
  change = Change { tests: tests_of(inside), value, remark: @place.comment, line: @place.line }
  edit changes = @passes[serials].changes
  overridden = changes.find_where(earlier => not are_exclusive(earlier.tests, change.tests))
  changes.insert(overridden else changes.size, change)
  true
}

// Gives the variable the list that the loop leaves. Returns false if the loop fills it.
fn Translator.end_pass(edit self, walk: Walk, name: Str) -> Bool {
  (index, source) = (walk.visitor.index, walk.here)
  :built(serials, _) = copy @place.names[name] else panic("it has a Pass")
  pass = @passes.swap_remove(serials) else panic("it was begun")
  target = pass.target else return false
  changes = pass.changes.filter(change => not change.tests.has(:truth(false)))
  if changes.is_empty() { return true }

  position = pass.position else panic("a change has reached an item")
  line = replace(edit @place.line, changes[0].line)
  if source.live.any(((serial, at)) => serials.has(serial) and at != position) {
    fail @crossed_passes(name)
  }

  passes = Series {
    hole: index,
    count: source.count,
    filter: expression.any(pass.reaches.map(tests => expression.all(tests))),
    item: :scalar(position),
  }

  (reached, own_pass) = @pass_for(target.series, passes)
  is_one_rule = changes.size == 1 or changes[0].tests.is_empty()
  choices = changes.map(change => {
    var tests = copy reached
    for test in change.tests { tests.push_unique(test.at(index, own_pass)) }
    Choice {
      test: expression.all(tests),
      value: target.in_own_terms(change.value, position).at(index, own_pass),
      remark: if is_one_rule { Meaning {} } else { copy change.remark },
    }
  })

  // The loop's own comment is often about its order, so it's only used for want of a better one.
  remarks = meaning.joined(changes.reversed().map(change => change.remark))
  label = Label {
    name,
    meaning: if is_one_rule and not remarks.is_empty() { remarks } else { walk.comment },
    origin: :assigned,
  }

  @place.names[name] = :built(serials, @rebuilt(label, target, choices))
  @place.line = line
  true
}

// The tests for whether any pass reaches an item of a list, and which pass that is, as formulas in
// the list's hole. The items of `passes` are the positions that they reach.
fn Translator.pass_for(edit self, list: Series, passes: Series) -> (List<Expr>, Expr) {
  (counter, position) = (Expr.index(passes.hole), @as_scalar(passes.item))
  var trace = @traced(list, position)
  if expression.all(trace.tests + [trace.own]).has_part(counter) {
    trace = Trace { own: :index(list.hole), wanted: position }
  }

  (base, shift) = base_and_shift(trace.wanted)
  if base != counter or not @is_position(list, trace.own) {
    return @searched_pass(
      list,
      @with_new_hole(Series { ..passes, item: :scalar(trace.wanted) }),
      trace,
    )
  }

  own_pass = trace.own.plus(-shift)
  var tests = trace.tests
  if shift > 0 { tests.push(:compare(:greater, trace.own, whole(shift))) }
  if shift >= 0 and @up_to(list, trace.own, passes.count).is_empty() { return (tests, own_pass) }
  (tests + [Expr.compare(:at_most, own_pass, passes.count)], own_pass)
}

// The same, where only a search can tell. Nothing shows that two passes can't reach one item.
fn Translator.searched_pass(
  edit self,
  list: Series,
  passes: Series,
  trace: Trace,
) -> (List<Expr>, Expr) {
  @exclude_repeats(passes, "the loop would get to an item twice")
  (visitor, _) = @enter_series(list)
  index = Expr.index(visitor.index)
  own = Binding.scalar(trace.own.at(list.hole, index))
  is_reached = @contains(:series(passes), own)
  @place.flow.branches += trace.tests.map(test => test.at(list.hole, index)) + [is_reached]
  own_pass = @position_where(passes, own)
  @place.flow = visitor.outside

  hole = Expr.index(list.hole)
  (trace.tests + [is_reached.at(visitor.index, hole)], own_pass.at(visitor.index, hole))
}
