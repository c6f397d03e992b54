// Turns `if`, `return` and `raise` into lists of cases.
part of translate

// How the code gets to where the translation is.
type Flow {
  outer: List<Clause> = [],   // The scope of the function's call, or of the loop's body.
  branches: List<Expr> = [],  // The tests of the `if`s since then.
  exits: List<Exit> = [],
}

// A way out of a function or a loop. It's taken if its test holds and no earlier exit was taken.
type Exit { kind: ExitKind, test: Expr, names: Names, value: Binding?, remark: Meaning }
type ExitKind = give_back | next_item | leave_loop

// One of the things that a value may be. The first choice whose test holds is the one.
type Choice { test: Expr, value: Binding, remark: Meaning = Meaning {} }

// All that has to hold for the code to get to where the translation is.
fn Translator.scope(self) -> List<Clause> {
  var tests = @place.flow.exits.map(exit => exit.test.negated())
  for test in @place.flow.branches { tests.push_unique(test) }
  @place.flow.outer + tests.map(test => Clause.when(test))
}

// The test for getting here, given that no exit so far was taken.
fn Translator.test_for_here(self) -> Expr {
  expression.all(@place.flow.branches.filter(test => {
    not @place.flow.exits.any(exit => exit.test == test.negated())
  }))
}

// Translates code that Python only runs if the test holds.
fn Translator.assuming<T, E>(edit self, test: Expr, run: fn(edit Translator) -> T fails E) -> T {
  @place.flow.branches.push(test)
  result = run(edit self)
  _ = @place.flow.branches.pop()
  result
}

fn Translator.value_if(edit self, test: Expr, code: Code) -> Binding {
  @assuming(test, (edit translator) => translator.held(code))
}

// Returns the variables at the end of the block, or none if it never gets there.
fn Translator.run_if(edit self, test: Expr, comment: Meaning, body: [Statement]) -> Names? {
  before = @place.names
  outer_comment = replace(edit @place.branch_comment, comment)
  is_finished = @assuming(test, (edit translator) => translator.run_block(body))
  @place.branch_comment = outer_comment
  after = replace(edit @place.names, before)
  if is_finished { after } else { none }
}

fn Translator.branch(
  edit self,
  statement: Statement,
  code: Code,
  body: [Statement],
  otherwise: [Statement],
) -> Bool {
  test = @test(code)
  @visit(test)
  taken = @run_if(test, @place.comment, body)
  on_else = commentary.on_else(@module, statement)
  skipped = @run_if(test.negated(), on_else, otherwise)

  @place.line = statement.line
  @place.comment = commentary.above(@module, statement.line)
  remark = commentary.beside(@module, statement.line, statement.last_line)
  var ways = List<Way>()
  if taken is some(names) { ways.push(Way { test, names, remark }) }
  if skipped is some(names) {
    ways.push(Way { test: :truth(true), names, remark: on_else })
  }

  @join(ways, totals.unrelated_to_if(body, otherwise))
}

// One of the ways to get to a place where the code's paths meet.
type Way { test: Expr, names: Names, remark: Meaning = Meaning {} }

// Makes each variable a list of cases, if it depends on the way. Returns false if there is no way.
// The current comment describes all but the unrelated ones.
fn Translator.join(edit self, ways: [Way], unrelated: [Text] = []) -> Bool {
  first = ways.first() else return false
  for name, _ in first.names {
    choices = ways.map(way => Choice { test: way.test, value: way.names[name], remark: way.remark })
    var label = @label(name).merging()
    if unrelated.has(name) { label.meaning = Meaning {} }
    @place.names[name] = @merged(label, with_otherwise(choices))
  }

  true
}

fn with_otherwise(take choices: List<Choice>) -> List<Choice> {
  choices[choices.size - 1].test = :truth(true)
  choices
}

// Leaves out the choices that a test which is plainly true or false rules out, as in `if True`.
fn reachable(choices: [Choice]) -> List<Choice> {
  last = choices.find_where(choice => choice.test == :truth(true)) else choices.size - 1
  choices[..last].filter(choice => choice.test != :truth(false)) + [choices[last]]
}

// One of the choices' tests has to hold wherever the value is needed.
fn Translator.merged(edit self, label: Label, all_choices: [Choice]) -> Binding {
  choices = reachable(all_choices)
  last = choices[choices.size - 1].value
  if choices.all(choice => choice.value == last) { return last }
  if choices.first_where(choice => choice.value is :unavailable(_)) is some(choice) {
    for other in choices { _ = @put_away(other.value) }  // The variable may still hold a list.
    return choice.value
  }

  if choices.any(choice => choice.value is :built(_, _)) { return @merged_built(label, choices) }

  match last {
    :scalar(value) | :decimal(value, _)
        if choices.all(choice => @shape_of(choice.value) == @shape(value)) => {
      cases = choices.map(choice => Case {
        test: choice.test,
        value: @as_scalar(choice.value),
        remark: choice.remark,
      })

      :scalar(@define(@inherited(label, value), @shape(value), :cases(cases)))
    }
    :items(items)
      if choices.all(choice => choice.value is :items(others) and others.size == items.size) =>
        :items(List.filled_by(items.size, at => {
          @merged(
            label.inside(:row(at)),
            choices.map(choice => Choice {
              test: copy choice.test,
              remark: choice.remark.of_entry(:row(at)),
              value: @unpacked(choice.value, items.size)[at],
            }),
          )
        }))
    _ if choices.all(choice => choice.value is :dictionary(_)) => @merged_dictionary(label, choices)
    _ if choices.any(choice => @is_list(choice.value) and @is_mixed_input(choice.value)) => @merged(
      label,
      choices.map(choice => Choice { ..copy choice, value: @spelled_out(choice.value) }),
    )
    _ if choices.all(choice => @is_list(choice.value)) => :series(@merged_series(label, choices))
    else => :unavailable("{label.name} isn't the same kind of value in every case")
  }
}

fn Translator.merged_series(edit self, label: Label, choices: [Choice]) -> Series {
  lists = choices.map(choice => @as_series(@contents(choice.value)))
  filled = lists.filter(list => list.count != whole(0))

  // An empty list can share the others' length, if that exists even in the empty list's case.
  count = if filled is [first, ..]
      and filled.all(list => list.count == first.count)
      and (filled.size == lists.size or first.count is :number(_) or @is_input_size(first.count)) {
    first.count
  } else {
    counts = List.filled_by(lists.size, at => Choice {
      test: choices[at].test,
      value: :scalar(lists[at].count),
    })

    merged = @merged(Label { name: "n", origin: :unnamed }, counts)
    @as_scalar(merged)
  }

  visitor = @enter(count)
  var items = List<Choice>()
  var options = List<Option>(), ways = List<(Expr, Series)>()
  for at, choice in choices {
    here = lists[at].at(:index(visitor.index))
    test = if at == choices.size - 1 { Expr.truth(true) } else { choice.test }
    is_empty = lists[at].count == whole(0)
    options.push(Option { test, filter: if is_empty { none } else { here.filter } })
    if not is_empty {
      items.push(Choice { test, value: here.item, remark: choice.remark })
      ways.push((test, here))
    }
  }

  filter = @merged_filter(label, count, options)
  item = if items.is_empty() {
    Binding.scalar(whole(0))
  } else if count != whole(1) and @only_filtered(options, items) is some(figure) {
    Binding.scalar(figure)
  } else {
    @merged(label, with_otherwise(items))
  }

  live = ways.flat_map(((_, list)) => list.live)
  series = @leave(@with_merged_order(visitor, filter, ways), filter, item, live)
  Series {
    ..series,
    is_one_shot: lists.any(list => list.is_one_shot),
    generators: lists.flat_map(list => list.generators),
  }
}

// What a function returns is best called by the name that its last `return` gives it.
fn Translator.inherited(self, label: Label, value: Expr) -> Label {
  if label.origin == :returned
      and value is :value(id, _)
      and @steps.get(id) is some(step)
      and step.origin == :assigned {
    return Label { name: step.name, meaning: label.own().meaning, origin: label.origin }
  }

  label
}

fn Translator.give_back(edit self, code: Code) {
  // A list that is returned here can still be filled or changed on the paths that go on.
  (seen, shared) = (@seen, @shared)
  value = @held(code)
  @seen = seen
  outliving = @place.lent + serials_in(value)
  for serial in serials_held_by(@place.names) {
    if not shared.has(serial) and not outliving.has(serial) { _ = @shared.swap_remove(serial) }
  }

  if value is :scalar(expr) { @visit(expr) }
  @exit(:give_back, value)
}

fn Translator.exit(edit self, kind: ExitKind, value: Binding?) {
  remark = if @place.comment.is_empty() { @place.branch_comment } else { @place.comment }
  @place.flow.exits.push(Exit { kind, test: @test_for_here(), names: @place.names, value, remark })
}

// Starts a stretch of code that has exits of its own. Returns the flow outside it.
fn Translator.open_flow(edit self) -> Flow {
  outer = @scope()
  replace(edit @place.flow, Flow { outer })
}

// The exits of one kind meet the path that got to the end, and the others lead further out.
fn Translator.close_flow(edit self, take outside: Flow, kind: ExitKind, is_finished: Bool) -> Bool {
  inside = replace(edit @place.flow, outside)
  var ways = List<Way>(), gets_here = @test_for_here()
  for exit in take inside.exits {
    if exit.kind == kind {
      gets_here = expression.all([gets_here, exit.test.negated()])
      ways.push(Way { test: exit.test, names: exit.names, remark: exit.remark })
    } else {
      @place.flow.exits.push(Exit { ..exit, test: expression.all([copy gets_here, exit.test]) })
    }
  }

  if is_finished { ways.push(Way { test: :truth(true), names: @place.names }) }
  @place.comment = Meaning {}
  @join(ways)
}

// The formulas assume that the code doesn't stop, so a `raise` needs no case of its own.
fn Translator.stop(edit self, reason: Str) {
  @add_stop(Stop { scope: @scope(), line: @place.line, reason, is_raised: true })
}

fn Translator.add_stop(edit self, take stop: Stop) {
  if stop.scope.has(:when(:truth(false))) { return }
  @checks.push_unique(stop)
  stop.scope.retain(clause => clause is not :on_demand(_))
  @stops.push_unique(stop)
}

fn Translator.stop_if(edit self, test: Expr, reason: Str) {
  if @place.flow.branches.has(test.negated()) { return }
  @assuming(test, (edit translator) => translator.stop(reason))
}

// Translates code whose errors Python may never raise. The sheet lists them as cases that it
// doesn't cover, and doesn't say that the code stops there.
fn Translator.with_uncertain_stops<T, E>(edit self, run: fn(edit Translator) -> T fails E) -> T {
  (earlier_stops, earlier_checks) = (@stops.size, @checks.size)
  result = run(edit self)
  make_uncertain(edit @stops[earlier_stops..])
  make_uncertain(edit @checks[earlier_checks..])
  result
}

fn make_uncertain(edit stops: [Stop]) {
  for edit stop in stops {
    if stop.is_raised {
      (stop.is_raised, stop.reason) = (false, "the code may give no result")
    }
  }
}

// A stop that the example has to avoid, but that is too obvious for the sheet to list.
fn Translator.stop_unlisted(edit self, test: Expr, reason: Str) {
  scope = @scope() + [Clause.when(test)]
  @obvious_stops.push(Stop { scope, line: @place.line, reason, is_raised: true })
}

// Says on the sheet that the formulas don't cover the case where the test holds here.
fn Translator.exclude(edit self, test: Expr, reason: Str) {
  scope = @scope() + [Clause.when(test)]
  @add_stop(Stop { scope, line: @place.line, reason, is_raised: false })
}
