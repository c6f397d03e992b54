// Turns a `for` into sums, lists, and values that are carried from one position to the next.
part of translate

fn Translator.for_loop(
  edit self,
  statement: Statement,
  target: Code,
  source: Code,
  body: [Statement],
) -> Bool {
  reads = source.generators().flat_map(generator => generator.reads)
  assigned = assigned_names([statement])
  if (assigned + changed_names(body)).any(name => reads.has(name)) {
    fail @unsupported("a loop that changes what its generator reads")
  }

  changed = changed_names(body).filter(name => not assigned.has(name))
  @expect_changes(changed)
  held = @for_variable(@held(source))
  live = walked_serials(held)
  is_changed = serials_held_by(@place.names.filter((name, _) => changed.has(name)))
    .any(serial => live.has(serial))
  if bare(held) is :items(items) and not is_changed { return @unrolled(target, items, body, live) }

  // A table that has been sorted can still be left early.
  series = @walked(held)
  if series.rank is not none
      and series.filter == :truth(true)
      and series.count.to_int() is some(size)
      and python.flattened(body).any(inner => inner.action is :leave_loop | :give_back(_)) {
    return @unrolled(target, @by_place(series, max(size, 0)), body, series.live.map(each => each.0))
  }

  @general_loop(statement, target, series, body, changed)
  true
}

// A loop over a list that is written out, such as a table of rates, is followed once for each item.
// The items have all been read, so the lists that they are from mustn't change.
fn Translator.unrolled(
  edit self,
  target: Code,
  items: [Binding],
  body: [Statement],
  live: Serials,
) -> Bool {
  @merges.items.extend(target_names(target))
  outside = @open_flow()
  lent = replace(edit @place.lent, @place.lent + live)
  goes_on = items.all(item => {
    @bind(target, item)
    @run_pass(body)
  })

  @place.lent = lent
  @close_flow(outside, :leave_loop, goes_on)
}

// One pass through a loop's body, which a `continue` may cut short.
fn Translator.run_pass(edit self, body: [Statement]) -> Bool {
  outside = @open_flow()
  is_finished = @run_block(body)
  @close_flow(outside, :next_item, is_finished)
}

// What a loop does with a variable that it assigns.
type Role =
  | gathered(Gather)  // It's only added to, or only multiplied, so each pass gives one term.
  | carried(StepId)   // Each pass may read what the last one left.
  | local

// The body is followed once, for a position that could be any of them.
fn Translator.general_loop(
  edit self,
  statement: Statement,
  target: Code,
  series: Series,
  body: [Statement],
  changed: [Text],
) {
  before = @place.names
  (was_gathering, comment) = (@place.gathering, @place.comment)
  changing = changed.filter(name => @begin_pass(name))
  turns = @turns_through(series)
  (visitor, here) = @enter_series(series)

  // What is carried through an ordered list is numbered by turn, and not by position.
  var indexes = method.indexes_of(@place.flow.outer), turn = Expr.index(visitor.index)
  if turns is some(each) {
    indexes[indexes.size - 1] = each.counter
    turn = each.place.at(series.hole, :index(visitor.index))
  }

  var roles = Map<Text, Role>()
  for name in target_names(target) { roles[name] = :local }
  for name in assigned_names(body) {
    if not roles.has(name) { roles[name] = @begin_role(name, body, indexes, turn) }
  }

  at_start = @place.names
  @bind(target, here.item)
  is_finished = @run_pass(body)
  @place.line = statement.line
  if not is_finished or not @place.flow.exits.is_empty() {
    fail @unsupported("leaving a loop over the inputs early")
  }

  at_end = replace(edit @place.names, before)
  @place.gathering = was_gathering
  @place.flow = visitor.outside
  for name, role in roles {
    remarks = totals.in_loop(@module, comment, name, body)
    @place.names[name] = match role {
      :gathered(gather) => {
        term = @as_number(at_end[name])
        @end_gathered(name, remarks, totals.on_branches(@module, name, body), Aggregate {
          gather,
          index: visitor.index,
          filter: copy here.filter,
          term,
        })
      }
      :carried(id) => {
        next = if turns is some(each) {
          @by_turn(each, visitor.index, name, at_end[name])
        } else {
          @merged(Label { name, origin: :assigned }.merging(), [
            Choice { test: copy here.filter, value: at_end[name] },
            Choice { test: :truth(true), value: at_start[name] },
          ])
        }

        count = if turns is some(each) { @counts[each.counter] } else { @length(series.count) }
        label = Label { name, meaning: remarks, origin: :assigned }
        @end_carried(label.merging(), id, indexes, next)
        :scalar(carried_at(id, indexes, count))
      }
      :local => {
        @shared.extend(serials_in(at_end[name]))
        :unavailable("the value that a loop leaves in {name} can't be put as a formula")
      }
    }
  }

  rebuilt = changing.filter(name => @end_pass(name, visitor.index, here, comment))
  for name, binding in at_end {
    if binding is :built(_, _)
        and not roles.has(name)
        and not rebuilt.has(name)
        and binding != before[name] {
      @place.names[name] = @end_growing(before[name], binding, visitor, here.filter)
    }
  }
}

// Decides a variable's role, and gives it the value that it has at the start of a pass.
fn Translator.begin_role(
  edit self,
  name: Str,
  body: [Statement],
  indexes: [IndexId],
  turn: Expr,
) -> Role {
  shape = @shape_of(@place.names[name]) else {
    @place.names[name] = :unavailable("{name} has no single value here to carry through the loop")
    return :local
  }

  if shape == :number and totals.gathered_by(name, body) is some(gather) {
    @place.names[name] = :scalar(of_no_terms(gather))
    @place.gathering.push(name)
    return :gathered(gather)
  }

  id = @new_id(shape)
  @place.names[name] = :scalar(carried_at(id, indexes, turn.plus(-1)))
  :carried(id)
}

fn of_no_terms(gather: Gather) -> Expr {
  whole(if gather == :total { 0 } else { 1 })
}

fn Translator.end_gathered(
  edit self,
  name: Str,
  remarks: Meaning,
  on_branches: Meaning,
  aggregate: Aggregate,
) -> Binding {
  var start = @as_number(@place.names[name])
  @place.comment = remarks
  nothing = of_no_terms(aggregate.gather)
  if start is :value(id, [])
      and @steps.get(id) is some(step)
      and step.formula == :plain(nothing)
      and step.origin != :constant {
    @place.comment = totals.with_start(step, remarks)
    @drawn_on.add(step.name)
    start = nothing
  }

  gathered = @aggregate(aggregate)
  if gathered is :value(id, _) { @steps[id].on_branches = on_branches }
  value = if aggregate.gather == :total {
    expression.sum(start, gathered)
  } else {
    expression.product(start, gathered)
  }

  @named(@label(name), :scalar(value))
}

// The last of the indexes is the loop's own.
fn carried_at(id: StepId, indexes: [IndexId], position: Expr) -> Expr {
  :value(id, indexes[..indexes.size - 1].map(index => Expr.index(index)) + [position])
}

// `next` is the value that a pass leaves, or the old one if the filter skips the pass.
fn Translator.end_carried(edit self, label: Label, id: StepId, indexes: [IndexId], next: Binding) {
  if @shape_of(next) != @shapes[Int(id)] {
    fail @problem("{label.name} doesn't stay the same kind of value through the loop")
  }

  formula = Formula.carried(@as_scalar(@place.names[label.name]), @as_scalar(next))
  @add_step(id, label, indexes, formula)
}

// The passes of a loop over an ordered list. An item's place is the number of its turn.
type Turns { series: Series, place: Expr, counter: IndexId }

fn Translator.turns_through(edit self, series: Series) -> Turns? {
  if series.rank is none { return none }
  place = @place_in(series)

  // A count of its own keeps the turns from sharing a letter with the positions.
  label = Label { name: "turns", meaning: meaning.said("How many take a turn"), origin: :unnamed }
  count = @define(label, :number, :plain(@size(:series(series))))
  Turns { series, place, counter: @counter(count, @scope()) }
}

// Puts what a pass leaves in a variable as a formula in the turn, and not in the loop's counter.
fn Translator.by_turn(
  edit self,
  turns: Turns,
  index: IndexId,
  name: Str,
  value: Binding,
) -> Binding {
  :scalar(symbol) = value else return value
  var next = copy symbol
  if symbol is :value(id, subscripts)
      and @steps.get(id) is some(step)
      and step.name == name
      and step.formula is :plain(formula) {
    next = formula.substituted(step.indexes, subscripts)
  }

  visitor = @enter(@counts[turns.counter])
  turn = Expr.index(visitor.index)
  position = @position_at(turns.series, turns.place, turn)
  @place.flow = visitor.outside
  if position is :value(id, _) { @steps[id].meaning = meaning.said("Whose turn it is") }

  last_turn = turns.place.at(turns.series.hole, :index(index)).plus(-1)
  :scalar(next.replaced(last_turn, turn.plus(-1)).at(index, position))
}
