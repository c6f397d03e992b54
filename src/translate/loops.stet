// Follows a `for`. What a loop over the inputs does to its variables is in roles.stet, to the lists
// that it changes in passes.stet, and to those that it fills in growing.stet.
part of translate

fn Translator.for_loop(
  edit self,
  statement: Statement,
  target: Code,
  source: Code,
  body: [Statement],
) -> Bool {
  reads = source.generators().flat_map(generator => generator.reads)
  assigned = assigned_names([statement])
  if (assigned + changed_names(body)).any(name => reads.has(name)) {
    fail @unsupported("a loop that changes what its generator reads")
  }

  changed = changed_names(body).filter(name => not assigned.has(name))
  @expect_changes(changed)
  held = @for_variable(@held(source))
  live = walked_serials(held)
  is_changed = serials_held_by(@place.names.filter((name, _) => changed.has(name)))
    .any(serial => live.has(serial))
  if bare(held) is :items(items) and not is_changed { return @unrolled(target, items, body, live) }

  // A table that has been sorted can still be left early.
  series = @walked(held)
  if series.rank is not none
      and series.filter == :truth(true)
      and series.count.to_int() is some(size)
      and python.flattened(body).any(inner => inner.action is :leave_loop | :give_back(_)) {
    return @unrolled(target, @by_place(series, max(size, 0)), body, series.live.map(each => each.0))
  }

  @general_loop(statement, target, series, body, changed)
  true
}

// A loop over a list that is written out, such as a table of rates, is followed once for each item.
// The items have all been read, so the lists that they are from mustn't change.
fn Translator.unrolled(
  edit self,
  target: Code,
  items: [Binding],
  body: [Statement],
  live: Serials,
) -> Bool {
  @merges.items.extend(target_names(target))
  outside = @open_flow()
  lent = replace(edit @place.lent, @place.lent + live)
  goes_on = items.all(item => {
    @bind(target, item)
    @run_pass(body)
  })

  @place.lent = lent
  @close_flow(outside, :leave_loop, goes_on)
}

// One pass through a loop's body, which a `continue` may cut short.
fn Translator.run_pass(edit self, body: [Statement]) -> Bool {
  outside = @open_flow()
  is_finished = @run_block(body)
  @close_flow(outside, :next_item, is_finished)
}

// A loop over the inputs, whose body is followed once, for a position that could be any of them.
type Walk {
  body: [Statement],
  comment: Meaning,
  outer: List<IndexId>,  // The counters of the loops around it.
  turns: Turns?,
  visitor: Visitor,
  here: Series,  // Its list, at its counter.
}

// `changed` has the variables whose lists the body changes in place.
fn Translator.general_loop(
  edit self,
  statement: Statement,
  target: Code,
  series: Series,
  body: [Statement],
  changed: [Text],
) {
  (before, was_gathering) = (@place.names, @place.gathering)
  changing = changed.filter(name => @begin_pass(name))
  walk = @enter_loop(series, body)
  roles = @begin_roles(walk, target)

  @bind(target, walk.here.item)
  is_finished = @run_pass(body)
  @place.line = statement.line
  if not is_finished or not @place.flow.exits.is_empty() {
    fail @unsupported("leaving a loop over the inputs early")
  }

  at_end = replace(edit @place.names, before)
  @place.gathering = was_gathering
  @place.flow = walk.visitor.outside
  for name, role in roles {
    @place.names[name] = @end_role(walk, name, role, at_end[name])
  }

  rebuilt = changing.filter(name => @end_pass(walk, name))
  for name, binding in at_end {
    if binding is not :built(_, _) or roles.has(name) or rebuilt.has(name) { continue }
    if binding != before[name] {
      @place.names[name] = @end_growing(walk, before[name], binding)
    }
  }
}

fn Translator.enter_loop(edit self, series: Series, body: [Statement]) -> Walk {
  (comment, outer) = (@place.comment, method.indexes_of(@place.flow.outer))
  turns = @turns_through(series)
  (visitor, here) = @enter_series(series)
  Walk { body, comment, outer, turns, visitor, here }
}
