// Turns each variable that a loop over the inputs assigns into a sum, a product, or a value that is
// carried from one pass to the next.
part of translate

type Role =
  | gathered(Gather)  // It's only added to, or only multiplied, so each pass gives one term.
  | carried(StepId)   // Each pass may read what the last one left.
  | local

fn Translator.begin_roles(edit self, walk: Walk, target: Code) -> Map<Text, Role> {
  var roles = Map<Text, Role>()
  for name in target_names(target) { roles[name] = :local }
  for name in assigned_names(walk.body) {
    if not roles.has(name) { roles[name] = @begin_role(walk, name) }
  }

  roles
}

// Decides a variable's role, and gives it the value that it has at the start of a pass.
fn Translator.begin_role(edit self, walk: Walk, name: Str) -> Role {
  shape = @shape_of(@place.names[name]) else {
    @place.names[name] = :unavailable("{name} has no single value here to carry through the loop")
    return :local
  }

  if shape == :number and totals.gathered_by(name, walk.body) is some(gather) {
    @place.names[name] = :scalar(of_no_terms(gather))
    @place.gathering.push(name)
    return :gathered(gather)
  }

  id = @new_id(shape)
  @place.names[name] = walk.carried_in(id)
  :carried(id)
}

fn of_no_terms(gather: Gather) -> Expr {
  whole(if gather == :total { 0 } else { 1 })
}

// A variable's value after the loop. It still holds the one from before the loop, and `left` is
// what a pass leaves in it.
fn Translator.end_role(edit self, walk: Walk, name: Str, role: Role, left: Binding) -> Binding {
  match role {
    :gathered(gather) => @end_gathered(walk, name, gather, left)
    :carried(id) => @end_carried(walk, name, id, left)
    :local => {
      @shared.extend(serials_in(left))
      :unavailable("the value that a loop leaves in {name} can't be put as a formula")
    }
  }
}

fn Translator.end_gathered(
  edit self,
  walk: Walk,
  name: Str,
  gather: Gather,
  left: Binding,
) -> Binding {
  term = @as_number(left)
  var start = @as_number(@place.names[name])
  @place.comment = totals.in_loop(@module, walk.comment, name, walk.body)
  if start is :value(id, [])
      and @steps.get(id) is some(step)
      and step.formula == :plain(of_no_terms(gather))
      and step.origin != :constant {
    @place.comment = totals.with_start(step, @place.comment)
    @drawn_on.add(step.name)
    start = of_no_terms(gather)
  }

  gathered =
    @aggregate(Aggregate { gather, index: walk.visitor.index, filter: walk.here.filter, term })
  if gathered is :value(id, _) {
    @steps[id].on_branches = totals.on_branches(@module, name, walk.body)
  }

  value = if gather == :total {
    expression.sum(start, gathered)
  } else {
    expression.product(start, gathered)
  }

  @named(@label(name), :scalar(value))
}

fn Translator.end_carried(edit self, walk: Walk, name: Str, id: StepId, left: Binding) -> Binding {
  label = Label { name, origin: :assigned }.merging()
  next = if walk.turns is some(turns) {
    @by_turn(turns, walk.visitor.index, name, left)
  } else {
    // A pass that the filter skips leaves the value as it was.
    @merged(label, [
      Choice { test: walk.here.filter, value: left },
      Choice { test: :truth(true), value: walk.carried_in(id) },
    ])
  }

  if @shape_of(next) != @shapes[Int(id)] {
    fail @problem("{name} doesn't stay the same kind of value through the loop")
  }

  formula = Formula.carried(@as_scalar(@place.names[name]), @as_scalar(next))
  remarks = totals.in_loop(@module, walk.comment, name, walk.body)
  @add_step(id, Label { ..label, meaning: remarks }, walk.carried_indexes(), formula)
  walk.carried_at(id, @last_pass(walk))
}
