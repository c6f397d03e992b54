// Numbers the passes of a loop over the inputs, for the values that it carries. In an ordered list
// that's by turn, and in any other it's by position.
part of translate

// The passes of a loop over an ordered list. An item's place is the number of its turn.
type Turns { series: Series, place: Expr, counter: IndexId }

fn Translator.turns_through(edit self, series: Series) -> Turns? {
  if series.rank is none { return none }
  place = @place_in(series)

  // A count of its own keeps the turns from sharing a letter with the positions.
  label = Label { name: "turns", meaning: meaning.said("How many take a turn"), origin: :unnamed }
  count = @define(label, :number, :plain(@size(:series(series))))
  Turns { series, place, counter: @counter(count, @scope()) }
}

// Puts what a pass leaves in a variable as a formula in the turn, and not in the loop's counter.
fn Translator.by_turn(
  edit self,
  turns: Turns,
  index: IndexId,
  name: Str,
  value: Binding,
) -> Binding {
  :scalar(symbol) = value else return value
  var next = copy symbol
  if symbol is :value(id, subscripts)
      and @steps.get(id) is some(step)
      and step.name == name
      and step.formula is :plain(formula) {
    next = formula.substituted(step.indexes, subscripts)
  }

  visitor = @enter(@counts[turns.counter])
  turn = Expr.index(visitor.index)
  position = @position_at(turns.series, turns.place, turn)
  @place.flow = visitor.outside
  if position is :value(id, _) { @steps[id].meaning = meaning.said("Whose turn it is") }

  last_turn = turns.place.at(turns.series.hole, :index(index)).plus(-1)
  :scalar(next.replaced(last_turn, turn.plus(-1)).at(index, position))
}

// The counters of a value that the loop carries. The last is the loop's own.
fn Walk.carried_indexes(self) -> List<IndexId> {
  @outer + [if @turns is some(turns) { turns.counter } else { @visitor.index }]
}

// A carried value as some pass leaves it.
fn Walk.carried_at(self, id: StepId, pass: Expr) -> Binding {
  :scalar(:value(id, @outer.map(index => Expr.index(index)) + [pass]))
}

// The same, as the pass before this one left it.
fn Walk.carried_in(self, id: StepId) -> Binding {
  own = Expr.index(@visitor.index)
  pass = if @turns is some(turns) { turns.place.at(turns.series.hole, own) } else { own }
  @carried_at(id, pass.plus(-1))
}

fn Translator.last_pass(self, walk: Walk) -> Expr {
  if walk.turns is some(turns) { @counts[turns.counter] } else { @length(walk.visitor.count) }
}
