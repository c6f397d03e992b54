// Works a method through on an example. A figure only ever comes from putting figures into its
// step's formula, and calculating the line that results, which is the line that gets printed.
import ./calculate { Line }
import ./example { Example, Figure }
import ./expression { Expr, IndexId, StepId, whole }
import ./method { Aggregate, Clause, GeneratorId, Method, Ranking, Step, indexes_of }
import ./problem { Problem }
import ./ranking { Key, Member }

// The reasons are facts that show why a case was chosen, or why a test came out as it did.
pub data Working {
  line: Line,
  reasons: List<Expr> = [],
  left_out: List<(Int, List<Expr>)> = [],  // The positions that a sum skips, each with its reasons.
  keys: List<Expr> = [],  // The figures that gave it its place in an ordering.
  tied_with: Int? = none,  // The position in the place before, if that has the same keys.
}

// The figures of a table: where each row is, and then its cell in each column.
pub data Table { columns: List<Expr>, indexes: List<IndexId>, rows: List<(List<Int>, List<Expr?>)> }

pub data Worked {
  // By position. It has only those that were needed.
  workings: Map<StepId, Map<List<Int>, Working>>,
  inputs: List<Table>,
  results: List<Table>,
  // The lines of the listed stops that the example only avoids because a search ends early.
  unreached: List<Int>,
}

type Positions = Map<IndexId, Int>

type Worker {
  method: read Method,
  example: read Example,
  workings: Map<StepId, Map<List<Int>, Working>>,
  directories: Map<Aggregate, Directory> = Map(),
  // Each ordering's positions, from place 1 on, by those of the counters outside it.
  orders: Map<(StepId, List<Int>), List<Int>> = Map(),
}

// Where each item first appears among the first `size` positions of a list that is often searched.
type Directory { size: Int = 0, positions: Map<Figure, Int> = Map() }

pub fn work(method: Method, example: Example) -> Worked {
  var worker = Worker { method, example, workings: Map.of(method.steps.keys(), id => (id, Map())) }
  for stop in method.checks {
    places = worker.places(stop.scope) catch calculate.Fault(fault) {
      fail fault_at(stop.line, fault)
    }

    if places.is_empty() { continue }
    outcome = if stop.is_raised { "the code stops here" } else { "no formula covers this" }
    reason = if stop.reason.is_empty() { "" } else { ": {stop.reason}" }
    fail Problem { line: stop.line, message: "with the example's figures, {outcome}{reason}" }
  }

  for visit in method.visits {
    {
      for at in worker.places(visit.scope) { _ = Line(worker.filled(visit.value, at)) }
    } catch calculate.Fault(fault) {
      fail fault_at(visit.line, fault)
    }
  }

  var unreached = List<Int>()
  for stop in method.stops {
    is_avoided = worker.places(stop.scope).is_empty() catch _ { false }
    if not is_avoided { unreached.push_unique(stop.line) }
  }

  {
    (results, inputs) = (worker.results(), worker.inputs())
    Worked { workings: worker.workings, inputs, results, unreached }
  } catch calculate.Fault(fault) {
    fail fault_at(method.line, fault)
  }
}

// The figure that a method comes to, if it has no inputs and its result is a single value.
pub fn only_figure(method: Method) -> Expr {
  [table] = work(method, example.empty()).results else panic("the method has one result")
  [(_, [some(figure)])] = table.rows else panic("its result is a single value")
  figure
}

fn fault_at(line: Int, fault: calculate.Fault) -> Problem {
  Problem { line, message: "with the example's figures, this {fault.message}" }
}

fn Worker.results(edit self) -> List<Table> {
  method = @method
  var tables = List<Table>()
  for outputs in method.outputs.chunks_by(output => output.scope) {
    columns = outputs.map(output => output.value)
    indexes = indexes_of(outputs[0].scope)
    rows = @places(outputs[0].scope).map(at => {
      (indexes.map(index => at[index]), columns.map(column => some(@filled(column, at))))
    })

    tables.push(Table { columns, indexes, rows })
  }

  tables
}

// An input that wasn't needed may be missing from the example, and then its cell is empty.
fn Worker.inputs(edit self) -> List<Table> {
  method = @method
  ids = method.steps.keys().filter(id => method.steps[id].origin == :input)
  var tables = List<Table>()
  for indexes, group in ids.group_by(id => method.steps[id].indexes) {
    places = @places(indexes.map(index => Clause.each(index)), skips_missing: true)
    rows = places.map(at => {
      positions = indexes.map(index => at[index])
      (positions, group.map(id => some(@answer(id, positions)) catch _ { none }))
    })

    columns = group.map(id => Expr.value(id, indexes.map(index => Expr.index(index))))
    tables.push(Table { columns, indexes, rows })
  }

  tables.sorted_by(table => table.indexes.size)
}

// Every combination of positions with which the code gets to the end of a scope.
fn Worker.places(edit self, scope: [Clause], skips_missing: Bool = false) -> List<Positions> {
  var places: List<Positions> = [Map()]
  for number, clause in scope {
    if clause is :in_order(rank) {
      lists = places.chunks_by(at => copy at.values()[..at.size - 1])
      places = lists.flat_map(list => list.sorted_by(at => @position(rank, at)))
    }

    var next = List<Positions>()
    for at in take places {
      match clause {
        :when(test) => if calculate.holds(@filled(test, at)) { next.push(at) }
        :on_demand(_) | :in_order(_) => next.push(at)
        :each(index) => {
          count = @count(index, at) catch Problem(problem) {
            if skips_missing { 0 } else { fail problem }
          }

          if scope.get(number + 1) is some(:on_demand(id)) and @asked_for(id, at) is some(asked) {
            next += asked
              .filter(position => position <= count)
              .map(position => moved(at, index, position))
            continue
          }

          for position in 1..=count { next.push(moved(at, index, position)) }
        }
      }
    }

    places = next
  }

  places
}

// The positions that a search asks a generator for, if it leaves the rest. That may be because an
// item can't be worked out, and then a check or a visit of that position says why.
fn Worker.asked_for(edit self, id: GeneratorId, outer: Positions) -> List<Int>? {
  method = @method
  search = try method.searches.get(id)
  (count, order) = (@count(search.index, outer), @search_order(search, outer))
  var at = copy outer, asked = List<Int>()
  for turn in 1..=(order?.size else count) {
    position = if order is some(positions) { positions[turn - 1] } else { turn }
    at[search.index] = position
    asked.push(position)
    var reasons = List<Expr>()
    is_last = @settles(search, at, edit reasons) catch _ { true }
    if is_last { return asked }
  }

  none
}

// The positions in order of a search's rank, if it has one. If the code gets to an ordering that
// can't be worked out, a visit says why. If it doesn't, the list is empty in any order.
fn Worker.search_order(edit self, search: Aggregate, at: Positions) -> List<Int>? {
  :value(id, subscripts) = try search.rank else panic("a rank is a symbol")
  method = @method
  :ranked(ordering) = method.steps[id].formula else panic("it's an ordering's")
  {
    outer = @positions(subscripts[..subscripts.size - 1], at)
    @give_places(id, ordering, outer)
    some(@orders[(id, outer)])
  } catch _ {
    none
  }
}

fn moved(take at: Positions, index: IndexId, position: Int) -> Positions {
  at[index] = position
  at
}

fn Worker.count(edit self, index: IndexId, at: Positions) -> Int {
  method = @method
  @positions([method.counts[index]], at)[0]
}

fn Worker.positions(edit self, subscripts: [Expr], at: Positions) -> List<Int> {
  subscripts.map(subscript => @position(subscript, at))
}

fn Worker.position(edit self, subscript: Expr, at: Positions) -> Int {
  if subscript is :index(index) { return at[index] }
  calculate.number(@filled(subscript, at)).to_int() else fail calculate.Fault.not_a_position
}

// Says whether a test holds, and adds the facts that settle it to `reasons`.
fn Worker.decide(edit self, test: Expr, at: Positions, edit reasons: List<Expr>) -> Bool {
  match test {
    :truth(is_true) => is_true
    :opposite(inner) => not @decide(inner, at, edit reasons)
    :all_of(tests) | :any_of(tests) => {
      settling = test is :any_of(_)
      start = reasons.size
      for part in tests {
        end = reasons.size
        if @decide(part, at, edit reasons) != settling { continue }
        reasons.remove_range(start, end)
        return settling
      }

      not settling
    }
    else => {
      shown = @filled(test, at)
      holds = calculate.holds(shown)
      reasons.push(
        if test is :value(id, subscripts) {
          :compare(
            :equal,
            :value(id, @positions(subscripts, at).map(position => whole(position))),
            shown,
          )
        } else if holds {
          shown
        } else {
          shown.negated()
        }
      )
      holds
    }
  }
}

// The expression with a figure in place of each symbol.
fn Worker.filled(edit self, expr: Expr, at: Positions) -> Expr fails Problem | calculate.Fault {
  expr.rewritten(part => match part {
    :value(id, subscripts) => some(@answer(id, @positions(subscripts, at)))
    :index(index) => some(whole(at[index]))
    :all_of(_) | :any_of(_) => {
      var reasons = List<Expr>()
      some(Expr.truth(@decide(part, at, edit reasons)))
    }
    else => none
  })
}

fn Worker.answer(edit self, id: StepId, positions: List<Int>) -> Expr {
  if @workings[id].get(positions) is some(working) { return working.line.answer() }
  method = @method
  step = method.steps[id]
  working = {
    if step.formula is :ranked(ordering) {
      @give_places(id, ordering, positions[..positions.size - 1])
      return (@workings[id].get(positions) else fail calculate.Fault.not_in_table).line.answer()
    }

    if step.formula is :carried(_, _) { @catch_up(id, step, positions) }
    @working(step, positions)
  } catch calculate.Fault(fault) {
    fail fault_at(step.line, fault)
  }

  answer = working.line.answer()
  @workings[id][positions] = working
  answer
}

// Works out a carried value's earlier positions in order, so that a long list needs no deep
// recursion.
fn Worker.catch_up(edit self, id: StepId, step: Step, take positions: List<Int>) {
  last = positions.size - 1
  wanted = positions[last]
  if wanted != 0 and not 1 <= wanted <= @count(step.indexes[last], place_of(step, positions)) {
    fail calculate.Fault.not_in_table
  }

  while positions[last] > 0 and not @workings[id].has(positions) { positions[last] -= 1 }
  while positions[last] < wanted {
    _ = @answer(id, positions)
    positions[last] += 1
  }
}

fn place_of(step: Step, positions: [Int]) -> Positions {
  Map.of_pairs(List.filled_by(positions.size, place => (step.indexes[place], positions[place])))
}

fn Worker.working(edit self, step: Step, positions: [Int]) -> Working {
  at = place_of(step, positions)
  match step.formula {
    :input(_) if positions.any(position => position < 1) => fail calculate.Fault.not_in_table
    :input([:field(name)])
      if step.preset is some(figure) and not @example.names().has(name) => Working {
        line: Line(figure),
      }
    :input(path) => Working { line: Line(as_written(@example.figure(path, positions, step.shape))) }
    :plain(expr) => @worked_out(expr, at, [])
    :over(aggregate) => match aggregate.gather {
      :total | :product | :smallest | :largest => @gathered(aggregate, at)
      :any | :all_of | :position => @searched(aggregate, at)
      :repeated => @repeated(aggregate, at)
    }
    :ranked(_) => panic("an ordering's places are all given at once")
    :carried(start, next) => @worked_out(if positions.last() == 0 { start } else { next }, at, [])
    :cases(cases) => {
      var reasons = List<Expr>()
      for case in cases {
        if @decide(case.test, at, edit reasons) { return @worked_out(case.value, at, reasons) }
      }

      // A stop rules this out, but another stop in the same loop may need the value before it's
      // checked.
      fail calculate.Fault.not_in_table
    }
  }
}

// Adds the workings of an ordering, in order of place, unless they are there already.
fn Worker.give_places(edit self, id: StepId, ordering: Ranking, outer: List<Int>) {
  if @orders.has((id, outer)) { return }
  method = @method
  criteria = ordering.criteria()
  var at = place_of(method.steps[id], outer)
  var members = List<Member>()
  var left_out = List<(Int, List<Expr>)>()
  for position in 1..=@count(ordering.index, at) {
    at[ordering.index] = position
    var reasons = List<Expr>()
    if @decide(ordering.filter, at, edit reasons) {
      keys = criteria.map(criterion => as_key(calculate.calculate(@filled(criterion.key, at))))
      members.push(Member { position, keys: Frozen.of(keys) })
    } else {
      left_out.push((position, reasons))
    }
  }

  placed = ranking.in_order(members, criteria.map(criterion => criterion.direction))
  size = ordering.keys.size
  for ahead, member in placed {
    at[ordering.index] = member.position
    is_tied =
      ahead > 0 and size > 0 and placed[ahead - 1].keys.value[..size] == member.keys.value[..size]
    working = Working {
      line: Line(whole(ahead + 1)),
      left_out: if ahead == placed.size - 1 { replace(edit left_out, []) } else { [] },
      keys: ordering.keys.map(criterion => @filled(criterion.key, at)),
      tied_with: if is_tied { placed[ahead - 1].position } else { none },
    }

    @workings[id][copy outer + [member.position]] = working
  }

  @orders[(id, outer)] = placed.map(member => member.position)
}

fn as_key(figure: Figure) -> Key {
  match figure {
    :number(number) => :number(ranking.Number(number))
    :words(words) => :words(words)
    :truth(_) => panic("the translation makes a number of it")
  }
}

fn Worker.gathered(edit self, aggregate: Aggregate, take at: Positions) -> Working {
  var terms = List<Expr>(), left_out = List<(Int, List<Expr>)>()
  for position in 1..=@count(aggregate.index, at) {
    at[aggregate.index] = position
    var reasons = List<Expr>()
    if @decide(aggregate.filter, at, edit reasons) {
      terms.push(@filled(aggregate.term, at))
    } else {
      left_out.push((position, reasons))
    }
  }

  shown = match aggregate.gather {
    _ if not terms.is_empty() => aggregate.gather.applied(terms)
    :total => whole(0)
    :product => whole(1)
    else => fail calculate.Fault.empty_list
  }

  Working { line: Line(shown), left_out }
}

// Stops at the first position that settles the answer, which is the only reason that it gives.
fn Worker.searched(edit self, aggregate: Aggregate, take at: Positions) -> Working {
  settling = aggregate.gather != :all_of
  (count, order) = (@count(aggregate.index, at), @search_order(aggregate, at))
  first = if order is none { @first_candidate(aggregate, count, at) } else { 1 }
  for turn in first..=(order?.size else count) {
    position = if order is some(positions) { positions[turn - 1] } else { turn }
    at[aggregate.index] = position
    var reasons = List<Expr>()
    if @settles(aggregate, at, edit reasons) {
      if aggregate.gather == :position { return Working { line: Line(whole(position)), reasons } }
      here = Expr.compare(:equal, :index(aggregate.index), whole(position))
      return Working { line: Line(:truth(settling)), reasons: [here] + reasons }
    }
  }

  if aggregate.gather == :position { fail calculate.Fault.missing_key }
  Working { line: Line(:truth(not settling)) }
}

fn Worker.settles(edit self, search: Aggregate, at: Positions, edit reasons: List<Expr>) -> Bool {
  @decide(search.filter, at, edit reasons)
    and @decide(search.term, at, edit reasons) == (search.gather != :all_of)
}

// Where a search can start. If each member is looked up in the same list, it's only read once.
fn Worker.first_candidate(edit self, aggregate: Aggregate, count: Int, at: Positions) -> Int {
  method = @method
  :compare(:equal, item, wanted) = aggregate.term else return 1
  is_same_list = [item, aggregate.filter, method.counts[aggregate.index]].all(
    expr => counters(expr).all(index => index == aggregate.index)
  )
  if aggregate.gather == :all_of or not is_same_list or counters(wanted).has(aggregate.index) {
    return 1
  }

  if not @directories.has(aggregate) { @directories[aggregate] = Directory {} }
  loop {
    // As in a plain search, nothing is worked out that the answer doesn't depend on.
    if not @directories[aggregate].positions.is_empty() {
      figure = calculate.calculate(@filled(wanted, at))
      if @directories[aggregate].positions.get(figure) is some(position) { return position }
    }

    next = @directories[aggregate].size + 1
    if next > count { return next }
    here = moved(Map(), aggregate.index, next)
    if calculate.holds(@filled(aggregate.filter, here)) {
      figure = calculate.calculate(@filled(item, here))
      _ = @directories[aggregate].positions.get_or_insert(figure, next)
    }

    @directories[aggregate].size = next
  }
}

fn counters(expr: Expr) -> List<IndexId> {
  var found = List<IndexId>()
  expr.each_part(part => {
    if part is :index(index) { found.push(index) }
  })

  found
}

fn Worker.repeated(edit self, aggregate: Aggregate, take at: Positions) -> Working {
  var found = Set<Figure>()
  for position in 1..=@count(aggregate.index, at) {
    at[aggregate.index] = position
    if not calculate.holds(@filled(aggregate.filter, at)) { continue }
    if not found.add(Line(@filled(aggregate.term, at)).figure) {
      return Working { line: Line(:truth(true)) }
    }
  }

  Working { line: Line(:truth(false)) }
}

fn Worker.worked_out(edit self, expr: Expr, at: Positions, take reasons: List<Expr>) -> Working {
  shown = if expr.is_test() {
    Expr.truth(@decide(expr, at, edit reasons))
  } else {
    @filled(expr, at)
  }

  Working { line: Line(shown), reasons }
}

fn as_written(figure: Figure) -> Expr {
  match figure {
    :number(number) => expression.exact(number)
    :words(words) => :words(words)
    :truth(is_true) => :truth(is_true)
  }
}
