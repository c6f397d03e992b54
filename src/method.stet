// A calculation as a list of formulas. Each step defines one value once, so a variable that the
// code assigns three times is three steps.
import ./commentary { Passage }
import ./example { Move, Shape }
import ./expression { Expr, IndexId, StepId }
import ./meaning { Meaning }
import ./ranking { Direction }

pub data Method {
  name: Text,
  line: Int,
  introduction: List<Meaning>,  // The paragraphs of the docstrings.
  comments: List<Passage>,      // All of those in the calculation's functions.
  // The name and the line of each parameter whose default list or table the formulas are written
  // for.
  replaceable: List<(Text, Int)>,
  steps: Map<StepId, Step>,    // In the order that they are read in.
  counts: Map<IndexId, Expr>,  // Each counter runs from 1 to this.
  outputs: List<Output>,
  stops: List<Stop>,
  // What the example has to avoid: those stops, and some that are too obvious for the sheet to
  // list.
  checks: List<Stop>,
  visits: List<Visit>,
  searches: Map<GeneratorId, Aggregate>,  // These only ask a generator for items until one decides.
  // The values that the formulas may draw on without their symbols, as they do on a list's length.
  drawn_on: Set<Text>,
  // The steps that the glossary doesn't list if they're unused, as they only merge other values.
  unlisted: Set<StepId>,
}

pub data Step {
  name: Text,
  meaning: Meaning,  // What the comments say, which may be nothing.
  line: Int,
  origin: Origin,
  shape: Shape,
  indexes: List<IndexId>,  // It has a value for each position of these.
  formula: Formula,
  preset: Expr? = none,  // The figure that the code uses for an input that isn't given.
  entry: Entry? = none,
  // The comments on the branches that a sum's terms come from. totals.stet says when they're used.
  on_branches: Meaning = Meaning {},
  // This is only for layout, and is set for a changed list. It lets the "for each" after the
  // formula stand one space closer, as it does on the sheets that the advisers have approved.
  has_closer_note: Bool = false,
}

// The path to the input whose size this step is, if it is one.
pub fn Step.sized_input(self) -> [Move]? {
  :input(path) = @formula else return none
  if path.last() == Move.count { path[..path.size - 1] } else { none }
}

// The name and the meaning of an entry that otherwise goes by its table's.
pub data Entry { name: Text, meaning: Meaning }

pub type Origin =
  | input
  | constant
  | listed  // A figure in a table that is written out.
  | assigned
  | returned
  | unnamed  // A part of an expression that needs a step. Its name is made up.

pub type Formula =
  | input(List<Move>)
  | plain(Expr)
  | cases(List<Case>)
  | over(Aggregate)
  | ranked(Ranking)
  | carried(Expr, Expr)  // Its value where the step's last counter is 0, and then at each position.

// Gathers a term over the positions of a counter that pass a filter.
pub data Aggregate {
  gather: Gather,
  index: IndexId,
  filter: Expr,
  term: Expr,
  rank: Expr? = none,  // The order in which a search asks a generator for its items.
}

// Gives a place, from 1, to each position that passes a filter. Its counter is the step's last.
// No two positions have the same `ties`, and the smallest goes first if the keys don't decide.
pub data Ranking { index: IndexId, filter: Expr, keys: List<Criterion>, ties: Expr }

pub data Criterion { key: Expr, direction: Direction }

pub fn Ranking.criteria(self) -> List<Criterion> {
  @keys + [Criterion { key: @ties, direction: :ascending }]
}

pub table Gather | sign: Str | meaning: Str {
  total          | "∑"       | "∑ adds up what is after it, for each position from the one below it to the one above it."
  product        | "∏"       | "∏ multiplies what is after it, for each position from the one below it to the one above it."
  smallest       | "min"     | "min with positions below and above it is the smallest value at any of them."
  largest        | "max"     | "max with positions below and above it is the largest value at any of them."
  any            | ""        | ""
  all_of         | ""        | ""
  position       | ""        | ""  // Of the one term that holds.
  repeated       | ""        | ""  // Whether two terms are the same.
}

// Gathers terms that are written out, of which there has to be one.
pub fn Gather.applied(self, terms: [Expr]) -> Expr {
  if terms is [only] { return only }

  // Halving keeps a long sum's tree shallow, and it's written without brackets all the same.
  half = terms.size / 2
  match self {
    :total => :add(@applied(terms[..half]), @applied(terms[half..]))
    :product => :multiply(@applied(terms[..half]), @applied(terms[half..]))
    :smallest => :call(:min, terms)
    :largest => :call(:max, terms)
    :any => expression.any(terms)
    :all_of => expression.all(terms)
    :position | :repeated => panic("these are only made for a dictionary's series")
  }
}

// The first case whose test holds gives the value.
pub data Case { test: Expr, value: Expr, remark: Meaning = Meaning {} }

pub fn reads_otherwise(cases: [Case], at: Int) -> Bool {
  at == cases.size - 1 and cases[at].test == :truth(true)
}

pub fn Formula.expressions(self) -> List<Expr> {
  match self {
    :input(_) => []
    :plain(expr) => [expr]
    :cases(cases) => cases.flat_map(case => [case.test, case.value])
    :over(aggregate) => [aggregate.filter, aggregate.term]
      + if aggregate.rank is some(rank) { [rank] } else { [] }
    :ranked(ranking) => [ranking.filter] + ranking.criteria().map(criterion => criterion.key)
    :carried(start, next) => [start, next]
  }
}

pub fn Formula.mapped(self, change: fn(Expr) -> Expr) -> Formula {
  match self {
    :input(_) => self
    :plain(expr) => :plain(change(expr))
    :cases(cases) =>
      :cases(cases.map(case => Case { ..case, test: change(case.test), value: change(case.value) }))
    :over(aggregate) => :over(Aggregate {
      ..aggregate,
      filter: change(aggregate.filter),
      term: change(aggregate.term),
      rank: aggregate.rank.map(rank => change(rank)),
    })
    :ranked(ranking) => :ranked(Ranking {
      index: ranking.index,
      filter: change(ranking.filter),
      keys: ranking.keys.map(criterion => Criterion { ..criterion, key: change(criterion.key) }),
      ties: change(ranking.ties),
    })
    :carried(start, next) => :carried(change(start), change(next))
  }
}

// Something that the function returns. Its value is always a symbol, and it has a key for each
// record that it's in, from the outermost.
pub data Output { keys: List<Text> = [], scope: List<Clause>, value: Expr }

// A scope is a list of these, which says when the code gets to some place.
pub type Clause =
  | each(IndexId)
  | when(Expr)
  | on_demand(GeneratorId)  // The counter just before is a generator's. A sheet never shows this.
  | in_order(Expr)  // A result's last counter goes through its positions in order of this rank.

pub type GeneratorId = distinct Int

pub fn indexes_of(scope: [Clause]) -> List<IndexId> {
  scope.filter_map(clause => if clause is :each(index) { index } else { none })
}

// A place where the code raises an error, or else does something that the formulas don't cover.
pub data Stop { scope: List<Clause>, line: Int, reason: Text, is_raised: Bool }

// A place where the code works something out. A formula is only worked out when it's needed, so
// without these an example that crashes the code, by dividing by zero, could still get a sheet.
pub data Visit { scope: List<Clause>, value: Expr, line: Int }

fn scope_expressions(scope: [Clause]) -> List<Expr> {
  scope.filter_map(clause => match clause {
    :each(index) => some(Expr.index(index))
    :when(expr) | :in_order(expr) => some(expr)
    :on_demand(_) => none
  })
}

// The expressions outside the steps, which are the reason for having any steps.
fn Method.roots(self) -> List<Expr> {
  @outputs.flat_map(output => scope_expressions(output.scope) + [output.value])
    + @stops.flat_map(stop => scope_expressions(stop.scope))
}

// Keeps only the steps and the counters that a result or a listed stop depends on.
pub fn Method.pruned(self) -> Method {
  var steps = Set<StepId>(), indexes = Set<IndexId>(), pending = @roots()
  while pending.pop() is some(expr) {
    expr.each_part(part => match part {
      :index(index) => if indexes.add(index) { pending.push(@counts[index]) }
      :value(id, _) => if steps.add(id) {
        step = @steps[id]
        pending.append(step.formula.expressions() + step.indexes.map(index => Expr.index(index)))
        if step.formula is :over(aggregate) { pending.push(:index(aggregate.index)) }
      }
      else => {}
    })
  }

  Method {
    ..self,
    steps: @steps.filter((id, _) => steps.has(id)),
    counts: @counts.filter((index, _) => indexes.has(index)),
    checks: [],
    visits: [],
    searches: Map(),
  }
}

pub fn Method.expressions(self) -> List<Expr> {
  @roots() + @counts.values() + @steps.values().flat_map(step => step.formula.expressions())
}

// How many times each step's symbol is written.
pub fn Method.uses(self) -> Map<StepId, Int> {
  var uses = Map<StepId, Int>()
  for expr in @expressions() {
    expr.each_part(part => {
      if part is :value(id, _) { uses.increment(id) }
    })
  }

  uses
}

// Changes every expression of a method that has been pruned.
pub fn Method.mapped(take self, change: fn(Expr) -> Expr) -> Method {
  for id in @steps.keys() { @steps[id].formula = @steps[id].formula.mapped(change) }
  for index in @counts.keys() { @counts[index] = change(@counts[index]) }
  for edit stop in @stops { change_tests(edit stop.scope, change) }
  for edit output in @outputs {
    change_tests(edit output.scope, change)
    output.value = change(output.value)
  }

  self
}

fn change_tests(edit scope: List<Clause>, change: fn(Expr) -> Expr) {
  for edit clause in scope {
    if edit clause is :when(test) { test = change(test) }
  }
}
