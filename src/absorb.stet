// Decides which values deserve a line of their own, and absorbs the others into the formulas that
// use them. A value keeps its line if a comment explains it, if it's used more than once, or if
// absorbing it would make a formula hard to read.
import ./expression { Expr, StepId, whole }
import ./meaning { Meaning }
import ./method { Aggregate, Case, Formula, Method, Ranking, Step }
import ./totals

// A formula that would have more symbols and numbers than this doesn't absorb anything.
const max_operands = 6

// Cases inside a case are spelled out with "and" only while there are this few in all.
const max_nested_cases = 6

pub data Trimmed {
  method: Method,
  absorbed: List<Step>,  // Those whose names are no longer on the sheet.
  unused: List<Step>,    // The same, for those that don't affect the result.
}

pub fn trimmed(original: Method) -> Trimmed {
  needed = original.pruned()
  named = with_entries_named(needed)
  method = with_formulas_joined(without_aliases(named).pruned()).pruned()
  unwritten = missing_names(original.steps.filter((id, _) => not original.unlisted.has(id)), needed)
  Trimmed {
    method: with_constants_first(method),
    absorbed: missing_names(named.steps, method)
      + unwritten.filter(step => original.drawn_on.has(step.name)),
    unused: unwritten.filter(step => not original.drawn_on.has(step.name)),
  }
}

// An entry that is a result has a symbol, so it's named for its table and its key.
fn with_entries_named(take method: Method) -> Method {
  for id in method.outputs.flat_map(output => references(output.value)) {
    edit step = method.steps[id]
    if step.entry.take() is some(entry) { (step.name, step.meaning) = (entry.name, entry.meaning) }
  }

  method
}

// One step for each of the code's names that is in `before` but not in `after`.
fn missing_names(before: Map<StepId, Step>, after: Method) -> List<Step> {
  var names = Set.of(after.steps.map((_, step) => step.name))
  before.values().filter(step => {
    is_named = step.origin is :assigned | :constant | :listed or step.formula is :input([_])
    is_named and names.add(step.name)
  })
}

fn with_constants_first(take method: Method) -> Method {
  var steps = method.steps.filter(
    (_, step) => step.origin == :constant
      and step.formula is :plain(expr)
      and references(expr).is_empty()
  )
  for id, step in method.steps { _ = steps.get_or_insert(id, step) }
  method.steps = steps
  method
}

fn references(expr: Expr) -> List<StepId> {
  var ids = List<StepId>()
  expr.each_part(part => {
    if part is :value(id, _) { ids.push(id) }
  })

  ids
}

// Replaces the symbol of each step in `inlined` by its formula.
fn expanded(expr: Expr, inlined: Map<StepId, Step>) -> Expr {
  expr.rewritten(part => {
    :value(id, subscripts) = part else return none
    step = try inlined.get(id)
    :plain(formula) = step.formula else panic("only a plain formula is put inside another")
    formula.substituted(step.indexes, subscripts.map(subscript => expanded(subscript, inlined)))
  })
}

// Removes the steps that only give another name to a symbol, or to a figure in a table.
fn without_aliases(take method: Method) -> Method {
  var uses = method.uses(), inlined = Map<StepId, Step>()
  for id in method.steps.keys() {
    method.steps[id].formula = method.steps[id].formula.mapped(expr => expanded(expr, inlined))
    step = copy method.steps[id]
    if step.origin == :listed
        and not method.outputs.any(output => references(output.value).has(id)) {
      inlined[id] = step
    }

    :plain(:value(target, subscripts)) = step.formula else continue
    if not subscripts.all(subscript => subscript is :index(_)) { continue }
    is_same_value = subscripts == step.indexes.map(index => Expr.index(index))
    if is_same_value and should_rename(method.steps[target], uses[target], step) {
      edit renamed = method.steps[target]
      renamed.meaning = meaning.joined([step.meaning, renamed.meaning])
      (renamed.name, renamed.origin, renamed.line) = (step.name, step.origin, step.line)
    } else if not step.meaning.is_empty() {
      continue
    }

    uses[target] += uses[id] - 1
    inlined[id] = step
  }

  method.mapped(expr => expanded(expr, inlined))
}

// Whether a step is better off with the name and the comment of its alias.
fn should_rename(step: Step, uses: Int, alias: Step) -> Bool {
  if alias.origin == :unnamed or step.formula is :ranked(_) { return false }
  match step.origin {
    :unnamed => true
    :returned => uses == 1
    :assigned => uses == 1 and step.meaning.is_empty() and not alias.meaning.is_empty()
    :input | :constant | :listed => false
  }
}

type Joiner { steps: Map<StepId, Step>, uses: Map<StepId, Int> }

// Each step takes in what it can of the earlier ones that only it uses.
fn with_formulas_joined(take method: Method) -> Method {
  var joiner = Joiner { steps: method.steps, uses: method.uses() }
  for id in method.steps.keys() { joiner.steps[id] = joiner.joined(copy joiner.steps[id]) }
  Method { ..method, steps: joiner.steps }
}

fn Joiner.joined(self, take step: Step) -> Step {
  match copy step.formula {
    :cases(cases) => {
      flat = @flattened(step, cases)
      step.formula = if flat is [only] and only.test == :truth(true) and only.remark.is_empty() {
        :plain(only.value)
      } else {
        :cases(flat)
      }
    }
    :over(aggregate) => step = @with_filter(step, aggregate)
    :ranked(ranking) => {
      // A key that is worked out keeps its own formula.
      filter = @absorbing(step, copy ranking.filter)
      return Step { ..step, formula: :ranked(Ranking { ..ranking, filter }) }
    }
    :carried(start, next) => {
      (first, later) = (@own_version(step, start), @own_version(step, next))
      if first is some(version) {
        step.meaning = meaning.joined([version.meaning, step.meaning])
      }

      step.formula = :carried(plain_formula(first) else start, plain_formula(later) else next)
    }
    :input(_) | :plain(_) => {}
  }

  Step { ..step, formula: step.formula.mapped(expr => @absorbing(step, expr)) }
}

// The step that a symbol stands for, with its subscripts put in, if nothing else uses it.
fn Joiner.private(self, symbol: Expr) -> Step? {
  :value(id, subscripts) = symbol else return none
  step = @steps[id]
  if @uses[id] != 1 or step.origin == :constant or step.formula is not :plain(_) | :cases(_) {
    return none
  }

  Step { ..step, formula: step.formula.mapped(expr => expr.substituted(step.indexes, subscripts)) }
}

// The same, if it's what one branch or one pass assigns to the owner's variable.
fn Joiner.own_version(self, owner: Step, symbol: Expr) -> Step? {
  step = try @private(symbol)
  is_own = step.name == owner.name or (step.origin == :unnamed and step.meaning.is_empty())
  if is_own and (step.formula is :plain(_) or owner.formula is :cases(_) | :over(_)) {
    step
  } else {
    none
  }
}

fn plain_formula(step: Step?) -> Expr? {
  if step?.formula is some(:plain(expr)) { expr } else { none }
}

// Makes one list of cases from an `if` with its `elif`s and the assignments in them.
fn Joiner.flattened(self, owner: Step, cases: [Case]) -> List<Case> {
  var flat = List<Case>()
  for at, case in cases {
    version = @own_version(owner, case.value)
    remark = meaning.joined([case.remark, version?.meaning else Meaning {}])
    match version?.formula {
      some(:plain(value)) => flat.push(Case { test: case.test, value, remark })
      some(:cases(inner))
        if at == cases.size - 1
          or cases.size + inner.size <= max_nested_cases + 1 => for place, each in inner {
            test = expression.all([copy case.test, each.test])
            flat.push(Case {
              test,
              value: each.value,
              remark: meaning.joined([
                if place == 0 { copy remark } else { Meaning {} },
                each.remark,
              ]),
            })
          }
      else => flat.push(case)
    }
  }

  // A case just before "otherwise" with the same value says nothing.
  while flat is [.., before, last]
      and last.test == :truth(true)
      and before.value == last.value
      and before.remark.is_empty() {
    _ = flat.remove(flat.size - 2)
  }

  flat
}

// A sum whose term is zero in all but one case counts only where that case applies.
fn Joiner.with_filter(self, take step: Step, aggregate: Aggregate) -> Step {
  nothing = match aggregate.gather {
    :total => whole(0)
    :product => whole(1)
    else => return step
  }

  some(:cases(cases)) = @own_version(step, aggregate.term)?.formula else return step
  if cases.count(case => case.value != nothing) != 1 { return step }

  at = cases.find_where(case => case.value != nothing) else panic("there is one")
  tests = [aggregate.filter] + cases[..at].map(case => case.test.negated()) + [cases[at].test]
  step.formula =
    :over(Aggregate { ..aggregate, filter: expression.all(tests), term: cases[at].value })
  step.meaning = totals.with_branch(step, cases[at])
  step
}

fn Joiner.absorbing(self, owner: Step, take expr: Expr) -> Expr {
  for id in references(expr) {
    step = @steps[id]
    if @uses[id] != 1 or not is_temporary(step, owner) { continue }
    larger = expanded(expr, Map.of_pairs([(id, step)]))
    if step.origin == :unnamed or is_readable(larger, expr) { expr = larger }
  }

  expr
}

fn is_temporary(step: Step, owner: Step) -> Bool {
  :plain(formula) = step.formula else return false
  if step.origin == :constant or not step.meaning.is_empty() { return false }
  if step.origin == :unnamed { return true }

  // A figure or a test that the code gives a name is something that a reviewer will look for.
  if formula is :number(_) | :negate(:number(_)) {
    return formula == whole(0) or formula == whole(1)
  }

  if step.shape == :truth { return false }

  // A figure that is the same for every member is shown once, and isn't worked out again for each.
  step.indexes.size >= owner.indexes.size + Int(owner.formula is :over(_))
}

fn is_readable(larger: Expr, before: Expr) -> Bool {
  var operands = 0
  larger.each_part(part => {
    operands += Int(part is :number(_) | :words(_) | :value(_, _))
  })

  operands <= max_operands and stacked_fractions(larger) <= stacked_fractions(before)
}

// Counts the fractions that have another fraction inside them.
fn stacked_fractions(expr: Expr) -> Int {
  var count = 0
  expr.each_part(outer => {
    if outer is not :divide(_, _) { return }
    var fractions = 0
    outer.each_part(inner => { fractions += Int(inner is :divide(_, _)) })
    count += Int(fractions > 1)
  })

  count
}
