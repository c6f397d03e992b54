// Works a method through on an example. A figure only ever comes from putting figures into its
// step's formula, and calculating the line that results, which is the line that gets printed.
import ./calculate { Line }
import ./example { Example, Figure }
import ./expression { Expr, StepId }
import ./method { Clause, Method, Step }
import ./problem { Problem }

// The reasons are facts that show why a case was chosen, or why a test came out as it did.
pub data Working { line: Line, reasons: List<Expr> = [] }

pub data Worked {
  workings: Map<StepId, Working>,  // Only those that were needed.
  results: List<Figure>,           // One for each output.
}

type Worker { method: read Method, example: read Example, workings: Map<StepId, Working> = Map() }

pub fn work(method: Method, example: Example) -> Worked {
  var worker = Worker { method, example }
  for stop in method.stops {
    if not worker.reaches(stop.scope, stop.line) { continue }
    outcome = if stop.is_raised { "the code stops here" } else { "no formula covers this" }
    reason = if stop.reason.is_empty() { "" } else { ": {stop.reason}" }
    fail Problem { line: stop.line, message: "with the example's figures, {outcome}{reason}" }
  }

  for visit in method.visits {
    if worker.reaches(visit.scope, visit.line) { _ = worker.figure(visit.value, visit.line) }
  }

  results = method.outputs.map(output => worker.figure(output.value, method.line))
  Worked { workings: worker.workings, results }
}

fn fault_at(line: Int, fault: calculate.Fault) -> Problem {
  Problem { line, message: "with the example's figures, this {fault.message}" }
}

fn Worker.figure(edit self, expr: Expr, line: Int) -> Figure {
  calculate.calculate(@filled(expr)) catch calculate.Fault(fault) { fail fault_at(line, fault) }
}

fn Worker.reaches(edit self, scope: [Clause], line: Int) -> Bool {
  scope.all(clause => match clause {
    :when(test) => @figure(test, line) == :truth(true)
  })
}

// Says whether a test holds, and adds the facts that settle it to `reasons`.
fn Worker.decide(edit self, test: Expr, edit reasons: List<Expr>) -> Bool {
  match test {
    :truth(is_true) => is_true
    :opposite(inner) => not @decide(inner, edit reasons)
    :all_of(tests) | :any_of(tests) => {
      settling = test is :any_of(_)
      start = reasons.size
      for part in tests {
        end = reasons.size
        if @decide(part, edit reasons) != settling { continue }
        reasons.remove_range(start, end)
        return settling
      }

      not settling
    }
    else => {
      shown = @filled(test)
      holds = calculate.holds(shown)
      reasons.push(
        if test is :value(_, _) {
          :compare(:equal, test, shown)
        } else if holds {
          shown
        } else {
          shown.negated()
        }
      )
      holds
    }
  }
}

// The expression with a figure in place of each symbol.
fn Worker.filled(edit self, expr: Expr) -> Expr fails Problem | calculate.Fault {
  expr.rewritten(part => match part {
    :value(id, _) => some(@answer(id))
    :all_of(_) | :any_of(_) => {
      var reasons = List<Expr>()
      some(Expr.truth(@decide(part, edit reasons)))
    }
    else => none
  })
}

fn Worker.answer(edit self, id: StepId) -> Expr {
  if not @workings.has(id) {
    method = @method
    step = method.steps[id]
    working = @working(step) catch calculate.Fault(fault) { fail fault_at(step.line, fault) }
    @workings[id] = working
  }

  @workings[id].line.answer()
}

fn Worker.working(edit self, step: Step) -> Working {
  match step.formula {
    :input(path) => Working { line: Line(as_written(@example.figure(path, [], step.shape))) }
    :plain(expr) => @worked_out(expr, [])
    :cases(cases) => {
      var reasons = List<Expr>()
      for case in cases {
        if @decide(case.test, edit reasons) { return @worked_out(case.value, reasons) }
      }

      panic("the last case always applies")
    }
  }
}

fn Worker.worked_out(edit self, expr: Expr, take reasons: List<Expr>) -> Working {
  shown = if expr.is_test() { Expr.truth(@decide(expr, edit reasons)) } else { @filled(expr) }
  Working { line: Line(shown), reasons }
}

fn as_written(figure: Figure) -> Expr {
  match figure {
    :number(number) => expression.exact(number)
    :words(words) => :words(words)
    :truth(is_true) => :truth(is_true)
  }
}
