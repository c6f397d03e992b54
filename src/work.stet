// Works a method through on an example. A figure only ever comes from putting figures into its
// step's formula, and calculating the line that results, which is the line that gets printed.
import ./calculate { Line }
import ./example { Example, Figure }
import ./expression { Expr, StepId }
import ./method { Method, Step }
import ./problem { Problem }

pub data Working { line: Line }

pub data Worked {
  workings: Map<StepId, Working>,  // Only those that were needed.
  results: List<Figure>,           // One for each output.
}

type Worker { method: read Method, example: read Example, workings: Map<StepId, Working> = Map() }

pub fn work(method: Method, example: Example) -> Worked {
  var worker = Worker { method, example }
  for visit in method.visits { _ = worker.figure(visit.value, visit.line) }

  results = method.outputs.map(output => worker.figure(output.value, method.line))
  Worked { workings: worker.workings, results }
}

fn fault_at(line: Int, fault: calculate.Fault) -> Problem {
  Problem { line, message: "with the example's figures, this {fault.message}" }
}

fn Worker.figure(edit self, expr: Expr, line: Int) -> Figure {
  calculate.calculate(@filled(expr)) catch calculate.Fault(fault) { fail fault_at(line, fault) }
}

// The expression with a figure in place of each symbol.
fn Worker.filled(edit self, expr: Expr) -> Expr fails Problem | calculate.Fault {
  expr.rewritten(part => match part {
    :value(id, _) => some(@answer(id))
    else => none
  })
}

fn Worker.answer(edit self, id: StepId) -> Expr {
  if not @workings.has(id) {
    method = @method
    step = method.steps[id]
    working = @working(step) catch calculate.Fault(fault) { fail fault_at(step.line, fault) }
    @workings[id] = working
  }

  @workings[id].line.answer()
}

fn Worker.working(edit self, step: Step) -> Working {
  match step.formula {
    :input(path) => Working { line: Line(as_written(@example.figure(path, [], step.shape))) }
    :plain(expr) => Working { line: Line(@filled(expr)) }
  }
}

fn as_written(figure: Figure) -> Expr {
  match figure {
    :number(number) => expression.exact(number)
    :words(words) => :words(words)
    :truth(is_true) => :truth(is_true)
  }
}
