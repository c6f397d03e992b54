// Recognizes the totals in some code, and says which comments describe each. A comment on what a
// total leaves out must never be read as being about it. So these are a total's comments:
//
// 1. Those on its loop, and on each statement there that changes it, which `total += 0` doesn't.
// 2. The one on the `total = 0` that it starts from.
// 3. If it ends up as a sum that only counts one branch, those on the `if`, `elif` or `else` of
//    that branch and of the ones around it. If it stays a list of cases, each case has its own
//    instead.
// 4. Where an `if` makes it a list of cases, the one above the `if`, unless only the later branches
//    add to it.
//
// A product is a total too, and any other value that a loop carries has the comments in 1.
import ./commentary
import ./meaning { Meaning, joined }
import ./method { Case, Gather, Step }
import ./python { Code, Module, Statement, assigned_names }

// How a loop gathers a variable, if it only adds to it or only multiplies it.
pub fn gathered_by(name: Str, body: [Statement]) -> Gather? {
  // Each update mentions the variable at least twice, so this leaves no other use of it.
  mentions = python.mentions(body).count(other => other == name)
  [Gather.total, Gather.product].first_where(gather => mentions == 2 * updates(name, gather, body))
}

// Counts the statements such as `total += x` or `total = total + x - y`.
fn updates(name: Str, gather: Gather, body: [Statement]) -> Int {
  python.flattened(body).count(statement => {
    statement.action is :assign([:variable(target)], code)
      and target == name
      and builds_on(name, gather, code)
  })
}

fn builds_on(name: Str, gather: Gather, code: Code) -> Bool {
  match code {
    :variable(other) => other == name
    :binary(:add | :subtract, left, _) if gather == :total => builds_on(name, gather, left)
    :binary(:multiply, left, _) if gather == :product => builds_on(name, gather, left)
    else => false
  }
}

// The statements that assign a variable, apart from those like `total += 0`, which leave it alone.
fn changes_to(name: Str, body: [Statement]) -> List<read Statement> {
  python.flattened(body).filter(statement => match statement.action {
    :assign(_, :binary(:add | :subtract, :variable(same), :number("0")))
        | :assign(_, :binary(:multiply, :variable(same), :number("1"))) if same == name => false
    :assign(_, _) => assigned_names([statement]).has(name)
    else => false
  })
}

// The comments in 1.
pub fn in_loop(module: Module, on_loop: Meaning, name: Str, body: [Statement]) -> Meaning {
  changes = changes_to(name, body)
  joined([copy on_loop] + changes.map(each => commentary.around(module, each.line, each.last_line)))
}

// Adds the comment in 2. In `total = 0  # what was paid`, it's about what the total ends up as.
pub fn with_start(start: Step, remarks: Meaning) -> Meaning { joined([start.meaning, remarks]) }

// The comments in 3, which are on the branches that have all of the total's changes. Its step keeps
// them aside, as only absorbing shows whether the sum counts one branch.
pub fn on_branches(module: Module, name: Str, body: [Statement]) -> Meaning {
  [only] = body.filter(each => not changes_to(name, [each]).is_empty()) else return Meaning {}
  :branch(_, taken, otherwise) = only.action else return Meaning {}
  match (changes_to(name, taken).is_empty(), changes_to(name, otherwise).is_empty()) {
    (false, true) => joined([
      commentary.around(module, only.line, only.last_line),
      on_branches(module, name, taken),
    ])
    (true, false) =>
      joined([commentary.on_else(module, only), on_branches(module, name, otherwise)])
    else => Meaning {}
  }
}

// Adds the comments in 3 to a sum that has turned out to count only this case.
pub fn with_branch(sum: Step, counted: Case) -> Meaning {
  joined([sum.meaning, sum.on_branches, counted.remark])
}

// The totals that the comment in 4 isn't about, for an `if` with these branches.
pub fn unrelated_to_if(taken: [Statement], otherwise: [Statement]) -> List<Text> {
  assigned_names(otherwise).filter(name => {
    changes_to(name, taken).is_empty()
      and updates(name, :total, otherwise) + updates(name, :product, otherwise) > 0
  })
}
