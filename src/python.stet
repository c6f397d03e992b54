// What is known of a Python file. python.py answers the port with ast and tokenize, and never runs
// the file. It makes no formulas, and each of its jobs has a file of its own:
//
// - python_syntax.py converts the code. It drops printing, and what it has no case for is `other`.
// - python_comments.py finds where each comment stands.
// - python_fields.py judges which fields are inputs, and python_changes.py which names may change.
//   Both rest on python_variables.py for scopes, and on python_sharing.py for what holds each list.
// - python_decimals.py finds where the file sets the rounding, and refuses a low precision.
import ./problem { Problem }

pub port Python {
  parse(source: [u8]) readonly -> Module fails Problem
}

pub data Module {
  description: Text,
  imports: Map<Text, Text>,     // Such as "floor" for "math.floor".
  changed: Set<Text>,           // The file's names that code outside the calculation may change.
  rounding_line: Int?,          // A line that may change how Decimals round by default.
  statements: List<Statement>,  // Those at the top level, apart from imports and definitions.
  functions: List<Function>,
  fields: List<Field>,
  comments: Map<Int, Comment>,  // By line.
}

pub data Comment {
  text: Text,
  is_above: Bool,    // It has a line of its own, and is about the code below it.
  carries_on: Bool,  // It's a further line of the comment on the line before.
  owner: Int?,       // The line of the file's function or class that it's in, or directly above.
  // The entries of a dictionary that it's beside or directly above, each with those that it's
  // inside.
  entries: List<List<Part>>,
}

pub type Part = entry(Code) | row(Int)  // A row is one of a list that has a dictionary in it.

// A name that the file gives its records. It has no owner if it was found outside a class's
// definition, as in a namedtuple or a helper.
pub data Field { name: Text, line: Int, source: Source, owner: Class? }

pub data Class {
  line: Int,
  description: Text,
  has_keys: Bool,  // It's a TypedDict, whose fields are read as m["paid"] and not as m.paid.
}

pub fn Field.is_input(self) -> Bool { @source is :declared | :stored }

pub type Source =
  | declared          // As in `paid: Decimal`.
  | stored            // A method keeps what it's given, as in `self.paid = paid`.
  | getter(Function)  // A `@property`.
  | method
  | sets_any_field  // The method of this name does, as in `setattr(self, name, value)`.
  | worked_out      // The file gives it a value in any other way, or changes it.

pub data Function {
  name: Text,
  line: Int,
  first_line: Int,  // That of its first decorator, if it has any.
  last_line: Int,   // That of its last statement, or of an indented comment after it.
  description: Text,
  parameters: List<Parameter>,
  body: List<Statement>,
  is_plain: Bool,  // It has no decorator, *args or **kwargs, and isn't async.
}

pub data Parameter { name: Text, line: Int, preset: Code? }

// For an `if` or a `for`, the last line and the mentions are those of its header.
pub data Statement {
  line: Int,
  last_line: Int,
  else_line: Int?,
  action: Action,
  mentions: List<Text>,  // A variable is here as many times as it's written.
}

// `x += y` arrives as `x = x + y`, and `assert x` as `if not x: raise`.
pub type Action =
  | assign(List<Code>, Code)
  | branch(Code, List<Statement>, List<Statement>)
  | for_each(Code, Code, List<Statement>)
  | give_back(Code)
  | refuse(Text)
  | next_item
  | leave_loop
  | evaluate(Code)
  | other(Text)

// `a < b < c` arrives as `a < b and b < c`.
pub type Code =
  | number(Text)
  | words(Text)
  | truth(Bool)
  | variable(Text)
  | negative(Code)
  | opposite(Code)
  | binary(Operator, Code, Code)
  | choice(Code, Code, Code)  // The test comes first.
  | call(Code, List<Code>, List<(Text, Code)>)
  | attribute(Code, Text)
  | subscript(Code, Code)
  | slice(Code, Cut)
  | sequence(List<Code>, is_tuple: Bool)
  | dictionary(List<(Code, Code)>)
  | comprehension(Comprehension)
  | key_function(Text, Code)  // The `lambda x: …` that a call is given as its `key`.
  | other(Text)

pub type Cut = all_items | before(Code) | after(Code)  // As in [:], [:k] and [k:].

pub type Operator =
  | add
  | subtract
  | multiply
  | divide
  | floor_divide
  | modulo
  | power
  | equal
  | unequal
  | less
  | at_most
  | greater
  | at_least
  | within
  | both
  | either

pub data Comprehension {
  key: Code?,
  item: Code,
  loops: List<Loop>,
  is_generator: Bool,
  reads: List<Text>,  // The names from outside that it reads again for each item.
}

pub data Loop { target: Code, source: Code, tests: List<Code> }

// Some statements, and all those that are nested in them.
pub fn flattened(statements: [Statement]) -> List<read Statement> {
  var all = List<read Statement>()
  for statement in statements {
    all.push(statement)
    match statement.action {
      :branch(_, body, otherwise) => all.append(flattened(body) + flattened(otherwise))
      :for_each(_, _, body) => all.append(flattened(body))
      else => {}
    }
  }

  all
}

pub fn mentions(statements: [Statement]) -> List<Text> {
  flattened(statements).flat_map(statement => statement.mentions)
}

pub fn target_names(target: Code) -> List<Text> {
  match target {
    :variable(name) => [name]
    :sequence(parts, _) => parts.flat_map(part => target_names(part))
    else => []
  }
}

pub fn assigned_names(statements: [Statement]) -> List<Text> {
  flattened(statements).flat_map(statement => match statement.action {
    :assign(targets, _) => targets.flat_map(target => target_names(target))
    :for_each(target, _, _) => target_names(target)
    else => List<Text>()
  })
}

// The generators that may give an expression its items. Each item is only made when it's asked for.
pub fn Code.generators(self) -> List<Comprehension> {
  match self {
    :comprehension(each) if each.is_generator => [each] + each.loops[0].source.generators()
    :call(:variable("zip" | "enumerate"), lists, _) => lists.flat_map(list => list.generators())
    :choice(_, first, second) | :binary(:both | :either, first, second) =>
      first.generators() + second.generators()
    else => []
  }
}
