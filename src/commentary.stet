// Finds what the code's comments and docstrings say about a value. Nothing found is an empty text.
import unicode
import ./python { Field, Function, Module, Parameter }

// Comments that are meant for a tool.
const directives: List<Text> = ["!", "-*-", "coding:", "fmt:", "noqa", "pragma", "pylint:", "type:"]

// A docstring's general description ends at one of these.
const headings: List<Text> = [
  "Args:", "Arguments:", "Parameters:", "Fields:", "Returns:", "Raises:",
]

fn is_for_people(comment: Str) -> Bool {
  comment.chars.any(char => unicode.is_letter(char) or char.is_digit())
    and not directives.any(directive => comment.starts_with(directive))
}

// The comments directly above some lines, and then those beside them.
pub fn around(module: Module, line: Int, last_line: Int) -> Text {
  sentences([above(module, line), beside(module, line, last_line)])
}

pub fn above(module: Module, line: Int) -> Text {
  var first = line
  while module.comments.get(first - 1) is some(comment) and comment.is_alone { first -= 1 }
  sentences([on_lines(module, first, line - 1).map(((_, words)) => words).join(" ")])
}

// A comment in the middle of a long statement is about a part of it, so it keeps its line.
pub fn beside(module: Module, line: Int, last_line: Int) -> Text {
  sentences(on_lines(module, line, last_line).map(((at, words)) => {
    if line < at < last_line { "Line {at}: {words}" } else { words }
  }))
}

fn on_lines(module: Module, line: Int, last_line: Int) -> List<(Int, Text)> {
  var remarks = List<(Int, Text)>()
  for at in line..last_line + 1 {
    comment = module.comments.get(at) else continue
    words = comment.text.cut_text("  #").0
    if is_for_people(words) { remarks.push((at, words)) }
  }

  remarks
}

// Joins remarks, with a full stop after each, and leaves out any that has been said. Their capitals
// are left alone, as they may begin with a name.
pub fn sentences(remarks: [Text]) -> Text {
  var joined = ""
  for remark in remarks {
    if remark.is_empty() { continue }
    ending = if ".!?".has(remark[remark.size - 1]) { "" } else { "." }
    sentence = " {remark.trim_suffix(":")}{ending}"
    if not joined.contains(sentence) { joined += sentence }
  }

  joined.trim_start()
}

// A comment on a line with several parameters could be about any of them, so it isn't used.
pub fn on_parameter(module: Module, function: Function, parameter: Parameter) -> Text {
  has_own_line = parameter.line != function.line
    and function.parameters.count(other => other.line == parameter.line) == 1
  comment = if has_own_line { around(module, parameter.line, parameter.line) } else { "" }
  if comment.is_empty() { defining(parameter.name, general(module, function)) } else { comment }
}

// A function's docstring up to its list of parameters, or else the comments on its first line.
pub fn on_function(module: Module, function: Function) -> List<Text> {
  if not function.description.is_empty() { return introduction(function.description) }
  remarks = [function.first_line, function.line].map(line => around(module, line, line))
  [sentences(remarks)].filter(words => not words.is_empty())
}

// What its class says about a field, unless two classes have a field with that name.
pub fn on_field(module: Module, function: Function, name: Str, is_key: Bool = false) -> Text {
  fields = module.fields.filter(
    field => field.name == name and field.is_input() and field.owner.has_keys == is_key
  )
  comment = if fields is [first, ..] and fields.all(field => field.owner == first.owner) {
    in_class(module, fields.first_where(field => field.source is :declared) else first)
  } else {
    ""
  }

  if comment.is_empty() { defining(name, general(module, function)) } else { comment }
}

fn in_class(module: Module, field: Field) -> Text {
  has_own_line = module.fields.count(other => other.line == field.line) == 1
  comment = if has_own_line { around(module, field.line, field.line) } else { "" }
  if not comment.is_empty() { return comment }
  defining(field.name, [field.owner.description] + owned_by(module, field.owner.line))
}

fn owned_by(module: Module, owner: Int?) -> List<Text> {
  module.comments.filter_map((_, comment) => if comment.owner == owner {
    comment.text
  } else {
    none
  })
}

// What may describe any of a function's inputs. Other functions and classes have their own names.
fn general(module: Module, function: Function) -> List<Text> {
  [function.description, module.description]
    + owned_by(module, function.line)
    + owned_by(module, none)
}

// Finds "name: what it means" in a docstring or in a comment.
fn defining(name: Str, texts: [Text]) -> Text {
  for text in texts {
    lines = text.lines()
    for at, line in lines {
      var words: List<Str> = [definition(line, name) else continue]
      for next in lines[at + 1..] {
        if next.is_blank() or indent(next) <= indent(line) or begins_definition(next) { break }
        words.push(next.trim())
      }

      return sentences([words.join(" ").trim()])
    }
  }

  ""
}

fn indent(line: Str) -> Int { line.size - line.trim_start().size }

fn begins_definition(line: Str) -> Bool {
  (before, after) = line.trim().trim_prefix("- ").cut(':')
  after is not none and not before.has(' ')
}

// Takes "name: …", "name (type): …", "name -- …" and ":param name: …", with or without a bullet.
fn definition(line: Str, name: Str) -> Str? {
  var rest = (try line.trim().trim_prefix(":param ").trim_prefix("- ").strip_prefix(name)).trim()
  if rest.starts_with("(") { rest = (try rest.cut(')').1).trim() }
  (try (rest.strip_prefix(":") else rest.strip_prefix("-- "))).trim()
}

// The paragraphs of a docstring, up to its list of parameters.
pub fn introduction(description: Str) -> List<Text> {
  var paragraphs: List<Text> = [""]
  for line in description.lines() {
    if headings.has(line.trim()) or line.starts_with(":") { break }
    if line.is_blank() {
      paragraphs.push("")
    } else {
      paragraphs[paragraphs.size - 1] += " {line.trim()}"
    }
  }

  paragraphs.filter(paragraph => not paragraph.is_empty()).map(paragraph => "{paragraph.trim()}")
}
