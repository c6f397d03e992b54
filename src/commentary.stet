// Finds what the code's comments and docstrings say about a value. Nothing found is an empty
// meaning.
import unicode
import ./meaning { Key, Meaning, joined, said }
import ./python { Field, Function, Module, Parameter, Part, Statement }
import ./ratio

// Comments that are meant for a tool.
const directives: List<Text> = [
  "!/", "! /", "-*-", "NOQA", "NOSONAR", "coding:", "flake8:", "fmt:", "isort:", "mypy:",
  "noinspection", "noqa", "nosec", "pragma ", "pragma:", "pylint:", "pyre-", "pyright:", "pytype:",
  "ruff:", "type:", "yapf:",
]

// A docstring's general description ends at one of these.
const headings: List<Text> = [
  "Args:", "Arguments:", "Parameters:", "Fields:", "Returns:", "Raises:",
]

fn is_directive(comment: Str) -> Bool {
  directives.any(directive => comment.starts_with(directive))
}

fn is_for_people(comment: Str) -> Bool {
  comment.chars.any(char => unicode.is_letter(char) or char.is_digit())
    and not is_directive(comment)
}

// A line may have several comments. Another starts at a # after two spaces, or next to a directive.
fn pieces(comment: Str) -> List<Text> {
  var found = List<Text>()
  for piece in comment.split_text(" #") {
    if found.last() is some(last)
        and not (last.ends_with(" ") or is_directive(last.trim()) or is_directive(piece.trim())) {
      found[found.size - 1] += " #{piece}"
    } else {
      found.push(piece)
    }
  }

  found.map(piece => "{piece.trim()}")
}

// The comments directly above some lines, and then those beside them.
pub fn around(module: Module, line: Int, last_line: Int) -> Meaning {
  joined([above(module, line), beside(module, line, last_line)])
}

pub fn above(module: Module, line: Int) -> Meaning {
  as_one(on_lines(module, first_above(module, line), line - 1))
}

pub fn on_else(module: Module, statement: Statement) -> Meaning {
  line = statement.else_line else return Meaning {}
  around(module, line, line)
}

fn first_above(module: Module, line: Int) -> Int {
  var first = line
  while module.comments.get(first - 1) is some(comment) and comment.is_above { first -= 1 }
  first
}

fn as_one(remarks: [(Int, Text)], keys: [Key] = []) -> Meaning {
  said(remarks.map(((_, words)) => words).join(" "), remarks.map(((at, _)) => at), keys)
}

// A comment in the middle of a long statement is about a part of it, so it keeps its key or its
// line.
pub fn beside(module: Module, line: Int, last_line: Int) -> Meaning {
  var parts = List<Meaning>(), at = line
  while at <= last_line {
    comment = module.comments.get(at) else {
      at += 1
      continue
    }

    entries = comment.entries.filter_map(entry => keys_of(entry))
    end = if entries.is_empty() and comment.is_above { at } else { end_of_comment(module, at) }
    remarks = on_lines(module, at, end)
    if entries.is_empty() and remarks is [(first, words), ..] {
      label = if line < at < last_line { "Line {at}: " } else { "" }
      parts.push(as_one([(first, "{label}{words}")] + remarks[1..]))
    }

    parts += entries.map(keys => as_one(remarks, keys))
    at = end + 1
  }

  joined(parts)
}

fn keys_of(entry: [Part]) -> List<Key>? {
  var keys = List<Key>()
  for part in entry {
    keys.push(match part {
      :entry(:words(words)) => :words(words)
      :entry(:number(digits)) => :number(try ratio.parse(digits))
      :entry(_) => return none
      :row(at) => :row(at)
    })
  }

  keys
}

fn on_lines(module: Module, line: Int, last_line: Int) -> List<(Int, Text)> {
  var remarks = List<(Int, Text)>()
  for at in line..last_line + 1 {
    comment = module.comments.get(at) else continue
    words = pieces(comment.text)[0]
    if is_for_people(words) { remarks.push((at, words)) }
  }

  remarks
}

// A comment of one or more lines. The asides are any further comments on those lines, which are
// never taken to describe a value.
pub data Passage { line: Int, words: Meaning, asides: List<Text> }

// The comments in some functions and directly above them, in line order.
pub fn in_functions(module: Module, functions: [Function]) -> List<Passage> {
  spans = functions.map(each => (first_above(module, each.first_line), each.last_line))
  var passages = List<Passage>()
  for line, comment in module.comments {
    if comment.carries_on or not spans.any(((first, last)) => first <= line <= last) { continue }

    last_line = end_of_comment(module, line)
    words = as_one(on_lines(module, line, last_line))
    var asides = List<Text>()
    for at in line..=last_line {
      asides += pieces(module.comments[at].text)[1..].filter(piece => is_for_people(piece))
    }

    passages.push(Passage { line: words.lines().first() else line, words, asides })
  }

  passages
}

fn end_of_comment(module: Module, line: Int) -> Int {
  var last = line
  while module.comments.get(last + 1) is some(comment) and comment.carries_on { last += 1 }
  last
}

// A comment on a line with several parameters could be about any of them, so it isn't used.
pub fn on_parameter(module: Module, function: Function, parameter: Parameter) -> Meaning {
  has_own_line = parameter.line != function.line
    and function.parameters.count(other => other.line == parameter.line) == 1
  comment = if has_own_line { around(module, parameter.line, parameter.line) } else { Meaning {} }
  if comment.is_empty() { defining(parameter.name, general(module, function)) } else { comment }
}

// A function's docstring up to its list of parameters, or else the comments on its first line.
pub fn on_function(module: Module, function: Function) -> List<Meaning> {
  if not function.description.is_empty() { return introduction(function.description) }
  remarks = [function.first_line, function.line].map(line => around(module, line, line))
  [joined(remarks)].filter(words => not words.is_empty())
}

// What its class says about a field, unless two classes have a field with that name.
pub fn on_field(module: Module, function: Function, name: Str, is_key: Bool = false) -> Meaning {
  fields = module.fields.filter(
    field => field.name == name
      and field.is_input()
      and (field.owner?.has_keys else false) == is_key
  )
  comment = if fields is [first, ..] and fields.all(field => home_of(field) == home_of(first)) {
    in_class(module, fields.first_where(field => field.source is :declared) else first)
  } else {
    Meaning {}
  }

  if comment.is_empty() { defining(name, general(module, function)) } else { comment }
}

// The line and the docstring of the class that a field is in. A namedtuple's has only its own line,
// so it counts as part of a class that is built on it there, unless that has a docstring.
fn home_of(field: Field) -> (Int, Text) {
  if field.owner is some(class) { (class.line, class.description) } else { (field.line, "") }
}

fn in_class(module: Module, field: Field) -> Meaning {
  has_own_line = module.fields.count(other => other.line == field.line) == 1
  comment = if has_own_line { around(module, field.line, field.line) } else { Meaning {} }
  if not comment.is_empty() { return comment }
  (line, description) = home_of(field)
  defining(field.name, [docstring(description)] + owned_by(module, line))
}

// A docstring, or a comment with its line.
type Source { text: Text, lines: List<Int> }

fn docstring(text: Str) -> Source { Source { text, lines: [] } }

fn owned_by(module: Module, owner: Int?) -> List<Source> {
  module.comments.filter_map((line, comment) => {
    if comment.owner != owner { return none }

    // One that is beside code runs on, as far as the next name that it defines.
    var source = Source { text: comment.text, lines: [line] }
    last_line = if comment.is_above { line } else { end_of_comment(module, line) }
    for (at, words) in on_lines(module, line + 1, last_line) {
      if begins_definition(words) { break }
      source.text += " {words}"
      source.lines.push(at)
    }

    source
  })
}

// What may describe any of a function's inputs. Other functions and classes have their own names.
fn general(module: Module, function: Function) -> List<Source> {
  [docstring(function.description), docstring(module.description)]
    + owned_by(module, function.line)
    + owned_by(module, none)
}

// Finds "name: what it means" in a docstring or in a comment.
fn defining(name: Str, sources: [Source]) -> Meaning {
  for source in sources {
    lines = source.text.lines()
    for at, line in lines {
      var words: List<Str> = [definition(line, name) else continue]
      for next in lines[at + 1..] {
        if next.is_blank() or indent(next) <= indent(line) or begins_definition(next) { break }
        words.push(next.trim())
      }

      return said(words.join(" ").trim(), source.lines)
    }
  }

  Meaning {}
}

fn indent(line: Str) -> Int { line.size - line.trim_start().size }

fn begins_definition(line: Str) -> Bool {
  (before, after) = line.trim().trim_prefix("- ").cut(':')
  after is not none and not before.has(' ')
}

// Takes "name: …", "name (type): …", "name -- …" and ":param name: …", with or without a bullet.
fn definition(line: Str, name: Str) -> Str? {
  var rest = (try line.trim().trim_prefix(":param ").trim_prefix("- ").strip_prefix(name)).trim()
  if rest.starts_with("(") { rest = (try rest.cut(')').1).trim() }
  (try (rest.strip_prefix(":") else rest.strip_prefix("-- "))).trim()
}

// The paragraphs of a docstring, up to its list of parameters.
pub fn introduction(description: Str) -> List<Meaning> {
  var paragraphs: List<Text> = [""]
  for line in description.lines() {
    if headings.has(line.trim()) or line.starts_with(":") { break }
    if line.is_blank() {
      paragraphs.push("")
    } else {
      paragraphs[paragraphs.size - 1] += " {line.trim()}"
    }
  }

  paragraphs
    .filter(paragraph => not paragraph.is_empty())
    .map(paragraph => meaning.as_written(paragraph.trim()))
}
