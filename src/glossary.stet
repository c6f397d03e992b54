// Explains each symbol of a sheet, and the notation that it uses.
import unicode
import ./example
import ./expression { Expr, Function, StepId }
import ./formulas { Layout }
import ./meaning { Meaning }
import ./method { Gather, Method, Step }
import ./symbols { Owner }

// Stands in for two spaces in a quoted text, which wrapping would make into one.
const kept_spaces = "\u{e000}\u{e000}"

// The symbols in alphabetical order, each with its meaning and where it comes from.
pub fn symbols(method: Method, layout: Layout) -> Text {
  var entries = method.steps.map((id, step) => {
    words = explanation(id, step, layout) + former_name(:step(id), layout)
    (layout.symbol(id, step).lines[0], words)
  })

  for index, count in method.counts {
    words = counter(count, method, layout) + former_name(:index(index), layout)
    entries.push((layout.letter(index), words))
  }

  entries.sort_by(((symbol, _)) => unicode.name_key(symbol))
  widest = entries.map(((symbol, _)) => unicode.display_width(symbol)).max() else 0
  indent = min(widest + 2, layout.width / 3)
  entries
    .map(((symbol, words)) => {
      body = layout.prose(words, indent).replace(kept_spaces, "  ")
      is_beside = unicode.display_width(symbol) + 2 <= indent
      if is_beside { unicode.pad_end(symbol, indent) + body[indent..] } else { "{symbol}\n{body}" }
    })
    .join("")
}

fn explanation(id: StepId, step: Step, layout: Layout) -> Text {
  source = match step.formula {
    :input(path) =>
      "Input: {example.describe(path, step.indexes.map(index => layout.letter(index)))}"
    else => "Formula ({layout.numbers[id]}), from line {step.line}"
  }

  words = remarks(step).text
  silence = if step.origin == :unnamed {
    "The code works this out without naming it"
  } else {
    "No comment in the code explains this"
  }

  entry = meaning.sentences([if words.is_empty() { silence } else { words }, source])
  preset = step.preset else return entry
  figure = layout.style.row(preset).lines[0].replace("  ", kept_spaces)
  "{entry} If it isn't given, the code uses {figure}."
}

fn counter(count: Expr, method: Method, layout: Layout) -> Text {
  last = layout.style.row(count)
  range = if last.height() == 1 { ", from 1 to {last.lines[0]}" } else { "" }
  if count is :value(id, []) and method.steps[id].sized_input() is some(path) {
    return "A position in {example.describe(path, [])}{range}."
  }

  "A counter{range}."
}

fn former_name(owner: Owner, layout: Layout) -> Text {
  if layout.renamed_from.get(owner) is some(symbol) { " Renamed from {symbol}." } else { "" }
}

// What the comments say about a step, and about each of its cases.
pub fn remarks(step: Step) -> Meaning {
  var parts: List<Meaning> = [step.meaning]
  if step.formula is :cases(cases) {
    for at, case in cases {
      if case.remark.is_empty() { continue }
      which = if method.reads_otherwise(cases, at) { "Otherwise" } else { "Case {at + 1}" }
      parts.push(case.remark.after(which))
    }
  }

  meaning.joined(parts)
}

// Lists the comments that are neither in the introduction, nor with a symbol, nor with one of the
// values that are listed as having no symbol.
pub fn other_comments(method: Method, listed: [Step], layout: Layout) -> List<Text> {
  printed = method.introduction
    + method.steps.map((_, step) => remarks(step))
    + listed.map(step => step.meaning)
  shown = Set.of(printed.flat_map(each => each.lines()))

  var entries = ""
  for comment in method.comments {
    is_shown = comment.words.lines().all(line => shown.has(line))
    words = meaning.sentences([if is_shown { "" } else { comment.words.text }] + comment.asides)
    if not words.is_empty() {
      entries += layout.prose("Line {comment.line}: {words}", layout.margin())
    }
  }

  if entries.is_empty() { [] } else { [layout.prose("Other comments in the code:"), entries] }
}

const on_symbols = """
  Each symbol stands for one value. Where the code uses one name for several values, they are
  numbered, as in x₁ and x₂. In a list of cases, the first that applies is the one that counts.
  """

const on_lists = """
  x[i] is the value of x at position i of a list. Positions start at 1 here, and at 0 in the code.
  The worked example only works out the positions that it needs.
  """

const on_figures = """
  Every figure is worked out exactly. One that is marked ≈ is rounded for display only, and later
  lines use its exact value. The program itself keeps a limited number of digits, so its answers
  can differ in the last digits, or where a value lands exactly on a rounding tie or a threshold.
  """

const on_places = """
  A place counts from 1, among the positions that its formula is for. Each "then by" only settles
  the ties that are left above it. Texts go by their character codes, so "Z" is smaller than "a".
  The program's limited digits may settle a tie another way.
  """

fn gathers(method: Method) -> List<Gather> {
  Gather.all.filter(gather => {
    method.steps.any((_, step) => step.formula is :over(aggregate) and aggregate.gather == gather)
  })
}

// The functions that a sheet uses, and so explains.
pub fn functions(method: Method) -> List<Function> {
  var used = Set<Function>()
  for expr in method.expressions() {
    expr.each_part(part => {
      if part is :call(function, _) { used.add(function) }
    })
  }

  // The worked example writes these two out.
  if gathers(method).has(:smallest) { used.add(:min) }
  if gathers(method).has(:largest) { used.add(:max) }
  Function.all.filter(function => used.has(function))
}

pub fn notation(method: Method, layout: Layout) -> List<Text> {
  var paragraphs: List<Text> = [layout.prose(on_symbols), layout.prose(on_figures)]
  if not method.counts.is_empty() { paragraphs.push(layout.prose(on_lists)) }

  has_places = method.steps.any((_, step) => step.formula is :ranked(_))
  meanings = gathers(method).map(gather => gather.meaning)
    + [if has_places { on_places } else { "" }]
    + functions(method).map(function => function.meaning)
  paragraphs + meanings.filter(words => not words.is_empty()).map(words => layout.prose(words))
}
