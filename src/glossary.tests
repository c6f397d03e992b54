import ./absorb
import ./helpers { translated }

// What the glossary says about each of the symbols that have this name.
fn meanings(code: Str, inputs: Str, name: Str) -> List<Text> {
  steps = absorb.trimmed(translated(code, inputs)).method.steps.values()
  steps.filter(step => step.name == name).map(step => remarks(step).text)
}

// Things that may be called x.
type Thing = parameter | attribute | key | other_parameter | other_variable

// The ways to say what a thing is, as code that can come before the function.
fn descriptions(thing: Thing) -> List<Text> {
  match thing {
    :parameter => []
    :attribute => [
      "class A:\n x: int  # It.",
      "class A:\n # It.\n x: int",
      "class A:\n # x: It.\n\n x: int",
    ]
    :key => [
      "class K(TypedDict):\n x: int  # It.",
      "class B(typing.TypedDict): pass\nclass K(B):\n x: int  # It.",
    ]
    :other_parameter => [
      "def g(\n x,  # It.\n): return x",
      "# x: It.\ndef g(x): return x",
      "# Gives x.\n# x: It.\n@cache\ndef g(x): return x",
      "def g(x):\n 'x: It.'\n return x",
    ]
    :other_variable => [
      "def g():\n # x: It.\n x = 1\n return x",
      "def g():\n x = 1  # x: It.\n return x",
    ]
  }
}

test "a description goes to the thing that it's about, and to nothing else of that name" {
  described = each(Thing.all.filter(thing => thing != :parameter))
  (used, body, inputs) = each(
    (Thing.parameter, "def f(x): return x", `{"x": 1}`),
    (Thing.attribute, "def f(m): return m.x", `{"m": {"x": 1}}`),
    (Thing.attribute, "def f(m): return sum(m.x)", `{"m": {"x": [1]}}`),
    (Thing.key, "def f(m): return m['x']", `{"m": {"x": 1}}`),
    (Thing.key, "def f(m): return m.get('x', 0)", `{"m": {"x": 1}}`),
  )
  code = "{each(descriptions(described))}\n{body}"
  expect meanings(code, inputs, "x") == [if used == described { "It." } else { "" }]
}

test "a description that is in no function or class goes to whichever input has the name" {
  (body, inputs) = each(
    ("def f(x): return x", `{"x": 1}`),
    ("def f(m): return m.x", `{"m": {"x": 1}}`),
    ("def f(m): return m['x']", `{"m": {"x": 1}}`),
  )
  start = each("'x: It.'\ndef g(): pass", "# x: It.\n\ndef g(): pass", "def g(): pass\n# x: It.")
  expect meanings("{start}\n{body}", inputs, "x") == ["It."]
}

const every_kind_of_line = """
  from decimal import Decimal
  RATE = Decimal("0.1")
  SEN = Decimal("0.01")
  BANDS = [(9, 1), (99, 2)]
  class Member:
      paid: Decimal
      def __init__(self, years):
          self.years = years
      @property
      def net(self):
          return self.paid - 1
  def loyalty(years):
      if years > 9:
          return 3
      elif years > 5:
          return 2
      else:
          return 1
  def f(members):
      weights = []
      by_years = \{}
      parts = []
      total = 0
      for m in members:
          if m.net > 0:
              weight = m.net * loyalty(m.years)
          else:
              weight = 0
          weights.append(weight * RATE)
          by_years[m.years] = weight.quantize(SEN)
          total += weight
      for top, rate in BANDS:
          parts.append(min(total, top) * rate)
      return sum(weights) + sum(by_years.values()) + sum(parts)
  """

test "a comment beside or above any line that defines a value is on the sheet" {
  set_time_limit(120s)
  var lines = every_kind_of_line.lines().map(line => "{line}")
  at = each(1..lines.size)
  line = lines[at].trim()

  // These define no value. A loop over a table leaves its comments to the lines in it.
  if line.starts_with("class") or line.contains("__init__") or line.contains("in BANDS") { return }
  lines[at] = each("{lines[at]}  # Noted", "# Noted\n{lines[at]}")
  inputs = `{"members": [{"paid": 5, "years": 1}]}`
  absorb.Trimmed { method, absorbed, .. } = absorb.trimmed(translated(lines.join("\n"), inputs))
  words = method.introduction + (method.steps.values() + absorbed).map(step => remarks(step))
  expect words.any(remark => remark.text.contains("Noted"))
}

test "a class's docstring describes its fields" {
  code = "class A:\n '''Attributes:\n  x: It.\n '''\n x: int\ndef f(m): return m.x"
  expect meanings(code, `{"m": {"x": 1}}`, "x") == ["It."]
}

test "a class that is built on a namedtuple describes its field, unless another namedtuple has it" {
  member = "class A(namedtuple('A', 'x')):\n x: int  # It.\n"
  (other, words) = each(("", "It."), ("B = namedtuple('B', 'x')\n", ""))
  expect meanings("{member}{other}def f(m): return m.x", `{"m": {"x": 1}}`, "x") == [words]
}
