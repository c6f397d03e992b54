import ./absorb
import ./helpers { translated }

// What the glossary says about each of the symbols that have this name.
fn meanings(code: Str, inputs: Str, name: Str) -> List<Text> {
  steps = absorb.trimmed(translated(code, inputs)).method.steps.values()
  steps.filter(step => step.name == name).map(step => meaning(step))
}

// Things that may be called x.
type Thing = parameter | attribute | key | other_parameter | other_variable

// The ways to say what a thing is, as code that can come before the function.
fn descriptions(thing: Thing) -> List<Text> {
  match thing {
    :parameter => []
    :attribute => [
      "class A:\n x: int  # It.",
      "class A:\n # It.\n x: int",
      "class A:\n # x: It.\n\n x: int",
    ]
    :key => [
      "class K(TypedDict):\n x: int  # It.",
      "class B(typing.TypedDict): pass\nclass K(B):\n x: int  # It.",
    ]
    :other_parameter => [
      "def g(\n x,  # It.\n): return x",
      "# x: It.\ndef g(x): return x",
      "# Gives x.\n# x: It.\n@cache\ndef g(x): return x",
      "def g(x):\n 'x: It.'\n return x",
    ]
    :other_variable => [
      "def g():\n # x: It.\n x = 1\n return x",
      "def g():\n x = 1  # x: It.\n return x",
    ]
  }
}

test "a description goes to the thing that it's about, and to nothing else of that name" {
  described = each(Thing.all.filter(thing => thing != :parameter))
  (used, body, inputs) = each(
    (Thing.parameter, "def f(x): return x", `{"x": 1}`),
    (Thing.attribute, "def f(m): return m.x", `{"m": {"x": 1}}`),
    (Thing.attribute, "def f(m): return sum(m.x)", `{"m": {"x": [1]}}`),
    (Thing.key, "def f(m): return m['x']", `{"m": {"x": 1}}`),
    (Thing.key, "def f(m): return m.get('x', 0)", `{"m": {"x": 1}}`),
  )
  code = "{each(descriptions(described))}\n{body}"
  expect meanings(code, inputs, "x") == [if used == described { "It." } else { "" }]
}

test "a description that is in no function or class goes to whichever input has the name" {
  (body, inputs) = each(
    ("def f(x): return x", `{"x": 1}`),
    ("def f(m): return m.x", `{"m": {"x": 1}}`),
    ("def f(m): return m['x']", `{"m": {"x": 1}}`),
  )
  start = each("'x: It.'\ndef g(): pass", "# x: It.\n\ndef g(): pass", "def g(): pass\n# x: It.")
  expect meanings("{start}\n{body}", inputs, "x") == ["It."]
}
