import ./glossary
import ./helpers { drawn, translated }

// The formulas for a function of a, b and xs with this body.
fn lines(body: Str) -> Text { drawn(trim(body).method) }

fn trim(body: Str) -> Trimmed {
  code = "RATE = 0.1\nBANDS = [(10, 0.5), (20, 0.25)]  # The bands\ndef f(a, b, xs):\n"
    + body.lines().map(line => " {line}\n").join("")
  trimmed(translated(code, `{"a": 1, "b": 2, "xs": [3]}`))
}

test "a value that is used once is absorbed, with the brackets that it needs" {
  body = "t = a - b\nu = t * RATE\nspare = a + 1\nv = u\nreturn b - v"
  expect lines(body) == "(1)  RATE = 0.1\n(2)  f = b − (a − b) × RATE"
  expect trim(body).absorbed.map(step => step.name) == ["t", "u", "v"]
  expect trim(body).unused.map(step => step.name) == ["spare"]
}

test "a value keeps its line if a reviewer would want it" {
  body = each(
    "t = a - b  # The gap\nreturn t * 2",
    "t = a - b\nreturn t * t",
    "t = 12\nreturn a * t",
    "t = a > b\nreturn a if t else b",
    "t = a / b\nreturn t / 2",
    "t = a + b + a + b\nreturn t * a * b * 2",
    "t = a - b\nreturn [x * t for x in xs]",
  )
  expect lines(body).contains("(1)  t = ")
}

test "the assignments in an if become its cases, and their comments go with them" {
  body = """
    if a > 9:
        rate = 0.2
        if b > 9: rate = 0.5  # Both are large
    elif a > 5:
        rate = a * b
    else:
        rate = 0
    return rate
    """
  expect lines(body) == """
                ⎧ 0.5     if a > 9 and b > 9
    (1)  rate = ⎪ 0.2     if a > 9
                ⎪ a × b   if a > 5
                ⎩ 0       otherwise
    """
  expect trim(body).method.steps
    .any((_, step) => glossary.remarks(step).text == "Case 1: Both are large.")
}

test "only the last case reads \"otherwise\"" {
  expect lines("t = a\nfor on in [True, False]:\n if on: t += 1\n else: t *= b\nreturn t")
    == "(1)  t = (a + 1) × b"

  // Here a test only turns out to be plainly true once it's absorbed.
  expect lines("choice = True\nreturn a if (choice if b else True) else b") == """
    (1)  choice = ⎧ a   if yes
                  ⎩ b   otherwise
    """
}

test "a loop's total is one sum, with its name and its condition" {
  expect lines(
    "t = 0\nfor x in xs:\n if x < a: continue\n gap = x - a\n if gap < b: t += x\nreturn t"
  ) == """
               n
    (1)  t =   ∑   xs[i]    counting only where xs[i] ≥ a and xs[i] − a < b
             i = 1
    """
}

test "a table's figures appear in its cases, and its comment is kept" {
  body = "for top, rate in BANDS:\n if a <= top: return rate\nreturn 0"
  expect lines(body) == """
             ⎧ 0.5    if a ≤ 10
    (1)  f = ⎪ 0.25   if a ≤ 20
             ⎩ 0      otherwise
    """
  expect trim(body).absorbed.map(step => step.meaning.text) == ["The bands."]
}

test "a carried value is one formula" {
  expect lines("t = a\nfor x in xs:\n t = t * b + x\nreturn t") == """
    (1)  t[0] = a
         t[i] = t[i − 1] × b + xs[i]    for each i from 1 to n
    (2)  f = t[n]
    """
}

test "a value isn't said to have no effect just because no formula has its symbol" {
  body = each(
    "v = Decimal('0.01')\n return a.quantize(v)",
    "v = len(xs)\n return sum(xs[k] for k in range(v))",
    "v = len(xs)\n return [a] * v",
    "v = [x * 2 for x in xs if x > 0]\n return a / len(v)",
    "v = \{x: x * 2 for x in xs}\n return a in v",
    "v = [3, 4]\n return a / len(v)",
    "v = 0\n t = v\n for x in xs: t += x\n return t",
  )
  code = "from decimal import Decimal\ndef f(a, xs):\n {body}"
  Trimmed { absorbed, unused, .. } = trimmed(translated(code, `{"a": 1, "xs": [3]}`))
  expect absorbed.any(step => step.name == "v") and not unused.any(step => step.name == "v")
}

// The glossary's two lists for a function of a, b and xs, whose body starts at line 4.
fn lists(body: Str) -> (Text, Text) {
  Trimmed { absorbed, unused, .. } = trim(body)
  (with_lines(absorbed), with_lines(unused))
}

fn with_lines(steps: [Step]) -> Text { steps.map(step => "{step.name}:{step.line}").join(" ") }

test "what max or min picked in each branch isn't said to have no effect, unless it has none" {
  picks = "if a:\n top = max(xs, key=abs)\n t = top\nelse:\n top = min(xs, key=abs)\n t = -top"
  expect lists("{picks}\nreturn t + b").1 == ""
  expect lists("if a: top = max(xs, key=abs)\nelse: top = min(xs, key=abs)\nreturn a + b").1
    == "top:4"
}

const search = "t = 1\nfor low, rate in BANDS:\n if a >= low:\n  t = rate\n  break"

test "a loop's item is in neither list, but another value with its name still is" {
  expect lists("{search}\nreturn t + b") == ("BANDS:2", "")
  expect lists("rate = 5\n{search}\nreturn t + b") == ("BANDS:2", "rate:4")
  expect lists("{search}\nrate = 5\nreturn t + b") == ("BANDS:2", "rate:9")
}

test "an item that is used after its loop is only said to have no effect if the loop doesn't read it" {
  loop_over = "for low, rate in BANDS:\n if a >= low: break"
  expect lists("{loop_over}\nspare = rate\nreturn b") == ("BANDS:2", "a:3 rate:5 spare:6")
  expect lists("{loop_over}\nspare = low\nreturn rate * b") == ("BANDS:2", "spare:6")
  expect lists("for row in [[1, 2], [3]]:\n if a > row[0]: break\nreturn len(row) * b")
    == ("row:5", "")
}

test "an entry isn't said to have no effect if its length counts, but the one beside it is" {
  table = "d = \{'paying': [x for x in xs if x > 0], 'others': [1, 2]}"
  expect lists("{table}\nreturn (a + b) / len(d['paying'])") == ("d_paying:4", "d_others:4")
}

test "a Decimal entry that only an unused value reads has no effect" {
  code = "from decimal import Decimal\nd = \{'cut': Decimal('-0.5')}\ndef f(a):\n spare = d['cut']\n return a"
  expect with_lines(trimmed(translated(code, `{"a": 1}`)).unused) == "d_cut:2 spare:4"
}

test "a constant isn't said to have no effect if it's a default" {
  code = "RATE = 0.1\ndef f(a, rate=RATE, idle=2):\n spare = RATE * 2\n return a * rate"
  expect with_lines(trimmed(translated(code, `{"a": 1}`)).unused) == "idle:2 spare:3"
}
