import unicode
import ./expression { IndexId, whole }

const a = Expr.value(StepId(0), [])
const b = Expr.value(StepId(1), [])
const i = Expr.index(IndexId(0))

fn style() -> Style {
  Style { symbols: symbols.assign([(StepId(0), "a"), (StepId(1), "b")], [IndexId(0)]), places: 4 }
}

fn drawn(expr: Expr) -> Text { style().row(expr).printed().trim_suffix("\n") }

expect drawn(:value(StepId(0), [:add(i, whole(1)), i])) == "a[i + 1; i]"
expect drawn(:call(:min, [whole(1000), whole(-2)])) == "min(1,000; −2)"
expect drawn(:words("a \"b\"\n")) == "\"a \\\"b\\\"\\u\{a}\""

test "a fraction's bar stands in for brackets, and the main bar is the longest" {
  expect drawn(:divide(:add(a, b), :divide(a, b))) == """
     a + b
    ───────
       a
      ───
       b
    """
}

test "brackets are as tall as what they hold" {
  expect drawn(:multiply(a, :subtract(whole(1), :divide(a, b)))) == """
        ⎛     a ⎞
    a × ⎜1 − ───⎟
        ⎝     b ⎠
    """
}

test "the base of a power keeps its brackets" {
  expect drawn(:power(whole(-2), a)) == "    a\n(−2)"
  expect drawn(:negate(:power(whole(2), a))) == "  a\n−2"
  expect drawn(:power(:multiply(a, b), :add(a, b))) == "       a + b\n(a × b)"
  expect drawn(:power(:power(a, b), a)) == "    a\n⎛ b⎞\n⎝a ⎠"
  expect drawn(:power(a, :power(b, a))) == "  a\n b\na"
}

test "a mixture of and, or and not keeps its brackets" {
  expect drawn(:all_of([a, :any_of([a, b])])) == "a and (a or b)"
  expect drawn(:any_of([:all_of([a, b]), :any_of([a, b])])) == "(a and b) or a or b"
  expect drawn(:opposite(:all_of([a, b]))) == "not (a and b)"
  expect drawn(:compare(:equal, :compare(:less, a, b), :opposite(a))) == "(a < b) = (not a)"
}

test "a long row is broken before an operator" {
  pieces = style().pieces(:subtract(:add(whole(1000), whole(2000)), :add(a, b)))
  expect block.wrapped(pieces, 12).printed() == "1,000\n + 2,000\n − (a + b)\n"
}

// What a reader can make out. Every blank looks like a space, and some characters aren't drawn at
// all.
fn as_seen(words: Str) -> Text {
  var seen = ""
  for char in words.chars {
    if unicode.category(char).label == "Zs" {
      seen.push(' ')
    } else if not unicode.is_default_ignorable(char) {
      seen.push_char(char)
    }
  }

  seen
}

test "each character of a text can be seen, is safe to print, and is written like no other" {
  var seen = Set.of([quoted("")])
  for code in 0..0x1_0000 {
    shown = quoted("{Char.of(u32(code)) else continue}")
    expect seen.add(as_seen(shown)) and not shown.chars.any(char => char.is_unsafe_to_print())
  }
}
