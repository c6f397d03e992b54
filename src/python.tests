fn body(lines: Str) -> List<Statement> { Python.parse("def f(x):\n{lines}").functions[0].body }

test "a function arrives with its comments, and nothing is run" {
  module = Python.parse("""
    from math import floor as down
    raise SystemExit(1 / 0)
    def f(x, rate=0.10):
        "Halves."
        # above
        x /= 2  # beside
        return "# no comment"
    """)

  expect module.imports["down"] == "math.floor" and module.statements[0].action is :refuse(_)
  function = module.functions[0]
  expect function.description == "Halves." and function.parameters[1].preset == :number("0.1")
  expect function.body[0].action
    == :assign([:variable("x")], :binary(:divide, :variable("x"), :number("2")))
  expect function.body[0].mentions == ["x", "x"]
  expect module.comments.entry_list().map(entry => (entry.key, entry.value.is_above))
    == [(5, true), (6, false)]
}

test "nothing is run from a default, an annotation, a decorator, an import or a class" {
  code = each(
    "import no_such_module",
    "RATE = 1 / 0",
    "def f(a=1 / 0) -> 1 / 0: return 1 / 0",
    "@(1 / 0)\ndef f(): pass",
    "class Member(1 / 0):\n paid: 1 / 0 = 1 / 0\n @property\n def net(self=1 / 0): pass",
    "if __name__ == '__main__': 1 / 0",
    "print(f'\{1 / 0}')",
  )
  expect Python.parse(code) succeeds
}

test "what has no case arrives as it was written" {
  expect body(" while x:\n  x -= 1")[0].action == :other("while x:")
  expect body(" return x << 1")[0].action == :give_back(:other("x << 1"))
  expect body(" return 1e999")[0].action is :give_back(:other(_))
}

test "printing is dropped only if it can't change anything" {
  expect body(" print(round(x))\n logger.info(x)\n pass").is_empty()
  expect body(" print(x.pop())\n print(y := 1)\n log.append(x)").size == 3
}

test "a file that isn't Python is refused" {
  expect Python.parse("x = 1\ny = (") fails Problem { line: some(2), .. }
  expect Python.parse(each([u8(0), 0], [u8(0xff), 0xfe])) fails Problem { .. }
  expect Python.parse("x = 1{" + 1".repeat(20_000)}") fails Problem { .. }
}

test "deep code is either read or refused" {
  count = each(50, 76, 80, 115, 120, 130, 230, 260, 400)
  (code, most): (Text, Int) = match each(1, 2, 3) {
    1 => (" return 1{" + x".repeat(count)}", 230)
    2 => (" if x: x = 1\n{" elif x: x = 2\n".repeat(count)}", 115)
    else => (" return {"[x for x in ".repeat(count)}x{"]".repeat(count)}", 76)
  }

  if count <= most { expect body(code).size == 1 } else { expect body(code) fails Problem { .. } }
}

test "a prec is only taken for the precision of Decimals in a file that mentions them" {
  expect Python.parse("def main(options): options.prec = 2") succeeds
  start = each("import decimal", "from decimal import *", "from money import Decimal, context")
  expect Python.parse("{start}\ndef main(): context.prec = 2") fails Problem { line: some(2), .. }
}
