const a = Expr.words("a")
const b = Expr.words("b")
const c = Expr.words("c")

fn line(expr: Expr) -> Text {
  marks(expr)
    .map(mark => match mark {
      :operand(:words(name)) => name
      :operand(_) => "?"
      :plus => " + "
      :minus => " - "
      :times => " * "
      :sign => "-"
      :relation(relation) => " {relation.sign} "
      :connective(connective) => " {connective.word} "
      :denial => "not "
      :open => "("
      :close => ")"
      :fraction => "["
      :bar => " / "
      :exponent => "^["
      :end => "]"
    })
    .join("")
}

// The proof shows that enough brackets are kept. These show that the needless ones go.
expect line(:add(a, :subtract(b, c))) == "a + b - c"
expect line(:subtract(:add(a, b), c)) == "a + b - c"
expect line(:multiply(a, :multiply(b, c))) == "a * b * c"
expect line(:subtract(a, :multiply(b, c))) == "a - b * c"
expect line(:multiply(:negate(a), b)) == "-a * b"
expect line(:multiply(:divide(:add(a, b), :add(b, c)), c)) == "[a + b / b + c] * c"
expect line(:negate(:power(expression.whole(2), :add(a, b)))) == "-?^[a + b]"

expect line(:all_of([:compare(:less, :add(a, b), c), :all_of([:opposite(a), b])]))
  == "a + b < c and not a and b"

expect line(:subtract(a, :subtract(b, c))) == "a - (b - c)"
expect line(:multiply(:add(a, b), :add(b, c))) == "(a + b) * (b + c)"
expect line(:negate(:add(a, b))) == "-(a + b)"
expect line(:subtract(a, :negate(b))) == "a - (-b)"
expect line(:add(a, :multiply(:negate(b), c))) == "a + (-b * c)"
expect line(:power(:divide(a, b), c)) == "([a / b])^[c]"
expect line(:multiply(a, :compare(:less, b, c))) == "a * (b < c)"
