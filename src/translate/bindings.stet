// What a Python variable can stand for.
part of translate

type Binding =
  | scalar(Expr)
  | items(List<Binding>)  // A list or a tuple that is written out.
  | unavailable(Text)     // Reading it is refused, for this reason.

fn Translator.shape(self, expr: Expr) -> Shape {
  match expr {
    :value(id, _) => @shapes[Int(id)]
    :words(_) => :words
    :truth(_) | :compare(_, _, _) | :all_of(_) | :any_of(_) | :opposite(_) => :truth
    :number(_) | :worked(_) | :index(_) | :negate(_) | :call(_, _) => :number
    :add(_, _) | :subtract(_, _) | :multiply(_, _) | :divide(_, _) | :power(_, _) => :number
  }
}

fn Translator.as_scalar(self, binding: Binding) -> Expr {
  match binding {
    :scalar(expr) => expr
    :unavailable(reason) => fail @problem(reason)
    else => fail @problem("a single value is needed here, and this is a list or a record")
  }
}

fn Translator.as_number(edit self, binding: Binding) -> Expr {
  expr = @as_scalar(binding)
  if @shape(expr) != :number { fail @problem("a number is needed here, and this isn't one") }
  expr
}

// Makes a step of each single value in a binding, and returns the binding with their symbols.
fn Translator.named(edit self, label: Label, binding: Binding) -> Binding {
  match binding {
    :scalar(expr) => {
      symbol = @define(label, @shape(expr), :plain(expr))
      @visit(symbol)
      :scalar(symbol)
    }
    :items(items) => :items(items.map(item => @named(label, item)))
    :unavailable(_) => binding
  }
}
