// What a Python variable can stand for.
part of translate

type Binding =
  | scalar(Expr)
  | decimal(Expr, Int)             // One that is written out, and so has a known number of places.
  | items(List<Binding>)           // A list or a tuple that is written out.
  | given(List<Move>, List<Expr>)  // A list or a record among the inputs, and its subscripts.
  | series(Series)
  | dictionary(Binding)  // A list of its pairs.
  // A list or a dictionary that the code built. Only a variable, or a tuple that is on its way to
  // some, holds one of these.
  | built(Serials, Binding)
  | unavailable(Text)  // Reading it is refused, for this reason.

type Names = Map<Text, Binding>

fn Translator.shape_of(self, binding: Binding) -> Shape? {
  if binding is :scalar(expr) | :decimal(expr, _) { @shape(expr) } else { none }
}

fn Translator.shape(self, expr: Expr) -> Shape {
  match expr {
    :value(id, _) => @shapes[Int(id)]
    :words(_) => :words
    :truth(_) | :compare(_, _, _) | :all_of(_) | :any_of(_) | :opposite(_) => :truth
    :number(_) | :worked(_) | :index(_) | :negate(_) | :call(_, _) => :number
    :add(_, _) | :subtract(_, _) | :multiply(_, _) | :divide(_, _) | :power(_, _) => :number
  }
}

fn Translator.is_list(self, binding: Binding) -> Bool {
  binding is :items(_) | :series(_)
    or (binding is :given(path, _) and @example.shape(path) == :list)
}

fn Translator.is_sequence(self, binding: Binding) -> Bool {
  @is_list(binding) and not (binding is :series(series) and series.is_one_shot)
}

fn Translator.as_scalar(self, binding: Binding) -> Expr {
  match binding {
    :scalar(expr) | :decimal(expr, _) => expr
    :unavailable(reason) => fail @problem(reason)
    else => fail @problem("a single value is needed here, and this is a list or a record")
  }
}

// Python counts true as 1 and false as 0.
fn Translator.as_number(edit self, binding: Binding) -> Expr {
  expr = @as_scalar(binding)
  match @shape(expr) {
    :number => expr
    :truth => {
      @check_one_kind(expr)
      count = @either(expr, :scalar(whole(1)), :scalar(whole(0)))
      @as_scalar(count)
    }
    else => fail @problem("a number is needed here, and this is a text")
  }
}

// Makes a step of each single value in a binding, and returns the binding with their symbols.
fn Translator.named(edit self, label: Label, binding: Binding) -> Binding {
  match binding {
    :scalar(expr) | :decimal(expr, _) => {
      symbol = @define(label, @shape(expr), :plain(expr))
      @visit(symbol)
      if binding is :decimal(_, places) { :decimal(symbol, places) } else { :scalar(symbol) }
    }
    :items(items) => :items(List.filled_by(items.size, at => {
      @named(part_label(label, label.inside(:row(at)), items[at]), items[at])
    }))
    :series(series) => {
      if series.is_one_shot {
        fail @problem("a generator can only be used once, so it can't be followed under a name")
      }

      (visitor, here) = @enter_series(series)

      // In an ordered list or a slice, a symbol for a member's own position would only hide it.
      item = if (series.rank else series.place) is not none
          and here.item is :scalar(expr)
          and expression.is_counter(expr) {
        copy here.item
      } else {
        @named(label, here.item)
      }

      :series(@leave(visitor, here.filter, item))
    }
    :dictionary(:items(pairs)) => :dictionary(:items(pairs.map(entry => {
      (key, value) = halves(entry)
      pair(key, @named(part_label(label, @entry_label(label, key, value), value), value))
    })))
    :dictionary(pairs) => {
      (visitor, here) = @enter_series(@as_series(pairs))
      (key, value) = halves(here.item)
      item = pair(key, @named(label, value))
      :dictionary(:series(@leave(visitor, here.filter, item)))
    }
    :built(serials, list) => :built(serials, @named(label, list))
    :given(_, _) | :unavailable(_) => binding
  }
}
