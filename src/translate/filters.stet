// Works out the filter of a list that depends on which way the code went.
part of translate

// One of the lists that it may be. The first whose test holds is the one. An empty list has no
// filter.
type Option { test: Expr, filter: Expr? }

fn Translator.merged_filter(edit self, label: Label, count: Expr, options: [Option]) -> Expr {
  if options[0].filter is some(only) and options.all(option => option.filter == only) {
    return only
  }

  // With no filter or no switch, as in a loop's `elif` that adds an item, each way in is spelled
  // out.
  is_unfiltered = options.all(option => option.filter is none | some(:truth(true)))
  is_one_pass =
    count == whole(1) and options.any(option => not @free_indexes(:plain(option.test)).is_empty())
  if is_unfiltered or is_one_pass { return ways_in(options) }

  own_label = Label { name: "in_{label.name}", origin: :unnamed }
  var tests = options[options.size - 1].tests()
  for option in reverse options[..options.size - 1] {
    own = option.tests()
    size = shared_size(own, tests)
    rest = @switched(own_label, option.test, own[size..], tests[size..])
    tests = own[..size] + tests_in(rest)
  }

  expression.all(tests)
}

fn Option.tests(self) -> List<Expr> { tests_in(@filter else :truth(false)) }

// The figure that all of the lists have at a position, if they only differ by their filters.
fn Translator.only_filtered(edit self, options: [Option], items: [Choice]) -> Expr? {
  filters = options.filter_map(option => option.filter)
  if filters.all(filter => filter == filters[0]) { return none }

  var figures = List<Expr>()
  for item in items {
    :scalar(figure) = item.value else return none
    figures.push_unique(@original(figure))
  }

  if figures is [only] { only } else { none }
}

fn ways_in(options: [Option]) -> Expr {
  var ways = List<Expr>(), ruled_out = List<Expr>()
  for option in options {
    if option.filter is some(filter) {
      ways.push(expression.all(copy ruled_out + [option.test, filter]))
    }

    ruled_out.push(option.test.negated())
  }

  expression.any(ways)
}

// The filter that has one list of tests if a switch is on, and another if it's off. It states the
// switch and each test once. They keep their order, as one may guard the next against a zero.
fn Translator.switched(edit self, label: Label, switch: Expr, on: [Expr], off: [Expr]) -> Expr {
  match (on, off) {
    ([], []) => :truth(true)
    (_, [:truth(false)]) => expression.all([switch] + on)
    ([:truth(false)], _) => expression.all([switch.negated()] + off)
    (_, []) => expression.any([switch.negated(), expression.all(on)])
    ([], _) => expression.any([switch, expression.all(off)])
    else => {
      (if_on, if_off) = @with_shared_tests_named(label, on, off)
      @define(label, :truth, :cases([
        Case { test: switch, value: expression.all(if_on) },
        Case { test: :truth(true), value: expression.all(if_off) },
      ]))
    }
  }
}

fn Translator.with_shared_tests_named(
  edit self,
  label: Label,
  first: [Expr],
  second: [Expr],
) -> (List<Expr>, List<Expr>) {
  at = first.find_where(test => second.has(test)) else return (first, second)
  other = second.find(first[at]) else panic("it was just found")
  size = shared_size(first[at..], second[other..])
  symbol = @define(label, :truth, :plain(expression.all(first[at..at + size])))
  (first[..at] + [symbol] + first[at + size..], second[..other] + [symbol] + second[other + size..])
}

fn tests_in(filter: Expr) -> List<Expr> {
  match filter {
    :all_of(tests) => tests
    :truth(true) => []
    else => [filter]
  }
}

// How many tests two filters start with alike.
fn shared_size(first: [Expr], second: [Expr]) -> Int {
  var size = 0
  while size < first.size and second.get(size) == first[size] { size += 1 }
  size
}
