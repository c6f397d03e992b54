// Translates the functions of Python that make a list, or gather one into a single value.
part of translate

table gather_named(function: Str) -> Gather? {
  "sum" or "math.fsum" => :total
  "math.prod"          => :product
  "min"                => :smallest
  "max"                => :largest
  "any"                => :any
  "all"                => :all_of
  else                 => none
}

// Returns none if the call isn't one of these.
fn Translator.list_call(edit self, call: Call) -> Binding? {
  if gather_named(call.name) is some(gather)
      and call.arguments is [list]
      and call.keywords.is_empty() {
    return :scalar(@gathered_code(gather, list))
  }

  match (call.name[..], call.arguments[..], call.keywords[..]) {
    ("sum", [list, start], []) | ("sum", [list], [("start", start)]) =>
      :scalar(expression.sum(@number(start), @gathered_code(:total, list)))
    ("sorted", [list], keywords) => @built(:series(@sorted(bare(@rearranged(list)), keywords)))
    ("min" | "max", [_, ..], [("key", key)]) => @picked(call, key)
    ("len", [list], []) => :scalar(@size(@value(list)))
    ("list", [list], []) => @built(@copied(@value(list)))
    ("tuple", [list], []) => @copied(@value(list))
    ("dict", [source], []) => @new_dictionary(@value(source))
    ("range", [end], []) => @range(whole(0), @number(end))
    ("range", [start, end], []) => @range(@number(start), @number(end))
    ("enumerate", [list], []) => @enumerated(@held(list), whole(0))
    ("enumerate", [list, start], []) | ("enumerate", [list], [("start", start)]) =>
      @enumerated(@held(list), @number(start))
    ("zip", [_, ..], []) => @zipped(call.arguments, false)
    ("zip", [_, ..], [("strict", :truth(is_strict))]) => @zipped(call.arguments, is_strict)
    else => none
  }
}

fn Translator.copied(edit self, list: Binding) -> Binding {
  if list is :items(_) or (@is_list(list) and @is_mixed_input(list)) { return list }
  :series(Series { ..@as_series(list), is_one_shot: false, generators: [], live: [] })
}

// sum(x for a in A for x in a) is a sum of sums.
fn Translator.gathered_code(edit self, gather: Gather, code: Code) -> Expr {
  if code is :comprehension(nested)
      and nested.loops.size > 1
      and nested.key is none
      and gather is not :smallest | :largest {
    return @gathered(gather, @gathered_loops(gather, nested, 0))
  }

  @gathered(gather, @value(code))
}

fn Translator.gathered_loops(edit self, gather: Gather, nested: Comprehension, at: Int) -> Binding {
  :series(@for_each_item(nested.loops[at], nested.is_generator, (edit translator) => {
    if at == nested.loops.size - 1 { return translator.value(nested.item) }
    :scalar(translator.gathered(gather, translator.gathered_loops(gather, nested, at + 1)))
  }))
}

fn Translator.term(edit self, gather: Gather, item: Binding) -> Expr {
  if gather is :any | :all_of { @as_test(item) } else { @as_number(item) }
}

fn Translator.gathered(edit self, gather: Gather, list: Binding) -> Expr {
  if list is :items(items) and not items.is_empty() {
    return gather.applied(items.map(item => @term(gather, item)))
  }

  (visitor, here) = @enter_series(@as_series(list))
  @leave_gathered(visitor, here, gather, @term(gather, here.item))
}

// Like `leave`, but gathers a term from each position.
fn Translator.leave_gathered(
  edit self,
  visitor: Visitor,
  here: Series,
  gather: Gather,
  term: Expr,
) -> Expr {
  @place.flow = visitor.outside
  var aggregate = Aggregate { gather, index: visitor.index, filter: here.filter, term }
  if gather is :any | :all_of and not here.generators.is_empty() {
    aggregate.rank = here.rank
    for id in here.generators { @searches[id] = aggregate }
  }

  @aggregate(aggregate)
}

fn Translator.aggregate(edit self, aggregate: Aggregate) -> Expr {
  name = match aggregate.term {
    :value(id, _) if @steps.get(id) is some(step) and step.origin != :unnamed =>
      "{aggregate.gather.name}_{step.name}"
    _ if aggregate.gather == :total and aggregate.term == whole(1) => "count"
    else => "{aggregate.gather.name}"
  }

  shape = if aggregate.gather is :any | :all_of | :repeated { Shape.truth } else { Shape.number }
  @define(Label { name, origin: :unnamed }, shape, :over(aggregate))
}

// Looks through steps that only give another name to a symbol, as `n = len(members)` does.
fn Translator.original(edit self, expr: Expr) -> Expr {
  if expr is :value(id, subscripts)
      and @steps.get(id) is some(step)
      and step.formula is :plain(other)
      and other is :value(_, _) {
    @drawn_on.add(step.name)
    return @original(other.substituted(step.indexes, subscripts))
  }

  expr
}

// A count as a length, which is never negative.
fn Translator.length(self, count: Expr) -> Expr {
  if count.to_int() is some(number) { return whole(max(number, 0)) }
  if @is_length(count) { count } else { :call(:max, [whole(0), count]) }
}

fn Translator.is_length(self, count: Expr) -> Bool {
  :value(id, _) = count else return false
  step = @steps.get(id) else return false
  step.sized_input() is not none
    or (step.formula is :plain(:call(:min, counts)) and counts.all(other => @is_length(other)))
}

fn Translator.size(edit self, list: Binding) -> Expr {
  if list is :items(items) { return whole(items.size) }
  if list is :given(path, subscripts) and @is_mixed_input(list) {
    return @as_scalar(@input(path + [Move.count], subscripts))
  }

  series = @as_series(list)
  if series.filter == :truth(true) { return @length(series.count) }
  outside = if @follows_places() { @narrow_scope(series) } else { copy @place.flow }
  size = @gathered(:total, :series(Series { ..series, item: :scalar(whole(1)) }))
  @place.flow = outside
  size
}

fn Translator.range(edit self, start: Expr, end: Expr) -> Binding {
  last = end.rewritten(part => if part is :value(_, _) and @is_length(@original(part)) {
    @original(part)
  } else {
    none
  })

  count = if start is :number(number) {
    last.shifted(number.negated())
  } else {
    Expr.subtract(last, start)
  }

  hole = @new_hole()
  :series(Series { hole, count, item: :scalar(counted_from(start, :index(hole))) })
}

fn counted_from(start: Expr, place: Expr) -> Expr {
  if start.to_int() is some(number) { return place.plus(-1).plus(number) }
  Expr.add(start, place).plus(-1)
}

fn Translator.enumerated(edit self, list: Binding, start: Expr) -> Binding {
  series = @walked(list)
  item = Binding.items([:scalar(counted_from(start, @place_in(series))), series.item])
  :series(Series { ..series, item, is_one_shot: true })
}

// Python stops at the end of the shortest list.
fn Translator.zipped(edit self, codes: [Code], is_strict: Bool) -> Binding {
  hole = @new_hole()
  lists = codes.map(code => Series { ..@walked(@held(code)).at(:index(hole)), hole })
  var counts = List<Expr>()
  for list in lists { counts.push_unique(list.count) }

  filter = lists[0].filter
  are_whole = lists.all(list => list.filter == :truth(true) and list.rank is none)
  if not are_whole and not lists.all(list => list.is_in_step_with(lists[0])) {
    @expect_pairing_by_place()
    return :series(@zipped_by_place(lists, is_strict))
  }

  count = if counts is [only] {
    only
  } else if is_strict {
    differences =
      counts[1..].map(other => Expr.compare(:unequal, @length(counts[0]), @length(other)))
    @stop_if(expression.any(differences), "the lists have different lengths")
    counts[0]
  } else {
    label = Label {
      name: "n",
      meaning: meaning.said("How many there are in the shortest list"),
      origin: :unnamed,
    }

    @define(label, :number, :plain(:call(:min, counts)))
  }

  :series(Series {
    hole,
    count,
    filter,
    item: :items(lists.map(list => list.item)),
    rank: lists[0].rank,
    place: lists[0].place,
    is_one_shot: true,
    generators: lists.flat_map(list => list.generators),
    live: lists.flat_map(list => list.live),
  })
}
