// Translates lists whose length depends on the inputs, and what is gathered from them.
part of translate

// The items at positions 1 to `count` that pass the filter. The filter and the item are formulas in
// `hole`, which no other list has, so one list can be put inside another without mixing them up.
type Series {
  hole: IndexId,
  count: Expr,  // The list is empty if this is negative.
  filter: Expr = :truth(true),
  item: Binding,
  // The symbol of the ordering that the items come in, if they don't come in order of position.
  rank: Expr? = none,
  place: Expr? = none,  // An item's place, if no filter has left gaps since it was worked out.
  is_one_shot: Bool = false,  // A generator is empty the second time that it's used.
  // Those that only make an item when this one is asked for it.
  generators: List<GeneratorId> = [],
  // The built lists that it only reads as each item is asked for, and the position that it reads.
  live: List<(Serial, Expr)> = [],
}

fn Series.at(self, position: Expr) -> Series { @substituted(@hole, position) }

fn Series.substituted(self, index: IndexId, position: Expr) -> Series {
  Series {
    hole: @hole,
    count: @count.at(index, position),
    filter: @filter.at(index, position),
    item: @item.at(index, position),
    rank: @rank.map(rank => rank.at(index, position)),
    place: @place.map(place => place.at(index, position)),
    is_one_shot: @is_one_shot,
    generators: @generators,
    live: @live.map(((serial, at)) => (serial, at.at(index, position))),
  }
}

fn Binding.at(self, index: IndexId, position: Expr) -> Binding {
  match self {
    :scalar(expr) => :scalar(expr.at(index, position))
    :decimal(_, _) | :unavailable(_) => self
    :dictionary(pairs) => :dictionary(pairs.at(index, position))
    :built(_, _) => panic("only a variable holds one")
    :items(items) => :items(items.map(item => item.at(index, position)))
    :given(path, subscripts) => :given(path, subscripts.map(expr => expr.at(index, position)))
    :series(series) => :series(series.substituted(index, position))
  }
}

// Holes are negative, to keep them apart from the counters that appear on the sheet.
fn Translator.new_hole(edit self) -> IndexId {
  @hole_count += 1
  IndexId(-@hole_count)
}

fn Translator.new_generator(edit self) -> GeneratorId {
  @generator_count += 1
  GeneratorId(@generator_count)
}

// Loops of the same length share a counter, unless one is inside the other.
fn Translator.counter(edit self, count: Expr, scope: [Clause]) -> IndexId {
  for id, other in @counts {
    if other == count and not scope.has(:each(id)) { return id }
  }

  id = IndexId(@counts.size)
  @counts[id] = count
  id
}

// Code that is translated between `enter` and `leave` runs once for each position.
type Visitor {
  index: IndexId,
  count: Expr,
  outside: Flow,
  // These are from the series that was entered.
  filter: Expr = :truth(true),
  rank: Expr? = none,
  place: Expr? = none,
}

fn Translator.enter(edit self, count: Expr) -> Visitor {
  scope = @scope()
  index = @counter(count, scope)
  outside = replace(edit @place.flow, Flow { outer: scope + [Clause.each(index)] })
  Visitor { index, count, outside }
}

// Also takes up the series' filter, and returns the series at the new counter.
fn Translator.enter_series(edit self, series: Series) -> (Visitor, Series) {
  visitor = @enter(series.count)
  here = series.at(:index(visitor.index))
  if here.filter != :truth(true) { @place.flow.branches.push(here.filter) }
  (Visitor { ..visitor, filter: here.filter, rank: here.rank, place: here.place }, here)
}

// Returns the series that has this item at each position, in the order of the one that was entered.
fn Translator.leave(
  edit self,
  visitor: Visitor,
  filter: Expr,
  item: Binding,
  live: [(Serial, Expr)] = [],
) -> Series {
  @place.flow = visitor.outside
  place = if filter == visitor.filter { visitor.place } else { none }
  series = Series {
    hole: visitor.index,
    count: visitor.count,
    filter,
    item,
    rank: visitor.rank,
    place,
    live,
  }

  @with_new_hole(series)
}

fn Translator.with_new_hole(edit self, series: Series) -> Series {
  hole = @new_hole()
  Series { ..series.at(:index(hole)), hole }
}

// A list that is gone through one item at a time, and so shows any change that is made meanwhile.
fn Translator.walked(edit self, held: Binding) -> Series {
  series = @as_series(@contents(held))
  Series {
    ..series,
    live: series.live + walked_serials(held).map(serial => (serial, Expr.index(series.hole))),
  }
}

// A change leaves a dictionary's keys alone.
fn walked_serials(held: Binding) -> Serials {
  if held is :built(serials, list) and list is not :dictionary(_) { serials } else { [] }
}

fn Translator.as_series(edit self, binding: Binding) -> Series {
  if @pairs(binding) is some(pairs) { return @as_series(column(pairs, entry => copy entry.0)) }
  match binding {
    :series(series) => series
    :given(path, subscripts) => {
      @check_not_mixed(binding)
      hole = @new_hole()
      count = @input(path + [Move.count], subscripts)
      item = @input(path + [Move.item], subscripts + [Expr.index(hole)])
      Series { hole, count: @as_scalar(count), item }
    }
    :items([]) => Series { hole: @new_hole(), count: whole(0), item: :scalar(whole(0)) }
    :items(items) => {
      visitor = @enter(whole(items.size))
      choices = List.filled_by(items.size, at => {
        Choice { test: :compare(:equal, :index(visitor.index), whole(at + 1)), value: items[at] }
      })

      item = @merged(Label { name: "item", origin: :unnamed }, choices)
      @leave(visitor, :truth(true), item)
    }
    :unavailable(reason) => fail @problem(reason)
    else => fail @problem("a list is needed here")
  }
}

fn Translator.comprehension(edit self, comprehension: Comprehension) -> Binding {
  [only] =
    comprehension.loops else fail @unsupported("a list that is made with more than one `for`")
  if comprehension.key is some(key) {
    return @built(@from_pairs(@for_each_item(only, false, (edit translator) => {
      entry = (translator.value(key), translator.stored(comprehension.item))
      if entry.1 is :scalar(expr) { translator.visit(expr) }
      pair(entry.0, entry.1)
    })))
  }

  series = @for_each_item(only, comprehension.is_generator, (edit translator) => {
    translator.stored(comprehension.item)
  })

  if comprehension.is_generator { :series(series) } else { @built(:series(series)) }
}

// The series that one `for` of a comprehension makes. Its variables don't outlive it.
fn Translator.for_each_item(
  edit self,
  header: python.Loop,
  is_generator: Bool,
  make_item: fn(edit Translator) -> Binding fails Problem | StartAgain,
) -> Series {
  source = @held(header.source)
  names = @place.names
  (visitor, here) = @enter_series(@walked(source))
  var generators = List<GeneratorId>()
  if is_generator {
    id = @new_generator()
    @place.flow.outer.push(:on_demand(id))
    generators = here.generators + [id]
  }

  @bind(header.target, here.item)
  var tests: List<Expr> = [here.filter]
  for code in header.tests {
    test = @test(code)
    @visit(test)
    tests.push(test)
    @place.flow.branches.push(test)
  }

  item = make_item(edit self)
  if item is :scalar(expr) { @visit(expr) }
  @place.names = names
  live = if is_generator { here.live } else { [] }
  Series {
    ..@leave(visitor, expression.all(tests), item, live),
    is_one_shot: is_generator,
    generators,
  }
}

fn Translator.subscript(edit self, container: Binding, key: Binding) -> Binding {
  if @is_dictionary(container) { return @lookup(container, key) }
  var offset = @as_number(key)
  if @follows_places() { offset = @counted(offset) }
  literal = offset.to_int()
  if literal is some(at) and container is :items(_) { return @part_at(container, at) }
  if @part_named(container, :scalar(offset))?.to_int() is some(at) {
    return @part_at(container, at)
  }

  series = @as_series(container)
  if series.filter != :truth(true) or (@follows_places() and container is not :given(_, _)) {
    return series.at(@position_in(series, offset)).item
  }

  position = if literal is some(at) and at < 0 { series.count.plus(at + 1) } else { offset.plus(1) }
  if @runs_through(position, series.count) { return series.at(position).item }

  is_outside = expression.any([
    :compare(:less, position, whole(1)),
    :compare(:greater, position, series.count),
  ])
  if container is :given(_, _) {
    is_from_start = position is :index(_) | :add(:index(_), :number(_))
      or position == series.count
      or (@follows_places() and @limit(position) is not none)
    if literal is none and not is_from_start {
      @exclude(:compare(:less, offset, whole(0)), "the code would count from the end of a list")
    }

    // Anywhere else outside the list, Python stops and the input is plainly undefined.
    @stop_unlisted(is_outside, "a position is outside its list")
  } else {
    // Python would count from the end, or stop, but a formula would go on giving figures.
    @exclude(is_outside, "a position would be outside its list")
  }

  series.at(position).item
}

fn Translator.runs_through(self, position: Expr, count: Expr) -> Bool {
  position is :index(id) and @counts[id] == count
}
