// Finds the item that the code asks for by its place in a list, or by its key. Once a list has been
// filtered or ordered, an item's place isn't its position, which never changes.
part of translate

// An item's place in the list that Python has, from 1, as a formula in the series' hole.
fn Translator.place_in(edit self, series: Series) -> Expr {
  if series.place is some(place) { return place }
  if series.rank is none and series.filter == :truth(true) { return :index(series.hole) }
  if series.filter != :truth(true) { @need_places() }

  outside = @narrow_scope(series)
  (visitor, here) = @enter_series(series)
  @place.flow = outside
  ties = here.rank else :index(visitor.index)
  ordering = Ranking { index: visitor.index, filter: here.filter, keys: [], ties }
  label = Label { name: "place", origin: :unnamed }
  @define(label, :number, :ranked(ordering)).at(visitor.index, :index(series.hole))
}

// Keeps only the counters that a list depends on, so that its places and its size have the same
// symbols inside a loop over it as outside. Returns the flow as it was.
fn Translator.narrow_scope(edit self, series: Series) -> Flow {
  first = series.at(whole(1))
  used =
    @free_indexes(:plain(expression.all([first.count, first.filter, first.rank else :truth(true)])))
  replace(edit @place.flow, Flow { outer: used.map(index => Clause.each(index)) })
}

// The position of `list[offset]`.
fn Translator.position_in(edit self, series: Series, offset: Expr) -> Expr {
  size = @size(:series(series))
  place = if offset.to_int() is some(at) and at < 0 { size.plus(at + 1) } else { offset.plus(1) }
  own = @place_in(series)
  if @known_position(series, own, place) is some(position) { return position }

  @exclude_outside(place, size)
  @check_whole(place, "a position")
  @position_at(series, own, place)
}

// The position that has a place, which has to be one of the list's.
fn Translator.position_at(edit self, series: Series, own: Expr, place: Expr) -> Expr {
  var rank = copy own, wanted = copy place
  while rank is :subtract(before_slice, skipped) {
    wanted = if skipped is :number(number) {
      wanted.shifted(number)
    } else {
      :add(wanted, copy skipped)
    }

    rank = before_slice
  }

  if rank == :index(series.hole) { return wanted }
  @position_where(Series { ..series, item: :scalar(rank) }, :scalar(wanted))
}

// The position of the one item that is equal to a value.
fn Translator.position_where(edit self, series: Series, wanted: Binding) -> Expr {
  (visitor, here) = @enter_series(series)
  term = @compared(:equal, here.item, wanted)
  @place.flow = visitor.outside
  position =
    @aggregate(Aggregate { gather: :position, index: visitor.index, filter: here.filter, term })
  @visit(position)
  position
}

// The position where `own` is `wanted`, if that's one which the code has plainly got from this
// list.
fn Translator.known_position(edit self, series: Series, own: Expr, wanted: Expr) -> Expr? {
  target = @original(wanted)
  var candidates = method.indexes_of(@scope()).map(index => Expr.index(index))
  target.each_part(part => {
    if part is :value(_, _) { candidates.push(part) }
  })

  for position in candidates {
    if @limit(position) != series.count or @original(own.at(series.hole, position)) != target {
      continue
    }

    var facts = tests_of(@scope())
    if @search_for(position) is some(search) {
      facts += tests_in(search.filter.at(search.index, position))
    }

    if tests_in(series.filter.at(series.hole, position)).all(test => facts.has(test)) {
      return position
    }
  }

  none
}

fn tests_of(scope: [Clause]) -> List<Expr> {
  scope.flat_map(clause => if clause is :when(test) { tests_in(test) } else { List<Expr>() })
}

// What a symbol is the position of, with its subscripts put in. The search's counter is a hole.
fn Translator.search_for(edit self, symbol: Expr) -> Aggregate? {
  :value(id, subscripts) = symbol else return none
  hole = @new_hole()
  step = try @steps.get(id)
  :over(search) = step.formula else return none
  if search.gather != :position { return none }

  (indexes, positions) = (step.indexes + [search.index], subscripts + [Expr.index(hole)])
  Aggregate {
    gather: :position,
    index: hole,
    filter: search.filter.substituted(indexes, positions),
    term: search.term.substituted(indexes, positions),
  }
}

// A counter, a rank and a position that was searched for are whole numbers from 1 to this.
fn Translator.limit(self, number: Expr) -> Expr? {
  if number is :index(index) { return @counts.get(index) }
  :value(id, subscripts) = number else return none
  step = try @steps.get(id)
  index = match step.formula {
    :ranked(ordering) => ordering.index
    :over(search) if search.gather == :position => search.index
    else => return none
  }

  @counts[index].substituted(step.indexes, subscripts)
}

// Takes a sum such as i − 1 apart.
fn base_and_shift(number: Expr) -> (Expr, Int) {
  match number {
    :add(base, :number(shift)) if shift.to_int() is some(amount) => (copy base, amount)
    :subtract(base, :number(shift)) if shift.to_int() is some(amount) => (copy base, -amount)
    else => (copy number, 0)
  }
}

// Looks through the steps that only give a name to a position, as `i = order[k]` does.
fn Translator.counted(edit self, number: Expr) -> Expr {
  (:value(id, subscripts), shift) = base_and_shift(number) else return number
  step = copy @steps.get(id) else return number
  :plain(formula) = step.formula else return number
  inner = @counted(formula.substituted(step.indexes, subscripts))
  if @limit(base_and_shift(inner).0) is none { return number }
  @drawn_on.add(step.name)
  inner.plus(shift)
}

// Python would count from the end, or stop, but a formula would go on giving figures.
fn Translator.exclude_outside(edit self, place: Expr, size: Expr) {
  reason = "a position would be outside its list"
  (base, shift) = base_and_shift(place)
  limit = @limit(base)
  last = @original(limit else base)
  is_after_start = (place.to_int() is some(at) and at >= 1) or (limit is not none and shift >= 0)
  is_before_end = (shift <= 0 and (last == size or @length(last) == size))
    or (place.to_int() is some(at) and size.to_int() is some(most) and at <= most)

  // In `for k in range(left): xs[k]`, it's enough to say that `left` is too large.
  scope = @scope()
  if place is :index(index) and scope.last() == Clause.each(index) and not is_before_end {
    is_too_many = Clause.when(:compare(:greater, @counts[index], size))
    outer = scope[..scope.size - 1] + [is_too_many]
    return @add_stop(Stop { scope: outer, line: @place.line, reason, is_raised: false })
  }

  @exclude(
    expression.any([
      if is_after_start { Expr.truth(false) } else { :compare(:less, place, whole(1)) },
      if is_before_end { Expr.truth(false) } else { :compare(:greater, place, size) },
    ]),
    reason,
  )
}

fn Translator.check_whole(edit self, number: Expr, what: Str) {
  if number.to_int() is not none { return }
  @stop_unlisted(:compare(:unequal, :call(:floor, [number]), number), "{what} isn't a whole number")
}

// Pairs items by their places. The pairs keep the positions of the first list that is ordered.
fn Translator.zipped_by_place(edit self, lists: [Series], is_strict: Bool) -> Series {
  first = lists.first_where(list => list.rank is not none) else lists[0]
  (size, own) = (@size(:series(first)), @place_in(first))
  var tests: List<Expr> = [first.filter]
  for list in lists {
    other = @size(:series(list))
    if other == size { continue }
    if is_strict {
      @stop_if(:compare(:unequal, copy size, other), "the lists have different lengths")
    } else {
      tests.push_unique(:compare(:at_most, copy own, other))
    }
  }

  (visitor, here) = @enter_series(Series { ..first, filter: expression.all(tests), place: own })
  place = own.at(first.hole, :index(visitor.index))
  paired = lists.map(list => {
    if list.is_in_step_with(first) { return list.at(:index(visitor.index)) }
    list.at(@position_at(list, @place_in(list), place))
  })

  item = Binding.items(paired.map(list => list.item))
  series = @leave(visitor, here.filter, item, paired.flat_map(list => list.live))
  Series { ..series, is_one_shot: true, generators: first.generators }
}

// Whether two lists with the same hole have the same positions, in the same order.
fn Series.is_in_step_with(self, other: Series) -> Bool {
  @count == other.count and @filter == other.filter and @rank == other.rank
}

// The items of a list that has to be of this size.
fn Translator.by_place(edit self, series: Series, size: Int) -> List<Binding> {
  actual = @size(:series(series))
  if actual != whole(size) {
    @stop_if(:compare(:unequal, actual, whole(size)), "the list has too many items or too few")
  }

  own = @place_in(series)
  List.filled_by(size, at => series.at(@position_at(series, own, whole(at + 1))).item)
}
