// Translates slices. One is a filter on the items' places, so the items keep their positions.
part of translate

fn Translator.sliced(edit self, code: Code, cut: Cut) -> Binding {
  held = @rearranged(code)
  if not @is_sequence(bare(held)) { fail @unsupported("a slice of anything but a list") }
  part = @part_of(bare(held), cut)

  // A slice of a tuple or a range is another, which can't be changed.
  if held is :built(_, _) | :given(_, _) { @built(part) } else { part }
}

fn Translator.part_of(edit self, list: Binding, cut: Cut) -> Binding {
  (:before(end) | :after(end)) = cut else return @copied(list)
  number = @counted(@number(end))
  if list is :items(items) and number.to_int() is some(written) {
    at = (if written < 0 { written + items.size } else { written }).clamp(0, items.size)
    return :items(if cut is :before(_) { items[..at] } else { items[at..] })
  }

  series = @as_series(list)
  place = @place_in(series)
  size = @size_before(series, number)
  if cut is :before(_) {
    filter = expression.all([series.filter, :compare(:at_most, place, size)])
    return :series(Series { ..series, filter, place })
  }

  filter = expression.all([series.filter, :compare(:greater, place, size)])
  own = match number.to_int() {
    some(written) if written >= 0 => place.plus(-written)
    some(_) => :subtract(place, @length(size))
    none => :subtract(place, size)
  }

  :series(Series { ..series, filter, place: own })
}

// How many items a slice's number puts before the cut. It may be more than there are.
fn Translator.size_before(edit self, series: Series, number: Expr) -> Expr {
  if number.to_int() is some(written) {
    return if written < 0 { @size(:series(series)).plus(written) } else { number }
  }

  (base, shift) = base_and_shift(number)
  if not @is_length(@original(number)) and (@limit(base) is none or shift < -1) {
    @exclude(:compare(:less, number, whole(0)), "the code would count from the end of a list")
    @check_whole(number, "the end of a slice")
  }

  number
}
