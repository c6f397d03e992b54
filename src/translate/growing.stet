// Translates a list or a dictionary that starts empty and is added to, in a loop or outside one.
part of translate

// Only `name = []` or `name = {}` makes a list that can be added to, and only until something reads
// it. So no other name can be left holding an out-of-date list.
fn Translator.start_growing(edit self, target: Code, code: Code) {
  match (target, code) {
    (:variable(name), :sequence([], _) | :dictionary([])) => {
      list = bare(@place.names[name])
      if list is not :items([]) | :dictionary(:items([])) { return }  // As in `a, a = [], xs`.
      serial = @new_serial()
      @list_comments[serial] = @place.comment
      @place.names[name] = :built([serial], list)
    }
    (:sequence(targets, _), :sequence(codes, _)) => for at, part in targets {
      @start_growing(part, codes[at])
    }
    else => {}
  }
}

fn Translator.can_grow(self, serial: Serial) -> Bool {
  @list_comments.has(serial) and not @seen.has(serial)
}

// In `shares = []  # what each member gets`, the comment is about the items that are added later.
fn Translator.item_label(self, name: Str) -> Label {
  label = @label(name)
  some(:built([serial], _)) = @place.names.get(name) else return label
  comment = @list_comments.get(serial) else return label
  Label { ..label, meaning: meaning.joined([comment, label.meaning]) }
}

fn Translator.append(edit self, name: Str, code: Code) {
  item = @named(@item_label(name), @stored(code))
  if @place.names.get(name) is some(:built([serial], :items(items))) and @can_grow(serial) {
    @place.names[name] = :built([serial], :items(copy items + [item]))
    return
  }

  fail @problem(
    "{name} can only be added to if it began as [], and nothing has read it or may have added to it"
  )
}

// A list that starts empty and gets at most one item in each pass is a series.
fn Translator.end_growing(edit self, walk: Walk, before: Binding, after: Binding) -> Binding {
  :built([serial], contents) = after else panic("only a growing list is ended")
  added = match if contents is :dictionary(pairs) { pairs } else { contents } {
    :items([item]) => Series { hole: @new_hole(), count: whole(1), item }
    :series(series) if series.count == whole(1) => series.at(whole(1))
    else => fail @unsupported("adding several items to a list in one pass of a loop")
  }

  if before is not :built(_, :items([]) | :dictionary(:items([]))) or @seen.has(serial) {
    fail @unsupported("a loop that fills a list which isn't empty, or which it also reads,")
  }

  series = @leave(walk.visitor, expression.all([walk.here.filter, added.filter]), added.item)
  :built([serial], if contents is :dictionary(_) { @from_pairs(series) } else { :series(series) })
}
