// Translates dictionaries. One is held as a list of pairs, whose keys all differ.
part of translate

fn pair(key: Binding, value: Binding) -> Binding { :items([key, value]) }

fn halves(entry: Binding) -> (Binding, Binding) {
  :items([key, value]) = entry else return (entry, entry)  // As in an empty series.
  (key, value)
}

fn Series.keys(self) -> Series { Series { ..self, item: halves(@item).0 } }

fn is_literal(key: Binding) -> Bool { key is :scalar(:words(_) | :number(_)) }

// The pairs of a dictionary, or none if the binding isn't one.
fn Translator.pairs(edit self, binding: Binding) -> Binding? {
  if binding is :dictionary(pairs) { return pairs }
  :given(path, subscripts) = binding else return none
  if @example.shape(path) != :object { return none }

  hole = @new_hole()
  position = subscripts + [Expr.index(hole)]
  count = @as_scalar(@input(path + [Move.count], subscripts))
  key = @input(path + [Move.key], position)
  value = if @is_mixed_input(binding) {
    Binding.unavailable(only_by_name)
  } else {
    @input(path + [Move.entry], position)
  }

  :series(Series { hole, count, item: pair(key, value) })
}

fn Translator.is_dictionary(self, binding: Binding) -> Bool {
  binding is :dictionary(_) or (binding is :given(path, _) and @example.shape(path) == :object)
}

fn column(pairs: Binding, pick: fn((Binding, Binding)) -> Binding) -> Binding {
  match pairs {
    :items(entries) => :items(entries.map(entry => pick(halves(entry))))
    :series(series) => :series(Series { ..series, item: pick(halves(series.item)) })
    else => pairs
  }
}

fn Translator.dictionary(edit self, entries: [(Code, Code)]) -> Binding {
  var pairs = List<Binding>()
  for (key, value) in entries { pairs = @with_entry(pairs, @value(key), @stored(value)) }
  :dictionary(:items(pairs))
}

// A key that is worked out may or may not be a new one, unless it's the first.
fn can_take(pairs: [Binding], key: Binding) -> Bool {
  pairs.is_empty() or (is_literal(key) and pairs.all(entry => is_literal(halves(entry).0)))
}

fn Translator.with_entry(
  self,
  take pairs: List<Binding>,
  key: Binding,
  value: Binding,
) -> List<Binding> {
  _ = @as_scalar(key)
  if not can_take(pairs, key) {
    fail @unsupported("a dictionary with several keys that are worked out one by one")
  }

  if pairs.find_where(entry => halves(entry).0 == key) is some(at) {
    pairs[at] = pair(key, value)
  } else {
    pairs.push(pair(key, value))
  }

  pairs
}

// A repeated key would replace an entry, and the formulas would count both.
fn Translator.from_pairs(edit self, series: Series) -> Binding {
  @exclude_repeats(series.keys(), "one entry would replace another")
  :dictionary(:series(series))
}

fn Translator.exclude_repeats(edit self, keys: Series, reason: Str) {
  (visitor, here) = @enter_series(keys)
  key = @as_scalar(here.item)
  @place.flow = visitor.outside

  is_input_key = key is :value(id, subscripts)
    and subscripts.last() == Expr.index(visitor.index)
    and @steps.get(id) is some(step)
    and step.formula is :input(path)
    and path.last() == Move.key
  if not is_input_key {
    repeats = @aggregate(Aggregate {
      gather: :repeated,
      index: visitor.index,
      filter: here.filter,
      term: key,
    })

    @exclude(repeats, reason)
  }
}

// Dictionaries with the same keys in every case are merged key by key.
fn Translator.merged_dictionary(edit self, label: Label, choices: [Choice]) -> Binding {
  tables = choices.map(choice => Choice {
    ..choice,
    value: @pairs(choice.value) else panic("each is a dictionary"),
  })

  keys = column(tables[0].value, entry => entry.0)
  if keys is :items(names) and tables.all(table => column(table.value, entry => entry.0) == keys) {
    return :dictionary(:items(List.filled_by(names.size, at => {
      values = tables.map(table => Choice {
        ..table,
        value: @unpacked(column(table.value, entry => entry.1), names.size)[at],
        remark: if key_of(names[at]) is some(key) {
          table.remark.of_entry(key)
        } else {
          table.remark
        },
      })

      pair(names[at], @merged(@entry_label(label, names[at], values[0].value), values))
    })))
  }

  for table in tables { @draw_on_entries(table.value) }
  :dictionary(@merged(label, tables))
}

fn Translator.has_key(edit self, dictionary: Binding, key: Binding) -> Expr {
  if dictionary is :given(path, subscripts) and key is :scalar(:words(name)) {
    return @as_scalar(@input(path + [Move.has(name)], subscripts))
  }

  keys = column(@pairs(dictionary) else panic("it's a dictionary"), entry => entry.0)
  if keys is :items(names) and is_literal(key) and names.all(name => is_literal(name)) {
    return :truth(names.has(key))
  }

  @contains(keys, key)
}

// A list that is handed out may count without its symbols, as a variable's does. It has a name for
// each variable that the dictionary has been in.
fn Translator.draw_on_entries(edit self, pairs: Binding) {
  :items(entries) = pairs else return
  for entry in entries {
    if halves(entry).0 is :scalar(:words(key)) and @entry_names.get(key) is some(names) {
      @drawn_on.add_all(names)
    }
  }
}

// A constant stands for its figure, if it names an entry that isn't like the rest.
fn Translator.key_in(edit self, dictionary: Binding, key: Binding) -> Binding {
  if is_literal(key) { key } else { :scalar(@part_named(dictionary, key) else return key) }
}

fn Translator.lookup(edit self, dictionary: Binding, wanted: Binding) -> Binding {
  key = @key_in(dictionary, wanted)
  if dictionary is :given(_, _) and key is :scalar(:words(name)) { return @field(dictionary, name) }
  @check_not_mixed(dictionary)
  pairs = @pairs(dictionary) else panic("it's a dictionary")
  if pairs is :items(entries) and not entries.is_empty() {
    if entries.first_where(entry => halves(entry).0 == key) is some(entry) {
      @draw_on_entries(:items([entry]))
      return halves(entry).1
    }

    @draw_on_entries(pairs)
    if not @is_own_key(entries, key) {
      @stop_if(@has_key(dictionary, key).negated(), "the key isn't in the table")
    }

    table = if halves(entries[0]).1 is :scalar(:value(id, _)) | :decimal(:value(id, _), _) {
      @steps.get(id)
    } else {
      none
    }

    name = if table is some(step) and step.origin == :listed { "from_{step.name}" } else { "entry" }
    return @merged(Label { name, origin: :unnamed }, entries.map(entry => {
      Choice { test: @compared(:equal, key, halves(entry).0), value: halves(entry).1 }
    }))
  }

  // In `for name in paid: paid[name]`, the position is the loop's own.
  series = @as_series(pairs)
  for index in method.indexes_of(@scope()) {
    (own_key, value) = halves(series.at(:index(index)).item)
    if @counts[index] == series.count and series.filter == :truth(true) and own_key == key {
      return value
    }
  }

  position = @known_entry(series.keys(), key) else @position_where(series.keys(), key)
  halves(series.at(position).item).1
}

// Whether each case of a key is one of a table's, as it is when the table is being ordered.
fn Translator.is_own_key(self, entries: [Binding], key: Binding) -> Bool {
  @follows_places()
    and key is :scalar(:value(id, _))
    and @steps.get(id) is some(step)
    and step.formula is :cases(cases)
    and cases.all(
      case => entries.any(entry => halves(entry).0 is :scalar(own) and own == case.value)
    )
}

// The position of a key that has come from the dictionary itself, by way of an ordering or a loop.
fn Translator.known_entry(edit self, keys: Series, key: Binding) -> Expr? {
  if not @follows_places() { return none }
  @known_position(keys, @as_scalar(keys.item), @as_scalar(key))
}

fn Translator.dictionary_call(edit self, dictionary: Binding, call: Call) -> Binding {
  pairs = @pairs(dictionary) else panic("it's a dictionary")
  if call.name is "items" | "values" {
    @check_not_mixed(dictionary)
    @draw_on_entries(pairs)
  }

  match (call.name[..], call.arguments[..], call.keywords[..]) {
    ("items", [], []) => pairs
    ("keys", [], []) => column(pairs, entry => entry.0)
    ("values", [], []) => column(pairs, entry => entry.1)
    ("get", [key_code, fallback_code], []) => {
      (key, fallback) = (@key_in(dictionary, @value(key_code)), @stored(fallback_code))
      is_there = @has_key(dictionary, key)
      if is_there == :truth(false) { return fallback }
      usual = @shape_of(fallback)
      found = @assuming(is_there, (edit translator) => {
        if dictionary is :given(path, subscripts) and key is :scalar(:words(name)) {
          translator.input(path + [Move.field(name)], subscripts, usual)
        } else {
          translator.lookup(dictionary, key)
        }
      })

      if is_there == :truth(true) { found } else { @either(is_there, found, fallback) }
    }
    else => fail @unsupported("this call of a dictionary's {call.name}")
  }
}

// This adds an entry to a dictionary that is being filled, and otherwise changes an item.
fn Translator.set_entry(edit self, name: Str, key_code: Code, value: Binding) {
  key = @value(key_code)
  some(:built([serial], :dictionary(:items(pairs)))) =
    copy @place.names.get(name) else return @change(name, key, :put(value))
  if not @can_grow(serial) or not can_take(pairs, key) { return @change(name, key, :put(value)) }

  label = @item_label(name)
  named = @named(Label { ..label, name: @entry_label(label, key, value).name }, value)
  @place.names[name] = :built([serial], :dictionary(:items(@with_entry(copy pairs, key, named))))
}
