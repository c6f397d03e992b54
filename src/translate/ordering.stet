// Translates `sorted`, `sort`, and `max` and `min` with a key. The items keep their positions, and
// a step gives each of them a place.
part of translate

// Such a value has no figures of its own, and its statement's comment describes any ordering in it.
fn Translator.only_rearranges(self, code: Code) -> Bool {
  :call(callee, _, keywords) = code else return code is :slice(_, _)
  name = @library_name(callee) else return false
  name == "sorted" or (name is "min" | "max" and not keywords.is_empty())
}

// The list that an ordering or a slice starts from.
fn Translator.rearranged(edit self, code: Code) -> Binding {
  @note_rearranging()
  @for_variable(@held(code))
}

fn Translator.sorted(edit self, list: Binding, keywords: [(Text, Code)]) -> Series {
  [key, backwards] = @arranged(Call { name: "sorted", arguments: [], keywords }, ["key", "reverse"])
    else panic("there is an answer for each parameter")
  :truth(is_reversed) = (backwards else Code.truth(false))
    else fail @problem("reverse has to be written out, as True or False")
  @ordered(list, key, if is_reversed { :descending } else { :ascending })
}

fn Translator.sort(edit self, name: Str, keywords: [(Text, Code)]) {
  (serials, list) = @changeable(name)
  if not @is_list(list) { fail @problem("only a list can be sorted") }
  if @passes.has(serials) { fail @crossed_passes(name) }
  @seen.extend(serials)
  @place.names[name] = :unavailable("{name} seems empty to its own key while it's being sorted")
  @place.names[name] = :built(serials, :series(@sorted(list, keywords)))
}

// Python's `max` and `min` both take the first of those that tie.
fn Translator.picked(edit self, call: Call, key: Code) -> Binding {
  list = if call.arguments is [only] { only } else { Code.sequence(call.arguments, true) }
  series = @ordered(
    bare(@rearranged(list)),
    copy key,
    if call.name == "max" { :descending } else { :ascending },
  )

  size = @size(:series(series))
  is_empty = Expr.compare(:at_most, size, whole(0))
  if @is_input_size(size) {
    @stop_unlisted(is_empty, "the list is empty")
  } else if (size.to_int() else 0) == 0 and not tests_of(@scope()).has(is_empty.negated()) {
    @stop_if(is_empty, "the list is empty")
  }

  series.at(@position_at(series, @place_in(series), whole(1))).item
}

// An ordering's keys so far, and what the code says about them.
type Keys { index: IndexId, criteria: List<Criterion> = [], remarks: List<Meaning> }

fn Translator.ordered(edit self, list: Binding, key: Code?, direction: Direction) -> Series {
  (visitor, here) = @enter_series(@as_series(list))
  var keys = Keys { index: visitor.index, remarks: [@place.comment] }
  value = if key is some(function) { @key_for(function, here.item) } else { copy here.item }
  @add_keys(edit keys, value, direction)

  label = Label { name: "rank", meaning: meaning.joined(keys.remarks), origin: :unnamed }
  rank = @define(label, :number, :ranked(Ranking {
    index: visitor.index,
    filter: here.filter,
    keys: keys.criteria,
    ties: here.rank else :index(visitor.index),
  }))

  @visit(rank)
  @leave(Visitor { ..visitor, rank, place: rank }, here.filter, here.item)
}

fn Translator.key_for(edit self, function: Code, item: Binding) -> Binding {
  if function is :attribute(owner, "get") {
    dictionary = @value(owner)
    if not @is_dictionary(dictionary) or (dictionary is :given(_, _) and @is_own_method("get")) {
      fail @unsupported("this key")
    }

    // A missing key gives None, which only stops the code if it's compared.
    return @with_uncertain_stops((edit translator) => translator.lookup(dictionary, item))
  }

  // No variable of the code's can have a space in its name.
  (parameter, body): (Text, Code) = match function {
    :key_function(name, code) => (name, copy code)
    else => ("the item", :call(function, [:variable("the item")], []))
  }

  names = @place.names
  @bind(:variable(parameter), item)
  key = @value(body)
  @place.names = names
  key
}

// A tuple gives a key for each of its parts.
fn Translator.add_keys(edit self, edit keys: Keys, value: Binding, direction: Direction) {
  match value {
    :items(parts) => for part in parts { @add_keys(edit keys, part, direction) }
    // In (−lost, i, member), no tie is left for the record to settle.
    :given(_, _) if keys.criteria.any(earlier => earlier.key == :index(keys.index)) => {}
    :given(path, _) if @example.shape(path) == :list =>
      @add_keys(edit keys, :items(@unpacked(value, @row_size(value))), direction)
    :scalar(_) | :decimal(_, _) | :unavailable(_) => {
      key = if @shape_of(value) == :words { @as_scalar(value) } else { @as_number(value) }
      @add_key(edit keys, key, direction)
    }
    else => fail @problem("a key has to be a number, a text or a tuple of them")
  }
}

fn Translator.add_key(edit self, edit keys: Keys, key: Expr, direction: Direction) {
  if key is :negate(inner) { return @add_key(edit keys, inner, direction.turned()) }

  // A helper or a variable may only be there to put a minus sign on a key, or to pass one on.
  if key is :value(id, subscripts)
      and @steps.get(id) is some(step)
      and (step.origin == :returned or step.meaning.is_empty())
      and step.formula is :plain(formula)
      and (formula is :negate(_) | :value(_, _) or expression.is_counter(formula)) {
    keys.remarks.push(step.meaning)
    @drawn_on.add(step.name)
    return @add_key(edit keys, formula.substituted(step.indexes, subscripts), direction)
  }

  symbol: Expr = match key {
    :value(_, _) | :index(_) => key
    :add(:index(index), :number(_)) | :subtract(:index(index), :number(_)) => :index(index)
    else => @define(Label { name: "key", origin: :unnamed }, @shape(key), :plain(key))
  }

  keys.criteria.push(Criterion { key: symbol, direction })
}

// Gives a visitor the order of a list that depends on which way the code went. Each way has a test
// and its own list.
fn Translator.with_merged_order(
  edit self,
  visitor: Visitor,
  filter: Expr,
  ways: [(Expr, Series)],
) -> Visitor {
  (_, first) = ways.first() else return visitor
  if ways.all(((_, list)) => list.rank == first.rank) {
    has_same_places =
      ways.all(((_, list)) => list.place == first.place and list.filter == first.filter)
    place = if has_same_places { copy first.place } else { none }
    return Visitor { ..visitor, filter: first.filter, rank: first.rank, place }
  }

  own = Expr.index(visitor.index)
  choices = ways.map(((test, list)) => Choice { test, value: :scalar(list.rank else own) })
  ties = @merged(Label { name: "order", origin: :unnamed }, with_otherwise(choices))
  ordering = Ranking { index: visitor.index, filter, keys: [], ties: @as_scalar(ties) }
  rank = @define(Label { name: "rank", origin: :unnamed }, :number, :ranked(ordering))
  Visitor { ..visitor, filter, rank, place: rank }
}
