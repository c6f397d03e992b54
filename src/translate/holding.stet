// Keeps track of what holds each list or dictionary that the code builds. A variable's formulas are
// its own, so a change in place can only be followed if nothing else could see it.
part of translate

// Each list that is built gets a number. A value that depends on a test may be any of several.
type Serial = distinct Int
type Serials = List<Serial>

fn Translator.new_serial(edit self) -> Serial {
  @serial_count += 1
  Serial(@serial_count)
}

fn Translator.built(edit self, list: Binding) -> Binding { :built([@new_serial()], list) }

// The number of a list that can't be changed, such as an input.
fn Translator.fixed_serial(edit self) -> Serial {
  serial = @new_serial()
  @shared.add(serial)
  serial
}

fn serials_in(binding: Binding) -> Serials {
  match binding {
    :built(serials, _) => serials
    :items(parts) => parts.flat_map(part => serials_in(part))
    else => []
  }
}

fn serials_held_by(names: Names) -> Serials { names.values().flat_map(each => serials_in(each)) }

fn bare(binding: Binding) -> Binding {
  match binding {
    :built(_, list) => list
    :items(parts) => :items(parts.map(part => bare(part)))
    else => binding
  }
}

// A value that is only read. The lists in a tuple are lost track of.
fn Translator.contents(edit self, binding: Binding) -> Binding {
  if binding is :built(_, list) { list } else { @put_away(binding) }
}

// A value that goes where it isn't kept track of, as inside another list.
fn Translator.put_away(edit self, binding: Binding) -> Binding {
  @shared.extend(serials_in(binding))
  bare(binding)
}

fn Translator.stored(edit self, code: Code) -> Binding { @put_away(@held(code)) }

fn Translator.for_variable(edit self, binding: Binding) -> Binding {
  if binding is :built(_, _) { binding } else { @put_away(binding) }
}

fn Translator.merged_built(edit self, label: Label, choices: [Choice]) -> Binding {
  list = @merged(label, choices.map(choice => Choice { ..choice, value: @contents(choice.value) }))
  if list is :unavailable(_) { return list }

  var serials = Serials()
  for choice in choices {
    own = if choice.value is :built(each, _) { copy each } else { [@fixed_serial()] }
    for serial in own { serials.push_unique(serial) }
  }

  :built(serials, list)
}

// What a variable holds, if the code may change it in place.
fn Translator.changeable(edit self, name: Str) -> (Serials, Binding) {
  if @place.names.get(name) is some(:unavailable(reason)) { fail @problem(reason) }
  some(:built(serials, list)) = copy @place.names.get(name) else fail @problem(
    "{name} can't be changed, as it isn't a list or a dictionary that the function built"
  )

  others = @place.lent + serials_held_by(@place.names.filter((other, _) => other != name))
  if serials.any(serial => @shared.has(serial) or others.has(serial)) {
    fail @problem("{name} can't be changed, as it may have a second name")
  }

  @drawn_on.add(name)
  @note_rearranging()
  (serials, list)
}

// `dict(x)` copies a dictionary, or makes one of a list of pairs.
fn Translator.new_dictionary(edit self, source: Binding) -> Binding {
  if @is_dictionary(source) and @is_mixed_input(source) { return @built(source) }
  if @pairs(source) is some(pairs) { return @built(:dictionary(pairs)) }
  (visitor, here) = @enter_series(@as_series(source))
  series = @leave(visitor, here.filter, :items(@unpacked(here.item, 2)))
  @built(@from_pairs(series))
}
