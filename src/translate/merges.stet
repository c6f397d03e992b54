// Decides which merges are values for the glossary to list. A merge is a step that gives a variable
// one formula where the code's paths meet. A loop's item, or what `max` picked, has no step of its
// own, so a merge may be the only step with its name, and be unused although the item is used.
part of translate

type Merges {
  variables: Map<StepId, Text> = Map(),  // The variable that each one is for.
  items: Set<Text> = Set(),              // The variables of the loops over written lists.
  read_before: Set<Text> = Set(),        // Those that were read when they didn't hold a merge.
  read_after: Set<Text> = Set(),         // And when they did.
}

fn Label.merging(self) -> Label { Label { ..self, merged_variable: @name } }

fn Merges.note_reading(edit self, name: Str, binding: Binding) {
  if @is_merge(name, binding) { @read_after.add(name) } else { @read_before.add(name) }
}

fn Merges.is_merge(self, name: Str, binding: Binding) -> Bool {
  match binding {
    :scalar(:value(id, _)) => @variables.get(id) == name
    :items(parts) => not parts.is_empty() and parts.all(part => @is_merge(name, part))
    :dictionary(pairs) => @is_merge(name, column(pairs, entry => copy entry.1))
    :series(series) => @is_merge(name, series.item)
    :built(_, list) => @is_merge(name, list)
    else => false
  }
}

// The merges that the glossary leaves out if no formula has their symbols.
fn Translator.unlisted(self) -> Set<StepId> {
  Set.of(@merges.variables.filter_map((id, name) => {
    is_only_an_item = @merges.items.has(name) and not @merges.read_after.has(name)
    would_mislead = @merges.read_before.has(name) and not @drawn_on.has(@steps[id].name)
    if is_only_an_item or would_mislead { id } else { none }
  }))
}
