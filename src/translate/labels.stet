// Names new steps, and gives each entry of a table the comments that are about it.
part of translate

// What a new step is called, and what the code says about it. For a part of a table, those may be
// the whole table's, and then the entry has the part's own.
type Label {
  name: Text,
  meaning: Meaning = Meaning {},
  origin: Origin,
  entry: Entry? = none,
  merged_variable: Text? = none,
}

fn Label.own(self) -> Entry { @entry else Entry { name: @name, meaning: @meaning } }

// A figure in a table has no line, so it's there to describe the table.
fn Label.step_meaning(self) -> Meaning {
  if @origin == :listed { @meaning } else { @own().meaning }
}

fn Label.inside(self, key: Key) -> Label {
  own = @own()
  name = match key {
    :words(words) => @keyed(own.name, words)
    :number(number) => "{own.name}_{figures.in_full(number).replace(",", "")}"
    :row(_) => own.name
  }

  Label { ..self, entry: Entry { name, meaning: own.meaning.of_entry(key) } }
}

fn Label.keyed(self, name: Str, key: Str) -> Text {
  if @origin == :returned { key } else { "{name}_{key}" }
}

fn key_of(key: Binding) -> Key? {
  match key {
    :scalar(:words(words)) => :words(words)
    :scalar(:number(number)) => :number(number)
    else => none
  }
}

// A text that is written out as a key gives its value a name, even if that isn't a result.
fn Translator.entry_label(edit self, label: Label, key: Binding, value: Binding) -> Label {
  inner = label.inside(key_of(key) else return label)
  :scalar(:words(words)) = key else return inner
  remarks = if label.own().meaning == label.meaning { inner.own().meaning } else { label.meaning }
  name = label.keyed(label.name, words)
  if @shape_of(value) is none { @entry_names.get_or_insert(words, Set()).add(name) }
  Label { ..inner, name, meaning: remarks }
}

// A figure that is written in a table goes by the table's name.
fn part_label(table: Label, own: Label, part: Binding) -> Label {
  is_figure =
    part is :scalar(:number(_) | :negate(:number(_)) | :words(_)) | :decimal(:number(_), _)
  if is_figure and table.origin != :returned {
    Label { ..table, origin: :listed, entry: own.entry }
  } else {
    own
  }
}
