// Translates the fields of the records among the inputs.
part of translate

// The other special methods change what Python's own operations do, as `__getattr__` and `__mul__`
// do.
const harmless_methods: List<Text> = [
  "__format__", "__hash__", "__init__", "__post_init__", "__repr__", "__str__",
]

fn Translator.check_classes(edit self) {
  for field in @module.fields {
    name = special_method(field) else continue
    if harmless_methods.has(name) { continue }
    @place.line = field.line
    fail @unsupported("a class with its own {name}")
  }
}

// The special method that a field is, or that it does the work of.
fn special_method(field: python.Field) -> Str? {
  match field.source {
    :method if field.name.starts_with("__") and field.name.ends_with("__") => field.name
    :sets_any_field => "__setattr__"
    else => none
  }
}

// A class's `get` or `quantize` needn't do what Python's does.
fn Translator.is_own_method(self, name: Str) -> Bool {
  @module.fields.any(field => field.name == name and not field.is_input())
}

// Python code doesn't say which class a record has. So `m.net` is followed only if all of the
// file's classes agree about what `net` is.
fn Translator.attribute(edit self, record: Binding, name: Str) -> Binding {
  // A change in the function under review is refused at its own line.
  fields = @module.fields.filter(
    field => field.name == name and not @function.line <= field.line <= @function.last_line
  )
  if record is :given(path, _) { @attributes.add(path + [Move.field(name)]) }
  if record is not :given(_, _) or fields.all(field => field.is_input()) {
    return @field(record, name)
  }

  if fields is [only] and only.source is :getter(getter) and getter.parameters is [receiver] {
    @check_not_inside(getter)

    // A cached property keeps the list that it gives.
    return @put_away(@followed(getter, Map.of_pairs([(receiver.name, record)])))
  }

  lines = Set.of(fields.map(field => field.line)).keys().sorted().map(line => "{line}").join(", ")
  fail @problem("{name} is neither an input nor a single @property (see line {lines})")
}

fn Translator.field(edit self, record: Binding, name: Str) -> Binding {
  if record is :unavailable(reason) { fail @problem(reason) }
  :given(path, subscripts) = record else fail @unsupported("the field {name}")
  @input(path + [Move.field(name)], subscripts)
}
