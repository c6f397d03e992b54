// Translates the fields of the records among the inputs.
part of translate

// Python code doesn't say which class a record has. So `m.net` is followed only if all of the
// file's classes agree about what `net` is.
fn Translator.attribute(edit self, record: Binding, name: Str) -> Binding {
  fields = @module.fields.filter(field => field.name == name)
  if record is not :given(_, _) or fields.all(field => field.source is :declared) {
    return @field(record, name)
  }

  if fields is [only] and only.source is :getter(getter) and getter.parameters is [receiver] {
    @check_not_inside(getter)
    return @followed(getter, Map.of_pairs([(receiver.name, record)]))
  }

  lines = fields.map(field => "{field.line}").join(", ")
  fail @problem("{name} is neither an input nor a single @property (see line {lines})")
}

fn Translator.field(edit self, record: Binding, name: Str) -> Binding {
  if record is :unavailable(reason) { fail @problem(reason) }
  :given(path, subscripts) = record else fail @unsupported("the field {name}")
  @input(path + [Move.field(name)], subscripts)
}
