// The figures that the worked example starts from. They also tell which inputs are numbers, lists
// and so on, which Python code doesn't say.
import json
import ./problem { Problem }
import ./ratio { Ratio }

pub type Figure = number(Ratio) | words(Text) | truth(Bool)

pub table Shape | description: Str {
  number        | "a number"
  words         | "a text"
  truth         | "true or false"
  list          | "a list"
  object        | "an object"
}

// One move on the way to an input. Each of item, key and entry takes a position.
pub type Move =
  | field(Text)
  | item
  | key
  | entry
  // A place in a list, from the end if it's negative, and any size that the list has to be.
  | member(Int, Int?)
  | count
  | has(Text)

type Datum = figure(Figure) | list(List<Datum>) | object(Map<Text, Datum>) | null

pub type Example { root: Datum }

fn problem(message: Text) -> Problem { Problem { line: none, message } }

pub fn empty() -> Example { Example { root: :object(Map()) } }

pub fn parse(source: [u8]) -> Example {
  tree = {
    _ = json.parse(source)  // This refuses a repeated name, where `decode` would keep the last.
    json.decode<json.Tree>(source)
  } catch e {
    fail problem("the example can't be read as JSON: {e}")
  }

  if tree is not :object(_) {
    fail problem("the example must be an object, with the inputs by name")
  }

  Example { root: datum(tree) }
}

fn datum(tree: json.Tree) -> Datum {
  match tree {
    :null => :null
    :bool(is_true) => :figure(:truth(is_true))
    :text(words) => :figure(:words(words))
    :number(number) => :figure(
      :number(
        ratio.parse(number.source) else fail problem("the example's {number.source} is too long")
      )
    )
    :list(items) => :list(items.map(item => datum(item)))
    :object(fields) => :object(
      Map.of_pairs(
        List.filled_by(fields.names.size, at => (fields.names[at], datum(fields.values[at])))
      )
    )
  }
}

pub fn Figure.shape(self) -> Shape {
  match self {
    :number(_) => :number
    :words(_) => :words
    :truth(_) => :truth
  }
}

pub fn Example.names(self) -> List<Text> {
  if @root is :object(fields) { fields.keys() } else { [] }
}

// The shape of the first value that the example has at a path.
pub fn Example.shape(self, path: [Move]) -> Shape? { first_shape(@root, path) }

// The shapes of all the values that the example has at a path.
pub fn Example.shapes(self, path: [Move]) -> List<Shape> {
  var found = List<Shape>()
  @each_value(path, (value, _) => {
    if first_shape(value, []) is some(shape) { found.push_unique(shape) }
  })

  found
}

// The same for their parts, if they are lists or records.
pub fn Example.part_shapes(self, path: [Move]) -> List<Shape> { @shapes(@to_any_part(path)) }

fn Example.to_any_part(self, path: [Move]) -> List<Move> {
  path + [if @shape(path) == :object { Move.entry } else { Move.item }]
}

// What a row or a record lacks for its parts to be of one kind, as in "a text for item 2 of row".
pub fn Example.lack(self, path: [Move]) -> Text? {
  parts = @to_any_part(path)
  usual = try @shape(parts)
  var found: Text? = none
  @each_value(parts, (value, positions) => {
    if found is none and (first_shape(value, []) else usual) != usual {
      found = "{usual.description} for {describe(parts, positions.map(at => "{at}"))}"
    }
  })

  found
}

// Whether a part of a row or a record can't be taken to be of the same kind as the rest. That
// includes a list of numbers beside a list of texts, and a part that is only ever null.
pub fn Example.is_odd_part(self, path: [Move], part: Move) -> Bool {
  own = path + [part]
  var is_there = false
  @each_value(own, (_, _) => { is_there = true })
  @part_shapes(path).size > 1
    or (@part_shapes(own).size == 1 and @part_shapes(@to_any_part(path)).size > 1)
    or (is_there and @shape(own) is none)
}

// The sizes that the lists at a path have.
pub fn Example.sizes(self, path: [Move]) -> List<Int> {
  var found = Set<Int>()
  @each_value(path, (value, _) => {
    if value is :list(items) { found.add(items.size) }
  })

  found.keys()
}

// Visits each value that the example has at a path, with its positions.
fn Example.each_value(self, path: [Move], visit: fn(Datum, [Int])) {
  var positions = List<Int>()
  walk(@root, path, edit positions, visit)
}

fn walk(here: Datum, path: [Move], edit positions: List<Int>, visit: fn(Datum, [Int])) {
  [move, ..] = path else return visit(here, positions)
  rest = path[1..]
  match (move, here) {
    (:field(name), :object(fields)) =>
      walk(fields.get(name) else return, rest, edit positions, visit)
    (:member(at, _), :list(items)) =>
      walk(member(items, at) else return, rest, edit positions, visit)
    (:item, :list(items)) => for at, item in items {
      positions.push(at + 1)
      walk(item, rest, edit positions, visit)
      _ = positions.pop()
    }
    (:entry, :object(fields)) => for at in 0..fields.size {
      positions.push(at + 1)
      walk(fields.value_at(at), rest, edit positions, visit)
      _ = positions.pop()
    }
    else => {}
  }
}

fn member(items: [Datum], at: Int) -> read Datum? {
  items.get(if at < 0 { at + items.size } else { at })
}

fn first_shape(here: Datum, path: [Move]) -> Shape? {
  [move, ..] = path else return match here {
    :figure(figure) => figure.shape()
    :list(_) => :list
    :object(_) => :object
    :null => none
  }

  match (move, here) {
    (:count, _) => return :number
    (:has(_), _) => return :truth
    (:key, _) => return :words
    (:field(name), :object(fields)) => return first_shape(try fields.get(name), path[1..])
    (:member(at, _), :list(items)) => return first_shape(try member(items, at), path[1..])
    (:item, :list(items)) => for item in items {
      if first_shape(item, path[1..]) is some(shape) { return shape }
    }
    (:entry, :object(fields)) => for _, field in fields {
      if first_shape(field, path[1..]) is some(shape) { return shape }
    }
    else => {}
  }

  none
}

// Positions start at 1.
pub fn Example.figure(self, path: [Move], positions: [Int], shape: Shape) -> Figure {
  figure = follow(@root, path, positions)
  if figure is some(found) and found.shape() == shape { return found }
  place = describe(path, positions.map(position => "{position}"))
  fail problem("the example needs {shape.description} for {place}")
}

fn follow(here: Datum, path: [Move], positions: [Int]) -> Figure? {
  [move, ..] = path else return if here is :figure(figure) { figure } else { none }
  rest = path[1..]
  if move is :item | :key | :entry and positions[0] < 1 { return none }
  match (move, here) {
    (:field(name), :object(fields)) => follow(try fields.get(name), rest, positions)
    (:has(name), :object(fields)) => :truth(fields.has(name))
    (:count, :list(items)) => :number(ratio.whole(items.size))
    (:count, :object(fields)) => :number(ratio.whole(fields.size))
    (:member(at, size), :list(items)) if items.size == (size else items.size) =>
      follow(try member(items, at), rest, positions)
    (:item, :list(items)) => follow(try items.get(positions[0] - 1), rest, positions[1..])
    (:key, :object(fields)) if positions[0] <= fields.size =>
      :words(fields.key_at(positions[0] - 1))
    (:entry, :object(fields)) if positions[0] <= fields.size =>
      follow(fields.value_at(positions[0] - 1), rest, positions[1..])
    else => none
  }
}

// Says where an input is, as in "paid of item 2 of members".
pub fn describe(path: [Move], positions: [Text]) -> Text {
  var parts = List<Text>(), used = 0
  for move in path {
    parts.push(match move {
      :field(name) => "{name}"
      :item => "item {positions[used]}"
      :key => "the name of entry {positions[used]}"
      :entry => "entry {positions[used]}"
      :member(at, some(size)) => "part {at + 1} (of {size})"
      :member(at, none) => if at < 0 { "part {-at} from the end" } else { "part {at + 1}" }
      :count => "the size"
      :has(name) => "the presence of {name}"
    })

    if move is :item | :key | :entry { used += 1 }
  }

  parts.reversed().join(" of ")
}
