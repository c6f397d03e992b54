// The figures that the worked example starts from. They also tell which inputs are numbers, lists
// and so on, which Python code doesn't say.
import json
import ./problem { Problem }
import ./ratio { Ratio }

pub type Figure = number(Ratio) | words(Text) | truth(Bool)

pub table Shape | description: Str {
  number        | "a number"
  words         | "a text"
  truth         | "true or false"
  list          | "a list"
  object        | "an object"
}

// One move on the way to an input. Each of item, key and entry takes a position.
pub type Move =
  | field(Text)
  | item
  | key
  | entry
  | member(Int, Int)  // A place in a list that has to be of this size, as when it's unpacked.
  | count
  | has(Text)

type Datum = figure(Figure) | list(List<Datum>) | object(Map<Text, Datum>) | null

pub type Example { root: Datum }

fn problem(message: Text) -> Problem { Problem { line: none, message } }

pub fn empty() -> Example { Example { root: :object(Map()) } }

pub fn parse(source: [u8]) -> Example {
  tree = {
    _ = json.parse(source)  // This refuses a repeated name, where `decode` would keep the last.
    json.decode<json.Tree>(source)
  } catch e {
    fail problem("the example can't be read as JSON: {e}")
  }

  if tree is not :object(_) {
    fail problem("the example must be an object, with the inputs by name")
  }

  Example { root: datum(tree) }
}

fn datum(tree: json.Tree) -> Datum {
  match tree {
    :null => :null
    :bool(is_true) => :figure(:truth(is_true))
    :text(words) => :figure(:words(words))
    :number(number) => :figure(
      :number(
        ratio.parse(number.source) else fail problem("the example's {number.source} is too long")
      )
    )
    :list(items) => :list(items.map(item => datum(item)))
    :object(fields) => :object(
      Map.of_pairs(
        List.filled_by(fields.names.size, at => (fields.names[at], datum(fields.values[at])))
      )
    )
  }
}

pub fn Figure.shape(self) -> Shape {
  match self {
    :number(_) => :number
    :words(_) => :words
    :truth(_) => :truth
  }
}

pub fn Example.names(self) -> List<Text> {
  if @root is :object(fields) { fields.keys() } else { [] }
}

// The shape of the first value that the example has at a path.
pub fn Example.shape(self, path: [Move]) -> Shape? { first_shape(@root, path) }

// The size of the first list that the example has at a path.
pub fn Example.size(self, path: [Move]) -> Int {
  var size = 0
  while @shape(path + [Move.member(size, 0)]) is not none { size += 1 }
  size
}

fn first_shape(here: Datum, path: [Move]) -> Shape? {
  [move, ..] = path else return match here {
    :figure(figure) => figure.shape()
    :list(_) => :list
    :object(_) => :object
    :null => none
  }

  match (move, here) {
    (:count, _) => return :number
    (:has(_), _) => return :truth
    (:key, _) => return :words
    (:field(name), :object(fields)) => return first_shape(try fields.get(name), path[1..])
    (:member(at, _), :list(items)) => return first_shape(try items.get(at), path[1..])
    (:item, :list(items)) => for item in items {
      if first_shape(item, path[1..]) is some(shape) { return shape }
    }
    (:entry, :object(fields)) => for _, field in fields {
      if first_shape(field, path[1..]) is some(shape) { return shape }
    }
    else => {}
  }

  none
}

// Positions start at 1.
pub fn Example.figure(self, path: [Move], positions: [Int], shape: Shape) -> Figure {
  figure = follow(@root, path, positions)
  if figure is some(found) and found.shape() == shape { return found }
  place = describe(path, positions.map(position => "{position}"))
  fail problem("the example needs {shape.description} for {place}")
}

fn follow(here: Datum, path: [Move], positions: [Int]) -> Figure? {
  [move, ..] = path else return if here is :figure(figure) { figure } else { none }
  rest = path[1..]
  if move is :item | :key | :entry and positions[0] < 1 { return none }
  match (move, here) {
    (:field(name), :object(fields)) => follow(try fields.get(name), rest, positions)
    (:has(name), :object(fields)) => :truth(fields.has(name))
    (:count, :list(items)) => :number(ratio.whole(items.size))
    (:count, :object(fields)) => :number(ratio.whole(fields.size))
    (:member(at, size), :list(items)) if items.size == size => follow(items[at], rest, positions)
    (:item, :list(items)) => follow(try items.get(positions[0] - 1), rest, positions[1..])
    (:key, :object(fields)) if positions[0] <= fields.size =>
      :words(fields.key_at(positions[0] - 1))
    (:entry, :object(fields)) if positions[0] <= fields.size =>
      follow(fields.value_at(positions[0] - 1), rest, positions[1..])
    else => none
  }
}

// Says where an input is, as in "paid of item 2 of members".
pub fn describe(path: [Move], positions: [Text]) -> Text {
  var parts = List<Text>(), used = 0
  for move in path {
    parts.push(match move {
      :field(name) => "{name}"
      :item => "item {positions[used]}"
      :key => "the name of entry {positions[used]}"
      :entry => "entry {positions[used]}"
      :member(at, size) => "part {at + 1} (of {size})"
      :count => "the size"
      :has(name) => "the presence of {name}"
    })

    if move is :item | :key | :entry { used += 1 }
  }

  parts.reversed().join(" of ")
}
