// Gives each value on a sheet a symbol of its own, which is as close to the code's name as it can
// be.
import unicode
import ./expression { Function, IndexId, StepId }
import ./renames { BadRename, Renames }

pub type Owner = step(StepId) | index(IndexId)

pub type Symbols { pub readonly by_owner: Map<Owner, Text>, taken: Set<Text> }
  claim every _, symbol in @by_owner { @taken.has(symbol) }
  // Two different values never share a symbol.
  claim every first, first_symbol in @by_owner {
    every second, second_symbol in @by_owner { first == second or first_symbol != second_symbol }
  }

// The sheet's own words, which a symbol mustn't be mistaken for.
const keywords: List<Text> = ["and", "or", "not", "if", "otherwise", "yes", "no"]

const letters: List<Text> = ["i", "j", "k", "m", "p", "q", "r", "s", "t", "u", "v", "w"]

// Values that want the same name, in capitals or not, are numbered in order: pool₁, pool₂.
pub fn assign(steps: [(StepId, Text)], indexes: [IndexId]) -> Symbols {
  var wanted = Map<Text, Int>(), numbered = Map<Text, Int>()
  for word in keywords { wanted[word] = 1 }
  for function in Function.all { wanted[function.name] = 1 }
  for (_, name) in steps { wanted.increment(unicode.name_key(as_word(name))) }

  var symbols = Symbols { by_owner: Map(), taken: Set() }
  for (id, name) in steps {
    word = as_word(name)
    key = unicode.name_key(word)
    numbered.increment(key)
    symbols.add(:step(id), word, if wanted[key] == 1 { 0 } else { numbered[key] })
  }

  free = letters.filter(letter => not wanted.has(letter))
  for at, id in indexes { symbols.add(:index(id), free.get(at) else "index", 0) }
  symbols
}

// Gives the owner the first symbol that is free, counting from `number`.
fn Symbols.add(edit self, owner: Owner, word: Str, number: Int) {
  var next = number, symbol = with_subscript(word, number)
  while @taken.has(symbol) {
    next += 1
    symbol = with_subscript(word, next)
  }

  @taken.add(symbol)
  @by_owner[owner] = symbol
}

pub fn Symbols.of(self, owner: Owner) -> Text { @by_owner[owner] }

// Makes all of the renames at once. `functions` are those that the sheet explains.
pub fn Symbols.renamed(self, renames: Renames, functions: [Function]) -> Symbols {
  // Each value has the name that was asked for, or else keeps its symbol.
  claim if succeeds {
    every owner, symbol in @by_owner {
      result.by_owner.get(owner) == (renames.get(symbol) else symbol)
    }
  }

  @check(renames, functions)
  var symbols = Symbols { by_owner: Map(), taken: Set() }, spellings = Set<Text>()
  for owner, symbol in @by_owner {
    name = renames.get(symbol) else symbol

    // An accented letter looks the same whether it's typed as one character or two.
    if symbols.taken.has(name) or not spellings.add(unicode.nfc(name)) {
      fail BadRename { message: "\"{name}\" would stand for two different values" }
    }

    symbols.taken.add(name)
    symbols.by_owner[owner] = name
  }

  symbols
}

fn Symbols.check(self, renames: Renames, functions: [Function]) {
  for symbol, name in renames {
    if not @taken.has(symbol) {
      fail BadRename { message: "\"{symbol}\" isn't a symbol in the glossary" }
    }

    if keywords.has(name) or functions.any(function => function.name == name) {
      fail BadRename { message: "\"{name}\" is one of the sheet's own words" }
    }
  }
}

pub proof fn are_never_shared(symbols: Symbols, first: Owner, second: Owner) {
  require symbols.by_owner.has(first) and symbols.by_owner.has(second) and first != second
  claim symbols.of(first) != symbols.of(second)
}

fn with_subscript(word: Str, number: Int) -> Text {
  digits = "₀₁₂₃₄₅₆₇₈₉".char_list()
  var symbol: Text = word
  if number > 0 {
    for digit in "{number}".bytes { symbol.push_char(digits[digit - '0']) }
  }

  symbol
}

// A dictionary's key can be any text, and "a + b" or "2024" mustn't be read as a formula.
fn as_word(name: Str) -> Text {
  var word = ""
  for char in name.chars {
    is_mark = unicode.category(char).label.starts_with("M")
    is_kept = (unicode.is_letter(char) or char.is_digit() or is_mark)
      and not unicode.is_default_ignorable(char)
    if is_kept { word.push_char(char) } else { word.push('_') }
  }

  if word.is_empty() or word[0].is_digit() { "_{word}" } else { word }
}
