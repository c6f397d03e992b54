// Reads the `--rename` options, by which a sheet can use the by-laws' names for its symbols.
import unicode

// Each NEW, by its OLD.
pub type Renames = Map<Text, Text>

// Why the symbols can't be renamed as the options ask.
pub data BadRename { message: Text }

pub fn parse(options: [Text]) -> Renames {
  var renames: Renames = Map()
  for option in options {
    (symbol, some(name)) = option.cut('=') else fail BadRename { message: "\"{option}\" has no =" }
    if renames.has(symbol) { fail BadRename { message: "\"{symbol}\" is given twice" } }
    if not is_name(name) {
      fail BadRename {
        message: "\"{name}\" has to start with a letter, and have only letters, digits and underscores",
      }
    }

    renames[symbol] = name
  }

  renames
}

// An accent or a vowel sign counts as a part of its letter.
fn is_name(name: Str) -> Bool {
  chars = name.char_list()
  chars.first() is some(first) and unicode.is_letter(first) and chars.all(char => {
    is_mark = unicode.category(char).label.starts_with("M")
    (unicode.is_letter(char) or is_mark or unicode.is_digit(char) or char == '_')
      and not unicode.is_default_ignorable(char)
  })
}
