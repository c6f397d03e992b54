// What the code's comments say about a value, and which comments those are.

// Whoever prints the text has shown the comments on these lines.
pub data Meaning { text: Text = "", lines: List<Int> = [] }

pub fn Meaning.is_empty(self) -> Bool { @text.is_empty() }

// One remark, as a sentence.
pub fn said(words: Str, lines: [Int] = []) -> Meaning {
  if words.is_empty() { Meaning {} } else { Meaning { text: sentences([words]), lines } }
}

pub fn joined(parts: [Meaning]) -> Meaning {
  Meaning {
    text: sentences(parts.map(part => part.text)),
    lines: parts.flat_map(part => part.lines),
  }
}

// Puts words and a colon before it.
pub fn Meaning.after(self, lead: Str) -> Meaning {
  Meaning { ..self, text: sentences(["{lead}: {@text}".trim_end()]) }
}

// Joins remarks, with a full stop after each, and leaves out any that has been said. Their capitals
// are left alone, as they may begin with a name.
pub fn sentences(remarks: [Text]) -> Text {
  var joined = ""
  for remark in remarks {
    if remark.is_empty() { continue }
    ending = if ".!?".has(remark[remark.size - 1]) { "" } else { "." }
    sentence = " {remark.trim_suffix(":")}{ending}"
    if not has_sentence(joined, sentence) { joined += sentence }
  }

  joined.trim_start()
}

// The end of a longer sentence doesn't count, as "due" doesn't in "Not due".
fn has_sentence(words: Str, sentence: Str) -> Bool {
  if not words.contains(sentence) { return false }
  words.starts_with(sentence)
    or [".", "!", "?", ":"].any(mark => words.contains("{mark}{sentence}"))
}
