// What the code's comments say about a value, and which comments those are.
import ./figures
import ./ratio { Ratio }
import ./typeset

// Whoever prints the text has shown all of the remarks. A table's entries share its list of them.
pub data Meaning { text: Text = "", remarks: Frozen<List<Remark>> = Frozen.of([]) }

// The keys lead to the entry of a table that it's about, if it isn't about all of the value.
pub data Remark { words: Text, lines: List<Int>, keys: List<Key> }

pub type Key = words(Text) | number(Ratio) | row(Int)

pub fn Meaning.is_empty(self) -> Bool { @text.is_empty() }

pub fn Meaning.lines(self) -> List<Int> { @remarks.value.flat_map(remark => remark.lines) }

// One remark, as a sentence.
pub fn said(words: Str, lines: [Int] = [], keys: [Key] = []) -> Meaning {
  if words.is_empty() { Meaning {} } else { of_remarks([Remark { words, lines, keys }]) }
}

// A paragraph of a docstring, which isn't given a full stop.
pub fn as_written(words: Str) -> Meaning { Meaning { ..said(words), text: words } }

fn of_remarks(take remarks: List<Remark>) -> Meaning {
  Meaning { text: sentences(remarks.map(remark => remark.labelled())), remarks: Frozen.of(remarks) }
}

fn Remark.labelled(self) -> Text {
  if @keys.is_empty() { return @words }
  labels = @keys.filter_map(key => match key {
    :words(words) => some(typeset.quoted(words))
    :number(number) => some(figures.in_full(number))
    :row(_) => none
  })

  if labels.is_empty() {
    "Line {@lines[0]}: {@words}"
  } else {
    "{labels.join(", then ")}: {@words}"
  }
}

// What is said about one entry of a table: the remarks on the whole of it, and then the entry's
// own.
pub fn Meaning.of_entry(self, key: Key) -> Meaning {
  if @remarks.value.all(remark => remark.keys.is_empty()) { return self }
  own = @remarks.value.filter(remark => remark.keys is [first, ..] and first == key)
  of_remarks(
    @remarks.value.filter(remark => remark.keys.is_empty())
      + own.map(remark => Remark { ..remark, keys: remark.keys[1..] })
  )
}

pub fn joined(parts: [Meaning]) -> Meaning {
  Meaning {
    text: sentences(parts.map(part => part.text)),
    remarks: Frozen.of(parts.flat_map(part => part.remarks.value)),
  }
}

// Puts words and a colon before it.
pub fn Meaning.after(self, lead: Str) -> Meaning {
  Meaning { ..self, text: sentences(["{lead}: {@text}".trim_end()]) }
}

// Joins remarks, with a full stop after each, and leaves out any that has been said. Their capitals
// are left alone, as they may begin with a name.
pub fn sentences(remarks: [Text]) -> Text {
  var joined = ""
  for remark in remarks {
    if remark.is_empty() { continue }
    ending = if ".!?".has(remark[remark.size - 1]) { "" } else { "." }
    sentence = " {remark.trim_suffix(":")}{ending}"
    if not has_sentence(joined, sentence) { joined += sentence }
  }

  joined.trim_start()
}

// A part of a longer sentence doesn't count, as "due" doesn't in "Not due", nor "12" in "12.3".
fn has_sentence(words: Str, sentence: Str) -> Bool {
  if not words.contains(sentence) { return false }
  [".", "!", "?", ":"].any(mark => ".{words} ".contains("{mark}{sentence} "))
}
