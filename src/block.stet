// Rectangles of text that line up on a baseline, which formulas are stacked from.
import unicode

// Every line is `width` columns wide. The baseline is the line that neighbours are level with.
pub type Block {
  pub readonly lines: List<Text>,
  pub readonly width: Int,
  pub readonly baseline: Int,
}

pub fn text(line: Str) -> Block {
  Block { lines: [line], width: unicode.display_width(line), baseline: 0 }
}

pub fn Block.height(self) -> Int { @lines.size }

pub fn Block.centred(self) -> Block { Block { ..self, baseline: (@height() - 1) / 2 } }

// The block's line that is `offset` lines below its baseline, or blanks if it has none there.
fn Block.line_at(self, offset: Int) -> Text {
  @lines.get(@baseline + offset) else " ".repeat(@width)
}

pub fn beside(blocks: [Block]) -> Block {
  above = blocks.map(block => block.baseline).max() else 0
  below = blocks.map(block => block.height() - block.baseline).max() else 1
  lines =
    List.filled_by(above + below, row => blocks.map(block => block.line_at(row - above)).join(""))
  Block { lines, width: blocks.sum(block => block.width), baseline: above }
}

// Centres three blocks above each other, on the middle one's baseline.
pub fn stacked(top: Block, middle: Block, bottom: Block) -> Block {
  width = max(top.width, max(middle.width, bottom.width))
  lines = (top.lines + middle.lines + bottom.lines).map(line => unicode.center(line, width))
  Block { lines, width, baseline: top.height() + middle.baseline }
}

// The bar reaches past both parts, so the main bar of a fraction of fractions is the longest.
pub fn fraction(top: Block, bottom: Block) -> Block {
  stacked(top, text("─".repeat(max(top.width, bottom.width) + 2)), bottom)
}

pub fn raised(base: Block, exponent: Block) -> Block {
  upper = exponent.lines.map(line => " ".repeat(base.width) + line)
  lower = base.lines.map(line => line + " ".repeat(exponent.width))
  Block {
    lines: upper + lower,
    width: base.width + exponent.width,
    baseline: exponent.height() + base.baseline,
  }
}

pub table Fence | single: Str | top: Str | middle: Str | bottom: Str {
  open_round    | "("         | "⎛"      | "⎜"         | "⎝"
  close_round   | ")"         | "⎞"      | "⎟"         | "⎠"
  open_square   | "["         | "⎡"      | "⎢"         | "⎣"
  close_square  | "]"         | "⎤"      | "⎥"         | "⎦"
  brace         | "\{"        | "⎧"      | "⎪"         | "⎩"
}

// A bracket that is as tall as what it encloses.
pub fn fence(kind: Fence, inside: Block) -> Block {
  if inside.height() == 1 { return text(kind.single) }
  last = inside.height() - 1
  lines: List<Text> = List.filled_by(inside.height(), row => {
    if row == 0 { kind.top } else if row == last { kind.bottom } else { kind.middle }
  })

  Block { lines, width: 1, baseline: inside.baseline }
}

// Puts blocks below each other, on the first one's baseline. Tall ones get a blank line between
// them.
pub fn below(blocks: [Block]) -> Block {
  width = blocks.map(block => block.width).max() else 0
  is_spaced = blocks.any(block => block.height() > 1)
  var lines = List<Text>()
  for at, block in blocks {
    if at > 0 and is_spaced { lines.push(" ".repeat(width)) }
    for line in block.lines { lines.push(line + " ".repeat(width - block.width)) }
  }

  Block { lines, width, baseline: blocks.first()?.baseline else 0 }
}

// Sets pieces side by side, and starts a new row where the next one would pass `width`.
pub fn wrapped(pieces: [Block], width: Int) -> Block {
  var rows = List<Block>(), start = 0, used = 0
  for at, piece in pieces {
    if at > start and used + piece.width > width {
      rows.push(beside(pieces[start..at]))
      (start, used) = (at, 0)
    }

    used += piece.width
  }

  rows.push(beside(pieces[start..]))
  below(rows)
}

pub fn Block.printed(self) -> Text { @lines.map(line => "{line.trim_end()}\n").join("") }
