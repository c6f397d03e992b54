// Puts the members of a list in order of their keys, which are compared exactly.
import big { Integer }
import ./ratio { Ratio }

pub type Key = number(Number) | words(Text)

const fineness = 1_000_000_000_000_000_000

// A share of a total over many members can have many thousands of digits, and two such fractions
// are slow to compare. So each comes with its first decimals, which nearly always decide.
pub type Number { exact: Ratio, rough: Integer }
  claim @rough.value() * @exact.bottom.value() <= @exact.top.value() * fineness
  claim @exact.top.value() * fineness < (@rough.value() + 1) * @exact.bottom.value()

pub Number is Equal

pub fn Number.new(take exact: Ratio) -> Number {
  claim result.exact == old exact

  scaled = exact.top.mul(Integer.from_int(fineness))
  division = scaled.div_rem_floor(exact.bottom) else panic("the bottom is positive")
  Number { exact, rough: division.quotient }
}

fn Number.compare(self, other: Number) -> Int {
  claim (result < 0) == is_below(@exact, other.exact)
    and (result > 0) == is_below(other.exact, @exact)

  order = @rough.compare(other.rough)
  proof rough_order_is_right(self, other)
  proof rough_order_is_right(other, self)
  if order != 0 or @exact == other.exact { order } else { @exact.compare(other.exact) }
}

pub table Direction | words: Str {
  ascending         | "smallest first"
  descending        | "largest first"
}

pub fn Direction.turned(self) -> Direction {
  if self == :ascending { :descending } else { :ascending }
}

// A member has a key for each direction.
pub data Member { position: Int, keys: Frozen<List<Key>> }

// The first member of the result has place 1, and so on. This is a merge sort. `sort_with` is only
// known to sort if its comparison can't panic, which can't be shown of a long multiplication.
pub fn in_order(members: [Member], directions: [Direction]) -> List<Member> {
  claim is_permutation(result, members)  // Each member has just one place.
  claim agrees_with_keys(result, directions)

  if members.size <= 1 { return members }
  half = members.size / 2
  merged(in_order(members[..half], directions), in_order(members[half..], directions), directions)
}

fn merged(left: [Member], right: [Member], directions: [Direction]) -> List<Member> {
  proved require agrees_with_keys(left, directions), agrees_with_keys(right, directions)
  claim is_permutation(result, left + right)
  claim agrees_with_keys(result, directions)

  var placed = List<Member>(), l = 0, r = 0
  while l < left.size or r < right.size {
    // Those placed so far are in order, and neither of the next two is ahead of the last of them.
    invariant agrees_with_keys(placed, directions)
    invariant is_permutation(placed, left[..l] + right[..r])
    invariant if placed.size > 0 and l < left.size {
      not is_ahead(left[l], placed[placed.size - 1], directions, 0)
    }

    invariant if placed.size > 0 and r < right.size {
      not is_ahead(right[r], placed[placed.size - 1], directions, 0)
    }

    if l == left.size or (r < right.size and goes_first(right[r], left[l], directions, 0)) {
      placed.push(right[r])
      r += 1
    } else {
      placed.push(left[l])
      l += 1
    }
  }

  placed
}

fn goes_first(first: Member, second: Member, directions: [Direction], from: Size) -> Bool {
  claim result == is_ahead(first, second, directions, from)
  claim not (result and is_ahead(second, first, directions, from))

  if from >= directions.size { return false }
  order = compared(first.keys.value[from], second.keys.value[from])
  if order == 0 { return goes_first(first, second, directions, from + 1) }
  (order < 0) == (directions[from] == :ascending)
}

fn compared(first: Key, second: Key) -> Int {
  claim (result < 0) == is_smaller(first, second) and (result > 0) == is_smaller(second, first)

  match (first, second) {
    (:number(a), :number(b)) => a.compare(b)
    (:words(a), :words(b)) => Int(a > b) - Int(a < b)
    else => panic("the translation only compares like with like")
  }
}

// No member's keys put them ahead of the one who is placed just before them.
spec fn agrees_with_keys(placed: [Member], directions: [Direction]) -> Bool {
  every at in 1..placed.size { not is_ahead(placed[at], placed[at - 1], directions, 0) }
}

// The first key on which two members differ decides between them.
spec fn is_ahead(first: Member, second: Member, directions: [Direction], from: Int) -> Bool {
  decreases directions.size - from

  if not 0 <= from < directions.size { return false }
  mine = first.keys.value.get(from) else return false
  theirs = second.keys.value.get(from) else return false
  if is_smaller(mine, theirs) { return directions[from] == :ascending }
  if is_smaller(theirs, mine) { return directions[from] == :descending }
  is_ahead(first, second, directions, from + 1)
}

spec fn is_smaller(first: Key, second: Key) -> Bool {
  match (first, second) {
    (:number(a), :number(b)) => is_below(a.exact, b.exact)
    (:words(a), :words(b)) => a < b
    else => false
  }
}

spec fn is_below(a: Ratio, b: Ratio) -> Bool {
  a.top.value() * b.bottom.value() < b.top.value() * a.bottom.value()
}

proof fn rough_order_is_right(a: Number, b: Number) {
  claim if a.rough.value() < b.rough.value() { is_below(a.exact, b.exact) }

  (p, q, r, s) =
    (a.exact.top.value(), a.exact.bottom.value(), b.exact.top.value(), b.exact.bottom.value())
  has_between(p * fineness, q, r * fineness, s, a.rough.value() + 1, b.rough.value())
}

// If p/q < low ≤ high ≤ r/s, then p/q < r/s.
proof fn has_between(p: Int, q: Int, r: Int, s: Int, low: Int, high: Int) {
  require q > 0, s > 0, p < low * q, high * s <= r
  claim if low <= high { p * s < r * q }
}
