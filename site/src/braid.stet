// Braid words, and what each symbol does to the strands.
//
// A braid runs from left to right. Its rows are counted from 0 at the top, and a strand is known by
// the row in which it starts. People count both from 1.

// Past these limits a drawing is no longer readable, and a short power could freeze the page.
pub const max_strands = 12
pub const max_crossings = 300

pub type StrandCount = Int where 1 <= it <= max_strands
pub type Index = Int where 1 <= it < max_strands

// The generator σᵢ, in which the strand in the upper of two rows passes over the one in the lower,
// or its inverse, in which it passes under.
pub data Symbol { index: Index, is_inverse: Bool = false }

pub fn Symbol.upper_row(self) -> Int { @index - 1 }

pub fn Symbol.lower_row(self) -> Int { @index }

// A generator is a right-handed crossing, which counts as +1.
pub fn Symbol.sign(self) -> Int {
  if @is_inverse { -1 } else { 1 }
}

pub fn Symbol.inverse(self) -> Symbol { Symbol { index: @index, is_inverse: not @is_inverse } }

// Whether every symbol crosses two rows that exist.
pub fn fits(word: [Symbol], strands: Int) -> Bool { word.all(symbol => symbol.index < strands) }

pub fn strands_needed(word: [Symbol]) -> StrandCount {
  claim fits(word, result)
  claim result == 1 or not fits(word, result - 1)

  var needed: StrandCount = 1
  for symbol in word { needed = max(needed, symbol.index + 1) }
  needed
}

// The row in which a strand leaves this crossing's column, if it came in by `row`.
pub fn Symbol.carry(self, row: Int) -> Int {
  if row == @upper_row() { @lower_row() } else if row == @lower_row() { @upper_row() } else { row }
}

// The strand that's in `row` at the end of `word`, found by tracing it back to the start.
pub spec fn strand_in(word: [Symbol], row: Int) -> Int {
  last = word.last() else return row
  earlier = if row == last.index { row - 1 } else if row == last.index - 1 { row + 1 } else { row }
  strand_in(word[..word.size - 1], earlier)
}

// How many symbols two words share at the start, and how many of the rest they share at the end.
pub fn shared_ends(one: [Symbol], other: [Symbol]) -> (Size, Size) {
  claim result.0 + result.1 <= min(one.size, other.size)
  claim one[..result.0] == other[..result.0]
  claim one[one.size - result.1..] == other[other.size - result.1..]

  shorter = min(one.size, other.size)
  var head = 0, tail = 0
  while head < shorter and one[head] == other[head] { head += 1 }
  while head + tail < shorter and one[one.size - 1 - tail] == other[other.size - 1 - tail] {
    tail += 1
  }

  (head, tail)
}
