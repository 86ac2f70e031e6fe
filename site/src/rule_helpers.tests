// Shared by the tests of the rules.
import ./braid { Symbol }
import ./notation

pub fn word(line: Str) -> List<Symbol> {
  written = notation.parse(line) catch _ { panic("the test has a mistake in {line}") }
  written.map(it => it.symbol)
}

// Few symbols and few strands, so that generated words often have moves in them.
pub type SmallIndex = Int where 1 <= it <= 4
pub type Sketch = List<(SmallIndex, Bool)> where it.size <= 12

pub fn word_of(sketch: Sketch) -> List<Symbol> {
  sketch.map(((index, is_inverse)) => Symbol { index, is_inverse })
}

// Artin's test, which knows nothing of moves: two words are the same braid just when they act in
// the same way on a free group.
pub fn are_same_braid(one: [Symbol], other: [Symbol]) -> Bool { artin(one) == artin(other) }

// The image of each generator of the free group. A negative letter is a generator's inverse.
fn artin(symbols: [Symbol]) -> List<List<Int>> {
  var images = List.filled_by(6, row => List.filled(1, row + 1))
  for symbol in symbols {
    (upper, lower) = (copy images[symbol.index - 1], copy images[symbol.index])
    if symbol.is_inverse {
      images[symbol.index - 1] = lower
      images[symbol.index] = reduced(undone(lower) + upper + lower)
    } else {
      images[symbol.index - 1] = reduced(upper + lower + undone(upper))
      images[symbol.index] = upper
    }
  }

  images
}

fn undone(letters: [Int]) -> List<Int> { letters.reversed().map(letter => -letter) }

fn reduced(letters: [Int]) -> List<Int> {
  var kept = List<Int>()
  for letter in letters {
    if kept.last() == -letter { _ = kept.pop() } else { kept.push(letter) }
  }

  kept
}
