// Follows the strands through a word, to find which two meet at each symbol and which is on top.
import ./braid { StrandCount, Symbol, fits, strand_in }

pub data Crossing { symbol: Symbol, over: Int, under: Int }

pub type Weave {
  pub readonly word: List<Symbol>,
  pub readonly strands: StrandCount,
  pub readonly crossings: List<Crossing>,
  // The strand in each row at the right-hand end.
  pub readonly arrivals: List<Int>,
}
  claim fits(@word, @strands)
  // Each symbol has exactly one crossing, with the right strand on top.
  claim @crossings.size == @word.size
  claim every at, crossing in @crossings { is_crossing_of(crossing, @word[..at], @word[at]) }
  claim every crossing in @crossings {
    0 <= crossing.over < @strands and 0 <= crossing.under < @strands
  }
  // Each strand arrives in just one row, and that's where the word takes it.
  claim @arrivals.size == @strands and is_shuffle(@arrivals)
  claim every row, strand in @arrivals { strand == strand_in(@word, row) }

// In σᵢ, the strand that has reached row i passes over the one in row i + 1, counting from 1.
pub spec fn is_crossing_of(crossing: Crossing, earlier: [Symbol], symbol: Symbol) -> Bool {
  (upper, lower) = (strand_in(earlier, symbol.index - 1), strand_in(earlier, symbol.index))
  crossing.symbol == symbol
    and crossing.over == (if symbol.is_inverse { lower } else { upper })
    and crossing.under == (if symbol.is_inverse { upper } else { lower })
}

// The numbers from 0 up, each once, in any order.
pub spec fn is_shuffle(numbers: [Int]) -> Bool {
  (every number in numbers { 0 <= number < numbers.size })
    and (every later in 0..numbers.size {
      every earlier in 0..later { numbers[earlier] != numbers[later] }
    })
}

pub fn Weave.new(word: [Symbol], strands: StrandCount) -> Weave {
  require fits(word, strands)
  claim result.word == word and result.strands == strands

  var rows = List.filled_by(strands, row => row), crossings = List<Crossing>()
  for at, symbol in word {
    invariant rows.size == strands and is_shuffle(rows) and crossings.size == at
    invariant every row, strand in rows { strand == strand_in(word[..at], row) }

    (upper, lower) = (rows[symbol.upper_row()], rows[symbol.lower_row()])
    (over, under) = if symbol.is_inverse { (lower, upper) } else { (upper, lower) }
    crossings.push(Crossing { symbol, over, under })
    rows.swap(symbol.upper_row(), symbol.lower_row())
  }

  Weave { word: copy word, strands, crossings, arrivals: rows }
}

// The sum of the crossings' signs.
pub fn Weave.writhe(self) -> Int {
  claim result == @word.count(it => not it.is_inverse) - @word.count(it => it.is_inverse)

  @word.sum(symbol => symbol.sign())
}
