// Counts how the loops of a closed braid wind around one another.
import fields
import ./braid { Symbol, fits, strand_in }
import ./closure { Closure }
import ./weave { Crossing, is_crossing_of }

part proofs/linking

// Two loops, how many right-handed and left-handed crossings they share, and their linking number.
pub data Linking { first: Int, second: Int, positive: Int, negative: Int, number: Int }
pub Linking is fields.Fields

// Whether one strand of the crossing is in each of the two loops.
pub fn is_between(crossing: Crossing, loop_of: [Int], first: Int, second: Int) -> Bool {
  (over, under) = (loop_of[crossing.over], loop_of[crossing.under])
  (over == first and under == second) or (over == second and under == first)
}

// The other textbook definition of the linking number, which doesn't halve anything: add up the
// signs of the crossings at which one loop passes over the other.
pub spec fn passes_over(crossings: [Crossing], loop_of: [Int], top: Int, bottom: Int) -> Int {
  crossings.sum(crossing => {
    if loop_of.get(crossing.over) != top or loop_of.get(crossing.under) != bottom { return 0 }
    if crossing.symbol.is_inverse { -1 } else { 1 }
  })
}

pub fn linking(closure: Closure, first: Int, second: Int) -> Linking {
  proved require first != second
  claim result.first == first and result.second == second

  // The halving is exact, and it doesn't matter which of the loops is taken to be on top.
  claim 2 * result.number == result.positive - result.negative
  claim result.number == passes_over(closure.weave.crossings, closure.loop_of, first, second)
  claim result.number == passes_over(closure.weave.crossings, closure.loop_of, second, first)

  (crossings, loop_of) = (closure.weave.crossings, closure.loop_of)
  var positive = 0, negative = 0
  for at, crossing in crossings {
    invariant positive - negative
      == passes_over(crossings[..at], loop_of, first, second)
        + passes_over(crossings[..at], loop_of, second, first)

    if not is_between(crossing, loop_of, first, second) { continue }
    if crossing.symbol.is_inverse { negative += 1 } else { positive += 1 }
  }

  proof either_loop_may_be_on_top(closure, first, second)
  Linking { first, second, positive, negative, number: (positive - negative) / 2 }
}

// Every pair of loops, with the lower number first.
pub fn linkings(closure: Closure) -> List<Linking> {
  claim every pair in result {
    0 <= pair.first < pair.second < closure.loops.size
      and pair.number
        == passes_over(closure.weave.crossings, closure.loop_of, pair.first, pair.second)
  }

  var pairs = List<Linking>()
  for first in 0..closure.loops.size {
    for second in first + 1..closure.loops.size { pairs.push(linking(closure, first, second)) }
  }

  pairs
}
