// Counts how the loops of a closed braid wind around one another.
import fields
import ./braid { Symbol, fits, strand_in }
import ./closure { Closure }
import ./weave { Crossing, is_crossing_of }

part proofs/linking

// Two loops, how many right-handed and left-handed crossings they share, and their linking number.
pub data Linking { first: Int, second: Int, positive: Int, negative: Int, number: Int }
pub Linking is fields.Fields

// Whether one strand of the crossing is in each of the two loops.
pub fn is_between(crossing: Crossing, loop_of: [Int], first: Int, second: Int) -> Bool {
  (over, under) = (loop_of[crossing.over], loop_of[crossing.under])
  (over == first and under == second) or (over == second and under == first)
}

// The other textbook definition of the linking number, which doesn't halve anything: add up the
// signs of the crossings at which one loop passes over the other.
pub spec fn passes_over(crossings: [Crossing], loop_of: [Int], top: Int, bottom: Int) -> Int {
  crossings.sum(crossing => {
    if loop_of.get(crossing.over) != top or loop_of.get(crossing.under) != bottom { return 0 }
    if crossing.symbol.is_inverse { -1 } else { 1 }
  })
}

// How many crossings of one handedness have a strand of each loop.
pub spec fn shared(
  crossings: [Crossing],
  loop_of: [Int],
  first: Int,
  second: Int,
  is_inverse: Bool,
) -> Int {
  crossings.count(crossing => {
    loops = (loop_of.get(crossing.over), loop_of.get(crossing.under))
    crossing.symbol.is_inverse == is_inverse
      and (loops == (first, second) or loops == (second, first))
  })
}

// Each figure that's shown for a pair is exact.
pub spec fn is_exact(pair: Linking, closure: Closure) -> Bool {
  (crossings, loop_of) = (closure.weave.crossings, closure.loop_of)

  // The halving loses nothing, and it doesn't matter which of the loops is taken to be on top.
  pair.positive == shared(crossings, loop_of, pair.first, pair.second, false)
    and pair.negative == shared(crossings, loop_of, pair.first, pair.second, true)
    and 2 * pair.number == pair.positive - pair.negative
    and pair.number == passes_over(crossings, loop_of, pair.first, pair.second)
    and pair.number == passes_over(crossings, loop_of, pair.second, pair.first)
}

pub fn linking(closure: Closure, first: Int, second: Int) -> Linking {
  proved require first != second
  claim result.first == first and result.second == second
  claim is_exact(result, closure)

  (crossings, loop_of) = (closure.weave.crossings, closure.loop_of)
  var positive = 0, negative = 0
  for at, crossing in crossings {
    invariant positive == shared(crossings[..at], loop_of, first, second, false)
    invariant negative == shared(crossings[..at], loop_of, first, second, true)
    invariant positive - negative
      == passes_over(crossings[..at], loop_of, first, second)
        + passes_over(crossings[..at], loop_of, second, first)

    if not is_between(crossing, loop_of, first, second) { continue }
    if crossing.symbol.is_inverse { negative += 1 } else { positive += 1 }
  }

  proof either_loop_may_be_on_top(closure, first, second)
  Linking { first, second, positive, negative, number: (positive - negative) / 2 }
}

// Every pair of loops, with the lower number first.
pub fn linkings(closure: Closure) -> List<Linking> {
  claim every pair in result {
    0 <= pair.first < pair.second < closure.loops.size and is_exact(pair, closure)
  }

  // No pair is left out, and since they're in order, none is there twice.
  claim every second in 0..closure.loops.size {
    every first in 0..second { has_pair(result, first, second) }
  }

  claim every at in 1..result.size {
    (result[at - 1].first, result[at - 1].second) < (result[at].first, result[at].second)
  }

  var pairs = List<Linking>()
  for first in 0..closure.loops.size {
    invariant every pair in pairs { pair.first < first }

    for second in first + 1..closure.loops.size {
      invariant every low in 0..first {
        every high in low + 1..closure.loops.size { has_pair(pairs, low, high) }
      }

      invariant every high in first + 1..second { has_pair(pairs, first, high) }

      pairs.push(linking(closure, first, second))
    }
  }

  pairs
}

pub spec fn has_pair(pairs: [Linking], first: Int, second: Int) -> Bool {
  any pair in pairs { pair.first == first and pair.second == second }
}
