part of linking

// Why one loop passes over another as often as under it, counting with signs.
//
// Count the pairs of strands in which one of the first loop's is in a higher row than one of the
// second's. Each crossing between the loops changes that count by one, in step with the difference
// between the two sums. The closure has the same loop in each row at both ends, so the count ends
// where it began, and the difference is zero.
proof fn either_loop_may_be_on_top(closure: Closure, first: Int, second: Int) {
  require first != second
  claim passes_over(closure.weave.crossings, closure.loop_of, first, second)
    == passes_over(closure.weave.crossings, closure.loop_of, second, first)

  (word, loop_of) = (closure.weave.word, closure.loop_of)
  difference_so_far(closure, first, second, word.size)
  rows_follow_strands(word, loop_of)
  prove loops_by_row(word, loop_of) == loop_of
}

proof fn difference_so_far(closure: Closure, first: Int, second: Int, done: Int) {
  require first != second and 0 <= done <= closure.weave.word.size
  claim passes_over(closure.weave.crossings[..done], closure.loop_of, first, second)
      - passes_over(closure.weave.crossings[..done], closure.loop_of, second, first)
    == pairs_above(closure.loop_of, first, second)
      - pairs_above(loops_by_row(closure.weave.word[..done], closure.loop_of), first, second)

  if done == 0 { return }
  (earlier, symbol) = (closure.weave.word[..done - 1], closure.weave.word[done - 1])
  difference_so_far(closure, first, second, done - 1)
  rows_follow_strands(earlier, closure.loop_of)
  swapping_neighbors(loops_by_row(earlier, closure.loop_of), symbol.index, first, second)
}

// The loop that's in each row at the end of `word`.
pub spec fn loops_by_row(word: [Symbol], loop_of: [Int]) -> [Int] {
  claim result.size == loop_of.size

  last = word.last() else return loop_of
  swapped_at(loops_by_row(word[..word.size - 1], loop_of), last.index)
}

pub spec fn swapped_at(rows: [Int], lower: Int) -> [Int] {
  if not (1 <= lower < rows.size) { return rows }
  rows[..lower - 1] + [rows[lower], rows[lower - 1]] + rows[lower + 1..]
}

pub proof fn rows_follow_strands(word: [Symbol], loop_of: [Int]) {
  require every symbol in word { symbol.index < loop_of.size }
  claim every row in 0..loop_of.size {
    loop_of.get(strand_in(word, row)) == loops_by_row(word, loop_of)[row]
  }

  if word.size > 0 { rows_follow_strands(word[..word.size - 1], loop_of) }
}

spec fn pairs_above(rows: [Int], first: Int, second: Int) -> Int {
  top = rows.first() else return 0
  pairs = if top == first { rows[1..].count(it => it == second) } else { 0 }
  pairs + pairs_above(rows[1..], first, second)
}

proof fn swapping_neighbors(rows: [Int], lower: Int, first: Int, second: Int) {
  require 1 <= lower < rows.size and first != second
  claim pairs_above(swapped_at(rows, lower), first, second)
    == pairs_above(rows, first, second)
      - (if rows[lower - 1] == first and rows[lower] == second { 1 } else { 0 })
      + (if rows[lower - 1] == second and rows[lower] == first { 1 } else { 0 })

  if lower > 1 {
    swapping_neighbors(rows[1..], lower - 1, first, second)
    prove swapped_at(rows, lower)[1..] == swapped_at(rows[1..], lower - 1)
  }
}
