// Which moves to offer for a selection, which is the positions of some symbols in a word.
import ./braid { StrandCount, Symbol }
import ./moves { Move, insertion, is_move_at, rewrite_at }

// The move fits the word, and the line that it makes will be accepted.
pub spec fn is_legal(move: Move, word: [Symbol]) -> Bool {
  move.end() <= word.size
    and is_move_at(
      word,
      word[..move.at] + move.replacement + word[move.end()..],
      move.kind,
      move.at,
    )
}

// Every move but the insertions, which are possible anywhere.
pub fn rewrites(word: [Symbol]) -> List<Move> {
  claim every move: Move {
    result.has(move) == (move.kind != :insert and is_legal(move, word))
  }

  var found = List<Move>()
  for at in 0..word.size {
    invariant every move: Move {
      found.has(move) == (move.at < at and move.kind != :insert and is_legal(move, word))
    }

    if rewrite_at(word, at) is some(move) { found.push(move) }
  }

  found
}

// `reaches_out` is true if the moves need a neighbor of the selection too.
pub data Offers { moves: List<Move>, reaches_out: Bool }

// The rewrites of just the selected symbols, or if there are none, of any of them.
pub fn offers(word: [Symbol], selected: [Int]) -> Offers {
  claim every move in result.moves { is_legal(move, word) }
  claim every move: Move {
    if move.kind != :insert and is_legal(move, word) and is_inside(move, selected) {
      result.moves.has(move)
    }
  }

  touching = rewrites(word).filter(move => selected.any(at => move.at <= at < move.end()))
  within = touching.filter(move => is_covered(move, selected))
  if within.is_empty() {
    Offers { moves: touching, reaches_out: true }
  } else {
    Offers { moves: within, reaches_out: false }
  }
}

fn is_covered(move: Move, selected: [Int]) -> Bool {
  claim result == is_inside(move, selected)

  for at in move.at..move.end() {
    if not selected.has(at) { return false }
  }

  true
}

pub spec fn is_inside(move: Move, selected: [Int]) -> Bool {
  every at in move.at..move.at + move.kind.removed { selected.has(at) }
}

// Each pair of inverses that could go just before position `at`.
pub fn insertions(word: [Symbol], at: Size, strands: StrandCount) -> List<Move> {
  require at <= word.size
  claim every move in result { is_legal(move, word) }

  var found = List<Move>()
  for index in 1..strands {
    found.push(insertion(at, Symbol { index }))
    found.push(insertion(at, Symbol { index, is_inverse: true }))
  }

  found
}

// From one position to another, in either direction, with both included.
pub fn run_between(one: Int, other: Int) -> List<Int> {
  List.filled_by((one - other).abs() + 1, offset => min(one, other) + offset)
}

// A tap grows a selection by a neighbor, takes a symbol off its end, or else starts afresh. So a
// few symbols can be selected without a keyboard or a drag.
pub fn after_tap(selected: [Int], at: Int) -> List<Int> {
  (some(first), some(last)) = (selected.first(), selected.last()) else return [at]
  if at == first or at == last { return selected.filter(it => it != at) }
  if at == first - 1 { return [at] + selected }
  if at == last + 1 { return selected + [at] }
  [at]
}
