// Which moves to offer for a selection, which is the positions of some symbols in a word.
import ./braid { StrandCount, Symbol, fits }
import ./moves { Move, insertion, is_made_by, is_move_at, is_one_move, rewrite_at }

// The move fits the word, and the line that it makes will be accepted.
pub spec fn is_legal(move: Move, word: [Symbol]) -> Bool {
  move.end() <= word.size
    and is_move_at(
      word,
      word[..move.at] + move.replacement + word[move.end()..],
      move.kind,
      move.at,
    )
}

pub spec fn is_rewrite(move: Move, word: [Symbol]) -> Bool {
  move.kind != :insert and is_legal(move, word)
}

// The line that the page writes for a legal move is accepted, and has that move's symbols.
pub proof fn a_legal_move_is_accepted(move: Move, word: [Symbol]) {
  require is_legal(move, word)
  claim if move.apply(word) returns next {
    is_one_move(word, next) and is_made_by(word, next, move)
  }
}

// Every move but the insertions, which are possible anywhere.
pub fn rewrites(word: [Symbol]) -> List<Move> {
  claim every move: Move { result.has(move) == is_rewrite(move, word) }
  claim result.all_distinct(move => move.at)

  var found = List<Move>()
  for at in 0..word.size {
    invariant every move: Move { found.has(move) == (move.at < at and is_rewrite(move, word)) }

    if rewrite_at(word, at) is some(move) { found.push(move) }
  }

  found
}

// `reaches_out` is true if the moves need a neighbor of the selection too.
pub data Offers { moves: List<Move>, reaches_out: Bool }

// The rewrites of just the selected symbols, or if there are none, of any of them.
pub fn offers(word: [Symbol], selected: [Int]) -> Offers {
  claim every move in result.moves { is_legal(move, word) }
  claim every move: Move {
    if is_rewrite(move, word) and is_inside(move, selected) { result.moves.has(move) }
  }

  // The offers only go outside the selection if there's none inside, and then they're all of those
  // that it's part of.
  claim result.reaches_out
    == not any move: Move { is_rewrite(move, word) and is_inside(move, selected) }
  claim every move: Move {
    result.moves.has(move)
      == (is_rewrite(move, word)
        and if result.reaches_out { touches(move, selected) } else { is_inside(move, selected) })
  }

  claim result.moves.all_distinct(move => move.at)

  touching = rewrites(word).filter(move => selected.any(at => move.at <= at < move.end()))
  within = touching.filter(move => is_covered(move, selected))
  if within.is_empty() {
    Offers { moves: touching, reaches_out: true }
  } else {
    Offers { moves: within, reaches_out: false }
  }
}

fn is_covered(move: Move, selected: [Int]) -> Bool {
  claim result == is_inside(move, selected)

  for at in move.at..move.end() {
    if not selected.has(at) { return false }
  }

  true
}

pub spec fn is_inside(move: Move, selected: [Int]) -> Bool {
  every at in move.at..move.at + move.kind.removed { selected.has(at) }
}

pub spec fn touches(move: Move, selected: [Int]) -> Bool {
  any at in selected { move.at <= at < move.at + move.kind.removed }
}

// Each pair of inverses that could go just before position `at`.
pub fn insertions(word: [Symbol], at: Size, strands: StrandCount) -> List<Move> {
  require at <= word.size
  claim every move in result { is_legal(move, word) }
  claim every move: Move { result.has(move) == is_insertion(move, word, at, strands) }

  var found = List<Move>()
  for index in 1..strands {
    found.push(insertion(at, Symbol { index }))
    found.push(insertion(at, Symbol { index, is_inverse: true }))
  }

  found
}

pub spec fn is_insertion(move: Move, word: [Symbol], at: Int, strands: Int) -> Bool {
  move.kind == :insert
    and move.at == at
    and is_legal(move, word)
    and fits(move.replacement, strands)
}

// From one position to another, in either direction, with both included.
pub fn run_between(one: Int, other: Int) -> List<Int> {
  List.filled_by((one - other).abs() + 1, offset => min(one, other) + offset)
}

// A tap grows a selection by a neighbor, takes a symbol off its end, or else starts afresh. So a
// few symbols can be selected without a keyboard or a drag.
pub fn after_tap(selected: [Int], at: Int) -> List<Int> {
  (some(first), some(last)) = (selected.first(), selected.last()) else return [at]
  if at == first or at == last { return selected.filter(it => it != at) }
  if at == first - 1 { return [at] + selected }
  if at == last + 1 { return selected + [at] }
  [at]
}
