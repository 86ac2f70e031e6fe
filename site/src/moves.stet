// The permitted moves, and the check that one word follows from another by just one of them.
import ./braid { Symbol }

pub table Kind | removed: Size | added: Size {
  cancel       | 2             | 0
  commute      | 2             | 2
  slide        | 3             | 3
  insert       | 0             | 2
}

// Replaces `kind.removed` symbols, starting at `at`, with `replacement`.
pub data Move { kind: Kind, at: Size, replacement: List<Symbol> }

// The definition that the code is held to: `left = right` is one of the braid relations.
pub spec fn is_relation(kind: Kind, left: [Symbol], right: [Symbol]) -> Bool {
  match kind {
    :cancel => are_inverses(left) and right.size == 0
    :insert => left.size == 0 and are_inverses(right)
    :commute => are_far_apart(left) and right == [left[1], left[0]]
    :slide => is_braid_relation(left, right)
  }
}

spec fn are_inverses(pair: [Symbol]) -> Bool {
  pair.size == 2 and pair[0].index == pair[1].index and pair[0].is_inverse != pair[1].is_inverse
}

spec fn are_far_apart(pair: [Symbol]) -> Bool {
  pair.size == 2 and (pair[0].index >= pair[1].index + 2 or pair[1].index >= pair[0].index + 2)
}

// σᵢᵃ σⱼᵇ σᵢᶜ = σⱼᶜ σᵢᵇ σⱼᵃ for neighbors i and j, when b equals a or c. These are the six ways to
// cut σᵢσⱼσᵢ = σⱼσᵢσⱼ into two halves of three symbols.
spec fn is_braid_relation(left: [Symbol], right: [Symbol]) -> Bool {
  if left.size != 3 or right.size != 3 { return false }
  (i, j) = (left[0].index, left[1].index)
  (a, b, c) = (left[0].is_inverse, left[1].is_inverse, left[2].is_inverse)

  (j == i + 1 or i == j + 1)
    and left[2].index == i
    and (b == a or b == c)
    and right[0].index == j
    and right[1].index == i
    and right[2].index == j
    and right[0].is_inverse == c
    and right[1].is_inverse == b
    and right[2].is_inverse == a
}

// The two words are the same, apart from the two sides of one relation that starts at `at`.
pub spec fn is_move_at(before: [Symbol], after: [Symbol], kind: Kind, at: Int) -> Bool {
  0 <= at
    and at + kind.removed <= before.size
    and at + kind.added <= after.size
    and before[..at] == after[..at]
    and before[at + kind.removed..] == after[at + kind.added..]
    and is_relation(kind, before[at..at + kind.removed], after[at..at + kind.added])
}

pub spec fn is_one_move(before: [Symbol], after: [Symbol]) -> Bool {
  any at in 0..=before.size {
    any kind: Kind { is_move_at(before, after, kind, at) }
  }
}

// All that `move` says is true of the step, including which symbols stand in the second word.
pub spec fn is_made_by(before: [Symbol], after: [Symbol], move: Move) -> Bool {
  is_move_at(before, after, move.kind, move.at)
    and after[move.at..move.at + move.kind.added] == move.replacement
}

// Where the symbols that the move replaces end.
pub fn Move.end(self) -> Int { @at + @kind.removed }

pub fn Move.apply(self, word: [Symbol]) -> List<Symbol> {
  require @end() <= word.size

  word[..@at] + @replacement + word[@end()..]
}

// The move that rewrites symbols starting at `at`. There's never more than one.
pub fn rewrite_at(word: [Symbol], at: Size) -> Move? {
  claim if result is some(move) {
    move.at == at
      and move.kind != :insert
      and move.end() <= word.size
      and is_relation(move.kind, word[at..move.end()], move.replacement)
  }

  (first, second) = (try word.get(at), try word.get(at + 1))
  distance = (first.index - second.index).abs()
  if second == first.inverse() { return Move { kind: :cancel, at, replacement: [] } }
  if distance >= 2 {
    return Move { kind: :commute, at, replacement: [second, first] }
  }

  third = try word.get(at + 2)

  // If the signs alternate, each strand is over one of the others and under the other one, so none
  // is free to slide.
  is_woven = first.is_inverse != second.is_inverse and second.is_inverse != third.is_inverse
  if distance != 1 or third.index != first.index or is_woven { return none }

  replacement: List<Symbol> = [
    Symbol { ..third, index: second.index },
    Symbol { ..second, index: first.index },
    Symbol { ..first, index: second.index },
  ]
  Move { kind: :slide, at, replacement }
}

// The move that inserts `first` and then its inverse.
pub fn insertion(at: Size, first: Symbol) -> Move {
  Move { kind: :insert, at, replacement: [first, first.inverse()] }
}

// The move that turns one word into the other, if there is one.
pub fn find_move(before: [Symbol], after: [Symbol]) -> Move? {
  claim (result is not none) == is_one_move(before, after)
  claim if result is some(move) { is_made_by(before, after, move) }

  for at in 0..before.size + 1 {
    if move_at(before, after, at) is some(move) { return move }
  }

  none
}

fn move_at(before: [Symbol], after: [Symbol], at: Size) -> Move? {
  require at <= before.size
  claim if result is some(move) { move.at == at and is_made_by(before, after, move) }
  claim if result is none {
    every kind: Kind { not is_move_at(before, after, kind, at) }
  }

  move = if after.size > before.size {
    insertion(at, try after.get(at))
  } else {
    try rewrite_at(before, at)
  }

  if move.apply(before) == after { move } else { none }
}
