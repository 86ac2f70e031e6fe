import ./rule_helpers { Sketch, are_same_braid, word, word_of }

fn found(before: Str, after: Str) -> (Kind, Int)? {
  move = try find_move(word(before), word(after))
  (move.kind, move.at)
}

test "each kind of move is found, at its place" {
  expect found("s3 s1 s1' s2", "s3 s2") == (:cancel, 1)
  expect found("s1' s1", "e") == (:cancel, 0)
  expect found("s1", "s1 s2' s2") == (:insert, 1)
  expect found("s2 s1 s3'", "s2 s3' s1") == (:commute, 1)
  expect found("s3 s1 s2 s1", "s3 s2 s1 s2") == (:slide, 1)
  expect found("s1 s2 s1'", "s2' s1 s2") == (:slide, 0)
}

test "the mistakes that students make aren't moves" {
  (before, after) = each(
    ("s1 s2", "s2 s1"),
    ("s1 s1", "e"),
    ("s1 s2'", "e"),
    ("s1 s2' s1", "s2 s1' s2"),
    ("s1 s2 s1'", "s2 s1 s2'"),
    ("s1 s3 s1", "s3 s1 s3"),
    ("s1 s2 s1'", "s2"),
  )
  expect found(before, after) is none
}

test "no move, or two at once, isn't one move" {
  expect found("s1 s2", "s1 s2") is none
  expect found("s1 s2 s2' s1'", "e") is none
  expect found("s1 s3 s1 s3", "s3 s1 s3 s1") is none
}

test "every rewrite is accepted in both directions, and keeps the braid" (sketch: Sketch) {
  before = word_of(sketch)
  for at in 0..before.size {
    after = (rewrite_at(before, at) else continue).apply(before)
    expect find_move(before, after) is not none and find_move(after, before) is not none
    expect are_same_braid(before, after)
  }
}

test "of all the words of three symbols on four strands, a move only joins equal braids" {
  symbols = word("s1 s2 s3 s1' s2' s3'")
  words = List.filled_by(216, n => [n / 36, n / 6 % 6, n % 6].map(digit => symbols[digit]))
  var slides = 0
  for before in words {
    for after in words {
      move = find_move(before, after) else continue
      expect are_same_braid(before, after)
      if move.kind == :slide { slides += 1 }
    }
  }

  // Two pairs of neighbors, in two orders, with six patterns of signs.
  expect slides == 24
  expect not are_same_braid(word("s1 s2' s1"), word("s2 s1' s2"))
}
