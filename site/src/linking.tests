import ./moves
import ./rule_helpers { Sketch, word, word_of }
import ./weave { Weave }

fn closed(line: Str, strands: Int) -> Closure { Closure(Weave(word(line), strands)) }

fn numbers(closure: Closure) -> List<Int> { linkings(closure).map(pair => pair.number) }

test "well-known links have the right linking numbers" {
  expect numbers(closed("s1^3", 2)) == []
  expect numbers(closed("s1^2", 2)) == [1]
  expect numbers(closed("s1^-4", 2)) == [-2]
  expect numbers(closed("(s1 s2)^3", 3)) == [1, 1, 1]
  expect numbers(closed("(s1 s2')^3", 3)) == [0, 0, 0]
  expect numbers(closed("s1^2 s2^-6", 3)) == [1, 0, -3]
}

test "the Whitehead link's crossings cancel, and its loop's crossing with itself isn't counted" {
  expect linkings(closed("s1 s2' s1 s2' s1", 3))
    == [Linking { first: 0, second: 1, positive: 2, negative: 2, number: 0 }]
}

test "a move changes neither the loops nor how they're linked" (sketch: Sketch) {
  before = Closure(Weave(word_of(sketch), 5))
  for at in 0..sketch.size {
    move = moves.rewrite_at(before.weave.word, at) else continue
    after = Closure(Weave(move.apply(before.weave.word), 5))
    expect after.loops == before.loops and numbers(after) == numbers(before)
  }
}
