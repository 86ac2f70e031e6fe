import ./helpers { Sketch, word, word_of }
import ./moves { find_move }

// How many moves the search takes, after checking that each of them is one.
fn moves_between(from: List<Symbol>, to: List<Symbol>) -> Int? {
  route = [from] + (try bridge(from, to)) + [to]
  for at in 1..route.size { expect find_move(route[at - 1], route[at]) is not none }
  route.size - 1
}

test "a gap is filled by a short route" {
  expect moves_between(word("s1 s2 s1 s2'"), word("s2 s1")) == 2
  expect moves_between(word("e"), word("s1 s2 s2' s1'")) == 2
  expect moves_between(word("s1 s2^2 s1'"), word("s2' s1^2 s2")) == 4
  expect moves_between(word("(s1 s2 s3)^4"), word("(s3 s2 s1)^4")) is not none
}

test "a small gap in a long word is filled" {
  expect moves_between(word("s4^140 s1 s2 s1 s2' s3^140"), word("s4^140 s2 s1 s3^140")) == 2
}

test "the search gives up on braids that it can't join" {
  set_time_limit(120s)
  expect bridge(word("s1 s2"), word("s2 s1")) is none
  expect bridge(word("(s1 s3 s5)^100"), word("(s2 s4 s6)^100")) is none
}

test "any two moves that were made at once are found again" (sketch: Sketch, picks: (u8, u8)) {
  set_time_limit(120s)
  start = word_of(sketch)
  var end = copy start
  for pick in [picks.0, picks.1] {
    choices = neighbors(end, 5, if pick % 4 == 0 { 16 } else { 0 })
    if not choices.is_empty() { end = choices[Int(pick) % choices.size] }
  }

  if end != start { expect moves_between(start, end) is not none }
}
