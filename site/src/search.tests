import ./derivation { Derivation }
import ./new_lines { with_lines_below }
import ./rule_helpers { Sketch, word, word_of }
import ./spelling { typed }

// How many moves the search takes, after checking that each of them is one.
fn moves_between(from: List<Symbol>, to: List<Symbol>) -> Int? {
  route = [from] + (try bridge(from, to)) + [to]
  for at in 1..route.size { expect find_move(route[at - 1], route[at]) is not none }
  route.size - 1
}

test "a gap is filled by a short route" {
  expect moves_between(word("s1 s2 s1 s2'"), word("s2 s1")) == 2
  expect moves_between(word("e"), word("s1 s2 s2' s1'")) == 2
  expect moves_between(word("s1 s2^2 s1'"), word("s2' s1^2 s2")) == 4
  expect moves_between(word("(s1 s2 s3)^4"), word("(s3 s2 s1)^4")) is not none
}

test "a small gap in a long word is filled" {
  expect moves_between(word("s4^140 s1 s2 s1 s2' s3^140"), word("s4^140 s2 s1 s3^140")) == 2
}

test "the search gives up on braids that it can't join" {
  set_time_limit(120s)
  expect bridge(word("s1 s2"), word("s2 s1")) is none
  expect bridge(word("(s1 s3 s5)^100"), word("(s2 s4 s6)^100")) is none
}

test "any two moves that were made at once are found again" (sketch: Sketch, picks: (u8, u8)) {
  set_time_limit(120s)
  start = word_of(sketch)
  var end = copy start
  for pick in [picks.0, picks.1] {
    choices = neighbors(end, 5, if pick % 4 == 0 { 16 } else { 0 })
    if not choices.is_empty() { end = choices[Int(pick) % choices.size] }
  }

  if end != start { expect moves_between(start, end) is not none }
}

// The text with its first gap filled, after checking each new step and each old line's strands.
fn filled(text: Str) -> Text? {
  before = Derivation(text)
  :gap(step) = before.conclusion() else return text
  [from, to] = [step, step + 1].map(at => Braid {
    word: before.lines[at].word() else [],
    strands: before.strands[at],
  }) else return none

  added = try missing_lines(Gap { from, to, has_tilde: before.lines[step + 1].has_tilde })
  written = with_lines_below(text, before.lines[step], added)
  after = Derivation(written)
  expect after.verdicts[step..step + added.size + 1].all(it => not it.is_gap())
  expect after.strands[..step + 1] + after.strands[step + 1 + added.size..] == before.strands
  for at, line in added {
    expect line.has_tilde == (after.verdicts[step + at] is :markov(_))
  }

  written
}

test "a gap into a tilde is filled, with tildes just where they're needed" {
  expect filled("(s1 s2)^2\n~ s1^3") == "(s1 s2)^2\n= s1 s1 s2 s1\n~ s1 s1 s1 s2\n~ s1^3"
  expect filled("s1 s2^-1 s3\n~ e") == "s1 s2^-1 s3\n~ s1 s2^-1\n~ s1\n~ e"
  expect filled("s1 s2 s1 s2'\n~ s2 s1") == "s1 s2 s1 s2'\n= s2 s1 s2 s2^-1\n~ s2 s1"
  expect filled("e\n~ s3 s2' s1") is not none
  expect filled("s2 s1^299\n~ s1^299") is not none and filled("s2 s1^100 s3\n~ s1^100") is not none
}

test "a gap is filled in the notation of the line above it" {
  expect filled("[1 -2 3]\n~ e") == "[1 -2 3]\n~ [1, -2]\n~ [1]\n~ e"
  expect filled("1 -2 3\n~ []") == "1 -2 3\n~ 1 -2\n~ [1]\n~ []"
  expect filled("s1 s2^-1 s3\n~ []") == "s1 s2^-1 s3\n~ s1 s2^-1\n~ s1\n~ []"
}

test "strands that only other lines need are the same after the search" {
  expect filled("s1 s2 s2'\n= s1\n~ s3 s1") is not none
  expect filled("s3 s1\n~ s1\n= s1 s2 s2'") is not none
}

test "the search gives up sooner than change a line's strands, or make a Markov move with no tilde" {
  set_time_limit(120s)
  expect filled(each("s1 s2 s3 s3' s2'\n~ s1", "s1^3\n~ s1^-3", "s1 s2\n= s2 s1")) is none
  expect filled("s1 s2\n~ s1\n= s1 s2 s2'") is none
}

test "any two Markov moves that were made at once are found again" (
  sketch: Sketch,
  picks: (u8, u8),
) {
  set_time_limit(120s)
  start = word_of(sketch)
  var end = Braid { word: start, strands: strands_needed(start) }
  for pick in [picks.0, picks.1] {
    choices = markov_neighbors(end, 16, Explored(end))
    end = choices[Int(pick) % choices.size]
  }

  // With a strand that its word doesn't need, the last line would stand for another link.
  if end.strands != strands_needed(end.word) { return }
  expect filled("{typed(start)}\n~ {typed(end.word)}") is not none
}
