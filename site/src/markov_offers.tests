import ./derivation_model { Walk }
import ./rule_helpers { Sketch, SmallIndex, word, word_of }
import ./spelling { typed }

fn offered(text: Str) -> List<Text> {
  markov_menu(Derivation(text), 0).map(it => "{it.move.name}: {typed(it.next)}")
}

fn moves_offered(text: Str, at: Int = 0) -> List<MarkovMove> {
  markov_menu(Derivation(text), at).map(it => it.move)
}

test "every Markov move by one symbol is offered" {
  expect offered("s1 s1' s2'") == [
    "rotate: s1^-1 s2^-1 s1",
    "rotate: s2^-1 s1 s1^-1",
    "destabilize: s1 s1^-1",
    "stabilize: s1 s1^-1 s2^-1 s3",
    "stabilize: s1 s1^-1 s2^-1 s3^-1",
    "conjugate: s1 s1 s1^-1 s2^-1 s1^-1",
    "conjugate: s1^-1 s1 s1^-1 s2^-1 s1",
    "conjugate: s2 s1 s1^-1 s2^-1 s2^-1",
    "conjugate: s2^-1 s1 s1^-1 s2^-1 s2",
  ]
  expect offered("s2' s1 s2").has("conjugate: s1") and offered("s1").has("destabilize: e")
  expect offered("e") == ["stabilize: s1", "stabilize: s1^-1"]
}

test "no move is offered that's illegal, changes nothing or passes a limit" {
  expect not moves_offered("s1 s2 s1").has(:destabilize) and not moves_offered("s1^3").has(:rotate)
  expect not moves_offered("s11").has(:stabilize) and moves_offered("s10").has(:stabilize)
  expect moves_offered("s1^299") == [:stabilize, :stabilize]
  expect moves_offered("s2 s1^298 s2'") == [:rotate, :rotate, :conjugate]
  expect moves_offered(each("s1^300", "s", "")) == []
}

test "a change by one symbol is offered if it would be accepted" (
  sketch: Sketch,
  least: SmallIndex,
) {
  (start, size) = (word_of(sketch), sketch.size)
  alone = Derivation(typed(start), least_strands: least)
  var tries = List<List<Symbol>>()
  for symbol in word("s1 s2 s3 s4 s5 (s1 s2 s3 s4 s5)'") {
    tries.extend([start + [symbol], [symbol] + start + [symbol.inverse()]])
  }

  if size >= 1 {
    tries.extend([
      start[1..] + start[..1],
      start[size - 1..] + start[..size - 1],
      copy start[..size - 1],
    ])
  }

  if size >= 2 { tries.push(copy start[1..size - 1]) }
  menu = markov_menu(alone, 0).map(it => it.next)
  expect menu.all(it => tries.has(it))
  for next in tries {
    step = Derivation("{typed(start)}\n~ {typed(next)}", least_strands: alone.strands[0])
    if step.verdicts[0] is :markov(_) { expect menu.has(next) }
  }
}

test "a line that has started afresh keeps a strand that only a later line needed" {
  text = "s1^2\n~ s1\n= s2 s2' s1"
  draft = with_markov_line(Draft { text }, Derivation(text), 1, word("s1 s3"))
  expect draft
    == Draft { text: "s1^2\n~ s1\n= s1 s2 s2^-1\n= s1\n~ s1 s3\n= s2 s2' s1", caret_line: 5 }

  // That takes room for two more crossings.
  expect moves_offered("e\n~ s1^298\n= s2", at: 1).has(:stabilize)
  expect moves_offered("e\n~ s1^299\n= s2", at: 1) == []
}

test "below a list, the lines that keep that strand are lists too" {
  text = "s1^2\n~ -1\n= s2 s2' s1'"
  expect with_markov_line(Draft { text }, Derivation(text), 1, word("s1' s3")).text
    == "s1^2\n~ -1\n= -1 2 -2\n= -1\n~ -1 3\n= s2 s2' s1'"
}

test "whatever is chosen on any line is accepted, and the lines above keep their strands" (
  walk: Walk,
) {
  set_time_limit(120s)
  (draft, before) =
    (Draft { text: walk.text(), least_strands: walk.least_strands }, walk.derivation())
  for at in 0..before.lines.size {
    for offer in markov_menu(before, at) {
      written = with_markov_line(draft, before, at, offer.next)
      after = Derivation(written.text, least_strands: written.least_strands)
      shown = after.position_near(written.caret_line)
      expect after.lines[shown].has_tilde and after.lines[shown].word() == offer.next
      expect after.verdicts[at..shown].all(it => it is :accepted(_) | :markov(_))
      expect after.strands[..at + 1] == before.strands[..at + 1]
    }
  }
}
