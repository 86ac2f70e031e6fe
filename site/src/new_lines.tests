import ./derivation { Derivation }
import ./line { Content, readings, text_of }
import ./rule_helpers { Sketch, word, word_of }
import ./spelling { typed }

test "words that are written below a line read back there, and leave the other lines alone" (
  rows: List<(Content, Bool)>,
  sketches: List<(Sketch, Bool)>,
  pick: u8,
) {
  text = text_of(rows)
  added = sketches.map(((sketch, has_tilde)) => NewLine { word: word_of(sketch), has_tilde })
  lines = Derivation(text).lines
  if lines.is_empty() { return }

  at = Int(pick) % lines.size
  (before, after) = (readings(text), readings(with_lines_below(text, lines[at], added)))
  expect after.map(it => it.1)
    == before[..at + 1].map(it => it.1)
      + added.map(it => typed(it.word))
      + before[at + 1..].map(it => it.1)
}

// The line that's written for `next` below the only line of `text`.
fn written_below(text: Str, next: Str) -> Text {
  with_lines_below(text, Derivation(text).lines[0], [NewLine { word: word(next) }]).lines()[1]
}

test "a line is written in the notation of the line above" {
  (above, pair, identity) = each(
    ("[2 -2] # x", "= [1, -11]", "= []"),
    (`~ {}`, `= {1, -11}`, `= {}`),
    ("= 2,-2", "= 1 -11", "= e"),
    ("−1", "= 1 -11", "= e"),
    ("s1 # [1]", "= s1 s11^-1", "= e"),
    ("e", "= s1 s11^-1", "= e"),
    ("1 # 2", "= s1 s11^-1", "= e"),
  )
  expect written_below(above, "s1 s11'") == pair and written_below(above, "e") == identity
}

test "below a bare list, only σ₁ alone gets brackets, since a lone 1 is the identity" {
  expect ["s1", "s1'", "s2", "s11", "s1^2"].map(it => written_below("1 2", it))
    == ["= [1]", "= -1", "= 2", "= 11", "= 1 1"]
}
