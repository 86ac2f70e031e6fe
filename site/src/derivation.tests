import ./helpers { Sketch, word, word_of }
import ./spelling { typed }

fn verdicts(text: Str) -> List<Text> {
  Derivation(text).verdicts.map(verdict => match verdict {
    :accepted(move) => "{move.kind.name} at {move.at}"
    :markov(move) => move.name
    :restated => "restated"
    :rejected(:no_move) => "rejected"
    :rejected(reason) => reason.name
    :unchecked => "unchecked"
  })
}

test "each step is judged against the line before it" {
  text = "s1 s2 s1 s2'\n= s2 s1 s2 s2'\n= s2 s1\n= (s2 s1)^1"
  expect verdicts(text) == ["slide at 0", "cancel at 2", "restated"]
  expect Derivation(text).conclusion() == :equal(2)
}

test "a step between equal braids is rejected if it takes two moves, and later steps still count" {
  text = "s1 s2 s1 s2'\ns2 s1\ns2 s1 s1 s1'"
  expect verdicts(text) == ["rejected", "insert at 2"]
  expect Derivation(text).conclusion() == :gap(0)
}

test "a line that can't be read isn't stepped over" {
  text = "s1 s3\ns3 s1\ns3 x\ns1 s3"
  expect verdicts(text) == ["commute at 0", "unchecked", "unchecked"]
  expect Derivation(text).conclusion() == :gap(1)
}

test "blank lines and comments keep their numbers, but aren't steps" {
  lines = Derivation("# σ\n\ns1 # Hopf's half\n = \ns2").lines
  expect lines.map(line => (line.number, line.span.start, line.span.end))
    == [(3, 6, 22), (5, 27, 29)]
  expect lines[0].comment == "Hopf's half"
}

test "a tilde counts on any line but the first, even one with a mistake, and a lone one is skipped" {
  lines = Derivation("# ~\n~ s1\n~\ns1 # ~\n\\sim s1\n∼ s").lines
  expect lines.map(line => (line.number, line.has_tilde))
    == [(2, false), (4, false), (5, true), (6, true)]
}

test "one line, or none, concludes nothing" {
  expect Derivation(each("", "s1", "x")).conclusion() == :no_steps
}

test "the line with the most strands decides for them all" {
  expect Derivation("s1\ns1 s4 s4'\ns9 x").strands == [5, 5, 5]
}

test "a step into a tilde may be a Markov move, and the strands follow it" {
  text = "s1\n~ s1 s2^-1\n∼ (s2 s1) s1 s2^-1 (s2 s1)^-1\n\\sim s1 s2^-1\n~ s1\n~ e"
  expect verdicts(text) == ["stabilize", "conjugate", "conjugate", "destabilize", "destabilize"]
  expect Derivation(text).strands == [2, 3, 3, 3, 2, 1]
  expect Derivation(text).conclusion() == :same_link(5)
}

test "a step into a tilde that needs no Markov move still shows the same braid" {
  text = "s1 s3\n~ s3 s1\n~ (s3 s1)\n~ s3 s3' s3 s1"
  expect verdicts(text) == ["commute at 0", "restated", "insert at 0"]
  expect Derivation(text).conclusion() == :equal(2)
  expect verdicts("e\n= s1 s1'\n~ e") == ["insert at 0", "cancel at 0"]
  expect verdicts("s1^3\n~ s1^3") == ["restated"]
}

test "a tilde doesn't let in what only looks like a Markov move" {
  (text, strands) = each(
    ("s1^2\n~ s1", [2, 2]),
    ("s2 s1 s2\n~ s2 s1", [3, 3]),
    ("s1^3\n~ s1^3 s3", [2, 4]),
    ("s1 s2 s1\n~ s1^2", [3, 2]),
    ("s1^3 s2 s3\n~ s1^3", [4, 2]),
  )
  expect verdicts(text) == ["rejected"] and Derivation(text).strands == strands
}

test "a strand that no symbol crosses still counts in a Markov move" {
  expect verdicts("s1 s2 s2^-1\n= s1\n~ s1 s2") == ["cancel at 1", "rejected"]
  expect verdicts("s1 s2 s2^-1\n= s1\n~ s1 s3") == ["cancel at 1", "stabilize"]
}

test "no other move brings in a strand" {
  text = "s1^3 s2\n~ s1^3\n{each("= s1^3 s2 s2'", "~ s1^3 s2 s2'", "~ s2 s1^3 s2'")}"
  expect verdicts(text) == ["destabilize", "lacks_strand"] and Derivation(text).strands == [3, 2, 3]
}

test "a Markov move with no tilde is rejected, and told so just if a tilde would do" {
  expect verdicts(each("s1 s2\ns2 s1", "s1^3\n= s1^3 s2", "s1 s2\ns1")) == ["lacks_tilde"]
  expect Derivation("s1^3\n= s1^3 s2").strands == [3, 3]
  expect verdicts(each("s1 s2\ns2", "s1\ns2 s1 s2'")) == ["rejected"]
  expect verdicts("s1 s2\ns1\ns3") == ["lacks_tilde", "rejected"]
  expect verdicts("s3\ns1 s2\ns1") == ["rejected", "rejected"]
  expect Derivation("s1 s2\ns1", least_strands: 4).verdicts == [:rejected(:no_move)]
}

test "after a gap a tilde starts afresh, and any other line keeps the strands above or adds more" {
  expect Derivation("s5\n~ s1\n= s2\n~ s1^2\n~ s1^2 s2\n= e\n= s4").strands == [6, 3, 3, 2, 3, 3, 5]
  expect Derivation("s1\n~ x\ns2", least_strands: 7).strands == [7, 3, 3]
}

test "a piece of text selects every symbol that it stands for" {
  line = Derivation("s1\ns3 (s1 s2)^2").lines[1]
  expect line.symbols_in(Span { start: 7, end: 9 }) == [1, 3]
  expect line.symbols_in(Span { start: 4, end: 8 }) == [0, 1, 3]
  expect line.symbols_in(Span { start: 8, end: 8 }) == []
}

test "a line that only looks blank isn't taken for the identity" {
  expect Derivation("s1 s1'\n\u{a0}\n=\u{a0}").lines.size == 1
}

// What a line may hold: a word, a mistake, or nothing to check.
table Content | text: Str      | reads_as: Str {
  far         | "s1 s3"        | "s1 s3"
  swapped     | "= s3 s1"      | "s3 s1"
  respelled   | "\t=(σ₁σ₃)¹\r" | "s1 s3"
  other       | "s2"           | "s2"
  identity    | "= e"          | "e"
  one         | "1"            | "e"
  bare_list   | "1 -3 "        | "s1 s3^-1"
  in_braces   | `~ {1}`        | "s1"
  empty_list  | "=[]"          | "e"
  open_list   | "[1,3"         | "mistake"
  typo        | "s1 s"         | "mistake"
  prose       | "đúng"         | "mistake"
  two_equals  | "= ="          | "mistake"
  linked      | "∼ s2"         | "s2"
  two_marks   | "=~"           | "mistake"
  broken_mark | `\s im`        | "mistake"
  lone_tilde  | "~"            | ""
  lone_sign   | " ∼\u{a0}"     | ""
  lone_latex  | ` \sim `       | ""
  empty       | ""             | ""
  spaces      | " \t\u{a0}\r"  | ""
  waiting     | "\u{a0}= "     | ""
}

fn text_of(rows: [(Content, Bool)]) -> Text {
  rows
    .map(((content, has_comment)) => content.text + if has_comment { "# s5 # ê" } else { "" })
    .join("\n")
}

fn readings(text: Str) -> List<(Int, Text)> {
  Derivation(text).lines
    .map(line => (Int(line.number), line.word().map(it => typed(it)) else "mistake"))
}

test "each line with something on it is read, in order, and knows where it is" (
  rows: List<(Content, Bool)>,
) {
  text = text_of(rows)
  numbered = List.filled_by(rows.size, at => (at + 1, Text(rows[at].0.reads_as)))
  expect readings(text) == numbered.filter(it => it.1 != "")
  for line in Derivation(text).lines {
    expect text[line.span.start..line.span.end] == text_of([rows[line.number - 1]])
    expect text[..line.span.start].count("\n") == line.number - 1
  }
}

test "words that are written below a line read back there, and leave the other lines alone" (
  rows: List<(Content, Bool)>,
  sketches: List<(Sketch, Bool)>,
  pick: u8,
) {
  text = text_of(rows)
  added = sketches.map(((sketch, has_tilde)) => NewLine { word: word_of(sketch), has_tilde })
  lines = Derivation(text).lines
  if lines.is_empty() { return }

  at = Int(pick) % lines.size
  (before, after) = (readings(text), readings(lines[at].followed_by(added, text)))
  expect after.map(it => it.1)
    == before[..at + 1].map(it => it.1)
      + added.map(it => typed(it.word))
      + before[at + 1..].map(it => it.1)
}

// The line that's written for `next` below the only line of `text`.
fn written_below(text: Str, next: Str) -> Text {
  Derivation(text).lines[0].followed_by([NewLine { word: word(next) }], text).lines()[1]
}

test "a line is written in the notation of the line above" {
  (above, pair, identity) = each(
    ("[2 -2] # x", "= [1, -11]", "= []"),
    (`~ {}`, `= {1, -11}`, `= {}`),
    ("= 2,-2", "= 1 -11", "= e"),
    ("−1", "= 1 -11", "= e"),
    ("s1 # [1]", "= s1 s11^-1", "= e"),
    ("e", "= s1 s11^-1", "= e"),
    ("1 # 2", "= s1 s11^-1", "= e"),
  )
  expect written_below(above, "s1 s11'") == pair and written_below(above, "e") == identity
}

test "below a bare list, only σ₁ alone gets brackets, since a lone 1 is the identity" {
  expect ["s1", "s1'", "s2", "s11", "s1^2"].map(it => written_below("1 2", it))
    == ["= [1]", "= -1", "= 2", "= 11", "= 1 1"]
}

test "a false step is found at the end of a long derivation" {
  text = "s1 s3\n\ns3 s1\n".repeat(500)
  expect Derivation(text).conclusion() == :equal(999)
  expect Derivation("{text}s1").conclusion() == :gap(999)
}
