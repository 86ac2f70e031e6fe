import ./derivation { Derivation }
import ./spelling { typed }

test "blank lines and comments keep their numbers, but aren't steps" {
  lines = Derivation("# σ\n\ns1 # Hopf's half\n = \ns2").lines
  expect lines.map(line => (line.number, line.span.start, line.span.end))
    == [(3, 6, 22), (5, 27, 29)]
}

test "a tilde counts on any line but the first, even one with a mistake, and a lone one is skipped" {
  lines = Derivation("# ~\n~ s1\n~\ns1 # ~\n\\sim s1\n∼ s").lines
  expect lines.map(line => (line.number, line.has_tilde))
    == [(2, false), (4, false), (5, true), (6, true)]
}

test "a line that only looks blank isn't taken for the identity" {
  expect Derivation("s1 s1'\n\u{a0}\n=\u{a0}").lines.size == 1
}

// What a line may hold: a word, a mistake, or nothing to check.
pub table Content | text: Str      | reads_as: Str {
  far             | "s1 s3"        | "s1 s3"
  swapped         | "= s3 s1"      | "s3 s1"
  respelled       | "\t=(σ₁σ₃)¹\r" | "s1 s3"
  other           | "s2"           | "s2"
  identity        | "= e"          | "e"
  one             | "1"            | "e"
  bare_list       | "1 -3 "        | "s1 s3^-1"
  in_braces       | `~ {1}`        | "s1"
  empty_list      | "=[]"          | "e"
  open_list       | "[1,3"         | "mistake"
  typo            | "s1 s"         | "mistake"
  prose           | "đúng"         | "mistake"
  two_equals      | "= ="          | "mistake"
  linked          | "∼ s2"         | "s2"
  two_marks       | "=~"           | "mistake"
  broken_mark     | `\s im`        | "mistake"
  lone_tilde      | "~"            | ""
  lone_sign       | " ∼\u{a0}"     | ""
  lone_latex      | ` \sim `       | ""
  empty           | ""             | ""
  spaces          | " \t\u{a0}\r"  | ""
  waiting         | "\u{a0}= "     | ""
}

pub fn text_of(rows: [(Content, Bool)]) -> Text {
  rows
    .map(((content, has_comment)) => content.text + if has_comment { "# s5 # ê" } else { "" })
    .join("\n")
}

pub fn readings(text: Str) -> List<(Int, Text)> {
  Derivation(text).lines
    .map(line => (Int(line.number), line.word().map(it => typed(it)) else "mistake"))
}

test "each line with something on it is read, in order, and knows where it is" (
  rows: List<(Content, Bool)>,
) {
  text = text_of(rows)
  numbered = List.filled_by(rows.size, at => (at + 1, Text(rows[at].0.reads_as)))
  expect readings(text) == numbered.filter(it => it.1 != "")
  for line in Derivation(text).lines {
    expect text[line.span.start..line.span.end] == text_of([rows[line.number - 1]])
    expect text[..line.span.start].count("\n") == line.number - 1
  }
}
