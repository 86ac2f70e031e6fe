import ./spelling { printed, typed, typed_in }

fn symbols(line: Str) -> List<Symbol> { parse(line).map(written => written.symbol) }

fn expanded(line: Str) -> Text { typed(symbols(line)) }

// The problem with a line, and the text that's blamed for it.
fn complaint(line: Str) -> (Problem, Text)? {
  _ = parse(line) catch mistake {
    return (mistake.problem, line[mistake.source.start..mistake.source.end])
  }

  none
}

test "a word can be typed, pasted from a book or pasted from LaTeX" {
  line = each(
    "s1 s2^-1 s11",
    "= s1*s2'*s11",
    "s1s2^(-1)s_11",
    "σ₁σ₂⁻¹σ₁₁",
    "σ1 · σ2^−1 · e · sigma11",
    `\sigma_1\sigma_{2}^{-1}\cdot\sigma_{11}`,
  )
  expect expanded(line) == "s1 s2^-1 s11"
}

test "powers and groups are expanded" {
  expect expanded("s1^3 s2⁻²") == "s1 s1 s1 s2^-1 s2^-1"
  expect expanded("(s1 s2')^2") == "s1 s2^-1 s1 s2^-1"
  expect expanded("(s1 s2' s3)^-1") == "s3^-1 s2 s1^-1"
  expect expanded("((s1 s2)' s3)^-2") == "s3^-1 s1 s2 s3^-1 s1 s2"
}

test "the identity has no symbols" {
  expect symbols(each("e", "ε", "1", " = 1 ", "()", "s1^0", "e^99999999999999999999")).is_empty()
}

test "a lone 1 is the identity among no-break spaces too, but not beside anything else" {
  expect symbols(each("=\u{a0}1", "1\u{a0}", "\t1\r")).is_empty()
  expect complaint("1 s1") == (:not_in_list("s"), "s")
  expect complaint("1^2") == (:not_in_list("^"), "^")
  expect expanded("11") == "s11" and expanded("=\u{a0}1 1") == "s1 s1"
  expect expanded("[1]") == "s1" and expanded("-1") == "s1^-1"
}

test "a word can be a list of numbers, bare or in brackets, after any mark" {
  list = each(`{1,-2,1,-2}`, "[ 1, −2, 1, −2 ]", "1 -2 1 -2", "1 ,-2\t1,\u{a0}-2\r")
  for mark in ["", " = ", "~", "∼ ", `\sim`] { expect expanded(mark + list) == "s1 s2^-1 s1 s2^-1" }
  expect expanded("[10 -11]") == "s10 s11^-1" and expanded("-3") == "s3^-1"
  expect expanded(`{}`) == "e" and expanded("= [ ] ") == "e"
}

test "each number remembers its own text, with its sign" {
  line = "∼ [2,−10  3 ]"
  expect parse(line).map(it => Text(line[it.source.start..it.source.end])) == ["2", "−10", "3"]
}

test "a mistake in a list is named and located" {
  expect complaint("2 0 3") == (:bad_number, "0")
  expect complaint("2 12") == (:bad_number, "12")
  expect complaint("121") == (:bad_number, "121")
  expect complaint("[-0]") == (:bad_number, "-0")
  expect complaint("99999999999999999999") == (:bad_number, "99999999999999999999")
  expect complaint("2-3") == (:not_in_list("-"), "-")
  for line in ["2,,3", "[2,3,]", `{2,}`, "2,"] { expect complaint(line) == (:missing_number, ",") }
  for line in ["-", "2 - 3", "--2", "-s1"] { expect complaint(line) == (:missing_number, "-") }
  expect complaint("[,2]") == (:not_in_list(","), ",")
  expect complaint("= [2,3") == (:unclosed_group, "[2,3")
  expect complaint(`{`) == (:unclosed_group, `{`)
  expect complaint("[2,3}") == (:not_in_list("}"), "}")
  expect complaint("2 3]") == (:not_in_list("]"), "]")
  expect complaint("[2,3]^2") == (:not_in_list("^"), "^")
  for line in ["[[2]]", "[2] [3]"] { expect complaint(line) == (:not_in_list("["), "[") }
  for line in ["2 s3", "2, s3", "[s3]"] { expect complaint(line) == (:not_in_list("s"), "s") }
  expect complaint("s2 3") == (:unexpected("3"), "3")
  expect complaint("(2 3)") == (:unexpected("2"), "2")
  expect complaint("2 4 = 4 2") == (:second_mark("="), "=")
}

test "a list has at most 300 numbers" {
  (opener, closer) = each(("", ""), ("[", "]"))
  expect symbols("{opener}{"2 ".repeat(300)}{closer}").size == 300
  expect complaint("{opener}{"2 ".repeat(301)}{closer}") == (:too_long, "2")
  expect complaint("{opener}{"2,".repeat(300)}-3,4{closer}") == (:too_long, "-3")
}

test "the start of a half-typed list can be read" {
  for line in ["[1, -2", "[1, -2,", "1 -2 -", `{1,-2,0,3}`, "[1 -2]^2", "~ 1 -2 s3"] {
    expect typed(readable_start(line)) == "s1 s2^-1"
  }

  expect typed(readable_start("1 -")) == "s1" and typed(readable_start("[")) == "e"
  expect readable_start("2 ".repeat(400)).size == 300
}

test "each symbol remembers the text that it came from" {
  line = "σ₁² (s2 s3')^-1"
  sources = parse(line).map(written => Text(line[written.source.start..written.source.end]))
  expect sources == ["σ₁²", "σ₁²", "s3'", "s2"]
}

test "a mistake is named and located" {
  expect complaint("s1 đ") == (:unexpected("đ"), "đ")
  expect complaint("s1 1") == (:unexpected("1"), "1")
  expect complaint("s1^2^3") == (:unexpected("^"), "^")
  expect complaint("s1)") == (:unexpected(")"), ")")
  expect complaint("s1 · · · s5") == (:missing_symbol, "· ·")
  expect complaint("(s1*) s2") == (:missing_symbol, "*")
  expect complaint("s1 s") == (:missing_index, "s")
  expect complaint("s0") == (:bad_index, "s0")
  expect complaint("s12") == (:bad_index, "s12")
  expect complaint("s2 s1^-") == (:missing_power, "s1^-")
  expect complaint("s2 (s1") == (:unclosed_group, "(s1")
  expect complaint("s1 = s1") == (:second_mark("="), "=")
}

test "a line may begin with a tilde in place of an equals sign, and has no other" {
  tilde = each("~", "∼", `\sim`)
  expect expanded(" {tilde} s1^2") == "s1 s1" and expanded("{tilde}1") == "e"
  expect starts_with_tilde("\u{a0}{tilde}s1") and not starts_with_tilde(`\sigma_1`)
  for line in ["s1 {tilde} s2", "= {tilde} s2", "~{tilde} s2"] {
    expect complaint(line) == (:second_mark(tilde), tilde)
  }
}

test "the start of a half-typed word can be read" {
  expect typed(readable_start("s1 s2^2 s")) == "s1 s2 s2"
  expect typed(readable_start("s3 (s1 (s2 x")) == "s3"
  expect typed(readable_start("s3 * x")) == "s3"
  expect typed(readable_start(each("= x", "= *", `\,`, ""))) == "e"
}

test "a word has at most 300 symbols, however it's written" {
  expect symbols("(s1 s2)^150").size == 300
  expect complaint("(s1 s2)^150 s1") == (:too_long, "s1")
  expect complaint("s1^99999999999999999999") == (:too_long, "s1^99999999999999999999")
  expect complaint("((s1^300)^300)^300") == (:too_long, "(s1^300)^300")
  expect complaint("(".repeat(5000)) is some((:too_deep, _))
}

test "brackets go 39 deep, and any number may stand side by side" {
  expect expanded("{"(".repeat(39)}s1 s2{")'".repeat(39)}") == "s2^-1 s1^-1"
  expect complaint("{"(".repeat(40)}s1{")".repeat(40)}") is some((:too_deep, _))
  expect symbols("((s1))".repeat(300)).size == 300
}

test "a word that's written out reads back the same" (word: List<Symbol>) {
  if word.size > max_crossings { return }
  expect symbols(typed(word)) == word
  expect symbols(printed(word)) == word
  for style in Style.all { expect symbols(typed_in(style, word)) == word }
}

test "so does every word of up to two symbols, in every style" {
  alphabet = symbols("1 2 3 4 5 6 7 8 9 10 11").flat_map(it => [it, it.inverse()])
  for style in Style.all {
    expect symbols(typed_in(style, [])).is_empty()
    for first in alphabet {
      expect symbols(typed_in(style, [first])) == [first]
      for second in alphabet {
        expect symbols(typed_in(style, [first, second])) == [first, second]
      }
    }
  }
}

test "any text is read, or blamed on a part of itself" (pieces: List<u8>, noise: Text) {
  choices = ["s", "σ", "1", "₂", "^", "-", "⁻", "²", "(", ")", "\{", "}", "_", "'", " ", "e", "="]
  _ = complaint(pieces.map(piece => choices[Int(piece) % choices.size]).join(""))
  _ = complaint(noise)
  _ = readable_start(noise)
}
