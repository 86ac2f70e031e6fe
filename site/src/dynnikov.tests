// The coordinates are a definition, so no proof would notice if they were copied out wrongly.
import ./rule_helpers { are_same_braid, word }

// Each word of four of these symbols.
fn words_of(line: Str) -> List<List<Symbol>> {
  symbols = word(line)
  List.filled_by(256, n => [n / 64, n / 16 % 4, n / 4 % 4, n % 4].map(digit => symbols[digit]))
}

test "the coordinates join just the words that Artin's action joins" {
  set_time_limit(120s)
  words = words_of(each("s1 s2 s1' s2'", "s1 s2' s3 s4"))
  at = each(0..256)
  for other in words[..at] {
    is_equal = are_same_braid(words[at], other)
    claim is_same_braid(words[at], other) == is_equal
  }
}

test "they tell apart braids whose strands end alike and whose signs add up alike" {
  (one, other) = each(("s1 s2' s1", "s2 s1' s2"), ("(s1 s2')^3", "e"), ("s11^2", "s10^2"))
  (first, second) = (word(one), word(other))
  claim not is_same_braid(first, second)
}
