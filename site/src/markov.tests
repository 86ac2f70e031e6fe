import ./rule_helpers { word }

fn found(before: Str, after: Str, strands: StrandCount) -> MarkovMove? {
  find_markov_move(word(before), word(after), strands)
}

test "any start of a word can be rotated to its end" {
  expect found("s1 s2 s3' s1", each("s2 s3' s1 s1", "s3' s1 s1 s2", "s1 s1 s2 s3'"), 4) == :rotate
  expect found("s1 s2 s3", each("s3 s2 s1", "s2 s3 s1'", "s2 s3", "s1 s2 s3"), 5) is none
}

test "any word can conjugate, in either direction, but its inverse is read backward" {
  (inner, outer) = each(("s1", "s2' s1 s2"), ("s1", "s2 s3 s1 s3' s2'"), ("e", "s1 s2 s2' s1'"))
  expect found(inner, outer, 4) == :conjugate and found(outer, inner, 4) == :conjugate
  expect found("s1", each("s2 s3 s1 s2' s3'", "s2 s1 s2", "s2 s1 s1 s2'", "s1"), 4) is none
}

test "stabilizing crosses just the new strand, at the end, and destabilizing is the reverse" {
  (shorter, longer, strands) = each(("e", "s1'", 1), ("s1^3", "s1^3 s2", 2), ("s1", "s1 s3'", 3))
  expect found(shorter, longer, strands) == :stabilize
  expect found(longer, shorter, strands + 1) == :destabilize
  expect found(shorter, longer, strands + 1) is none and found(longer, shorter, strands + 2) is none
  expect found("s1", each("s1 s3", "s2 s1", "s1 s1"), 2) is none
}

test "a strand that's crossed elsewhere can't be taken away" {
  expect found("s1^2", "s1", 2) is none and found("s2 s1 s2", "s2 s1", 3) is none
  expect found("s1 s2 s1", "s1^2", 3) is none
}
