import ./derivation { Derivation }

test "a piece of text selects every symbol that it stands for" {
  line = Derivation("s1\ns3 (s1 s2)^2").lines[1]
  expect symbols_in(line, Span { start: 7, end: 9 }) == [1, 3]
  expect symbols_in(line, Span { start: 4, end: 8 }) == [0, 1, 3]
  expect symbols_in(line, Span { start: 8, end: 8 }) == []
}
