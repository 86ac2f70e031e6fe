fn verdicts(text: Str) -> List<Text> {
  Derivation(text).verdicts.map(verdict => match verdict {
    :accepted(move) => "{move.kind.name} at {move.at}"
    :markov(move) => move.name
    :restated => "restated"
    :rejected(:no_move) => "rejected"
    :rejected(reason) => reason.name
    :unchecked => "unchecked"
  })
}

test "each step is judged against the line before it" {
  text = "s1 s2 s1 s2'\n= s2 s1 s2 s2'\n= s2 s1\n= (s2 s1)^1"
  expect verdicts(text) == ["slide at 0", "cancel at 2", "restated"]
  expect Derivation(text).conclusion() == :equal(2)
}

test "a step between equal braids is rejected if it takes two moves, and later steps still count" {
  text = "s1 s2 s1 s2'\ns2 s1\ns2 s1 s1 s1'"
  expect verdicts(text) == ["rejected", "insert at 2"]
  expect Derivation(text).conclusion() == :gap(0)
}

test "a line that can't be read isn't stepped over" {
  text = "s1 s3\ns3 s1\ns3 x\ns1 s3"
  expect verdicts(text) == ["commute at 0", "unchecked", "unchecked"]
  expect Derivation(text).conclusion() == :gap(1)
}

test "one line, or none, concludes nothing" {
  expect Derivation(each("", "s1", "x")).conclusion() == :no_steps
}

test "the line with the most strands decides for them all" {
  expect Derivation("s1\ns1 s4 s4'\ns9 x").strands == [5, 5, 5]
}

test "a step into a tilde may be a Markov move, and the strands follow it" {
  text = "s1\n~ s1 s2^-1\n∼ (s2 s1) s1 s2^-1 (s2 s1)^-1\n\\sim s1 s2^-1\n~ s1\n~ e"
  expect verdicts(text) == ["stabilize", "conjugate", "conjugate", "destabilize", "destabilize"]
  expect Derivation(text).strands == [2, 3, 3, 3, 2, 1]
  expect Derivation(text).conclusion() == :same_link(5)
}

test "a step into a tilde that needs no Markov move still shows the same braid" {
  text = "s1 s3\n~ s3 s1\n~ (s3 s1)\n~ s3 s3' s3 s1"
  expect verdicts(text) == ["commute at 0", "restated", "insert at 0"]
  expect Derivation(text).conclusion() == :equal(2)
  expect verdicts("e\n= s1 s1'\n~ e") == ["insert at 0", "cancel at 0"]
  expect verdicts("s1^3\n~ s1^3") == ["restated"]
}

test "a tilde doesn't let in what only looks like a Markov move" {
  (text, strands) = each(
    ("s1^2\n~ s1", [2, 2]),
    ("s2 s1 s2\n~ s2 s1", [3, 3]),
    ("s1^3\n~ s1^3 s3", [2, 4]),
    ("s1 s2 s1\n~ s1^2", [3, 2]),
    ("s1^3 s2 s3\n~ s1^3", [4, 2]),
  )
  expect verdicts(text) == ["rejected"] and Derivation(text).strands == strands
}

test "a strand that no symbol crosses still counts in a Markov move" {
  expect verdicts("s1 s2 s2^-1\n= s1\n~ s1 s2") == ["cancel at 1", "rejected"]
  expect verdicts("s1 s2 s2^-1\n= s1\n~ s1 s3") == ["cancel at 1", "stabilize"]
}

test "no other move brings in a strand" {
  text = "s1^3 s2\n~ s1^3\n{each("= s1^3 s2 s2'", "~ s1^3 s2 s2'", "~ s2 s1^3 s2'")}"
  expect verdicts(text) == ["destabilize", "lacks_strand"] and Derivation(text).strands == [3, 2, 3]
}

test "a Markov move with no tilde is rejected, and told so just if a tilde would do" {
  expect verdicts(each("s1 s2\ns2 s1", "s1^3\n= s1^3 s2", "s1 s2\ns1")) == ["lacks_tilde"]
  expect Derivation("s1^3\n= s1^3 s2").strands == [3, 3]
  expect verdicts(each("s1 s2\ns2", "s1\ns2 s1 s2'")) == ["rejected"]
  expect verdicts("s1 s2\ns1\ns3") == ["lacks_tilde", "rejected"]
  expect verdicts("s3\ns1 s2\ns1") == ["rejected", "rejected"]
  expect Derivation("s1 s2\ns1", least_strands: 4).verdicts == [:rejected(:no_move)]
}

test "after a gap a tilde starts afresh, and any other line keeps the strands above or adds more" {
  expect Derivation("s5\n~ s1\n= s2\n~ s1^2\n~ s1^2 s2\n= e\n= s4").strands == [6, 3, 3, 2, 3, 3, 5]
  expect Derivation("s1\n~ x\ns2", least_strands: 7).strands == [7, 3, 3]
}

test "a false step is found at the end of a long derivation" {
  text = "s1 s3\n\ns3 s1\n".repeat(500)
  expect Derivation(text).conclusion() == :equal(999)
  expect Derivation("{text}s1").conclusion() == :gap(999)
}
