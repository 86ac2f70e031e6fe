import ./rule_helpers { word }

test "the strands are followed from crossing to crossing" {
  weave = Weave(word("s1 s2' s1 s1"), 4)
  expect weave.crossings.map(it => (it.over, it.under)) == [(0, 1), (2, 0), (1, 2), (2, 1)]
  expect weave.arrivals == [1, 2, 0, 3]
  expect weave.writhe() == 2
}

test "the identity has no crossings" {
  weave = Weave([], 2)
  expect weave.crossings.is_empty() and weave.arrivals == [0, 1]
}
