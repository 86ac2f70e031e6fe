import ./rule_helpers { word }

fn offered(line: Str, selected: [Int]) -> (List<Text>, Bool) {
  found = offers(word(line), selected)
  (found.moves.map(move => "{move.kind.name} at {move.at}"), found.reaches_out)
}

test "the rewrites inside a selection are offered, and no others" {
  expect offered("s1 s2 s1 s2 s4 s4'", [0, 1, 2]) == (["slide at 0"], false)
  expect offered("s1 s2 s1 s2 s4 s4'", [3, 4, 5]) == (["commute at 3", "cancel at 4"], false)
}

test "a selection with no rewrite of its own is offered those that it's part of" {
  expect offered("s1 s2 s1 s2 s4 s4'", [3]) == (["slide at 1", "commute at 3"], true)
  expect offered("s1 s2' s1", [0, 1, 2]) == ([], true)
  expect offered("s1 s1'", []) == ([], true)
}

test "every pair of inverses on the strands can be inserted" {
  before = word("s1 s1")
  expect insertions(before, 1, 3).map(move => move.apply(before))
    == ["s1 s1 s1' s1", "s1 s1' s1 s1", "s1 s2 s2' s1", "s1 s2' s2 s1"].map(line => word(line))
  expect insertions([], 0, 1).is_empty()
}

test "taps grow, shrink and restart a selection" {
  expect after_tap([], 4) == [4]
  expect after_tap([4], 5) == [4, 5] and after_tap([4, 5], 3) == [3, 4, 5]
  expect after_tap([3, 4, 5], 5) == [3, 4] and after_tap([4], 4) == []
  expect after_tap([3, 4, 5], 4) == [4] and after_tap([3, 4], 9) == [9]
}
