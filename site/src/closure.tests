import ./rule_helpers { word }

fn loops_of(line: Str, strands: Int) -> List<List<Int>> {
  Closure(Weave(word(line), strands)).loops.map(loop_strands => loop_strands.sorted())
}

test "well-known links have the right loops" {
  expect loops_of("s1^3", 2) == [[0, 1]]
  expect loops_of("s1^2", 2) == [[0], [1]]
  expect loops_of("(s1 s2')^3", 3) == [[0], [1], [2]]
  expect loops_of("(s1 s2 s3)^2", 4) == [[0, 2], [1, 3]]
}

test "a strand that crosses nothing is a loop by itself" {
  expect loops_of("e", 1) == [[0]]
  expect loops_of("s2", 4) == [[0], [1, 2], [3]]
}

test "the torus link T(p, q) has gcd(p, q) loops" {
  (p, q) = (each(2..=12), each(1..=12))
  turn = List.filled_by(p - 1, index => "s{index + 1}").join(" ")
  gcd = List.filled_by(p, n => n + 1).last_where(n => p % n == 0 and q % n == 0)
  expect loops_of("({turn})^{q}", p).size == gcd
}
