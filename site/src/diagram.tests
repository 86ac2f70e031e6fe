import random
import ./braid { Symbol, strands_needed }
import ./rule_helpers { Sketch, word, word_of }
import ./tracing { read_crossings }

fn expect_a_faithful_drawing(weave: Weave, bend: F64) {
  diagram = Diagram(weave, bend)
  seen = read_crossings(diagram.strands)
  expect seen.size == weave.word.size
  for at, crossing in weave.crossings {
    nearest = seen.min_by(it => it.at.minus(diagram.crossings[at]).length().ordered_bits())
      else panic("there's a crossing")

    // A break is read as a straight line, so on a bend it's a little inside the curve that's
    // hidden.
    expect nearest.at.minus(diagram.crossings[at]).length() < clearance / 2.0
    expect (nearest.over, nearest.under) == (crossing.over, crossing.under)
    expect nearest.sign == crossing.symbol.sign()
  }
}

type Quarters = Int where 0 <= it <= 4

test "each symbol is drawn as one crossing of its sign, however far the band is bent" (
  sketch: Sketch,
  quarters: Quarters,
) {
  set_time_limit(120s)
  expect_a_faithful_drawing(Weave(word_of(sketch), 5), F64(quarters) / 4.0)
}

test "so it is with the fewest crossings and the most strands" {
  line = each("e", "s1", "s11'", "s1^2", "s11^2 s1'", "(s1 s2 s3 s4 s5 s6 s7 s8 s9 s10 s11')^2")
  expect_a_faithful_drawing(Weave(word(line), 12), each(0.0, 1.0))
}

test "so it is at 300 crossings, in tight twists, long diagonals and tangles" {
  set_time_limit(120s)
  line = each(
    "s1^300",
    "s11^-300",
    "(s1 s2')^150",
    "(s1 s2 s3 s4 s5 s6 s7 s8 s9 s10 s11)^27 s1 s2 s3",
    "(s11 s10' s9 s8' s7 s6' s5 s4' s3 s2')^30",
    "(s1 s3' s5 s7 s9 s11 s2 s4 s6' s8)^30",
  )
  symbols = word(line)
  expect symbols.size == 300
  expect_a_faithful_drawing(Weave(symbols, strands_needed(symbols)), each(0.0, 0.5, 1.0))
}

type Length = Int where 0 <= it <= 300
type Rows = Int where 2 <= it <= 12

// Generated lists are short, so the word is drawn from a seed.
test "so it is at any length, on any number of strands" (
  seed: u32,
  length: Length,
  strands: Rows,
  quarters: Quarters,
) {
  set_time_limit(120s)
  var dice = random.new(seed), symbols = List<Symbol>()
  for _ in 0..length {
    symbols.push(Symbol { index: dice.below(strands - 1) + 1, is_inverse: dice.below(2) == 0 })
  }

  expect_a_faithful_drawing(Weave(symbols, strands), F64(quarters) / 4.0)
}

// The band is most distorted where a few columns go around many rows.
test "so it is for every word of up to two symbols, in a ring of twelve strands" {
  set_time_limit(120s)
  (first, second) = (each(1..=11), each(-11..=11))
  line = "s{first} {if second == 0 { "" } else { "s{second.abs()}^{second / second.abs()}" }}"
  expect_a_faithful_drawing(Weave(word(line), 12), 1.0)
}

test "the ring joins each strand's end to the start of the row that it arrives in" (
  sketch: Sketch,
) {
  weave = Weave(word_of(sketch), 5)
  strands = Diagram(weave, 1.0).strands
  for row, strand in weave.arrivals {
    end = strands[strand].last()?.last() else panic("a strand has an end")
    expect end.minus(strands[row][0][0]).length() < 0.01
  }
}

test "the arrows point to the right, and clockwise around the ring" {
  weave = Weave(word("(s1 s2')^3"), 3)
  expect Diagram(weave, 0.0).arrows.all(head => head[1].x > (head[0].x + head[2].x) / 2.0)

  ring = Diagram(weave, 1.0)
  center = Point { x: 0.0, y: (ring.band.place(0.0, 0.0).y + ring.band.place(3.0, 0.0).y) / 2.0 }
  expect ring.arrows.size == 15
  for head in ring.arrows {
    tail = Point { x: (head[0].x + head[2].x) / 2.0, y: (head[0].y + head[2].y) / 2.0 }
    expect tail.minus(center).cross(head[1].minus(tail)) > 0.0
  }
}
