part of invariance

// Give each row a color at the start of a word, and let the strands carry the colors along. The
// coloring is closed if each row ends in the color that it began with. Every move carries a closed
// coloring to another, with the same colors winding around one another as often.

spec fn is_closed(word: [Symbol], colors: [Int]) -> Bool { loops_by_row(word, colors) == colors }

// The sum of the signs where the color `top` passes over the color `bottom`.
spec fn winding(word: [Symbol], colors: [Int], top: Int, bottom: Int) -> Int {
  last = word.last() else return 0
  earlier = word[..word.size - 1]
  winding(earlier, colors, top, bottom)
    + winding_at(last, loops_by_row(earlier, colors), top, bottom)
}

spec fn winding_at(symbol: Symbol, rows: [Int], top: Int, bottom: Int) -> Int {
  if symbol.index >= rows.size { return 0 }
  (upper, lower) = (rows[symbol.index - 1], rows[symbol.index])
  if symbol.is_inverse {
    -Int(lower == top and upper == bottom)
  } else {
    Int(upper == top and lower == bottom)
  }
}

spec fn is_carried(before: [Symbol], colors: [Int], after: [Symbol], carried: [Int]) -> Bool {
  is_closed(after, carried) and (every color in colors { carried.has(color) }) and every top: Int {
    every bottom: Int {
      top == bottom or winding(after, carried, top, bottom) == winding(before, colors, top, bottom)
    }
  }
}

spec fn carries(before: [Symbol], colors: [Int], after: [Symbol], strands: Int) -> Bool {
  not is_closed(before, colors) or any carried: [Int] {
    carried.size == strands and is_carried(before, colors, after, carried)
  }
}

proof fn colors_join(head: [Symbol], tail: [Symbol], colors: [Int]) {
  spec between = loops_by_row(head, colors)
  claim loops_by_row(head + tail, colors) == loops_by_row(tail, between)
  claim every top: Int {
    every bottom: Int {
      winding(head + tail, colors, top, bottom)
        == winding(head, colors, top, bottom) + winding(tail, between, top, bottom)
    }
  }

  if tail.size == 0 { return }
  colors_join(head, tail[..tail.size - 1], colors)
}

proof fn no_color_is_lost(word: [Symbol], colors: [Int]) {
  claim every color in colors { loops_by_row(word, colors).has(color) }

  if word.size > 0 { no_color_is_lost(word[..word.size - 1], colors) }
}

proof fn sides_color_alike(kind: Kind, left: [Symbol], right: [Symbol], colors: [Int]) {
  require is_relation(kind, left, right) and fits(left, colors.size) and fits(right, colors.size)
  claim loops_by_row(left, colors) == loops_by_row(right, colors)
  claim every top: Int {
    every bottom: Int {
      winding(left, colors, top, bottom) == winding(right, colors, top, bottom)
    }
  } by {
    a_short_word_winds(left, colors, top, bottom)
    a_short_word_winds(right, colors, top, bottom)
  }
}

proof fn a_short_word_winds(word: [Symbol], colors: [Int], top: Int, bottom: Int) {
  claim match word {
    [a, b] => winding(word, colors, top, bottom)
      == winding_at(a, colors, top, bottom)
        + winding_at(b, swapped_at(colors, a.index), top, bottom)
    [a, b, c] => winding(word, colors, top, bottom)
      == winding_at(a, colors, top, bottom)
        + winding_at(b, swapped_at(colors, a.index), top, bottom)
        + winding_at(c, swapped_at(swapped_at(colors, a.index), b.index), top, bottom)
    else => true
  }
}

// A braid relation leaves the colors where they are.
proof fn a_move_carries(before: [Symbol], after: [Symbol], kind: Kind, at: Int, colors: [Int]) {
  require is_move_at(before, after, kind, at)
    and fits(before, colors.size)
    and fits(after, colors.size)
  claim carries(before, colors, after, colors.size) and carries(after, colors, before, colors.size)

  (head, tail) = (before[..at], before[at + kind.removed..])
  (left, right) = (before[at..at + kind.removed], after[at..at + kind.added])

  // The words differ only in the two sides of the relation.
  prove before == head + left + tail and after == head + right + tail
  colors_join(head + left, tail, colors)
  colors_join(head + right, tail, colors)
  colors_join(head, left, colors)
  colors_join(head, right, colors)
  sides_color_alike(kind, left, right, loops_by_row(head, colors))

  // Those color the rows alike, so both words close up or neither does.
  prove is_closed(before, colors) == is_closed(after, colors)
  if not is_closed(before, colors) { return }

  // So the same coloring serves for both words.
  prove is_carried(before, colors, after, colors) and is_carried(after, colors, before, colors)
}

// A rotated word starts with the colors that were at the cut.
proof fn rotating_carries(head: [Symbol], tail: [Symbol], colors: [Int]) {
  claim carries(head + tail, colors, tail + head, colors.size)

  if not is_closed(head + tail, colors) { return }
  colors_join(head, tail, colors)
  colors_join(tail, head, loops_by_row(head, colors))
  no_color_is_lost(head, colors)
}

proof fn an_inverse_unwinds(word: [Symbol], colors: [Int]) {
  spec between = loops_by_row(word, colors)
  claim loops_by_row(undoing(word), between) == colors
  claim every top: Int {
    every bottom: Int {
      winding(undoing(word), between, top, bottom) == -winding(word, colors, top, bottom)
    }
  }

  last = word.last() else return
  earlier = word[..word.size - 1]
  an_inverse_unwinds(earlier, colors)
  prove undoing(word) == [last.inverse()] + undoing(earlier)
  colors_join([last.inverse()], undoing(earlier), between)
  prove swapped_at(between, last.index) == loops_by_row(earlier, colors)
}

// In A w A⁻¹, the colors of w are those at the end of A.
proof fn wrapped_colors(head: [Symbol], inner: [Symbol], colors: [Int]) {
  spec outer = head + inner + undoing(head)
  spec between = loops_by_row(head, colors)

  require is_closed(outer, colors) or is_closed(inner, between)

  claim is_carried(outer, colors, inner, between) and is_carried(inner, between, outer, colors)

  colors_join(head + inner, undoing(head), colors)
  colors_join(head, inner, colors)
  an_inverse_unwinds(head, colors)
  an_inverse_unwinds(undoing(head), loops_by_row(inner, between))
  prove undoing(undoing(head)) == head
  no_color_is_lost(head, colors)
  no_color_is_lost(undoing(head), between)
}

proof fn conjugating_carries(inner: [Symbol], outer: [Symbol], colors: [Int]) {
  require is_wrapped(inner, outer)
  claim carries(outer, colors, inner, colors.size) and carries(inner, colors, outer, colors.size)

  head = outer[..(outer.size - inner.size) / 2]
  if is_closed(outer, colors) { wrapped_colors(head, inner, colors) }
  an_inverse_unwinds(undoing(head), colors)
  prove undoing(undoing(head)) == head
  if is_closed(inner, colors) {
    wrapped_colors(head, inner, loops_by_row(undoing(head), colors))
  }
}

proof fn a_spare_row_is_left_alone(word: [Symbol], colors: [Int], spare: Int) {
  require fits(word, colors.size)
  claim loops_by_row(word, colors + [spare]) == loops_by_row(word, colors) + [spare]
  claim every top: Int {
    every bottom: Int {
      winding(word, colors + [spare], top, bottom) == winding(word, colors, top, bottom)
    }
  }

  if word.size > 0 {
    a_spare_row_is_left_alone(word[..word.size - 1], colors, spare)
  }
}

// The new row has the color of the one above it, so the new crossing is of one color with itself.
proof fn stabilized_colors(shorter: [Symbol], longer: [Symbol], colors: [Int], added: Int) {
  require is_stabilized(shorter, longer, colors.size)
  require is_closed(longer, colors + [added])
    or (is_closed(shorter, colors) and colors.last() == added)
  claim is_carried(shorter, colors, longer, colors + [added])
  claim is_carried(longer, colors + [added], shorter, colors)

  a_spare_row_is_left_alone(shorter, colors, added)
}

proof fn stabilizing_carries(shorter: [Symbol], longer: [Symbol], fewer: [Int], more: [Int]) {
  require is_stabilized(shorter, longer, fewer.size) and more.size == fewer.size + 1
  claim carries(shorter, fewer, longer, more.size) and carries(longer, more, shorter, fewer.size)

  if is_closed(shorter, fewer) {
    stabilized_colors(shorter, longer, fewer, fewer[fewer.size - 1])
  }

  if is_closed(longer, more) {
    stabilized_colors(shorter, longer, more[..fewer.size], more[fewer.size])
  }
}

proof fn a_markov_move_carries(
  move: MarkovMove,
  before: [Symbol],
  after: [Symbol],
  one: [Int],
  other: [Int],
) {
  require is_markov_move(move, before, after, one.size)
    and other.size == one.size + move.added_strands
  claim carries(before, one, after, other.size) and carries(after, other, before, one.size)

  match move {
    :rotate => {
      prove every cut in 1..before.size {
        if after == before[cut..] + before[..cut] {
          carries(before, one, after, one.size) and carries(after, other, before, one.size)
        }
      } by {
        rotating_carries(before[..cut], before[cut..], one)
        rotating_carries(before[cut..], before[..cut], other)
      }
    }
    :conjugate => {
      (inner, outer) = if is_wrapped(before, after) { (before, after) } else { (after, before) }
      conjugating_carries(inner, outer, one)
      conjugating_carries(inner, outer, other)
    }
    :stabilize => stabilizing_carries(before, after, one, other)
    :destabilize => stabilizing_carries(after, before, other, one)
  }
}
