part of soundness

proof fn sides_agree(kind: Kind, left: [Symbol], right: [Symbol], row: Int) {
  require is_relation(kind, left, right)
  claim strand_in(left, row) == strand_in(right, row)
  claim left.sum(symbol => symbol.sign()) == right.sum(symbol => symbol.sign())
}

proof fn tracing_joins(head: [Symbol], tail: [Symbol], row: Int) {
  claim strand_in(head + tail, row) == strand_in(head, strand_in(tail, row))
}

proof fn dragging_joins(rows: [Place], head: [Symbol], tail: [Symbol]) {
  claim dragged(rows, head + tail) == dragged(dragged(rows, head), tail)
}

proof fn sides_drag_alike(kind: Kind, left: [Symbol], right: [Symbol], rows: [Place]) {
  require is_relation(kind, left, right) and rows.size == max_strands
  claim dragged(rows, left) == dragged(rows, right)

  match kind {
    :cancel => inverses_drag_nothing(rows, left)
    :insert => inverses_drag_nothing(rows, right)
    :commute => {
      dragged_by_two(rows, left)
      dragged_by_two(rows, right)  // The same two symbols, in the other order.
      far_symbols_commute(rows, left[0], left[1])
    }
    :slide => {
      dragged_by_a_zigzag(rows, left)
      dragged_by_a_zigzag(rows, right)
      three = three_at(rows, min(left[0].index, left[1].index) - 1)
      slides_agree(three, signs_of(left), signs_of(right))
      slides_agree(three, signs_of(right), signs_of(left))
    }
  }
}

proof fn dragged_by_two(rows: [Place], pair: [Symbol]) {
  require pair.size == 2
  claim dragged(rows, pair) == crossed(crossed(rows, pair[0]), pair[1])
}

proof fn far_symbols_commute(rows: [Place], one: Symbol, other: Symbol) {
  require rows.size == max_strands and (one.index - other.index).abs() >= 2
  claim crossed(crossed(rows, one), other) == crossed(crossed(rows, other), one)
}

proof fn inverses_drag_nothing(rows: [Place], pair: [Symbol]) {
  require is_relation(:cancel, pair, []) and rows.size == max_strands
  claim dragged(rows, pair) == rows
}

proof fn a_twist_is_undone(upper: Place, lower: Place, is_inverse: Bool) {
  spec once = twisted(upper, lower, is_inverse)
  claim twisted(once.0, once.1, not is_inverse) == (upper, lower)
}

// The signs of a zigzag's three symbols, where true is an inverse.
spec data Signs { a: Bool, b: Bool, c: Bool }

// The three rows that it crosses.
spec data Three { top: Place, middle: Place, low: Place }

spec fn signs_of(word: [Symbol]) -> Signs {
  require word.size == 3

  Signs { a: word[0].is_inverse, b: word[1].is_inverse, c: word[2].is_inverse }
}

spec fn three_at(rows: [Place], top: Int) -> Three {
  require 0 <= top and top + 2 < rows.size

  Three { top: rows[top], middle: rows[top + 1], low: rows[top + 2] }
}

spec fn Three.upper(self, is_inverse: Bool) -> Three {
  (top, middle) = twisted(@top, @middle, is_inverse)
  Three { top, middle, low: @low }
}

spec fn Three.lower(self, is_inverse: Bool) -> Three {
  (middle, low) = twisted(@middle, @low, is_inverse)
  Three { top: @top, middle, low }
}

spec fn upper_first(rows: Three, signs: Signs) -> Three {
  rows.upper(signs.a).lower(signs.b).upper(signs.c)
}

spec fn lower_first(rows: Three, signs: Signs) -> Three {
  rows.lower(signs.a).upper(signs.b).lower(signs.c)
}

// A zigzag changes no other rows, which leaves a problem in six numbers.
proof fn dragged_by_a_zigzag(rows: [Place], word: [Symbol]) {
  require is_zigzag(word) and rows.size == max_strands

  spec top = min(word[0].index, word[1].index) - 1
  spec after = if word[0].index < word[1].index {
    upper_first(three_at(rows, top), signs_of(word))
  } else {
    lower_first(three_at(rows, top), signs_of(word))
  }

  claim dragged(rows, word)
    == rows
      .with_item_at(top, after.top)
      .with_item_at(top + 1, after.middle)
      .with_item_at(top + 2, after.low)

  dragged_by_two(rows, word[..2])
}

spec fn is_slide(upper: Signs, lower: Signs) -> Bool {
  lower == Signs { a: upper.c, b: upper.b, c: upper.a }
    and (upper.b == upper.a or upper.b == upper.c)
}

// σ₁σ₂σ₁ = σ₂σ₁σ₂ itself.
proof fn artins_relation(rows: Three) {
  claim rows.upper(false).lower(false).upper(false) == rows.lower(false).upper(false).lower(false)
}

proof fn every_twist_is_undone() {
  claim every rows: Three {
    every sign: Bool {
      rows.upper(sign).upper(not sign) == rows and rows.lower(sign).lower(not sign) == rows
    }
  } by {
    a_twist_is_undone(rows.top, rows.middle, sign)  // A twist in the upper two rows is undone.
    a_twist_is_undone(rows.middle, rows.low, sign)  // And so is one in the lower two rows.
  }
}

// Each form with inverses is that relation, begun from where those inverses lead.
proof fn slides_agree(rows: Three, upper: Signs, lower: Signs) {
  claim if is_slide(upper, lower) { upper_first(rows, upper) == lower_first(rows, lower) }

  if not is_slide(upper, lower) { return }
  start = match (upper.a, upper.b, upper.c) {
    (false, false, false) => rows
    (true, false, _) => rows.upper(true)
    (true, true, false) => rows.upper(true).lower(true)
    (true, true, true) => rows.upper(true).lower(true).upper(true)
    (false, true, _) => rows.lower(true).upper(true)
    (false, false, true) => rows.lower(true)
  }

  artins_relation(start)
  every_twist_is_undone()
}

proof fn only_slides_agree(upper: Signs, lower: Signs) {
  spec still = three_at(at_rest(), 0)
  claim if upper_first(still, upper) == lower_first(still, lower) { is_slide(upper, lower) }
}

proof fn a_chain_keeps_the_braid(lines: [Line], last: Int) {
  require 1 <= last < lines.size
  require every step in 0..last { keeps_the_braid(lines[step], lines[step + 1]) }
  claim are_same_braid(lines[0], lines[last])

  if last > 1 { a_chain_keeps_the_braid(lines, last - 1) }
  (some(one), some(other)) = (lines[last - 1].word(), lines[last].word()) else return
  prove every at in 0..=one.size {
    every kind: Kind {
      if is_move_at(one, other, kind, at) { is_same_braid(one, other) }
    }
  } by {
    a_move_keeps_the_braid(one, other, kind, at)
  }
}
