// Dynnikov's coordinates, which tell whether two words are the same braid without making any move.
//
// They measure a set of curves that a braid drags along with its strands. Two words are the same
// braid just when they end with the same coordinates. That's Dynnikov's theorem, which isn't proved
// here. See chapter XII of "Ordering Braids", by Dehornoy, Dynnikov, Rolfsen and Wiest.
import ./braid { Symbol, max_strands }

// The two coordinates of one row.
pub spec data Place { x: Int, y: Int }

pub spec fn is_same_braid(one: [Symbol], other: [Symbol]) -> Bool {
  dragged(at_rest(), one) == dragged(at_rest(), other)
}

pub spec fn at_rest() -> [Place] {
  claim result.size == max_strands

  range_list(0, max_strands).map(_ => Place { x: 0, y: 1 })
}

pub spec fn dragged(rows: [Place], word: [Symbol]) -> [Place] {
  claim result.size == rows.size

  last = word.last() else return rows
  crossed(dragged(rows, word[..word.size - 1]), last)
}

// A symbol only changes the two rows that it crosses.
pub spec fn crossed(rows: [Place], symbol: Symbol) -> [Place] {
  claim result.size == rows.size

  if symbol.index >= rows.size { return rows }
  (upper, lower) = twisted(rows[symbol.index - 1], rows[symbol.index], symbol.is_inverse)
  rows.with_item_at(symbol.index - 1, upper).with_item_at(symbol.index, lower)
}

pub spec fn twisted(upper: Place, lower: Place, is_inverse: Bool) -> (Place, Place) {
  opaque

  if is_inverse {
    z = upper.x + min(upper.y, 0) - lower.x - max(lower.y, 0)
    (
      Place { x: upper.x - max(upper.y, 0) - max(max(lower.y, 0) + z, 0), y: lower.y + min(z, 0) },
      Place { x: lower.x - min(lower.y, 0) - min(min(upper.y, 0) - z, 0), y: upper.y - min(z, 0) },
    )
  } else {
    z = upper.x - min(upper.y, 0) - lower.x + max(lower.y, 0)
    (
      Place { x: upper.x + max(upper.y, 0) + max(max(lower.y, 0) - z, 0), y: lower.y - max(z, 0) },
      Place { x: lower.x + min(lower.y, 0) + min(min(upper.y, 0) + z, 0), y: upper.y + max(z, 0) },
    )
  }
}
