// Markov's moves, which change a braid but not the link that it closes to.
import ./braid { StrandCount, Symbol, fits }
import ./grammar { undoing }

pub table MarkovMove | added_strands: Int {
  rotate             | 0
  conjugate          | 0
  stabilize          | 1
  destabilize        | -1
}

// The definition that the code is held to. `before` is on `strands` strands.
pub spec fn is_markov_move(
  move: MarkovMove,
  before: [Symbol],
  after: [Symbol],
  strands: Int,
) -> Bool {
  match move {
    :rotate => any cut in 1..before.size { after == before[cut..] + before[..cut] }
    :conjugate => is_wrapped(before, after) or is_wrapped(after, before)
    :stabilize => is_stabilized(before, after, strands)
    :destabilize => is_stabilized(after, before, strands - 1)
  }
}

// `outer` is A w A⁻¹, where w is `inner` and A isn't empty.
pub spec fn is_wrapped(inner: [Symbol], outer: [Symbol]) -> Bool {
  size = (outer.size - inner.size) / 2
  size > 0 and outer == outer[..size] + inner + undoing(outer[..size])
}

// `longer` is w σₙ or w σₙ⁻¹, where w is `shorter`, on n strands.
pub spec fn is_stabilized(shorter: [Symbol], longer: [Symbol], strands: Int) -> Bool {
  last = longer.last() else return false
  fits(shorter, strands) and last.index == strands and longer == shorter + [last]
}

// The Markov move that turns one word into the other. Their lengths allow one kind at most.
pub fn find_markov_move(before: [Symbol], after: [Symbol], strands: StrandCount) -> MarkovMove? {
  claim every move: MarkovMove {
    (result == move) == is_markov_move(move, before, after, strands)
  }

  if rotates(before, after) { return :rotate }
  if wraps(before, after) or wraps(after, before) { return :conjugate }
  if stabilizes(before, after, strands) { return :stabilize }
  if stabilizes(after, before, strands - 1) { return :destabilize }
  none
}

fn rotates(before: [Symbol], after: [Symbol]) -> Bool {
  claim result == is_markov_move(:rotate, before, after, 0)

  if before.size != after.size { return false }
  for cut in 1..before.size {
    if after.starts_with(before[cut..]) and after.ends_with(before[..cut]) { return true }
  }

  false
}

fn wraps(inner: [Symbol], outer: [Symbol]) -> Bool {
  claim result == is_wrapped(inner, outer)

  size = (outer.size - inner.size) / 2
  size > 0 and outer[size..] == inner + outer[..size].reversed().map(it => it.inverse())
}

fn stabilizes(shorter: [Symbol], longer: [Symbol], strands: Int) -> Bool {
  claim result == is_stabilized(shorter, longer, strands)

  last = longer.last() else return false
  last.index == strands and longer[..longer.size - 1] == shorter and fits(shorter, strands)
}
