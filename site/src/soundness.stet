// A check on the definition of a move. If it let in a false relation, such as σ₁σ₂ = σ₂σ₁ or
// σ₁σ₂⁻¹σ₁ = σ₂σ₁⁻¹σ₂, then some accepted step would change one of the things that equal braids
// share.
import ./braid { Symbol, fits, max_strands, strand_in }
import ./derivation { Derivation }
import ./dynnikov { Place, at_rest, crossed, dragged, is_same_braid, twisted }
import ./line { Line }
import ./moves { Kind, is_move_at, is_relation }
import ./verdict { keeps_the_braid }

part proofs/soundness

// An accepted step never changes where a strand ends, or the sum of the signs.
pub proof fn a_move_does_no_harm(before: [Symbol], after: [Symbol], kind: Kind, at: Int, row: Int) {
  require is_move_at(before, after, kind, at)
  claim strand_in(before, row) == strand_in(after, row)
  claim before.sum(symbol => symbol.sign()) == after.sum(symbol => symbol.sign())

  (head, tail) = (before[..at], before[at + kind.removed..])
  (left, right) = (before[at..at + kind.removed], after[at..at + kind.added])
  prove before == head + left + tail and after == head + right + tail
  tracing_joins(head + left, tail, row)
  tracing_joins(head + right, tail, row)
  sides_agree(kind, left, right, strand_in(tail, row))
}

// Nor does it change the braid, as Dynnikov's coordinates judge that.
pub proof fn a_move_keeps_the_braid(before: [Symbol], after: [Symbol], kind: Kind, at: Int) {
  require is_move_at(before, after, kind, at)
  claim is_same_braid(before, after)

  (head, tail) = (before[..at], before[at + kind.removed..])
  (left, right) = (before[at..at + kind.removed], after[at..at + kind.added])

  // Both words drag the rows through the same head, then a side of the relation, then the same
  // tail.
  dragging_joins(at_rest(), head + left, tail)
  dragging_joins(at_rest(), head + right, tail)
  dragging_joins(at_rest(), head, left)   // The left side starts where the head ends.
  dragging_joins(at_rest(), head, right)  // So both sides start from the same rows.
  sides_drag_alike(kind, left, right, dragged(at_rest(), head))
}

// The rule about signs is neither too loose nor too strict. Of all the ways to put signs on
// σᵢσⱼσᵢ = σⱼσᵢσⱼ, it permits just those that are true.
pub proof fn the_signs_are_right(left: [Symbol], right: [Symbol]) {
  require is_zigzag(left) and is_zigzag(right)
  require right[0].index == left[1].index and right[1].index == left[0].index
  claim is_relation(:slide, left, right) == is_same_braid(left, right)

  if is_relation(:slide, left, right) { sides_drag_alike(:slide, left, right, at_rest()) }
  dragged_by_a_zigzag(at_rest(), left)
  dragged_by_a_zigzag(at_rest(), right)
  only_slides_agree(signs_of(left), signs_of(right))
  only_slides_agree(signs_of(right), signs_of(left))
}

// σᵢσⱼσᵢ for neighbors i and j, with any signs.
pub spec fn is_zigzag(word: [Symbol]) -> Bool {
  word.size == 3 and (word[0].index - word[1].index).abs() == 1 and word[2].index == word[0].index
}

// When the page says that the first and last lines are the same braid, they are.
pub proof fn a_conclusion_is_true(derivation: Derivation) {
  require derivation.conclusion() is :equal(_)
  claim are_same_braid(derivation.lines[0], derivation.lines[derivation.lines.size - 1])

  a_chain_keeps_the_braid(derivation.lines, derivation.lines.size - 1)
}

// With no tilde, the lines share their strands, just the braid relations are accepted, and nothing
// is said about links.
pub proof fn no_tilde_no_markov_move(derivation: Derivation) {
  require every line in derivation.lines { not line.has_tilde }
  claim every strands in derivation.strands { strands == derivation.strands[0] }
  claim every step, verdict in derivation.verdicts {
    verdict.is_gap() != keeps_the_braid(derivation.lines[step], derivation.lines[step + 1])
  }

  claim derivation.conclusion() is not :same_link(_)
}

pub spec fn are_same_braid(first: Line, last: Line) -> Bool {
  first.word() is some(one) and last.word() is some(other) and is_same_braid(one, other)
}
