// A check on the definition of a move. If it let in a false relation, such as σ₁σ₂ = σ₂σ₁ or
// σ₁σ₁ = e, then some accepted step would change one of the things that equal braids share.
import ./braid { Symbol, strand_in }
import ./moves { Kind, is_move_at, is_relation }

// An accepted step never changes where a strand ends, or the sum of the signs.
pub proof fn a_move_does_no_harm(before: [Symbol], after: [Symbol], kind: Kind, at: Int, row: Int) {
  require is_move_at(before, after, kind, at)
  claim strand_in(before, row) == strand_in(after, row)
  claim before.sum(symbol => symbol.sign()) == after.sum(symbol => symbol.sign())

  (head, tail) = (before[..at], before[at + kind.removed..])
  (left, right) = (before[at..at + kind.removed], after[at..at + kind.added])
  prove before == head + left + tail and after == head + right + tail
  tracing_joins(head + left, tail, row)
  tracing_joins(head + right, tail, row)
  sides_agree(kind, left, right, strand_in(tail, row))
}

proof fn sides_agree(kind: Kind, left: [Symbol], right: [Symbol], row: Int) {
  require is_relation(kind, left, right)
  claim strand_in(left, row) == strand_in(right, row)
  claim left.sum(symbol => symbol.sign()) == right.sum(symbol => symbol.sign())
}

proof fn tracing_joins(head: [Symbol], tail: [Symbol], row: Int) {
  claim strand_in(head + tail, row) == strand_in(head, strand_in(tail, row))
}
