// Judges the step from one line to the next.
import ./braid { StrandCount, Symbol, fits }
import ./line { Line }
import ./markov { MarkovMove, find_markov_move, is_markov_move }
import ./moves { Move, find_move, is_made_by, is_one_move }

// A verdict is about a step, and not about the braids. Two lines may be the same braid, or close to
// the same link, however many moves apart they are, so there's no verdict that they differ.
pub type Verdict =
  | accepted(Move)
  | markov(MarkovMove)
  // The same symbols, written another way. That's no move, but it leaves no gap either.
  | restated
  | rejected(Reason)
  // One of the two lines can't be read.
  | unchecked

pub type Reason =
  | no_move
  // It has the form of a move, but crosses a strand that the line above doesn't have.
  | lacks_strand
  // It would be accepted if its line began with a tilde.
  | lacks_tilde

pub fn Verdict.is_gap(self) -> Bool { self is :rejected(_) | :unchecked }

// Here and below, `strands` is the number that the line above has.
pub spec fn is_fair(verdict: Verdict, before: Line, after: Line, strands: Int) -> Bool {
  (some(one), some(other)) = (before.word(), after.word()) else return verdict is :unchecked
  match verdict {
    :accepted(move) =>
      is_one_move(one, other) and is_made_by(one, other, move) and fits(other, strands)
    :markov(move) => after.has_tilde
      and not keeps_the_braid(before, after)
      and is_markov_move(move, one, other, strands)
      and fits(other, strands + move.added_strands)
    :restated => one == other
    :rejected(reason) => {
      is_markov = any move: MarkovMove { is_markov_move(move, one, other, strands) }
      not follows(before, after, strands)
        and not (reason == :lacks_tilde and after.has_tilde)
        and (reason == :lacks_strand)
          == (is_one_move(one, other) or (after.has_tilde and is_markov))
    }
    :unchecked => false
  }
}

pub spec fn follows(before: Line, after: Line, strands: Int) -> Bool {
  (some(one), some(other)) = (before.word(), after.word()) else return false
  is_markov = any move: MarkovMove {
    is_markov_move(move, one, other, strands) and fits(other, strands + move.added_strands)
  }

  one == other
    or (is_one_move(one, other) and fits(other, strands))
    or (after.has_tilde and is_markov)
}

// The step needs no Markov move.
pub spec fn keeps_the_braid(before: Line, after: Line) -> Bool {
  (some(one), some(other)) = (before.word(), after.word()) else return false
  one == other or is_one_move(one, other)
}

// The step is judged on `strands`, but whether a tilde would help is judged on `strands_if_last`.
// That's what `before` would then have, since the tilde would part it from the lines below, and so
// from any strand that only they need.
pub fn judge(
  before: Line,
  after: Line,
  strands: StrandCount,
  strands_if_last: StrandCount,
) -> Verdict {
  claim is_fair(result, before, after, strands)

  (some(one), some(other)) = (before.word(), after.word()) else return :unchecked
  if find_move(one, other) is some(move) {
    return if fits(other, strands) { :accepted(move) } else { :rejected(:lacks_strand) }
  }

  if one == other { return :restated }
  if after.has_tilde { return judge_as_markov(one, other, strands) }
  would_tilde_help = not judge_as_markov(one, other, strands_if_last).is_gap()
  :rejected(if would_tilde_help { :lacks_tilde } else { :no_move })
}

fn judge_as_markov(one: [Symbol], other: [Symbol], strands: StrandCount) -> Verdict {
  move = find_markov_move(one, other, strands) else return :rejected(:no_move)
  if fits(other, strands + move.added_strands) { :markov(move) } else { :rejected(:lacks_strand) }
}
