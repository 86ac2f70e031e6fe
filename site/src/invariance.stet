// A check on the Markov moves and the rules for strands. If they let in a false step, such as
// taking away a strand that's crossed twice, or losing a spare one, then it would change the
// closure.
import ./braid { Symbol, fits, strand_in }
import ./closure { Closure, a_cycle_has_one_label }
import ./derivation { Derivation }
import ./grammar { undoing }
import ./linking { loops_by_row, passes_over, rows_follow_strands, swapped_at }
import ./markov { MarkovMove, is_markov_move, is_stabilized, is_wrapped }
import ./moves { Kind, is_move_at, is_relation }
import ./weave { is_shuffle }

part proofs/coloring
part proofs/renaming

// Across an accepted step, the closure keeps its loops and their linking numbers, up to renaming.
pub proof fn a_step_keeps_the_loops(
  derivation: Derivation,
  step: Int,
  one: Closure,
  other: Closure,
) {
  require derivation.verdicts.get(step) is some(:accepted(_) | :markov(_))
  require is_closure_of(one, derivation, step) and is_closure_of(other, derivation, step + 1)
  claim one.loops.size == other.loops.size
  claim any names: [Int] { is_renaming(names, one, other) }

  (before, after) = (one.weave.word, other.weave.word)
  match derivation.verdicts[step] {
    :accepted(move) => {
      a_move_carries(before, after, move.kind, move.at, one.loop_of)
      a_move_carries(before, after, move.kind, move.at, other.loop_of)
    }
    :markov(move) => a_markov_move_carries(move, before, after, one.loop_of, other.loop_of)
    else => {}
  }

  colorings_give_a_renaming(one, other)
}

pub spec fn is_closure_of(closure: Closure, derivation: Derivation, at: Int) -> Bool {
  derivation.lines.get(at)?.word() == closure.weave.word
    and derivation.strands.get(at) == closure.weave.strands
}

// Loop i of `other` is loop `names[i]` of `one`, and each pair has the same linking number in both.
pub spec fn is_renaming(names: [Int], one: Closure, other: Closure) -> Bool {
  names.size == other.loops.size and is_shuffle(names) and every first in 0..names.size {
    every second in 0..names.size {
      first == second
        or passes_over(other.weave.crossings, other.loop_of, first, second)
          == passes_over(one.weave.crossings, one.loop_of, names[first], names[second])
    }
  }
}
