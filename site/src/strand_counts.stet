// How many strands each line of a derivation has.
import ./braid { StrandCount, fits, strands_needed }
import ./line { Line }
import ./verdict { Verdict }

// `lines[at]` rightly has `strands`, after a step from a line that has `above`.
pub spec fn are_strands_after(
  verdict: Verdict,
  above: Int,
  strands: Int,
  lines: [Line],
  at: Int,
) -> Bool {
  line = lines.get(at) else return false
  match verdict {
    :accepted(_) | :restated | :markov(:rotate | :conjugate) => strands == above
    :markov(:stabilize) => strands == above + 1
    :markov(:destabilize) => strands == above - 1
    :rejected(_) | :unchecked => if line.has_tilde {
      strands == strands_afresh(lines, at)
    } else {
      strands == max(above, strands_needed(line.word() else []))
    }
  }
}

pub fn strands_after(verdict: Verdict, above: StrandCount, lines: [Line], at: Size) -> StrandCount {
  if verdict is :markov(move) { return above + move.added_strands }
  if verdict.is_gap() and lines[at].has_tilde { return strands_afresh(lines, at) }
  max(above, strands_needed(lines[at].word() else []))
}

// The fewest strands that `lines[first]` and those before the next tilde need.
pub fn strands_afresh(lines: [Line], first: Size) -> StrandCount {
  require first <= lines.size
  spec run = lines[first..end_of_run(lines, first)]
  claim every line in run { fits(line.word() else [], result) }
  claim result == 1 or any line in run { not fits(line.word() else [], result - 1) }

  strands_needed(lines[first..end_of_run(lines, first)].flat_map(line => line.word() else []))
}

// Those lines share their strands, and only they can have spare ones.
pub fn is_before_first_tilde(lines: [Line], at: Int) -> Bool {
  claim if 0 <= at < lines.size {
    result == every above in 1..=at { not lines[above].has_tilde }
  }

  at < end_of_run(lines, 0)
}

// The position of the next line after `first` that has a tilde, or else the end.
fn end_of_run(lines: [Line], first: Size) -> Size {
  claim min(first + 1, lines.size) <= result <= lines.size
  claim every at in first + 1..result { not lines[at].has_tilde }
  claim result == lines.size or lines[result].has_tilde

  for at in first + 1..lines.size {
    if lines[at].has_tilde { return at }
  }

  lines.size
}
