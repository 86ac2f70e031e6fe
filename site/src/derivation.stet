// A derivation has a word on each line, and each line claims to follow from the one before.
import ./braid { StrandCount, Symbol, fits, strands_needed }
import ./line { Line, are_lines_of, read_lines }
import ./markov { MarkovMove, find_markov_move, is_markov_move }
import ./moves { Move, find_move, is_made_by, is_one_move }

// A verdict is about a step, and not about the braids. Two lines may be the same braid, or close to
// the same link, however many moves apart they are, so there's no verdict that they differ.
pub type Verdict =
  | accepted(Move)
  | markov(MarkovMove)
  // The same symbols, written another way. That's no move, but it leaves no gap either.
  | restated
  | rejected(Reason)
  // One of the two lines can't be read.
  | unchecked

pub type Reason =
  | no_move
  // It has the form of a move, but crosses a strand that the line above doesn't have.
  | lacks_strand
  // It would be accepted if its line began with a tilde.
  | lacks_tilde

pub fn Verdict.is_gap(self) -> Bool { self is :rejected(_) | :unchecked }

// Here and below, `strands` is the number that the line above has.
pub spec fn is_fair(verdict: Verdict, before: Line, after: Line, strands: Int) -> Bool {
  (some(one), some(other)) = (before.word(), after.word()) else return verdict is :unchecked
  match verdict {
    :accepted(move) =>
      is_one_move(one, other) and is_made_by(one, other, move) and fits(other, strands)
    :markov(move) => after.has_tilde
      and not keeps_the_braid(before, after)
      and is_markov_move(move, one, other, strands)
      and fits(other, strands + move.added_strands)
    :restated => one == other
    :rejected(reason) => {
      is_markov = any move: MarkovMove { is_markov_move(move, one, other, strands) }
      not follows(before, after, strands)
        and not (reason == :lacks_tilde and after.has_tilde)
        and (reason == :lacks_strand)
          == (is_one_move(one, other) or (after.has_tilde and is_markov))
    }
    :unchecked => false
  }
}

pub spec fn follows(before: Line, after: Line, strands: Int) -> Bool {
  (some(one), some(other)) = (before.word(), after.word()) else return false
  is_markov = any move: MarkovMove {
    is_markov_move(move, one, other, strands) and fits(other, strands + move.added_strands)
  }

  one == other
    or (is_one_move(one, other) and fits(other, strands))
    or (after.has_tilde and is_markov)
}

// The step needs no Markov move.
pub spec fn keeps_the_braid(before: Line, after: Line) -> Bool {
  (some(one), some(other)) = (before.word(), after.word()) else return false
  one == other or is_one_move(one, other)
}

fn judge(before: Line, after: Line, strands: StrandCount, strands_if_last: StrandCount) -> Verdict {
  claim is_fair(result, before, after, strands)

  (some(one), some(other)) = (before.word(), after.word()) else return :unchecked
  if find_move(one, other) is some(move) {
    return if fits(other, strands) { :accepted(move) } else { :rejected(:lacks_strand) }
  }

  if one == other { return :restated }
  if after.has_tilde { return judge_as_markov(one, other, strands) }
  :rejected(
    if judge_as_markov(one, other, strands_if_last).is_gap() { :no_move } else { :lacks_tilde }
  )
}

fn judge_as_markov(one: [Symbol], other: [Symbol], strands: StrandCount) -> Verdict {
  move = find_markov_move(one, other, strands) else return :rejected(:no_move)
  if fits(other, strands + move.added_strands) { :markov(move) } else { :rejected(:lacks_strand) }
}

// `verdicts[i]` is about the step from `lines[i]` to `lines[i + 1]`, and `lines[i]` has
// `strands[i]`.
pub type Derivation {
  pub readonly lines: List<Line>,
  pub readonly verdicts: List<Verdict>,
  pub readonly strands: List<StrandCount>,
  // What each line would have if it were the last, or the next had a tilde. That's fewer if it now
  // shares a strand that only the lines below it need.
  pub readonly strands_if_last: List<StrandCount>,
}
  claim @verdicts.size == max(@lines.size - 1, 0) and @strands.size == @lines.size
  claim every at, line in @lines { fits(line.word() else [], @strands[at]) }
  claim every at in 0..end_of_run(@lines, 0) { @strands[at] == @strands[0] }
  claim every step, verdict in @verdicts {
    is_fair(verdict, @lines[step], @lines[step + 1], @strands[step])
  }
  claim every step, verdict in @verdicts {
    are_strands_after(verdict, @strands[step], @strands[step + 1], @lines, step + 1)
  }

// The lines before the first tilde have at least `least_strands`.
pub fn Derivation.new(text: Str, least_strands: StrandCount = 1) -> Derivation {
  claim are_lines_of(result.lines, text.parts('\n'))
  claim if result.strands.first() is some(first) {
    first == max(least_strands, strands_afresh(result.lines, 0))
  }

  lines = read_lines(text)
  if lines.is_empty() {
    return Derivation { lines, verdicts: [], strands: [], strands_if_last: [] }
  }

  var verdicts = List<Verdict>()
  var strands: List<StrandCount> = [max(least_strands, strands_afresh(lines, 0))]
  var strands_if_last: List<StrandCount> = [max(least_strands, strands_afresh(lines[..1], 0))]
  prove every at in 0..end_of_run(lines, 0) { fits(lines[at].word() else [], strands[0]) }
  for step in 0..lines.size - 1 {
    // The lines before the first tilde share their strands.
    invariant every at, own in strands { at >= end_of_run(lines, 0) or own == strands[0] }

    verdict = judge(lines[step], lines[step + 1], strands[step], strands_if_last[step])
    strands.push(strands_after(verdict, strands[step], lines, step + 1))
    strands_if_last.push(strands_after(verdict, strands_if_last[step], lines[..step + 2], step + 1))
    verdicts.push(verdict)
  }

  Derivation { lines, verdicts, strands, strands_if_last }
}

// `lines[at]` rightly has `strands`, after a step from a line that has `above`.
pub spec fn are_strands_after(
  verdict: Verdict,
  above: Int,
  strands: Int,
  lines: [Line],
  at: Int,
) -> Bool {
  line = lines.get(at) else return false
  match verdict {
    :accepted(_) | :restated | :markov(:rotate | :conjugate) => strands == above
    :markov(:stabilize) => strands == above + 1
    :markov(:destabilize) => strands == above - 1
    :rejected(_) | :unchecked => if line.has_tilde {
      strands == strands_afresh(lines, at)
    } else {
      strands == max(above, strands_needed(line.word() else []))
    }
  }
}

fn strands_after(verdict: Verdict, above: StrandCount, lines: [Line], at: Size) -> StrandCount {
  if verdict is :markov(move) { return above + move.added_strands }
  if verdict.is_gap() and lines[at].has_tilde { return strands_afresh(lines, at) }
  max(above, strands_needed(lines[at].word() else []))
}

// The fewest strands that `lines[first]` and those before the next tilde need.
pub fn strands_afresh(lines: [Line], first: Size) -> StrandCount {
  require first <= lines.size
  spec run = lines[first..end_of_run(lines, first)]
  claim every line in run { fits(line.word() else [], result) }
  claim result == 1 or any line in run { not fits(line.word() else [], result - 1) }

  strands_needed(lines[first..end_of_run(lines, first)].flat_map(line => line.word() else []))
}

// The position of the next line after `first` that has a tilde, or else the end.
pub fn end_of_run(lines: [Line], first: Size) -> Size {
  claim min(first + 1, lines.size) <= result <= lines.size
  claim every at in first + 1..result { not lines[at].has_tilde }
  claim result == lines.size or lines[result].has_tilde

  for at in first + 1..lines.size {
    if lines[at].has_tilde { return at }
  }

  lines.size
}

// All that a derivation can show is that its first and last lines are equal, or close to the same
// link. With a gap, it shows nothing.
pub type Conclusion = no_steps | equal(moves: Int) | same_link(moves: Int) | gap(step: Int)

pub fn Derivation.conclusion(self) -> Conclusion {
  spec is_unbroken = @lines.size >= 2 and every step in 0..@lines.size - 1 { @holds_at(step) }
  spec is_one_braid = every step in 0..@lines.size - 1 {
    keeps_the_braid(@lines[step], @lines[step + 1])
  }

  claim (result is :equal(_)) == (is_unbroken and is_one_braid)
  claim (result is :same_link(_)) == (is_unbroken and not is_one_braid)
  claim (result is :no_steps) == (@lines.size < 2)

  // It's never "the same braid" across a step that's shown as a Markov move.
  claim if result is :equal(_) {
    every verdict in @verdicts { verdict is not :markov(_) }
  }

  // Each step that changes the symbols is counted as a move, and no other is.
  claim if result is :equal(moves) | :same_link(moves) {
    moves == range_list(0, @lines.size - 1)
      .count(step => @lines[step].word() != @lines[step + 1].word())
  }

  // The gap that's named is the first one.
  claim if result is :gap(first) {
    0 <= first < @lines.size - 1
      and not @holds_at(first)
      and every step in 0..first { @holds_at(step) }
  }

  if @verdicts.is_empty() { return :no_steps }
  if @verdicts.find_where(it => it.is_gap()) is some(step) { return :gap(step) }
  prove every step, verdict in @verdicts {
    (verdict is :accepted(_) | :markov(_)) == (@lines[step].word() != @lines[step + 1].word())
  }

  moves = @verdicts.count(it => it is :accepted(_) | :markov(_))
  if @verdicts.any(it => it is :markov(_)) { :same_link(moves) } else { :equal(moves) }
}

pub spec fn Derivation.holds_at(self, step: Int) -> Bool {
  0 <= step < @lines.size - 1 and follows(@lines[step], @lines[step + 1], @strands[step])
}

// The line that's shown while the caret is on line `number`, which may be blank.
pub fn Derivation.position_near(self, number: Int) -> Int {
  @lines.find_last_where(line => line.number <= number) else 0
}
