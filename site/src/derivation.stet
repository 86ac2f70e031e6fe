// A derivation has a word on each line, and each line claims to follow from the one before.
import ./braid { StrandCount, fits }
import ./line { Line, are_lines_of, read_lines }
import ./strand_counts { are_strands_after, is_before_first_tilde, strands_afresh, strands_after }
import ./verdict { Verdict, follows, is_fair, judge, keeps_the_braid }

// `verdicts[i]` is about the step from `lines[i]` to `lines[i + 1]`, and `lines[i]` has
// `strands[i]`.
pub type Derivation {
  pub readonly lines: List<Line>,
  pub readonly verdicts: List<Verdict>,
  pub readonly strands: List<StrandCount>,
  // What each line would have if it were the last, or the next had a tilde. That's fewer if it now
  // shares a strand that only the lines below it need.
  pub readonly strands_if_last: List<StrandCount>,
}
  claim @verdicts.size == max(@lines.size - 1, 0) and @strands.size == @lines.size
  claim every at, line in @lines { fits(line.word() else [], @strands[at]) }
  claim every at, own in @strands {
    if is_before_first_tilde(@lines, at) { own == @strands[0] }
  }
  claim every step, verdict in @verdicts {
    is_fair(verdict, @lines[step], @lines[step + 1], @strands[step])
  }
  claim every step, verdict in @verdicts {
    are_strands_after(verdict, @strands[step], @strands[step + 1], @lines, step + 1)
  }

// The lines before the first tilde have at least `least_strands`.
pub fn Derivation.new(text: Str, least_strands: StrandCount = 1) -> Derivation {
  claim are_lines_of(result.lines, text.parts('\n'))
  claim if result.strands.first() is some(first) {
    first == max(least_strands, strands_afresh(result.lines, 0))
  }

  lines = read_lines(text)
  if lines.is_empty() {
    return Derivation { lines, verdicts: [], strands: [], strands_if_last: [] }
  }

  var verdicts = List<Verdict>()
  var strands: List<StrandCount> = [max(least_strands, strands_afresh(lines, 0))]
  var strands_if_last: List<StrandCount> = [max(least_strands, strands_afresh(lines[..1], 0))]
  prove every at, line in lines {
    if is_before_first_tilde(lines, at) { fits(line.word() else [], strands[0]) }
  }

  for step in 0..lines.size - 1 {
    invariant every at, own in strands {
      if is_before_first_tilde(lines, at) { own == strands[0] }
    }

    verdict = judge(lines[step], lines[step + 1], strands[step], strands_if_last[step])
    strands.push(strands_after(verdict, strands[step], lines, step + 1))
    strands_if_last.push(strands_after(verdict, strands_if_last[step], lines[..step + 2], step + 1))
    verdicts.push(verdict)
  }

  Derivation { lines, verdicts, strands, strands_if_last }
}

// All that a derivation can show is that its first and last lines are equal, or close to the same
// link. With a gap, it shows nothing.
pub type Conclusion = no_steps | equal(moves: Int) | same_link(moves: Int) | gap(step: Int)

pub fn Derivation.conclusion(self) -> Conclusion {
  spec is_unbroken = @lines.size >= 2 and every step in 0..@lines.size - 1 { @holds_at(step) }
  spec is_one_braid = every step in 0..@lines.size - 1 {
    keeps_the_braid(@lines[step], @lines[step + 1])
  }

  claim (result is :equal(_)) == (is_unbroken and is_one_braid)
  claim (result is :same_link(_)) == (is_unbroken and not is_one_braid)
  claim (result is :no_steps) == (@lines.size < 2)

  // It's never "the same braid" across a step that's shown as a Markov move.
  claim if result is :equal(_) {
    every verdict in @verdicts { verdict is not :markov(_) }
  }

  // Each step that changes the symbols is counted as a move, and no other is.
  claim if result is :equal(moves) | :same_link(moves) {
    moves == range_list(0, @lines.size - 1)
      .count(step => @lines[step].word() != @lines[step + 1].word())
  }

  // The gap that's named is the first one.
  claim if result is :gap(first) {
    0 <= first < @lines.size - 1
      and not @holds_at(first)
      and every step in 0..first { @holds_at(step) }
  }

  if @verdicts.is_empty() { return :no_steps }
  if @verdicts.find_where(it => it.is_gap()) is some(step) { return :gap(step) }
  prove every step, verdict in @verdicts {
    (verdict is :accepted(_) | :markov(_)) == (@lines[step].word() != @lines[step + 1].word())
  }

  moves = @verdicts.count(it => it is :accepted(_) | :markov(_))
  if @verdicts.any(it => it is :markov(_)) { :same_link(moves) } else { :equal(moves) }
}

pub spec fn Derivation.holds_at(self, step: Int) -> Bool {
  0 <= step < @lines.size - 1 and follows(@lines[step], @lines[step + 1], @strands[step])
}

// The line that's shown while the caret is on line `number`, which may be blank.
pub fn Derivation.position_near(self, number: Int) -> Int {
  @lines.find_last_where(line => line.number <= number) else 0
}
