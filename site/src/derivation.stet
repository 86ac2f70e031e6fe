// A derivation has a word on each line, and each line claims to follow from the one before.
import ./braid { StrandCount, Symbol, fits, strands_needed }
import ./grammar { meaning }
import ./markov { MarkovMove, find_markov_move, is_markov_move }
import ./moves { Move, find_move, is_made_by, is_one_move }
import ./notation { Mistake, Span, Style, Written, is_over_a_limit, symbols_of }
import ./spelling { typed_in }

pub type Reading = word(List<Written>) | mistake(Mistake)

// `number` counts every line of the text from 1, and `span` is where this one is in that text.
pub data Line {
  key number: Size,
  span: Span,
  comment: Text,
  has_tilde: Bool,
  style: Style,
  reading: Reading,
}

pub fn Line.word(self) -> List<Symbol>? {
  claim if @reading is :word(written) {
    result is some(word) and word == symbols_of(written)
  } else {
    result is none
  }

  :word(written) = @reading else return none
  written.map(it => it.symbol)
}

// A verdict is about a step, and not about the braids. Two lines may be the same braid, or close to
// the same link, however many moves apart they are, so there's no verdict that they differ.
pub type Verdict =
  | accepted(Move)
  | markov(MarkovMove)
  // The same symbols, written another way. That's no move, but it leaves no gap either.
  | restated
  | rejected(Reason)
  // One of the two lines can't be read.
  | unchecked

pub type Reason =
  | no_move
  // It has the form of a move, but crosses a strand that the line above doesn't have.
  | lacks_strand
  // It would be accepted if its line began with a tilde.
  | lacks_tilde

pub fn Verdict.is_gap(self) -> Bool { self is :rejected(_) | :unchecked }

// Here and below, `strands` is the number that the line above has.
pub spec fn is_fair(verdict: Verdict, before: Line, after: Line, strands: Int) -> Bool {
  (some(one), some(other)) = (before.word(), after.word()) else return verdict is :unchecked
  match verdict {
    :accepted(move) =>
      is_one_move(one, other) and is_made_by(one, other, move) and fits(other, strands)
    :markov(move) => after.has_tilde
      and not keeps_the_braid(before, after)
      and is_markov_move(move, one, other, strands)
      and fits(other, strands + move.added_strands)
    :restated => one == other
    :rejected(reason) => {
      is_markov = any move: MarkovMove { is_markov_move(move, one, other, strands) }
      not follows(before, after, strands)
        and not (reason == :lacks_tilde and after.has_tilde)
        and (reason == :lacks_strand)
          == (is_one_move(one, other) or (after.has_tilde and is_markov))
    }
    :unchecked => false
  }
}

pub spec fn follows(before: Line, after: Line, strands: Int) -> Bool {
  (some(one), some(other)) = (before.word(), after.word()) else return false
  is_markov = any move: MarkovMove {
    is_markov_move(move, one, other, strands) and fits(other, strands + move.added_strands)
  }

  one == other
    or (is_one_move(one, other) and fits(other, strands))
    or (after.has_tilde and is_markov)
}

// The step needs no Markov move.
pub spec fn keeps_the_braid(before: Line, after: Line) -> Bool {
  (some(one), some(other)) = (before.word(), after.word()) else return false
  one == other or is_one_move(one, other)
}

fn judge(before: Line, after: Line, strands: StrandCount, strands_if_last: StrandCount) -> Verdict {
  claim is_fair(result, before, after, strands)

  (some(one), some(other)) = (before.word(), after.word()) else return :unchecked
  if find_move(one, other) is some(move) {
    return if fits(other, strands) { :accepted(move) } else { :rejected(:lacks_strand) }
  }

  if one == other { return :restated }
  if after.has_tilde { return judge_as_markov(one, other, strands) }
  :rejected(
    if judge_as_markov(one, other, strands_if_last).is_gap() { :no_move } else { :lacks_tilde }
  )
}

fn judge_as_markov(one: [Symbol], other: [Symbol], strands: StrandCount) -> Verdict {
  move = find_markov_move(one, other, strands) else return :rejected(:no_move)
  if fits(other, strands + move.added_strands) { :markov(move) } else { :rejected(:lacks_strand) }
}

// `verdicts[i]` is about the step from `lines[i]` to `lines[i + 1]`, and `lines[i]` has
// `strands[i]`.
pub type Derivation {
  pub readonly lines: List<Line>,
  pub readonly verdicts: List<Verdict>,
  pub readonly strands: List<StrandCount>,
  // What each line would have if it were the last, or the next had a tilde. That's fewer if it now
  // shares a strand that only the lines below it need.
  pub readonly strands_if_last: List<StrandCount>,
}
  claim @verdicts.size == max(@lines.size - 1, 0) and @strands.size == @lines.size
  claim every at, line in @lines { fits(line.word() else [], @strands[at]) }
  claim every at in 0..end_of_run(@lines, 0) { @strands[at] == @strands[0] }
  claim every step, verdict in @verdicts {
    is_fair(verdict, @lines[step], @lines[step + 1], @strands[step])
  }
  claim every step, verdict in @verdicts {
    are_strands_after(verdict, @strands[step], @strands[step + 1], @lines, step + 1)
  }

// The lines before the first tilde have at least `least_strands`.
pub fn Derivation.new(text: Str, least_strands: StrandCount = 1) -> Derivation {
  claim are_lines_of(result.lines, text.parts('\n'))
  claim if result.strands.first() is some(first) {
    first == max(least_strands, strands_afresh(result.lines, 0))
  }

  lines = read_lines(text)
  if lines.is_empty() {
    return Derivation { lines, verdicts: [], strands: [], strands_if_last: [] }
  }

  var verdicts = List<Verdict>()
  var strands: List<StrandCount> = [max(least_strands, strands_afresh(lines, 0))]
  var strands_if_last: List<StrandCount> = [max(least_strands, strands_afresh(lines[..1], 0))]
  prove every at in 0..end_of_run(lines, 0) { fits(lines[at].word() else [], strands[0]) }
  for step in 0..lines.size - 1 {
    // The lines before the first tilde share their strands.
    invariant every at, own in strands { at >= end_of_run(lines, 0) or own == strands[0] }

    verdict = judge(lines[step], lines[step + 1], strands[step], strands_if_last[step])
    strands.push(strands_after(verdict, strands[step], lines, step + 1))
    strands_if_last.push(strands_after(verdict, strands_if_last[step], lines[..step + 2], step + 1))
    verdicts.push(verdict)
  }

  Derivation { lines, verdicts, strands, strands_if_last }
}

// `lines[at]` rightly has `strands`, after a step from a line that has `above`.
pub spec fn are_strands_after(
  verdict: Verdict,
  above: Int,
  strands: Int,
  lines: [Line],
  at: Int,
) -> Bool {
  line = lines.get(at) else return false
  match verdict {
    :accepted(_) | :restated | :markov(:rotate | :conjugate) => strands == above
    :markov(:stabilize) => strands == above + 1
    :markov(:destabilize) => strands == above - 1
    :rejected(_) | :unchecked => if line.has_tilde {
      strands == strands_afresh(lines, at)
    } else {
      strands == max(above, strands_needed(line.word() else []))
    }
  }
}

fn strands_after(verdict: Verdict, above: StrandCount, lines: [Line], at: Size) -> StrandCount {
  if verdict is :markov(move) { return above + move.added_strands }
  if verdict.is_gap() and lines[at].has_tilde { return strands_afresh(lines, at) }
  max(above, strands_needed(lines[at].word() else []))
}

// The fewest strands that `lines[first]` and those before the next tilde need.
pub fn strands_afresh(lines: [Line], first: Size) -> StrandCount {
  require first <= lines.size
  spec run = lines[first..end_of_run(lines, first)]
  claim every line in run { fits(line.word() else [], result) }
  claim result == 1 or any line in run { not fits(line.word() else [], result - 1) }

  strands_needed(lines[first..end_of_run(lines, first)].flat_map(line => line.word() else []))
}

// The position of the next line after `first` that has a tilde, or else the end.
pub fn end_of_run(lines: [Line], first: Size) -> Size {
  claim min(first + 1, lines.size) <= result <= lines.size
  claim every at in first + 1..result { not lines[at].has_tilde }
  claim result == lines.size or lines[result].has_tilde

  for at in first + 1..lines.size {
    if lines[at].has_tilde { return at }
  }

  lines.size
}

// All that a derivation can show is that its first and last lines are equal, or close to the same
// link. With a gap, it shows nothing.
pub type Conclusion = no_steps | equal(moves: Int) | same_link(moves: Int) | gap(step: Int)

pub fn Derivation.conclusion(self) -> Conclusion {
  spec is_unbroken = @lines.size >= 2 and every step in 0..@lines.size - 1 { @holds_at(step) }
  spec is_one_braid = every step in 0..@lines.size - 1 {
    keeps_the_braid(@lines[step], @lines[step + 1])
  }

  claim (result is :equal(_)) == (is_unbroken and is_one_braid)
  claim (result is :same_link(_)) == (is_unbroken and not is_one_braid)
  claim (result is :no_steps) == (@lines.size < 2)

  // It's never "the same braid" across a step that's shown as a Markov move.
  claim if result is :equal(_) {
    every verdict in @verdicts { verdict is not :markov(_) }
  }

  // Each step that changes the symbols is counted as a move, and no other is.
  claim if result is :equal(moves) | :same_link(moves) {
    moves == range_list(0, @lines.size - 1)
      .count(step => @lines[step].word() != @lines[step + 1].word())
  }

  // The gap that's named is the first one.
  claim if result is :gap(first) {
    0 <= first < @lines.size - 1
      and not @holds_at(first)
      and every step in 0..first { @holds_at(step) }
  }

  if @verdicts.is_empty() { return :no_steps }
  if @verdicts.find_where(it => it.is_gap()) is some(step) { return :gap(step) }
  prove every step, verdict in @verdicts {
    (verdict is :accepted(_) | :markov(_)) == (@lines[step].word() != @lines[step + 1].word())
  }

  moves = @verdicts.count(it => it is :accepted(_) | :markov(_))
  if @verdicts.any(it => it is :markov(_)) { :same_link(moves) } else { :equal(moves) }
}

pub spec fn Derivation.holds_at(self, step: Int) -> Bool {
  0 <= step < @lines.size - 1 and follows(@lines[step], @lines[step + 1], @strands[step])
}

// Each of `wholes` that has something to check is among the lines, once and in order, with what it
// means. No other is. The first has no line above it, so a tilde there doesn't count.
pub spec fn are_lines_of(lines: [Line], wholes: [[u8]]) -> Bool {
  is_in_order = every at in 1..lines.size { lines[at - 1].number < lines[at].number }
  is_complete = every index, whole in wholes {
    lines.any(line => line.number == index + 1) == not is_wordless(source_of(whole))
  }

  is_faithful = every line in lines {
    wholes.get(line.number - 1) is some(whole) and is_reading_of(line.reading, source_of(whole))
  }

  has_its_tildes = every at, line in lines {
    wholes.get(line.number - 1) is some(whole)
      and line.has_tilde == (at > 0 and grammar.has_tilde(source_of(whole)))
  }

  is_in_order and is_complete and is_faithful and has_its_tildes
}

spec fn source_of(whole: [u8]) -> [u8] { whole.cut('#').0 }

spec fn is_wordless(source: [u8]) -> Bool {
  seen = utf8_chars(source).filter(is_visible)
  seen.size == 0
    or seen == ['=']
    or seen == ['~']
    or seen == ['∼']
    or (seen.size == 4 and source.contains(`\sim`))
}

// Anything but a tab, a line's end, a form feed, a space or a no-break space.
spec fn is_visible(code: Int) -> Bool { code is not 9 | 10 | 12 | 13 | 32 | 160 }

spec fn is_reading_of(reading: Reading, source: [u8]) -> Bool {
  match reading {
    :word(written) => meaning(source) == symbols_of(written)
    :mistake(mistake) => meaning(source) is none or is_over_a_limit(mistake)
  }
}

fn has_no_word(source: Str) -> Bool {
  claim result == is_wordless(source)

  var seen = List<Int>()
  for character in source.chars {
    invariant utf8_chars(source).filter(is_visible) == seen + utf8_chars(_rest).filter(is_visible)

    // Text that's pasted from a document often has no-break spaces.
    if character is ' ' | '\t' | '\n' | '\r' | '\u{c}' | '\u{a0}' { continue }
    if seen.size == 4 { return false }
    seen.push(Int(character))
  }

  seen is [] | ['='] | ['~'] | ['∼'] or source.contains(`\sim`) and seen.size == 4
}

// Lines that have no word yet are left out. That includes a lone mark, which is about to get one.
fn read_lines(text: Str) -> List<Line> {
  claim are_lines_of(result, text.parts('\n'))

  var lines = List<Line>(), start = 0
  for index, whole in text.split('\n').list() {
    span = Span { start, end: start + whole.size }
    start = span.end + 1
    (source, comment) = whole.cut('#')
    if has_no_word(source) { continue }

    reading: Reading = :word(notation.parse(source)) catch mistake { :mistake(mistake) }
    has_tilde = not lines.is_empty() and notation.starts_with_tilde(source)
    lines.push(Line {
      number: index + 1,
      span,
      comment: (comment else "").trim(),
      has_tilde,
      style: notation.style_of(source),
      reading,
    })
  }

  lines
}

// The line that's shown while the caret is on line `number`, which may be blank.
pub fn Derivation.position_near(self, number: Int) -> Int {
  @lines.find_last_where(line => line.number <= number) else 0
}

// The positions of the symbols that are written in `range` of the whole text. Inside a power, one
// piece of text stands for several symbols, which may be far apart.
pub fn Line.symbols_in(self, range: Span) -> List<Int> {
  claim every at in 1..result.size { result[at - 1] < result[at] }
  claim every at in result { @word() is some(word) and 0 <= at < word.size }
  claim if @reading is :word(written) {
    every at, it in written {
      result.has(at) == share_a_byte(it.source, range, @span.start)
    }
  }

  :word(written) = @reading else return []
  (start, end) = (range.start - @span.start, range.end - @span.start)
  var positions = List<Int>()
  for at, it in written {
    if max(it.source.start, start) < min(it.source.end, end) { positions.push(at) }
  }

  positions
}

// `source` counts from the start of its line, which is `offset` bytes into the whole text.
pub spec fn share_a_byte(source: Span, range: Span, offset: Int) -> Bool {
  (start, end) = (offset + source.start, offset + source.end)
  start < end and range.start < range.end and start < range.end and range.start < end
}

pub data NewLine { word: List<Symbol>, has_tilde: Bool = false }

// The whole text, with `lines` just below this one, and in its style.
pub fn Line.followed_by(self, lines: [NewLine], text: Str) -> Text {
  added =
    lines.map(it => "\n{if it.has_tilde { "~" } else { "=" }} {typed_in(@style, it.word)}").join("")
  "{text[..@span.end]}{added}{text[@span.end..]}"
}
