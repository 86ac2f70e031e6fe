// A derivation has a word on each line, and each line claims to follow from the one before.
import ./braid { StrandCount, Symbol, fits, strands_needed }
import ./grammar { meaning }
import ./moves { Move, find_move, is_made_by, is_one_move }
import ./notation { Mistake, Span, Written, is_over_a_limit, symbols_of }
import ./spelling { typed }

pub type Reading = word(List<Written>) | mistake(Mistake)

// `number` counts every line of the text from 1, and `span` is where this one is in that text.
pub data Line { key number: Size, span: Span, comment: Text, has_tilde: Bool, reading: Reading }

pub fn Line.word(self) -> List<Symbol>? {
  claim if @reading is :word(written) {
    result is some(word) and word == symbols_of(written)
  } else {
    result is none
  }

  :word(written) = @reading else return none
  written.map(it => it.symbol)
}

// A verdict is about a step, and not about the braids. Two lines may be the same braid however many
// moves apart they are, so there's no verdict that they differ.
pub type Verdict =
  | accepted(Move)
  // The same symbols, written another way. That's no move, but it leaves no gap either.
  | restated
  | rejected
  // One of the two lines can't be read.
  | unchecked

pub spec fn is_fair(verdict: Verdict, before: List<Symbol>?, after: List<Symbol>?) -> Bool {
  (some(one), some(other)) = (before, after) else return verdict is :unchecked
  match verdict {
    :accepted(move) => is_one_move(one, other) and is_made_by(one, other, move)
    :restated => one == other
    :rejected => one != other and not is_one_move(one, other)
    :unchecked => false
  }
}

fn judge(before: List<Symbol>?, after: List<Symbol>?) -> Verdict {
  claim is_fair(result, before, after)

  (some(one), some(other)) = (before, after) else return :unchecked
  if find_move(one, other) is some(move) { return :accepted(move) }
  if one == other { :restated } else { :rejected }
}

// `verdicts[i]` is about the step from `lines[i]` to `lines[i + 1]`.
pub type Derivation { pub readonly lines: List<Line>, pub readonly verdicts: List<Verdict> }
  claim @verdicts.size == max(@lines.size - 1, 0)
  claim every step, verdict in @verdicts {
    is_fair(verdict, @lines[step].word(), @lines[step + 1].word())
  }

pub fn Derivation.new(text: Str) -> Derivation {
  claim are_lines_of(result.lines, text.parts('\n'))

  lines = read_lines(text)
  steps = max(lines.size - 1, 0)
  verdicts = List.filled_by(steps, step => judge(lines[step].word(), lines[step + 1].word()))
  Derivation { lines, verdicts }
}

// All that a derivation can show is that its first and last lines are equal. With a gap, it shows
// nothing.
pub type Conclusion = no_steps | equal(moves: Int) | gap(step: Int)

pub fn Derivation.conclusion(self) -> Conclusion {
  spec is_unbroken = every step in 0..@lines.size - 1 { follows(@lines[step], @lines[step + 1]) }
  claim (result is :equal(_)) == (@lines.size >= 2 and is_unbroken)
  claim (result is :no_steps) == (@lines.size < 2)

  // Each step that changes the symbols is counted as a move, and no other is.
  claim if result is :equal(moves) {
    moves == range_list(0, @lines.size - 1)
      .count(step => @lines[step].word() != @lines[step + 1].word())
  }

  // The gap that's named is the first one.
  claim if result is :gap(first) {
    0 <= first < @lines.size - 1
      and not follows(@lines[first], @lines[first + 1])
      and every step in 0..first { follows(@lines[step], @lines[step + 1]) }
  }

  if @verdicts.is_empty() { return :no_steps }
  if @verdicts.find_where(it => it is :rejected | :unchecked) is some(step) { return :gap(step) }
  :equal(@verdicts.count(it => it is :accepted(_)))
}

pub spec fn follows(before: Line, after: Line) -> Bool {
  (some(one), some(other)) = (before.word(), after.word()) else return false
  one == other or is_one_move(one, other)
}

// Equal braids have the same number of strands, so all the lines share one.
pub fn Derivation.strands_needed(self) -> StrandCount {
  claim every line in @lines { fits(line.word() else [], result) }
  claim result == 1 or any line in @lines { not fits(line.word() else [], result - 1) }

  strands_needed(@lines.flat_map(line => line.word() else []))
}

// Each of `wholes` that has something to check is among the lines, once and in order, with what it
// means. No other is. The first has no line above it, so a tilde there doesn't count.
pub spec fn are_lines_of(lines: [Line], wholes: [[u8]]) -> Bool {
  is_in_order = every at in 1..lines.size { lines[at - 1].number < lines[at].number }
  is_complete = every index, whole in wholes {
    lines.any(line => line.number == index + 1) == not is_wordless(source_of(whole))
  }

  is_faithful = every line in lines {
    wholes.get(line.number - 1) is some(whole) and is_reading_of(line.reading, source_of(whole))
  }

  has_its_tildes = every at, line in lines {
    wholes.get(line.number - 1) is some(whole)
      and line.has_tilde == (at > 0 and grammar.has_tilde(source_of(whole)))
  }

  is_in_order and is_complete and is_faithful and has_its_tildes
}

spec fn source_of(whole: [u8]) -> [u8] { whole.cut('#').0 }

spec fn is_wordless(source: [u8]) -> Bool {
  seen = utf8_chars(source).filter(is_visible)
  seen.size == 0
    or seen == ['=']
    or seen == ['~']
    or seen == ['∼']
    or (seen.size == 4 and source.contains(`\sim`))
}

// Anything but a tab, a line's end, a form feed, a space or a no-break space.
spec fn is_visible(code: Int) -> Bool { code is not 9 | 10 | 12 | 13 | 32 | 160 }

spec fn is_reading_of(reading: Reading, source: [u8]) -> Bool {
  match reading {
    :word(written) => meaning(source) == symbols_of(written)
    :mistake(mistake) => meaning(source) is none or is_over_a_limit(mistake)
  }
}

fn has_no_word(source: Str) -> Bool {
  claim result == is_wordless(source)

  var seen = List<Int>()
  for character in source.chars {
    invariant utf8_chars(source).filter(is_visible) == seen + utf8_chars(_rest).filter(is_visible)

    // Text that's pasted from a document often has no-break spaces.
    if character is ' ' | '\t' | '\n' | '\r' | '\u{c}' | '\u{a0}' { continue }
    if seen.size == 4 { return false }
    seen.push(Int(character))
  }

  seen is [] | ['='] | ['~'] | ['∼'] or source.contains(`\sim`) and seen.size == 4
}

// Lines that have no word yet are left out. That includes a lone mark, which is about to get one.
fn read_lines(text: Str) -> List<Line> {
  claim are_lines_of(result, text.parts('\n'))

  var lines = List<Line>(), start = 0
  for index, whole in text.split('\n').list() {
    span = Span { start, end: start + whole.size }
    start = span.end + 1
    (source, comment) = whole.cut('#')
    if has_no_word(source) { continue }

    reading: Reading = :word(notation.parse(source)) catch mistake { :mistake(mistake) }
    has_tilde = not lines.is_empty() and notation.starts_with_tilde(source)
    lines.push(Line {
      number: index + 1,
      span,
      comment: (comment else "").trim(),
      has_tilde,
      reading,
    })
  }

  lines
}

// The line that's shown while the caret is on line `number`, which may be blank.
pub fn Derivation.position_near(self, number: Int) -> Int {
  @lines.find_last_where(line => line.number <= number) else 0
}

// The positions of the symbols that are written in `range` of the whole text. Inside a power, one
// piece of text stands for several symbols, which may be far apart.
pub fn Line.symbols_in(self, range: Span) -> List<Int> {
  claim every at in 1..result.size { result[at - 1] < result[at] }
  claim every at in result { @word() is some(word) and 0 <= at < word.size }
  claim if @reading is :word(written) {
    every at, it in written {
      result.has(at) == share_a_byte(it.source, range, @span.start)
    }
  }

  :word(written) = @reading else return []
  (start, end) = (range.start - @span.start, range.end - @span.start)
  var positions = List<Int>()
  for at, it in written {
    if max(it.source.start, start) < min(it.source.end, end) { positions.push(at) }
  }

  positions
}

// `source` counts from the start of its line, which is `offset` bytes into the whole text.
pub spec fn share_a_byte(source: Span, range: Span, offset: Int) -> Bool {
  (start, end) = (offset + source.start, offset + source.end)
  start < end and range.start < range.end and start < range.end and range.start < end
}

// The whole text, with a new line for each of `words` just below this one.
pub fn Line.followed_by(self, words: [List<Symbol>], text: Str) -> Text {
  added = words.map(word => "\n= {typed(word)}").join("")
  "{text[..@span.end]}{added}{text[@span.end..]}"
}
