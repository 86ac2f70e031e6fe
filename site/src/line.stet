// Reads a text as lines, each of which has a word or a mistake.
import ./braid { Symbol }
import ./grammar { meaning }
import ./notation { Mistake, Span, Style, Written, is_over_a_limit, symbols_of }

pub type Reading = word(List<Written>) | mistake(Mistake)

// `number` counts every line of the text from 1, and `span` is where this one is in that text.
pub data Line { key number: Size, span: Span, has_tilde: Bool, style: Style, reading: Reading }

pub fn Line.word(self) -> List<Symbol>? {
  claim if @reading is :word(written) {
    result is some(word) and word == symbols_of(written)
  } else {
    result is none
  }

  :word(written) = @reading else return none
  written.map(it => it.symbol)
}

// Each of `wholes` that has something to check is among the lines, once and in order, with what it
// means. No other is. The first has no line above it, so a tilde there doesn't count.
pub spec fn are_lines_of(lines: [Line], wholes: [[u8]]) -> Bool {
  is_in_order = every at in 1..lines.size { lines[at - 1].number < lines[at].number }
  is_complete = every index, whole in wholes {
    lines.any(line => line.number == index + 1) == not is_wordless(source_of(whole))
  }

  is_faithful = every line in lines {
    wholes.get(line.number - 1) is some(whole) and is_reading_of(line.reading, source_of(whole))
  }

  has_its_tildes = every at, line in lines {
    wholes.get(line.number - 1) is some(whole)
      and line.has_tilde == (at > 0 and grammar.has_tilde(source_of(whole)))
  }

  is_in_order and is_complete and is_faithful and has_its_tildes
}

spec fn source_of(whole: [u8]) -> [u8] { whole.cut('#').0 }

spec fn is_wordless(source: [u8]) -> Bool {
  seen = utf8_chars(source).filter(is_visible)
  seen.size == 0
    or seen == ['=']
    or seen == ['~']
    or seen == ['∼']
    or (seen.size == 4 and source.contains(`\sim`))
}

// Anything but a tab, a line's end, a form feed, a space or a no-break space.
spec fn is_visible(code: Int) -> Bool { code is not 9 | 10 | 12 | 13 | 32 | 160 }

spec fn is_reading_of(reading: Reading, source: [u8]) -> Bool {
  match reading {
    :word(written) => meaning(source) == symbols_of(written)
    :mistake(mistake) => meaning(source) is none or is_over_a_limit(mistake)
  }
}

fn has_no_word(source: Str) -> Bool {
  claim result == is_wordless(source)

  var seen = List<Int>()
  for character in source.chars {
    invariant utf8_chars(source).filter(is_visible) == seen + utf8_chars(_rest).filter(is_visible)

    // Text that's pasted from a document often has no-break spaces.
    if character is ' ' | '\t' | '\n' | '\r' | '\u{c}' | '\u{a0}' { continue }
    if seen.size == 4 { return false }
    seen.push(Int(character))
  }

  seen is [] | ['='] | ['~'] | ['∼'] or source.contains(`\sim`) and seen.size == 4
}

// Lines that have no word yet are left out. That includes a lone mark, which is about to get one.
pub fn read_lines(text: Str) -> List<Line> {
  claim are_lines_of(result, text.parts('\n'))

  var lines = List<Line>(), start = 0
  for index, whole in text.split('\n').list() {
    span = Span { start, end: start + whole.size }
    start = span.end + 1
    source = whole.cut('#').0
    if has_no_word(source) { continue }

    reading: Reading = :word(notation.parse(source)) catch mistake { :mistake(mistake) }
    has_tilde = not lines.is_empty() and notation.starts_with_tilde(source)
    lines.push(Line {
      number: index + 1,
      span,
      has_tilde,
      style: notation.style_of(source),
      reading,
    })
  }

  lines
}
