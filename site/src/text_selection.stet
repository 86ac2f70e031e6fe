// Which symbols are selected when some of the text is.
import ./line { Line }
import ./notation { Span }

// The positions of the symbols that are written in `range` of the whole text. Inside a power, one
// piece of text stands for several symbols, which may be far apart.
pub fn symbols_in(line: Line, range: Span) -> List<Int> {
  claim every at in 1..result.size { result[at - 1] < result[at] }
  claim every at in result { line.word() is some(word) and 0 <= at < word.size }
  claim if line.reading is :word(written) {
    every at, it in written {
      result.has(at) == share_a_byte(it.source, range, line.span.start)
    }
  }

  :word(written) = line.reading else return []
  (start, end) = (range.start - line.span.start, range.end - line.span.start)
  var positions = List<Int>()
  for at, it in written {
    if max(it.source.start, start) < min(it.source.end, end) { positions.push(at) }
  }

  positions
}

// `source` counts from the start of its line, which is `offset` bytes into the whole text.
pub spec fn share_a_byte(source: Span, range: Span, offset: Int) -> Bool {
  (start, end) = (offset + source.start, offset + source.end)
  start < end and range.start < range.end and start < range.end and range.start < end
}
