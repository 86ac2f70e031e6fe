// Which symbols of the line on show are selected.
import ./braid { Symbol }
import ./notation { Span }
import ./notebook
import ./offers { after_tap, run_between }
import ./text_selection { symbols_in }

// A selection remembers the word that it was made in, and means nothing in any other.
data Selection { line_number: Int, word: List<Symbol>, positions: List<Int> }

var made: Selection? = none

// Where a drag, or a selection with Shift, is measured from.
var anchor = 0

// In rising order.
pub live positions: List<Int> = match @made {
  some(it) if it.line_number == notebook.line?.number and it.word == notebook.word => it.positions
  else => []
}

pub fn select(wanted: [Int]) {
  (some(line), some(word)) = (notebook.line, notebook.word) else return
  @made = Selection { line_number: line.number, word, positions: copy wanted }
  @anchor = wanted.first() else 0
}

pub fn clear() { @made = none }

pub fn select_text(range: Span) {
  select(notebook.line.map(it => symbols_in(it, range)) else [])
}

pub fn tap(at: Int, has_shift: Bool) {
  if has_shift and not @positions.is_empty() {
    stretch(@anchor, at)
  } else {
    select(after_tap(@positions, at))
  }
}

pub fn stretch(from: Int, to: Int) {
  select(run_between(from, to))
  @anchor = from
}

// What an arrow key does, in going from one symbol to the next.
pub fn step(from: Int, to: Int, has_shift: Bool) {
  if not has_shift { return select([to]) }
  stretch(if @positions.is_empty() { from } else { @anchor }, to)
}
