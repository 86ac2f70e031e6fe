// A small before-and-after picture of a move, with just the strands that take part in it.
import icons { Icon }
import ./band { Point }
import ./braid { Symbol, max_strands }
import ./diagram { Diagram }
import ./ropes { Ropes, bounds_around }
import ./weave { Weave }

// `row_inks` has the color of the strand in each row, just before the move.
pub view Thumbnail(from: [Symbol], to: [Symbol], row_inks: [Int]) {
  rows = rows_crossed(from)
  inks = rows.map(row => row_inks[row])

  <span class="thumbnail" aria-hidden="true">
    <Side word={from} rows={rows} inks={inks}/>
    <Icon name={icons.arrow_right}/>
    <Side word={to} rows={rows} inks={inks}/>
  </span>
}

view Side(word: [Symbol], rows: [Int], inks: [Int]) {
  close_up = word.map(symbol => Symbol { ..symbol, index: rows.count(row => row < symbol.index) })
  diagram = Diagram(Weave(close_up, rows.size), 0.0)
  bounds = bounds_around(diagram.points(), 8.0, Point { x: 0.0, y: 0.0 })

  <svg class="side" viewBox={bounds.view_box()}>
    <Ropes diagram={diagram} inks={inks}/>
  </svg>
}

fn rows_crossed(word: [Symbol]) -> List<Int> {
  rows = List.filled_by(max_strands, row => row)
  rows.filter(row => word.any(symbol => symbol.carry(row) != row))
}
