// Turns a weave into curves. A strand is broken wherever it passes under another, so what's on top
// never depends on the order of painting.
import ./band { Band, Point }
import ./weave { Weave }

// How far a broken strand's ends stay from the middle of the strand that passes over it.
const clearance = 15.5

// A crossing that's any longer is too shallow to read, so it only takes the middle of its column.
const longest_crossing = 220.0

pub type Arc = List<Point>

pub data Diagram {
  band: Band,
  // The unbroken arcs of each strand, in the direction of travel.
  strands: List<List<Arc>>,
  // Where each symbol's crossing is.
  crossings: List<Point>,
  // Arrowheads along the strands. The sign of a crossing depends on their direction.
  arrows: List<Arc>,
}

pub fn Diagram.new(weave: Weave, bend: F64) -> Diagram {
  // A strand is broken once for each crossing at which it's underneath, and never otherwise.
  claim result.crossings.size == weave.word.size and result.strands.size == weave.strands
  claim every strand, arcs in result.strands {
    arcs.size == 1 + weave.crossings.count(it => it.under == strand)
  }

  // The shortest words get a blank column or two, so that there's something to bend.
  band = Band { columns: max(weave.word.size, 2), rows: weave.strands, bend }
  crossings = List.filled_by(weave.word.size, column => {
    over = passage(weave, band, column, over_row(weave, column))
    over.point(band, meeting(weave, band, column))
  })

  strands = List.filled_by(weave.strands, strand => trace(weave, band, strand))
  Diagram { band, strands, crossings, arrows: arrows(weave, band) }
}

pub fn Diagram.points(self) -> List<Point> { @strands.flat_map(arcs => arcs.flat_map(arc => arc)) }

// There's one in each row between two columns, where no strand is ever broken.
fn arrows(weave: Weave, band: Band) -> List<Arc> {
  var heads = List<Arc>()
  for column in 1..band.columns {
    for row in 0..band.rows {
      path = passage(weave, band, column, row)
      heads.push(arrowhead(path.point(band, 0.0), path.heading(band, 0.0)))
    }
  }

  heads
}

fn arrowhead(at: Point, heading: Point) -> Arc {
  (x, y) = (heading.x / heading.length(), heading.y / heading.length())
  corners = [(-1.4, -2.4), (1.4, 0.0), (-1.4, 2.4)]
  corners.map(((ahead, aside)) => Point {
    x: at.x + ahead * x - aside * y,
    y: at.y + ahead * y + aside * x,
  })
}

fn trace(weave: Weave, band: Band, strand: Int) -> List<Arc> {
  proved require band.columns >= weave.crossings.size
  claim result.size == 1 + weave.crossings.count(it => it.under == strand)

  var arcs = List<Arc>(), row = strand
  var arc: Arc = [band.place(-band.lead(), F64(row))]
  for column in 0..band.columns {
    invariant arcs.size
      == weave.crossings[..min(column, weave.crossings.size)].count(it => it.under == strand)

    path = passage(weave, band, column, row)
    if weave.crossings.get(column)?.under == strand {
      (gap_start, gap_end) = gap(weave, band, path)
      arc.append(path.points(band, 0.0, gap_start))
      arcs.push(arc)
      arc = path.points(band, gap_end, 1.0)
    } else {
      arc.append(path.points(band, 0.0, 1.0))
    }

    row += path.drop
  }

  arc.push(band.place(F64(band.columns) + band.lead(), F64(row)))
  arcs.push(arc)
  arcs
}

// One strand's way through one column. It enters by `row`, and drops by -1, 0 or 1 rows over the
// middle `share` of the column. Its slopes are in rows for each column.
data Passage { column: Int, row: Int, drop: Int, share: F64, entry_slope: F64, exit_slope: F64 }

fn passage(weave: Weave, band: Band, column: Int, row: Int) -> Passage {
  drop = drop_at(weave, column, row)
  width = band.width_at(F64(row) + F64(drop) / 2.0)
  Passage {
    column,
    row,
    drop,
    share: if drop == 0 { 1.0 } else { min(longest_crossing / width, 1.0) },
    entry_slope: slope(weave, band, column, row),
    exit_slope: slope(weave, band, (column + 1) % band.columns, row + drop),
  }
}

// The slope in `row` where `column` starts. A strand is level there, unless it's in the middle of a
// diagonal or is rounding a cap, which is one level column between a fall and a rise.
fn slope(weave: Weave, band: Band, column: Int, row: Int) -> F64 {
  drop = drop_at(weave, column, row)
  previous = -drop_at(weave, (column - 1).floor_mod(band.columns), row)
  (wanted, first, last) = if drop == previous {
    (1.1 * F64(drop), column - 1, column)
  } else if drop == 0 and drop_at(weave, (column + 1) % band.columns, row) == -previous {
    (0.7 * F64(previous), column - 1, column + 1)
  } else if previous == 0 and drop_at(weave, (column - 2).floor_mod(band.columns), row) == drop {
    (0.7 * F64(drop), column - 2, column)
  } else {
    return 0.0
  }

  // These both fade, so that nothing jumps as the first and last columns become neighbors.
  nearness = if first < 0 or last >= band.columns { band.bend.powi(8) } else { 1.0 }
  room_to_spare = longest_crossing - band.width_at(max(F64(row) - 0.5, 0.5))
  wanted * nearness * (room_to_spare / 40.0).clamp(0.0, 1.0)
}

fn drop_at(weave: Weave, column: Int, row: Int) -> Int {
  symbol = weave.word.get(column) else return 0
  symbol.carry(row) - row
}

fn over_row(weave: Weave, column: Int) -> Int {
  symbol = weave.word[column]
  if symbol.is_inverse { symbol.lower_row() } else { symbol.upper_row() }
}

// The strand's row, a fraction `t` of the way through the column. In a crossing this cubic never
// turns back, so the two strands meet just once.
fn Passage.row_at(self, t: F64) -> F64 {
  u = (0.5 + (t - 0.5) / @share).clamp(0.0, 1.0)
  swerve = u * (1.0 - u) * (@entry_slope * (1.0 - u) - @exit_slope * u)
  F64(@row) + F64(@drop) * u * u * (3.0 - 2.0 * u) + swerve
}

fn Passage.point(self, band: Band, t: F64) -> Point { band.place(F64(@column) + t, @row_at(t)) }

fn Passage.heading(self, band: Band, t: F64) -> Point {
  step = 0.001
  moved = @point(band, t + step).minus(@point(band, t))
  Point { x: moved.x / step, y: moved.y / step }
}

// Enough points to look smooth, from one fraction of the way through the column to another.
fn Passage.points(self, band: Band, from: F64, to: F64) -> List<Point> {
  for_the_bend = band.turn_per_column().to_degrees() / 2.0
  is_level = @drop == 0 and @entry_slope == 0.0
  for_the_drop = if is_level { 0.0 } else { 16.0 / @share }
  steps = ((for_the_bend + for_the_drop) * (to - from)).ceil().to_int_clamped(1, 400)
  List.filled_by(steps + 1, step => @point(band, from + (to - from) * F64(step) / F64(steps)))
}

// How far through its column a crossing is, found by bisection.
fn meeting(weave: Weave, band: Band, column: Int) -> F64 {
  upper = passage(weave, band, column, weave.word[column].upper_row())
  lower = passage(weave, band, column, weave.word[column].lower_row())
  var low = 0.0, high = 1.0
  for _ in 0..12 {
    middle = (low + high) / 2.0
    if upper.row_at(middle) < lower.row_at(middle) { low = middle } else { high = middle }
  }

  (low + high) / 2.0
}

// The part of its column in which the lower strand is hidden. A shallow crossing hides more.
fn gap(weave: Weave, band: Band, under: Passage) -> (F64, F64) {
  over = passage(weave, band, under.column, under.row + under.drop)
  t = meeting(weave, band, under.column)
  (top, bottom) = (over.heading(band, t), under.heading(band, t))
  half = clearance * top.length() / top.cross(bottom).abs()
  (max(t - half, 0.02), min(t + half, 0.98))
}
