// Turns a weave into curves. A strand is broken wherever it passes under another, so what's on top
// never depends on the order of painting.
import ./band { Band, Point }
import ./weave { Weave }

// How far a broken strand's ends stay from the middle of the strand that passes over it.
const clearance = 15.5

// A crossing that's any longer is too shallow to read, so it only takes the middle of its column.
const longest_crossing = 220.0

pub type Arc = List<Point>

pub data Diagram {
  band: Band,
  // The unbroken arcs of each strand, in the direction of travel.
  strands: List<List<Arc>>,
  // Where each symbol's crossing is.
  crossings: List<Point>,
}

pub fn Diagram.new(weave: Weave, bend: F64) -> Diagram {
  // The shortest words get a blank column or two, so that there's something to bend.
  band = Band { columns: max(weave.word.size, 2), rows: weave.strands, bend }
  crossings = List.filled_by(weave.word.size, column => {
    over = passage(weave, band, column, over_row(weave, column))
    over.point(band, meeting(weave, band, column))
  })

  Diagram { band, strands: List.filled_by(weave.strands, it => trace(weave, band, it)), crossings }
}

fn trace(weave: Weave, band: Band, strand: Int) -> List<Arc> {
  var arcs = List<Arc>(), row = strand
  var arc: Arc = [band.place(-band.lead(), F64(row))]
  for column in 0..band.columns {
    path = passage(weave, band, column, row)
    if weave.crossings.get(column)?.under == strand {
      (gap_start, gap_end) = gap(weave, band, path)
      arc.append(path.points(band, 0.0, gap_start))
      arcs.push(arc)
      arc = path.points(band, gap_end, 1.0)
    } else {
      arc.append(path.points(band, 0.0, 1.0))
    }

    row += path.drop
  }

  arc.push(band.place(F64(band.columns) + band.lead(), F64(row)))
  arcs.push(arc)
  arcs
}

// One strand's way through one column. It enters by `row`, and drops by -1, 0 or 1 rows over the
// middle `share` of the column. A slope is 0 for level, and 1 to carry on along the same diagonal.
data Passage { column: Int, row: Int, drop: Int, share: F64, entry_slope: F64, exit_slope: F64 }

fn passage(weave: Weave, band: Band, column: Int, row: Int) -> Passage {
  drop = drop_at(weave, column, row)
  Passage {
    column,
    row,
    drop,
    share: min(longest_crossing / band.width_at(F64(row) + F64(drop) / 2.0), 1.0),
    entry_slope: slope(weave, band, column, row),
    exit_slope: slope(weave, band, (column + 1) % band.columns, row + drop),
  }
}

// The slope in `row` where `column` starts. Each factor fades, so that nothing jumps in a bend.
fn slope(weave: Weave, band: Band, column: Int, row: Int) -> F64 {
  previous = (column - 1).floor_mod(band.columns)
  if drop_at(weave, column, row) != -drop_at(weave, previous, row) { return 0.0 }

  // The first and last columns only become neighbors as the ring closes.
  nearness = if column == 0 { band.bend.powi(8) } else { 1.0 }
  room_to_spare = longest_crossing - band.width_at(F64(row) - 0.5)
  nearness * (room_to_spare / 40.0).clamp(0.0, 1.0)
}

fn drop_at(weave: Weave, column: Int, row: Int) -> Int {
  symbol = weave.word.get(column) else return 0
  symbol.carry(row) - row
}

fn over_row(weave: Weave, column: Int) -> Int {
  symbol = weave.word[column]
  if symbol.is_inverse { symbol.lower_row() } else { symbol.upper_row() }
}

// How much of its drop the strand has made, a fraction `t` of the way through the column. This
// cubic only ever rises, so the two strands of a crossing meet just once.
fn Passage.progress(self, t: F64) -> F64 {
  u = (0.5 + (t - 0.5) / @share).clamp(0.0, 1.0)
  u * u * (3.0 - 2.0 * u) + u * (1.0 - u) * (@entry_slope * (1.0 - u) - @exit_slope * u)
}

fn Passage.point(self, band: Band, t: F64) -> Point {
  band.place(F64(@column) + t, F64(@row) + F64(@drop) * @progress(t))
}

fn Passage.heading(self, band: Band, t: F64) -> Point {
  step = 0.001
  moved = @point(band, t + step).minus(@point(band, t))
  Point { x: moved.x / step, y: moved.y / step }
}

// Enough points to look smooth, from one fraction of the way through the column to another.
fn Passage.points(self, band: Band, from: F64, to: F64) -> List<Point> {
  for_the_bend = band.turn_per_column().to_degrees() / 2.0
  for_the_drop = if @drop == 0 { 0.0 } else { 16.0 / @share }
  steps = ((for_the_bend + for_the_drop) * (to - from)).ceil().to_int_clamped(1, 400)
  List.filled_by(steps + 1, step => @point(band, from + (to - from) * F64(step) / F64(steps)))
}

// How far through its column a crossing is, found by bisection.
fn meeting(weave: Weave, band: Band, column: Int) -> F64 {
  upper = passage(weave, band, column, weave.word[column].upper_row())
  lower = passage(weave, band, column, weave.word[column].lower_row())
  var low = 0.0, high = 1.0
  for _ in 0..12 {
    middle = (low + high) / 2.0
    if upper.progress(middle) + lower.progress(middle) < 1.0 { low = middle } else { high = middle }
  }

  (low + high) / 2.0
}

// The part of its column in which the lower strand is hidden. A shallow crossing hides more.
fn gap(weave: Weave, band: Band, under: Passage) -> (F64, F64) {
  over = passage(weave, band, under.column, under.row + under.drop)
  t = meeting(weave, band, under.column)
  (top, bottom) = (over.heading(band, t), under.heading(band, t))
  half = clearance * top.length() / top.cross(bottom).abs()
  (max(t - half, 0.02), min(t + half, 0.98))
}
