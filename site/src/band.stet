// The band on which a braid is drawn. It starts out straight, and bends until its ends meet in a
// ring. Bending never mirrors it, so every crossing keeps its handedness.
import math

// As in SVG, y points down.
pub data Point { x: F64, y: F64 }

pub fn Point.minus(self, other: Point) -> Point { Point { x: @x - other.x, y: @y - other.y } }

pub fn Point.length(self) -> F64 { @x.hypot(@y) }

pub fn Point.cross(self, other: Point) -> F64 { @x * other.y - @y * other.x }

const row_gap = 52.0
const column_width = 68.0
const least_inner_radius = 58.0

// Columns are narrowest on the inside of the ring, and a crossing needs this much room there.
const least_inner_width = 54.0

// `bend` goes from 0 for a straight band to 1 for a ring.
pub data Band { columns: Int, rows: Int, bend: F64 }

// How far the strands run on before the first column and after the last, in columns.
pub fn Band.lead(self) -> F64 { 0.55 * (1.0 - @bend) }

// The angle that one column turns through, in radians.
pub fn Band.turn_per_column(self) -> F64 { @bend * math.tau / (F64(@columns) + 2.0 * @lead()) }

// Column 0 starts at the left, and row 0 is on top. The ring runs clockwise from its lowest point,
// with row 0 outermost.
pub fn Band.place(self, column: F64, row: F64) -> Point {
  along = column - F64(@columns) / 2.0
  height = @height_of(row)
  if @bend < 0.001 { return Point { x: along * column_width, y: -height } }

  radius = @middle_width() / @turn_per_column()
  angle = along * @turn_per_column()
  Point { x: (radius + height) * angle.sin(), y: radius - (radius + height) * angle.cos() }
}

// The width of a column, measured along `row`.
pub fn Band.width_at(self, row: F64) -> F64 {
  @middle_width() + @height_of(row) * @turn_per_column()
}

fn Band.height_of(self, row: F64) -> F64 { (F64(@rows - 1) / 2.0 - row) * row_gap }

fn Band.middle_width(self) -> F64 { column_width + (@width_in_ring() - column_width) * @bend }

// The width of a column along the middle of the finished ring.
fn Band.width_in_ring(self) -> F64 {
  inner_radius = max(least_inner_radius, F64(@columns) * least_inner_width / math.tau)
  (inner_radius + F64(@rows - 1) * row_gap / 2.0) * math.tau / F64(@columns)
}
