// Draws a diagram's strands as ropes, inside an <svg>.
import ./band { Point }
import ./diagram { Arc, Diagram }

// `inks` has the number of each strand's color. If `only` names two colors, the others fade.
pub view Ropes(diagram: Diagram, inks: [Int], only: (Int, Int)? = none) {
  live paths = diagram.strands.map(arcs => path_through(arcs))
  live faded = inks.map(ink => only is some((first, second)) and ink != first and ink != second)

  // Every edge goes beneath every fill, so that no seam shows where a ring joins two strands.
  for strand, path in @paths key strand {
    <path class="rope-edge ink-{inks[strand]}" class.faded={@faded[strand]} d={path}/>
  }
  for strand, path in @paths key strand {
    <path class="rope ink-{inks[strand]}" class.faded={@faded[strand]} d={path}/>
  }
}

pub fn path_through(arcs: [Arc]) -> Text {
  arcs.map(arc => "M" + arc.map(at => "{at.x.to_fixed(1)},{at.y.to_fixed(1)}").join("L")).join("")
}

pub data Bounds { left: F64, top: F64, width: F64, height: F64 }

pub fn Bounds.middle(self) -> Point { Point { x: @left + @width / 2.0, y: @top + @height / 2.0 } }

pub fn Bounds.view_box(self) -> Text {
  [@left, @top, @width, @height].map(number => number.to_fixed(1)).join(" ")
}

// Holds the points with a margin around them, and is at least as large as `least`.
pub fn bounds_around(points: [Point], margin: F64, least: Point) -> Bounds {
  var low = points[0], high = points[0]
  for point in points {
    low = Point { x: min(low.x, point.x), y: min(low.y, point.y) }
    high = Point { x: max(high.x, point.x), y: max(high.y, point.y) }
  }

  width = max(high.x - low.x + 2.0 * margin, least.x)
  height = max(high.y - low.y + 2.0 * margin, least.y)
  (left, top) = ((low.x + high.x - width) / 2.0, (low.y + high.y - height) / 2.0)
  Bounds { left, top, width, height }
}
