// Reads a drawing as a person would, from its curves alone.
import ./band { Point }

const style_sheet: Str = embed "../picture.css"

// What the picture's style sheet gives a property, in the rule that has just this selector.
pub fn styled(selector: Str, property: Str) -> Text {
  rule = style_sheet.cut_text("\n{selector} \{").1 else panic("{selector} has no rule")
  value = rule.cut('}').0.cut_text(" {property}:").1 else panic("{selector} has no {property}")
  value.cut(';').0.trim()
}

// Where a strand is broken, the strand that passes through the break, and the crossing's sign.
pub data Seen { at: Point, over: Int, under: Int, sign: Int }

type Segment { strand: Int, from: Point, to: Point }

fn Segment.side_of(self, point: Point) -> Bool { @to.minus(@from).cross(point.minus(@from)) > 0.0 }

fn Segment.meets(self, other: Segment) -> Bool {
  // Segments along one straight line are told apart by distance, since their sides are just noise.
  reach = @to.minus(@from).length() + other.to.minus(other.from).length()
  @from.minus(other.from).length() <= reach
    and @side_of(other.from) != @side_of(other.to)
    and other.side_of(@from) != other.side_of(@to)
}

fn Segment.meeting_point(self, other: Segment) -> Point {
  (along, across) = (@to.minus(@from), other.to.minus(other.from))
  share = other.from.minus(@from).cross(across) / along.cross(across)
  Point { x: @from.x + share * along.x, y: @from.y + share * along.y }
}

fn Segment.distance_to(self, point: Point) -> F64 {
  (along, offset) = (@to.minus(@from), point.minus(@from))
  if along.length() == 0.0 { return offset.length() }
  share = ((along.x * offset.x + along.y * offset.y) / along.length().powi(2)).clamp(0.0, 1.0)
  offset.minus(Point { x: share * along.x, y: share * along.y }).length()
}

// The squares of a grid that the segment may be in, or come within `margin` of.
fn Segment.squares(self, margin: F64) -> List<(Int, Int)> {
  var squares = List<(Int, Int)>()
  for x in square_of(min(@from.x, @to.x) - margin)..=square_of(max(@from.x, @to.x) + margin) {
    for y in square_of(min(@from.y, @to.y) - margin)..=square_of(max(@from.y, @to.y) + margin) {
      squares.push((x, y))
    }
  }

  squares
}

fn square_of(length: F64) -> Int {
  (length / 32.0).floor().to_int() else panic("a point is lost")
}

// The largest drawing has some 20,000 segments, which is too many to compare in pairs.
type Grid { pieces: List<Segment> = [], in_square: Map<(Int, Int), List<Int>> = Map() }

fn Grid.new(strands: [List<List<Point>>]) -> Grid {
  var grid = Grid {}
  for strand, arcs in strands {
    for arc in arcs {
      for at in 1..arc.size {
        // In a ring, a strand's start rightly touches the end that it's joined to.
        if arc[at - 1].minus(arcs[0][0]).length() <= 0.2 { continue }
        piece = Segment { strand, from: arc[at - 1], to: arc[at] }
        for square in piece.squares(0.0) {
          grid.in_square.get_or_insert(square, []).push(grid.pieces.size)
        }

        grid.pieces.push(piece)
      }
    }
  }

  grid
}

// The pieces of other strands that may come within `margin` of the segment.
fn Grid.near(self, segment: Segment, margin: F64) -> List<Segment> {
  var found = Set<Int>()
  for square in segment.squares(margin) {
    for at in @in_square.get(square) else [] {
      if @pieces[at].strand != segment.strand { found.add(at) }
    }
  }

  var pieces = List<Segment>()
  for at in found { pieces.push(@pieces[at]) }
  pieces
}

// Fails the test unless exactly one strand passes through each break, no two strands touch, and
// each break is wide enough to be seen between ropes as thick as the style sheet makes them.
pub fn read_crossings(strands: [List<List<Point>>]) -> List<Seen> {
  grid = Grid(strands)
  for piece in grid.pieces {
    expect not grid.near(piece, 0.0).any(other => piece.meets(other))
  }

  thickness = styled(".rope-edge", "stroke-width").to_float() else panic("a rope has a width")
  var seen = List<Seen>()
  for strand, arcs in strands {
    for at in 1..arcs.size {
      gap = Segment { strand, from: arcs[at - 1][arcs[at - 1].size - 1], to: arcs[at][0] }
      nearby = grid.near(gap, thickness)
      passing = nearby.filter(piece => piece.meets(gap))
      expect passing.size == 1
      for piece in nearby {
        expect piece.distance_to(gap.from) > thickness
        expect piece.distance_to(gap.to) > thickness
      }

      seen.push(crossing_at(passing[0], gap))
    }
  }

  seen
}

fn crossing_at(top: Segment, gap: Segment) -> Seen {
  // A crossing is right-handed if the top strand turns counterclockwise onto the bottom one. On a
  // screen, whose y points down, that makes their cross product negative.
  turn = top.to.minus(top.from).cross(gap.to.minus(gap.from))
  Seen {
    at: top.meeting_point(gap),
    over: top.strand,
    under: gap.strand,
    sign: if turn < 0.0 { 1 } else { -1 },
  }
}
