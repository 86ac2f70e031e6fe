// Reads a drawing as a person would, from its curves alone.
import ./band { Point }

const style_sheet: Str = embed "../picture.css"

// What the picture's style sheet gives a property, in the rule that has just this selector.
pub fn styled(selector: Str, property: Str) -> Text {
  rule = style_sheet.cut_text("\n{selector} \{").1 else panic("{selector} has no rule")
  value = rule.cut('}').0.cut_text(" {property}:").1 else panic("{selector} has no {property}")
  value.cut(';').0.trim()
}

// Where a strand is broken, the strand that passes through the break, and the crossing's sign.
pub data Seen { at: Point, over: Int, under: Int, sign: Int }

type Segment { from: Point, to: Point }

fn Segment.side_of(self, point: Point) -> Bool { @to.minus(@from).cross(point.minus(@from)) > 0.0 }

fn Segment.meets(self, other: Segment) -> Bool {
  // Segments along one straight line are told apart by distance, since their sides are just noise.
  reach = @to.minus(@from).length() + other.to.minus(other.from).length()
  @from.minus(other.from).length() <= reach
    and @side_of(other.from) != @side_of(other.to)
    and other.side_of(@from) != other.side_of(@to)
}

fn Segment.meeting_point(self, other: Segment) -> Point {
  (along, across) = (@to.minus(@from), other.to.minus(other.from))
  share = other.from.minus(@from).cross(across) / along.cross(across)
  Point { x: @from.x + share * along.x, y: @from.y + share * along.y }
}

fn segments(arcs: [List<Point>]) -> List<Segment> {
  arcs.flat_map(arc => List.filled_by(arc.size - 1, at => Segment {
    from: arc[at],
    to: arc[at + 1],
  }))
}

// Fails the test unless exactly one strand passes through each break, and no two strands touch.
pub fn read_crossings(strands: [List<List<Point>>]) -> List<Seen> {
  // In a ring, a strand's start rightly touches the end that it's joined to.
  drawn = strands.map(arcs => {
    segments(arcs).filter(piece => piece.from.minus(arcs[0][0]).length() > 0.2)
  })

  var seen = List<Seen>()
  for under, arcs in strands {
    for other in 0..under {
      expect not drawn[under].any(one => drawn[other].any(two => one.meets(two)))
    }

    for at in 1..arcs.size {
      break_in_strand = Segment { from: arcs[at - 1][arcs[at - 1].size - 1], to: arcs[at][0] }
      passing = passing_through(break_in_strand, under, drawn)
      expect passing.size == 1
      seen.append(passing)
    }
  }

  seen
}

fn passing_through(gap: Segment, under: Int, drawn: [List<Segment>]) -> List<Seen> {
  var passing = List<Seen>()
  for over, pieces in drawn {
    for piece in pieces {
      if over == under or not piece.meets(gap) { continue }

      // A crossing is right-handed if the top strand turns counterclockwise onto the bottom one.
      // On a screen, whose y points down, that makes their cross product negative.
      turn = piece.to.minus(piece.from).cross(gap.to.minus(gap.from))
      passing.push(Seen {
        at: piece.meeting_point(gap),
        over,
        under,
        sign: if turn < 0.0 { 1 } else { -1 },
      })
    }
  }

  passing
}
