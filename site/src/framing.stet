// Which part of the large drawing is in its frame. Lengths are in the drawing's own units, unless
// they're said to be in pixels.
import extra/zoomable/zoom { Zoom }
import ./band { Point }
import ./ropes { Bounds }

// Sizes of the labels' type, in pixels. The least has a little to spare for rounding.
const least_type = 11.05
const easy_type = 14.0

// The zoom buttons cover a corner of the frame, so a long braid can be lifted clear of them.
const room_for_buttons = 48.0

// A lit crossing is kept this far inside the frame, so that no button hides any of its glow.
const clear_of_the_edge = 100.0

// `frame` is in pixels. A long braid is a straight one that's too long to be read all at once.
pub data Framing { bounds: Bounds, frame: Point, label_size: F64, is_long: Bool }

pub fn Framing.new(bounds: Bounds, frame: Point, is_straight: Bool) -> Framing {
  // With larger labels, a short braid can be read whole on a phone too.
  label_size = if frame.x < 400.0 { 19.0 } else { 16.0 }
  is_long = is_straight and label_size * frame.x / bounds.width < least_type
  height = if is_long { bounds.height + room_for_buttons } else { bounds.height }
  Framing { bounds: Bounds { ..bounds, height }, frame, label_size, is_long }
}

// How many pixels there are to a unit, when all of the drawing is shown.
pub fn Framing.fit(self) -> F64 { min(@frame.x / @bounds.width, @frame.y / @bounds.height) }

// Even the longest braid can be enlarged well past the size at which it starts.
pub fn Framing.most_zoom(self) -> F64 { max(32.0, 2.0 / @fit()) }

// A long braid starts at its top left, where the labels are, and as large as its strands allow.
pub fn Framing.opening(self) -> Zoom {
  if not @is_long { return Zoom() }
  type_size = (@label_size * @frame.y / @bounds.height).clamp(least_type, easy_type)
  @zoom_on(Point { x: @bounds.left, y: @bounds.top }, type_size / @label_size / @fit())
}

// The middle of the frame is as near to `point` as the drawing's edges let it be.
fn Framing.zoom_on(self, point: Point, scale: F64) -> Zoom {
  (middle, picture) = (@bounds.middle(), @picture())
  spare_x = max(@bounds.width - @frame.x / @fit() / scale, 0.0) / 2.0
  spare_y = max(@bounds.height - @frame.y / @fit() / scale, 0.0) / 2.0
  Zoom(
    scale: scale,
    x: 0.5 + (point.x - middle.x).clamp(-spare_x, spare_x) / picture.x,
    y: 0.5 + (point.y - middle.y).clamp(-spare_y, spare_y) / picture.y,
  )
}

// The size of the <svg>, of which a Zoom names a point. It's always as wide as the frame.
fn Framing.picture(self) -> Point { Point { x: @frame.x / @fit(), y: @bounds.height } }

// What's in the frame, which may reach past the drawing's edges.
fn Framing.shown(self, zoom: Zoom) -> Bounds {
  (width, height) = (@frame.x / @fit() / zoom.scale, @frame.y / @fit() / zoom.scale)
  left = @bounds.middle().x + (zoom.x - 0.5) * @picture().x - width / 2.0
  top = @bounds.middle().y + (zoom.y - 0.5) * @picture().y - height / 2.0
  Bounds { left, top, width, height }
}

// Pans only if the crossing is out of the frame or at its edge, and only in that direction.
pub fn Framing.bring_into_view(self, zoom: Zoom, crossing: Point) -> Zoom {
  shown = @shown(zoom)
  (middle, off) = (shown.middle(), crossing.minus(shown.middle()))
  x = if off.x.abs() > shown.width / 2.0 - clear_of_the_edge { crossing.x } else { middle.x }
  y = if off.y.abs() > shown.height / 2.0 - clear_of_the_edge { crossing.y } else { middle.y }
  @zoom_on(Point { x, y }, zoom.scale)
}

pub table Side | sign: F64 {
  left         | -1.0
  right        | 1.0
}

// Whether a long braid goes on past that side of the frame.
pub fn Framing.has_more(self, zoom: Zoom, side: Side) -> Bool {
  shown = @shown(zoom)
  reach = side.sign * (shown.middle().x - @bounds.middle().x) + shown.width / 2.0
  @is_long and reach < @bounds.width / 2.0 - 1.0
}

// Pans by most of a frame, so that a little of what was shown stays.
pub fn Framing.pan(self, zoom: Zoom, side: Side) -> Zoom {
  shown = @shown(zoom)
  middle = shown.middle()
  @zoom_on(Point { ..middle, x: middle.x + side.sign * 0.6 * shown.width }, zoom.scale)
}
