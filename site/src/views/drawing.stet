// What the drawings share.
import ../rules/geometry { Bounds, Point, point }
import ../rules/pieces { Line }

// The value of an SVG `points` attribute, to a hundredth.
pub fn path(points: [Point]) -> Text {
  points.map(at => "{at.x.to_fixed(2)},{at.y.to_fixed(2)}").join(" ")
}

// The `d` of a path that's made of separate lines.
pub fn strokes(lines: [Line]) -> Text { lines.map(it => "M{path([it.from, it.to])}").join(" ") }

// Takes millimetres, where y runs up from the shelf, to a drawing's units, where it runs down.
pub data Camera { origin: Point, scale: F64 }

// Shows all of `subject` as large as it can in `frame`, with the shelf along the frame's bottom.
pub fn Camera.new(subject: Bounds, frame: Bounds) -> Camera {
  scale = min(frame.width() / subject.width(), frame.height() / subject.high.y)
  middle = subject.low.midway_to(subject.high).x
  Camera { origin: point(frame.low.midway_to(frame.high).x - middle * scale, frame.high.y), scale }
}

pub fn Camera.see(self, at: Point) -> Point {
  point(@origin.x + at.x * @scale, @origin.y - at.y * @scale)
}

pub fn Camera.path(self, points: [Point]) -> Text { path(points.map(at => @see(at))) }

// An oblique view, which keeps the near end at its true shape.
pub fn recede(at: Point, depth: F64) -> Point { at.toward(52.0, 0.42 * depth) }

pub fn sweep(from: Point, to: Point, depth: F64) -> List<Point> {
  [from, to, recede(to, depth), recede(from, depth)]
}
