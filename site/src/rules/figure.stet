// The open book in cross-section, as shapes to draw.
import ./book { Side }
import ./cradle { Cradle, outward }
import ./geometry { Point }
import ./resting { rest }

// The covers stand out past the leaves by this much.
const square = 3.0
const points_per_curve = 12

// One cover and the leaves on it. `rise` is the cover's slope, and `swing` is how far the leaves
// curve round the joint between leaving the spine and lying along the cover.
pub data Half {
  side: Side,
  joint: Point,
  rise: F64,
  swing: F64,
  stack: F64,
  cover: F64,
  width: F64,
}

pub fn Half.new(cradle: Cradle, side: Side, turned: F64) -> Half {
  book = cradle.book
  resting = rest(cradle, side, turned)
  rise = cradle.pitch() - resting.droop
  front_stack = book.block * turned / F64(book.leaves)
  Half {
    side,
    joint: resting.joint,
    rise,
    swing: 90.0 - rise - side.sign * cradle.spine_tilt(turned),
    stack: if side == :front { front_stack } else { book.block - front_stack },
    cover: book.cover,
    width: book.width,
  }
}

pub fn Half.fore_edge(self) -> Point { @joint.toward(outward(@side, @rise), @width) }

pub fn Half.board(self) -> List<Point> {
  up = outward(@side, @rise + 90.0)
  [@joint, @fore_edge(), @fore_edge().toward(up, @cover), @joint.toward(up, @cover)]
}

// The leaf that's `share` of the way up the stack, from its sewing to its fore-edge. All leaves are
// as long as each other, so those that curve furthest fall short, and the fore-edge slants.
pub fn Half.leaf(self, share: F64) -> List<Point> {
  (radius, length) = (@cover + @stack * share, @width - square)
  curve = min(@swing, (length / radius).to_degrees())
  var points = List.filled_by(points_per_curve + 1, i => {
    remaining = @swing - curve * F64(i) / F64(points_per_curve)
    @joint.toward(outward(@side, @rise + 90.0 + remaining), radius)
  })

  straight = length - radius * curve.to_radians()
  points.push(points[points_per_curve].toward(outward(@side, @rise), straight))
  points
}

// Some of the leaves, evenly spaced from the cover to the open page.
pub fn Half.leaves(self, gaps: Int) -> List<List<Point>> {
  List.filled_by(gaps + 1, i => @leaf(F64(i) / F64(gaps)))
}

pub fn Half.block(self) -> List<Point> { @leaf(0.0) + @leaf(1.0).reversed() }

pub fn Half.gutter(self) -> Point { @leaf(1.0)[0] }
