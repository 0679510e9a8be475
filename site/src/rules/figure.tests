import ./book { Book, Opening }
import ./fixtures { Sample, extremes, is_at, is_near, octavo, within }
import ./resting { fit }

test "the two open pages meet at the gutter" (sample: Sample, at: Opening) {
  opening = within(sample.book, at)
  halves = Side.all.map(side => Half(sample.cradle(), side, F64(opening)))
  expect is_near(halves[0].gutter().distance_to(halves[1].gutter()), 0.0)
  expect halves.all(half => is_near(half.stack, sample.book.stack(half.side, opening)))
}

test "a flat book's top page arches out of the spine and lies level" {
  // A quarter circle of radius 25 uses 39.27 mm of a 150 mm leaf.
  leaf = Half(Cradle { book: octavo, angle: 180, cut_for: 100 }, :back, 100.0).leaf(1.0)
  expect is_at(leaf[0], 0.0, 20.0) and is_at(leaf[leaf.size - 1], 135.73, 45.0)
}

fn lies_between(at: Point, from: Point, to: Point) -> Bool {
  heading = from.heading_to(to)
  is_near(from.distance_along(heading + 90.0, at), 0.0)
    and -0.001 <= from.distance_along(heading, at) <= from.distance_to(to) + 0.001
}

// Every claim about the limit takes its angle from `fit`. This measures the drawn covers instead.
fn expect_a_true_angle(cradle: Cradle, opening: Opening) {
  var angle = 0.0
  for side in Side.all {
    half = Half(cradle, side, F64(opening))
    (seat, edge, tip) = (cradle.seat(side), cradle.edge(side), half.fore_edge())
    from_upright = (tip.x - half.joint.x).abs().atan2(tip.y - half.joint.y).to_degrees()
    angle += from_upright

    // A cover that was left in the air would really fall further, and open the book wider.
    is_on_slope = lies_between(edge, half.joint, tip) or lies_between(tip, seat, edge)
    falls_short = side.sign * (tip.x - seat.x) < 0.0
    reaches_bed = falls_short and seat.distance_along(90.0 - cradle.bed_tilt(), tip) < 0.001
    expect is_on_slope or reaches_bed or is_near(from_upright, 180.0)
  }

  expect angle - 1e-6 <= F64(fit(cradle, opening).tenths_open) / 10.0 < angle + 0.1 + 1e-6
}

test "a cover falls until it meets card, and the book is judged by that angle" (
  sample: Sample,
  at: Opening,
) {
  expect_a_true_angle(sample.cradle(), within(sample.book, at))
}

test "and that holds at the ends of every range" {
  expect_a_true_angle(each(extremes()).cradle(), each(0, 30, 100, 170, 200))
}

test "a cover that misses its slope goes on down to the bed" {
  book = Book { height: 42.0, width: 90.0, block: 193.0, cover: 0.6, leaves: 7, limit: 180 }
  expect_a_true_angle(Cradle { book, angle: 139, cut_for: 6 }, 7)
  expect_a_true_angle(Cradle { book, angle: 139, cut_for: 1 }, 0)
}
