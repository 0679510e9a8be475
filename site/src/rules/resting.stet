// How a book rests in a cradle, at an opening that the cradle may not have been cut for.
//
// The spine is a stiff strip with a cover hinged at each joint. It leans further as pages turn, so
// one joint stays in its seat and the other lifts out. The lifted cover hangs clear of its slope,
// and droops until it touches the card. That opens the book wider than the cradle's own angle.
import ./book { Angle, Opening, Side }
import ./cradle { Cradle, outward }
import ./geometry { Point }
import ./rounding { tenths_up }

pub type Tolerance = F64 where 0.5 <= it <= 15.0

// `gap` is how far the joint is above its slope, and `droop` is how many degrees the cover falls.
pub data Rest { joint: Point, gap: F64, droop: F64 }

// `turned` may have a fraction, so that a drawing can show the book between two openings.
pub fn rest(cradle: Cradle, side: Side, turned: F64) -> Rest {
  seat = cradle.seat(side)
  if lifted_side(cradle, turned) != side { return Rest { joint: seat, gap: 0.0, droop: 0.0 } }

  seated = cradle.seat(side.other())
  joint = seated.toward(-cradle.spine_tilt(turned), side.sign * cradle.book.spine())
  gap = max(seat.distance_along(outward(side, cradle.pitch() + 90.0), joint), 0.0)
  Rest { joint, gap, droop: droop(cradle, side, joint, gap) }
}

// The side that has fewer leaves than the cradle was cut for.
fn lifted_side(cradle: Cradle, turned: F64) -> Side? {
  if turned < F64(cradle.cut_for) { return Side.front }
  if turned > F64(cradle.cut_for) { return Side.back }
  none
}

fn droop(cradle: Cradle, side: Side, joint: Point, gap: F64) -> F64 {
  // This is how much slope there is between the joint and the top edge.
  run = joint.distance_along(outward(side, cradle.pitch()), cradle.edge(side))
  width = cradle.book.width
  straight_down = 90.0 + cradle.pitch()
  lands_on_edge = gap.hypot(run) <= width
  lands_on_slope = run > 0.0 and gap <= width

  if lands_on_edge { return min(gap.atan2(run).to_degrees(), straight_down) }
  if not lands_on_slope { return straight_down }
  to_slope = (gap / width).asin().to_degrees()
  bed_rise = -side.sign * cradle.bed_tilt()
  if bed_rise <= cradle.pitch() { return to_slope }

  // A very thick book can draw a cover in so far that it misses its slope. Here the bed falls away
  // from the slope, so the cover goes on down to that.
  above_bed = max(cradle.seat(side).distance_along(outward(side, bed_rise + 90.0), joint), 0.0)
  if above_bed > width { return straight_down }
  to_bed = (above_bed / width).asin().to_degrees() + cradle.pitch() - bed_rise
  max(to_slope, to_bed)
}

// The figures that a cradle is judged by. Both are rounded up to a tenth, so that neither looks
// better than it is. `tenths_open` is the angle between the covers, droop included. It counts
// tenths of a degree, where every Angle is in whole ones, so that the limit's test is exact.
pub data Fit { lifted: Side?, gap: F64, tenths_open: Int }

// This is for claims. The page itself asks `support`, which makes its own comparison.
pub spec fn Fit.is_within(self, limit: Angle) -> Bool { @tenths_open <= 10 * limit }

pub fn fit(cradle: Cradle, opening: Opening) -> Fit {
  claim result.gap >= 0.0 and result.tenths_open >= 10 * cradle.angle
  claim if opening == cradle.cut_for {
    result.gap == 0.0 and result.tenths_open == 10 * cradle.angle
  }

  lifted = lifted_side(cradle, F64(opening))
  cover = rest(cradle, lifted else :front, F64(opening))
  Fit {
    lifted,
    gap: F64(tenths_up(cover.gap)) / 10.0,
    tenths_open: 10 * cradle.angle + tenths_up(cover.droop),
  }
}

pub type Support = supported | hanging | past_limit

// The book is within its limit, however far a cover droops, and no cover hangs.
pub spec fn suits(cradle: Cradle, opening: Opening, tolerance: Tolerance) -> Bool {
  fit(cradle, opening).is_within(cradle.book.limit) and fit(cradle, opening).gap <= tolerance
}

pub fn support(cradle: Cradle, opening: Opening, tolerance: Tolerance) -> Support {
  figures = fit(cradle, opening)
  if figures.tenths_open > 10 * cradle.book.limit { return :past_limit }
  if figures.gap <= tolerance { :supported } else { :hanging }
}
