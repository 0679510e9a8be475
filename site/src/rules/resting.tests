import ./book { Book }
import ./fixtures { Sample, is_at, is_near, octavo, within }

const flat = Cradle { book: Book { ..octavo, limit: 180 }, angle: 180, cut_for: 100 }

test "a cradle fits exactly at the opening that it's cut for" (sample: Sample) {
  cradle = sample.cradle()
  expect fit(cradle, cradle.cut_for)
    == Fit { lifted: none, gap: 0.0, tenths_open: 10 * cradle.angle }
}

test "the cover that loses leaves is the one that hangs" {
  // Ten leaves are 2 mm, which one stack loses and the other gains. Over 150 mm, 4 mm is 1.53°.
  expect fit(flat, 90) == Fit { lifted: :front, gap: 4.0, tenths_open: 1816 }
  expect fit(flat, 110) == Fit { lifted: :back, gap: 4.0, tenths_open: 1816 }
}

test "a cover that has been drawn in from the edge lands on its slope" {
  // The joint is 30 mm up and 160 mm from the edge, and the cover is only 153 mm wide.
  cover = rest(flat, :front, 25.0)
  expect is_at(cover.joint, -15.0, 50.0) and is_near(cover.droop, 11.308)
}

test "a cover that can't reach its slope hangs straight down" {
  brick = Cradle { ..flat, book: Book { ..octavo, width: 30.0, block: 200.0 } }
  expect fit(brick, 0).tenths_open == 2700
}

test "a droop can take a book past its limit in a cradle that's within it" {
  cradle = Cradle { book: octavo, angle: 118, cut_for: 100 }
  expect support(cradle, 105, 3.0) == :supported
  expect support(cradle, 115, 3.0) == :hanging
  expect support(cradle, 125, 3.0) == :past_limit
}

test "the spine keeps its length, and no joint sinks into the card" (sample: Sample, at: Opening) {
  cradle = sample.cradle()
  turned = F64(within(cradle.book, at))
  joints = Side.all.map(side => rest(cradle, side, turned).joint)
  expect is_near(joints[0].distance_to(joints[1]), cradle.book.spine())
  for i, side in Side.all {
    up = outward(side, cradle.pitch() + 90.0)
    expect cradle.seat(side).distance_along(up, joints[i]) > -0.001
  }
}

// The planner's searches rely on this.
test "the gap grows as the opening and the cut move apart" (sample: Sample, places: [Opening; 3]) {
  in_order = places.map(it => within(sample.book, it)).sorted()
  [near, middle, far] = each(in_order, in_order.reversed()) else panic("there are three")
  cradle = Cradle { ..sample.cradle(), cut_for: near }
  expect fit(cradle, middle).gap <= fit(cradle, far).gap
  expect fit(Cradle { ..cradle, cut_for: middle }, far).gap <= fit(cradle, far).gap
}
