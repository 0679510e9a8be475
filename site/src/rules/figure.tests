import ./book { Opening }
import ./fixtures { Sample, is_at, is_near, octavo, within }

test "the two open pages meet at the gutter" (sample: Sample, at: Opening) {
  opening = within(sample.book, at)
  halves = Side.all.map(side => Half(sample.cradle(), side, F64(opening)))
  expect is_near(halves[0].gutter().distance_to(halves[1].gutter()), 0.0)
  expect halves.all(half => is_near(half.stack, sample.book.stack(half.side, opening)))
}

test "a flat book's top page arches out of the spine and lies level" {
  // A quarter circle of radius 25 uses 39.27 mm of a 150 mm leaf.
  leaf = Half(Cradle { book: octavo, angle: 180, cut_for: 100 }, :back, 100.0).leaf(1.0)
  expect is_at(leaf[0], 0.0, 20.0) and is_at(leaf[leaf.size - 1], 135.73, 45.0)
}
