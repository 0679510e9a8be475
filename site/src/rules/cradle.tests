import ./fixtures { Sample, is_at, is_near, octavo }

test "a cradle for the middle of a book has a level bed" {
  cradle = Cradle { book: octavo, angle: 120, cut_for: 100 }
  expect is_at(cradle.seat(:front), -25.0, 20.0) and is_at(cradle.seat(:back), 25.0, 20.0)
  expect is_at(cradle.edge(:front), -154.904, 95.0) and is_at(cradle.edge(:back), 154.904, 95.0)
}

test "a flat book's front cover is raised until its two pages are level" {
  // The stacks are 5 and 35 mm, so the spine is the long side of a triangle of 30, 40 and 50.
  cradle = Cradle { book: octavo, angle: 180, cut_for: 25 }
  expect is_at(cradle.seat(:front), -20.0, 50.0) and is_at(cradle.seat(:back), 20.0, 20.0)
}

test "thicker card shortens the walls, and leaves the book where it was" {
  card: Card = each(0.5, 3.0)
  section = Cradle { book: octavo, angle: 180, cut_for: 100 }.section(card)

  // A wall stands on the base and its own tab, and has the slope above it.
  wall = 20.0 - 3.0 * card
  for i, length in [15.0, wall, 150.0, 50.0, 150.0, wall, 15.0] {
    expect is_near(section.deck[i].length, length)
  }

  expect is_at(section.deck[2].start, -175.0, 20.0)
  expect is_near(section.base.length, 350.0 + 2.0 * card)
}

test "whatever the card, the slopes end at their edges and the tabs lie on the base" (
  sample: Sample,
) {
  (cradle, card) = (sample.cradle(), sample.card())
  deck = cradle.section(card).deck
  expect deck.all(panel => panel.length > 0.0)
  expect is_near(deck[2].start.distance_to(cradle.edge(:front)), 0.0)
  expect is_near(deck[4].end().distance_to(cradle.edge(:back)), 0.0)
  expect is_near(deck[0].start.y, card) and is_near(deck[6].end().y, card)
  expect deck[0].start.x < deck[6].end().x
}
