import ./cradle { Cradle }
import ./fixtures { Sample, is_near, octavo }
import ./folding { fold }

test "the scores of a level cradle are where they were worked out by hand" {
  // In 2 mm card, a wall runs from 4 mm up to 2 cos 30° below the slope's edge, which is at 95 mm.
  piece = deck(Cradle { book: octavo, angle: 120, cut_for: 100 }.section(2.0), 200.0)
  expect piece.scores.map(it => it.line.from.x.to_fixed(2))
    == ["15.00", "104.27", "254.27", "304.27", "454.27", "543.54"]
  expect piece.scores.map(it => it.bend) == [90.0, 120.0, -30.0, -30.0, 120.0, 90.0]
  expect is_near(piece.bounds().width(), 558.536) and is_near(piece.bounds().height(), 200.0)
}

test "a flat, level deck has no scores at the spine" {
  expect deck(Cradle { book: octavo, angle: 180, cut_for: 100 }.section(1.0), 200.0).scores.size
    == 4
}

test "the deck folds into the section, corner for corner" (sample: Sample) {
  section = sample.cradle().section(sample.card())
  strips = fold(deck(section, sample.cradle().depth()), section.card, 1.0)
  middle = section.deck[0].start.midway_to(section.deck[6].end())
  drawn = section.deck.flat_map(panel => panel.corners(section.card))

  expect is_near(strips.sum(it => it.length), section.deck.sum(it => it.length))
  for corner in strips.flat_map(strip => strip.corners(section.card)) {
    expect drawn.any(it => is_near(it.distance_to(corner.plus(middle)), 0.0))
  }
}

test "a rib touches the underside of both walls, both slopes and the bed" (sample: Sample) {
  section = sample.cradle().section(sample.card())
  profile = rib_profile(section)
  expect profile.all(corner => rib(section).outline.has(point(corner.x, -corner.y)))
  for i, panel in section.deck[1..6] {
    for corner in profile[i..i + 2] {
      expect is_near(panel.start.distance_along(panel.heading - 90.0, corner), section.card)
    }
  }
}

test "a rib's folded tabs lie against the walls and on the base" (sample: Sample) {
  section = sample.cradle().section(sample.card())
  piece = rib(section)
  [front, back, foot] = piece.scores else panic("a rib has three tabs")

  // From the outside in, there's a wall or the base, then the tab, and then the tab's score.
  two_cards = 2.0 * section.card
  expect is_near(front.line.from.x, section.base.start.x + two_cards)
  expect is_near(back.line.from.x, section.base.end().x - two_cards)
  expect is_near(-foot.line.from.y, two_cards)
  expect piece.bounds().width() > section.base.length and piece.bounds().high.y > 0.0
}

test "a tall book gets more ribs" {
  section = Cradle { book: octavo, angle: 120, cut_for: 100 }.section(1.0)
  expect base(section, 200.0).guides.map(it => it.from.y) == [25.0, 175.0]
  expect base(section, 350.0).guides.map(it => it.from.y) == [25.0, 175.0, 325.0]
}
