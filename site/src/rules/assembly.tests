// Puts the flat pieces together as the printed instructions say, and looks at them from the end.
import ./book { Book }
import ./fixtures { Sample, extremes, is_near, octavo }
import ./folding { fold }
import ./geometry { Point, bounds_of, point }
import ./pattern { Pattern }
import ./pieces { Piece }

// Card may touch card, so it only counts as in the way once it's this far inside.
const touching = 0.001

// The base lies from x = 0. Each shape of `deck` and `rib_tabs` is a rectangle, going clockwise.
data Assembly {
  base: List<Point>,
  deck: List<List<Point>>,
  rib: List<Point>,
  rib_tabs: List<List<Point>>,
}

fn assemble(pattern: Pattern, card: F64) -> Assembly {
  width = pattern.base.piece.bounds().width()
  base = [point(0.0, card), point(width, card), point(width, 0.0), point(0.0, 0.0)]
  deck = fold(pattern.deck.piece, card, 1.0)
    .map(strip => strip.corners(card).map(it => it.plus(point(width / 2.0, card))))

  piece = pattern.ribs[0].piece
  flat = without_tabs(piece)
  bounds = bounds_of(flat)
  origin = point(bounds.low.midway_to(bounds.high).x - width / 2.0, bounds.high.y + card)

  // A folded tab is seen edge on, just outside its score.
  rib_tabs = piece.scores.map(score => {
    (from, to) = (stood_up(score.line.from, origin), stood_up(score.line.to, origin))
    out = from.heading_to(to) + 90.0
    [from.toward(out, card), to.toward(out, card), to, from].list()
  })

  Assembly { base, deck, rib: flat.map(it => stood_up(it, origin)), rib_tabs }
}

fn stood_up(at: Point, origin: Point) -> Point { point(at.x - origin.x, origin.y - at.y) }

fn without_tabs(piece: Piece) -> List<Point> {
  piece.outline.filter(corner => not piece.glue.any(tab => tab[1..3].has(corner)))
}

fn edges(shape: [Point]) -> List<(Point, Point)> {
  List.filled_by(shape.size, i => (shape[i], shape[(i + 1) % shape.size]))
}

// How far a point is to the right of an edge.
fn offset(edge: (Point, Point), at: Point) -> F64 {
  edge.0.distance_along(edge.0.heading_to(edge.1) - 90.0, at)
}

fn enters(line: (Point, Point), rectangle: [Point], depth: F64) -> Bool {
  var from = 0.0, to = 1.0
  for side in edges(rectangle) {
    (start, end) = (offset(side, line.0) - depth, offset(side, line.1) - depth)
    if start <= 0.0 and end <= 0.0 { return false }
    if start < 0.0 { from = max(from, start / (start - end)) }
    if end < 0.0 { to = min(to, start / (start - end)) }
  }

  from < to
}

// With a negative `depth`, coming that near is enough.
fn cuts_into(shape: [Point], rectangle: [Point], depth: F64 = touching) -> Bool {
  edges(shape).any(edge => enters(edge, rectangle, depth))
}

fn straddles(line: (Point, Point), edge: (Point, Point)) -> Bool {
  (start, end) = (offset(edge, line.0), offset(edge, line.1))
  min(start, end) < -touching and max(start, end) > touching
}

fn crosses_itself(shape: [Point]) -> Bool {
  all = edges(shape)
  all.any(one => all.any(other => straddles(one, other) and straddles(other, one)))
}

test "these checks tell touching from overlapping" {
  square = [point(0.0, 1.0), point(1.0, 1.0), point(1.0, 0.0), point(0.0, 0.0)]
  expect not cuts_into(square.map(it => it.plus(point(1.0, 0.0))), square)
  expect cuts_into(square.map(it => it.plus(point(0.99, 0.0))), square)
  expect cuts_into([point(-1.0, 0.5), point(2.0, 0.5)], square)
  expect not crosses_itself(square)
  expect crosses_itself([square[0], square[2], square[1], square[3]])
}

test "a pattern doesn't go together in thicker card than it was drawn for" {
  sample = Sample { book: octavo, angle: 120, cut_for: 60, thickness: 1.0 }
  made = assemble(Pattern(sample.cradle(), 1.0), 1.2)
  expect made.deck.any(panel => made.rib_tabs.any(tab => cuts_into(tab, panel)))
}

fn expect_it_goes_together(sample: Sample) {
  pattern = Pattern(sample.cradle(), sample.card())
  expect pattern.all().all(placed => not crosses_itself(placed.piece.outline))
  expect pattern.ribs.all(placed => placed.piece == pattern.ribs[0].piece)

  // No two bits of card are in the same place.
  made = assemble(pattern, sample.card())
  slabs = [made.base] + made.deck + made.rib_tabs
  for i, slab in slabs {
    expect not cuts_into(made.rib, slab)
    expect slabs[..i].all(other => not cuts_into(other, slab) and not cuts_into(slab, other))
  }

  // A rib's tabs reach the two walls and the base, to be glued to them.
  for i, glued_to in [made.deck[1], made.deck[made.deck.size - 2], made.base] {
    expect cuts_into(made.rib_tabs[i], glued_to, depth: -touching)
  }

  // The slits beside a rib's tabs end at their scores, and leave its tips well attached.
  expect made.rib_tabs.all(
    tab => made.deck[2..made.deck.size - 2].all(it => not cuts_into(tab, it, depth: -0.5))
  )

  // The walls are flush with the base, and a rib leaves room for the glue beside the deck's tabs.
  outside = bounds_of(made.deck.flatten())
  expect is_near(outside.low.x, 0.0) and is_near(outside.high.x, made.base[1].x)
  foot = bounds_of(made.rib.filter(it => is_near(it.y, sample.card())))
  expect foot.low.x - bounds_of(made.deck[0]).high.x >= 0.25
  expect bounds_of(made.deck[made.deck.size - 1]).low.x - foot.high.x >= 0.25

  // Each rib has a line to stand on. Whichever way its tabs point, they stay on the base and clear
  // of the next rib's.
  tab = pattern.ribs[0].piece.glue[0]
  tab_width = offset((tab[0], tab[3]), tab[1]).abs()
  lines = pattern.base.piece.guides.map(line => line.from.y)
  expect lines.size == pattern.ribs.size and lines.size >= 2
  for i, line in lines {
    expect tab_width <= line <= pattern.base.piece.bounds().height() - tab_width
    expect i == 0 or line - lines[i - 1] >= 2.0 * tab_width
  }
}

test "the pieces stay out of each other's way" (sample: Sample) { expect_it_goes_together(sample) }

test "and they do at the ends of every range" { expect_it_goes_together(each(extremes())) }

test "a rib keeps its sharp tips, in thick card at a narrow angle" {
  book = Book { height: 48.0, width: 30.0, block: 1.0, cover: 2.0, leaves: 2, limit: 30 }
  expect_it_goes_together(Sample { book, angle: 30, cut_for: 0, thickness: 2.5 })
}
