// The flat pieces that fold into a cradle. On card and on paper, y runs down the sheet.
//
// A score is cut nearly through the outside of its fold, so the card hinges on the inside face
// and each panel keeps its length. The section's panels already stop short to allow for that.
import ./cradle { Panel, Part, Section }
import ./geometry { Bounds, Point, bounds_of, point, tan }

const depth_per_rib = 130.0
const rib_tab = 8.0
const chamfer = 3.0
const hinge = 0.2

// Room for glue between the deck's tabs and the notches that the ribs have for them.
const clearance = 0.5

// The card that's left between the slit beside a rib's tab and the rib's sloping edge.
const least_neck = 1.0

// A label has a space that's at least this many times as long as its letters are high.
pub const label_length = 16.0

// The pieces are drawn for a hinge on the far face, so a score leaves only a paper's thickness.
pub fn score_depth(card: F64) -> F64 { card - min(hinge, card / 2.0) }

pub data Line { from: Point, to: Point }

// `bend` is how many degrees the card folds away from its marked face. It's negative for a valley.
pub data Score { line: Line, bend: F64 }

pub data Label { text: Text, at: Point, size: F64, is_upright: Bool }

// `guides` are only pencilled in. The label at `main_label` has room for another line beside it.
pub data Piece {
  outline: List<Point>,
  scores: List<Score> = [],
  glue: List<List<Point>> = [],
  guides: List<Line> = [],
  labels: List<Label> = [],
  main_label: Size = 0,
}

pub fn Piece.bounds(self) -> Bounds { bounds_of(@outline) }

pub fn deck(section: Section, depth: F64) -> Piece { strip(section.deck, depth, :front_slope) }

// The deck in three, parted at the top of each wall.
pub data PartedDeck { front: Piece, middle: Piece, back: Piece }

pub fn parted_deck(section: Section, depth: F64) -> PartedDeck {
  deck = section.deck
  (start, end) = (position_of(:front_slope, deck), position_of(:back_slope, deck) + 1)
  PartedDeck {
    front: strip(deck[..start], depth, :wall),
    middle: strip(deck[start..end], depth, :front_slope),
    back: strip(deck[end..], depth, :wall),
  }
}

fn position_of(part: Part, panels: [Panel]) -> Size {
  panels.find_where(it => it.part == part) else panic("the strip has no {part.label}")
}

// It has a label for each panel, in order. An end is cut square unless it's a glue tab.
fn strip(panels: [Panel], depth: F64, main_part: Part) -> Piece {
  var piece = Piece { outline: [], main_label: position_of(main_part, panels) }, x = 0.0
  for i, panel in panels {
    text = "{panel.part.label} {panel.length.to_fixed(1)}"
    middle = point(x + panel.length / 2.0, depth / 2.0)
    piece.labels.push(label(text, middle, depth, panel.length, is_upright: false))
    x += panel.length

    // A bed that lies in line with a slope needs no score between them.
    next = panels.get(i + 1) else break
    bend = panel.heading - next.heading
    if bend.abs() > 1e-4 {
      piece.scores.push(Score { line: Line { from: point(x, 0.0), to: point(x, depth) }, bend })
    }
  }

  (first, last) = (panels[0], panels[panels.size - 1])
  if first.part == :tab {
    piece.add_end_tab(point(first.length, 0.0), point(first.length, depth), first.length)
  } else {
    piece.outline += [point(0.0, 0.0), point(0.0, depth)]
  }

  if last.part == :tab {
    piece.add_end_tab(point(x - last.length, depth), point(x - last.length, 0.0), last.length)
  } else {
    piece.outline += [point(x, depth), point(x, 0.0)]
  }

  piece
}

fn Piece.add_end_tab(edit self, from: Point, to: Point, width: F64) {
  tab = tab_on(from, to, width)
  @outline += tab
  @glue.push(tab)
}

pub fn rib_count(depth: F64) -> Int { (depth / depth_per_rib).ceil().to_int_clamped(2, 10) }

// The base has a guide for each rib to stand on.
pub fn base(section: Section, depth: F64) -> Piece {
  width = section.base.length
  inset = min(25.0, depth / 4.0)
  spacing = (depth - 2.0 * inset) / F64(rib_count(depth) - 1)
  guides = List.filled_by(rib_count(depth), i => {
    y = inset + spacing * F64(i)
    Line { from: point(0.0, y), to: point(width, y) }
  })

  text = "Base {width.to_fixed(1)} × {depth.to_fixed(1)}"
  Piece {
    outline: [point(0.0, 0.0), point(width, 0.0), point(width, depth), point(0.0, depth)],
    guides,
    labels: [label(text, point(width / 2.0, inset + spacing / 2.0), min(width, depth), spacing)],
  }
}

// What a rib fills, as the section has it: the hollow under the deck, and down between its tabs.
// Its corners run clockwise from the foot of the front wall, and an edge has its first corner's
// number.
//
//      1                 4
//      |  \           /  |
//      |    2 ----- 3    |
//      0--9           6--5
//         8 --------- 7
pub fn rib_profile(section: Section) -> List<Point> {
  front = section.hollow[front_foot].toward(0.0, section.tab + clearance)
  back = section.hollow[back_foot].toward(180.0, section.tab + clearance)
  floor = section.card
  section.hollow + [back, point(back.x, floor), point(front.x, floor), front]
}

const front_foot = 0
const back_foot = 5
const front_wall_edge = 0
const back_wall_edge = 4
const bottom_edge = 7

// A rib has a tab on each wall and one on the base.
pub fn rib(section: Section) -> Piece {
  tabbed_edges = [front_wall_edge, back_wall_edge, bottom_edge]
  profile = rib_profile(section).map(at => point(at.x, -at.y))
  var piece = Piece { outline: [] }
  for i, corner in profile {
    piece.outline.push(corner)
    if tabbed_edges.has(i) { piece.add_rib_tab(profile, i, section.card) }
  }

  middle = profile[bottom_edge].midway_to(profile[bottom_edge + 1])
  foot = middle.toward(-90.0, section.card + 4.5)
  piece.labels.push(label("← Rib’s front", foot, section.base.length, 9.0))
  piece
}

// The score is a card's thickness in from the edge, so the folded tab ends up flush with that edge.
fn Piece.add_rib_tab(edit self, profile: [Point], edge: Int, card: F64) {
  (from, to) = (profile[edge], profile[edge + 1])
  (previous, next) = (profile[(edge - 1).floor_mod(profile.size)], profile[edge + 2])
  heading = from.heading_to(to)
  start = from.toward(heading, tab_margin(from, to, previous, card))
  end = to.toward(heading, -tab_margin(to, from, next, card))
  line = Line { from: start.toward(heading + 90.0, card), to: end.toward(heading + 90.0, card) }
  tab = tab_on(line.to, line.from, rib_tab).reversed()

  @outline += [start] + tab + [end]
  @scores.push(Score { line, bend: 90.0 })
  @glue.push(tab)
}

// How far a tab keeps from `corner`, whose other edge runs to `beyond`. Where a rib comes to a
// sharp tip, a slit that was any nearer would cut the tip off.
fn tab_margin(corner: Point, far_end: Point, beyond: Point, card: F64) -> F64 {
  widening = tan(corner.heading_to(beyond) - corner.heading_to(far_end)).abs()
  max(corner.distance_to(far_end) / 5.0, (card + least_neck) / widening)
}

// A tapered tab, a quarter turn on from the heading of its score.
fn tab_on(from: Point, to: Point, width: F64) -> List<Point> {
  heading = from.heading_to(to)
  taper = min(chamfer, from.distance_to(to) / 5.0)
  [
    from,
    from.toward(heading + 90.0, width).toward(heading, taper),
    to.toward(heading + 90.0, width).toward(heading, -taper),
    to,
  ]
}

// Slanting strokes that stop short of a tab's edges, so that none is taken for a cut.
pub fn hatching(tab: [Point], spacing: F64) -> List<Line> {
  count = (tab[0].distance_to(tab[3]) / spacing).to_int_clamped(2, 1000)
  List.filled_by(count, i => {
    on_score = tab[0].part_way_to(tab[3], F64(i) / F64(count))
    on_edge = tab[1].part_way_to(tab[2], F64(i + 1) / F64(count))
    Line { from: on_score.part_way_to(on_edge, 0.15), to: on_score.part_way_to(on_edge, 0.85) }
  })
}

// A label shrinks to fit a space that's `along` by `across`.
fn label(text: Str, at: Point, along: F64, across: F64, is_upright: Bool = true) -> Label {
  size = min(across * 0.55, along / label_length)
  Label { text, at, size, is_upright }
}
