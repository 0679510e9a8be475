// The cradle in cross-section, with the shelf at y = 0 and the middle of the spine at x = 0.
//
// One strip of card, the deck, makes both walls, both slopes and the bed for the spine. Its ends
// turn in as tabs and are glued to a base. Ribs stand inside it and hold it to its angle.
//
//      |\               /|
//      |  \           /  |
//      |    \__     /    |
//      |__     ‾‾‾‾    __|
//      ‾‾‾‾‾‾‾‾‾‾‾‾‾‾‾‾‾‾‾
import ./book { Angle, Book, Opening, Side }
import ./geometry { Point, cos, point, tan }
import ./rounding { dust }

// The book overhangs its cradle by this much all round, which hides the card from a visitor.
pub const overhang = 3.0

// The lower joint is this far above the shelf, which leaves the ribs a neck under the spine.
const plinth = 20.0
const widest_tab = 15.0

pub type Card = F64 where 0.2 <= it <= 3.0

// A cradle fits its book exactly at the opening that it's `cut_for`.
pub data Cradle { book: Book, angle: Angle, cut_for: Opening }

// A is 0.
pub type Letter = Size

// A cradle as she knows it, with all that it takes to print one.
pub data NamedCradle { key letter: Letter, shape: Cradle, card: Card, is_cut: Bool }

// Cradles are numbered once the letters run out.
pub fn cradle_name(letter: Letter) -> Text {
  if letter < 26 { "Cradle {Char(u8(65 + letter))}" } else { "Cradle {letter + 1}" }
}

pub fn NamedCradle.name(self) -> Text { cradle_name(@letter) }

// She has it, but the limit has since been lowered past it.
pub fn NamedCradle.is_unusable(self) -> Bool { @is_cut and @shape.angle > @shape.book.limit }

// How steeply each slope rises from the spine.
pub fn Cradle.pitch(self) -> F64 { F64(180 - @angle) / 2.0 }

pub fn Cradle.slope_length(self) -> F64 { @book.width - overhang }

// The cradle's size from the book's head to its tail.
pub fn Cradle.depth(self) -> F64 { @book.height - 2.0 * overhang }

// How far the spine leans once `turned` leaves have been turned, with the front joint uppermost.
// The two top pages meet at the gutter, so the joint under the thinner stack rides higher.
pub fn Cradle.spine_tilt(self, turned: F64) -> F64 {
  imbalance = @book.block * (1.0 - 2.0 * turned / F64(@book.leaves))
  (imbalance * cos(@pitch()) / @book.spine()).asin().to_degrees()
}

pub fn Cradle.bed_tilt(self) -> F64 { @spine_tilt(F64(@cut_for)) }

// The corner between the bed and a slope, in which a joint of the book sits.
pub fn Cradle.seat(self, side: Side) -> Point {
  half = point(0.0, 0.0).toward(-@bed_tilt(), @book.spine() / 2.0)
  point(side.sign * half.x, plinth + half.y.abs() + side.sign * half.y)
}

// The heading that leads away from the spine on one side, rising by `rise` degrees.
pub fn outward(side: Side, rise: F64) -> F64 {
  if side == :front { 180.0 - rise } else { rise }
}

// The top edge of a slope.
pub fn Cradle.edge(self, side: Side) -> Point {
  @seat(side).toward(outward(side, @pitch()), @slope_length())
}

// Thicker card than this would leave no room between the two scores of the bed.
pub fn thickest_card(book: Book) -> F64 { book.spine() / 2.0 + dust }

// The figure that she's told to keep to. It's rounded down, to a thousandth.
pub fn advised_card(book: Book) -> F64 {
  claim book.spine() / 2.0 - 0.001 <= result <= thickest_card(book)

  ((book.spine() + dust) / 2.0 * 1000.0).floor() / 1000.0
}

pub table Part | label: Str {
  tab          | "Glue tab"
  wall         | "Wall"
  front_slope  | "Front cover"
  bed          | "Spine"
  back_slope   | "Back cover"
  base         | "Base"
}

// A flat part of the cradle. Its outer face runs from `start`, and the card is on the right of
// that.
pub data Panel { part: Part, start: Point, heading: F64, length: F64 }

pub fn Panel.end(self) -> Point { @start.toward(@heading, @length) }

pub fn Panel.corners(self, card: F64) -> List<Point> {
  inward = @heading - 90.0
  [@start, @end(), @end().toward(inward, card), @start.toward(inward, card)]
}

// `hollow` has the six corners of the deck's underside, from the front tab round to the back one.
pub data Section { card: Card, deck: List<Panel>, hollow: List<Point>, tab: F64, base: Panel }

pub fn Cradle.section(self, card: Card) -> Section {
  corners = @outer_corners(card)
  (front_foot, back_foot) = (corners[0], corners[5])
  width = back_foot.x - front_foot.x
  tab = min(widest_tab, (width - 2.0 * card) / 4.0)

  parts: List<Part> = [:tab, :wall, :front_slope, :bed, :back_slope, :wall, :tab]
  headings = [180.0, 90.0, -@pitch(), -@bed_tilt(), @pitch(), -90.0, -180.0]
  var deck = List<Panel>(), hollow = List<Point>()
  var start = front_foot.toward(0.0, card + tab)
  for i, corner in corners {
    // Where the deck turns inward, its score opens into a notch, and both panels stop short of the
    // corner. Where it turns outward, the notch is underneath and the outer faces meet.
    mitre = card * tan((headings[i] - headings[i + 1]) / 2.0)
    notch = max(mitre, 0.0)
    length = start.distance_to(corner) - notch
    deck.push(Panel { part: parts[i], start, heading: headings[i], length })
    hollow.push(corner.toward(headings[i], -mitre).toward(headings[i] - 90.0, card))
    start = corner.toward(headings[i + 1], notch)
  }

  deck.push(Panel { part: parts[6], start, heading: headings[6], length: tab })
  base = Panel { part: :base, start: front_foot, heading: 0.0, length: width }
  Section { card, deck, hollow, tab, base }
}

// Where the deck's outer faces would meet if each ran on to the next.
fn Cradle.outer_corners(self, card: Card) -> List<Point> {
  run_on = card * tan((90.0 + @pitch()) / 2.0)
  front = @edge(:front).toward(outward(:front, @pitch()), run_on)
  back = @edge(:back).toward(outward(:back, @pitch()), run_on)
  [point(front.x, card), front, @seat(:front), @seat(:back), back, point(back.x, card)]
}
