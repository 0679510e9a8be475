// All of a cradle's pieces, laid out together.
import ./cradle { Card, Cradle }
import ./geometry { Bounds, Point, bounds_of, point }
import ./pieces { Piece }
import ./sheets { Area, Paper, Tile }

const spacing = 6.0

pub data Placed { piece: Piece, shift: Point }

fn place(piece: Piece, left: F64, top: F64) -> Placed {
  corner = piece.bounds().low
  Placed { piece, shift: point(left - corner.x, top - corner.y) }
}

pub fn Placed.bounds(self) -> Bounds {
  own = @piece.bounds()
  Bounds { low: own.low.plus(@shift), high: own.high.plus(@shift) }
}

pub fn Placed.area(self) -> Area {
  Bounds { low, high } = @bounds()
  Area {
    left: low.x.floor().to_int_clamped(),
    top: low.y.floor().to_int_clamped(),
    right: high.x.ceil().to_int_clamped(),
    bottom: high.y.ceil().to_int_clamped(),
  }
}

pub data Pattern { deck: Placed, base: Placed, ribs: List<Placed> }

// The deck is along the top. Under it are the base, and then the ribs in a column.
pub fn Pattern.new(cradle: Cradle, card: Card) -> Pattern {
  (section, depth) = (cradle.section(card), cradle.depth())
  second_row = depth + 2.0 * spacing
  base = place(pieces.base(section, depth), spacing, second_row)
  rib = pieces.rib(section)
  ribs = List.filled_by(pieces.rib_count(depth), i => {
    top = second_row + F64(i) * (rib.bounds().height() + spacing)
    place(rib, base.bounds().high.x + spacing, top)
  })

  Pattern { deck: place(pieces.deck(section, depth), spacing, spacing), base, ribs }
}

pub fn Pattern.all(self) -> List<Placed> { [@deck, @base] + @ribs }

pub fn Pattern.far_corner(self) -> Point {
  bounds_of(@all().map(placed => placed.bounds().high)).high.plus(point(spacing, spacing))
}

pub fn Pattern.tiles(self, paper: Paper) -> List<Tile> {
  sheets.tiles(@all().map(placed => placed.area()), paper)
}
