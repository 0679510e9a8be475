// The size of the boards of card that she buys, and what fits on one. All is in whole millimetres.
import json { Json }

// A piece keeps this far from a board's edges.
pub const margin = 10

pub const shortest_side = 200
pub const longest_side = 3000

pub type BoardSide = Int where shortest_side <= it <= longest_side

// It's always drawn with its long side across, whichever she gave first.
pub data Board { long: BoardSide, short: BoardSide } where short <= long

pub fn Board.new(one: BoardSide, other: BoardSide) -> Board {
  Board { long: max(one, other), short: min(one, other) }
}

// The rectangle that a piece takes.
pub data Extent { width: Size, height: Size }

pub fn Extent.long(self) -> Size { max(@width, @height) }
pub fn Extent.short(self) -> Size { min(@width, @height) }

pub fn Board.takes(self, extent: Extent) -> Bool {
  claim result
    == ((extent.width + 20 <= @long and extent.height + 20 <= @short)
      or (extent.height + 20 <= @long and extent.width + 20 <= @short))

  extent.long() <= @long - 2 * margin and extent.short() <= @short - 2 * margin
}

// Once its strip is parted, even the largest book has no piece that the largest board won't take.
pub fn smallest_board(extents: [Extent]) -> Board {
  claim every board: Board {
    extents.all(it => board.takes(it))
      == (board.long >= result.long and board.short >= result.short)
  }

  var long: Int = shortest_side, short: Int = shortest_side
  for extent in extents {
    long = max(long, extent.long() + 2 * margin)
    short = max(short, extent.short() + 2 * margin)
  }

  Board { long, short }
}

// Her board as she typed it, so that a bad side stays in its field until she corrects it.
pub data TypedBoard is Json { length: Text = "1016", width: Text = "813" }

pub fn TypedBoard.board(self) -> Board? { Board(try read_side(@length), try read_side(@width)) }

// Like a book's measurements, it may end with its unit.
pub fn read_side(text: Str) -> BoardSide? {
  BoardSide.of(try (text.trim().strip_suffix("mm") else text).trim().to_int())
}
