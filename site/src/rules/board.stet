// The size of the boards of card that she buys, and what fits on one. All is in whole millimetres.
import json { Json }

// A piece keeps this far from a board's edges.
pub const margin = 10

pub const shortest_side = 200
pub const longest_side = 3000

pub type BoardSide = Int where shortest_side <= it <= longest_side

// It's always drawn with its long side across, whichever she gave first.
pub data Board { long: BoardSide, short: BoardSide } where short <= long

pub fn Board.new(one: BoardSide, other: BoardSide) -> Board {
  Board { long: max(one, other), short: min(one, other) }
}

// Her board as she typed it, so that a bad entry stays in its field until she corrects it.
pub data BoardEntry is Json { length: Text = "1016", width: Text = "813" }

pub fn BoardEntry.board(self) -> Board? { Board(try read_side(@length), try read_side(@width)) }

// Like a book's measurements, it may end with its unit.
pub fn read_side(text: Str) -> BoardSide? {
  BoardSide.of(try (text.trim().strip_suffix("mm") else text).trim().to_int())
}
