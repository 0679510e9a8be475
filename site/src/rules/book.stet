// A book as the curator measures it. Every length in the program is in millimetres.
import json { Json }

pub const narrowest_angle = 30
pub const most_leaves = 5000

pub type Height = F64 where 40.0 <= it <= 1000.0
pub type Width = F64 where 30.0 <= it <= 700.0
pub type Block = F64 where 1.0 <= it <= 250.0
pub type Cover = F64 where 0.1 <= it <= 25.0
pub type Leaves = Int where 2 <= it <= most_leaves

// The angle between the covers, in degrees. At 180 the book lies flat.
pub type Angle = Int where narrowest_angle <= it <= 180

// A place at which the book is open, given as the number of leaves that have been turned.
pub type Opening = Int where 0 <= it <= most_leaves

// The front cover is drawn on the left, so its `sign` along the x axis is negative.
pub table Side | sign: F64 {
  front        | -1.0
  back         | 1.0
}

pub fn Side.other(self) -> Side {
  if self == :front { :back } else { :front }
}

// `width` is a cover's, from the spine to the fore-edge. `block` is the thickness of all the
// leaves, and `cover` that of one cover. `limit` is the widest angle that the conservator allows.
pub data Book is Json {
  height: Height,
  width: Width,
  block: Block,
  cover: Cover,
  leaves: Leaves,
  limit: Angle,
}

pub fn Book.spine(self) -> F64 { @block + 2.0 * @cover }

// The thickness of the leaves that lie on one side at an opening.
pub fn Book.stack(self, side: Side, opening: Opening) -> F64 {
  require opening <= @leaves

  count = if side == :front { opening } else { @leaves - opening }
  @block * (F64(count) / F64(@leaves))
}

// Turning pages moves thickness from one side to the other, and never adds or loses any.
pub proof fn stacks_make_the_block(book: Book, opening: Opening) {
  require opening <= book.leaves
  claim (book.stack(:front, opening) + book.stack(:back, opening) - book.block).abs() <= 1e-6
}
