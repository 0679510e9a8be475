// What's known of a real book. Its numbers have no defaults, since a made-up one could harm it.
import json { Json }
import ./book { Angle, Block, Book, Cover, Height, Leaves, Width }

pub type Volume {
  pub readonly height: Height?,
  pub readonly width: Width?,
  pub readonly block: Block?,
  pub readonly cover: Cover?,
  pub readonly leaves: Leaves?,
  pub readonly limit: Angle?,
}

pub Volume is Json

pub const unmeasured = Volume {
  height: none,
  width: none,
  block: none,
  cover: none,
  leaves: none,
  limit: none,
}

pub fn Volume.new(book: Book) -> Volume {
  Book { height, width, block, cover, leaves, limit } = book
  Volume { height, width, block, cover, leaves, limit }
}

// There's no book to design for until all six numbers have been entered.
pub fn Volume.book(self) -> Book? {
  Book {
    height: try @height,
    width: try @width,
    block: try @block,
    cover: try @cover,
    leaves: try @leaves,
    limit: try @limit,
  }
}

pub spec fn Volume.has_numbers_of(self, book: Book) -> Bool {
  @height == book.height
    and @width == book.width
    and @block == book.block
    and @cover == book.cover
    and @leaves == book.leaves
    and @limit == book.limit
}

pub type Dimension = height(Height) | width(Width) | block(Block) | cover(Cover) | leaves(Leaves)

pub fn Volume.set_size(edit self, size: Dimension) {
  match size {
    :height(height) => @height = height
    :width(width) => @width = width
    :block(block) => @block = block
    :cover(cover) => @cover = cover
    :leaves(leaves) => @leaves = leaves
  }
}

pub fn Volume.set_limit(edit self, limit: Angle) { @limit = limit }
