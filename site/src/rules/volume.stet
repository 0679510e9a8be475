// What's known of a real book, and the cradles that have been cut for it. Its numbers have no
// defaults, since a made-up one could harm it.
import json { Json }
import ./book { Angle, Block, Book, Cover, Height, Leaves, Opening, Width }
import ./cradle { Card, Cradle, Letter, NamedCradle, thickest_card }
import ./rounding { dust }

// The rest of its shape comes from the book's sizes.
pub data CutCradle { letter: Letter, angle: Angle, cut_for: Opening, card: Card }

// She wants a replacement for `cradle`. The `id` tells it from any other time that she asked, here
// or in a browser that a file came from.
pub data Request { cradle: CutCradle, id: Int }

pub type Volume {
  pub readonly height: Height?,
  pub readonly width: Width?,
  pub readonly block: Block?,
  pub readonly cover: Cover?,
  pub readonly leaves: Leaves?,
  pub readonly limit: Angle?,
  pub readonly cut: List<CutCradle> = [],
  pub readonly requests: List<Request> = [],
}
  // These five read the fields directly, so that they're also tested as a saved book is read.
  claim every i in 1..@cut.size { @cut[i - 1].letter < @cut[i].letter }
  claim @cut.is_empty() or (@height is not none and @width is not none and @limit is not none)
  claim every cradle in @cut {
    @block is some(block)
      and @cover is some(cover)
      and @leaves is some(leaves)
      and cradle.cut_for <= leaves
      and cradle.card <= (block + 2.0 * cover) / 2.0 + dust
  }
  // allow(slow-guard): a book has only a few cradles.
  claim every request in @requests { @cut.has(request.cradle) }
  // allow(slow-guard): and each has at most one request.
  claim every j in 0..@requests.size {
    every i in 0..j { @requests[i].cradle != @requests[j].cradle }
  }
  // A cut cradle never changes, and neither do the sizes that give it its shape.
  claim every method except [unmark] {
    every cradle in old @cut { @cut.has(cradle) }
  }
  claim every method {
    (old @cut).is_empty()
      or identical(
        (@height, @width, @block, @cover, @leaves),
        old (@height, @width, @block, @cover, @leaves),
      )
  }

pub Volume is Json

pub const unmeasured = Volume {
  height: none,
  width: none,
  block: none,
  cover: none,
  leaves: none,
  limit: none,
}

pub fn Volume.new(book: Book) -> Volume {
  Book { height, width, block, cover, leaves, limit } = book
  Volume { height, width, block, cover, leaves, limit }
}

// There's no book to design for until all six numbers have been entered.
pub fn Volume.book(self) -> Book? {
  Book {
    height: try @height,
    width: try @width,
    block: try @block,
    cover: try @cover,
    leaves: try @leaves,
    limit: try @limit,
  }
}

pub spec fn Volume.has_numbers_of(self, book: Book) -> Bool {
  @height == book.height
    and @width == book.width
    and @block == book.block
    and @cover == book.cover
    and @leaves == book.leaves
    and @limit == book.limit
}

pub type Dimension = height(Height) | width(Width) | block(Block) | cover(Cover) | leaves(Leaves)

pub fn Volume.set_size(edit self, size: Dimension) {
  proved require @cut.is_empty()

  match size {
    :height(height) => @height = height
    :width(width) => @width = width
    :block(block) => @block = block
    :cover(cover) => @cover = cover
    :leaves(leaves) => @leaves = leaves
  }
}

pub fn Volume.set_limit(edit self, limit: Angle) { @limit = limit }

// Each is for the book as it is now, so that it's judged by the present limit.
pub fn Volume.cut_cradles(self) -> List<NamedCradle> {
  claim result.all_distinct(it => it.letter)

  book = @book() else return []
  @cut.map(it => NamedCradle {
    letter: it.letter,
    shape: Cradle { book, angle: it.angle, cut_for: it.cut_for },
    card: it.card,
    is_cut: true,
  })
}

pub fn CutCradle.new(cradle: NamedCradle) -> CutCradle {
  CutCradle {
    letter: cradle.letter,
    angle: cradle.shape.angle,
    cut_for: cradle.shape.cut_for,
    card: cradle.card,
  }
}

pub fn Volume.mark(edit self, cradle: NamedCradle) {
  require @book() == cradle.shape.book, @cut.all(it => it.letter != cradle.letter)
  require cradle.shape.cut_for <= cradle.shape.book.leaves,
    cradle.card <= thickest_card(cradle.shape.book)
  claim @cut.has(CutCradle(cradle))
  claim every it in @cut { it == CutCradle(cradle) or (old @cut).has(it) }
  claim identical(@book(), old @book()) and identical(@requests, old @requests)

  @cut.insert(@cut.find_where(it => it.letter > cradle.letter) else @cut.size, CutCradle(cradle))
}

// Another tab may have given its letter to a different cradle, which stays.
pub fn Volume.unmark(edit self, cradle: NamedCradle) {
  claim @cut == (old @cut).filter(it => it != CutCradle(cradle))
  claim @requests == (old @requests).filter(it => it.cradle != CutCradle(cradle))

  @cancel_replacement(cradle)
  @cut.retain(it => it != CutCradle(cradle))
}

pub fn Volume.wants_again(self, cradle: NamedCradle) -> Bool {
  @requests.any(it => it.cradle == CutCradle(cradle))
}

// The cut cradles that she wants another of.
pub fn Volume.spoiled(self) -> List<NamedCradle> { @cut_cradles().filter(it => @wants_again(it)) }

// It makes no difference when she asked for a replacement, or in what order.
pub fn Volume.is_like(self, other: Volume) -> Bool {
  Volume { ..self, requests: [] } == Volume { ..other, requests: [] }
    and @spoiled() == other.spoiled()
}

pub spec fn Volume.differs_only_in_requests(self, other: Volume) -> Bool {
  identical(
    (@height, @width, @block, @cover, @leaves, @limit, @cut),
    (other.height, other.width, other.block, other.cover, other.leaves, other.limit, other.cut),
  )
}

// Another tab may have unmarked it, or asked already.
pub fn Volume.cut_again(edit self, cradle: NamedCradle, id: Int) {
  claim @differs_only_in_requests(old self)
  claim @wants_again(cradle) == @cut.has(CutCradle(cradle))
  claim every request in old @requests { @requests.has(request) }
  claim every request in @requests {
    (old @requests).has(request) or request == Request { cradle: CutCradle(cradle), id }
  }

  if @wants_again(cradle) or not @cut.has(CutCradle(cradle)) { return }
  @requests.push(Request { cradle: CutCradle(cradle), id })
}

pub fn Volume.cancel_replacement(edit self, cradle: NamedCradle) {
  claim @differs_only_in_requests(old self)
  claim identical(@requests, (old @requests).filter(it => it.cradle != CutCradle(cradle)))

  @requests.retain(it => it.cradle != CutCradle(cradle))
}

pub fn Volume.end_requests(edit self, met: [Request]) {
  claim @differs_only_in_requests(old self)
  claim identical(@requests, (old @requests).filter(it => not met.has(it)))

  @requests.retain(it => not met.has(it))
}
