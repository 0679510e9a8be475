// The whole show, laid out on boards.
import ./board { Board }
import ./cradle { Card }
import ./exhibit { Exhibit }
import ./kit { Cutout }
import ./listing { Listing }
import ./packing { Nest, lays_out, pack }

// The boards of one thickness. A spot's `piece` is a position in `cutouts`.
pub data Batch { card: Card, cutouts: List<Cutout>, nests: List<Nest> }

pub type CuttingList {
  pub readonly board: Board,
  pub readonly books: List<Listing>,
  pub readonly batches: List<Batch>,
}
  // Each thickness that's needed has one batch, thinnest first.
  claim every i in 1..@batches.size { @batches[i - 1].card < @batches[i].card }
  claim every cutout in cutouts_of(@books) {
    any batch in @batches { batch.card == cutout.card }
  }
  // A batch has just the listed pieces of its card, and each of them is on one of its boards.
  claim every batch in @batches {
    identical(batch.cutouts, cutouts_of(@books).filter(it => it.card == batch.card))
      and lays_out(batch.nests, batch.cutouts.map(it => it.extent), @board)
  }

pub fn CuttingList.new(exhibits: [Exhibit], board: Board) -> CuttingList {
  claim result.board == board and identical(result.books, exhibits.map(it => Listing(it, board)))

  books = exhibits.map(it => Listing(it, board))
  all = cutouts_of(books)
  batches = thicknesses(all).map(card => {
    cutouts = all.filter(it => it.card == card)
    Batch { card, cutouts, nests: pack(cutouts.map(it => it.extent), board) }
  })

  CuttingList { board, books, batches }
}

fn cutouts_of(books: [Listing]) -> List<Cutout> {
  books.flat_map(book => book.kits().flat_map(kit => kit.cutouts))
}

fn thicknesses(cutouts: [Cutout]) -> List<Card> {
  claim every i in 1..result.size { result[i - 1] < result[i] }
  claim every cutout in cutouts { result.has(cutout.card) }

  var cards = List<Card>()
  for cutout in cutouts {
    if cards.has(cutout.card) { continue }
    cards.insert(cards.find_where(it => it > cutout.card) else cards.size, cutout.card)
  }

  cards
}
