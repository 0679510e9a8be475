// The record of what went to the workshop in a ZIP. saved_marking.stet marks it as cut.
import json { Json }
import ./book { Book }
import ./exhibit { Exhibit }
import ./kit { Kit }
import ./listing { Listing }
import ./volume { CutCradle, Request }

// A cradle's shape comes from its book's five sizes, and not from the limit. `cradles` were uncut,
// and `requests` are those whose replacements were saved with them.
pub data SavedBook {
  id: Int,
  title: Text,
  book: Book,
  cradles: List<CutCradle>,
  requests: List<Request> = [],
}

pub SavedBook is Json { id as "entry" }

// It has no books until she has saved a ZIP.
pub data Handover is Json { books: List<SavedBook> = [] }

pub fn Handover.new(listings: [Listing]) -> Handover {
  // A request is recorded only if its replacement is listed.
  claim every saved in result.books {
    every request in saved.requests {
      any listing in listings {
        listing.id == saved.id
          and any kit in listing.kits() { CutCradle(kit.job.cradle) == request.cradle }
      }
    }
  }

  books = listings.filter_map(listing => {
    SavedBook {
      id: listing.id,
      title: listing.title,
      book: (try listing.kits().first()).job.cradle.shape.book,
      cradles: uncut_in(listing.kits()),
      requests: listing.volume.requests.filter(
        request => listing.kits().any(kit => CutCradle(kit.job.cradle) == request.cradle)
      ),
    }
  })

  Handover { books }
}

pub fn uncut_in(kits: [Kit]) -> List<CutCradle> {
  claim every kit in kits {
    kit.job.cradle.is_cut or result.has(CutCradle(kit.job.cradle))
  }

  kits.filter(kit => not kit.job.cradle.is_cut).map(kit => CutCradle(kit.job.cradle))
}

pub fn SavedBook.all_cradles(self) -> List<CutCradle> { @cradles + @requests.map(it => it.cradle) }

pub fn SavedBook.has_sizes_of(self, exhibit: Exhibit) -> Bool {
  exhibit.volume.book() is some(book) and Book { ..book, limit: @book.limit } == @book
}
