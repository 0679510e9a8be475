// What went to the workshop in a ZIP, and marking just that as cut, whatever has changed since.
import json { Json }
import ./board { Board }
import ./book { Angle, Book }
import ./exhibit { Exhibit }
import ./kit { Kit }
import ./listing { Listing, standing }
import ./volume { CutCradle, Request }

// A cradle's shape comes from its book's five sizes, and not from the limit. `cradles` were uncut,
// and `requests` are those whose replacements were saved with them.
pub data SavedBook {
  entry: Int,
  title: Text,
  book: Book,
  cradles: List<CutCradle>,
  requests: List<Request> = [],
}

// It has no books until she has saved a ZIP.
pub data Handover is Json { books: List<SavedBook> = [] }

pub fn Handover.new(listings: [Listing]) -> Handover {
  // A request is recorded only if its replacement is listed.
  claim every saved in result.books {
    every request in saved.requests {
      any listing in listings {
        listing.entry == saved.entry
          and any kit in listing.kits() { CutCradle(kit.job.cradle) == request.cradle }
      }
    }
  }

  books = listings.filter_map(listing => {
    SavedBook {
      entry: listing.entry,
      title: listing.title,
      book: (try listing.kits().first()).job.cradle.shape.book,
      cradles: uncut_in(listing.kits()),
      requests: listing.volume.requests.filter(
        request => listing.kits().any(kit => CutCradle(kit.job.cradle) == request.cradle)
      ),
    }
  })

  Handover { books }
}

fn uncut_in(kits: [Kit]) -> List<CutCradle> {
  claim every kit in kits {
    kit.job.cradle.is_cut or result.has(CutCradle(kit.job.cradle))
  }

  kits.filter(kit => not kit.job.cradle.is_cut).map(kit => CutCradle(kit.job.cradle))
}

fn SavedBook.all_cradles(self) -> List<CutCradle> { @cradles + @requests.map(it => it.cradle) }

fn SavedBook.has_sizes_of(self, exhibit: Exhibit) -> Bool {
  exhibit.volume.book() is some(book) and Book { ..book, limit: @book.limit } == @book
}

// How a book stands now, against what was saved of it.
pub type Progress = ready | already_cut | changed | unlisted | removed

fn SavedBook.progress(self, exhibit: Exhibit, board: Board?) -> Progress {
  claim if result == :ready {
    exhibit.outcome() is :designed(design)
      and every it in design.schedule.uncut() { @cradles.has(CutCradle(it)) }
  }

  has_sizes = @has_sizes_of(exhibit)
  if has_sizes and @all_cradles().all(it => exhibit.volume.cut.has(it)) { return :already_cut }
  :listed(kits) = standing(exhibit, board else return :unlisted) else return :unlisted
  if has_sizes and not @cradles.is_empty() and uncut_in(kits) == @cradles {
    :ready
  } else {
    :changed
  }
}

// `title` is the book's present one, unless it has gone.
pub data Finding { key entry: Int, title: Text, progress: Progress }

// Marks each book that's ready, and returns how each of the saved books was found. With no board,
// none is listed.
pub fn Handover.mark(self, edit exhibits: List<Exhibit>, board: Board?) -> List<Finding> {
  claim exhibits.size == (old exhibits).size
  claim every i, before in old exhibits { @only_marks_what_was_saved(before, exhibits[i]) }

  // A book is left alone unless it's listed, with exactly the uncut cradles that were saved.
  claim every i, before in old exhibits {
    identical(exhibits[i], before) or @matches(before, board)
  }

  claim every i, before in old exhibits {
    identical(exhibits[i].volume.requests, before.volume.requests)
  }

  // Every saved book is reported on.
  claim result.map(it => it.entry) == @books.map(it => it.entry)

  findings = @books.map(saved => saved.find(exhibits, board))
  exhibits = exhibits.map(exhibit => @marked(exhibit, board))
  findings
}

// Each cradle that's newly cut was saved for that very book, when it had the same five sizes.
spec fn Handover.only_marks_what_was_saved(self, before: Exhibit, after: Exhibit) -> Bool {
  every cradle in after.volume.cut {
    before.volume.cut.has(cradle) or any saved in @books {
      saved.entry == after.id
        and saved.cradles.has(cradle)
        and after.volume.height == saved.book.height
        and after.volume.width == saved.book.width
        and after.volume.block == saved.book.block
        and after.volume.cover == saved.book.cover
        and after.volume.leaves == saved.book.leaves
    }
  }
}

spec fn Handover.matches(self, exhibit: Exhibit, board: Board?) -> Bool {
  board is some(given) and standing(exhibit, given) is :listed(kits) and any saved in @books {
    saved.entry == exhibit.id
      and saved.cradles
        == kits.filter(it => not it.job.cradle.is_cut).map(it => CutCradle(it.job.cradle))
  }
}

fn SavedBook.find(self, exhibits: [Exhibit], board: Board?) -> Finding {
  exhibit = exhibits.first_where(it => it.id == @entry)
    else return Finding { entry: @entry, title: @title, progress: :removed }

  Finding { entry: @entry, title: exhibit.name(), progress: @progress(exhibit, board) }
}

fn Handover.marked(self, take exhibit: Exhibit, board: Board?) -> Exhibit {
  claim @only_marks_what_was_saved(old exhibit, result)
  claim identical(result.volume.requests, old exhibit.volume.requests)
  claim identical(result, old exhibit) or @matches(old exhibit, board)

  if @books.any(it => it.entry == exhibit.id and it.progress(exhibit, board) == :ready) {
    exhibit.mark_as_cut()
  }

  exhibit
}

// Ends the requests whose replacements were saved, however their books stand now, and returns how
// many there were.
pub fn Handover.end_requests(self, edit exhibits: List<Exhibit>) -> Int {
  claim exhibits.size == (old exhibits).size
  claim every i, before in old exhibits { exhibits[i].differs_only_in_requests(before) }

  // A request ends just if that very one was saved, for that very book.
  claim every i, before in old exhibits { @ends_just_what_was_saved(before, exhibits[i]) }

  claim result == count_requests(old exhibits) - count_requests(exhibits)

  wanted = count_requests(exhibits)
  exhibits = exhibits.map(exhibit => @without_met_requests(exhibit))
  wanted - count_requests(exhibits)
}

spec fn Handover.ends_just_what_was_saved(self, before: Exhibit, after: Exhibit) -> Bool {
  every request: Request {
    after.volume.requests.has(request)
      == (before.volume.requests.has(request) and not any saved in @books {
        saved.entry == before.id and saved.has_sizes_of(before) and saved.requests.has(request)
      })
  }
}

fn count_requests(exhibits: [Exhibit]) -> Int { exhibits.sum(it => it.volume.requests.size) }

fn Handover.without_met_requests(self, take exhibit: Exhibit) -> Exhibit {
  claim result.differs_only_in_requests(old exhibit)
  claim @ends_just_what_was_saved(old exhibit, result)

  met = exhibit.volume.requests.filter(request => {
    @books.any(
      it => it.entry == exhibit.id and it.has_sizes_of(exhibit) and it.requests.has(request)
    )
  })

  exhibit.volume.end_requests(met)
  exhibit
}

// A cradle that went to the workshop, with its book's present title and limit.
pub data TooWide { entry: Int, title: Text, cradle: CutCradle, limit: Angle }

// The saved cradles that she mustn't use, whatever else has become of their books.
pub fn Handover.too_wide(self, exhibits: [Exhibit]) -> List<TooWide> {
  // None that would open its book past the limit goes unmentioned, new or a replacement.
  claim every saved in @books {
    every exhibit in exhibits {
      every cradle: CutCradle {
        if saved.has(cradle) and exhibit.id == saved.entry and exhibit.volume.limit is some(limit) {
          cradle.angle <= limit
            or result.has(TooWide { entry: exhibit.id, title: exhibit.name(), cradle, limit })
        }
      }
    }
  }

  // She's warned off no other.
  claim every it in result {
    it.cradle.angle > it.limit
      and (any saved in @books { saved.entry == it.entry and saved.has(it.cradle) })
      and any exhibit in exhibits { exhibit.id == it.entry and exhibit.volume.limit == it.limit }
  }

  var found = List<TooWide>()
  for saved in @books {
    for exhibit in exhibits { found += saved.too_wide_for(exhibit) }
  }

  found
}

fn SavedBook.too_wide_for(self, exhibit: Exhibit) -> List<TooWide> {
  claim every cradle: CutCradle {
    if @has(cradle) and exhibit.id == @entry and exhibit.volume.limit is some(limit) {
      cradle.angle <= limit
        or result.has(TooWide { entry: exhibit.id, title: exhibit.name(), cradle, limit })
    }
  }

  claim every it in result {
    it.cradle.angle > it.limit
      and @has(it.cradle)
      and it.entry == @entry
      and exhibit.id == @entry
      and exhibit.volume.limit == it.limit
  }

  if exhibit.id != @entry { return [] }
  limit = exhibit.volume.limit else return []
  @all_cradles()
    .filter(it => it.angle > limit)
    .map(cradle => TooWide { entry: exhibit.id, title: exhibit.name(), cradle, limit })
}

spec fn SavedBook.has(self, cradle: CutCradle) -> Bool {
  @cradles.has(cradle) or any request in @requests { request.cradle == cradle }
}

// What came of marking the last ZIP. `ended` is a number of requests.
pub data Report { findings: List<Finding>, ended: Int, too_wide: List<TooWide> }
