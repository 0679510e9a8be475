// What the claims on marking the last ZIP mean. The page never runs any of this.
part of saved_marking

// Each cradle that's newly cut was saved for that very book, when it had the same five sizes.
spec fn marks_only_what_was_saved(handover: Handover, before: Exhibit, after: Exhibit) -> Bool {
  every cradle in after.volume.cut {
    before.volume.cut.has(cradle) or any saved in handover.books {
      saved.id == after.id
        and saved.cradles.has(cradle)
        and after.volume.height == saved.book.height
        and after.volume.width == saved.book.width
        and after.volume.block == saved.book.block
        and after.volume.cover == saved.book.cover
        and after.volume.leaves == saved.book.leaves
    }
  }
}

spec fn is_listed_as_saved(handover: Handover, exhibit: Exhibit, board: Board?) -> Bool {
  board is some(given)
    and standing(exhibit, given) is :listed(kits)
    and any saved in handover.books {
      saved.id == exhibit.id
        and saved.cradles
          == kits.filter(it => not it.job.cradle.is_cut).map(it => CutCradle(it.job.cradle))
    }
}

spec fn ends_just_what_was_saved(handover: Handover, before: Exhibit, after: Exhibit) -> Bool {
  every request: Request {
    after.volume.requests.has(request)
      == (before.volume.requests.has(request) and not any saved in handover.books {
        saved.id == before.id and saved.has_sizes_of(before) and saved.requests.has(request)
      })
  }
}

// No cradle that would open its book past the limit goes unmentioned, new or a replacement.
spec fn names_all_too_wide(named: [TooWide], handover: Handover, exhibits: [Exhibit]) -> Bool {
  every saved in handover.books {
    every exhibit in exhibits {
      every cradle: CutCradle {
        if was_saved(cradle, saved)
            and exhibit.id == saved.id
            and exhibit.volume.limit is some(limit) {
          cradle.angle <= limit
            or named.has(TooWide { id: exhibit.id, title: exhibit.name(), cradle, limit })
        }
      }
    }
  }
}

// She's warned off no other.
spec fn names_only_too_wide(named: [TooWide], handover: Handover, exhibits: [Exhibit]) -> Bool {
  every it in named {
    it.cradle.angle > it.limit
      and (any saved in handover.books { saved.id == it.id and was_saved(it.cradle, saved) })
      and any exhibit in exhibits { exhibit.id == it.id and exhibit.volume.limit == it.limit }
  }
}

spec fn was_saved(cradle: CutCradle, saved: SavedBook) -> Bool {
  saved.cradles.has(cradle) or any request in saved.requests { request.cradle == cradle }
}

// Each saved book is paired with every book of hers that has its number, and with no other.
spec fn are_the_pairs(
  pairs: [Pair],
  handover: Handover,
  exhibits: [Exhibit],
  board: Board?,
) -> Bool {
  (every pair in pairs {
    any saved in handover.books { is_pair_for(pair, saved, exhibits, board) }
  }) and every saved in handover.books { has_pairs_for(pairs, saved, exhibits) }
}

spec fn is_pair_for(pair: Pair, saved: SavedBook, exhibits: [Exhibit], board: Board?) -> Bool {
  identical(pair.saved, saved)
    and pair.at < exhibits.size
    and exhibits[pair.at].id == saved.id
    and (pair.fate != :ready or is_just_as_saved(saved, exhibits[pair.at], board))
}

spec fn has_pairs_for(pairs: [Pair], saved: SavedBook, exhibits: [Exhibit]) -> Bool {
  every at, exhibit in exhibits {
    exhibit.id != saved.id or any pair in pairs { identical(pair.saved, saved) and pair.at == at }
  }
}

spec fn is_just_as_saved(saved: SavedBook, exhibit: Exhibit, board: Board?) -> Bool {
  saved.has_sizes_of(exhibit)
    and outcome_of(exhibit) is :designed(design)
    and (every it in design.schedule.uncut() { saved.cradles.has(CutCradle(it)) })
    and board is some(given)
    and standing(exhibit, given) is :listed(kits)
    and saved.cradles
      == kits.filter(it => not it.job.cradle.is_cut).map(it => CutCradle(it.job.cradle))
}
