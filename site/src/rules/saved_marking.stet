// One press of "Mark them", which brings her books up to date with the last ZIP.
import ./board { Board }
import ./book { Angle }
import ./design { outcome_of }
import ./exhibit { Exhibit }
import ./handover { Handover, SavedBook, uncut_in }
import ./listing { standing }
import ./marking { mark_as_cut }
import ./volume { CutCradle, Request }

part specs/saved_marking

// What has become of a book since its ZIP was saved. Only one that's `ready` gets marked.
pub type Fate = ready | already_cut | changed | unlisted | removed

// `title` is the book's present one, unless it has gone.
pub data Finding { key id: Int, title: Text, fate: Fate }

// A cradle that went to the workshop, with its book's present title and limit.
pub data TooWide { id: Int, title: Text, cradle: CutCradle, limit: Angle }

// All that she's told, in the ZIP's order. `ended` is a number of requests.
pub data Report { findings: List<Finding>, ended: Int, too_wide: List<TooWide> }

// A book of the ZIP, and the book of hers that has its number and is `at` this place in her list.
data Pair { saved: SavedBook, at: Size, fate: Fate }

// Pairs the ZIP's books with hers, and then does three things for each pair.
// - It marks the book's uncut cradles, if they're just those that were saved. With no board,
//   nothing is listed, and so nothing is marked.
// - It ends the requests whose replacements were saved, however the book stands now.
// - It reports the saved cradles that are over the book's present limit, marked or not.
pub fn mark_saved(handover: Handover, edit exhibits: List<Exhibit>, board: Board?) -> Report {
  claim exhibits.size == (old exhibits).size
  claim every i, before in old exhibits { marks_only_what_was_saved(handover, before, exhibits[i]) }

  // Only its requests change, unless a book is listed with exactly the cradles that were saved.
  claim every i, before in old exhibits {
    exhibits[i].differs_only_in_requests(before) or is_listed_as_saved(handover, before, board)
  }

  // A request ends just if that very one was saved, for that very book.
  claim every i, before in old exhibits { ends_just_what_was_saved(handover, before, exhibits[i]) }
  claim result.ended == count_requests(old exhibits) - count_requests(exhibits)

  // Every saved book is reported on.
  claim result.findings.map(it => it.id) == handover.books.map(it => it.id)
  claim names_all_too_wide(result.too_wide, handover, old exhibits)
  claim names_only_too_wide(result.too_wide, handover, old exhibits)

  (pairs, findings) = pair_up(handover, exhibits, board)
  too_wide = too_wide_among(pairs, exhibits)
  wanted = count_requests(exhibits)
  exhibits = List.filled_by(exhibits.size, at => updated(exhibits, at, pairs, handover, board))
  Report { findings, ended: wanted - count_requests(exhibits), too_wide }
}

// There's a finding for each saved book, and a pair for each one that she still has.
fn pair_up(handover: Handover, exhibits: [Exhibit], board: Board?) -> (List<Pair>, List<Finding>) {
  claim are_the_pairs(result.0, handover, exhibits, board)
  claim result.1.map(it => it.id) == handover.books.map(it => it.id)

  var pairs = List<Pair>(), findings = List<Finding>()
  for saved in handover.books {
    found = pairs_for(saved, exhibits, board)
    findings.push(match found.first() {
      some(it) => Finding { id: saved.id, title: exhibits[it.at].name(), fate: it.fate }
      none => Finding { id: saved.id, title: saved.title, fate: :removed }
    })

    pairs += found
  }

  (pairs, findings)
}

// There's at most one, unless her books were edited by hand to share a number.
fn pairs_for(saved: SavedBook, exhibits: [Exhibit], board: Board?) -> List<Pair> {
  claim every pair in result { is_pair_for(pair, saved, exhibits, board) }
  claim has_pairs_for(result, saved, exhibits)

  var pairs = List<Pair>()
  for at, exhibit in exhibits {
    if exhibit.id == saved.id {
      pairs.push(Pair { saved, at, fate: fate_of(saved, exhibit, board) })
    }
  }

  pairs
}

fn fate_of(saved: SavedBook, exhibit: Exhibit, board: Board?) -> Fate {
  claim if result == :ready { is_just_as_saved(saved, exhibit, board) }

  has_sizes = saved.has_sizes_of(exhibit)
  if has_sizes and saved.all_cradles().all(it => exhibit.volume.cut.has(it)) { return :already_cut }
  :listed(kits) = standing(exhibit, board else return :unlisted) else return :unlisted
  if has_sizes and not saved.cradles.is_empty() and uncut_in(kits) == saved.cradles {
    :ready
  } else {
    :changed
  }
}

// Her book `at`, once it's marked and its requests are ended. The last two values are only for the
// claims.
fn updated(
  exhibits: [Exhibit],
  at: Size,
  pairs: [Pair],
  _handover: Handover,
  _board: Board?,
) -> Exhibit {
  proved require at < exhibits.size and are_the_pairs(pairs, _handover, exhibits, _board)
  claim marks_only_what_was_saved(_handover, exhibits[at], result)
  claim result.differs_only_in_requests(exhibits[at])
    or is_listed_as_saved(_handover, exhibits[at], _board)
  claim ends_just_what_was_saved(_handover, exhibits[at], result)

  var exhibit = exhibits[at]
  met = exhibit.volume.requests.filter(request => {
    pairs.any(
      it => it.at == at and it.saved.has_sizes_of(exhibit) and it.saved.requests.has(request)
    )
  })

  if pairs.any(it => it.at == at and it.fate == :ready) { mark_as_cut(edit exhibit) }
  exhibit.volume.end_requests(met)
  exhibit
}

fn too_wide_among(pairs: [Pair], exhibits: [Exhibit]) -> List<TooWide> {
  claim every pair in pairs {
    exhibit = exhibits[pair.at]
    every cradle: CutCradle {
      if was_saved(cradle, pair.saved) and exhibit.volume.limit is some(limit) {
        cradle.angle <= limit
          or result.has(TooWide { id: exhibit.id, title: exhibit.name(), cradle, limit })
      }
    }
  }

  claim every it in result {
    it.cradle.angle > it.limit and any pair in pairs {
      was_saved(it.cradle, pair.saved)
        and it.id == exhibits[pair.at].id
        and exhibits[pair.at].volume.limit == it.limit
    }
  }

  var found = List<TooWide>()
  for pair in pairs {
    exhibit = exhibits[pair.at]
    limit = exhibit.volume.limit else continue
    found += pair.saved.all_cradles()
      .filter(it => it.angle > limit)
      .map(cradle => TooWide { id: exhibit.id, title: exhibit.name(), cradle, limit })
  }

  found
}

fn count_requests(exhibits: [Exhibit]) -> Int { exhibits.sum(it => it.volume.requests.size) }
