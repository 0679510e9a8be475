// A book's own "Mark as cut". saved_marking.stet does the same for each book of the last ZIP.
import ./design { Design, outcome_of }
import ./exhibit { Exhibit }
import ./volume { CutCradle }

// There are cradles to cut, and all of them can be printed. A field that she's still typing in
// counts as unfinished too, as it does for printing.
pub fn can_mark(exhibit: Exhibit, design: Design) -> Bool {
  claim result
    == (exhibit.unfinished.is_empty()
      and design.proposal is not none
      and every it in design.schedule.bookings { it.fit().is_within(it.cradle.shape.book.limit) })

  exhibit.unfinished.is_empty() and design.proposal is not none and design.verdict() != :past_limit
}

// Marks all of the uncut cradles as they stand, or none if any of them can't be printed.
pub fn mark_as_cut(edit exhibit: Exhibit) {
  claim exhibit.id == old exhibit.id and identical(exhibit.volume.book(), old exhibit.volume.book())
  claim identical(exhibit.volume.requests, old exhibit.volume.requests)
  claim every cradle in exhibit.volume.cut {
    (old exhibit.volume.cut).has(cradle)
      or (outcome_of(old exhibit) is :designed(found)
        and any it in found.schedule.uncut() { cradle == CutCradle(it) })
  }

  :designed(design) = outcome_of(exhibit) else return
  if not can_mark(exhibit, design) { return }
  for cradle in design.schedule.uncut() { exhibit.volume.mark(cradle) }
}
