// Whether a book's cradles go on the cutting list, and if not, why.
import ./board { Board, smallest_board }
import ./cradle { NamedCradle }
import ./design { outcome_of }
import ./exhibit { Exhibit }
import ./kit { Kit }
import ./print_job { PrintJob, approve }
import ./schedule { Schedule }
import ./volume { Volume }

pub type Reason =
  | not_designed
  | unfinished
  | too_wide
  | will_not_last
  | nothing_to_cut
  | too_large(needs: Board)

// A book that's listed has a kit for each of its uncut cradles and its replacements. A
// replacement's is made from the original, so its cradle `is_cut`.
pub type Standing = listed(List<Kit>) | left_out(Reason)

pub fn standing(exhibit: Exhibit, board: Board) -> Standing {
  // Its cradles are listed all together, and only if they'll last and every piece fits.
  claim if result is :listed(kits) {
    exhibit.unfinished.is_empty()
      and outcome_of(exhibit) is :designed(design)
      and design.verdict() is :one_lasts | :several_last
      and not kits.is_empty()
      and identical(kits.map(it => it.job.cradle), to_cut(exhibit.volume, design.schedule))
      and every kit in kits { kit.cutouts.all(it => board.takes(it.extent)) }
  }

  // No uncut cradle is missed, whatever she has asked for.
  claim if result is :listed(kits) and outcome_of(exhibit) is :designed(design) {
    has_all_uncut(kits, design.schedule)
  }

  // Nothing is listed that's cut already, unless she asked, or that's for any but the book's
  // present sizes and limit.
  claim if result is :listed(kits) {
    every kit in kits {
      (not kit.job.cradle.is_cut or exhibit.volume.wants_again(kit.job.cradle))
        and exhibit.volume.limit is some(limit)
        and kit.job.cradle.shape.angle <= limit
        and exhibit.volume.has_numbers_of(kit.job.cradle.shape.book)
    }
  }

  // Whatever is listed under a cut cradle's letter is a replacement, with its shape and card.
  claim if result is :listed(kits) {
    every kit in kits {
      every cut in exhibit.volume.cut {
        if kit.job.cradle.letter == cut.letter {
          kit.job.cradle.is_cut
            and kit.job.cradle.shape.angle == cut.angle
            and kit.job.cradle.shape.cut_for == cut.cut_for
            and kit.cutouts.all(it => it.card == cut.card)
        }
      }
    }
  }

  // Only its size keeps a book off the list if it's finished, will last, and has a cradle to cut.
  claim (result is :listed(_) | :left_out(:too_large(_)))
    == (exhibit.unfinished.is_empty()
      and outcome_of(exhibit) is :designed(design)
      and design.verdict() is :one_lasts | :several_last
      and not to_cut(exhibit.volume, design.schedule).is_empty())

  if not exhibit.unfinished.is_empty() { return :left_out(:unfinished) }
  :designed(design) = outcome_of(exhibit) else return :left_out(:not_designed)
  match design.verdict() {
    :past_limit => return :left_out(:too_wide)
    :needs_more => return :left_out(:will_not_last)
    :one_lasts | :several_last => {}
  }

  kits = kits_for(exhibit, design.schedule, board)
  if kits.is_empty() { return :left_out(:nothing_to_cut) }
  if kits.all(kit => kit.cutouts.all(it => board.takes(it.extent))) { return :listed(kits) }
  smallest = kits.flat_map(kit => Kit(exhibit.id, kit.job, true).cutouts.map(it => it.extent))
  :left_out(:too_large(smallest_board(smallest)))
}

fn kits_for(exhibit: Exhibit, schedule: Schedule, board: Board) -> List<Kit> {
  claim identical(result.map(it => it.job.cradle), to_cut(exhibit.volume, schedule))
  claim has_all_uncut(result, schedule)

  to_cut(exhibit.volume, schedule)
    .map(it => Kit.for_board(exhibit.id, job_for(it, schedule), board))
}

spec fn has_all_uncut(kits: [Kit], schedule: Schedule) -> Bool {
  every cradle in schedule.uncut() {
    any kit in kits { identical(kit.job.cradle, cradle) }
  }
}

// A cut cradle with no opening can't be printed, so it can't be cut again either.
fn to_cut(volume: Volume, schedule: Schedule) -> List<NamedCradle> {
  claim every j in 0..result.size {
    every i in 0..j { result[i].letter < result[j].letter }
  }

  claim every cradle in result {
    any it in schedule.cradles { identical(it, cradle) }
  }

  // It has every uncut cradle, and just those cut ones that are wanted again and have an opening.
  claim every cradle in schedule.uncut() {
    any it in result { identical(it, cradle) }
  }

  claim every cradle in schedule.cradles {
    (any it in result { identical(it, cradle) })
      == (not cradle.is_cut
        or (volume.wants_again(cradle)
          and any booking in schedule.bookings { booking.cradle.letter == cradle.letter }))
  }

  schedule.cradles
    .filter(it => not it.is_cut or (volume.wants_again(it) and schedule.uses(it)))
    .sorted_by(it => it.letter)
}

// It passes the same gate as a cradle that's printed.
fn job_for(cradle: NamedCradle, schedule: Schedule) -> PrintJob {
  proved require any it in schedule.cradles { identical(it, cradle) }
  claim identical(result.cradle, cradle)

  at = schedule.bookings.find_where(it => it.cradle.letter == cradle.letter)
  job = approve(schedule, at else panic("a cradle to cut has an opening"))
  job else panic("a cradle that lasts is within its limit")
}

// How one book stands on the cutting list.
pub data Listing { key id: Int, title: Text, standing: Standing, volume: Volume }

pub fn Listing.new(exhibit: Exhibit, board: Board) -> Listing {
  Listing {
    id: exhibit.id,
    title: exhibit.name(),
    standing: standing(exhibit, board),
    volume: exhibit.volume,
  }
}

pub fn Listing.kits(self) -> [Kit] {
  if @standing is :listed(kits) { kits } else { [] }
}

// The cradles whose replacements are wanted, but aren't listed.
pub fn Listing.passed_over(self) -> List<NamedCradle> {
  @volume.spoiled().filter(cradle => @kits().all(it => it.job.cradle.letter != cradle.letter))
}
