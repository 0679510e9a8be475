// The cradles that follow from what she has entered about a book, and the verdict on them.
import ./book { Leaves, Opening }
import ./cradle { Card, advised_card, thickest_card }
import ./exhibit { Exhibit }
import ./plan { Plan, Run }
import ./resting { suits }
import ./schedule { Schedule, is_best, left_over }

// Numbers that are each in range, but leave nothing to design.
pub type Problem =
  | unmeasured
  | no_openings
  | past_last_leaf(Opening, Leaves)
  | card_too_thick(most: F64)

// The new cradles for a run. `needed` is how many it takes to keep every gap within the tolerance.
pub data Proposal { plan: Plan, needed: Int }

// There's no proposal if the cut cradles suit every opening.
pub data Design { run: Run, proposal: Proposal?, schedule: Schedule }

pub fn Design.needed(self) -> Int {
  @schedule.in_use().count(it => it.is_cut) + (@proposal?.needed else 0)
}

pub type Outcome = designed(Design) | blocked(Problem)

pub fn outcome_of(exhibit: Exhibit) -> Outcome {
  claim if result is :designed(design) {
    identical(some(design.run.book), exhibit.volume.book())
      and design.run.openings == exhibit.openings
      and design.run.tolerance == exhibit.tolerance
      and design.schedule.bookings.map(it => it.opening) == exhibit.openings
      and design.schedule.tolerance == exhibit.tolerance
  }

  // No cradle comes from a size or a limit that nobody entered.
  claim if result is :designed(design) {
    every booking in design.schedule.bookings {
      exhibit.volume.has_numbers_of(booking.cradle.shape.book)
    }
  }

  // A cradle with the letter of one that she has cut is that very one.
  claim if result is :designed(design) {
    every booking in design.schedule.bookings {
      every cut in exhibit.volume.cut {
        if booking.cradle.letter == cut.letter {
          booking.cradle.is_cut
            and booking.cradle.shape.angle == cut.angle
            and booking.cradle.shape.cut_for == cut.cut_for
            and booking.cradle.card == cut.card
        }
      }
    }
  }

  // In a cut cradle, the book is within its present limit and largest gap.
  claim if result is :designed(design) and exhibit.volume.limit is some(limit) {
    every booking in design.schedule.bookings {
      if booking.fit() returns figures {
        not booking.cradle.is_cut or (figures.is_within(limit) and figures.gap <= exhibit.tolerance)
      }
    }
  }

  // An opening goes to the best cut cradle, and only to a new one if none suits it.
  claim if result is :designed(design) {
    every booking in design.schedule.bookings {
      if booking.cradle.is_cut {
        is_best(booking.cradle, exhibit.volume.cut_cradles(), booking.opening, exhibit.tolerance)
      } else {
        (every it in exhibit.volume.cut_cradles() {
          not suits(it.shape, booking.opening, exhibit.tolerance)
        })
          and booking.cradle.card == exhibit.card
          and design.proposal is some(proposed)
          and any turn in proposed.plan.turns { identical(booking.turn(), turn) }
      }
    }
  }

  // The new ones are planned as if theirs were the only openings.
  claim if result is :designed(design) {
    identical(
      design.proposal,
      left_over(design.run, exhibit.volume.cut_cradles()).map(it => propose(exhibit, it)),
    )
  }

  claim (result is :designed(_))
    == (exhibit.volume.book() is some(book)
      and not exhibit.openings.is_empty()
      and exhibit.openings.all(it => it <= book.leaves)
      and (exhibit.card <= thickest_card(book) or every opening in exhibit.openings {
        any cradle in exhibit.volume.cut_cradles() {
          suits(cradle.shape, opening, exhibit.tolerance)
        }
      }))

  // She's advised on her card only when nothing else is wrong.
  claim if result is :blocked(:card_too_thick(most)) {
    exhibit.volume.book() is some(book)
      and Card.of(most) is not none
      and book.spine() / 2.0 - 0.001 <= most <= thickest_card(book) < exhibit.card
      and not exhibit.openings.is_empty()
      and exhibit.openings.all(it => it <= book.leaves)
  }

  book = exhibit.volume.book() else return :blocked(:unmeasured)
  if exhibit.openings.is_empty() { return :blocked(:no_openings) }
  if exhibit.openings.first_where(it => it > book.leaves) is some(opening) {
    return :blocked(:past_last_leaf(opening, book.leaves))
  }

  run = Run { book, openings: exhibit.openings, tolerance: exhibit.tolerance }
  cut = exhibit.volume.cut_cradles()
  rest = left_over(run, cut)
  if rest is not none and exhibit.card > thickest_card(book) {
    return :blocked(:card_too_thick(advised_card(book)))
  }

  proposal = rest.map(it => propose(exhibit, it))
  :designed(Design { run, proposal, schedule: Schedule(run, cut, proposal?.plan, exhibit.card) })
}

// The page never refuses the card that it advises, or any that's thinner.
pub proof fn advised_card_is_taken(exhibit: Exhibit, card: Card) {
  require outcome_of(exhibit) is :blocked(:card_too_thick(most)) and card <= most
  claim if outcome_of(Exhibit { ..exhibit, card }) returns outcome { outcome is :designed(_) }
}

// Making, cancelling or ending a request changes no cradle, cut or not, and moves no opening.
pub proof fn requests_change_no_design(before: Exhibit, after: Exhibit) {
  require after.differs_only_in_requests(before)
  claim identical(outcome_of(after), outcome_of(before))
}

// Once a cradle is cut, the other openings get as many as they need.
fn tries_one(exhibit: Exhibit) -> Bool { exhibit.has_one_cradle and exhibit.volume.cut.is_empty() }

fn propose(exhibit: Exhibit, run: Run) -> Proposal {
  spec offered = run.choices(exhibit.angle)
  claim run.is_planned_by(result.plan)
  claim if exhibit.angle is some(chosen) { result.plan.angle == chosen }

  // The number that she's told is that of the cradles that she gets once she accepts more than one.
  claim result.needed == offered.fitted.cradles().size
    and (run.has_fewest_cradles(offered.fitted) or run.has_more_for_the_limit(offered.fitted))
  claim if result.plan.lasts() or not tries_one(exhibit) { identical(result.plan, offered.fitted) }

  // If she leaves the angle and the number of cradles to the page, none of them strains the book.
  claim if exhibit.angle is none and not tries_one(exhibit) {
    every turn in result.plan.turns { turn.fit().is_within(run.book.limit) }
  }

  // She's told that one cradle won't last only if none at that angle would.
  claim if tries_one(exhibit) {
    identical(result.plan, offered.single) and run.hangs_only_if_it_must(offered.single)
  }

  choices = run.choices(exhibit.angle)
  plan = if tries_one(exhibit) { choices.single } else { choices.fitted }
  Proposal { plan, needed: choices.fitted.cradles().size }
}

pub type Verdict = one_lasts | several_last | needs_more | past_limit

pub fn Design.verdict(self) -> Verdict {
  // She's told that her cradles will last just when no cover hangs and the book isn't strained.
  claim (result is :one_lasts | :several_last) == every it in @schedule.bookings {
    it.fit().gap <= @schedule.tolerance and it.fit().is_within(it.cradle.shape.book.limit)
  }

  claim (result == :past_limit)
    == any it in @schedule.bookings { not it.fit().is_within(it.cradle.shape.book.limit) }
  claim if result is :one_lasts | :several_last {
    (result == :one_lasts) == (@schedule.in_use().size == 1)
  }

  if @schedule.bookings.any(it => @schedule.support(it) == :past_limit) { return :past_limit }
  if @schedule.bookings.any(it => @schedule.support(it) == :hanging) { return :needs_more }
  if @schedule.in_use().size == 1 { :one_lasts } else { :several_last }
}
