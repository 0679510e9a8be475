// What the curator has entered about one book, and the design that follows from it.
import json { Json }
import ./book { Angle, Book, Leaves, Opening, most_leaves }
import ./cradle { Card, advised_card, thickest_card }
import ./measure { Measure }
import ./numbering { Numbering }
import ./plan { Plan, Run }
import ./resting { Tolerance, suits }
import ./schedule { Schedule, is_best, left_over }
import ./volume { CutCradle, Volume }

// With no `angle`, the widest safe one is found. `has_one_cradle` is true until she accepts more.
pub data Exhibit {
  key id: Int,
  title: Text,
  volume: Volume,
  numbering: Numbering = :pages,
  openings: List<Opening> = [],
  card: Card = 1.5,
  tolerance: Tolerance = 3.0,
  angle: Angle? = none,
  has_one_cradle: Bool = true,
  // Text that's in a field but hasn't been taken. It's saved with the book, since a limit that
  // quietly went back to its old value could harm it.
  unfinished: Map<Measure, Text> = Map(),
}

pub Exhibit is Json { volume as "book" }

pub fn Exhibit.name(self) -> Str {
  if @title.is_blank() { "Untitled book" } else { @title }
}

// An early title page can run to a paragraph, and a sheet has one line for it.
pub fn Exhibit.short_title(self) -> Text {
  if @name().size <= 56 { @name() } else { "{@name().first_bytes(44)}…" }
}

// For where the book's id isn't shown. The volumes of a set start alike, so a title that's cut
// short gets it.
pub fn Exhibit.short_name(self) -> Text {
  if @short_title() == @name() { @name() } else { "{@short_title()} (entry {@id})" }
}

// She may plan openings before she has counted the leaves, and they're checked once she has.
pub fn Exhibit.last_leaf(self) -> Leaves { @volume.leaves else most_leaves }

pub fn Exhibit.write(self, opening: Opening) -> Text { @numbering.write(opening, @last_leaf()) }

// An opening that's already planned keeps its place in the run.
pub fn Exhibit.add_openings(edit self, openings: [Opening]) {
  for opening in openings {
    if not @openings.has(opening) { @openings.push(opening) }
  }
}

// Entries that are each in range, but leave nothing to design.
pub type Problem =
  | unmeasured
  | no_openings
  | past_last_leaf(Opening, Leaves)
  | card_too_thick(most: F64)

// The new cradles for a run. `needed` is how many it takes to keep every gap within the tolerance.
pub data Proposal { plan: Plan, needed: Int }

// There's no proposal if the cut cradles suit every opening.
pub data Design { run: Run, proposal: Proposal?, schedule: Schedule }

pub fn Design.needed(self) -> Int {
  @schedule.in_use().count(it => it.is_cut) + (@proposal?.needed else 0)
}

pub type Outcome = designed(Design) | blocked(Problem)

pub fn Exhibit.outcome(self) -> Outcome {
  claim if result is :designed(design) {
    identical(some(design.run.book), @volume.book())
      and design.run.openings == @openings
      and design.run.tolerance == @tolerance
      and design.schedule.bookings.map(it => it.opening) == @openings
      and design.schedule.tolerance == @tolerance
  }

  // No cradle comes from a size or a limit that nobody entered.
  claim if result is :designed(design) {
    every booking in design.schedule.bookings { @volume.has_numbers_of(booking.cradle.shape.book) }
  }

  // A cradle with the letter of one that she has cut is that very one.
  claim if result is :designed(design) {
    every booking in design.schedule.bookings {
      every cut in @volume.cut {
        if booking.cradle.letter == cut.letter {
          booking.cradle.is_cut
            and booking.cradle.shape.angle == cut.angle
            and booking.cradle.shape.cut_for == cut.cut_for
            and booking.cradle.card == cut.card
        }
      }
    }
  }

  // In a cut cradle, the book is within its present limit and largest gap.
  claim if result is :designed(design) and @volume.limit is some(limit) {
    every booking in design.schedule.bookings {
      if booking.fit() returns figures {
        not booking.cradle.is_cut or (figures.opens_to <= 10 * limit and figures.gap <= @tolerance)
      }
    }
  }

  // An opening goes to the best cut cradle, and only to a new one if none suits it.
  claim if result is :designed(design) {
    every booking in design.schedule.bookings {
      if booking.cradle.is_cut {
        is_best(booking.cradle, @volume.cut_cradles(), booking.opening, @tolerance)
      } else {
        (every it in @volume.cut_cradles() { not suits(it.shape, booking.opening, @tolerance) })
          and booking.cradle.card == @card
          and design.proposal is some(proposed)
          and any turn in proposed.plan.turns { identical(booking.turn(), turn) }
      }
    }
  }

  // The new ones are planned as if theirs were the only openings.
  claim if result is :designed(design) {
    identical(design.proposal, left_over(design.run, @volume.cut_cradles()).map(it => @propose(it)))
  }

  claim (result is :designed(_))
    == (@volume.book() is some(book)
      and not @openings.is_empty()
      and @openings.all(it => it <= book.leaves)
      and (@card <= thickest_card(book) or every opening in @openings {
        any cradle in @volume.cut_cradles() { suits(cradle.shape, opening, @tolerance) }
      }))

  // She's advised on her card only when nothing else is wrong.
  claim if result is :blocked(:card_too_thick(most)) {
    @volume.book() is some(book)
      and Card.of(most) is not none
      and book.spine() / 2.0 - 0.001 <= most <= thickest_card(book) < @card
      and not @openings.is_empty()
      and @openings.all(it => it <= book.leaves)
  }

  book = @volume.book() else return :blocked(:unmeasured)
  if @openings.is_empty() { return :blocked(:no_openings) }
  if @openings.first_where(it => it > book.leaves) is some(opening) {
    return :blocked(:past_last_leaf(opening, book.leaves))
  }

  run = Run { book, openings: @openings, tolerance: @tolerance }
  cut = @volume.cut_cradles()
  rest = left_over(run, cut)
  if rest is not none and @card > thickest_card(book) {
    return :blocked(:card_too_thick(advised_card(book)))
  }

  proposal = rest.map(it => @propose(it))
  :designed(Design { run, proposal, schedule: Schedule(run, cut, proposal?.plan, @card) })
}

// The page never refuses the card that it advises, or any that's thinner.
pub proof fn advised_card_is_taken(exhibit: Exhibit, card: Card) {
  require exhibit.outcome() is :blocked(:card_too_thick(most)) and card <= most
  claim if Exhibit { ..exhibit, card }.outcome() returns outcome { outcome is :designed(_) }
}

pub spec fn Exhibit.differs_only_in_requests(self, other: Exhibit) -> Bool {
  @volume.differs_only_in_requests(other.volume)
    and identical(Exhibit { ..self, volume: other.volume }, other)
}

// So making, cancelling or ending one changes no cradle, cut or not, and moves no opening.
pub proof fn requests_change_no_design(before: Exhibit, after: Exhibit) {
  require after.differs_only_in_requests(before)
  claim identical(after.outcome(), before.outcome())
}

// Once a cradle is cut, the other openings get as many as they need.
fn Exhibit.tries_one(self) -> Bool { @has_one_cradle and @volume.cut.is_empty() }

fn Exhibit.propose(self, run: Run) -> Proposal {
  spec offered = run.choices(@angle)
  claim run.is_planned_by(result.plan)
  claim if @angle is some(chosen) { result.plan.angle == chosen }

  // The number that she's told is that of the cradles that she gets once she accepts more than one.
  claim result.needed == offered.fitted.cradles().size
    and (run.has_fewest_cradles(offered.fitted) or run.has_more_for_the_limit(offered.fitted))
  claim if result.plan.lasts() or not @tries_one() { identical(result.plan, offered.fitted) }

  // If she leaves the angle and the number of cradles to the page, none of them strains the book.
  claim if @angle is none and not @tries_one() {
    every turn in result.plan.turns { turn.fit().opens_to <= 10 * run.book.limit }
  }

  // She's told that one cradle won't last only if none at that angle would.
  claim if @tries_one() {
    identical(result.plan, offered.single) and run.hangs_only_if_it_must(offered.single)
  }

  choices = run.choices(@angle)
  plan = if @tries_one() { choices.single } else { choices.fitted }
  Proposal { plan, needed: choices.fitted.cradles().size }
}

// There are cradles to cut, and all of them can be printed.
pub fn Exhibit.can_mark(self, design: Design) -> Bool {
  claim result
    == (@unfinished.is_empty()
      and design.proposal is not none
      and every it in design.schedule.bookings {
        it.fit().opens_to <= 10 * it.cradle.shape.book.limit
      })

  @unfinished.is_empty() and design.proposal is not none and design.verdict() != :past_limit
}

// Marks all of the uncut cradles as they stand, or none if any of them can't be printed.
pub fn Exhibit.mark_as_cut(edit self) {
  claim @id == old @id and identical(@volume.book(), old @volume.book())
  claim identical(@volume.requests, old @volume.requests)
  claim every cradle in @volume.cut {
    (old @volume.cut).has(cradle)
      or ((old self).outcome() is :designed(found)
        and any it in found.schedule.uncut() { cradle == CutCradle(it) })
  }

  :designed(design) = @outcome() else return
  if not @can_mark(design) { return }
  for cradle in design.schedule.uncut() { @volume.mark(cradle) }
}

pub type Verdict = one_lasts | several_last | needs_more | past_limit

pub fn Design.verdict(self) -> Verdict {
  // She's told that her cradles will last just when no cover hangs and the book isn't strained.
  claim (result is :one_lasts | :several_last) == every it in @schedule.bookings {
    it.fit().gap <= @schedule.tolerance and it.fit().opens_to <= 10 * it.cradle.shape.book.limit
  }

  claim (result == :past_limit)
    == any it in @schedule.bookings { it.fit().opens_to > 10 * it.cradle.shape.book.limit }
  claim if result is :one_lasts | :several_last {
    (result == :one_lasts) == (@schedule.in_use().size == 1)
  }

  if @schedule.bookings.any(it => @schedule.support(it) == :past_limit) { return :past_limit }
  if @schedule.bookings.any(it => @schedule.support(it) == :hanging) { return :needs_more }
  if @schedule.in_use().size == 1 { :one_lasts } else { :several_last }
}
