// What the curator has entered about one book, and the design that follows from it.
import json { Json }
import ./book { Angle, Book, Leaves, Opening, most_leaves }
import ./cradle { Card, thickest_card }
import ./measure { Measure }
import ./numbering { Numbering }
import ./plan { Plan, Run }
import ./resting { Tolerance }
import ./schedule { Schedule }
import ./volume { Volume }

// With no `angle`, the widest safe one is found. `has_one_cradle` is true until she accepts more.
pub data Exhibit {
  key id: Int,
  title: Text,
  volume: Volume,
  numbering: Numbering = :pages,
  openings: List<Opening> = [],
  card: Card = 1.5,
  tolerance: Tolerance = 3.0,
  angle: Angle? = none,
  has_one_cradle: Bool = true,
  // Text that's in a field but hasn't been taken. It's saved with the book, since a limit that
  // quietly went back to its old value could harm it.
  unfinished: Map<Measure, Text> = Map(),
}

pub Exhibit is Json { volume as "book" }

pub fn Exhibit.name(self) -> Str {
  if @title.is_blank() { "Untitled book" } else { @title }
}

// An early title page can run to a paragraph, and a sheet has one line for it. The volumes of a
// set start alike, so a title that's cut short gets the book's id.
pub fn Exhibit.short_name(self) -> Text {
  if @name().size <= 56 { @name() } else { "{@name().first_bytes(44)}… (entry {@id})" }
}

// The numbers that she has still to enter. The page can find a cradle's angle for itself.
pub fn Exhibit.missing(self) -> List<Measure> {
  claim result.is_empty() == (@volume.book() is not none)

  Measure.all.filter(it => it != :angle and it.taken(self) is none)
}

// She may plan openings before she has counted the leaves, and they're checked once she has.
fn Exhibit.last_leaf(self) -> Leaves { @volume.leaves else most_leaves }

pub fn Exhibit.write(self, opening: Opening) -> Text { @numbering.write(opening, @last_leaf()) }

pub type Unreadable = no_such_page(Text) | one_number_or_two(Text)

// Reads a list such as "57, 112-113".
pub fn Exhibit.parse_openings(self, text: Str) -> List<Opening> {
  var openings = List<Opening>()
  entries = text.split(',').list()
  for i, entry in entries {
    if entry.is_blank() { continue }
    if entries.get(i + 1) is some(next) and could_be_one_number(entry, next) {
      fail Unreadable.one_number_or_two("{entry},{next}".trim())
    }

    opening = @numbering.parse(entry, @last_leaf()) else fail Unreadable.no_such_page(entry.trim())
    openings.push(opening)
  }

  openings
}

// A comma with one digit before it and three after may mark the thousands, as in "1,200".
fn could_be_one_number(before: [u8], after: [u8]) -> Bool {
  leading_digits(before.reversed()) == 1 and leading_digits(after) == 3
}

fn leading_digits(text: [u8]) -> Int { text.find_where(it => not it.is_digit()) else text.size }

// An opening that's already planned keeps its place in the run.
pub fn Exhibit.add_openings(edit self, openings: [Opening]) {
  for opening in openings {
    if not @openings.has(opening) { @openings.push(opening) }
  }
}

// Entries that are each in range, but leave nothing to design.
pub type Problem =
  | unmeasured
  | no_openings
  | past_last_leaf(Opening, Leaves)
  | card_too_thick(most: F64)

// `needed` is how many cradles it takes to keep every gap within the tolerance.
pub data Design { run: Run, plan: Plan, schedule: Schedule, needed: Int }

pub type Outcome = designed(Design) | blocked(Problem)

pub fn Exhibit.outcome(self) -> Outcome {
  claim if result is :designed(design) {
    identical(some(design.run.book), @volume.book())
      and design.run.openings == @openings
      and design.run.tolerance == @tolerance
      and design.run.is_planned_by(design.plan)
  }

  // No cradle comes from a size or a limit that nobody entered.
  claim if result is :designed(design) {
    every turn in design.plan.turns { @volume.has_numbers_of(turn.cradle.book) }
  }

  claim if result is :designed(design) and @angle is some(chosen) { design.plan.angle == chosen }
  claim (result is :designed(_))
    == (@volume.book() is some(book)
      and not @openings.is_empty()
      and @openings.all(it => it <= book.leaves)
      and @card <= thickest_card(book))

  // The number that she's told is that of the cradles that she gets once she accepts more than one.
  claim if result is :designed(design) {
    fitted = design.run.choices(@angle).fitted
    design.needed == fitted.cradles().size
      and (design.run.has_fewest_cradles(fitted) or design.run.has_more_for_the_limit(fitted))
  }

  claim if result is :designed(design) and (design.plan.lasts() or not @has_one_cradle) {
    identical(design.plan, design.run.choices(@angle).fitted)
  }

  // If she leaves the angle and the number of cradles to the page, none of them strains the book.
  claim if result is :designed(design) and @angle is none and not @has_one_cradle {
    every turn in design.plan.turns { turn.fit().opens_to <= 10 * design.run.book.limit }
  }

  // She's told that one cradle won't last only if none at that angle would.
  claim if result is :designed(design) and @has_one_cradle {
    single = design.run.choices(@angle).single
    identical(design.plan, single) and design.run.hangs_only_if_it_must(single)
  }

  book = @volume.book() else return :blocked(:unmeasured)
  if @problem(book) is some(problem) { return :blocked(problem) }
  run = Run { book, openings: @openings, tolerance: @tolerance }
  choices = run.choices(@angle)
  plan = if @has_one_cradle { choices.single } else { choices.fitted }
  :designed(Design {
    run,
    plan,
    schedule: Schedule(plan, @card),
    needed: choices.fitted.cradles().size,
  })
}

fn Exhibit.problem(self, book: Book) -> Problem? {
  if @openings.is_empty() { return Problem.no_openings }
  if @openings.first_where(it => it > book.leaves) is some(opening) {
    return Problem.past_last_leaf(opening, book.leaves)
  }

  most = thickest_card(book)
  if @card > most { Problem.card_too_thick(most) } else { none }
}

pub type Verdict = one_lasts | several_last | needs_more | past_limit

pub fn Design.verdict(self) -> Verdict {
  // She's told that her cradles will last just when no cover hangs and the book isn't strained.
  claim (result is :one_lasts | :several_last) == every turn in @plan.turns {
    turn.fit().gap <= @plan.tolerance and turn.fit().opens_to <= 10 * turn.cradle.book.limit
  }

  claim (result == :past_limit)
    == any turn in @plan.turns { turn.fit().opens_to > 10 * turn.cradle.book.limit }
  claim if result is :one_lasts | :several_last {
    (result == :one_lasts) == (@plan.cradles().size == 1)
  }

  if not @plan.is_safe() { return :past_limit }
  if not @plan.lasts() { return :needs_more }
  if @plan.cradles().size == 1 { :one_lasts } else { :several_last }
}
