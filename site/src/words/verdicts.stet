// The verdicts on a book. The console, All books, the cutting list and the printout all use these.
import ../rules/design { Design, Problem }
import ../rules/exhibit { Exhibit }
import ../rules/form
import ../rules/resting { Support }
import ../rules/schedule { Booking }
import ./figures { degrees, mm, these_are }

// They have no full stop, since they also serve as headings.
pub const unfinished = "A measurement is unfinished"
pub const not_designed = "Not designed yet"
pub const too_wide = "Too wide to print"
pub const will_not_last = "One cradle won’t last the show"
pub const nothing_to_cut = "Nothing is left to cut"

// The color that a verdict is given in.
pub fn tone(design: Design) -> Support {
  match design.verdict() {
    :one_lasts | :several_last => :supported
    :needs_more => :hanging
    :past_limit => :past_limit
  }
}

pub fn headline(design: Design) -> Text {
  match design.verdict() {
    :one_lasts => "One cradle will last the show"
    :several_last => "{design.schedule.in_use().size} cradles will see it through"
    :needs_more => will_not_last
    :past_limit => too_wide
  }
}

pub fn explanation(exhibit: Exhibit, design: Design) -> Text {
  bookings = design.schedule.bookings
  loosest = bookings.max_by(it => it.fit().gap) else panic("a run isn't empty")
  widest = bookings.max_by(it => it.fit().tenths_open) else panic("a run isn't empty")
  (gap, angle) = (mm(loosest.fit().gap), degrees(widest.fit().tenths_open))
  limit = design.run.book.limit

  match design.verdict() {
    :one_lasts => {
      figures = "The largest gap is {gap}, and the book opens to {angle} of the {limit}° allowed."
      if design.schedule.cradles.size == 1 { return figures }
      "Start on {widest.cradle.name()}. {figures}"
    }
    :several_last => changeovers(exhibit, bookings)
    :needs_more => "At {loosest.cradle.shape.angle}°, even the best one leaves a cover hanging {gap} at {exhibit.write(loosest.opening)}."
    :past_limit => {
      cause = if widest.cradle.shape.angle <= limit { "A drooping cover opens" } else { "It opens" }
      "{widest.cradle.name()} is locked. {cause} the book to {angle} at "
        + "{exhibit.write(widest.opening)}, and the limit is {limit}°."
    }
  }
}

fn changeovers(exhibit: Exhibit, bookings: [Booking]) -> Text {
  var changes = List<Text>()
  for i, booking in bookings {
    if i > 0 and booking.cradle != bookings[i - 1].cradle {
      changes.push("to {booking.cradle.name()} for {exhibit.write(booking.opening)}")
    }
  }

  "Start on {bookings[0].cradle.name()}. Change {changes.join(", then ")}."
}

// What stands in for a verdict while there's no design.
pub fn advice(exhibit: Exhibit, problem: Problem) -> Text {
  match problem {
    :unmeasured => "A cradle needs the book’s sizes and its limit. {what_is_missing(exhibit)}."
    :no_openings => "Add the openings that you plan to show, and the cradle will appear here."
    :past_last_leaf(opening, leaves) =>
      "A book of {leaves} leaves has no {exhibit.write(opening)}. "
        + "Correct the leaves, or remove that opening."
    :card_too_thick(most) =>
      "This card is too thick to fold round so thin a spine. Use {most} mm or less."
  }
}

fn what_is_missing(exhibit: Exhibit) -> Text {
  labels = form.missing(exhibit).map(it => "{it.label}")
  "{these_are(labels)} missing"
}
