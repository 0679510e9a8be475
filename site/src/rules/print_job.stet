// The gate between a design and paper. Sheets are drawn only from a PrintJob, and only this file
// can make one.
import ./book { Opening }
import ./cradle { NamedCradle }
import ./pattern { Pattern }
import ./resting { fit, support }
import ./schedule { Schedule }

// `openings` are those that are planned for the cradle, and a cover hangs at each of `hanging`.
pub type PrintJob {
  pub readonly cradle: NamedCradle,
  pub readonly openings: List<Opening>,
  pub readonly hanging: List<Opening>,
  pub readonly pattern: Pattern,
}
  claim not @openings.is_empty()
  // The book stays within its limit at each opening, however far a cover droops.
  claim every opening in @openings {
    fit(@cradle.shape, opening).is_within(@cradle.shape.book.limit)
  }
  // Even if the droop were worked out wrongly, the card itself is never cut wider than the limit.
  claim @cradle.shape.angle <= @cradle.shape.book.limit
  claim identical(@pattern, Pattern(@cradle.shape, @cradle.card))

// Approves the cradle of the booking `at`, for all of the openings that it holds.
pub fn approve(schedule: Schedule, at: Int) -> PrintJob? {
  require 0 <= at < schedule.bookings.size

  spec chosen = schedule.bookings[at].cradle
  claim (result is none) == any booking in schedule.bookings {
    booking.cradle.letter == chosen.letter
      and not fit(chosen.shape, booking.opening).is_within(chosen.shape.book.limit)
  }

  claim if result is some(job) { identical(job.cradle, chosen) }

  // The job has just the openings that are planned for its cradle, in the order that they're shown.
  claim if result is some(job) {
    job.openings
      == schedule.bookings.filter(it => it.cradle.letter == chosen.letter).map(it => it.opening)
  }

  claim if result is some(job) {
    job.hanging == job.openings.filter(it => fit(chosen.shape, it).gap > schedule.tolerance)
  }

  // Whenever the book is in this cradle, it's within its limit, and no cover hangs unless she's
  // been warned.
  claim if result is some(job) {
    every booking in schedule.bookings {
      if identical(booking.cradle, job.cradle) {
        booking.fit().is_within(booking.cradle.shape.book.limit)
          and (booking.fit().gap <= schedule.tolerance or job.hanging.has(booking.opening))
      }
    }
  }

  cradle = schedule.bookings[at].cradle
  (shape, tolerance) = (cradle.shape, schedule.tolerance)
  openings = schedule.openings_in(cradle)
  if openings.any(it => support(shape, it, tolerance) == :past_limit) { return none }
  hanging = openings.filter(it => fit(shape, it).gap > tolerance)
  prove every booking in schedule.bookings {
    if identical(booking.cradle, cradle) { openings.has(booking.opening) }
  }

  prove every it in openings { fit(shape, it).gap <= tolerance or hanging.has(it) }
  PrintJob { cradle, openings, hanging, pattern: Pattern(shape, cradle.card) }
}
