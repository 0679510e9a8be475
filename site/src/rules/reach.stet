// How far a book can be turned in one cradle.
import ./cradle { Cradle }
import ./resting { Tolerance, suits, support }
import ./spans { Span }

// The stretch of openings that a cradle suits, planned or not. It's none for one that's too wide.
// She'll turn the book on the word of this, so it tries each opening, and doesn't search by halves.
pub fn reach(cradle: Cradle, tolerance: Tolerance) -> Span? {
  require cradle.cut_for <= cradle.book.leaves

  claim (result is none) == (cradle.angle > cradle.book.limit)
  claim if result is some(span) {
    every opening in span.first..=span.last { suits(cradle, opening, tolerance) }
  }

  // It runs from the cut to the book's covers, or else to an opening that the cradle doesn't suit.
  claim if result is some(span) {
    span.first <= cradle.cut_for <= span.last <= cradle.book.leaves
      and (span.first == 0 or not suits(cradle, span.first - 1, tolerance))
      and (span.last == cradle.book.leaves or not suits(cradle, span.last + 1, tolerance))
  }

  if cradle.angle > cradle.book.limit { return none }
  var first = cradle.cut_for, last = cradle.cut_for
  while first > 0 and support(cradle, first - 1, tolerance) == :supported {
    invariant every opening in first..=last { suits(cradle, opening, tolerance) }

    first -= 1
  }

  while last < cradle.book.leaves and support(cradle, last + 1, tolerance) == :supported {
    invariant every opening in first..=last { suits(cradle, opening, tolerance) }

    last += 1
  }

  Span { first, last }
}
