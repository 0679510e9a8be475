// Which cradle holds the book at each opening of the show.
import ./book { Opening }
import ./cradle { Card, Letter, NamedCradle }
import ./plan { Plan, Run, Turn }
import ./resting { Fit, Support, Tolerance, fit, suits, support }

pub data Booking { opening: Opening, cradle: NamedCradle }

pub fn Booking.turn(self) -> Turn { Turn { opening: @opening, cradle: @cradle.shape } }

pub fn Booking.fit(self) -> Fit { @turn().fit() }

// `cradles` has those that are cut, even if they have no opening, and then those still to cut.
pub type Schedule {
  pub readonly tolerance: Tolerance,
  pub readonly cradles: List<NamedCradle>,
  pub readonly bookings: List<Booking>,
}
  // A letter means just one cradle.
  claim @cradles.all_distinct(cradle => cradle.letter)
  claim every booking in @bookings {
    any cradle in @cradles { identical(booking.cradle, cradle) }
  }

// The openings that no cut cradle suits, as a run of their own.
pub fn left_over(run: Run, cut: [NamedCradle]) -> Run? {
  spec unsuited = run.openings.filter(opening => not is_suited(cut, opening, run.tolerance))
  claim (result is none) == every opening in run.openings {
    any cradle in cut { suits(cradle.shape, opening, run.tolerance) }
  }

  claim if result is some(rest) {
    rest.openings == unsuited and identical(rest.book, run.book) and rest.tolerance == run.tolerance
  }

  openings = run.openings.filter(opening => not is_suited(cut, opening, run.tolerance))
  if openings.is_empty() { none } else { Run { ..run, openings } }
}

fn is_suited(cradles: [NamedCradle], opening: Opening, tolerance: Tolerance) -> Bool {
  claim result == any cradle in cradles { suits(cradle.shape, opening, tolerance) }

  cradles.any(it => support(it.shape, opening, tolerance) == :supported)
}

// `plan` is for the openings that are left over, and `card` is for its cradles.
pub fn Schedule.new(run: Run, cut: [NamedCradle], plan: Plan?, card: Card) -> Schedule {
  proved require cut.all(it => it.is_cut) and cut.all_distinct(it => it.letter)

  claim result.tolerance == run.tolerance and result.bookings.map(it => it.opening) == run.openings
  claim result.cradles.size == cut.size + (plan?.cradles().size else 0)
  claim every booking in result.bookings {
    match best_of(cut, booking.opening, run.tolerance) {
      some(best) => identical(booking.cradle, best)
      none => not booking.cradle.is_cut
        and booking.cradle.card == card
        and cut.all(it => it.letter != booking.cradle.letter)
        and plan is some(given)
        and any turn in given.turns { identical(booking.turn(), turn) }
    }
  }

  shapes = plan?.cradles() else []
  letters = free_letters(cut.map(it => it.letter), shapes.size)
  uncut = List.filled_by(shapes.size, i => NamedCradle {
    letter: letters[i],
    shape: shapes[i],
    card,
    is_cut: false,
  })

  bookings = run.openings.map(opening => {
    Booking {
      opening,
      cradle: best_of(cut, opening, run.tolerance) else planned(uncut, plan, opening),
    }
  })

  Schedule { tolerance: run.tolerance, cradles: cut + uncut, bookings }
}

// Of the cradles that suit the opening, it has the smallest gap as that's shown, and then the
// earliest letter.
pub spec fn is_best(
  best: NamedCradle,
  cradles: [NamedCradle],
  opening: Opening,
  tolerance: Tolerance,
) -> Bool {
  suits(best.shape, opening, tolerance)
    and (any it in cradles { identical(it, best) })
    and every rival in cradles {
      (gap, rival_gap) = (fit(best.shape, opening).gap, fit(rival.shape, opening).gap)
      if suits(rival.shape, opening, tolerance) {
        if rival.letter < best.letter { gap < rival_gap } else { gap <= rival_gap }
      }
    }
}

fn best_of(cradles: [NamedCradle], opening: Opening, tolerance: Tolerance) -> NamedCradle? {
  claim (result is none) == every it in cradles { not suits(it.shape, opening, tolerance) }
  claim if result is some(best) { is_best(best, cradles, opening, tolerance) }

  var best: NamedCradle? = none
  for at, cradle in cradles {
    invariant (best is none)
      == every it in cradles[..at] { not suits(it.shape, opening, tolerance) }

    // It's the best of those that have been tried.
    invariant if best is some(it) { is_best(it, cradles[..at], opening, tolerance) }

    if support(cradle.shape, opening, tolerance) != :supported { continue }
    if best is some(rival) and is_as_good(rival, cradle, opening) { continue }
    best = cradle
  }

  best
}

fn is_as_good(cradle: NamedCradle, rival: NamedCradle, opening: Opening) -> Bool {
  (gap, rival_gap) = (fit(cradle.shape, opening).gap, fit(rival.shape, opening).gap)
  gap < rival_gap or (gap == rival_gap and cradle.letter <= rival.letter)
}

fn planned(uncut: [NamedCradle], plan: Plan?, opening: Opening) -> NamedCradle {
  turn =
    plan?.turns.first_where(it => it.opening == opening) else panic("what's left over is planned")
  uncut.first_where(it => it.shape.cut_for == turn.cradle.cut_for) else panic("each has a letter")
}

// The earliest letters that aren't taken.
fn free_letters(taken: [Letter], count: Size) -> List<Letter> {
  claim result.size == count and result.all(it => not taken.has(it))
  claim every j in 0..count {
    every i in 0..j { result[i] < result[j] }
  }

  var letters = List<Letter>(), next: Letter = 0
  while letters.size < count {
    if not taken.has(next) { letters.push(next) }
    next += 1
  }

  letters
}

pub fn Schedule.uncut(self) -> List<NamedCradle> { @cradles.filter(it => not it.is_cut) }

pub fn Schedule.in_use(self) -> List<NamedCradle> {
  claim result.all_distinct(cradle => cradle.letter)
  claim every cradle in result {
    any booking in @bookings { booking.cradle.letter == cradle.letter }
  }

  claim every booking in @bookings {
    any cradle in result { identical(booking.cradle, cradle) }
  }

  @cradles.filter(cradle => @uses(cradle))
}

pub fn Schedule.uses(self, cradle: NamedCradle) -> Bool {
  @bookings.any(it => it.cradle.letter == cradle.letter)
}

pub fn Schedule.support(self, booking: Booking) -> Support {
  support(booking.cradle.shape, booking.opening, @tolerance)
}

pub fn Schedule.openings_in(self, cradle: NamedCradle) -> List<Opening> {
  @bookings.filter(it => it.cradle.letter == cradle.letter).map(it => it.opening)
}
