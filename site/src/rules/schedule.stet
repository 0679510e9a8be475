// Which cradle holds the book at each opening of the show.
import ./book { Opening }
import ./cradle { Card, Letter, NamedCradle }
import ./plan { Plan, Run, Turn }
import ./resting { Fit, Support, Tolerance, fit, support }

pub data Booking { opening: Opening, cradle: NamedCradle }

pub fn Booking.turn(self) -> Turn { Turn { opening: @opening, cradle: @cradle.shape } }

pub fn Booking.fit(self) -> Fit { @turn().fit() }

// `cradles` has those that are cut, even if they have no opening, and then those still to cut.
pub type Schedule {
  pub readonly tolerance: Tolerance,
  pub readonly cradles: List<NamedCradle>,
  pub readonly bookings: List<Booking>,
}
  // A letter means just one cradle.
  claim @cradles.all_distinct(cradle => cradle.letter)
  claim every booking in @bookings {
    any cradle in @cradles { identical(booking.cradle, cradle) }
  }

// The openings that no cut cradle suits, as a run of their own.
pub fn left_over(run: Run, cut: [NamedCradle]) -> Run? {
  openings = run.openings.filter(opening => best_of(cut, opening, run.tolerance) is none)
  if openings.is_empty() { none } else { Run { ..run, openings } }
}

// `plan` is for the openings that are left over, and `card` is for its cradles.
pub fn Schedule.new(run: Run, cut: [NamedCradle], plan: Plan?, card: Card) -> Schedule {
  shapes = plan?.cradles() else []
  letters = free_letters(cut.map(it => it.letter), shapes.size)
  uncut = List.filled_by(shapes.size, i => NamedCradle {
    letter: letters[i],
    shape: shapes[i],
    card,
    is_cut: false,
  })

  bookings = run.openings.map(opening => {
    Booking {
      opening,
      cradle: best_of(cut, opening, run.tolerance) else planned(uncut, plan, opening),
    }
  })

  Schedule { tolerance: run.tolerance, cradles: cut + uncut, bookings }
}

// Of the cradles that suit the opening, the one with the smallest gap as it's shown, and then the
// earliest letter.
fn best_of(cradles: [NamedCradle], opening: Opening, tolerance: Tolerance) -> NamedCradle? {
  var best: NamedCradle? = none
  for cradle in cradles {
    if support(cradle.shape, opening, tolerance) != :supported { continue }
    if best is some(rival) and is_as_good(rival, cradle, opening) { continue }
    best = cradle
  }

  best
}

pub fn is_as_good(cradle: NamedCradle, rival: NamedCradle, opening: Opening) -> Bool {
  (gap, rival_gap) = (fit(cradle.shape, opening).gap, fit(rival.shape, opening).gap)
  gap < rival_gap or (gap == rival_gap and cradle.letter <= rival.letter)
}

fn planned(uncut: [NamedCradle], plan: Plan?, opening: Opening) -> NamedCradle {
  turn =
    plan?.turns.first_where(it => it.opening == opening) else panic("what's left over is planned")
  uncut.first_where(it => it.shape.cut_for == turn.cradle.cut_for) else panic("each has a letter")
}

// The earliest letters that aren't taken.
fn free_letters(taken: [Letter], count: Size) -> List<Letter> {
  var letters = List<Letter>(), next: Letter = 0
  while letters.size < count {
    if not taken.has(next) { letters.push(next) }
    next += 1
  }

  letters
}

pub fn Schedule.uncut(self) -> List<NamedCradle> { @cradles.filter(it => not it.is_cut) }

pub fn Schedule.in_use(self) -> List<NamedCradle> {
  @cradles.filter(cradle => @bookings.any(it => it.cradle.letter == cradle.letter))
}

pub fn Schedule.support(self, booking: Booking) -> Support {
  support(booking.cradle.shape, booking.opening, @tolerance)
}

pub fn Schedule.openings_in(self, cradle: NamedCradle) -> List<Opening> {
  @bookings.filter(it => it.cradle.letter == cradle.letter).map(it => it.opening)
}
