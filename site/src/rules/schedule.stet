// Which cradle holds the book at each opening of the show.
import ./book { Opening }
import ./cradle { Card, NamedCradle }
import ./plan { Plan, Turn }
import ./resting { Fit, Support, Tolerance, support }

pub data Booking { opening: Opening, cradle: NamedCradle }

pub fn Booking.turn(self) -> Turn { Turn { opening: @opening, cradle: @cradle.shape } }

pub fn Booking.fit(self) -> Fit { @turn().fit() }

pub type Schedule {
  pub readonly tolerance: Tolerance,
  pub readonly cradles: List<NamedCradle>,
  pub readonly bookings: List<Booking>,
}
  // A letter means just one cradle.
  claim @cradles.all_distinct(cradle => cradle.letter)
  claim every booking in @bookings {
    any cradle in @cradles { identical(booking.cradle, cradle) }
  }

// Cradles are lettered in the order that they're needed.
pub fn Schedule.new(plan: Plan, card: Card) -> Schedule {
  shapes = plan.cradles()
  cradles =
    List.filled_by(shapes.size, letter => NamedCradle { letter, shape: shapes[letter], card })
  bookings = plan.turns.map(turn => {
    cradle = cradles.first_where(it => it.shape.cut_for == turn.cradle.cut_for)
      else panic("it's one of the plan's")
    Booking { opening: turn.opening, cradle }
  })

  Schedule { tolerance: plan.tolerance, cradles, bookings }
}

pub fn Schedule.support(self, booking: Booking) -> Support {
  support(booking.cradle.shape, booking.opening, @tolerance)
}

pub fn Schedule.openings_in(self, cradle: NamedCradle) -> List<Opening> {
  @bookings.filter(it => it.cradle.letter == cradle.letter).map(it => it.opening)
}
