// Folds a flat deck as a person would, knowing only its length, its scores and its card. This is
// kept apart from the mitres that made the section, so that each of them checks the other.
import ./geometry { Point, point }
import ./pieces { Piece }

// The card between two scores. Its marked face runs from `start`, with the card on the right.
pub data Strip { start: Point, heading: F64, length: F64 }

pub fn Strip.corners(self, card: F64) -> List<Point> {
  end = @start.toward(@heading, @length)
  [@start, end, end.toward(@heading - 90.0, card), @start.toward(@heading - 90.0, card)]
}

// `progress` runs from 0, for flat, to 1. The deck is then stood with its two ends level, and the
// point midway between them at the origin.
pub fn fold(deck: Piece, card: F64, progress: F64) -> List<Strip> {
  var strips = List<Strip>(), start = point(0.0, 0.0), heading = 0.0, done = 0.0
  for score in deck.scores {
    length = score.line.from.x - done
    strips.push(Strip { start, heading, length })

    // A mountain hinges on the back of the card, and a valley on its marked face.
    hinge_depth = if score.bend > 0.0 { card } else { 0.0 }
    hinge = start.toward(heading, length).toward(heading - 90.0, hinge_depth)
    heading -= score.bend * progress
    start = hinge.toward(heading + 90.0, hinge_depth)
    done += length
  }

  length = deck.bounds().width() - done
  strips.push(Strip { start, heading, length })
  stand(strips, start.toward(heading, length))
}

fn stand(strips: [Strip], far_end: Point) -> List<Strip> {
  origin = point(0.0, 0.0)
  (middle, lean) = (origin.midway_to(far_end), origin.heading_to(far_end))
  strips.map(strip => {
    start = origin.toward(middle.heading_to(strip.start) - lean, middle.distance_to(strip.start))
    Strip { start, heading: strip.heading - lean, length: strip.length }
  })
}
