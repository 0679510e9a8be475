// How what she types in a field becomes one of a book's numbers.
import ./book { Angle, Block, Cover, Height, Leaves, Width }
import ./cradle { Card }
import ./exhibit { Exhibit }
import ./measure { Measure }
import ./resting { Tolerance }

// A cut cradle is the shape of the book that it was cut for.
pub fn is_locked(exhibit: Exhibit, measure: Measure) -> Bool {
  (measure is :height | :width | :block | :cover | :leaves) and not exhibit.volume.cut.is_empty()
}

// The number that's in force, if she has entered one.
pub fn taken(exhibit: Exhibit, measure: Measure) -> F64? {
  match measure {
    :height => F64(try exhibit.volume.height)
    :width => F64(try exhibit.volume.width)
    :block => F64(try exhibit.volume.block)
    :cover => F64(try exhibit.volume.cover)
    :leaves => F64(try exhibit.volume.leaves)
    :limit => F64(try exhibit.volume.limit)
    :tolerance => exhibit.tolerance
    :card => exhibit.card
    :angle => F64(try exhibit.angle)
  }
}

// The numbers that she has still to enter. The page can find a cradle's angle for itself.
pub fn missing(exhibit: Exhibit) -> List<Measure> {
  claim result.is_empty() == (exhibit.volume.book() is not none)

  Measure.all.filter(it => it != :angle and taken(exhibit, it) is none)
}

// The exhibit with `text` entered, or none if it's locked or no number in range. It may end with
// its unit.
pub fn entered(take exhibit: Exhibit, measure: Measure, text: Str) -> Exhibit? {
  // Only its own field changes a number or fills it in, and no field finishes another's text.
  claim if result is some(changed) and measure != :limit {
    changed.volume.limit == old exhibit.volume.limit
  }

  claim if result is some(changed) {
    every other: Measure {
      other == measure or identical(taken(changed, other), taken(old exhibit, other))
    }
  }

  claim if result is some(changed) {
    every other: Measure {
      changed.unfinished.has(other) == (other != measure and (old exhibit).unfinished.has(other))
    }
  }

  if is_locked(exhibit, measure) { return none }
  digits = (text.trim().strip_suffix(measure.unit) else text).trim()
  number = try digits.replace(",", ".").to_float()
  match measure {
    :height => exhibit.volume.set_size(:height(try Height.of(number)))
    :width => exhibit.volume.set_size(:width(try Width.of(number)))
    :block => exhibit.volume.set_size(:block(try Block.of(number)))
    :cover => exhibit.volume.set_size(:cover(try Cover.of(number)))
    :leaves => exhibit.volume.set_size(:leaves(try Leaves.of(try digits.to_int())))
    :limit => exhibit.volume.set_limit(try Angle.of(try digits.to_int()))
    :tolerance => exhibit.tolerance = try Tolerance.of(number)
    :card => exhibit.card = try Card.of(number)
    :angle => exhibit.angle = try Angle.of(try digits.to_int())
  }

  _ = exhibit.unfinished.swap_remove(measure)
  exhibit
}

// Takes this field's unfinished text, if it can be read and is just what she has `confirmed`. Any
// other may be only the start of a number.
pub fn finish(edit exhibit: Exhibit, measure: Measure, confirmed: Text?) {
  claim if confirmed is some(text) and (old exhibit).unfinished.get(measure) == text {
    if entered(old exhibit, measure, text) is some(changed) { identical(exhibit, changed) }
  }

  claim if (old exhibit).unfinished.get(measure) != confirmed {
    every it: Measure { identical(taken(exhibit, it), taken(old exhibit, it)) }
  }

  // Unconfirmed text goes on locking its book, unless it's blank.
  claim if (old exhibit).unfinished.get(measure) is some(text) and confirmed != text {
    text.is_blank() or identical(exhibit, old exhibit)
  }

  text = exhibit.unfinished.get(measure) else return
  if confirmed == text and entered(exhibit, measure, text) is some(changed) {
    exhibit = changed
  } else if text.is_blank() and missing(exhibit).has(measure) {
    // The field is just as empty as it was, which is nothing to complain of.
    _ = exhibit.unfinished.swap_remove(measure)
  }
}
