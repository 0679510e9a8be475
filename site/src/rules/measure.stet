// The numbers that the curator types, and how each is read.
import json { Json }
import ./book { Angle, Block, Cover, Height, Leaves, Width }
import ./cradle { Card }
import ./exhibit { Exhibit }
import ./resting { Tolerance }

pub table Measure | label: Literal | unit: Str | range: Str {
  height          | "Height"       | "mm"      | "40 to 1000"
  width           | "Width"        | "mm"      | "30 to 700"
  block           | "Text block"   | "mm"      | "1 to 250"
  cover           | "Each cover"   | "mm"      | "0.1 to 25"
  leaves          | "Leaves"       | ""        | "2 to 5000"
  limit           | "Widest angle" | "°"       | "30 to 180"
  tolerance       | "Largest gap"  | "mm"      | "0.5 to 15"
  card            | "Card"         | "mm"      | "0.2 to 3"
  angle           | "Cradle angle" | "°"       | "30 to 180"
}

pub Measure is Json

pub fn Measure.is_whole(self) -> Bool { self is :leaves | :limit | :angle }

// A cut cradle is the shape of the book that it was cut for.
pub fn Measure.is_locked(self, exhibit: Exhibit) -> Bool {
  (self is :height | :width | :block | :cover | :leaves) and not exhibit.volume.cut.is_empty()
}

// The number that's in force, if she has entered one.
pub fn Measure.taken(self, exhibit: Exhibit) -> F64? {
  match self {
    :height => F64(try exhibit.volume.height)
    :width => F64(try exhibit.volume.width)
    :block => F64(try exhibit.volume.block)
    :cover => F64(try exhibit.volume.cover)
    :leaves => F64(try exhibit.volume.leaves)
    :limit => F64(try exhibit.volume.limit)
    :tolerance => exhibit.tolerance
    :card => exhibit.card
    :angle => F64(try exhibit.angle)
  }
}

// The exhibit with `text` entered, or none if it's locked or no number in range. It may end with
// its unit.
pub fn Measure.entered(self, take exhibit: Exhibit, text: Str) -> Exhibit? {
  // Only its own field changes a number or fills it in, and no field finishes another's entry.
  claim if result is some(changed) and self != :limit {
    changed.volume.limit == old exhibit.volume.limit
  }

  claim if result is some(changed) {
    every other: Measure {
      other == self or identical(other.taken(changed), other.taken(old exhibit))
    }
  }

  claim if result is some(changed) {
    every other: Measure {
      changed.unfinished.has(other) == (other != self and (old exhibit).unfinished.has(other))
    }
  }

  if @is_locked(exhibit) { return none }
  digits = (text.trim().strip_suffix(@unit) else text).trim()
  number = try digits.replace(",", ".").to_float()
  match self {
    :height => exhibit.volume.set_size(:height(try Height.of(number)))
    :width => exhibit.volume.set_size(:width(try Width.of(number)))
    :block => exhibit.volume.set_size(:block(try Block.of(number)))
    :cover => exhibit.volume.set_size(:cover(try Cover.of(number)))
    :leaves => exhibit.volume.set_size(:leaves(try Leaves.of(try digits.to_int())))
    :limit => exhibit.volume.set_limit(try Angle.of(try digits.to_int()))
    :tolerance => exhibit.tolerance = try Tolerance.of(number)
    :card => exhibit.card = try Card.of(number)
    :angle => exhibit.angle = try Angle.of(try digits.to_int())
  }

  _ = exhibit.unfinished.swap_remove(self)
  exhibit
}

// Takes this field's entry, if it can be read and is the very text that she has `confirmed`. Any
// other may be only the start of a number.
pub fn Measure.finish(self, edit exhibit: Exhibit, confirmed: Text?) {
  claim if confirmed is some(text) and (old exhibit).unfinished.get(self) == text {
    if @entered(old exhibit, text) is some(changed) { identical(exhibit, changed) }
  }

  claim if (old exhibit).unfinished.get(self) != confirmed {
    every measure: Measure {
      identical(measure.taken(exhibit), measure.taken(old exhibit))
    }
  }

  // An unconfirmed entry goes on locking its book, unless it's blank.
  claim if (old exhibit).unfinished.get(self) is some(text) and confirmed != text {
    text.is_blank() or identical(exhibit, old exhibit)
  }

  text = exhibit.unfinished.get(self) else return
  if confirmed == text and @entered(exhibit, text) is some(changed) {
    exhibit = changed
  } else if text.is_blank() and exhibit.missing().has(self) {
    // The field is just as empty as it was, which is nothing to complain of.
    _ = exhibit.unfinished.swap_remove(self)
  }
}
