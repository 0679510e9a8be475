// How figures are written on the screen and on paper.
import ../rules/cradle { NamedCradle }
import ../rules/exhibit { Exhibit }
import ../rules/geometry { Bounds }
import ../rules/plan { reach }

pub fn mm(length: F64) -> Text { "{length.to_fixed(1)} mm" }

pub fn degrees(tenths: Int) -> Text { "{tenths / 10}.{tenths % 10}°" }

// As in "Height, Width and Leaves".
fn listed(names: [Text]) -> Text {
  if names.size < 2 { return names.join("") }
  "{names[..names.size - 1].join(", ")} and {names[names.size - 1]}"
}

pub fn what_is_missing(exhibit: Exhibit) -> Text {
  labels = exhibit.missing().map(it => "{it.label}")
  "{listed(labels)} {if labels.size == 1 { "is" } else { "are" }} missing"
}

// The card that a piece takes, rounded up.
pub fn extent(bounds: Bounds) -> Text {
  "{bounds.width().round_to(3).ceil()} × {bounds.height().round_to(3).ceil()} mm"
}

pub fn reach_of(exhibit: Exhibit, cradle: NamedCradle) -> Text {
  name = cradle.name()
  span = reach(cradle.shape, exhibit.tolerance) else return "{name} is too wide for any opening."
  if span.first == span.last { return "{name} suits only {exhibit.write(span.first)}." }
  "{name} suits any opening from {exhibit.write(span.first)} to {exhibit.write(span.last)}."
}
