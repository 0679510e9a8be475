// How figures are written on the screen and on paper.
import ../rules/cradle { NamedCradle }
import ../rules/exhibit { Exhibit }
import ../rules/form
import ../rules/geometry { Bounds }
import ../rules/reach { reach }

pub fn mm(length: F64) -> Text { "{length.to_fixed(1)} mm" }

pub fn degrees(tenths: Int) -> Text { "{tenths / 10}.{tenths % 10}°" }

// As in "Height, Width and Leaves".
pub fn listed(names: [Text], last_link: Str) -> Text {
  if names.size < 2 { return names.join("") }
  "{names[..names.size - 1].join(", ")} {last_link} {names[names.size - 1]}"
}

fn these_are(names: [Text]) -> Text {
  "{listed(names, "and")} {if names.size == 1 { "is" } else { "are" }}"
}

pub fn what_is_missing(exhibit: Exhibit) -> Text {
  labels = form.missing(exhibit).map(it => "{it.label}")
  "{these_are(labels)} missing"
}

// Says which are cut and which are still to cut.
pub fn which_are_cut(cradles: [NamedCradle]) -> Text {
  var sentences = List<Text>()
  for (is_cut, state) in [(true, "cut"), (false, "still to cut")] {
    names = cradles.filter(it => it.is_cut == is_cut).map(it => it.name())
    if not names.is_empty() { sentences.push("{these_are(names)} {state}.") }
  }

  sentences.join(" ")
}

pub fn warning(cradles: [NamedCradle]) -> Text {
  names = cradles.filter(it => it.is_unusable()).map(it => it.name())
  if names.is_empty() { "" } else { "Do not use {listed(names, "or")}." }
}

// The card that a piece takes, rounded up.
pub fn extent(bounds: Bounds) -> Text {
  "{bounds.width().round_to(3).ceil()} × {bounds.height().round_to(3).ceil()} mm"
}

pub fn reach_of(exhibit: Exhibit, cradle: NamedCradle) -> Text {
  name = cradle.name()
  span = reach(cradle.shape, exhibit.tolerance) else return "{name} is too wide for any opening."
  if span.first == span.last { return "{name} suits only {exhibit.write(span.first)}." }
  "{name} suits any opening from {exhibit.write(span.first)} to {exhibit.write(span.last)}."
}
