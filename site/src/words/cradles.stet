// What's said of a book's cradles.
import ../rules/cradle { NamedCradle }
import ../rules/exhibit { Exhibit }
import ../rules/reach { reach }
import ../rules/schedule { Booking, Schedule }
import ./figures { degrees, listed, mm, these_are }

pub fn cut_or_not(is_cut: Bool) -> Str {
  if is_cut { "cut" } else { "still to cut" }
}

pub fn which_are_cut(cradles: [NamedCradle]) -> Text {
  var sentences = List<Text>()
  for is_cut in [true, false] {
    names = cradles.filter(it => it.is_cut == is_cut).map(it => it.name())
    if not names.is_empty() { sentences.push("{these_are(names)} {cut_or_not(is_cut)}.") }
  }

  sentences.join(" ")
}

pub fn which_not_to_use(cradles: [NamedCradle]) -> Text {
  names = cradles.filter(it => it.is_unusable()).map(it => it.name())
  if names.is_empty() { "" } else { "Do not use {listed(names, "or")}." }
}

pub fn reach_of(exhibit: Exhibit, cradle: NamedCradle) -> Text {
  name = cradle.name()
  span = reach(cradle.shape, exhibit.tolerance) else return "{name} is too wide for any opening."
  if span.first == span.last { return "{name} suits only {exhibit.write(span.first)}." }
  "{name} suits any opening from {exhibit.write(span.first)} to {exhibit.write(span.last)}."
}

pub fn how_it_is_held(schedule: Schedule, booking: Booking) -> Text {
  match schedule.support(booking) {
    :supported => "supported"
    :hanging => "hangs {mm(booking.fit().gap)}"
    :past_limit => "opens {degrees(booking.fit().tenths_open)}"
  }
}
