// What she's told when what she has typed isn't taken.
import ../rules/exhibit { Exhibit }
import ../rules/form
import ../rules/measure { Measure }
import ../rules/numbering { Unreadable }

// A number that was left as the page closed may be only the start of the one that she meant.
pub fn about_field(measure: Measure, exhibit: Exhibit, text: Str) -> Text {
  if form.entered(exhibit, measure, text) is not none { return "Check it, and press Enter" }
  if form.is_locked(exhibit, measure) { return "It’s locked, so press Escape" }
  if measure.is_whole() { "A whole number, {measure.range}" } else { "{measure.range} mm" }
}

pub fn about_openings(exhibit: Exhibit, fault: Unreadable) -> Text {
  match fault {
    :no_such_page(item) => "“{item}” isn’t an opening of {this_book(exhibit)}. "
      + "Give one page, or two that face each other."
    :one_number_or_two(item) =>
      "“{item}” could be one number or two. Leave out the comma, or put a space after it."
  }
}

fn this_book(exhibit: Exhibit) -> Text {
  leaves = exhibit.volume.leaves else return "this book"
  "this book, which runs from {exhibit.write(0)} to {exhibit.write(leaves)}"
}
