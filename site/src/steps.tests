// Steps that the page tests share.
import json
import test_tabs { BrowserTab, css, open_blank_tab }
import ./rules/book { Angle, Opening }
import ./rules/exhibit { Exhibit }
import ./rules/exhibition { Exhibition }
import ./rules/fixtures { octavo_at }
import ./rules/geometry { Point, point }

pub const octavo_entries: List<(Text, Text)> = [
  ("Height", "206"),
  ("Width", "153"),
  ("Text block", "40"),
  ("Each cover", "5"),
  ("Leaves", "200"),
  ("Widest angle", "120"),
]

// Opens the page on an exhibition whose only book has round numbers.
pub fn open_octavo(openings: [Opening], limit: Angle = 120) -> BrowserTab {
  open_with(octavo_at(openings, limit: limit))
}

pub const cut_again = "Cut again: Cradle A"
pub const cancel_replacement = "Cancel replacement: Cradle A"

// The octavo's Cradle A is cut, at 120°, and she has asked for another.
pub fn open_spoiled() -> BrowserTab {
  tab = open_octavo([100])
  for step in ["Mark as cut", cut_again] { tab.click(step) }
  tab
}

pub fn open_with(exhibit: Exhibit) -> BrowserTab { open_with_all([exhibit]) }

pub fn open_with_all(exhibits: [Exhibit]) -> BrowserTab {
  var exhibition = Exhibition { exhibits: [], next_id: 1 }
  for exhibit in exhibits { _ = exhibition.add(exhibit) }
  tab = open_blank_tab()
  tab.store(:local, "exhibition", json.encode(exhibition))
  tab.visit("/")
  tab
}

pub fn enter(tab: BrowserTab, field: Str, text: Str) {
  tab.type(field, text)
  tab.press("enter")
}

pub fn choose_file(tab: BrowserTab, text: Str) {
  tab.add_file("books.json", "application/json", text.bytes)
  tab.type(css("input[type=file]"), "books.json")
}

pub fn points_of(tab: BrowserTab, selector: Str) -> List<Point> {
  text = tab.attribute(css(selector), "points") else panic("it has no points")
  numbers = text.replace(",", " ").split(' ').list().filter_map(word => word.to_float())
  List.filled_by(numbers.size / 2, i => point(numbers[2 * i], numbers[2 * i + 1]))
}
