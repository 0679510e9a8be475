// Steps and readings that the page tests share. Their books are in rules/fixtures.tests.
import json
import test_tabs { BrowserTab, css, open_blank_tab }
import ./rules/book { Angle, Opening }
import ./rules/exhibit { Exhibit }
import ./rules/exhibition { Exhibition }
import ./rules/fixtures { octavo_at }
import ./rules/geometry { Point, point }

pub const octavo_fields: List<(Text, Text)> = [
  ("Height", "206"),
  ("Width", "153"),
  ("Text block", "40"),
  ("Each cover", "5"),
  ("Leaves", "200"),
  ("Widest angle", "120"),
]

// Opens the page on an exhibition whose only book has round numbers.
pub fn open_octavo(openings: [Opening], limit: Angle = 120) -> BrowserTab {
  open_with(octavo_at(openings, limit: limit))
}

pub fn open_and_cut(openings: [Opening]) -> BrowserTab {
  tab = open_octavo(openings)
  tab.click("Mark as cut")
  tab
}

pub const save_button = "Save for the cutter"
pub const mark_button = "Mark saved cradles as cut"
pub const cut_again = "Cut again: Cradle A"
pub const cancel_replacement = "Cancel replacement: Cradle A"

// The octavo's Cradle A is cut, at 120°, and she has asked for another.
pub fn open_spoiled() -> BrowserTab {
  tab = open_and_cut([100])
  tab.click(cut_again)
  tab
}

pub fn open_with(exhibit: Exhibit) -> BrowserTab { open_with_all([exhibit]) }

pub fn open_with_all(exhibits: [Exhibit]) -> BrowserTab {
  var exhibition = Exhibition { exhibits: [], next_id: 1 }
  for exhibit in exhibits { _ = exhibition.add(exhibit) }
  tab = open_blank_tab()
  tab.store(:local, "exhibition", json.encode(exhibition))
  tab.visit("/")
  tab
}

pub fn press_all(tab: BrowserTab, buttons: [Text]) {
  for button in buttons { tab.click(button) }
}

pub fn enter(tab: BrowserTab, field: Str, text: Str) {
  tab.type(field, text)
  tab.press("enter")
}

pub fn choose_file(tab: BrowserTab, text: Str) {
  tab.add_file("books.json", "application/json", text.bytes)
  tab.type(css("input[type=file]"), "books.json")
}

pub fn saved_text_in(tab: BrowserTab) -> Text {
  tab.stored(:local, "exhibition") else panic("none is saved")
}

pub fn saved_exhibition_in(tab: BrowserTab) -> Exhibition {
  json.try_decode<Exhibition>(saved_text_in(tab)) else panic("it can't be read")
}

pub fn verdict_in(tab: BrowserTab) -> List<Text> { tab.texts(css(".verdict :is(h2, p)")) }

pub fn cradles_in(tab: BrowserTab) -> List<Text> { tab.texts(css(".verdict .about")) }

pub const a_is_cut = "Cradle A is cut, at 120° in 2 mm card."
pub const a_is_wanted = a_is_cut + " A replacement is wanted."

pub fn left_out_in(tab: BrowserTab) -> List<Text> { tab.texts(css(".left-out li")) }

pub fn points_of(tab: BrowserTab, selector: Str) -> List<Point> {
  text = tab.attribute(css(selector), "points") else panic("it has no points")
  numbers = text.replace(",", " ").split(' ').list().filter_map(word => word.to_float())
  List.filled_by(numbers.size / 2, i => point(numbers[2 * i], numbers[2 * i + 1]))
}
