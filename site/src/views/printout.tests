import json
import test_tabs { BoundingBox, BrowserTab, css, open_blank_tab }
import ../rules/cradle { Cradle }
import ../rules/exhibition { Exhibition }
import ../rules/fixtures { octavo, octavo_at }
import ../rules/folding { fold }
import ../rules/pattern { Pattern }
import ../steps { enter, octavo_fields, open_octavo, open_with_all, points_of }

with test_tabs

fn measures(pixels: F64, millimetres: F64) -> Bool {
  (pixels * 25.4 / 96.0).is_near(millimetres, 0.02)
}

test "the sheets print at true size, each with two true rulers" {
  tab = open_octavo([100])
  tab.set_printing(true)
  expect not tab.is_visible(css(".console")) and tab.count(css(".sheet")) == 8
  expect tab.bounding_boxes(css(".across .ruler")).count(it => measures(it.width, 100.0)) == 8
  expect tab.bounding_boxes(css(".down .ruler")).count(it => measures(it.height, 100.0)) == 8

  deck = tab.bounding_boxes(css(".sheet .cut"))[0]
  expect measures(deck.width, 558.54) and measures(deck.height, 200.0)
}

test "with two sheets' marks laid over each other, their lines meet" {
  tab = open_octavo([100])
  tab.set_printing(true)
  for (one, other) in [(1, 2), (1, 5)] {
    offsets = [(one, other), (other, one)].map(((sheet, neighbor)) => {
      on_sheet = ".sheet[aria-label='Sheet {sheet}']"
      at = tab.texts(css("{on_sheet} .join text")).find("to sheet {neighbor}") else panic("no mark")
      mark = tab.bounding_boxes(css("{on_sheet} .join circle"))[at]
      base = tab.bounding_box(css("{on_sheet} .piece:has(.guide) .cut"))
      (mark.x - base.x, mark.y - base.y)
    })

    expect measures(offsets[0].0 - offsets[1].0, 0.0) and measures(offsets[0].1 - offsets[1].1, 0.0)
  }
}

fn is_refused(tab: BrowserTab) -> Bool {
  tab.set_printing(true)
  tab.is_visible("No pattern was printed") and not tab.is_visible(css(".cut"))
}

test "the browser's own Print gives no pattern for a cradle that's past the limit" {
  tab = open_octavo([100, 95, 105])
  enter(tab, "Cradle angle", each("120", "150"))
  expect is_refused(tab)
}

test "nor does it once the limit is lowered, even if that's only half entered" {
  set_time_limit(120s)
  tab = open_octavo([100])
  enter(tab, "Cradle angle", "110")
  tab.type("Widest angle", each("90", "25", "90°"))
  if each(true, false) { tab.press("enter") }
  expect is_refused(tab)
}

test "the panels between the printed scores are those on the screen" {
  set_time_limit(120s)
  tab = open_octavo([each(10, 130)], limit: 150)
  drawn = List.filled_by(7, i => points_of(tab, ".cradle > :nth-child({i + 1} of .deck)"))
  base = points_of(tab, ".cradle .base")

  tab.set_printing(true)
  sheet = ".sheet[aria-label='Sheet 1']"
  scale = points_of(tab, "{sheet} .piece:has(.guide) .cut")[1].x / base[0].distance_to(base[1])
  var along = 0.0
  for i, panel in drawn[..6] {
    along += scale * panel[0].distance_to(panel[1])
    score = "{sheet} .piece:first-of-type > :nth-child({i + 1} of .score)"
    expect points_of(tab, score)[0].x.is_near(along, 0.05)
    expect (scale * panel[1].distance_to(panel[2])).is_near(2.0, 0.02)

    // Two panels stay joined on the face that isn't scored.
    is_valley = tab.attribute(css(score), "class")?.contains("valley") else false
    (end, start) = if is_valley { (panel[1], drawn[i + 1][0]) } else { (panel[2], drawn[i + 1][3]) }
    expect end.distance_to(start) < 0.02
  }
}

test "a second cradle's printout has its own name, openings and pattern" {
  tab = open_octavo([25, 175], limit: 180)
  tab.click("Use 2 cradles")
  tab.click("Next opening")
  tab.set_printing(true)
  expect tab.has_text(css(".keep"), "Cradle B suits only pp. 350–351.")
  expect tab.is_visible("Octavo · Cradle B · 180° · 2 mm card")
  expect tab.texts(css(".sheet text", showing: "Wall"))[..2] == ["Wall 14.0", "Wall 44.0"]
}

test "each sheet has every piece that crosses it, as the map numbers them" {
  tab = open_octavo([100])
  tab.set_printing(true)
  expect tab.texts(css(".map > text")) == ["1", "2", "3", "4", "5", "6", "7", "8"]
  pieces = List.filled_by(8, i => tab.count(css(".sheet[aria-label='Sheet {i + 1}'] .piece")))
  expect pieces == [2, 3, 2, 2, 1, 3, 2, 2]

  // Sheet 2 starts at 172 mm, less 5 of overlap. The ribs start at 6 + 315.81 + 6 mm.
  second = ".sheet[aria-label='Sheet 2']"
  paper = tab.bounding_box(css(second))
  expect measures(tab.bounding_boxes(css("{second} .cut"))[2].x - paper.x, 327.81 - 167.0)

  // Its last mark is the lower one on its left, which has to be whole on the paper.
  mark = tab.bounding_boxes(css("{second} .join circle"))[5]
  expect measures(mark.x - paper.x, 2.5) and measures(mark.y - paper.y, 236.5)
}

test "the printed range of openings stops where a droop would pass the limit" {
  // A leaf lifts a joint 0.4 mm, which over 150 mm is 0.153°. Six fit in the spare degree, though
  // the gap would allow dozens.
  tab = open_octavo([100], limit: 180)
  enter(tab, "Cradle angle", "179")
  enter(tab, "Largest gap", "15")
  tab.set_printing(true)
  expect tab.has_text(css(".keep"), "Cradle A suits any opening from pp. 188–189 to pp. 212–213.")

  tab.set_printing(false)
  enter(tab, "Openings to add", "188, 213")
  expect tab.is_enabled("Print Cradle A")
  enter(tab, "Openings to add", "187, 214")
  expect is_refused(tab)
}

test "the printout warns of each gap that's over the conservator's, and of none that's just at it" {
  tab = open_octavo([110, 100, 90], limit: 180)
  enter(tab, "Largest gap", "4.1")
  tab.set_printing(true)
  expect tab.has_text(css(".purpose"), "It’s cut for pp. 220–221, pp. 200–201, pp. 180–181.")
  expect not tab.is_visible(css(".caution"))

  tab.set_printing(false)
  enter(tab, "Largest gap", "4")
  tab.set_printing(true)
  expect tab.texts(css(".caution"))
    == ["A cover will hang unsupported at pp. 220–221, pp. 180–181."]
}

test "a title is given in full wherever she chooses a book or its cradle" {
  set_time_limit(120s)
  title = "{"The History of the Decline and Fall. ".repeat(each(1, 2, 9))}Vol. 2, London"
  tab = open_octavo([100])
  tab.type("Title", title)
  expect tab.texts(css(".picker option")) == [title]
  tab.click("Print Cradle A")
  expect tab.has_text(css("dialog"), title)
  tab.set_printing(true)
  expect tab.has_text(css(".instructions"), title)
}

// How deep the instructions say to score.
fn score_depth_in(tab: BrowserTab) -> F64 {
  step = tab.texts(css(".instructions ol li", showing: "Score"))[0]
  step.split(' ').list().filter_map(word => word.to_float()).first() else panic("it gives no depth")
}

test "scored as the instructions say, thick card folds into the shape on the screen" {
  tab = open_octavo([100])
  enter(tab, "Card", "3")
  tab.set_printing(true)
  deck = Pattern(Cradle { book: octavo, angle: 120, cut_for: 100 }, 3.0).deck.piece

  // Card bends about the middle of what the knife has left.
  hinge = (score_depth_in(tab) + 3.0) / 2.0
  (made, drawn) = (fold(deck, hinge, 1.0), fold(deck, 3.0, 1.0))
  expect made[2].start.distance_to(drawn[2].start) < 0.5
}

// A fold is out by no more than the thickness that's left, however sharp it is.
test "in any card, the score leaves a hinge, and one that's no thicker than a printed line" {
  set_time_limit(180s)
  tab = open_octavo([100])
  for card in [0.2, 0.35, 0.6, 1.0, 1.625, 3.0] {
    enter(tab, "Card", "{card}")
    tab.set_printing(true)
    expect 0.05 <= card - score_depth_in(tab) <= 0.25
    tab.set_printing(false)
  }
}

test "a new book isn't printed at a limit that nobody gave" {
  tab = open_octavo([100])
  tab.click("New book")
  enter(tab, "Openings to add", "200")
  expect is_refused(tab)
}

test "a book with its sizes but no limit gives no sheets, until the limit is entered" {
  set_time_limit(180s)
  tab = open_octavo([100])
  tab.click("New book")
  for (field, text) in octavo_fields[..5] { enter(tab, field, text) }
  enter(tab, "Openings to add", "200")
  for _ in 0..2 {
    expect tab.has_text(css(".blocked"), ". Widest angle is missing.")
    expect tab.count(css(".verdict, .pattern")) == 0 and is_refused(tab)
    tab.set_printing(false)
    tab.reload()
  }

  enter(tab, "Widest angle", "120")
  expect tab.is_visible("One cradle will last the show") and tab.is_visible("Cradle A · 120°")
}

test "the first page reminds her to mark the cradle as cut, until she has" {
  tab = open_octavo([100])
  tab.set_printing(true)
  expect tab.has_text(css(".instructions"), "press “Mark as cut”")
  tab.set_printing(false)
  tab.click("Mark as cut")
  tab.set_printing(true)
  expect tab.has_text(css(".instructions"), "You’ve already used “Mark as cut”")
}

test "two volumes with one title each have their own number on the first page and every sheet" {
  set_time_limit(120s)
  tab = open_with_all([octavo_at([100]), octavo_at([100])])
  for (id, block, strip) in [(1, 40, 559), (2, 46, 565)] {
    if id == 2 { tab.click("Next book") }
    enter(tab, "Text block", "{block}")
    tab.set_printing(true)
    expect tab.texts(css(".instructions h2")) == ["Entry {id}: Octavo · Cradle A"]
    expect tab.texts(css(".sheet > text", showing: "Entry")) == List.filled(8, "Entry {id}")
    expect tab.has_text(css(".purpose"), "The longest piece is {strip} × 200 mm.")
    tab.set_printing(false)
  }
}

fn are_apart(a: BoundingBox, b: BoundingBox) -> Bool {
  a.x + a.width <= b.x or b.x + b.width <= a.x or a.y + a.height <= b.y or b.y + b.height <= a.y
}

// W is the widest capital, and a title is cut short after 56 bytes.
const hard_titles: List<Text> = [
  "",
  "O",
  "W".repeat(56),
  "W".repeat(200),
  "ספר תהלים 12",
  "Entry 3",
]

fn open_numbered(id: Int, title: Str) -> BrowserTab {
  tab = open_blank_tab()
  exhibits: List<Exhibit> = [octavo_at([100], title: title, id: id)]
  tab.store(:local, "exhibition", json.encode(Exhibition { exhibits, next_id: id + 1 }))
  tab.visit("/")
  tab
}

test "whatever its title, a book's number is whole on every sheet, and clear of all else" {
  set_time_limit(300s)
  id = each(2, 10_000)
  tab = open_numbered(id, each(hard_titles))
  tab.set_printing(true)
  expect tab.texts(css(".instructions h2"))[0].starts_with("Entry {id}: ")
  expect tab.texts(css(".sheet .entry")) == List.filled(8, "Entry {id}")

  numbers = tab.bounding_boxes(css(".sheet .entry"))
  others = tab.bounding_boxes(css(".sheet > text:not(.entry)"))
  for i, sheet in tab.bounding_boxes(css(".sheet")) {
    number = numbers[i]
    expect sheet.x <= number.x and number.x + number.width <= sheet.x + sheet.width + 0.5
    expect sheet.y <= number.y and others.all(it => are_apart(it, number))
  }

  expect others.all(one => others.all(other => one == other or are_apart(one, other)))
}

test "whatever its title, a book's own page has its number beside it, on a desk and a phone" {
  set_time_limit(300s)
  tab = open_numbered(10_000, each(hard_titles))
  for width in [1366, 320] {
    tab.resize(width, 800)
    expect tab.texts(css(".console .entry")) == ["Entry 10000", "Entry 10000"]
    places = tab.bounding_boxes(css(".picker select, #title"))
    for i, number in tab.bounding_boxes(css(".console .entry")) {
      expect are_apart(number, places[i]) and (number.y - places[i].y).abs() < 30.0
    }

    expect not tab.overflows_horizontally(css("html"))
  }
}
