import json
import test_tabs { BrowserTab, css, open_tab }
import ../rules/exhibit { Exhibit }
import ../rules/fixtures { octavo_at }
import ../steps { cancel_replacement, choose_file, enter, open_spoiled, open_with_all, press_all }

with test_tabs

const rows = css(".question tbody tr")

fn offer(hers: [Exhibit], file: List<Exhibit>) -> BrowserTab {
  tab = open_with_all(hers)
  tab.click("All books ({hers.size})")
  choose_file(tab, json.encode(file))
  tab
}

fn offer_lower_limit() -> BrowserTab {
  offer(
    [octavo_at([100])],
    [octavo_at([100], limit: 100, title: "octavo "), octavo_at([7], title: "Psalter")],
  )
}

test "she's shown the limits with nothing chosen, and cancelling adds nothing" {
  tab = offer_lower_limit()
  expect tab.texts(rows) == ["Widest angle 120° 100°", "Title “Octavo” “octavo ”"]
  expect tab.count(css(".question :checked")) == 0 and tab.is_disabled("Confirm")
  tab.click("Take the file’s")
  if each(true, false) { tab.click("Cancel") } else { tab.press("escape") }
  expect tab.texts(css(".picker option")) == ["Octavo"] and tab.value("Widest angle") == "120"

  choose_file(tab, json.encode([octavo_at([100], limit: 100, title: "octavo ")]))
  expect tab.count(css(".question :checked")) == 0 and tab.is_disabled("Confirm")
}

test "each choice does what it says, once she confirms" {
  set_time_limit(120s)
  (choice, titles, angle, report) = each(
    ("Take the file’s", "octavo, Psalter", 100, "Replaced 1 book, and added 1 book."),
    ("Keep mine", "Octavo, Psalter", 120, "Added 1 book."),
    ("Keep both", "Octavo, octavo, Psalter", 120, "Added 2 books."),
  )
  tab = offer_lower_limit()
  press_all(tab, ["Take the file’s", choice, "Confirm"])
  expect tab.texts(css(".title")).join(", ") == titles and tab.is_visible(report)
  tab.reload()
  expect tab.is_visible("Cradle A · {angle}°")
}

test "identical books pair off before titles do" {
  tab = offer(
    [octavo_at([100], title: "Works"), octavo_at([100], limit: 110, title: "Works")],
    [octavo_at([100], limit: 110, title: "Works"), octavo_at([100], limit: 100, title: "Works")],
  )
  expect tab.texts(css(".question legend")) == ["Works (book 1 of yours)"]
  expect tab.texts(rows) == ["Widest angle 120° 100°"]
}

test "if another tab changes her book meanwhile, she's asked again" {
  set_time_limit(120s)
  tab = offer_lower_limit()
  tab.click("Take the file’s")
  other = open_tab("/")
  enter(other, "Widest angle", "90")
  other.click("Mark as cut")
  expect tab.texts(rows)[..2] == [
    "Widest angle 90° 100°",
    "Cut cradles Cradle A, at 90° in 2 mm card, shaped for pp. 200–201 None",
  ]
  expect tab.count(css(".question :checked")) == 0 and tab.is_disabled("Confirm")
}

test "a request is saved in the file, and she chooses whether to take it back" {
  set_time_limit(120s)
  tab = open_spoiled()
  press_all(tab, ["All books (1)", "Save to a file", "Close", cancel_replacement, "All books (1)"])

  choose_file(tab, tab.downloads()[0].text())
  expect tab.texts(rows) == ["Replacement wanted None Cradle A"]
  choice = each("Keep mine", "Take the file’s")
  press_all(tab, [choice, "Confirm", "Close"])
  expect tab.has_text(css(".made"), "A replacement is wanted") == (choice == "Take the file’s")
}

test "taking the file's keeps her book's number, and she's told if the file had another" {
  set_time_limit(120s)
  id = each(1, 12)
  tab = offer([octavo_at([100])], [octavo_at([100], limit: 100, id: id)])
  press_all(tab, ["Take the file’s", "Confirm", "Close", "New book", "Cutting list"])

  expect tab.texts(css(".books strong")) == ["Entry 1: Octavo", "Entry 2: Untitled book"]
  tab.click("Close")
  expect tab.texts(css(".renumbered li")).join("")
    == if id == 1 { "" } else { "Octavo was Entry 12 in its file, and is now Entry 1." }
}

test "a file's book is asked about under her title, but arrives as a second book under another" {
  set_time_limit(120s)
  tab = offer([octavo_at([100])], [octavo_at([100], limit: 90)])
  press_all(tab, ["Keep mine", "Confirm"])
  expect tab.is_visible("Kept your books as they were.")

  choose_file(tab, json.encode([octavo_at([100], limit: 90, title: "Octavo, 1597")]))
  expect tab.count(css(".question")) == 0 and tab.is_visible("Added 1 book.")
  expect tab.is_visible("Octavo, 1597 was Entry 1 in its file, and is now Entry 2.")
  press_all(tab, ["Close", "Cutting list"])
  expect tab.texts(css(".listed li")) == [
    "Entry 1: Octavo Cradle A, at 120° in 2 mm card, has 4 pieces.",
    "Entry 2: Octavo, 1597 Cradle A, at 90° in 2 mm card, has 4 pieces.",
  ]
}
