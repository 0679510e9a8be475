import test_tabs { css, open_tab }
import ../steps { enter, octavo_entries, open_octavo }

with test_tabs

test "every book is listed with its verdict, and can be opened from there" {
  tab = open_tab("/")
  tab.click("All books (5)")
  expect tab.texts(css("dialog h2")) == ["5 books, needing 9 cradles"]
  expect tab.texts(css("tr:has(.title)")) == [
    "Gerard’s Herball, 1597 120° 4 2 One cradle won’t last the show",
    "Book of Hours, Rouen 95° 4 1 One cradle will last the show",
    "Hooke’s Micrographia, 1665 140° 5 2 2 cradles will see it through",
    "Sidereus Nuncius, 1610 160° 4 1 One cradle will last the show",
    "Antiphonal, Seville 130° 4 3 3 cradles will see it through",
  ]
  tab.click(css(".title", text: "Book of Hours, Rouen"))
  tab.reload()
  expect tab.value("Title") == "Book of Hours, Rouen" and tab.value("Widest angle") == "95"
}

test "a new book can be printed once it has its numbers and an opening" {
  tab = open_octavo([100])
  tab.click("New book")
  expect tab.is_focused("Title") and not tab.is_visible("Print Cradle A")
  tab.type("Title", "Psalter")
  enter(tab, "Openings to add", "31")
  for (field, text) in octavo_entries { enter(tab, field, text) }
  expect tab.is_enabled("Print Cradle A")
  expect tab.texts(css(".picker option")) == ["Octavo", "Psalter"]
}

test "what's half typed for one book isn't carried to the next" {
  tab = open_tab("/")
  tab.type("Openings to add", "57")
  enter(tab, "Width", "9999")
  tab.click("Next book")
  expect tab.value("Width") == "115" and tab.value("Openings to add") == ""
  expect tab.is_enabled("Print Cradle A")
}

test "the last book can be removed, and brought back" {
  tab = open_octavo([100])
  tab.click("All books (1)")
  tab.click("Remove Octavo")
  expect tab.is_visible("There are no books yet.")
  tab.click("Close")
  expect tab.has_text(css(".blocked"), "The exhibition is empty.")
  tab.click("Undo")
  expect tab.value("Title") == "Octavo" and tab.texts(css("output")) == ["pp. 200–201"]
}
