import test_tabs { css, open_tab }
import ../rules/fixtures { octavo_at, quarto_at }
import ../steps { enter, octavo_fields, open_octavo, open_with, open_with_all, press_all }

with test_tabs

test "every book is listed with its verdict, and can be opened from there" {
  tab = open_tab("/")
  tab.click("All books (5)")
  expect tab.texts(css("dialog h2")) == ["5 books, needing 9 cradles"]
  expect tab.texts(css("tr:has(.title)")) == [
    "Gerard’s Herball, 1597 120° 4 2 One cradle won’t last the show Cradle A is still to cut.",
    "Book of Hours, Rouen 95° 4 1 One cradle will last the show Cradle A is still to cut.",
    "Hooke’s Micrographia, 1665 140° 5 2 2 cradles will see it through "
      + "Cradle A and Cradle B are still to cut.",
    "Sidereus Nuncius, 1610 160° 4 1 One cradle will last the show Cradle A is still to cut.",
    "Antiphonal, Seville 130° 4 3 3 cradles will see it through "
      + "Cradle A, Cradle B and Cradle C are still to cut.",
  ]
  tab.click(css(".title", text: "Book of Hours, Rouen"))
  tab.reload()
  expect tab.value("Title") == "Book of Hours, Rouen" and tab.value("Widest angle") == "95"
}

test "a new book can be printed once it has its numbers and an opening" {
  tab = open_octavo([100])
  tab.click("New book")
  expect tab.is_focused("Title") and not tab.is_visible("Print Cradle A")
  tab.type("Title", "Psalter")
  enter(tab, "Openings to add", "31")
  for (field, text) in octavo_fields { enter(tab, field, text) }
  expect tab.is_enabled("Print Cradle A")
  expect tab.texts(css(".picker option")) == ["Octavo", "Psalter"]
}

test "what's half typed for one book isn't carried to the next" {
  tab = open_tab("/")
  tab.type("Openings to add", "57")
  enter(tab, "Width", "9999")
  tab.click("Next book")
  expect tab.value("Width") == "115" and tab.value("Openings to add") == ""
  expect tab.is_enabled("Print Cradle A")
}

test "the last book can be removed, and brought back" {
  tab = open_octavo([100])
  tab.click("All books (1)")
  tab.click("Remove Octavo")
  expect tab.is_visible("There are no books yet.")
  tab.click("Close")
  expect tab.has_text(css(".blocked"), "The exhibition is empty.")
  tab.click("Undo")
  expect tab.value("Title") == "Octavo" and tab.texts(css("output")) == ["pp. 200–201"]
}

test "the list says which cradles are cut, which are still to cut, and which not to use" {
  set_time_limit(120s)
  tab = open_octavo([100, 118])
  row = css("tr:has(.title)")
  press_all(tab, ["Mark as cut", "All books (1)"])
  expect tab.texts(row) == ["Octavo 120° 2 1 One cradle will last the show Cradle A is cut."]

  tab.click("Close")
  enter(tab, "Widest angle", "110")
  tab.click("All books (1)")
  expect tab.texts(row) == [
    "Octavo 110° 2 1 One cradle will last the show "
      + "Cradle A is cut. Cradle B is still to cut. Do not use Cradle A.",
  ]

  press_all(tab, ["Close", "Remove pp. 200–201", "Remove pp. 236–237", "All books (1)"])

  expect tab.texts(row) == ["Octavo 110° 0 Not designed yet Cradle A is cut. Do not use Cradle A."]
}

test "two cradles that are both too wide are named together, beside the two that replace them" {
  set_time_limit(120s)
  tab = open_with(Exhibit { ..octavo_at([10, 190]), has_one_cradle: false })
  tab.click("Mark as cut")
  enter(tab, "Widest angle", "110")
  tab.click("All books (1)")
  expect tab.texts(css("td :is(.toned, small, .unusable)")) == [
    "2 cradles will see it through",
    "Cradle A and Cradle B are cut. Cradle C and Cradle D are still to cut.",
    "Do not use Cradle A or Cradle B.",
  ]
}

test "a removed book is named, with its number if its title has to be cut short" {
  set_time_limit(120s)
  (title, told) = each(
    ("Octavo", "Removed Octavo"),
    ("W".repeat(56), "Removed {"W".repeat(56)}"),
    ("W".repeat(57), "Removed {"W".repeat(44)}… (entry 3)"),
  )
  tab = open_with_all([quarto_at([100]), quarto_at([100]), octavo_at([100], title: title)])
  press_all(tab, ["All books (3)", "Remove {title}"])
  expect tab.is_visible(told)
}
