import test_tabs { BrowserTab, css, open_tab, role, wait }
import ./rules/fixtures { octavo_at, quarto_at, spoiled }
import ./rules/measure { Measure }
import ./steps {
  choose_file, enter, octavo_fields, open_octavo, press_all, save_button, saved_text_in,
}

with test_tabs

test "a saved file adds its books to another browser's, and only once" {
  office = open_octavo([95, 105])
  office.click("All books (1)")
  office.click("Save to a file")

  workshop = open_tab("/", browser: "workshop")
  workshop.click("All books (5)")
  choose_file(workshop, office.downloads()[0].text())
  expect workshop.is_visible("Added 1 book.")
  choose_file(workshop, office.downloads()[0].text())
  expect workshop.is_visible("That file has no new books.")

  workshop.click(css(".title", text: "Octavo"))
  expect workshop.texts(css(".opening strong")) == ["pp. 190–191", "pp. 210–211"]
}

test "a file with an impossible limit is refused" {
  tab = open_octavo([100])
  tab.click("All books (1)")
  tab.click("Save to a file")
  choose_file(tab, tab.downloads()[0].text().replace("120", "270"))
  expect tab.is_visible("That isn’t a file of books that this page can read.")
  expect tab.count(css(".title")) == 1
}

test "two volumes that are entered alike both come back from a file" {
  office = open_octavo([100])
  press_all(office, ["New book", "Previous book", "New book", "All books (3)", "Save to a file"])

  workshop = open_tab("/", browser: "workshop")
  workshop.click("All books (5)")
  choose_file(workshop, office.downloads()[0].text())
  expect workshop.is_visible("Added 3 books.")
}

test "she's told if the samples have taken the place of books that can't be read" {
  tab = open_octavo([100])
  expect not tab.is_visible(role(:alert))
  tab.store(:local, "exhibition", saved_text_in(tab).replace("120", "25"))
  tab.reload()
  expect tab.has_text(role(:alert), "The books that were saved in this browser can’t be read")
}

test "however her books are damaged, she can save them as they are, and add them once mended" {
  set_time_limit(300s)
  tab = open_octavo([100])
  (good, bad) = each(("120", "-120"), ("a4", "a0"), ("title", "name"), ("]", "?"))
  damaged = saved_text_in(tab).replace(good, bad)
  tab.store(:local, "exhibition", damaged)
  if each(true, false) { tab.reload() }
  tab.click("Save them to a file")
  expect tab.downloads()[0].text() == damaged

  tab.reload()
  tab.click("All books (5)")
  choose_file(tab, damaged.replace(bad, good))
  expect tab.is_visible(css(".title", text: "Octavo"))
}

test "a book that an earlier release saved loads as it was, from the browser or from a file" {
  books = `[{"id":1,"title":"Octavo","book":{"height":206,"width":153,"block":40,"cover":5,`
    + `"leaves":200,"limit":120},"numbering":"pages","openings":[100],"card":2,"tolerance":3,`
    + `"has_one_cradle":true,"unfinished":[]}]`
  tab = open_tab("/")
  if each(true, false) {
    tab.store(:local, "exhibition", `{"next_id":2,"paper":"a4","exhibits":` + books + `}`)
    tab.reload()
  } else {
    tab.click("All books (5)")
    choose_file(tab, books)
    tab.click(css(".title", text: "Octavo"))
  }

  for (field, text) in octavo_fields { expect tab.value(field) == text }
  expect tab.is_visible("559 × 200 mm") and tab.is_enabled("Print Cradle A")
}

test "a lowered limit doesn't arrive as a second book without her say" {
  tab = open_octavo([100])
  tab.click("All books (1)")
  choose_file(tab, json.encode([octavo_at([100], limit: 100)]))
  expect tab.count(css(".picker option")) == 1 and tab.is_visible("Take the file’s")
}

test "whatever was changed at the office, the workshop is shown it, and nothing happens unasked" {
  set_time_limit(300s)
  office = open_octavo([100])
  original = saved_text_in(office)
  workshop = open_tab("/", browser: "workshop")
  workshop.store(:local, "exhibition", original)
  workshop.click("All books (1)")

  numbers = ["301", "202", "73", "4", "705", "116", "7", "0.8", "99"]
  (field, text, shown) = each(
    List.filled_by(numbers.size, i => ("{Measure.all[i].label}", "{numbers[i]}", "{numbers[i]}"))
      + [
        ("Widest angle", "92.5", "92.5"), ("Title", "OCTAVO", "OCTAVO"),
        ("Openings to add", "57", "pp. 56–57"), ("Counted in", "Folios", "Folios"),
      ]
  )
  enter(office, field, text)
  press_all(office, ["All books (1)", "Save to a file"])
  choose_file(workshop, office.downloads()[0].text())
  expect saved_text_in(workshop) == original
  expect workshop.has_text(css(".question"), shown)
}

fn add_to_fresh_browser(file: List<Exhibit>) -> BrowserTab {
  tab = open_tab("/")
  tab.click("All books (5)")
  choose_file(tab, json.encode(file))
  tab
}

const renumbered = css(".renumbered li")

test "a file's books keep their numbers in a fresh browser, and so do their pieces" {
  set_time_limit(120s)
  tab = add_to_fresh_browser([spoiled(octavo_at([100], id: 7)), quarto_at([100], id: 8)])
  expect tab.is_visible("Added 2 books.") and tab.count(renumbered) == 0

  press_all(tab, ["Close", "New book", "Cutting list", save_button])
  expect tab.texts(css(".listed li"))[4..] == [
    "Entry 7: Octavo Replacement for Cradle A, at 120° in 2 mm card, has 4 pieces.",
    "Entry 8: Quarto Cradle A, at 120° in 2 mm card, has 4 pieces.",
  ]
  expect tab.texts(css(".left-out strong"))[1..] == ["Entry 9: Untitled book"]

  // The ZIP isn't compressed.
  zip = tab.downloads()[0].body.utf8_lossy()
  pieces = [6, 7, 8].map(id => zip.split_text("Entry {id} · Cradle A").list().size - 1)
  expect pieces == [0, 4, 4]
}

test "she's told of each book that's added under another number, until she dismisses that" {
  set_time_limit(120s)
  file: List<Exhibit> = [octavo_at([100], id: 3), quarto_at([100], id: 6)]
  tab = add_to_fresh_browser(file)
  first = "Octavo was Entry 3 in its file, and is now Entry 7."
  expect tab.texts(renumbered) == [first]

  tab.click("Remove Quarto")
  choose_file(tab, json.encode(file))
  expect tab.is_visible("Added 1 book.")
  wait(1m)
  tab.reload()
  expect tab.texts(renumbered) == [first, "Quarto was Entry 6 in its file, and is now Entry 8."]

  tab.click("Dismiss the new numbers")
  tab.reload()
  expect tab.count(renumbered) == 0
  tab.click("Cutting list")
  expect tab.texts(css(".listed strong"))[4..] == ["Entry 7: Octavo", "Entry 8: Quarto"]
}
