import test_tabs { BrowserTab, css, open_tab, wait }
import ./rules/book { Opening }
import ./rules/fixtures { Sample, within }
import ./rules/volume { Volume }
import ./steps {
  cradles_in, enter, octavo_fields, open_octavo, open_with, press_all, save_button, verdict_in,
}

with test_tabs

test "the first screen shows a book whose front cover hangs" {
  tab = open_tab("/")
  expect tab.count(css(".cross-section .deck")) == 7
  expect tab.count(css(".hanging .front.lifted")) == 1
}

test "measurements reshape the cradle, and are there after a reload" {
  tab = open_tab("/")
  enter(tab, "Text block", "1")
  enter(tab, "Each cover", "24.5")
  enter(tab, "Width", "103")
  enter(tab, "Card", "2")
  enter(tab, "Cradle angle", "180")
  tab.reload()

  // Two slopes of 100 mm, a spine of 50, and two walls of 2.
  expect tab.texts(css(".dimension text"))[0] == "254.0 mm"
  expect tab.value("Width") == "103" and not tab.is_checked("Find the widest safe angle")
}

test "text that's blank, out of range or not a number changes nothing" {
  tab = open_tab("/")
  enter(tab, "Width", each("", "1000", "-5", "wide"))
  tab.reload()
  tab.press_in("Width", "escape")
  expect tab.value("Width") == "215"
}

test "too few leaves for the openings is explained, and loses none of them" {
  tab = open_tab("/")
  enter(tab, "Leaves", "410")
  expect tab.has_text(css(".blocked"), "A book of 410 leaves has no pp. 836–837.")
  enter(tab, "Leaves", "720")
  expect tab.is_visible("17.9 mm unsupported")
}

test "two tabs that edit one book keep both changes" {
  (first, second) = (open_tab("/"), open_tab("/"))
  first.type("Width", "200")
  enter(second, "Height", "300")
  first.press("enter")
  expect first.value("Height") == "300" and second.value("Width") == "200"
}

test "the page fits a phone and a tablet" {
  tab = open_tab("/")
  for width in [360, 800, 1100] {
    tab.resize(width, 800)
    expect not tab.overflows_horizontally(css("html"))
  }
}

test "the page survives being used at random" {
  set_time_limit(180s)
  open_tab("/").run_random_steps(60)
}

test "for any book, Print is locked just when an angle that's shown is past the limit" (
  sample: Sample,
  other: Opening,
) {
  set_time_limit(300s)
  var exhibit = Exhibit {
    id: 1,
    title: "",
    volume: Volume(sample.book),
    card: sample.card(),
    angle: sample.angle,
  }

  exhibit.add_openings([sample.cradle().cut_for, within(sample.book, other)])
  tab = open_with(exhibit)

  var widest = 0.0
  for _ in exhibit.openings {
    shown = tab.texts(css(".angle text"))[0].replace("°", "").to_float() else panic("it's a number")
    widest = max(widest, shown)
    tab.press(".")
  }

  expect tab.is_disabled("Print Cradle A") == (widest > F64(sample.book.limit))
}

fn open_pamphlet(block: Str, cover: Str) -> BrowserTab {
  tab = open_octavo([100])
  for (field, text) in [("Text block", block), ("Each cover", cover)] { enter(tab, field, text) }
  tab
}

fn advice_to_use(card: Str) -> List<Text> {
  ["This card is too thick to fold round so thin a spine. Use {card} mm or less."]
}

test "card of half the spine can be printed, saved for the cutter and marked as cut" {
  set_time_limit(120s)
  (block, cover, card) = each(("2.8", "0.2", "1.6"), ("1.4", "0.1", "0.8"), ("1.2", "0.3", "0.9"))
  tab = open_pamphlet(block, cover)
  enter(tab, "Card", "{card}1")
  expect tab.texts(css(".blocked")) == advice_to_use(card)
  enter(tab, "Card", card)
  expect tab.is_visible("One cradle will last the show") and tab.is_visible("Cradle A · 120°")

  press_all(tab, ["Print Cradle A", "Cancel", "Cutting list", save_button, "Close"])

  expect tab.downloads().size == 1
  tab.click("Mark as cut")
  tab.reload()
  expect cradles_in(tab) == ["Cradle A is cut, at 120° in {card} mm card."]
}

test "advice that has to be rounded still gives a cradle, and so does half the spine" {
  tab = open_pamphlet("2.825", "0.2")
  expect tab.texts(css(".blocked")) == advice_to_use("1.612")
  enter(tab, "Card", each("1.612", "1.6125"))
  expect tab.is_visible("One cradle will last the show")
}

test "README.md's example runs as shown" {
  set_time_limit(120s)
  tab = open_tab("/")
  tab.click("New book")
  tab.type("Title", "Octavo")
  for (field, text) in octavo_fields + [("Card", "2")] { enter(tab, field, text) }
  enter(tab, "Openings to add", "190, 210")
  expect verdict_in(tab) == [
    "One cradle will last the show",
    "The largest gap is 1.5 mm, and the book opens to 119.6° of the 120° allowed.",
  ]

  enter(tab, "Openings to add", "380")
  wait(1s)
  expect verdict_in(tab)[0] == "One cradle won’t last the show" and tab.count(css(".callout")) == 1
  tab.click("Use 2 cradles")
  expect verdict_in(tab)
    == ["2 cradles will see it through", "Start on Cradle A. Change to Cradle B for pp. 380–381."]

  tab.click("Print Cradle B")
  expect tab.texts(css("dialog h2")) == ["Entry 6: Octavo · Cradle B"]
  press_all(tab, ["Print 8 sheets", "Previous opening", "Print Cradle A", "Print 8 sheets"])
  tab.click("Mark as cut")
  expect cradles_in(tab)
    == ["Cradle A is cut, at 119° in 2 mm card.", "Cradle B is cut, at 119° in 2 mm card."]
}
