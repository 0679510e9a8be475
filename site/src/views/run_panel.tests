import test_tabs { css, open_tab, role }
import ../steps { enter, open_octavo }

with test_tabs

test "stepping moves thickness across, and shows which cover hangs" {
  tab = open_octavo([90, 100, 110], limit: 180)
  figures = css(".of-opening dd")
  expect tab.is_disabled("Previous opening") and tab.is_visible("Gap at front")
  expect tab.texts(figures) == ["18.0 mm", "22.0 mm", "4.1 mm", "179.6°"]
  expect tab.count(css(".front.lifted")) == 1 and tab.is_visible("4.1 mm unsupported")

  tab.click("Next opening")
  expect tab.texts(figures) == ["20.0 mm", "20.0 mm", "0.0 mm", "178.0°"]
  expect tab.count(css(".lifted, .callout")) == 0

  tab.click("Next opening")
  expect tab.texts(figures) == ["22.0 mm", "18.0 mm", "4.1 mm", "179.6°"]
  expect tab.count(css(".back.lifted")) == 1 and tab.texts(css(".angle text")) == ["179.6°"]
  expect tab.is_disabled("Next opening") and tab.is_visible("Gap at back")
  expect tab.texts(css(".opening .toned")) == ["hangs 4.1 mm", "supported", "hangs 4.1 mm"]
}

test "several openings are added at once, and none is added twice" {
  tab = open_octavo([100])
  enter(tab, "Openings to add", "57, 201, 112-113, 56,")
  expect tab.texts(css(".opening strong")) == ["pp. 200–201", "pp. 56–57", "pp. 112–113"]
  expect tab.texts(css("output")) == ["pp. 56–57"] and tab.value("Openings to add") == ""
}

test "a list with a mistake adds nothing, and is left to be mended" {
  tab = open_octavo([100])
  enter(tab, "Openings to add", "57, 401")
  expect tab.has_text(
    role(:alert),
    "“401” isn’t an opening of this book, which runs from p. 1 to p. 400.",
  )
  expect tab.count(css(".opening")) == 1 and tab.value("Openings to add") == "57, 401"
}

test "a manuscript's openings go by folio" {
  tab = open_octavo([100])
  tab.type("Counted in", "Folios")
  enter(tab, "Openings to add", "28v")
  expect tab.texts(css(".opening strong")) == ["ff. 100v–101r", "ff. 28v–29r"]
}

test "the opening that's showing can be removed, and so can the last" {
  tab = open_octavo([90, 110])
  tab.click(css(".opening", showing: "pp. 220–221"))
  tab.click("Remove pp. 220–221")
  expect tab.texts(css("output")) == ["pp. 180–181"]
  tab.click("Remove pp. 180–181")
  expect tab.is_visible("None are planned yet.")
    and tab.has_text(css(".blocked"), "Add the openings")
}

test "the run can be put in another order, and the book stays open where it was" {
  tab = open_octavo([90, 110])
  tab.press_in(css(".openings li:first-child button:not(.opening, .ghost)"), "space")
  tab.press("right")
  tab.press("space")
  expect tab.texts(css(".opening strong")) == ["pp. 220–221", "pp. 180–181"]
  expect tab.texts(css("output")) == ["pp. 180–181"] and tab.is_disabled("Next opening")
}

test "page 1,200 isn't taken for pages 1 and 200" {
  tab = open_tab("/")
  enter(tab, "Openings to add", "57, 1,200")
  expect tab.count(css(".opening")) == 4
  expect tab.has_text(role(:alert), "“1,200” could be one number or two.")
}

test "she's told that pages are counted from the first leaf" {
  tab = open_octavo([])
  expect tab.has_text(css(".run"), "Count from the first leaf, flyleaves and plates included")
}

test "each opening's name is beside its handle, on a phone as on a desk" {
  tab = open_octavo([0, 100, 199])
  for width in [320, 390, 480, 800, 1366] {
    tab.resize(width, 800)
    handles = tab.bounding_boxes(css(".openings button:not(.opening, .ghost)"))
    names = tab.bounding_boxes(css(".opening strong"))
    for i in 0..3 {
      expect 0.0 <= names[i].x - (handles[i].x + handles[i].width) <= 8.0
    }
  }
}
