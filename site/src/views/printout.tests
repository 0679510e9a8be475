import test_tabs { BrowserTab, css }
import ../steps { enter, open_octavo }

with test_tabs

fn measures(pixels: F64, millimetres: F64) -> Bool {
  (pixels * 25.4 / 96.0).is_near(millimetres, 0.02)
}

test "the sheets print at true size, each with two true rulers" {
  tab = open_octavo([100])
  tab.set_printing(true)
  expect not tab.is_visible(css(".console")) and tab.count(css(".sheet")) == 8
  expect tab.bounding_boxes(css(".across .ruler")).count(it => measures(it.width, 100.0)) == 8
  expect tab.bounding_boxes(css(".down .ruler")).count(it => measures(it.height, 100.0)) == 8

  deck = tab.bounding_boxes(css(".sheet .cut"))[0]
  expect measures(deck.width, 558.54) and measures(deck.height, 200.0)
}

test "with two sheets' marks laid over each other, their lines meet" {
  tab = open_octavo([100])
  tab.set_printing(true)
  for (one, other) in [(1, 2), (1, 5)] {
    offsets = [(one, other), (other, one)].map(((sheet, neighbor)) => {
      on_sheet = ".sheet[aria-label='Sheet {sheet}']"
      at = tab.texts(css("{on_sheet} .join text")).find("to sheet {neighbor}") else panic("no mark")
      mark = tab.bounding_boxes(css("{on_sheet} .join circle"))[at]
      base = tab.bounding_box(css("{on_sheet} .piece:has(.guide) .cut"))
      (mark.x - base.x, mark.y - base.y)
    })

    expect measures(offsets[0].0 - offsets[1].0, 0.0) and measures(offsets[0].1 - offsets[1].1, 0.0)
  }
}

fn is_refused(tab: BrowserTab) -> Bool {
  tab.set_printing(true)
  tab.is_visible("No pattern was printed") and not tab.is_visible(css(".cut"))
}

test "the browser's own Print gives no pattern for a cradle that's past the limit" {
  tab = open_octavo([100, 95, 105])
  enter(tab, "Cradle angle", each("120", "150"))
  expect is_refused(tab)
}

test "nor does it once the limit is lowered, even if that's only half entered" {
  set_time_limit(120s)
  tab = open_octavo([100])
  enter(tab, "Cradle angle", "110")
  tab.type("Widest angle", each("90", "25", "90°"))
  if each(true, false) { tab.press("enter") }
  expect is_refused(tab)
}
