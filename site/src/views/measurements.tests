import test_tabs { css, open_tab, role, wait }
import ../steps { enter }

with test_tabs

const tooltip = css("[role=tooltip]")

test "with only a keyboard, she learns that the text block leaves out the covers" {
  tab = open_tab("/")
  tab.press_in("Width", "tab")
  wait(1s)
  expect tab.texts(tooltip) == ["The thickness of all the leaves, without the covers"]
}

test "each field has a hint, which the keyboard's focus shows as the pointer does" {
  set_time_limit(180s)
  field = each(Measure.all).label
  (pointed, keyed) = (open_tab("/"), open_tab("/"))
  pointed.hover(field)
  keyed.press_in(field, "tab")
  keyed.press("shift+tab")
  wait(1s)
  expect keyed.count(tooltip) == 1 and keyed.texts(tooltip) == pointed.texts(tooltip)
}

test "no hint is on something that can't have the focus" {
  expect open_tab("/").count(css("[data-tip]:not(input, select, button)")) == 0
}

test "every box that takes a number says how to find that number" {
  tab = open_tab("/")
  boxes = "input:not([type], #title)"
  expect tab.count(css(boxes)) > Measure.all.size
  expect tab.count(css("{boxes}:not([data-tip], [aria-describedby])")) == 0
}

test "each field changes its own value, and no other" {
  set_time_limit(120s)
  tab = open_tab("/")
  enter(tab, "Cradle angle", "100")
  var expected = Measure.all.map(it => tab.value(it.label))
  for i, text in ["301", "202", "73", "4", "705", "116", "7", "0.8", "99"] {
    enter(tab, Measure.all[i].label, text)
    expected[i] = text
    expect Measure.all.map(it => tab.value(it.label)) == expected
      and tab.is_enabled("Print Cradle A")
  }
}

test "a new book starts empty, apart from its card and its gap, and nothing is complained of" {
  tab = open_tab("/")
  tab.click("New book")
  tab.type("Height", "2")
  enter(tab, "Height", "")
  expect Measure.all.map(it => tab.value(it.label)) == ["", "", "", "", "", "", "3", "1.5", ""]
  expect tab.has_text(
    css(".blocked"),
    "Height, Width, Text block, Each cover, Leaves and Widest angle are missing.",
  )
  expect not tab.is_visible(role(:alert))

  tab.click("All books (6)")
  expect tab.texts(css("tr:has(.title)"))[5] == "Untitled book 0 Not designed yet"
}

test "a complaint moves nothing in the form, so the click that brought it on still lands" {
  set_time_limit(180s)
  tab = open_tab("/")
  tab.resize(1366, 900)
  fields = css("aside :is(input, select)")
  before = tab.bounding_boxes(fields)
  for measure in Measure.all {
    enter(tab, measure.label, "4 cm")
    expect tab.bounding_boxes(fields) == before
  }
}
