import test_tabs { css, open_tab }
import ../steps { enter, open_octavo }

with test_tabs

test "the preview says what the cradle is for, and follows the paper" {
  tab = open_octavo([100])
  tab.click("Print Cradle A")
  expect tab.texts(css("dialog .purpose")) == [
    "It’s cut for pp. 200–201. Its angle is 120°, and the book’s limit is 120°. "
      + "Cut it from 2 mm card. The longest piece is 559 × 200 mm.",
  ]
  expect tab.count(css("dialog .sheet")) == 8 and not tab.is_visible(css(".caution"))
  tab.type("Paper", "A3")
  tab.click("Print 6 sheets")
  expect not tab.is_visible(css("dialog"))
}

test "a cradle that leaves a cover hanging is printed with a warning" {
  tab = open_octavo([80, 100, 120])
  tab.click("Print Cradle A")
  expect tab.texts(css("dialog .caution"))
    == ["A cover will hang unsupported at pp. 160–161, pp. 240–241."]
}

test "of two cradles, only the one that goes past the limit is locked" {
  tab = open_octavo([20, 95, 105])
  tab.click("Use 2 cradles")
  enter(tab, "Cradle angle", "120")
  expect tab.is_enabled("Print Cradle A")
  tab.click("Next opening")
  expect tab.is_disabled("Print Cradle B")
}

test "going straight from a new limit to Print takes the limit first" {
  tab = open_octavo([100])
  tab.type("Widest angle", "90")
  tab.click("Print Cradle A")
  expect tab.has_text(css("dialog"), "Its angle is 90°")
}

test "a limit that can't be read locks Print until it's mended or dropped" {
  tab = open_octavo([100])
  enter(tab, "Widest angle", "25")
  expect tab.is_visible("A whole number, 30 to 180") and tab.is_disabled("Print Cradle A")
  tab.press("escape")
  expect tab.value("Widest angle") == "120" and tab.is_enabled("Print Cradle A")
}

test "the browser's Print gets the sheets, and not the preview that's open" {
  tab = open_octavo([100])
  tab.click("Print Cradle A")
  tab.set_printing(true)
  expect tab.is_visible(css(".printout .sheet")) and not tab.is_visible(css("dialog"))
}

test "lowering the limit in another tab closes the preview for good" {
  tab = open_octavo([100])
  enter(tab, "Cradle angle", "110")
  tab.click("Print Cradle A")
  other = open_tab("/")
  enter(other, "Widest angle", "100")
  expect tab.is_disabled("Print Cradle A")
  enter(other, "Widest angle", "120")
  expect not tab.is_visible(css("dialog"))
}

test "the slider replaces an angle that was refused" {
  tab = open_octavo([100])
  enter(tab, "Cradle angle", "500")
  tab.type("Open or close the cradle", "100")
  expect tab.value("Cradle angle") == "100" and tab.is_enabled("Print Cradle A")
}

test "a limit that was refused still locks Print after a look at the next book" {
  tab = open_tab("/")
  tab.type("Widest angle", "92.5")
  tab.click("Next book")
  tab.click("Previous book")
  expect tab.value("Widest angle") == "92.5" and tab.is_disabled("Print Cradle A")
}

test "the preview says which volume of a set the cradle is for" {
  tab = open_octavo([100])
  tab.type("Title", "The History of the Decline and Fall of the Roman Empire, vol. 2")
  tab.click("Print Cradle A")
  expect tab.has_text(css("dialog"), "vol. 2")
}
