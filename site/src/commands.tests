import test_tabs { css, open_tab }
import ./steps { enter }

with test_tabs

test "the keys step through openings and books, and stop at the ends" {
  tab = open_tab("/")
  for key in [",", ".", ".", ".", ".", ","] { tab.press(key) }
  expect tab.texts(css("output")) == ["pp. 804–805"]
  for key in ["k", "j", "j", "k"] { tab.press(key) }
  expect tab.texts(css("output")) == ["ff. 27v–28r"]
  tab.press("?")
  expect tab.is_visible("Why one cradle may not last")
}

test "the key for Print is locked along with its button" {
  tab = open_tab("/")
  enter(tab, "Cradle angle", "150")
  tab.press_in("Next opening", "p")
  tab.click("Find a safe angle")
  expect not tab.is_visible(css("dialog"))
  tab.press("p")
  expect tab.is_visible(css("dialog"))
}
