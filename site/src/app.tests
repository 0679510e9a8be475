import test_tabs { css, open_tab }

with test_tabs

test "the first screen shows a book whose front cover hangs" {
  tab = open_tab("/")
  expect tab.count(css(".cross-section .deck")) == 7
  expect tab.count(css(".hanging .front.lifted")) == 1
}
