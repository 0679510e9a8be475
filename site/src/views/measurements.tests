import test_tabs { css, open_tab, wait }

with test_tabs

const tooltip = css("[role=tooltip]")

test "with only a keyboard, she learns that the text block leaves out the covers" {
  tab = open_tab("/")
  tab.press_in("Width", "tab")
  wait(1s)
  expect tab.texts(tooltip) == ["The thickness of all the leaves, without the covers"]
}
