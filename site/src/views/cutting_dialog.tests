import test_tabs { BrowserTab, css, open_tab, role }
import ../steps { open_octavo }

with test_tabs

const no_list = "There’s no list until both sides of your board are right."

fn set_board(tab: BrowserTab, length: Str, width: Str) {
  tab.type("Board length", length)
  tab.type("Board width", width)
}

fn board_in(tab: BrowserTab) -> List<Text> { [tab.value("Board length"), tab.value("Board width")] }

test "her board outlasts a reload, and isn't in the file of books" {
  set_time_limit(120s)
  tab = open_octavo([100])
  tab.click("Cutting list")
  expect board_in(tab) == ["1016", "813"]
  set_board(tab, "777", "1234")
  tab.reload()
  tab.click("Cutting list")
  expect board_in(tab) == ["777", "1234"]

  for step in ["Close", "All books (1)", "Save to a file"] { tab.click(step) }
  expect not tab.downloads()[0].text().contains("1234")
}

test "a bad side gets a complaint, and there's no list until it's corrected" {
  set_time_limit(300s)
  tab = open_octavo([100])
  tab.click("Cutting list")
  field = each("Board length", "Board width")
  tab.type(field, each("199", "3001", "600.5"))
  for _ in 0..2 {
    expect tab.texts(css("dialog [role=alert]")) == ["A whole number, 200 to 3000"]
    expect tab.is_visible(no_list)
    tab.reload()
    tab.click("Cutting list")
  }

  tab.type(field, "600")
  expect not tab.is_visible(role(:alert)) and not tab.is_visible(no_list)
}
