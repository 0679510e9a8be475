import test_tabs { BrowserTab, css, open_tab, role }
import ../steps {
  cancel_replacement, enter, left_out_in, open_octavo, open_spoiled, open_with_all, press_all,
  save_button,
}

with test_tabs

const says_no_list = "There’s no list until both sides of your board are right."

fn set_board(tab: BrowserTab, length: Str, width: Str) {
  tab.type("Board length", length)
  tab.type("Board width", width)
}

fn board_in(tab: BrowserTab) -> List<Text> { [tab.value("Board length"), tab.value("Board width")] }

test "her board outlasts a reload, and isn't in the file of books" {
  set_time_limit(120s)
  tab = open_octavo([100])
  tab.click("Cutting list")
  expect board_in(tab) == ["1016", "813"]
  set_board(tab, "777", "1234")
  tab.reload()
  tab.click("Cutting list")
  expect board_in(tab) == ["777", "1234"]

  press_all(tab, ["Close", "All books (1)", "Save to a file"])
  expect not tab.downloads()[0].text().contains("1234")
}

test "a bad side gets a complaint, and there's no list until it's corrected" {
  set_time_limit(300s)
  tab = open_octavo([100])
  tab.click("Cutting list")
  field = each("Board length", "Board width")
  tab.type(field, each("199", "3001", "600.5"))
  for _ in 0..2 {
    expect tab.texts(css("dialog [role=alert]")) == ["A whole number, 200 to 3000"]
    expect tab.is_visible(says_no_list) and tab.is_disabled(save_button)
    tab.reload()
    tab.click("Cutting list")
  }

  tab.type(field, "600")
  expect not tab.is_visible(role(:alert)) and not tab.is_visible(says_no_list)
}

fn totals_in(tab: BrowserTab) -> Text { tab.texts(css(".listed h3"))[0] }

test "of the samples, the Herball is left out, and only the Antiphonal's strips are parted" {
  set_time_limit(120s)
  tab = open_tab("/")
  tab.click("Cutting list")
  expect totals_in(tab) == "7 cradles in 42 pieces"
  expect tab.texts(css(".listed strong")) == [
    "Entry 2: Book of Hours, Rouen", "Entry 3: Hooke’s Micrographia, 1665",
    "Entry 4: Sidereus Nuncius, 1610", "Entry 5: Antiphonal, Seville",
  ]
  expect left_out_in(tab) == ["Entry 1: Gerard’s Herball, 1597 One cradle won’t last the show."]
  expect tab.texts(css(".parted li"))
    == ["Entry 5: Antiphonal, Seville, Cradle A, Cradle B and Cradle C"]
  expect tab.has_text(css(".parted p"), "with tape on the inside, where it can’t touch the book.")
  expect tab.texts(css(".order"))
    == ["Boards needed: 1 of 0.6 mm, 1 of 1 mm, 2 of 1.5 mm and 8 of 2.5 mm."]
  expect tab.texts(css(".batch h3")) == [
    "1 board of 0.6 mm card, scored 0.4 mm deep",
    "1 board of 1 mm card, scored 0.8 mm deep",
    "2 boards of 1.5 mm card, scored 1.3 mm deep",
    "8 boards of 2.5 mm card, scored 2.3 mm deep",
  ]

  press_all(tab, ["Close", "Use 2 cradles", "Cutting list"])
  expect totals_in(tab) == "9 cradles in 52 pieces" and not tab.is_visible(css(".left-out"))
}

test "a smaller board parts the strip, which stays whole on paper, and then won't do" {
  set_time_limit(120s)
  tab = open_octavo([100])
  tab.click("Cutting list")
  for (length, width) in [("579", "400"), ("400", "579")] {
    set_board(tab, length, width)
    expect totals_in(tab) == "1 cradle in 4 pieces" and not tab.is_visible(css(".parted"))
  }

  for (length, width) in [("369", "220"), ("370", "219")] {
    set_board(tab, length, width)
    expect totals_in(tab) == "Nothing is listed" and tab.is_disabled(save_button)
    expect left_out_in(tab) == ["Entry 1: Octavo Too large for this board. It needs 370 × 220 mm."]
  }

  for (length, width) in [("370", "220"), ("578", "400")] {
    set_board(tab, length, width)
    expect totals_in(tab) == "1 cradle in 6 pieces" and tab.is_enabled(save_button)
    expect tab.texts(css(".parted li")) == ["Entry 1: Octavo, Cradle A"]
  }

  press_all(tab, ["Close", "Print Cradle A"])
  expect tab.has_text(css("dialog .purpose"), "The longest piece is 559 × 200 mm.")
  expect tab.is_visible("Print 8 sheets")
}

test "the list follows a change in another tab" {
  set_time_limit(120s)
  tab = open_octavo([100])
  tab.click("Find the widest safe angle")
  expect tab.value("Cradle angle") == "120"
  tab.click("Cutting list")
  expect totals_in(tab) == "1 cradle in 4 pieces"

  other = open_tab("/")
  enter(other, "Widest angle", "110")
  expect left_out_in(tab) == ["Entry 1: Octavo Too wide to print."] and tab.is_disabled(save_button)
  enter(other, "Widest angle", "92.5")
  expect left_out_in(tab) == ["Entry 1: Octavo A measurement is unfinished."]

  press_all(other, ["New book", "Cutting list"])
  expect left_out_in(tab)[1] == "Entry 2: Untitled book Not designed yet."
  other.type("Board width", "199")
  expect tab.is_visible(says_no_list) and not tab.is_visible(css(".listed"))
}

test "a cut cradle isn't listed if she hasn't asked for another" {
  set_time_limit(120s)
  tab = open_octavo([100])
  press_all(tab, ["Mark as cut", "Cutting list"])
  expect left_out_in(tab) == ["Entry 1: Octavo Nothing is left to cut."]

  tab.click("Close")
  enter(tab, "Openings to add", "236-237")
  tab.click("Cutting list")
  expect tab.texts(css(".listed small")) == ["Cradle B, at 120° in 2 mm card, has 4 pieces."]
}

test "with no books, nothing is listed" {
  tab = open_with_all([])
  tab.click("Cutting list")
  expect totals_in(tab) == "Nothing is listed" and left_out_in(tab).is_empty()
}

test "each board is drawn, and the list fits a phone" {
  set_time_limit(120s)
  tab = open_tab("/")
  tab.click("Cutting list")
  expect tab.count(css(".plot")) == 12 and tab.count(css(".plot .cut path")) == 42
  expect tab.attribute(role(:img, "2.5 mm card, board 8"), "viewBox") == "0 0 1016 813"

  tab.resize(360, 800)
  expect not tab.overflows_horizontally(css("dialog"))
  expect tab.bounding_box(css("dialog")).width <= 360.0
}

const replacement = "Replacement for Cradle A, at 120° in 2 mm card, has 4 pieces."

fn listed_in(tab: BrowserTab) -> List<Text> { tab.texts(css(".listed small")) }

test "a replacement is listed until she cancels it" {
  set_time_limit(120s)
  tab = open_spoiled()
  enter(tab, "Cradle angle", each("100", "130"))
  tab.click("Cutting list")
  expect listed_in(tab) == [replacement] and totals_in(tab) == "1 cradle in 4 pieces"
  expect tab.texts(css(".order")) == ["Boards needed: 1 of 2 mm."] and left_out_in(tab).is_empty()

  press_all(tab, ["Close", cancel_replacement, "Cutting list"])
  expect left_out_in(tab) == ["Entry 1: Octavo Nothing is left to cut."]
    and tab.is_disabled(save_button)
}

test "a replacement keeps its card beside a new cradle, and outlasts the book's own Mark as cut" {
  set_time_limit(120s)
  tab = open_spoiled()
  enter(tab, "Card", "1")
  enter(tab, "Openings to add", "236-237")
  tab.click("Cutting list")
  expect listed_in(tab) == [replacement, "Cradle B, at 120° in 1 mm card, has 4 pieces."]
  expect totals_in(tab) == "2 cradles in 8 pieces"
  expect tab.texts(css(".order")) == ["Boards needed: 1 of 1 mm and 1 of 2 mm."]

  press_all(tab, ["Close", "Mark as cut", "Cutting list"])
  expect listed_in(tab) == [replacement]
}

test "a smaller board parts a replacement's strip, and then won't do" {
  set_time_limit(120s)
  tab = open_spoiled()
  tab.click("Cutting list")
  set_board(tab, "578", "400")
  expect listed_in(tab) == [replacement.replace("4 pieces", "6 pieces")]
  expect tab.texts(css(".parted li")) == ["Entry 1: Octavo, Cradle A"]

  set_board(tab, "369", "220")
  expect tab.texts(css(".left-out small")) == [
    "Too large for this board. It needs 370 × 220 mm.",
    "The replacement for Cradle A is left out with its book.",
  ]
}

test "a replacement that can't be printed is named, and its book's other cradle is still listed" {
  set_time_limit(120s)
  tab = open_spoiled()
  enter(tab, "Widest angle", "110")
  tab.click("Cutting list")
  expect listed_in(tab) == ["Cradle B, at 110° in 2 mm card, has 4 pieces."]
  expect left_out_in(tab) == [
    "Entry 1: Octavo The replacement for Cradle A is left out, since it’s 120° and the limit is 110°.",
  ]

  tab.click("Close")
  enter(tab, "Widest angle", "120")
  enter(tab, "Openings to add", "236-237")
  press_all(tab, ["Remove pp. 200–201", "Mark as cut", "Cutting list"])
  expect totals_in(tab) == "Nothing is listed"
    and tab.texts(css(".left-out small")) == [
      "The replacement for Cradle A is left out, since that cradle has no opening and can’t be printed.",
    ]
}
