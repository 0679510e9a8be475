import test_tabs { BrowserTab, css, open_tab }
import ./rules/fixtures { octavo_at, quarto_at }
import ./steps {
  a_is_cut, a_is_wanted, cancel_replacement, choose_file, cradles_in, cut_again, enter, left_out_in,
  mark_button, open_octavo, open_spoiled, open_with_all, press_all, save_button,
}

with test_tabs

fn warnings_in(tab: BrowserTab) -> List<Text> { tab.texts(css(".findings li")) }

test "after a reload, the book that hasn't changed is marked, and she's warned of the other" {
  set_time_limit(120s)
  tab = open_with_all([octavo_at([100], title: "First"), octavo_at([100], title: "Second")])
  tab.click("Cutting list")
  expect tab.is_disabled(mark_button)
  press_all(tab, [save_button, "Close", "Next book"])
  expect tab.downloads().map(it => it.name) == ["cutting-list.zip"]
  enter(tab, "Openings to add", "236-237")
  tab.reload()

  press_all(tab, ["Cutting list", mark_button, "Cancel"])
  expect tab.texts(css(".listed strong")) == ["Entry 1: First", "Entry 2: Second"]

  // The second time, First is already cut as it was saved, which needs no warning.
  for report in ["Marked the cradles of 1 book as cut.", "Nothing was marked."] {
    press_all(tab, [mark_button, "Mark them"])
    expect tab.is_visible(report)
    expect warnings_in(tab) == ["Entry 2: Second has changed since you saved."]
    expect tab.texts(css(".listed strong")) == ["Entry 2: Second"]
  }

  tab.click("Close")
  expect cradles_in(tab) == ["Cradle A is still to cut, at 118° in 2 mm card."]
  tab.click("Previous book")
  expect cradles_in(tab) == ["Cradle A is cut, at 120° in 2 mm card."]
}

test "a book that another tab changes while she's being asked isn't marked" {
  set_time_limit(120s)
  tab = open_octavo([100])
  press_all(tab, ["Cutting list", save_button, mark_button])
  enter(open_tab("/"), "Card", "1")
  tab.click("Mark them")
  expect warnings_in(tab) == ["Entry 1: Octavo has changed since you saved."]
  expect cradles_in(tab) == ["Cradle A is still to cut, at 120° in 1 mm card."]
}

test "if another tab saves a ZIP while she's being asked, she's asked again about that one" {
  set_time_limit(120s)
  tab = open_octavo([100])
  press_all(tab, ["Cutting list", save_button, mark_button])
  other = open_tab("/")
  enter(other, "Card", "1")
  press_all(other, ["Cutting list", save_button])

  tab.click("Mark them")
  expect cradles_in(other) == ["Cradle A is still to cut, at 120° in 1 mm card."]
  tab.click("Mark them")
  expect cradles_in(other) == ["Cradle A is cut, at 120° in 1 mm card."]
  press_all(other, [mark_button, "Mark them"])
  expect other.is_visible("Those cradles are all marked already.")
}

test "she's warned of a book that has gone, and of one that's no longer listed" {
  set_time_limit(120s)
  tab = open_with_all([octavo_at([100], title: "First"), octavo_at([100], title: "Second")])
  press_all(tab, ["Cutting list", save_button, "Close", "All books (2)", "Remove Second", "Close"])
  enter(tab, "Widest angle", "92.5")
  press_all(tab, ["Cutting list", mark_button, "Mark them"])
  expect warnings_in(tab) == [
    "Entry 1: First is no longer listed, as it or your board has changed since you saved.",
    "Entry 2: Second has been removed since you saved.",
  ]
}

test "if the browser can't remember a ZIP, the one before isn't taken for it" {
  set_time_limit(120s)
  tab = open_with_all([octavo_at([100], title: "First"), octavo_at([100], title: "Second")])
  press_all(tab, ["Cutting list", save_button, "Close"])
  enter(tab, "Widest angle", "92.5")
  tab.set_storage_full(true)
  press_all(tab, ["Cutting list", save_button])
  expect tab.has_text(css(".toast"), "This browser couldn’t store what’s in that ZIP")
  tab.click(mark_button)
  expect tab.has_text(css("dialog.confirm"), "has 1 cradle, for 1 book.")

  tab.set_storage_full(false)
  tab.reload()
  tab.click("Cutting list")
  expect tab.is_disabled(mark_button)
}

const one_ended = "1 replacement is cut, and no longer wanted."

fn report_in(tab: BrowserTab) -> List<Text> { tab.texts(css(".findings :is(p:not(.warned), li)")) }

test "marking ends a request that was saved, and not one that she makes afterwards" {
  set_time_limit(120s)
  tab = open_spoiled()
  press_all(tab, ["Cutting list", save_button])
  tab.reload()
  press_all(tab, ["Cutting list", mark_button])
  expect tab.has_text(css("dialog.confirm"), "has 1 cradle, for 1 book.")
  expect tab.has_text(css("dialog.confirm"), "includes 1 replacement, whose request will end")
  tab.click("Cancel")
  expect cradles_in(tab) == [a_is_wanted]

  press_all(tab, [mark_button, "Mark them"])
  expect report_in(tab) == [one_ended] and cradles_in(tab) == [a_is_cut]
  expect left_out_in(tab) == ["Entry 1: Octavo Nothing is left to cut."]

  press_all(tab, ["Close", cut_again, "Cutting list", mark_button, "Mark them"])
  expect report_in(tab) == ["Those cradles are all marked already."]
  expect cradles_in(tab) == [a_is_wanted]
  expect tab.texts(css(".listed small"))
    == ["Replacement for Cradle A, at 120° in 2 mm card, has 4 pieces."]
}

test "a request ends whether or not its book's uncut cradle has changed" {
  set_time_limit(120s)
  tab = open_spoiled()
  enter(tab, "Openings to add", "236-237")
  press_all(tab, ["Cutting list", save_button, "Close"])
  (card, state, told) = each(
    ("1", "still to cut", [one_ended, "Entry 1: Octavo has changed since you saved."]),
    ("2", "cut", ["Marked the cradles of 1 book as cut.", one_ended]),
  )
  enter(tab, "Card", card)
  press_all(tab, ["Cutting list", mark_button, "Mark them"])
  expect report_in(tab) == told.map(it => "{it}")
  expect cradles_in(tab) == [a_is_cut, "Cradle B is {state}, at 120° in {card} mm card."]
}

test "a request that another tab makes afresh while she's being asked stays" {
  set_time_limit(120s)
  tab = open_spoiled()
  press_all(tab, ["Cutting list", save_button, mark_button])
  press_all(open_tab("/"), [cancel_replacement, cut_again])
  tab.click("Mark them")
  expect cradles_in(tab) == [a_is_wanted] and not tab.is_visible(one_ended)
}

test "a request that comes back from a file ends only if it's the one that was saved" {
  set_time_limit(120s)
  tab = open_spoiled()
  press_all(tab, ["Cutting list", save_button, "Close"])
  is_later = each(true, false)
  if is_later { press_all(tab, [cancel_replacement, cut_again]) }
  press_all(tab, ["All books (1)", "Save to a file", "Close", cancel_replacement, "All books (1)"])
  choose_file(tab, tab.downloads()[1].text())
  press_all(tab, ["Take the file’s", "Confirm", "Close", "Cutting list", mark_button, "Mark them"])
  expect cradles_in(tab) == [if is_later { a_is_wanted } else { a_is_cut }]
}

fn too_wide_for(limit: Int) -> Text {
  "Do not use Cradle A for Entry 1: Octavo. It’s 120°, and the book’s limit is {limit}°."
}

test "marking warns of a replacement that's now wider than the limit, and still ends its request" {
  set_time_limit(120s)
  tab = open_spoiled()
  press_all(tab, ["Cutting list", save_button, "Close"])
  limit = each(119, 120)
  enter(tab, "Widest angle", "{limit}")
  press_all(tab, ["Cutting list", mark_button, "Mark them"])
  expect report_in(tab) == if limit == 119 { [too_wide_for(119), one_ended] } else { [one_ended] }
}

test "marking warns of a new cradle that's now wider than the limit, marked already or not" {
  set_time_limit(120s)
  tab = open_octavo([100])
  press_all(tab, ["Cutting list", save_button, "Close"])
  is_marked = each(true, false)
  if is_marked { tab.click("Mark as cut") }
  enter(tab, "Widest angle", "110")
  before = cradles_in(tab)
  press_all(tab, ["Cutting list", mark_button, "Mark them"])

  others: List<Text> = if is_marked {
    ["Those cradles are all marked already."]
  } else {
    ["Nothing was marked.", "Entry 1: Octavo has changed since you saved."]
  }

  expect report_in(tab) == [too_wide_for(110)] + others and cradles_in(tab) == before
}

test "of two replacements, she's warned of the one that's now too wide, and both requests end" {
  set_time_limit(120s)
  tab = open_with_all([octavo_at([100]), quarto_at([100])])
  press_all(tab, ["Mark as cut", cut_again, "Next book", "Mark as cut", cut_again])
  press_all(tab, ["Cutting list", save_button, "Close"])
  enter(tab, "Widest angle", "100")
  press_all(tab, ["Cutting list", mark_button])
  for part in [
    "has 2 cradles, for 2 books",
    "includes 2 replacements, whose requests will end even so",
  ] {
    expect tab.has_text(css("dialog.confirm"), part)
  }

  tab.click("Mark them")
  expect report_in(tab) == [
    "Do not use Cradle A for Entry 2: Quarto. It’s 120°, and the book’s limit is 100°.",
    "2 replacements are cut, and no longer wanted.",
  ]
}
