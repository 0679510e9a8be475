import test_tabs { BrowserTab, css, open_tab, role }
import ../steps {
  a_is_cut, a_is_wanted, cancel_replacement, choose_file, cradles_in, cut_again, enter, left_out_in,
  open_and_cut, open_octavo, open_spoiled, press_all, saved_text_in, verdict_in,
}

with test_tabs

fn holders_in(tab: BrowserTab) -> List<Text> {
  tab.texts(css(".opening small")).map(it => it.replace("Cradle ", "").replace(" · supported", ""))
}

test "a cut cradle and a new one are the same after a reload, and from a file" {
  set_time_limit(120s)
  tab = open_and_cut([100])
  enter(tab, "Openings to add", "236-237")
  for detour in ["", "reload", "file"] {
    if detour == "reload" { tab.reload() }
    if detour == "file" {
      press_all(tab, ["All books (1)", "Save to a file", "Remove Octavo"])
      choose_file(tab, tab.downloads()[0].text())
      tab.click("Close")
    }

    expect cradles_in(tab) == [
      "Cradle A is cut, at 120° in 2 mm card.",
      "Cradle B is still to cut, at 120° in 2 mm card.",
    ]
    expect holders_in(tab) == ["A", "B"] and not tab.is_visible("Try just one")
    expect verdict_in(tab)
      == ["2 cradles will see it through", "Start on Cradle A. Change to Cradle B for pp. 236–237."]
  }
}

test "once she confirms, an unmarked cradle is forgotten" {
  tab = open_and_cut([100])
  enter(tab, "Openings to add", "236-237")
  press_all(tab, ["Unmark Cradle A", "Cancel"])
  expect holders_in(tab) == ["A", "B"]

  press_all(tab, ["Unmark Cradle A", "Unmark it"])
  expect cradles_in(tab) == ["Cradle A is still to cut, at 118° in 2 mm card."]
  expect tab.is_visible(
    "The largest gap is 2.8 mm, and the book opens to 119.1° of the 120° allowed."
  )
  expect tab.count(css("[readonly]")) == 0
}

test "a cut cradle takes a new opening that it suits, and prints as it did" {
  tab = open_octavo([100, 118])
  tab.click("Print Cradle A")
  sheets = tab.texts(css("dialog .sheet text"))
  press_all(tab, ["Cancel", "Mark as cut", "Remove pp. 200–201", "Remove pp. 236–237"])

  enter(tab, "Openings to add", "210-211")
  enter(tab, "Card", "1")
  expect tab.is_visible("Nothing is left to cut.") and tab.is_disabled("Mark as cut")
  expect cradles_in(tab) == ["Cradle A is cut, at 118° in 2 mm card."]
  expect tab.texts(css(".of-opening dd"))[2..] == ["1.2 mm", "118.5°"]
  expect tab.count(css("[readonly]")) == 5 and tab.attribute("Text block", "readonly") is not none
  expect tab.has_text(
    css("aside"),
    "These sizes are locked, because a cradle has been cut to them.",
  )

  tab.click("Print Cradle A")
  expect tab.has_text(
    css("dialog .purpose"),
    "Cut it from 2 mm card. The longest piece is 567 × 200 mm.",
  )
  expect tab.texts(css("dialog .sheet text")) == sheets
}

test "a lower limit takes a cut cradle's openings, and a still lower one rules it out" {
  tab = open_and_cut([100, 118])
  enter(tab, "Widest angle", "119")
  expect cradles_in(tab) == [
    "Cradle A is cut, at 118° in 2 mm card. It has no opening, and can’t be printed. "
      + "Cradle A suits any opening from pp. 202–203 to pp. 234–235.",
    "Cradle B is still to cut, at 117° in 2 mm card.",
  ]
  expect holders_in(tab) == ["B", "B"] and tab.has_text(css(".verdict p"), "Start on Cradle B.")
  expect tab.is_enabled("Print Cradle B") and not tab.is_visible("Print Cradle A")

  enter(tab, "Widest angle", "118")
  expect not tab.is_visible(role(:alert))
  enter(tab, "Widest angle", "110")
  expect cradles_in(tab) == [
    "Cradle A is cut, at 118° in 2 mm card. Do not use Cradle A, since the limit is 110°.",
    "Cradle B is still to cut, at 109° in 2 mm card.",
  ]
}

test "she's warned off a cradle even with no openings, or a measurement unfinished" {
  tab = open_and_cut([100])
  enter(tab, "Widest angle", "119")
  if each(true, false) { tab.click("Remove pp. 200–201") } else { enter(tab, "Card", "thick") }
  expect tab.has_text(css(".verdict"), "Do not use Cradle A")
}

test "nothing can be marked while any uncut cradle can't be printed" {
  tab = open_octavo([20, 95, 105])
  tab.click("Use 2 cradles")
  expect tab.is_enabled("Mark as cut")
  (field, text) = each(("Cradle angle", "120"), ("Widest angle", "92.5"))
  enter(tab, field, text)
  expect tab.is_disabled("Mark as cut")
}

test "cut cradles keep their letters when another is unmarked, and the changeovers follow" {
  tab = open_octavo([20, 100, 180])
  press_all(tab, [
    "Use 3 cradles", "Mark as cut", "Remove pp. 40–41", "Unmark Cradle A", "Unmark it",
  ])

  enter(tab, "Openings to add", "120")
  enter(tab, "Cradle angle", "100")
  enter(tab, "Card", "1")
  expect tab.is_visible(
    "Start on Cradle B. Change to Cradle C for pp. 360–361, then to Cradle A for pp. 120–121."
  )
  expect cradles_in(tab) == [
    "Cradle A is still to cut, at 100° in 1 mm card.",
    "Cradle B is cut, at 120° in 2 mm card.",
    "Cradle C is cut, at 120° in 2 mm card.",
  ]
}

test "her yes doesn't unmark a different Cradle A that another tab has cut meanwhile" {
  tab = open_and_cut([100])
  tab.click("Unmark Cradle A")
  other = open_tab("/")
  press_all(other, ["Unmark Cradle A", "Unmark it"])
  enter(other, "Widest angle", "100")
  other.click("Mark as cut")
  tab.click("Unmark it")
  expect cradles_in(tab) == ["Cradle A is cut, at 100° in 2 mm card."]
}

test "a cradle that another tab has redesigned isn't marked before she has seen it" {
  tab = open_octavo([100])
  tab.store(:local, "exhibition", saved_text_in(tab).replace("120", "100"), is_heard: false)
  tab.click("Mark as cut")
  expect cradles_in(tab) == ["Cradle A is still to cut, at 100° in 2 mm card."]
}

test "a cut cradle's range isn't given by an old limit while the new one is left unfinished" {
  tab = open_and_cut([100])
  tab.click("Remove pp. 200–201")
  expect cradles_in(tab)
    == ["Cradle A is cut, at 120° in 2 mm card. Cradle A suits only pp. 200–201."]
  enter(tab, "Widest angle", "92.5")
  expect cradles_in(tab) == ["Cradle A is cut, at 120° in 2 mm card."]
}

test "asking for a replacement, or cancelling it, changes neither the verdict nor what's printed" {
  set_time_limit(120s)
  tab = open_and_cut([100])
  tab.click("Print Cradle A")
  printed = tab.texts(css("dialog :is(.purpose, .sheet text)"))
  tab.click("Cancel")

  for (button, about) in [(cut_again, a_is_wanted), (cancel_replacement, a_is_cut)] {
    tab.click(button)
    expect cradles_in(tab) == [about] and tab.count(css("[readonly]")) == 5
    expect tab.is_focused(css(".made .actions :first-child"))
    expect tab.is_visible("One cradle will last the show") and tab.is_disabled("Mark as cut")
    expect tab.is_visible("Nothing is left to cut.") == (about == a_is_cut)
    tab.click("Print Cradle A")
    expect tab.texts(css("dialog :is(.purpose, .sheet text)")) == printed
    tab.click("Cancel")
  }
}

test "a request outlasts a reload and the book's own Mark as cut, and shows in another tab" {
  set_time_limit(120s)
  tab = open_spoiled()
  tab.reload()
  enter(tab, "Openings to add", "236-237")
  expect not tab.is_visible("Cut again: Cradle B")
  tab.click("Mark as cut")
  other = open_tab("/")
  expect cradles_in(other) == [a_is_wanted, "Cradle B is cut, at 120° in 2 mm card."]

  press_all(other, ["Cut again: Cradle B", cancel_replacement])
  expect cradles_in(tab)
    == [a_is_cut, "Cradle B is cut, at 120° in 2 mm card. A replacement is wanted."]
  expect holders_in(tab) == ["A", "B"]
}

test "unmarking a cradle drops its request" {
  set_time_limit(120s)
  tab = open_spoiled()
  press_all(tab, ["Unmark Cradle A", "Cancel"])
  expect cradles_in(tab) == [a_is_wanted]

  press_all(tab, ["Unmark Cradle A", "Unmark it", "Mark as cut"])
  expect cradles_in(tab) == [a_is_cut] and tab.is_visible("Nothing is left to cut.")
  tab.click("Cutting list")
  expect left_out_in(tab) == ["Entry 1: Octavo Nothing is left to cut."]
}

test "a cut cradle's buttons fit a phone" {
  set_time_limit(120s)
  tab = open_spoiled()
  enter(tab, "Widest angle", "110")
  tab.resize(360, 800)
  expect not tab.overflows_horizontally(css("html"))
    and not tab.overflows_horizontally(css(".made"))
  press_all(tab, [cancel_replacement, cut_again])
}
