import json
import random
import test_tabs { BrowserTab, css, open_tab, role }
import ./rules/fixtures { octavo_at }
import ./rules/marking { mark_as_cut }
import ./steps {
  choose_file, enter, left_out_in, octavo_fields, open_octavo, open_with, press_all,
  saved_exhibition_in, verdict_in,
}

with test_tabs

// The ways to leave a book and come back to it.
type Detour = another_book | reload | another_tab | removal | another_computer

fn come_back(tab: BrowserTab, detour: Detour) -> BrowserTab {
  match detour {
    :another_book => press_all(tab, ["New book", "Previous book"])
    :reload => tab.reload()
    :another_tab => return open_tab("/")
    :removal => press_all(tab, ["All books (1)", "Remove Octavo", "Undo", "Close"])
    :another_computer => {
      press_all(tab, ["All books (1)", "Save to a file"])
      workshop = open_tab("/", browser: "workshop")
      workshop.click("All books (5)")
      choose_file(workshop, tab.downloads()[0].text())
      workshop.click(css(".title", text: "Octavo"))
      return workshop
    }
  }

  tab
}

test "wherever she has been since, no cradle is printed for a limit but the one that she typed" {
  set_time_limit(300s)
  typed = each("90", "92.5")
  first = open_octavo([100])
  first.type("Widest angle", typed)

  tab = come_back(first, each(Detour.all))
  expect tab.value("Widest angle") == typed
  tab.set_printing(true)
  expect tab.is_visible("No pattern was printed")
    or tab.has_text(css(".purpose"), "the book’s limit is {typed}°")
}

test "any measurement that can't be read stays in its field and locks Print, until she drops it" {
  set_time_limit(300s)
  field = each(Measure.all).label
  first = open_octavo([100])
  before = first.value(field)
  first.type(field, "4 cm")

  tab = come_back(first, each(:another_book, :reload, :another_tab))
  expect tab.value(field) == "4 cm" and tab.is_disabled("Print Cradle A")
  tab.press_in(field, "escape")
  expect tab.value(field) == before and tab.is_enabled("Print Cradle A")
}

test "a number that was left as the page closed is taken once she has checked it" {
  tab = open_octavo([100])
  tab.type("Widest angle", "90")
  expect not tab.is_visible("Check it, and press Enter")
  tab.reload()
  expect tab.is_visible("Check it, and press Enter") and tab.is_disabled("Print Cradle A")
  tab.press_in("Widest angle", "enter")
  expect tab.is_visible("Cradle A · 90°") and tab.is_enabled("Print Cradle A")
}

test "whichever number a new book lacks, and wherever she has been since, it has no cradle" {
  set_time_limit(300s)
  at = each(0..octavo_fields.size)
  (lacking, number) = octavo_fields[at]
  first = open_octavo([])
  press_all(first, ["All books (1)", "Remove Octavo", "Close"])
  first.reload()
  first.click("New book")
  first.type("Title", "Octavo")
  for (field, text) in octavo_fields {
    if field != lacking { enter(first, field, text) }
  }

  enter(first, "Openings to add", "200")
  drawn = css(".verdict, .cross-section, .pattern, .instructions, .sheet")
  expect first.count(drawn) == 0

  tab = come_back(first, Detour.all[at % Detour.all.size])
  expect tab.value(lacking) == "" and tab.count(drawn) == 0
  expect tab.has_text(css(".blocked"), "{lacking} is missing.")
  enter(tab, lacking, number)
  expect tab.is_visible("Cradle A · 120°") and tab.count(drawn) > 4
}

fn number_in(text: Str) -> F64 {
  text.replace("°", "").replace(" mm", "").to_float() else panic("it's a number")
}

test "whatever she changes later, Cradle A is the one that she cut, and is only used where it suits" {
  set_time_limit(300s)
  changes = [
    ("Openings to add", "236, 20"), ("Card", "1"), ("Largest gap", "1"), ("Cradle angle", "90"),
    ("Openings to add", "202"), ("Widest angle", "119"), ("Largest gap", "15"),
    ("Widest angle", "121"),
  ]
  var tab = open_octavo([95, 100, 105])
  cut = tab.texts(css(".flat text"))
  tab.click("Mark as cut")

  detour = each(Detour.all)
  tab = come_back(tab, detour)
  for i in 0..changes.size {
    (field, text) = changes[(i + Int(detour)) % changes.size]
    enter(tab, field, text)
    names = tab.texts(css(".opening strong"))
    holders = tab.texts(css(".opening small"))
    expect holders[1] == "Cradle A · supported"

    // The latest to be added is the likeliest to have been given to it wrongly.
    latest = holders.find_last_where(it => it.starts_with("Cradle A")) else panic("it has one")
    tab.click(css(".opening", showing: names[latest]))
    figures = tab.texts(css(".of-opening dd")).map(it => number_in(it))
    expect tab.texts(css(".flat text")) == cut
    expect figures[2] <= number_in(tab.value("Largest gap"))
    expect figures[3] <= number_in(tab.value("Widest angle"))
  }
}

const check_it = "Check it, and press Enter"

test "passing through a half-typed size doesn't take it, and Enter, Escape or more typing ends it" {
  set_time_limit(180s)
  tab = open_octavo([100])
  tab.type("Text block", "4")
  tab.reload()
  tab.press_in("Width", "tab")
  expect tab.is_focused("Text block")
  tab.press("tab")
  for field in ["Text block", "Title"] { tab.click(field) }
  expect tab.is_visible(check_it) and tab.is_disabled("Print Cradle A")

  tab.set_printing(true)
  expect tab.is_visible("No pattern was printed") and tab.count(css(".sheet")) == 0
  tab.set_printing(false)
  tab.click("Cutting list")
  expect left_out_in(tab) == ["Entry 1: Octavo A measurement is unfinished."]
  tab.click("Close")

  (key, block) = each(("enter", "4"), ("escape", "40"), ("tab", "45"))
  if key == "tab" { tab.type("Text block", "45") }
  tab.press_in("Text block", key)
  expect tab.value("Text block") == block and not tab.is_visible(check_it)
  expect tab.is_enabled("Print Cradle A")
}

type Move = type_here | type_elsewhere | reload | tab_out | click_out | enter | escape

// One of the first numbers in a measurement's range.
fn number_for(measure: Measure, i: Int) -> Text {
  lowest = measure.range.cut(' ').0.to_float() else panic("it's a number")
  "{lowest + F64(i)}"
}

test "whatever she does in a field, a number counts only if she typed it there or pressed Enter" {
  set_time_limit(300s)
  measure = each(Measure.all)
  (tab, field) = (open_octavo([100]), measure.label)
  var rng = random.new(u64(Int(measure)))
  var taken = form.taken(octavo_at([100]), measure), unfinished: Text? = none, is_hers = false
  for _ in 0..50 {
    move = Move.all[rng.below(Move.all.size)]
    number = number_for(measure, rng.below(3))
    tab.focus(field)
    match move {
      :type_here => {
        tab.type(field, number)
        (unfinished, is_hers) = (number, true)
      }
      :type_elsewhere => {
        if unfinished == number { continue }
        (unfinished, is_hers) = (number, false)
        var other = saved_exhibition_in(tab)
        other.exhibits[0].unfinished[measure] = number
        tab.store(:local, "exhibition", json.encode(other))
      }
      :reload => tab.reload()
      :tab_out => tab.press("tab")
      :click_out => tab.click("Title")
      :enter => tab.press("enter")
      :escape => tab.press("escape")
    }

    if move == :reload { is_hers = false }
    if move == :escape { unfinished = none }
    if unfinished is some(text)
        and (move == :enter or (is_hers and move is :tab_out | :click_out)) {
      (taken, unfinished) = (text.to_float(), none)
    }

    book = saved_exhibition_in(tab).exhibits[0]
    expect form.taken(book, measure) == taken and book.unfinished.get(measure) == unfinished
    expect tab.is_visible(check_it) == (unfinished is not none and not is_hers)
    if unfinished is not none { expect tab.count(css(".sheet")) == 0 }
  }
}

test "however unfinished text came back to her, passing through its field doesn't take it" {
  set_time_limit(300s)
  var tab = open_octavo([100])
  tab.type("Widest angle", "130")
  tab.reload()
  tab = come_back(tab, each(Detour.all))
  tab.press_in("Widest angle", "tab")
  expect tab.is_visible(check_it) and tab.is_disabled("Print Cradle A")
  expect tab.count(css(".sheet")) == 0
}

test "what another tab types over hers is hers to check, even if it then types hers back" {
  set_time_limit(120s)
  (tab, other) = (open_octavo([100]), open_tab("/"))
  tab.type("Text block", "4")
  for text in ["5", "4"] { other.type("Text block", text) }
  tab.press("tab")
  expect tab.is_visible(check_it) and tab.is_disabled("Print Cradle A")
}

test "one Escape drops a number that she was asked to check, even after more typing" {
  tab = open_octavo([100])
  tab.type("Text block", "4")
  tab.reload()
  tab.focus("Text block")
  tab.type("Text block", "45")
  for key in ["escape", "tab"] { tab.press(key) }
  expect tab.value("Text block") == "40"
}

test "while she's still typing, nothing is complained of, but nothing is marked or printed" {
  set_time_limit(120s)
  tab = open_octavo([100])
  tab.type("Widest angle", "110")
  expect not tab.is_visible(role(:alert)) and verdict_in(tab)[0] == "One cradle will last the show"
  expect tab.is_enabled("Print Cradle A") and tab.is_disabled("Mark as cut")

  // Turning on the print styles would hide the field, which counts as leaving it. So test/paper.py
  // reads what the browser's own Print says.
  expect tab.count(css(".sheet")) == 0
}

test "a locked size that was saved unfinished can only be dropped" {
  var exhibit = octavo_at([100])
  mark_as_cut(edit exhibit)
  exhibit.unfinished[:height] = "210"
  tab = open_with(exhibit)
  for _ in 0..2 {
    expect tab.value("Height") == "210" and tab.is_visible("It’s locked, so press Escape")
    expect verdict_in(tab)[0] == "A measurement is unfinished"
    tab.press_in("Height", "enter")
  }

  tab.press_in("Height", "escape")
  expect tab.value("Height") == "206" and verdict_in(tab)[0] == "One cradle will last the show"
}
