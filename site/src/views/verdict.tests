import test_tabs { BrowserTab, css }
import ../rules/book { Opening }
import ../rules/fixtures { octavo_at }
import ../rules/measure { Measure }
import ../steps { enter, left_out_in, open_octavo, open_with, press_all, verdict_in }

with test_tabs

test "close openings need one cradle" {
  // Five leaves are 1 mm, which lifts a joint by 2 cos² 30.5°, or 1.48 mm.
  expect verdict_in(open_octavo([95, 105])) == [
    "One cradle will last the show",
    "The largest gap is 1.5 mm, and the book opens to 119.6° of the 120° allowed.",
  ]
}

test "distant openings need a second, and she's told when to change" {
  tab = open_octavo([150, 50, 152])
  expect verdict_in(tab)[0] == "One cradle won’t last the show"
  tab.click("Use 2 cradles")
  expect verdict_in(tab) == [
    "2 cradles will see it through",
    "Start on Cradle A. Change to Cradle B for pp. 100–101, then to Cradle A for pp. 304–305.",
  ]
  expect tab.texts(css(".opening small")) == ["A", "B", "A"].map(it => "Cradle {it} · supported")
  tab.click("Next opening")
  expect tab.is_visible("Cradle B · 119°")
  tab.click("Try just one")
  expect verdict_in(tab)[0] == "One cradle won’t last the show"
}

test "a narrower angle or a larger gap saves the second cradle" {
  tab = open_octavo([100, 90, 110], limit: 180)
  expect verdict_in(tab)[1]
    == "At 178°, even the best one leaves a cover hanging 4.1 mm at pp. 180–181."
  if each(true, false) {
    tab.click(css("button", showing: "Use one at"))
  } else {
    enter(tab, "Largest gap", "4.1")
  }

  expect verdict_in(tab)[0] == "One cradle will last the show"
}

test "a droop past the limit is explained, and can be put right" {
  tab = open_octavo([100, 95, 105])
  tab.type("Open or close the cradle", "120")
  expect verdict_in(tab) == [
    "Too wide to print",
    "Cradle A is locked. A drooping cover opens the book to 120.6° at pp. 190–191, and the limit is 120°.",
  ]
  tab.click("Find a safe angle")
  expect tab.value("Cradle angle") == "119" and tab.is_checked("Find the widest safe angle")
}

test "she isn't told that one cradle will last while the limit is refused" {
  tab = open_octavo([95, 105])
  enter(tab, "Widest angle", "25")
  expect verdict_in(tab) == [
    "A measurement is unfinished",
    "Finish “Widest angle”, or press Escape in it. Until then, the drawings use its old value.",
  ]
}

test "neither the console nor the list of books gives a verdict on any field's old value" {
  set_time_limit(180s)
  tab = open_octavo([95, 105])
  for measure in Measure.all {
    enter(tab, measure.label, "4 cm")
    tab.click("All books (1)")
    expect tab.texts(css(".verdict h2, td .toned")) == List.filled(2, "A measurement is unfinished")
    expect tab.texts(css("dialog h2")) == ["1 book, needing 0 cradles"]
    tab.click("Close")
    tab.press_in(measure.label, "escape")
    expect verdict_in(tab)[0] == "One cradle will last the show"
  }
}

test "a book that barely opens is offered a second cradle, where a droop rules out sharing one" {
  tab = open_octavo([95, 105], limit: 30)
  expect verdict_in(tab)[0] == "Too wide to print"
  tab.click("Use 2 cradles")
  expect verdict_in(tab)[0] == "2 cradles will see it through" and tab.is_enabled("Print Cradle A")
}

test "a cradle that she has cut isn't redesigned for a new opening" {
  tab = open_octavo([100])
  tab.click("Mark as cut")
  enter(tab, "Openings to add", "236")
  expect tab.texts(css(".opening small")) == ["Cradle A · supported", "Cradle B · supported"]
  expect tab.is_visible("Cradle B · 120°")
  tab.click("Previous opening")
  expect tab.is_visible("Cradle A · 120°")
}

// What the browser's own Print says in place of a pattern.
fn refusal_in(tab: BrowserTab) -> List<Text> {
  tab.set_printing(true)
  expect tab.count(css(".sheet")) == 0
  reasons = tab.texts(css(".printout > p"))
  tab.set_printing(false)
  reasons
}

test "a cradle that's too wide is called that alike wherever she looks" {
  set_time_limit(120s)
  tab = open_octavo([100])
  enter(tab, "Cradle angle", "130")
  why = "Cradle A is locked. It opens the book to 130.0° at pp. 200–201, and the limit is 120°."
  expect verdict_in(tab) == ["Too wide to print", why] and refusal_in(tab) == [why]
  tab.click("All books (1)")
  expect tab.texts(css("td .toned")) == ["Too wide to print"]
  press_all(tab, ["Close", "Cutting list"])
  expect left_out_in(tab) == ["Entry 1: Octavo Too wide to print."]

  press_all(tab, ["Close", "Remove pp. 200–201"])
  expect refusal_in(tab) == ["There is no cradle on the screen yet."]
}

test "cradles are numbered once the letters run out" {
  set_time_limit(120s)
  openings = List.filled_by(29, i => Opening(7 * i))
  tab = open_with(Exhibit { ..octavo_at(openings), tolerance: 0.5, has_one_cradle: false })
  expect verdict_in(tab)[0] == "29 cradles will see it through"
  expect tab.texts(css(".opening small"))[25..]
    == ["Z", "27", "28", "29"].map(it => "Cradle {it} · supported")
}
