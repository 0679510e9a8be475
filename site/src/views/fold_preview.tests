import test_tabs { BrowserTab, wait }
import ../steps { open_octavo, points_of }

with test_tabs

// The corners of the deck's seven panels, which are drawn last, scaled to a width of 1.
fn outline(tab: BrowserTab, parent: Str) -> List<Point> {
  var corners = List<Point>()
  for i in 1..=7 { corners += points_of(tab, "{parent} > :nth-last-child({i})") }
  box = bounds_of(corners)
  corners.map(at => point((at.x - box.low.x) / box.width(), (at.y - box.low.y) / box.width()))
}

test "the pattern folds up into the shape that the cross-section shows" {
  tab = open_octavo([30])
  tab.set_frame_rate(4)
  tab.click("Fold it up")
  wait(4s)
  section = outline(tab, ".cradle")
  for i, corner in outline(tab, ".pattern .stage svg") {
    expect corner.distance_to(section[i]) < 0.0001
  }
}

test "taking hold of the slider stops the folding" {
  tab = open_octavo([30])
  tab.click("Fold it up")
  wait(500ms)
  tab.type("How far it’s folded", "40")
  wait(4s)
  expect tab.value("How far it’s folded") == "40"
}
