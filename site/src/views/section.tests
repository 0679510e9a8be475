import test_tabs { BrowserTab, css, wait }
import ../steps { enter, open_octavo, points_of }

with test_tabs

// Measures the drawing, taking its scale from a cover that's 153 mm wide.
fn drawn_length(tab: BrowserTab, from: Point, to: Point) -> Text {
  cover = points_of(tab, ".front .cover")
  (153.0 * from.distance_to(to) / cover[0].distance_to(cover[1])).to_fixed(1)
}

fn drawn_stacks(tab: BrowserTab) -> List<Text> {
  Side.all.map(side => {
    block = points_of(tab, ".{side.name} .block")
    drawn_length(tab, block[0], block[block.size - 1])
  })
}

test "the leaves go over, and settle where they should even if she turns again meanwhile" {
  tab = open_octavo([50, 100, 175])
  expect drawn_stacks(tab) == ["10.0", "30.0"]
  tab.click("Next opening")
  wait(300ms)
  expect tab.count(css(".turning")) > 0
  tab.click("Next opening")
  wait(1s)
  expect drawn_stacks(tab) == ["35.0", "5.0"] and tab.count(css(".turning")) == 0
}

test "one joint is drawn in its seat, and the other as far above it as the figures say" {
  tab = open_octavo([90, 110], limit: 180)
  enter(tab, "Cradle angle", "180")
  bed = points_of(tab, ".cradle > :nth-child(6)")
  expect drawn_length(tab, bed[0], points_of(tab, ".front .cover")[0]) == "4.0"
  expect drawn_length(tab, bed[1], points_of(tab, ".back .cover")[0]) == "0.0"

  // The glow fills the air between the seats, the slope's edge and the lifted joint.
  edge = points_of(tab, ".cradle > :nth-child(5)")[0]
  glow = points_of(tab, ".gap:has(+ .front)")
  for corner in [bed[0], bed[1], edge, points_of(tab, ".front .cover")[0]] {
    expect glow.any(at => at.distance_to(corner) < 0.02)
  }
}
