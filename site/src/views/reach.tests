import test_tabs { css }
import ../steps { enter, open_octavo }

with test_tabs

test "a cradle's reach ends at the largest gap, or sooner at the limit" {
  tab = open_octavo([100], limit: 130)
  expect tab.is_visible("Cradle A suits only pp. 200–201.")

  // At 110° a leaf lifts a joint by 0.4 cos² 35°, and draws it in a little. Eleven make 3.03 mm.
  enter(tab, "Cradle angle", "110")
  expect tab.is_visible("Cradle A suits any opening from pp. 180–181 to pp. 220–221.")
  (track, stretch) = (tab.bounding_box(css(".track")), tab.bounding_box(css(".stretch")))
  expect ((stretch.x - track.x) / track.width).is_near(0.45, 0.002)
  expect (stretch.width / track.width).is_near(0.1, 0.002)

  enter(tab, "Cradle angle", "131")
  expect tab.is_visible("Cradle A is too wide for any opening.") and tab.count(css(".stretch")) == 0
}
