import test_tabs { css }
import ../steps { enter, open_octavo }

with test_tabs

test "the pattern has the sizes that were worked out by hand" {
  tab = open_octavo([100])
  expect tab.texts(css(".flat text")) == [
    "Glue tab 15.0", "Wall 89.3", "Front cover 150.0", "Spine 50.0", "Back cover 150.0",
    "Wall 89.3", "Glue tab 15.0", "Base 315.8 × 200.0", "← Rib’s front", "← Rib’s front",
  ]
  expect tab.texts(css(".of-pattern dd")) == ["559 × 200 mm", "4", "8"]
  expect tab.texts(css(".dimension text")) == ["315.8 mm", "95.0 mm", "95.0 mm"]
  expect tab.count(css(".flat .valley")) == 2 and tab.count(css(".flat .glue")) == 8
}

test "thinner card makes the walls longer, and leaves the cradle's height alone" {
  tab = open_octavo([100])
  enter(tab, "Card", "1")
  expect tab.texts(css(".flat text"))[1] == "Wall 92.1"
  expect tab.texts(css(".dimension text")) == ["312.8 mm", "95.0 mm", "95.0 mm"]
}

test "the pattern follows the cradle that's showing" {
  tab = open_octavo([25, 175], limit: 180)
  tab.click("Use 2 cradles")
  expect tab.texts(css(".flat text", showing: "Wall")) == ["Wall 44.0", "Wall 14.0"]
  expect tab.texts(css(".dimension text")) == ["344.0 mm", "50.0 mm", "20.0 mm"]
  tab.click("Next opening")
  expect tab.texts(css(".flat text", showing: "Wall")) == ["Wall 14.0", "Wall 44.0"]
}
