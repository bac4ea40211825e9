import test_tabs { css, wait }
import ./point { point }
import ./testing/ruler { center_of }
import ./testing/steps { climb, drawing, selected_name }
import ./testing/windows { open_page, press_at }

with test_tabs

test "the first fork shows three branches that add up to the whole tree" {
  tab = open_page()
  expect selected_name(tab) == "Mater omnium"
  expect tab.texts(css(".rank")) == ["Ancestor of 49,999"]
  expect tab.texts(css(".branch .name")) == ["Alaba hexapus", "Alaba ungulata", "Alaba palmipes"]
  expect tab.texts(css(".branch .size"))
    == ["19,999 species this way", "15,715 species this way", "14,285 species this way"]
  expect tab.texts(css(".clue b")) == ["six legs", "hooves", "lantern", "flippers"]
  expect tab.texts(css(".clue small")) == ["in all", "in all", "in 33%", "in all"]
  expect tab.is_disabled("Its parent")
}

test "a branch's changes are the same in the panel and on the map" {
  tab = open_page()
  climb(tab, [2])
  expect tab.texts(css(".origin")) == ["peg feet → hooves", "bare head → lantern"]
  expect tab.texts(css(".marks[data-species='20000'] > div")) == ["hooves", "lantern"]
  expect tab.attribute(css(".medallion.selected"), "data-species") == "20000"
}

test "a species is picked on the map, and the trail leads back" {
  tab = open_page()
  tab.click(css(".medallion[data-species='2'] > circle"))
  expect selected_name(tab) == "Halacera fulgurata"
  expect tab.count(css(".trail button")) == 3
  tab.click("Its parent")
  expect selected_name(tab) == "Alaba hexapus"
  tab.click(css(".trail button:first-child"))
  expect selected_name(tab) == "Mater omnium"
}

test "a drag that ends on a species doesn't pick it" {
  tab = open_page()
  tab.drag(
    css(".medallion[data-species='1'] > circle"),
    css(".medallion[data-species='2'] > circle"),
  )
  expect selected_name(tab) == "Mater omnium"
}

test "a flight that's interrupted by another ends at the second species" {
  tab = open_page(has_flights: true)
  tab.set_frame_rate(10)
  climb(tab, [1])
  wait(400ms)
  climb(tab, [2])
  wait(2s)
  (map, species) = (tab.bounding_box(css("#map")), tab.bounding_box(css(".selected > circle")))
  expect selected_name(tab) == "Halacera turrita"
  expect map.overlaps(species) and species.width > 80.0
}

test "pointing at a branch's card picks it out on the map" {
  tab = open_page()
  tab.hover(css(".branch:nth-of-type(3)"))
  expect tab.attribute(css(".pointed-at"), "data-species") == "35715"
  tab.hover("Hint")
  expect tab.count(css(".pointed-at")) == 0
}

test "a species is the same animal on its card, on the map, in the trail and in the heading" {
  tab = open_page()
  (parent, card) = (drawing(tab, ".fork header"), drawing(tab, ".branch:nth-of-type(2)"))
  expect card != parent
  climb(tab, [2])
  for picture in [".fork header", ".medallion.selected", ".trail [aria-current]"] {
    expect drawing(tab, picture) == card
  }
}

test "the golden route reaches the selected species, and no further" {
  tab = open_page()
  climb(tab, [1])
  route = tab.bounding_box(css(".route:not(.pinned)"))
  expect route.overlaps(tab.bounding_box(css(".selected > circle")))
  expect not route.overlaps(tab.bounding_box(css(".medallion[data-species='2'] > circle")))
}

test "a press picks a species up to a finger's width from its edge, and no further" {
  set_time_limit(2m)
  tab = open_page()
  circle = tab.bounding_box(css(".selected > circle"))
  for side in [point(1.0, 0.0), point(-1.0, 0.0), point(0.0, 1.0)] {
    for (gap, is_picked) in [(30.0, false), (15.0, true)] {
      climb(tab, [3])
      tab.click("Whole tree")
      press_at(tab, center_of(circle) + side * (circle.width / 2.0 + gap), target: css("#map"))
      expect (selected_name(tab) == "Mater omnium") == is_picked
      tab.click(css(".trail button:first-child"))
    }
  }
}
