import test_tabs { css }
import ./pages { climb, drawing, open_still, selected_name, way_to_first }

with test_tabs

test "the common ancestor follows the selection" {
  tab = open_still()
  climb(tab, [2, 1, 2])
  tab.click("Compare")
  expect tab.texts(css(".pairing i")) == ["Calimuga pinguis"]

  // Its child, its parent, its niece, and then a species on another bough.
  climb(tab, [2])
  expect tab.texts(css(".pairing p")) == ["Calimuga pinguis is an ancestor of Doropodon hexapus."]
  tab.click("Its parent")
  tab.click("Its parent")
  expect tab.texts(css(".pairing p")) == ["Calimuga pinguis descends from Quiligys cochleata."]
  climb(tab, [1, 1])
  expect tab.texts(css(".pairing .ancestor")) == ["Quiligys cochleata"]
  tab.click(css(".trail button:first-child"))
  climb(tab, [3])
  expect tab.texts(css(".pairing i")) == ["Calimuga pinguis", "Alaba palmipes", "Mater omnium"]

  tab.click("Stop comparing")
  expect tab.count(css(".pairing")) == 0
}

test "a lookalike is shown beside its double, and both are pinned on the map" {
  tab = open_still()
  climb(tab, way_to_first)
  tab.click("Compare")
  tab.click("Find its lookalike")
  expect tab.texts(css(".trio b")) == ["Oradilla grallator", "Mater omnium", "Balecys cochleata"]
  expect tab.texts(css(".comparison h3"))
    == ["Inherited from that ancestor · 0", "Alike, but evolved separately · 11", "Different · 5"]

  tab.click("See both on the tree")
  pins = tab.bounding_boxes(css(".pin"))
  expect pins.size == 2 and pins.all(pin => pin.overlaps(tab.bounding_box(css("#map"))))

  tab.click("Side by side")
  tab.click("Go to where they parted")
  expect selected_name(tab) == "Mater omnium"
}

test "the three pictures are of the two species and their common ancestor" {
  tab = open_still()
  ancestor = drawing(tab, ".fork header")
  (first, second) = (drawing(tab, ".branch:nth-of-type(1)"), drawing(tab, ".branch:nth-of-type(3)"))
  climb(tab, [1])
  tab.click("Compare")
  tab.click("Its parent")
  climb(tab, [3])
  tab.click("Side by side")
  expect [1, 2, 3].map(n => drawing(tab, ".trio figure:nth-child({n})"))
    == [first, ancestor, second]
}
