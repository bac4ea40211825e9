import test_tabs { css }
import ./testing/ruler { center_of, is_inside }
import ./testing/steps { climb, drawing, find, selected_name, show_with_lookalike, way_to_first }
import ./testing/windows { is_in_window, open_page }

with test_tabs

test "the common ancestor follows the selection" {
  tab = open_page()
  climb(tab, [2, 1, 2])
  tab.click("Compare")
  expect tab.texts(css(".pairing i")) == ["Calimuga pinguis"]

  // Its child, its parent, its niece, and then a species on another bough.
  climb(tab, [2])
  expect tab.texts(css(".pairing p")) == ["Calimuga pinguis is an ancestor of Doropodon hexapus."]
  tab.click("Its parent")
  tab.click("Its parent")
  expect tab.texts(css(".pairing p")) == ["Calimuga pinguis descends from Quiligys cochleata."]
  climb(tab, [1, 1])
  expect tab.texts(css(".pairing .ancestor")) == ["Quiligys cochleata"]
  tab.click(css(".trail button:first-child"))
  climb(tab, [3])
  expect tab.texts(css(".pairing i")) == ["Calimuga pinguis", "Alaba palmipes", "Mater omnium"]

  tab.click("Stop comparing")
  expect tab.count(css(".pairing")) == 0
}

test "a lookalike is shown beside its double, and both are pinned on the map" {
  tab = open_page()
  climb(tab, way_to_first)
  tab.click("Compare")
  tab.click("Find its lookalike")
  expect tab.texts(css(".trio b")) == ["Oradilla grallator", "Mater omnium", "Balecys cochleata"]
  expect tab.texts(css(".comparison h3"))
    == ["Inherited from that ancestor · 0", "Alike, but evolved separately · 11", "Different · 5"]

  tab.click("See both on the tree")
  pins = tab.bounding_boxes(css(".pin"))
  expect pins.size == 2 and pins.all(pin => pin.overlaps(tab.bounding_box(css("#map"))))

  tab.click("Side by side")
  tab.click("Go to where they parted")
  expect selected_name(tab) == "Mater omnium"
}

test "a comparison's three pictures are of the two species and their common ancestor" {
  tab = open_page()
  ancestor = drawing(tab, ".fork header")
  (first, second) = (drawing(tab, ".branch:nth-of-type(1)"), drawing(tab, ".branch:nth-of-type(3)"))
  climb(tab, [1])
  tab.click("Compare")
  tab.click("Its parent")
  climb(tab, [3])
  tab.click("Side by side")
  expect [1, 2, 3].map(n => drawing(tab, ".trio figure:nth-child({n})"))
    == [first, ancestor, second]
}

test "side by side, two cousins are framed with their ancestor, and the way back leads to it" {
  tab = open_page()
  find(tab, "Oradilla grallator")
  tab.click("Compare")
  find(tab, "Lorinena quadrupes")
  tab.click("Side by side")
  expect tab.texts(css(".trio b"))
    == ["Oradilla grallator", "Quiligys cochleata", "Lorinena quadrupes"]
  expect tab.texts(css(".trio small"))
    == ["8 branches later", "Most recent common ancestor", "2 branches later"]

  map = tab.bounding_box(css("#map"))
  for picture in [".pin.pinned", ".selected > circle", "[data-species='20001'] > circle"] {
    expect is_inside(tab.bounding_box(css(picture)), map)
  }

  tab.click("Go to where they parted")
  expect selected_name(tab) == "Quiligys cochleata"
  tab.click("Side by side")
  expect tab.texts(css(".trio small"))
    == ["8 branches later", "Most recent common ancestor", "The ancestor itself"]
}

test "on a phone, See both on the tree leaves neither pin under the notice or the tray" {
  tab = open_page(size: (360, 740))
  show_with_lookalike(tab, "Oradilla grallator")
  (pins, covers) = (tab.bounding_boxes(css(".pin")), tab.bounding_boxes(css(".notice, .tray")))
  expect pins.size == 2
  expect pins.count(pin => covers.any(cover => cover.overlaps(pin))) == 0
}

test "in any window, See both on the tree leaves both in sight with nothing over them" {
  set_time_limit(4m)
  size = each((360, 640), (740, 360), (932, 430), (1366, 650))
  tab = open_page(size: size)

  // Between them, these and their lookalikes are at the top of the tree and low on either side.
  for name in ["Oradilla grallator", "Galedotha unguifera", "Brachubornis quadrupes"] {
    show_with_lookalike(tab, name)
    covers = tab.bounding_boxes(css(".notice, .tray, .trail, .map-buttons, .place"))
    pins = tab.bounding_boxes(css(".pin"))
    expect pins.size == 2
    for pin in pins + tab.bounding_boxes(css(".meeting, .meeting span")) {
      expect is_in_window(pin, size) and is_inside(pin, tab.bounding_box(css("#map")))
      expect not covers.any(cover => cover.overlaps(pin))
    }

    tab.click("Stop comparing")
  }
}

test "the common ancestor has a mark of its own on the map, which follows the selection" {
  set_time_limit(2m)
  tab = open_page()
  find(tab, "Oradilla grallator")
  tab.click("Compare")
  expect tab.count(css(".meeting")) == 0
  for (other, ancestor) in [("Lorinena quadrupes", 20_001), ("Arctagix grallator", 25_791)] {
    find(tab, other)
    tab.click("Side by side")
    tab.click("See both on the tree")
    picture = tab.bounding_box(css(".medallion[data-species='{ancestor}'] > circle"))
    ring = tab.bounding_box(css(".meeting"))
    expect (center_of(ring) - center_of(picture)).length() < 1.5 and is_inside(picture, ring)
    expect tab.texts(css(".meeting")) == ["Common ancestor"]
  }

  // It's still there when the ancestor is far too small to draw.
  tab.click("Whole tree")
  expect tab.count(css(".meeting")) == 1
  tab.click("Stop comparing")
  expect tab.count(css(".meeting")) == 0
}
