// The page on a phone or a tablet, where the tray, the map and the cards are one above another.
import test_tabs { BrowserTab, css }
import ./evolution { tree_of_life }
import ./names { name_of }
import ./testing/notebooks { SavedNotebook, expedition_beginning_with, store }
import ./testing/steps {
  climb, find, greatest_tip, mount_at, scattered_tips, selected_name, way_to_first,
}
import ./testing/windows { Pointer, is_in_window, open_page, phone }
import ./tree { Tree }

with test_tabs

fn is_all_in_sight(tab: BrowserTab) -> Bool {
  parts = tab.bounding_boxes(css("h1, .tray .portrait, .features li, #map, .branch"))
  tab.count(css(".features li")) == 16 and parts.all(part => is_in_window(part, phone))
}

// Puts her on an expedition, with the specimen whose features make the tray tallest.
fn hunt_wordiest(tab: BrowserTab, tree: Tree) {
  wordiest = greatest_tip(tree, id => tree.genome(id).features.sum(feature => feature.label.size))
  store(tab, SavedNotebook { expedition: expedition_beginning_with(wordiest) })
  expect tab.is_visible("1 of 5")
}

test "the page is no wider than a small phone" {
  tab = open_page(size: (360, 740), pointer: :finger)
  expect not tab.overflows_horizontally(css("html"))
}

test "on a phone, the specimen, its features and each fork's cards are in sight together" {
  set_time_limit(2m)
  tab = open_page(size: phone)
  expect tab.texts(css(".clue b")) == ["six legs", "hooves", "lantern", "flippers"]
  for branch in way_to_first {
    expect is_all_in_sight(tab)
    climb(tab, [branch])
  }

  expect is_in_window(tab.bounding_box("Place the specimen here"), phone)
}

test "on a phone, an expedition's wordiest specimen and each fork's cards are in sight together" {
  set_time_limit(2m)
  (tab, tree) = (open_page(size: phone), tree_of_life())
  hunt_wordiest(tab, tree)
  for branch in way_to_first {
    expect is_all_in_sight(tab)
    climb(tab, [branch])
  }
}

test "picking a search result leaves the whole map in sight, below the tray" {
  set_time_limit(3m)
  size = each(phone, (360, 640), (740, 360))
  tab = open_page(size: size)
  mount_at(tab, "Merebina clavata")
  find(tab, "Calimuga pinguis")
  (map, tray) = (tab.bounding_box(css("#map")), tab.bounding_box(css(".tray")))
  expect max(tray.y + tray.height, 0.0) <= map.y + 1.0 and map.y + map.height <= F64(size.1) + 1.0
  expect tab.is_focused(css("#fork"))
}

test "on a tablet, a card's words keep clear of its edges" {
  tab = open_page(size: (820, 1100))
  for i, card in tab.bounding_boxes(css(".branch")) {
    words = tab.bounding_boxes(css(".branch:nth-of-type({i + 1}) .clue > *"))
    expect words.all(it => card.x + 20.0 < it.x and it.x + it.width < card.x + card.width - 20.0)
  }
}

test "on a phone, a hint's words cover neither the tray nor the map" {
  tab = open_page(size: phone)
  tab.click("Hint")
  toast = tab.bounding_box(css(".toast"))
  expect not tab.bounding_boxes(css(".tray, #map")).any(part => part.overlaps(toast))
}

test "on a phone, a tip can be placed at or sent to a friend, with the specimen in sight" {
  set_time_limit(3m)
  tab = open_page(size: phone, pointer: each(Pointer.finger, Pointer.mouse))
  if each(false, true) { tab.click("Mount an expedition") }
  climb(tab, [3, 3, 3, 1, 2, 2, 1, 1, 2, 3])
  expect selected_name(tab) == "Rhoduna striata"
  for part in ["Place the specimen here", "Copy a puzzle link", css(".tray .portrait"), css("h1")] {
    expect is_in_window(tab.bounding_box(part), phone)
  }

  expect not tab.overflows_horizontally(css("html, .actions, .actions button"))
}

test "on an expedition with a touch screen, the button for placing is in sight" {
  tab = open_page(size: phone, pointer: :finger)
  mount_at(tab, "Merebina clavata")
  climb(tab, [1, 1])
  expect selected_name(tab) == "Galedotha ungulata" and tab.texts(css(".stage")) == ["1 of 5"]
  for part in ["Place the specimen here", css(".tray .portrait"), css(".stage"), css("h1")] {
    expect is_in_window(tab.bounding_box(part), phone)
  }
}

test "on a phone, she can place at any tip without scrolling, whatever else is showing" {
  set_time_limit(5m)
  size = each(phone, (360, 740))
  pointer = each(Pointer.finger, Pointer.mouse)
  (tab, tree) = (open_page(size: size, pointer: pointer), tree_of_life())
  longest_heading = greatest_tip(tree, id => name_of(tree, id).size * tree.changes(id).size)

  // Each round takes more of the window: for a banner, and then for one notice and for two.
  for round in 0..4 {
    if round == 1 { hunt_wordiest(tab, tree) }
    if round == 2 { tab.click(css(".features li:first-child .chip")) }
    if round == 3 { tab.click("Compare") }
    for tip in [scattered_tips(tree, 5)[round + 1], longest_heading] {
      find(tab, name_of(tree, Size(tip)))
      tab.scroll_by(css(".tray"), 0.0, -1000.0)
      place = tab.bounding_box("Place the specimen here")
      for part in [place] + tab.bounding_boxes(css("h1, .tray .portrait")) {
        expect is_in_window(part, size)
      }

      // Short of a notice, the larger window has room for the rest of the tip's panel too.
      if round < 2 and size == phone {
        rest = tab.bounding_boxes(css(".fork header, .actions button, .tip-picture"))
        expect rest.all(part => is_in_window(part, size) and not part.overlaps(place))
      }
    }
  }
}

test "on a phone held sideways, the button for placing is in sight, and clear of the map" {
  set_time_limit(2m)
  size = each((844, 340), (932, 430))
  tab = open_page(size: size, pointer: :finger)
  find(tab, "Rhoduna striata")
  place = tab.bounding_box("Place the specimen here")
  expect is_in_window(place, size)
  expect not place.overlaps(tab.bounding_box(css("#map")))
}
