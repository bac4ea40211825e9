// Zooming the map, dragging it and flying about it.
import test_tabs { css, wait }
import ../testing/steps { climb, find, pinch_open, selected_name }
import ../testing/windows { open_page, phone }

with test_tabs

const first_animal = ".medallion[data-species='0'] > circle"

test "the map is zoomed by its buttons and dragged by the pointer" {
  tab = open_page(has_flights: true)
  before = tab.bounding_box(css(first_animal))
  tab.click("Zoom out")
  wait(1s)
  expect tab.bounding_box(css(first_animal)).width < before.width * 0.9

  tab.click("Whole tree")
  wait(1s)
  tab.point_at(css("#map"), 100.0, 100.0)
  tab.pointer_down()
  tab.point_at(css("#map"), 160.0, 70.0)
  tab.pointer_up()
  after = tab.bounding_box(css(first_animal))
  expect (after.x - before.x).is_near(60.0, 1.0) and (after.y - before.y).is_near(-30.0, 1.0)
}

test "the map is zoomed by the wheel, and moved and zoomed by its keys" {
  tab = open_page()
  start = tab.bounding_box(css(first_animal))
  tab.scroll_by(css("#map"), 0.0, -100.0)
  expect tab.bounding_box(css(first_animal)).width > start.width * 1.05

  tab.press_in(css("#map"), "0")
  expect tab.bounding_box(css(first_animal)) == start
  tab.press("left")
  expect tab.bounding_box(css(first_animal)).x > start.x + 10.0
  tab.press("+")
  expect tab.bounding_box(css(first_animal)).width > start.width * 1.05
}

test "on a phone, a pinch zooms the map" {
  tab = open_page(size: (360, 740), pointer: :finger)
  before = tab.bounding_box(css(first_animal))
  pinch_open(tab)
  expect (tab.bounding_box(css(first_animal)).width / before.width).is_near(2.0, 0.05)
}

test "a flight that's interrupted by another ends at the second species" {
  tab = open_page(has_flights: true)
  tab.set_frame_rate(10)
  climb(tab, [1])
  wait(400ms)
  climb(tab, [2])
  wait(2s)
  (map, species) = (tab.bounding_box(css("#map")), tab.bounding_box(css(".selected > circle")))
  expect selected_name(tab) == "Halacera turrita"
  expect map.overlaps(species) and species.width > 80.0
}

test "Back to the selected species brings back the very view that she arrived with" {
  tab = open_page(size: phone, pointer: :finger)
  picture = css(".selected > circle")
  find(tab, "Halopuna binocula")
  arrived = tab.bounding_box(picture)
  tab.tap("Zoom out")
  expect tab.bounding_box(picture).width < arrived.width
  tab.tap("Whole tree")
  tab.tap("Back to the selected species")
  expect tab.bounding_box(picture) == arrived
}
