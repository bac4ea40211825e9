import test_tabs { css, wait }
import ./testing/steps { selected_name }
import ./testing/windows { open_page }

with test_tabs

const first_animal = ".medallion[data-species='0'] > circle"

test "the map is zoomed by its buttons and dragged by the pointer" {
  tab = open_page(has_flights: true)
  before = tab.bounding_box(css(first_animal))
  tab.click("Zoom out")
  wait(1s)
  expect tab.bounding_box(css(first_animal)).width < before.width * 0.9

  tab.click("Whole tree")
  wait(1s)
  tab.point_at(css("#map"), 100.0, 100.0)
  tab.pointer_down()
  tab.point_at(css("#map"), 160.0, 70.0)
  tab.pointer_up()
  after = tab.bounding_box(css(first_animal))
  expect (after.x - before.x).is_near(60.0, 1.0) and (after.y - before.y).is_near(-30.0, 1.0)
}

test "the keys take branches and go back, but not while a name is being typed" {
  tab = open_page()
  for key in ["2", "3", "1", "2", "p"] { tab.press(key) }
  expect selected_name(tab) == "Quiligys cochleata"
  tab.press("/")
  tab.press("p")
  expect tab.value("Find a species") == "p" and selected_name(tab) == "Quiligys cochleata"
}

test "the map is zoomed by the wheel, and moved and zoomed by its keys" {
  tab = open_page()
  start = tab.bounding_box(css(first_animal))
  tab.scroll_by(css("#map"), 0.0, -100.0)
  expect tab.bounding_box(css(first_animal)).width > start.width * 1.05

  tab.press_in(css("#map"), "0")
  expect tab.bounding_box(css(first_animal)) == start
  tab.press("left")
  expect tab.bounding_box(css(first_animal)).x > start.x + 10.0
  tab.press("+")
  expect tab.bounding_box(css(first_animal)).width > start.width * 1.05
}

test "the keys open the cabinet and the guide" {
  (key, title) = each(("c", "Your cabinet"), ("?", "Field guide"))
  tab = open_page()
  tab.press(key)
  expect tab.texts(css("dialog h2")) == [title]
}

test "the keys leave the tree alone while the guide is open" {
  tab = open_page()
  tab.click("Field guide")
  tab.press("1")
  tab.click("Back to the tree")
  expect selected_name(tab) == "Mater omnium"
}

test "it fits a phone, where a pinch zooms and a tap picks a species" {
  tab = open_page(size: (360, 740), pointer: :finger)
  expect not tab.overflows_horizontally(css("html"))

  before = tab.bounding_box(css(first_animal))
  tab.finger_down(css("#map"), 170.0, 210.0)
  tab.finger_down(css("#map"), 210.0, 210.0, finger: 2)
  tab.finger_move(css("#map"), 250.0, 210.0, finger: 2)
  tab.cancel_touch()
  expect (tab.bounding_box(css(first_animal)).width / before.width).is_near(2.0, 0.05)
  expect selected_name(tab) == "Mater omnium"

  tab.tap(css(".medallion[data-species='1'] > circle"))
  expect selected_name(tab) == "Alaba hexapus"
}

test "nothing breaks under random use" {
  set_time_limit(3m)
  tab = open_page()
  tab.set_frame_rate(4)
  tab.run_random_steps(60)
}
