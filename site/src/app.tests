import test_tabs { css, open_tab, wait }

with test_tabs

const first_animal = ".medallion[data-species='0'] > circle"

test "the map is zoomed by its buttons and dragged by the pointer" {
  tab = open_tab("/")
  before = tab.bounding_box(css(first_animal))
  tab.click("Zoom out")
  wait(1s)
  expect tab.bounding_box(css(first_animal)).width < before.width * 0.9

  tab.click("Whole tree")
  wait(1s)
  tab.point_at(css("#map"), 100.0, 100.0)
  tab.pointer_down()
  tab.point_at(css("#map"), 160.0, 70.0)
  tab.pointer_up()
  after = tab.bounding_box(css(first_animal))
  expect (after.x - before.x).is_near(60.0, 1.0) and (after.y - before.y).is_near(-30.0, 1.0)
}
