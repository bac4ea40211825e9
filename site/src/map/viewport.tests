import test_tabs { css }
import ../testing/steps { find }
import ../testing/windows { open_page, phone }

with test_tabs

test "Back to the selected species brings back the very view that she arrived with" {
  tab = open_page(size: phone, pointer: :finger)
  picture = css(".selected > circle")
  find(tab, "Halopuna binocula")
  arrived = tab.bounding_box(picture)
  tab.tap("Zoom out")
  expect tab.bounding_box(picture).width < arrived.width
  tab.tap("Whole tree")
  tab.tap("Back to the selected species")
  expect tab.bounding_box(picture) == arrived
}
