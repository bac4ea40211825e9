import test_tabs { BrowserTab, css, wait }
import ../evolution { tree_of_life }
import ../names { name_of }
import ../point { Point, point }
import ../testing/notebooks { store_finds }
import ../testing/ruler { center_of }
import ../testing/species { lamacira_erecta, oradilla_grallator }
import ../testing/steps { find, selected_name }
import ../testing/windows { Pointer, open_page, phone, press_at }

with test_tabs

// Goes back to the first animal, and drags the map until `target` is at this point of it.
fn bring(tab: BrowserTab, target: Str, to: Point) {
  tab.click(css(".trail button:first-child"))
  tab.click("Zoom in")
  map = tab.bounding_box(css("#map"))
  shift = point(map.x, map.y) + to - center_of(tab.bounding_box(target))
  from = point(180.0 - shift.x / 2.0, 100.0)
  tab.point_at(css("#map"), from.x, from.y)
  tab.pointer_down()
  tab.point_at(css("#map"), from.x, from.y + 50.0)
  tab.point_at(css("#map"), from.x + shift.x, from.y + shift.y)
  tab.pointer_up()
  wait(1s)
  expect (center_of(tab.bounding_box(target)) - point(map.x, map.y) - to).length() < 1.5
}

test "wherever a star or a picture lies on the map, one press goes to its species and stays" {
  set_time_limit(5m)
  pointer = each(Pointer.finger, Pointer.mouse)
  (tab, tree) = (open_page(size: phone, pointer: pointer), tree_of_life())
  store_finds(tab, [lamacira_erecta])
  for (target, id) in [(".find", lamacira_erecta), (".medallion[data-species='1'] > circle", 1)] {
    // Most of these are along the foot, where the trail grows as she arrives.
    for (x, y) in [(40, 50), (250, 70)][..] + List.filled_by(6, i => (70 + 40 * i, 224)) {
      bring(tab, css(target), point(F64(x), F64(y)))
      if pointer == :finger { tab.tap(css(target)) } else { tab.click(css(target)) }
      wait(1s)
      expect selected_name(tab) == name_of(tree, Size(id))
    }
  }
}

test "a press on any part of a star goes to its find, even inside the common ancestor's ring" {
  set_time_limit(3m)
  tab = open_page(size: phone, pointer: :finger)
  store_finds(tab, [oradilla_grallator])

  // These are its middle and the ends of its five arms.
  for (x, y) in [(0, 0), (0, -9), (8, -3), (5, 7), (-5, 7), (-8, -3)] {
    tab.click(css(".trail button:first-child"))
    at = center_of(tab.bounding_box(css(".find"))) + point(F64(x), F64(y) + 0.76)
    press_at(tab, at, pointer: :finger, target: css("#map"))
    wait(1s)
    expect selected_name(tab) == "Oradilla grallator"
  }

  find(tab, "Arctagix grallator")
  tab.click("Compare")
  find(tab, "Umbrosida laevis")
  tab.click("Whole tree")
  expect tab.bounding_box(css(".meeting")).overlaps(tab.bounding_box(css(".find")))
  tab.tap(css(".find"))
  expect selected_name(tab) == "Oradilla grallator"
}

test "a tap just after a quick drag counts, and the drag itself picks nothing" {
  tab = open_page(size: phone, pointer: :finger)
  tab.finger_down(css("#map"), 60.0, 60.0)
  tab.finger_move(css("#map"), 140.0, 60.0)
  tab.finger_up()
  expect selected_name(tab) == "Mater omnium"
  tab.tap(css(".medallion[data-species='1'] > circle"))
  expect selected_name(tab) == "Alaba hexapus"
}
