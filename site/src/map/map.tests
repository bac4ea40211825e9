// Which species a press on the map goes to. viewport.tests moves the map.
import test_tabs { BrowserTab, css, wait }
import ../evolution { tree_of_life }
import ../names { name_of }
import ../point { Point, point }
import ../testing/notebooks { store_finds }
import ../testing/ruler { center_of }
import ../testing/species {
  galedotha_ungulata, galubalis_cochleata, lamacira_erecta, oradilla_grallator, rhoderix_viridis,
  rhoduna_striata,
}
import ../testing/steps { climb, drawing, find, pinch_open, selected_name, show_with_lookalike }
import ../testing/windows { Pointer, desktop, open_page, phone, press_at }

with test_tabs

test "a species is picked on the map, and the trail leads back" {
  tab = open_page()
  tab.click(css(".medallion[data-species='2'] > circle"))
  expect selected_name(tab) == "Halacera fulgurata"
  expect tab.count(css(".trail button")) == 3
  tab.click("Its parent")
  expect selected_name(tab) == "Alaba hexapus"
  tab.click(css(".trail button:first-child"))
  expect selected_name(tab) == "Mater omnium"
}

test "a press picks a species up to a finger's width from its edge, and no further" {
  set_time_limit(2m)
  tab = open_page()
  circle = tab.bounding_box(css(".selected > circle"))
  for side in [point(1.0, 0.0), point(-1.0, 0.0), point(0.0, 1.0)] {
    for (gap, is_picked) in [(30.0, false), (15.0, true)] {
      climb(tab, [3])
      tab.click("Whole tree")
      press_at(tab, center_of(circle) + side * (circle.width / 2.0 + gap), target: css("#map"))
      expect (selected_name(tab) == "Mater omnium") == is_picked
      tab.click(css(".trail button:first-child"))
    }
  }
}

test "a drag that ends on a species doesn't pick it" {
  tab = open_page()
  tab.drag(
    css(".medallion[data-species='1'] > circle"),
    css(".medallion[data-species='2'] > circle"),
  )
  expect selected_name(tab) == "Mater omnium"
}

test "a tap just after a quick drag counts, and the drag itself picks nothing" {
  tab = open_page(size: phone, pointer: :finger)
  tab.finger_down(css("#map"), 60.0, 60.0)
  tab.finger_move(css("#map"), 140.0, 60.0)
  tab.finger_up()
  expect selected_name(tab) == "Mater omnium"
  tab.tap(css(".medallion[data-species='1'] > circle"))
  expect selected_name(tab) == "Alaba hexapus"
}

test "a pinch picks nothing, and a tap after it counts" {
  tab = open_page(size: (360, 740), pointer: :finger)
  pinch_open(tab)
  expect selected_name(tab) == "Mater omnium"
  tab.tap(css(".medallion[data-species='1'] > circle"))
  expect selected_name(tab) == "Alaba hexapus"
}

// Goes back to the first animal, and drags the map until `target` is at this point of it.
fn bring(tab: BrowserTab, target: Str, to: Point) {
  tab.click(css(".trail button:first-child"))
  tab.click("Zoom in")
  map = tab.bounding_box(css("#map"))
  shift = point(map.x, map.y) + to - center_of(tab.bounding_box(target))
  from = point(180.0 - shift.x / 2.0, 100.0)
  tab.point_at(css("#map"), from.x, from.y)
  tab.pointer_down()
  tab.point_at(css("#map"), from.x, from.y + 50.0)
  tab.point_at(css("#map"), from.x + shift.x, from.y + shift.y)
  tab.pointer_up()
  wait(1s)
  expect (center_of(tab.bounding_box(target)) - point(map.x, map.y) - to).length() < 1.5
}

test "wherever a star or a picture lies on the map, one press goes to its species and stays" {
  set_time_limit(5m)
  pointer = each(Pointer.finger, Pointer.mouse)
  (tab, tree) = (open_page(size: phone, pointer: pointer), tree_of_life())
  store_finds(tab, [lamacira_erecta])
  for (target, id) in [(".find", lamacira_erecta), (".medallion[data-species='1'] > circle", 1)] {
    // Most of these are along the foot, where the trail grows as she arrives.
    for (x, y) in [(40, 50), (250, 70)][..] + List.filled_by(6, i => (70 + 40 * i, 224)) {
      bring(tab, css(target), point(F64(x), F64(y)))
      if pointer == :finger { tab.tap(css(target)) } else { tab.click(css(target)) }
      wait(1s)
      expect selected_name(tab) == name_of(tree, Size(id))
    }
  }
}

test "a press on any part of a star goes to its find, even inside the common ancestor's ring" {
  set_time_limit(3m)
  tab = open_page(size: phone, pointer: :finger)
  store_finds(tab, [oradilla_grallator])

  // These are its middle and the ends of its five arms.
  for (x, y) in [(0, 0), (0, -9), (8, -3), (5, 7), (-5, 7), (-8, -3)] {
    tab.click(css(".trail button:first-child"))
    at = center_of(tab.bounding_box(css(".find"))) + point(F64(x), F64(y) + 0.76)
    press_at(tab, at, pointer: :finger, target: css("#map"))
    wait(1s)
    expect selected_name(tab) == "Oradilla grallator"
  }

  find(tab, "Arctagix grallator")
  tab.click("Compare")
  find(tab, "Umbrosida laevis")
  tab.click("Whole tree")
  expect tab.bounding_box(css(".meeting")).overlaps(tab.bounding_box(css(".find")))
  tab.tap(css(".find"))
  expect selected_name(tab) == "Oradilla grallator"
}

test "zoomed right out, a press on a star goes to its find" {
  set_time_limit(2m)
  tab = open_page(size: each(desktop, phone))
  store_finds(tab, [oradilla_grallator, rhoduna_striata, galedotha_ungulata])
  find(tab, "Rhoduna striata")
  tab.click("Whole tree")
  for _ in 0..2 { tab.click("Zoom out") }
  press_at(tab, center_of(tab.bounding_boxes(css(".find"))[0]), target: css("#map"))
  expect selected_name(tab) == "Oradilla grallator"
}

test "on a phone, a tap on the star of a friend's puzzle goes to that species" {
  tab = open_page(size: phone, pointer: :finger, address: "/?puzzle=5348243351")
  tab.tap("Accept the puzzle")
  find(tab, "Lamacira erecta")
  tab.tap("Place the specimen here")
  wait(1s)
  tab.tap("Next specimen")
  tab.tap(css(".find"))
  wait(1s)
  expect selected_name(tab) == "Lamacira erecta"
}

test "on a phone, a tap on a star near the foot of the map goes to that find" {
  (id, name) =
    each((galubalis_cochleata, "Galubalis cochleata"), (rhoderix_viridis, "Rhoderix viridis"))
  tab = open_page(size: phone, pointer: :finger)
  store_finds(tab, [id])
  tab.tap(css(".find"))
  wait(1s)
  expect selected_name(tab) == name
}

test "a press on a pin goes to its species, and not to one that's hidden under it" {
  tab = open_page()
  show_with_lookalike(tab, "Oradilla grallator")
  press_at(tab, center_of(tab.bounding_box(css(".pin.pinned"))), target: css("#map"))
  expect selected_name(tab) == "Oradilla grallator"
}

test "whichever animal on the map is pressed, she arrives at that animal" {
  set_time_limit(3m)
  picture = each(".pin.pinned", ".pin:not(.pinned)", ".medallion[data-species='1']")
  tab = open_page()

  // Each is pressed near its rim, on opposite sides.
  for side in [point(0.3, -0.3), point(-0.3, 0.3)] {
    show_with_lookalike(tab, "Arctagix grallator")
    (animal, box) = (drawing(tab, picture), tab.bounding_box(css(picture)))
    press_at(tab, center_of(box) + side * box.width, target: css("#map"))
    expect drawing(tab, ".fork header") == animal
    tab.click("Stop comparing")
  }
}

test "a press on the common ancestor's ring goes there, even when it's far too small to draw" {
  tab = open_page()
  find(tab, "Oradilla grallator")
  tab.click("Compare")
  find(tab, "Arctagix grallator")
  tab.click("Whole tree")
  press_at(tab, center_of(tab.bounding_box(css(".meeting"))), target: css("#map"))
  expect selected_name(tab) == "Umbrosida laevis"
}
