import test_tabs { BrowserTab, css, wait }
import ./map/ruler { center_of }
import ./pages { Pointer, find, name_in_hand, open_drawer, open_still, press_window, selected_name }
import ./evolution { tree_of_life }

with test_tabs

// Presses twice in the middle of a control, whatever is there the second time.
fn press_twice(tab: BrowserTab, pointer: Pointer, control: Str) {
  tab.hover(control)
  at = center_of(tab.bounding_box(control))
  press_window(tab, pointer, at)
  wait(150ms)
  press_window(tab, pointer, at)
}

// The browser counts only `double_click` as one, and only `press_twice` lets a flight get going.
fn double_click(tab: BrowserTab, control: Str) {
  if each(true, false) { tab.double_click(control) } else { press_twice(tab, :mouse, control) }
}

test "a double click on Accept starts at the first animal, and a click a second later counts" {
  tab = open_still(address: "/?puzzle=6123133222")
  double_click(tab, "Accept the puzzle")
  expect selected_name(tab) == "Mater omnium"
  expect name_in_hand(tab, tree_of_life()) == "Rhoduna striata"
  wait(1s)
  tab.click(css(".medallion[data-species='1'] > circle"))
  expect selected_name(tab) == "Alaba hexapus"
}

test "a double click on a founder's Expedition button begins the hunt at its base" {
  set_time_limit(2m)
  tab = open_still()
  tab.set_frame_rate(10)
  tab.set_reduced_motion(false)
  open_drawer(tab, "Survey")
  double_click(tab, "Mount an expedition at Quiligys cochleata")
  wait(1s)
  expect selected_name(tab) == "Quiligys cochleata" and tab.texts(css(".stage")) == ["1 of 5"]
}

test "a double click on See both on the tree leaves the same two on the map" {
  set_time_limit(2m)
  tab = open_still()
  tab.set_frame_rate(10)
  tab.set_reduced_motion(false)
  find(tab, "Lamomica fimbriata")
  tab.click("Compare")
  tab.click("Find its lookalike")
  wait(2s)
  double_click(tab, "See both on the tree")
  wait(1s)
  expect tab.texts(css(".pairing p"))
    == ["Lamomica fimbriata and Ceridalis piscina last shared an ancestor in Mater omnium."]
  expect tab.count(css(".pin")) == 2
}
