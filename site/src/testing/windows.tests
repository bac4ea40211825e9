// Opening the page in a window, and pressing at a point of it.
import test_tabs { BoundingBox, BrowserTab, css, open_blank_tab }
import ../point { Point }
import ./ruler { is_inside }

// A width and a height, in pixels.
pub type WindowSize = (Int, Int)

pub const desktop: WindowSize = (1400, 860)
pub const phone: WindowSize = (390, 800)

// A touch screen has larger controls, and its taps reach the page in another way than clicks do.
pub type Pointer = mouse | finger

// The map's flights are off unless they're asked for, since most tests needn't sit through them.
pub fn open_page(
  size: WindowSize = desktop,
  pointer: Pointer = :mouse,
  address: Str = "/",
  browser: Str = "tab",
  has_flights: Bool = false,
) -> BrowserTab {
  tab = open_blank_tab(browser: browser)
  if pointer == :finger { tab.add_touch_screen() }
  tab.resize(size.0, size.1)
  tab.set_reduced_motion(not has_flights)
  tab.visit(address)
  tab
}

// Whether the whole of a box is in a window of this size.
pub fn is_in_window(box: BoundingBox, size: WindowSize) -> Bool {
  is_inside(box, BoundingBox { x: 0.0, y: 0.0, width: F64(size.0), height: F64(size.1) })
}

// Presses whatever is at a point of the window. If `target` is given, that's what has to be there.
pub fn press_at(tab: BrowserTab, at: Point, pointer: Pointer = :mouse, target: Str? = none) {
  topmost = css(if tab.count(css("dialog")) > 0 { "dialog" } else { "html" })
  element = target else topmost
  box = tab.bounding_box(element)
  if pointer == :finger {
    tab.finger_down(element, at.x - box.x, at.y - box.y)
    tab.finger_up()
  } else {
    tab.point_at(element, at.x - box.x, at.y - box.y)
    tab.pointer_down()
    tab.pointer_up()
  }
}
