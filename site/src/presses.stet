// Which presses are dropped, and why. A double click or double tap is often meant as one press, so
// its second half is dropped in three cases:
//
// 1. The first half opened or closed a sheet, or was on the map. The second would land on something
//    that she hasn't seen yet, so `watch` drops it before the page hears it.
// 2. The first half put another control in its place. Stet drops that itself, for half a second
//    (`stet doc PAGES.unasked`).
// 3. It's on one of three buttons where a slip is costly, each of which asks `is_repeat`:
//    - "Hint" would cost a second star.
//    - A branch's card stays put from one fork to the next, so it would take a second branch.
//    - "Place the specimen here" can appear where a card was. The third click of a slow run comes
//      too late for case 2, and would be charged as a wrong guess.
//
// Every other press counts, however quick, and so does every press of a key.
import browser
import ./point { Point, point }

// How many pixels a second half may be from the first.
const mouse_slip = 8.0
const finger_slip = 30.0

// The surface is a sheet or the map, and is none for the rest of the desk.
data Press { at: Point, surface: Element? }

var first_half: Press? = none

// Whether the latest press is to be dropped. The browser's own count of clicks can't tell, since
// it's only given once a finger has lifted, and a slider moves as soon as it's touched.
var is_astray = false

// Whether the browser counts this click as the second or later of a run.
pub fn is_repeat(click: PointerEvent) -> Bool { click.click_count > 1 }

pub fn watch() {
  window.on_pointerdown(event => note(event), capture: true)
  window.on_touchstart(event => drop_if_astray(event), capture: true, passive: false)
  window.on_mousedown(event => drop_if_astray(event), capture: true)

  // A click with no count is from a key.
  window.on_click(event => if event.detail > 0 { drop_if_astray(event) }, capture: true)
}

fn note(event: browser.PointerEvent) {
  at = point(event.client_x, event.client_y)
  surface = event.target_element?.closest("dialog, #map")
  slip = if event.pointer_type == "mouse" { mouse_slip } else { finger_slip }
  if @first_half is some(first) and (at - first.at).length() <= slip {
    @is_astray = surface != first.surface or surface?.id == "map"
  } else {
    @is_astray = false
    remember(Press { at, surface })
  }
}

// Keeps a press for half a second. That's counted in steps, so that it can't all go by while a slow
// phone is still busy with the press itself.
action remember(take press: Press) {
  restart if running

  @first_half = press
  for _ in 0..5 { await sleep(100ms) }
  @first_half = none
}

fn drop_if_astray(event: Event) {
  if not @is_astray { return }
  event.prevent_default()
  event.stop_propagation()
}
