// The map's view as it stands, and the flights and gestures that move it.
import page
import extra/gestures { Motion }
import ../point { point }
import ../tracer
import ../world
import ./camera { Camera, Clearing, Frame, whole_tree }
import ./layout { Place }
import ./scene { Scene }

pub var camera = whole_tree
pub var frame = Frame { width: 960.0, height: 500.0 }

// The part of the frame that's clear wherever she goes. A view is chosen before its trail is drawn,
// so this allows for the trail at its tallest.
pub var uncovered = Clearing { top_left: point(0.0, 0.0), bottom_right: point(960.0, 500.0) }

// Until the map has been laid out, its frame is only a guess.
pub var is_measured = false

live snapped = @camera.snapped()
pub live scene = Scene.of(world.tree, @snapped, @frame, tracer.spread)

pub fn measure() {
  map = box_of("#map")
  if map.width < 1.0 or map.height < 1.0 { return }
  @frame = Frame { width: map.width, height: map.height }
  @uncovered = clear_of(".trail-room")
  @is_measured = true
}

// The part of the frame that's left of the map's buttons, and above the trail or its room.
fn clear_of(trail: Str) -> Clearing {
  map = box_of("#map")
  corner = point(box_of(".map-buttons").x - map.x, box_of(trail).y - map.y)
  Clearing { top_left: point(0.0, 0.0), bottom_right: corner }
}

// How far down the map the notices reach. In a narrow window they're below it, and cover none.
fn depth_of_notices() -> F64 {
  (map, notices) = (box_of("#map"), box_of(".notices"))
  if notices.y < map.y + map.height / 2.0 { notices.y + notices.height - map.y } else { 0.0 }
}

pub action fly_to(end: Camera, duration: Duration = 900ms) {
  restart if running

  if prefers_stillness() {
    @camera = end
    return
  }

  start = copy @camera
  began = await Window.next_frame()
  loop {
    share = min((await Window.next_frame() - began) / F64(duration.ms()), 1.0)
    @camera = start.toward(end, share * share * (3.0 - 2.0 * share))
    if share == 1.0 { return }
  }
}

// How far a pin reaches to either side of its species, and above it.
const pin_reach = point(36.0, 78.0)

// How far the words under the common ancestor's ring reach below the room for its picture.
const tag_reach = 20.0

// Brings the map into the window, and flies to where nothing that lies over it hides these places
// or their pins.
pub action show_all(take places: List<Place>) {
  restart if running

  // The notices and the trail have to be measured as they will be.
  await next_draw()
  Window.scroll_into_view("tree")

  // A short window can't spare the whole of the trail's room, so this goes by the trail itself.
  clearing = clear_of(".trail")
    .inset(pin_reach + point(0.0, depth_of_notices()), point(pin_reach.x, tag_reach))
  fly_to(Camera.around(places, clearing, @frame))
}

fn box_of(selector: Str) -> page.Rect { page.rect(selector) else panic("the map is always drawn") }

// Shows one moment of a flight that something else is timing.
pub fn track(start: Camera, end: Camera, share: F64) {
  fly_to.stop()
  @camera = if prefers_stillness() { end } else { start.toward(end, share) }
}

fn prefers_stillness() -> Bool { Window.matches_media("(prefers-reduced-motion: reduce)") }

// A hand on the map takes over from any flight.
pub fn follow(motion: Motion) {
  fly_to.stop()
  to = point(motion.x, motion.y)
  @camera = @camera.moved(to - point(motion.dx, motion.dy), to, motion.scale, @frame)
}

pub fn zoom(factor: F64) {
  fly_to(@camera.moved(@frame.middle(), @frame.middle(), factor, @frame), duration: 250ms)
}
