// The map's view as it stands, and the flights and gestures that move it.
import extra/gestures { Motion }
import ../point { point }
import ../tracer
import ../world
import ./camera { Camera, Frame, whole_tree }
import ./scene { Scene }

pub var camera = whole_tree
pub var frame = Frame { width: 960.0, height: 500.0 }

live snapped = @camera.snapped()
pub live scene = Scene.of(world.tree, @snapped, @frame, tracer.spread)

pub fn resize(width: F64, height: F64) {
  if width >= 1.0 and height >= 1.0 { @frame = Frame { width, height } }
}

pub action fly_to(end: Camera, duration: Duration = 900ms) {
  restart if running

  if prefers_stillness() {
    @camera = end
    return
  }

  start = copy @camera
  began = await Window.next_frame()
  loop {
    share = min((await Window.next_frame() - began) / F64(duration.ms()), 1.0)
    @camera = start.toward(end, share * share * (3.0 - 2.0 * share))
    if share == 1.0 { return }
  }
}

// Shows one moment of a flight that something else is timing.
pub fn track(start: Camera, end: Camera, share: F64) {
  fly_to.stop()
  @camera = if prefers_stillness() { end } else { start.toward(end, share) }
}

fn prefers_stillness() -> Bool { Window.matches_media("(prefers-reduced-motion: reduce)") }

// A hand on the map takes over from any flight.
pub fn follow(motion: Motion) {
  fly_to.stop()
  to = point(motion.x, motion.y)
  @camera = @camera.moved(to - point(motion.dx, motion.dy), to, motion.scale, @frame)
}

pub fn zoom(factor: F64) {
  fly_to(@camera.moved(@frame.middle(), @frame.middle(), factor, @frame), duration: 250ms)
}
