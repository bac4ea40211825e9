// What part of the tree is in view, and how to get from one view to another.
import ../point { Point, middle_of, point, polar }
import ./layout { Place }

// `span` is how much of the tree fits across the shorter side of the frame.
pub data Camera { center: Point, span: F64 }

// The size of the map on the screen, in pixels.
pub data Frame { width: F64, height: F64 }

// A part of the frame, in pixels from its top left corner.
pub data Clearing { top_left: Point, bottom_right: Point }

// What's left when each corner is moved in by so much.
pub fn Clearing.inset(self, top_left: Point, bottom_right: Point) -> Clearing {
  Clearing { top_left: @top_left + top_left, bottom_right: @bottom_right - bottom_right }
}

pub const whole_tree = Camera { center: point(-0.14, -0.85), span: 2.9 }

const narrowest_span = 0.0001
const widest_span = 6.0

// The middle of the view stays this near the middle of the tree, so the tree can't be lost.
const leash = 1.8

// The view of a fork and its branches, or of a tip among its neighbors.
pub fn Camera.on(place: Place, is_living: Bool) -> Camera {
  if is_living {
    return Camera { center: place.at.toward(place.base, 0.3), span: place.size * 3.2 }
  }

  Camera { center: place.at + polar(place.heading, place.size * 0.42), span: place.size * 1.95 }
}

// The view that has all of these places in a clearing, or as nearly as the widest view can.
pub fn Camera.around(places: [Place], clearing: Clearing, frame: Frame) -> Camera {
  corners = places.flat_map(place => {
    half = point(1.0, 1.0) * place.radius(true)
    [place.at - half, place.at + half]
  })

  middle = middle_of(corners)
  room = clearing.bottom_right - clearing.top_left
  needed = corners.map(corner => {
    offset = corner - middle
    2.0 * max(offset.x.abs() / max(room.x, 1.0), offset.y.abs() / max(room.y, 1.0))
  })

  span = min((needed.max() else 1.0) * min(frame.width, frame.height), widest_span)
  centered = Camera { center: middle, span }
  shift = frame.middle() - clearing.top_left.toward(clearing.bottom_right, 0.5)
  Camera { center: middle + shift / centered.scale(frame), span }
}

// Slides the view just far enough to bring these pixels of it into a clearing.
pub fn Camera.nudged(self, pixels: [Point], clearing: Clearing, frame: Frame) -> Camera {
  shift = point(
    least_shift(pixels.map(it => it.x), clearing.top_left.x, clearing.bottom_right.x),
    least_shift(pixels.map(it => it.y), clearing.top_left.y, clearing.bottom_right.y),
  )

  Camera { ..self, center: @center - shift / @scale(frame) }
}

// What to add to the numbers to bring them between two bounds. If they can't all fit, `high` wins.
fn least_shift(numbers: [F64], low: F64, high: F64) -> F64 {
  (least, greatest) = (numbers.min() else low, numbers.max() else high)
  min(max(low - least, 0.0), high - greatest)
}

pub fn Frame.middle(self) -> Point { point(@width, @height) / 2.0 }

// Pixels for each unit of the tree.
pub fn Camera.scale(self, frame: Frame) -> F64 { min(frame.width, frame.height) / @span }

pub fn Camera.to_screen(self, at: Point, frame: Frame) -> Point {
  frame.middle() + (at - @center) * @scale(frame)
}

pub fn Camera.to_tree(self, pixel: Point, frame: Frame) -> Point {
  @center + (pixel - frame.middle()) / @scale(frame)
}

// Moves what was at the pixel `from` to the pixel `to`, and magnifies everything about it.
pub fn Camera.moved(self, from: Point, to: Point, zoom: F64, frame: Frame) -> Camera {
  span = (@span / zoom).clamp(narrowest_span, widest_span)
  center = @to_tree(from, frame) - (to - frame.middle()) / Camera { ..self, span }.scale(frame)
  stray = center - whole_tree.center
  if stray.length() <= leash { return Camera { center, span } }
  Camera { center: whole_tree.center + stray.unit() * leash, span }
}

// The view partway through a flight. A long one backs out until both ends are in sight and then
// dives, along the path in van Wijk and Nuij's "Smooth and efficient zooming and panning".
pub fn Camera.toward(self, end: Camera, share: F64) -> Camera {
  if share >= 1.0 { return end }
  distance = (end.center - @center).length()
  if distance < max(@span, end.span) * 0.001 {
    span = @span * (end.span / @span).pow(share)
    return Camera { center: @center.toward(end.center, share), span }
  }

  // The path is an arc of a circle, in the plane of position and half the span.
  (from, to) = (@span / 2.0, end.span / 2.0)
  apex = (to * to - from * from + distance * distance) / (2.0 * distance)
  (first, last) = ((-apex / from).asinh(), ((distance - apex) / to).asinh())
  now = first + (last - first) * share
  radius = from * first.cosh()
  Camera {
    center: @center.toward(end.center, (apex + radius * now.tanh()) / distance),
    span: 2.0 * radius / now.cosh(),
  }
}

// A nearby view from a coarse grid of them. The tree is only drawn afresh when this changes, and in
// between that drawing is slid and stretched.
pub fn Camera.snapped(self) -> Camera {
  span = ((@span.log2() * 2.0).round() / 2.0).exp2()
  cell = span / 2.0
  Camera { center: point((@center.x / cell).round(), (@center.y / cell).round()) * cell, span }
}

// How far from its middle a snapped view has to be drawn, in its own pixels, to fill the frame for
// every view that snaps to it.
pub fn Frame.overscan(self) -> Point {
  slack = min(@width, @height) / 4.0
  @middle() * 1.2 + point(slack, slack)
}
