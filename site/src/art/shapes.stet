// The strokes that animals are drawn with. Each is a smooth curve that's pulled toward a list of
// points, and has a corner wherever a point is repeated.
import math { pi }
import ../point { Point, middle_of, point, polar }
import ./color { Color, ink }

const pen_width = 1.5

pub data Shape {
  points: List<Point>,
  is_closed: Bool = true,
  fill: Color? = none,
  stroke: Color = ink,
  width: F64 = pen_width,
  opacity: F64 = 1.0,
}

pub fn points(pairs: [(Int, Int)]) -> List<Point> { pairs.map(((x, y)) => point(F64(x), F64(y))) }

pub fn with_corners(outline: [Point]) -> List<Point> { outline.flat_map(it => [it, it]) }

pub fn blob(outline: [Point], fill: Color) -> Shape { Shape { points: outline, fill } }

pub fn line(through: [Point], stroke: Color = ink, width: F64 = pen_width) -> Shape {
  Shape { points: through, is_closed: false, stroke, width }
}

pub fn oval(center: Point, across: F64, down: F64, fill: Color) -> Shape {
  // The curve touches the sides of this octagon, so its corners lie a little outside the oval.
  corners = List.filled_by(8, i => polar(F64(i) * pi / 4.0, 1.08))
  blob(corners.map(it => center + point(it.x * across, it.y * down)), fill)
}

pub fn disc(center: Point, radius: F64, fill: Color) -> Shape { oval(center, radius, radius, fill) }

// A limb with round ends, whose radius tapers from `base` to `tip`.
pub fn tube(spine: [Point], base: F64, tip: F64, fill: Color) -> Shape {
  require spine.size >= 2

  last = spine.size - 1
  var left = List<Point>(), right = List<Point>()
  for i, center in spine {
    radius = base + (tip - base) * F64(i) / F64(last)
    ahead = (spine[min(i + 1, last)] - spine[max(i - 1, 0)]).unit() * radius
    var rungs: List<Point> = [center]
    if i == 0 { rungs.insert(0, center - ahead) }
    if i == last { rungs.push(center + ahead) }
    for rung in rungs {
      left.push(rung + ahead.quarter_turn())
      right.push(rung - ahead.quarter_turn())
    }
  }

  blob(left + right.reversed(), fill)
}

// A leaf or a feather, which is pointed at its tip.
pub fn blade(base: Point, tip: Point, width: F64, fill: Color) -> Shape {
  middle = base.toward(tip, 0.6)
  side = (tip - base).unit().quarter_turn() * width
  blob([base, base, middle + side, tip, tip, middle - side], fill)
}

pub fn Shape.unlined(self) -> Shape { Shape { ..self, width: 0.0 } }
pub fn Shape.faded(self, opacity: F64) -> Shape { Shape { ..self, opacity } }

// Joins overlapping shapes under one outline.
pub fn fused(shapes: [Shape]) -> List<Shape> {
  shapes.map(it => Shape { ..it, width: it.width * 2.0 }) + shapes.map(it => it.unlined())
}

// Scales and turns shapes about the origin, and moves that to `at`. At no size, nothing is left.
pub fn placed(shapes: [Shape], at: Point, scale: F64 = 1.0, angle: F64 = 0.0) -> List<Shape> {
  if scale <= 0.0 { return [] }
  across = polar(angle, scale)
  shapes.map(shape => Shape {
    ..shape,
    points: shape.points.map(it => at + across * it.x + across.quarter_turn() * it.y),
    width: shape.width * min(scale, 1.0),
  })
}

// Centers a drawing on the origin, and scales it to reach `radius`. A small one stays a bit
// smaller.
pub fn fitted(shapes: [Shape], radius: F64) -> List<Shape> {
  all = shapes.flat_map(shape => shape.points)
  center = middle_of(all)
  reach = all.map(it => (it - center).length()).max() else 0.0
  scale = radius / max(reach, radius * 0.7)
  placed(shapes, center * -scale, scale)
}

pub fn Shape.path(self) -> Text {
  count = @points.size
  if @is_closed {
    var path = "M{@midpoint(count - 1).in_path()}Q"
    for i in 0..count { path.add("{@points[i].in_path()} {@midpoint(i).in_path()} ") }
    return "{path}Z"
  }

  var path = "M{@points[0].in_path()}"
  for i in 1..count - 1 { path.add("Q{@points[i].in_path()} {@midpoint(i).in_path()}") }
  "{path}L{@points[count - 1].in_path()}"
}

fn Shape.midpoint(self, i: Int) -> Point { @points[i].toward(@points[(i + 1) % @points.size], 0.5) }
