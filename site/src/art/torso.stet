// The body, and the legs and neck that grow from it. The animal faces right, with the middle of its
// body at the origin.
import ../features { Feature }
import ../point { Point, point }
import ./color { Color, bone, glow }
import ./look { Look }
import ./shapes { Shape, blade, blob, disc, line, oval, placed, points, tube }

// Half of the body's length and height.
pub data Torso { length: F64, height: F64 }

pub fn Torso.of(look: Look) -> Torso {
  Torso {
    length: look.measure([
      (:slender_body, 42), (:plump_body, 48), (:round_body, 38), (:long_body, 68),
    ]),
    height: look.measure([
      (:slender_body, 16), (:plump_body, 28), (:round_body, 37), (:long_body, 20),
    ]),
  }
}

// A point on the flank. `along` runs from -1 at the tail to 1 at the chest, and `up` from -1 at the
// belly to 1 at the spine.
pub fn Torso.at(self, along: F64, up: F64) -> Point {
  point(along * @length, -up * @height * (1.0 - along * along).sqrt())
}

pub fn Torso.shape(self, look: Look) -> Shape { oval(Point {}, @length, @height, look.coat()) }

pub fn Torso.ground(self, look: Look) -> F64 {
  @height + look.measure([(:squat, 13), (:upright, 32), (:stilts, 62)])
}

pub fn Torso.head_position(self, look: Look) -> Point {
  rise = look.measure([(:no_neck, 4), (:stout_neck, 30), (:swan_neck, 62)])
  point(@length + 13.0 + rise * 0.15, -@height * 0.4 - rise)
}

pub fn Torso.neck(self, look: Look) -> Shape {
  (base, head) = (point(@length - 16.0, -@height * 0.1), @head_position(look))
  curve = look.amount(:swan_neck)
  spine = [
    base,
    base.toward(head, 0.3) + point(20.0 * curve, 0.0),
    base.toward(head, 0.7) - point(9.0 * curve, 0.0),
    head - point(3.0, 0.0),
  ]
  tube(spine, 12.0 - 3.0 * curve, 12.0 - 7.0 * curve, look.coat())
}

// One side's legs, and then their feet. A new leg buds from the front one, as the rest make room.
pub fn Torso.legs(self, look: Look, color: Color, offset: F64) -> (List<Shape>, List<Shape>) {
  count = look.measure([(:two_legs, 1), (:four_legs, 2), (:six_legs, 3), (:eight_legs, 4)])
  spacing = @length * 1.2 / max(count - 1.0, 1.2)
  thickness = look.measure([(:squat, 8), (:upright, 7), (:stilts, 5)]) - count * 0.5
  knee_bend = look.measure([(:squat, 0), (:upright, 6), (:stilts, 10)])

  var legs = List<Shape>(), feet = List<Shape>()
  for i in 0..4 {
    growth = (count - F64(i)).clamp(0.0, 1.0)
    hip = point(
      spacing * (min(F64(i), count - 1.0) - (count - 1.0) / 2.0) + offset * 0.4,
      @height * 0.35,
    )
    splay = hip.x * 0.1 * count * 40.0 / @length
    ankle = point(splay + offset, @ground(look) - hip.y - 5.0)
    knee = ankle * 0.55 - point(knee_bend, 0.0)
    legs.extend(
      placed([tube([Point {}, knee, ankle], thickness, thickness * 0.5, color)], hip, growth)
    )
    feet.extend(placed(look.attach(:feet, ankle, it => foot(it, color, look.trim())), hip, growth))
  }

  (legs, feet)
}

fn foot(feature: Feature, coat: Color, trim: Color) -> List<Shape> {
  match feature {
    :hooves => [
      blob(
        points([(-4, -3), (-4, -3), (4, -3), (4, -3), (7, 6), (7, 6), (-5, 6), (-5, 6)]),
        coat.darker(0.75),
      ),
      line(points([(1, 1), (2, 6)]), stroke: bone, width: 1.0),
    ]
    :claws => points([(-9, 6), (13, 1), (11, 7)]).map(tip => blade(Point {}, tip, 3.5, bone))
    :flippers => [
      blob(
        points([
          (-3, -2), (4, -3), (17, 0), (17, 0), (12, 3), (17, 6), (17, 6), (10, 6), (8, 9), (8, 9),
          (-5, 6),
        ]),
        trim,
      ),
    ]
    else => []
  }
}

// What hangs below the body, and is drawn behind it.
pub fn Torso.fringe(self, look: Look) -> List<Shape> {
  List.filled_by(13, i => F64(i - 6) * 0.14).flat_map(along => {
    tuft = blade(Point {}, point(-5.0, 22.0), 6.0, look.trim().lighter(0.25))
    placed([tuft], @at(along, -0.7), look.amount(:shaggy_belly))
  })
}

pub fn Torso.belly(self, look: Look) -> List<Shape> {
  stations = List.filled_by(9, i => F64(i - 4) * 0.22)
  upper = stations.map(along => @at(along, -0.3 - 0.6 * along.powi(4)))
  lower = stations.reversed().map(along => @at(along, -1.0))
  color = look.trim().darker(0.5 * look.amount(:glowing_belly))

  ribs = look.amount(:ribbed_belly)
  var shapes: List<Shape> = [blob(upper + lower, color).unlined()]
  for along in stations[1..8] {
    rib = line([@at(along, -0.36), @at(along + 0.04, -0.7), @at(along, -0.98)])
    if ribs > 0.0 { shapes.push(rib.faded(ribs)) }
    lamp = [disc(Point {}, 5.5, glow).unlined().faded(0.35), disc(Point {}, 2.8, glow).unlined()]
    shapes.extend(placed(lamp, @at(along, -0.66), look.amount(:glowing_belly)))
  }

  shapes
}
