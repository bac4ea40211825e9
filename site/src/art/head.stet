// The head and all that grows on it, with the middle of the skull at the origin.
import ../features { Feature }
import ../point { Point, point, polar }
import ./color { Color, bone, glow, ink, white }
import ./look { Look }
import ./shapes { Shape, blade, blob, disc, fused, line, oval, placed, points, tube }

pub fn skull(look: Look) -> Shape { oval(Point {}, 21.0, 17.5, look.coat()) }

pub fn behind_skull(look: Look) -> List<Shape> {
  (coat, trim) = (look.coat(), look.trim())
  look.attach(:ears, point(-10.0, -4.0), it => ears(it, coat, trim))
    + look.attach(:crown, point(0.0, -13.0), it => crown(it, trim))
}

pub fn face(look: Look) -> List<Shape> {
  look.attach(:snout, point(17.0, 5.0), it => snout(it, look.coat()))
    + look.attach(:eyes, point(4.0, -4.0), it => eyes(it, look.coat()))
}

fn ears(feature: Feature, coat: Color, trim: Color) -> List<Shape> {
  match feature {
    :round_ears => [
      disc(point(1.0, -16.0), 8.5, coat.darker(0.2)),
      disc(point(-9.0, -10.0), 10.5, coat),
      disc(point(-9.0, -10.0), 6.0, trim).unlined(),
    ]
    :long_ears => [
      blade(Point {}, point(-14.0, -44.0), 12.0, coat.darker(0.2)),
      blade(Point {}, point(-31.0, -34.0), 14.0, coat),
      blade(point(-6.0, -7.0), point(-27.0, -29.5), 6.5, trim).unlined(),
    ]
    :frill => List.filled_by(
      7,
      i => blade(point(8.0, 4.0), point(4.0, 4.0) + polar(1.75 + F64(i) * 0.43, 29.0), 13.0, trim),
    )
    else => []
  }
}

fn crown(feature: Feature, trim: Color) -> List<Shape> {
  match feature {
    :horns => [
      tube(points([(6, 0), (17, -9), (18, -20), (11, -28)]), 5.0, 0.3, bone.darker(0.15)),
      tube(points([(-4, 0), (-13, -10), (-12, -22), (-4, -29)]), 5.5, 0.3, bone),
    ]
    :antlers => placed(antler(), point(4.0, 0.0), scale: 0.9, angle: 0.55)
      + placed(antler(), point(-3.0, 0.0), angle: -0.15)
    :lantern => [
      line(points([(0, 0), (-2, -28), (22, -38), (33, -22)]), width: 2.0),
      disc(point(33.0, -17.0), 12.0, glow).unlined().faded(0.4),
      disc(point(33.0, -17.0), 6.0, glow),
    ]
    :crest => List.filled_by(
      5,
      i => blade(point(0.0, 3.0), polar(-2.15 + F64(i) * 0.3, 33.0 - F64(i) * 2.5), 7.0, trim),
    )
    else => []
  }
}

fn antler() -> List<Shape> {
  tines = [
    points([(0, 0), (-6, -14), (-5, -28), (-10, -40)]),
    points([(-3, -11), (5, -15), (7, -24)]),
    points([(-5, -20), (-14, -22), (-18, -30)]),
    points([(-6, -28), (0, -32), (1, -39)]),
  ]
  fused(tines.map(tine => tube(tine, 2.0, 1.0, bone)))
}

fn snout(feature: Feature, coat: Color) -> List<Shape> {
  smile = line(points([(1, 3), (-6, 8), (-13, 3)]))
  match feature {
    :beak => [
      blob(
        points([(-2, 0), (-2, 0), (19, 3), (19, 3), (8, 9), (-3, 7), (-3, 7)]),
        glow.darker(0.25),
      ),
      blob(
        points([(0, -9), (0, -9), (18, -9), (28, 7), (28, 7), (14, 2), (-4, 2), (-4, 2)]),
        glow.darker(0.08),
      ),
    ]
    :trunk => [
      tube(points([(2, -3), (14, -1), (17, 14), (20, 26), (31, 24), (31, 15)]), 6.0, 3.0, coat),
      disc(point(-3.0, -3.0), 6.8, coat).unlined(),
      smile,
    ]
    :tusks => [
      tube(points([(0, 5), (12, 8), (21, 2), (23, -10)]), 3.0, 0.3, white.darker(0.15)),
      tube(points([(-9, 5), (2, 17), (18, 16), (27, 4)]), 3.8, 0.3, white),
      smile,
    ]
    :whiskers => [smile, oval(point(4.0, -3.0), 3.8, 3.2, ink)]
      + points([(26, -10), (29, 2), (24, 14), (11, 22)])
        .map(tip => line([point(0.0, 1.0), tip * 0.6 - point(0.0, 3.0), tip], width: 1.1))
    else => [smile]
  }
}

fn eyes(feature: Feature, coat: Color) -> List<Shape> {
  match feature {
    :one_eye => eye(point(0.0, 0.0), 8.0)
    :two_eyes => eye(point(8.0, -2.0), 5.0) + eye(point(-4.0, -1.0), 6.0)
    :three_eyes =>
      eye(point(9.0, 0.0), 4.3) + eye(point(1.0, -6.0), 4.6) + eye(point(-8.0, 1.0), 4.8)
    else => points([(19, -21), (5, -24)]).flat_map(tip => {
      base = point(tip.x * 0.5 - 2.0, -6.0)
      [tube([base, point(base.x + 1.0, -15.0), tip], 2.4, 1.8, coat)] + eye(tip, 6.0)
    })
  }
}

fn eye(center: Point, radius: F64) -> List<Shape> {
  [
    disc(center, radius, white),
    disc(center + point(0.2, 0.05) * radius, radius * 0.56, ink).unlined(),
    disc(center + point(0.38, -0.18) * radius, radius * 0.18, white).unlined(),
  ]
}
