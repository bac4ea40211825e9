// Tails and wings, each drawn from the point where it joins the body.
import ../features { Feature }
import ../point { Point, point, polar }
import ./color { Color, bone, sky }
import ./shapes { Shape, blade, blob, disc, line, placed, points, tube }

pub fn tail(feature: Feature, coat: Color, trim: Color) -> List<Shape> {
  match feature {
    :curly_tail => {
      spine = points([
        (4, 0), (-22, 4), (-42, -8), (-44, -32), (-26, -40), (-17, -26), (-28, -18), (-32, -27),
      ])
      [tube(spine, 6.0, 1.8, coat)]
    }
    :fan_tail => [4.15, 2.75, 3.8, 3.1, 3.45].flat_map(angle => [
      blade(Point {}, polar(angle, 52.0), 14.0, trim),
      disc(polar(angle, 37.0), 3.2, coat.darker(0.3)).unlined(),
    ])
    :club_tail => {
      knob = point(-38.0, -18.0)
      [tube([point(4.0, 0.0), point(-24.0, 6.0), knob], 7.0, 3.0, coat)]
        + List.filled_by(6, i => blade(knob, knob + polar(1.9 + F64(i) * 0.85, 19.0), 5.0, bone))
        + [disc(knob, 11.0, trim)]
    }
    :fish_tail => [
      blob(
        points([
          (-18, -3), (-32, -24), (-50, -30), (-50, -30), (-36, -4), (-50, 20), (-50, 20), (-32, 16),
        ]),
        trim,
      ),
      line(points([(-24, -5), (-40, -21)]), width: 1.0),
      line(points([(-24, -1), (-40, 12)]), width: 1.0),
      tube(points([(4, 0), (-12, -1), (-23, -3)]), 10.0, 3.5, coat),
    ]
    else => [disc(point(-8.0, -4.0), 6.5, trim)]
  }
}

// A pair of wings, of which the far one is in shadow.
pub fn wings(feature: Feature, coat: Color, trim: Color) -> List<Shape> {
  placed(
    wing(feature, coat.darker(0.3), trim.darker(0.3)),
    point(2.0, -2.0),
    scale: 0.85,
    angle: 0.35,
  ) + wing(feature, coat, trim)
}

fn wing(feature: Feature, coat: Color, trim: Color) -> List<Shape> {
  match feature {
    :bat_wings => {
      wrist = point(-3.0, -38.0)
      fingers = points([(-20, -68), (-36, -47), (-32, -24)])
      membrane = points([
        (0, 0), (0, 0), (-3, -38), (-3, -38), (-8, -58), (-20, -68), (-20, -68), (-21, -52),
        (-36, -47), (-36, -47), (-24, -37), (-32, -24), (-32, -24), (-13, -19),
      ])
      [blob(membrane, coat.toward(trim, 0.4).darker(0.35))]
        + fingers.map(tip => line([wrist, tip], width: 1.1))
        + [tube([Point {}, point(2.0, -20.0), wrist], 3.0, 1.8, coat)]
    }
    :lace_wings => points([(-12, -66), (-36, -42)]).flat_map(tip => [
      blade(Point {}, tip * 1.1, 16.0, sky).faded(0.85),
      line([Point {}, tip], width: 0.7),
    ])
    :feathered_wings => {
      tips = points([(-27, -14), (-34, -29), (-33, -46), (-25, -60), (-11, -70)])
      tips.map(tip => blade(point(0.0, tip.y * 0.25), tip, 10.0, trim.lighter(0.55)))
        + [blade(point(1.0, 2.0), point(-9.0, -42.0), 14.0, coat.lighter(0.2))]
    }
    else => []
  }
}
