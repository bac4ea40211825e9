// Puts an animal together, from back to front.
import ../point { Point, point }
import ./appendages
import ./back
import ./color { ink }
import ./head
import ./look { Look }
import ./shapes { Shape, fitted, fused, oval, placed }
import ./torso { Torso }

// Every animal fits in a circle of this radius about the origin.
pub const radius = 100.0

pub fn draw(look: Look) -> List<Shape> {
  torso = Torso.of(look)
  (coat, trim) = (look.coat(), look.trim())
  head_at = torso.head_position(look)
  (far_legs, far_feet) = torso.legs(look, coat.darker(0.3), 7.0)
  (near_legs, near_feet) = torso.legs(look, coat, -4.0)
  shadow = oval(point(2.0, torso.ground(look)), torso.length + 10.0, 5.0, ink).unlined().faded(0.12)

  layers = [
    [shadow] + far_legs + far_feet,
    look.attach(:tail, torso.at(-0.93, 0.0), it => appendages.tail(it, coat, trim)),
    torso.fringe(look),
    fused(near_legs + [torso.shape(look), torso.neck(look)]),
    near_feet,
    torso.belly(look),
    back.flank_markings(look, torso),
    back.shell(look, torso),
    look.attach(:wings, torso.at(0.55, 0.45), it => appendages.wings(it, coat, trim)),
    placed(head.behind_skull(look) + [head.skull(look)] + head.face(look), head_at),
  ]
  fitted(layers.flat_map(layer => layer), radius)
}
