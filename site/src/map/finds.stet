// The stars that mark her finds on the map. They're the same size at any zoom.
import ../desk
import ../point { Point, point }
import ../world
import ./scene { Spot }
import ./viewport

// In pixels. A star's outline takes it a little beyond its radius.
const star_radius = 8.0
const star_reach = 10.0

live spots = desk.notebook.cabinet.map(entry => Spot.of(world.tree, entry.species))

// A star sits on the rim of its species' picture, or stands in for one that's too small to draw.
fn position(spot: Spot) -> Point {
  at = viewport.scene.position(spot.place.at)
  if not viewport.scene.has_picture(spot.place, spot.is_living) { return at }
  at + point(0.707, -0.707) * viewport.scene.radius(spot)
}

pub view Finds() {
  for spot in @spots {
    if viewport.scene.is_in_sight(spot.place.at, spot.place.reach()) {
      at = position(spot)
      <path
        class="find"
        data-species={spot.id}
        transform="translate({at.x} {at.y}) scale({star_radius / 10.0})"
        d="M 0 -10 L 2.9 -4 L 9.5 -3.1 L 4.8 1.5 L 5.9 8.1 L 0 5 L -5.9 8.1 L -4.8 1.5 L -9.5 -3.1 L -2.9 -4 Z"
      />
    }
  }
}

// The find whose star is at this point of the tree.
pub fn find_at(at: Point) -> Size? {
  pressed = viewport.scene.position(at)
  nearest = try @spots.min_by(spot => ((position(spot) - pressed).length() * 10.0).to_int_clamped())
  if (position(nearest) - pressed).length() <= star_reach { nearest.id } else { none }
}
