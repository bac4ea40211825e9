// Where each species sits. Every fork is a smaller copy of one of two patterns, so a place follows
// from the place of its parent, and none has to be stored.
import math { pi }
import ../point { Point, point, polar }
import ../tree { Tree }

pub data Place {
  at: Point,
  // The branch that leads here leaves the parent at `base`, and curves toward `bend`.
  base: Point,
  bend: Point,
  parent_radius: F64,
  heading: F64,
  size: F64,
  // This is 1 or -1. Mirroring a pattern now and then keeps the boughs from curling up.
  hand: F64,
}

// A branch of a pattern. Its turn is in radians, and its stalk is measured in the child's size.
data Shoot { turn: F64, scale: F64, stalk: F64, mirror: F64 }

// These are about as bushy as they can be without two species touching, which a test checks.
const two_way = [
  Shoot { turn: 0.65, scale: 0.61, stalk: 1.12, mirror: -1.0 },
  Shoot { turn: -0.83, scale: 0.58, stalk: 1.11, mirror: 1.0 },
]

const three_way = [
  Shoot { turn: -0.01, scale: 0.63, stalk: 1.51, mirror: -1.0 },
  Shoot { turn: 1.08, scale: 0.38, stalk: 1.11, mirror: 1.0 },
  Shoot { turn: -1.2, scale: 0.43, stalk: 1.25, mirror: -1.0 },
]

pub const root_place = Place {
  at: Point {},
  base: point(0.0, 0.62),
  bend: point(0.04, 0.3),
  parent_radius: 0.0,
  heading: -pi / 2.0,
  size: 1.0,
  hand: 1.0,
}

// The place of a child, at a fork that has `count` of them.
pub fn Place.child(self, index: Int, count: Int) -> Place {
  shoot = if count == 3 { three_way[index] } else { two_way[index] }
  turn = shoot.turn * @hand
  size = @size * shoot.scale
  Place {
    at: @at + polar(@heading + turn, size * shoot.stalk),
    base: @at,
    bend: @at + polar(@heading + turn * 0.72 + 0.1 * @hand, size * shoot.stalk * 0.5),
    parent_radius: @radius(false),
    heading: @heading + turn,
    size,
    hand: @hand * shoot.mirror,
  }
}

// The radius of a species' picture. One at a tip has more room than one at a fork.
pub fn Place.radius(self, is_living: Bool) -> F64 {
  @size * (if is_living { 0.36 } else { 0.2 })
}

// A species' branch and all of its descendants lie within this distance of it.
pub fn Place.reach(self) -> F64 { @size * 2.7 }

// How much of the branch is left bare by the pictures at its ends.
pub fn Place.bare_length(self, is_living: Bool) -> F64 {
  (@at - @base).length() - @parent_radius - @radius(is_living)
}

pub fn Place.middle_of_bare_branch(self, is_living: Bool) -> Point {
  share = (@parent_radius + @bare_length(is_living) / 2.0) / (@at - @base).length()
  @base.toward(@bend, share).toward(@bend.toward(@at, share), share)
}

// The direction to the inside of the branch's curve, which faces away from its siblings.
pub fn Place.outward(self) -> Point {
  side = (@at - @base).unit().quarter_turn()
  lean = @bend - @base
  if side.x * lean.x + side.y * lean.y > 0.0 { side * -1.0 } else { side }
}

// The places along the line from the root to a species.
pub fn places_to(tree: Tree, id: Size) -> List<Place> {
  var places: List<Place> = [root_place]
  for step in tree.lineage(id)[1..] {
    siblings = tree.children(tree.parent(step))
    index = siblings.find(step) else panic("a species is among its parent's children")
    places.push(places[places.size - 1].child(index, siblings.size))
  }

  places
}

pub fn place_of(tree: Tree, id: Size) -> Place {
  places_to(tree, id).last() else panic("every line has the root")
}
