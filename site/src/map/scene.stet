// What there is to draw from one view. Only the part of the tree that's in sight is visited, and a
// clade that's too small to make out is drawn as a single leaf, so the work is much the same at
// any depth.
import ../features { Feature }
import ../point { Point, point, polar }
import ../spread { Spread }
import ../tree { Tree, root }
import ./camera { Camera, Clearing, Frame, whole_tree }
import ./layout { Place, place_of, root_place }

// These are sizes on the screen, in pixels.
const smallest_fork = 2.2
const smallest_picture = 11.0
const smallest_veined_leaf = 12.0
const smallest_target = 5.0
const smallest_marked_fork = 70.0
const room_for_marks = 70.0

// How far the largest label reaches from its middle, with a little to spare.
const marks_reach = point(54.0, 20.0)

// A species that's large enough to be clicked.
pub data Spot { key id: Size, place: Place, is_living: Bool }

pub fn Spot.of(tree: Tree, id: Size) -> Spot {
  Spot { id, place: place_of(tree, id), is_living: tree.is_living(id) }
}

// A leaf has the color of its species' coat, unless features are being traced. Then it's lit if
// they're found there.
pub type Tint = coat(Feature) | lit | unlit

// The paths are in pixels from the middle of the frame.
pub type Scene {
  pub readonly camera: Camera,
  frame: Frame,
  pub readonly wood: Text = "",
  // The branches to species that have the traced features.
  pub readonly lit_wood: Text = "",
  pub readonly foliage: Map<Tint, Text> = Map(),
  pub readonly spots: List<Spot> = [],
}

pub fn Scene.of(tree: Tree, camera: Camera, frame: Frame, traced: read Spread?) -> Scene {
  var scene = Scene { camera, frame }
  scene.visit(tree, traced, root, root_place)
  scene
}

fn Scene.visit(edit self, tree: Tree, traced: read Spread?, id: Size, place: Place) {
  if not @is_in_sight(place.at, place.reach()) { return }
  size = @pixels(place.size)
  children = tree.children(id)
  is_near = @is_in_sight(place.at, place.size * 1.6)

  if is_near {
    is_lit = traced is some(spread) and spread.includes(tree.genome(id))
    if is_lit { @lit_wood.add(@branch(place)) } else { @wood.add(@branch(place)) }
  }

  if is_near and size >= smallest_target {
    @spots.push(Spot { id, place, is_living: children.is_empty() })
  }

  if children.is_empty() or size < smallest_fork {
    leaf = @leaf(place, is_whole_clade: not children.is_empty())
    @foliage.get_or_insert(tint(tree, traced, id), "").add(leaf)
    return
  }

  for index, child in children {
    @visit(tree, traced, child, place.child(index, children.size))
  }
}

fn tint(tree: Tree, traced: read Spread?, id: Size) -> Tint {
  spread = traced else return :coat(tree.genome(id).feature(:coat))
  if spread.carriers[id] > 0 { :lit } else { :unlit }
}

pub fn Scene.pixels(self, length: F64) -> F64 { length * @camera.scale(@frame) }

pub fn Scene.position(self, at: Point) -> Point { (at - @camera.center) * @camera.scale(@frame) }

pub fn Scene.is_in_sight(self, at: Point, reach: F64) -> Bool {
  (position, margin) = (@position(at), @pixels(reach))
  position.x.abs() < @frame.overscan().x + margin
    and position.y.abs() < @frame.overscan().y + margin
}

fn Scene.write(self, at: Point) -> Text { @position(at).in_path() }

// The branches to these places, to be drawn over the rest in another color.
pub fn Scene.route(self, places: [Place]) -> Text {
  places
    .filter(place => @is_in_sight(place.at, place.reach()))
    .map(place => @branch(place))
    .join("")
}

// A tapering curve from the parent to this place.
fn Scene.branch(self, place: Place) -> Text {
  (base, bend, tip) = (place.base, place.bend, place.at)
  side = (tip - base).unit().quarter_turn() * place.size
  (wide, narrow) = (side * 0.115, side * 0.06)
  "M{@write(base + wide)}Q{@write(bend + narrow)} {@write(tip + narrow)}"
    + "L{@write(tip - narrow)}Q{@write(bend - narrow)} {@write(base - wide)}Z"
}

fn Scene.leaf(self, place: Place, is_whole_clade: Bool) -> Text {
  ahead = polar(place.heading, place.size * (if is_whole_clade { 3.0 } else { 1.0 }))
  (stem, tip) = (place.at - ahead * 0.55, place.at + ahead * 0.95)
  side = ahead.quarter_turn() * 0.95
  blade = @lens(stem, tip, place.at, side)
  if @pixels(place.size) < smallest_veined_leaf { return blade }

  // The vein is drawn the other way round, which cuts it out of the blade.
  blade + @lens(stem, place.at + ahead * 0.8, place.at, side * -0.05)
}

// The shape between two curves that bulge to either side of `middle`.
fn Scene.lens(self, from: Point, to: Point, middle: Point, bulge: Point) -> Text {
  "M{@write(from)}Q{@write(middle + bulge)} {@write(to)}Q{@write(middle - bulge)} {@write(from)}"
}

pub fn Scene.radius(self, spot: Spot) -> F64 { @pixels(spot.place.radius(spot.is_living)) }

pub fn Scene.has_picture(self, place: Place, is_living: Bool) -> Bool {
  @pixels(place.radius(is_living)) >= smallest_picture
}

// The species that are large enough to be drawn as animals.
pub fn Scene.pictures(self) -> List<Spot> {
  @spots.filter(
    spot => @has_picture(spot.place, spot.is_living)
      and @is_in_sight(spot.place.at, spot.place.radius(spot.is_living))
  )
}

// Whether the branch to a species has enough bare wood to hold a label, at this scale.
fn Spot.has_room_for_marks(self, scale: F64) -> Bool {
  @place.bare_length(@is_living) * scale >= room_for_marks
}

// A label that's squeezed steps aside, so as not to hide the animals at the ends of its branch.
pub fn Spot.marks_position(self, camera: Camera, frame: Frame) -> Point {
  aside = if @has_room_for_marks(camera.snapped().scale(frame)) { 0.0 } else { 30.0 }
  camera.to_screen(@place.middle_of_bare_branch(@is_living), frame) + @place.outward() * aside
}

// The view that she arrives at a species with. It has the marks of all the branches from there in
// the part of the frame that nothing lies over. At the first animal, the trail is too short to
// reach them, so she sees the whole tree.
pub fn arrival(tree: Tree, id: Size, frame: Frame, uncovered: Clearing) -> Camera {
  if id == root { return whole_tree }
  camera = Camera.on(place_of(tree, id), tree.is_living(id))
  marks = tree.children(id).map(child => Spot.of(tree, child).marks_position(camera, frame))
  camera.nudged(marks, uncovered.inset(marks_reach, marks_reach), frame)
}

// The species whose branches are marked with their changes. The selected fork's are weighed against
// each other, so they're all marked as long as the fork can be made out, even when it's a squeeze.
pub fn Scene.marked(self, tree: Tree, selected: Size) -> List<Spot> {
  marks_choices = @pixels(place_of(tree, selected).size) >= smallest_marked_fork
  @spots.filter(spot => {
    is_choice = tree.parent(spot.id) == selected
    spot.id != root
      and (spot.has_room_for_marks(@camera.scale(@frame)) or (is_choice and marks_choices))
  })
}

// The species whose edge is nearest to a point of the tree, if it's within a finger's width.
pub fn Scene.species_at(self, at: Point) -> Size? {
  nearest = try @spots.min_by(spot => @gap(spot, at).to_int_clamped())
  if @gap(nearest, at) < 24.0 { nearest.id } else { none }
}

fn Scene.gap(self, spot: Spot, at: Point) -> F64 {
  @pixels((spot.place.at - at).length()) - @radius(spot)
}
