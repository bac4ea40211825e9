// Where the naturalist is in the tree.
import ./map/camera { Camera }
import ./map/scene
import ./map/viewport
import ./tree { root }
import ./world

pub var selected: Size = root
pub live lineage = world.tree.lineage(@selected)

// The species whose card is under the pointer, which is picked out on the map.
pub var pointed_at: Size? = none

pub fn point_at(id: Size?) { @pointed_at = id }

pub fn visit(id: Size) {
  @selected = id
  @pointed_at = none
  viewport.fly_to(view_of(id))
}

pub fn go_back() { visit(world.tree.parent(@selected)) }

pub fn view_of(id: Size) -> Camera {
  scene.arrival(world.tree, id, viewport.frame, viewport.uncovered)
}
