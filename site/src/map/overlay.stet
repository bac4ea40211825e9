// What's written over the map: the changes on each branch, and the trail of
// ancestors.
import ../art/look { Look }
import ../explorer
import ../names { name_of }
import ../pairing
import ../portrait { Portrait }
import ../tree { root }
import ../world
import ./layout { place_of }
import ./scene { Spot }
import ./viewport

// A branch needs this many bare pixels to hold a label.
const room_for_marks = 70.0

pub view Labels() {
  live marked = viewport.scene.spots.filter(spot => spot.id != root and has_room(spot))

  <div class="labels" aria-hidden="true">
    for spot in @marked { <Marks spot={spot}/> }
    if pairing.pinned is some(id) { <Pin class="pinned" id={id}/> }
    <Pin class="chosen" id={explorer.selected}/>
  </div>
}

// The selected fork's branches matter most, so they're marked even when it's a squeeze.
fn has_room(spot: Spot) -> Bool {
  room = viewport.scene.pixels(spot.place.bare_length(spot.is_living))
  is_choice = world.tree.parent(spot.id) == explorer.selected
  room >= (if is_choice { room_for_marks / 3.0 } else { room_for_marks })
}

view Marks(spot: Spot) {
  live changes = world.tree.changes(spot.id)
  live at =
    viewport.camera.to_screen(spot.place.middle_of_bare_branch(spot.is_living), viewport.frame)

  <div class="marks" data-species={spot.id} style.left="{@at.x}px" style.top="{@at.y}px">
    for change in @changes key Int(change.to) { <div>{change.to.label}</div> }
  </div>
}

// Points out a species while it's too small to have a picture of its own on the map.
view Pin(id: Size, ...div) {
  live place = place_of(world.tree, id)
  live at = viewport.camera.to_screen(@place.at, viewport.frame)

  if not viewport.scene.has_picture(@place, world.tree.is_living(id)) {
    <div class.pin={true} style.left="{@at.x}px" style.top="{@at.y}px" ...>
      <Portrait look={Look.of(world.tree.genome(id))}/>
    </div>
  }
}

pub view Trail() {
  <nav class="trail" aria-label="Line of descent">
    for id in explorer.lineage {
      <button
        class="plain"
        aria-label={name_of(world.tree, id)}
        data-tip={name_of(world.tree, id)}
        aria-current={if id == explorer.selected { "step" }}
        on.click={explorer.visit(id)}
      >
        <Portrait look={Look.of(world.tree.genome(id))}/>
      </button>
    }
  </nav>
}
