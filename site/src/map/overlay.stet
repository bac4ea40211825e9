// What's written over the map: the changes on each branch, and the trail of ancestors.
import ../art/look { Look }
import ../explorer
import ../names { name_of }
import ../portrait { Portrait }
import ../tree { root }
import ../world
import ./scene { Spot }
import ./viewport

// A branch needs this many bare pixels to hold a label.
const room_for_marks = 70.0

pub view Labels() {
  live marked = viewport.scene.spots.filter(
    spot => spot.id != root
      and viewport.scene.pixels(spot.place.bare_length(spot.is_living)) >= room_for_marks
  )

  <div class="labels" aria-hidden="true">
    for spot in @marked { <Marks spot={spot}/> }
  </div>
}

view Marks(spot: Spot) {
  live changes = world.tree.changes(spot.id)
  live at =
    viewport.camera.to_screen(spot.place.middle_of_bare_branch(spot.is_living), viewport.frame)

  <div class="marks" data-species={spot.id} style.left="{@at.x}px" style.top="{@at.y}px">
    for change in @changes key Int(change.to) { <div>{change.to.label}</div> }
  </div>
}

pub view Trail() {
  <nav class="trail" aria-label="Line of descent">
    for id in explorer.lineage {
      <button
        class="plain"
        aria-label={name_of(world.tree, id)}
        data-tip={name_of(world.tree, id)}
        aria-current={if id == explorer.selected { "step" }}
        on.click={explorer.visit(id)}
      >
        <Portrait look={Look.of(world.tree.genome(id))}/>
      </button>
    }
  </nav>
}
