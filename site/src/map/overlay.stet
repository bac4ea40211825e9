// What lies over the map: the changes that are marked on each branch, the pins of species that are
// too small to see, the ring round a common ancestor, and the trail of ancestors.
import page
import ../art/look { Look }
import ../explorer
import ../names { name_of }
import ../pairing
import ../point { Point, point }
import ../portrait { Portrait }
import ../world
import ./layout { place_of }
import ./scene { Spot }
import ./viewport

pub view Labels() {
  live marked = viewport.scene.marked(world.tree, explorer.selected)

  <div class="labels" aria-hidden="true">
    for spot in @marked { <Marks spot={spot}/> }
    if pairing.pair is some(pair) { <Meeting id={pair.ancestor}/> }
    if pairing.pinned is some(id) { <Pin id={id} is_pinned={true}/> }
    <Pin id={explorer.selected}/>
  </div>
}

view Marks(spot: Spot) {
  live changes = world.tree.changes(spot.id)
  live at = spot.marks_position(viewport.camera, viewport.frame)

  <div class="marks" data-species={spot.id} style.left="{@at.x}px" style.top="{@at.y}px">
    for change in @changes key Int(change.to) { <div>{change.to.label}</div> }
  </div>
}

// Points out a species while it's too small to have a picture of its own on the map.
view Pin(id: Size, is_pinned: Bool = false) {
  live place = place_of(world.tree, id)
  live at = viewport.camera.to_screen(@place.at, viewport.frame)

  if not viewport.scene.has_picture(@place, world.tree.is_living(id)) {
    <div class="pin" class.pinned={is_pinned} style.left="{@at.x}px" style.top="{@at.y}px">
      <Portrait look={Look.of(world.tree.genome(id))}/>
    </div>
  }
}

// Rings the common ancestor of the two that are being compared, however small it's drawn.
view Meeting(id: Size) {
  live place = place_of(world.tree, id)
  live at = viewport.camera.to_screen(@place.at, viewport.frame)
  live radius = @place.radius(false) * viewport.camera.scale(viewport.frame)

  <div
    class="meeting"
    style.left="{@at.x}px"
    style.top="{@at.y}px"
    style.width="{2.0 * @radius + 18.0}px"
  >
    <span>"Common ancestor"</span>
  </div>
}

// The species whose pin is at this point of the window. A pin takes no events of its own, so that
// the map can be dragged and zoomed through it.
pub fn pin_at(at: Point) -> Size? {
  if covers(".pin:not(.pinned)", at) { return explorer.selected }
  if covers(".pin.pinned", at) { pairing.pinned } else { none }
}

// The same for the common ancestor's ring.
pub fn ring_at(at: Point) -> Size? {
  if covers(".meeting", at) { pairing.pair?.ancestor } else { none }
}

fn covers(pin: Str, at: Point) -> Bool {
  box = page.rect(pin) else return false
  (at - point(box.x + box.width / 2.0, box.y + box.height / 2.0)).length() <= box.width / 2.0
}

pub view Trail() {
  <div class="trail-room">
    <nav class="trail" aria-label="Line of descent">
      for id in explorer.lineage {
        <button
          class="plain"
          aria-label={name_of(world.tree, id)}
          data-tip={name_of(world.tree, id)}
          aria-current={if id == explorer.selected { "step" }}
          on.click={explorer.visit(id)}
        >
          <Portrait look={Look.of(world.tree.genome(id))}/>
        </button>
      }
    </nav>
  </div>
}
