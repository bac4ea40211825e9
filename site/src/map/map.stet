// The zoomable tree.
import browser
import icons { Icon }
import extra/gestures
import ../art/animal
import ../art/look { Look, pigment }
import ../explorer
import ../names { name_of }
import ../point { path_scale, point }
import ../portrait { Animal }
import ../world
import ./camera { whole_tree }
import ./layout { places_to }
import ./overlay { Labels, Trail }
import ./scene { Spot }
import ./viewport

// A picture needs a radius of this many pixels for the name on its rim to be legible.
const smallest_named_radius = 42.0

pub view TreeMap() {
  var pointers = gestures.Pointers.new()

  <section class="map" aria-label="The tree of life" on.mount={measure(element)}>
    <svg
      id="map"
      tabindex="0"
      role="application"
      aria-label="Map. The arrow keys move it, and + and - zoom."
      on.pointerdown={if event.button == 0 { @pointers.press(event) }}
      on.pointermove={if @pointers.move(event) is some(motion) { viewport.follow(motion) }}
      on.pointerup={if @pointers.lift(event) { tap(event) }}
      on.pointercancel={@pointers.cancel(event)}
      on.wheel.prevent={viewport.follow(gestures.wheel(event, always_zooms: true))}
      on.keydown={press(event)}
    >
      <defs><path id="rim" d="M -91 0 A 91 91 0 0 0 91 0"/></defs>
      <Drawing/>
    </svg>
    <Labels/>
    <Trail/>
    <div class="map-buttons">
      <button class="icon" aria-label="Zoom in" on.click={viewport.zoom(2.0)}>
        <Icon name={icons.plus}/>
      </button>
      <button class="icon" aria-label="Zoom out" on.click={viewport.zoom(0.5)}>
        <Icon name={icons.minus}/>
      </button>
      <button
        class="icon"
        aria-label="Back to the selected species"
        data-tip="Back to the selected species"
        on.click={explorer.visit(explorer.selected)}
      >
        <Icon name={icons.locate_fixed}/>
      </button>
      <button
        class="icon"
        aria-label="Whole tree"
        data-tip="Whole tree"
        on.click={viewport.fly_to(whole_tree)}
      >
        <Icon name={icons.tree_deciduous}/>
      </button>
    </div>
  </section>
}

fn measure(element: HTMLElement) {
  ResizeObserver(_ => {
    box = element.get_bounding_client_rect()
    viewport.resize(box.width, box.height)
  }).observe(element)
}

fn tap(event: PointerEvent) {
  at = viewport.camera.to_tree(point(event.x, event.y), viewport.frame)
  if viewport.scene.species_at(at) is some(id) { explorer.visit(id) }
}

fn press(event: KeyEvent) {
  motion = gestures.key(event, viewport.frame.width, viewport.frame.height) else return
  event.prevent_default()
  if event.key == "0" { viewport.fly_to(whole_tree) } else { viewport.follow(motion) }
}

view Drawing() {
  live origin = viewport.camera.to_screen(viewport.scene.camera.center, viewport.frame)
  live stretch = viewport.scene.camera.span / viewport.camera.span
  live route = viewport.scene.route(places_to(world.tree, explorer.selected))
  live pictures = viewport.scene.pictures()

  <g class="drawing" transform="translate({@origin.x} {@origin.y}) scale({@stretch})">
    <g transform="scale({path_scale})">
      <path class="wood" d={viewport.scene.wood}/>
      <path class="route" d={@route}/>
      for coat, leaves in viewport.scene.foliage {
        color = pigment(coat)
        <path class="foliage" d={leaves} fill="rgb({color.red} {color.green} {color.blue})"/>
      }
    </g>
    for spot in @pictures { <Medallion spot={spot}/> }
  </g>
}

view Medallion(spot: Spot) {
  live at = viewport.scene.position(spot.place.at)
  live scale = viewport.scene.radius(spot) / animal.radius
  live look = Look.of(world.tree.genome(spot.id))

  <g
    class="medallion"
    class.selected={spot.id == explorer.selected}
    data-species={spot.id}
    transform="translate({@at.x} {@at.y}) scale({@scale})"
  >
    <circle r={animal.radius}/>
    <g transform="translate(0 -7) scale(0.84)"><Animal look={@look}/></g>
    if viewport.scene.radius(spot) >= smallest_named_radius {
      <text><textPath href="#rim" startOffset="50%">{name_of(world.tree, spot.id)}</textPath></text>
    }
  </g>
}
