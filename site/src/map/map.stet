// The zoomable tree.
import browser
import icons { Icon }
import extra/gestures
import ../explorer
import ../point { point }
import ./camera { whole_tree }
import ./drawing { Drawing }
import ./finds { find_at }
import ./notices { Notices }
import ./overlay { Labels, Trail, pin_at, ring_at }
import ./viewport

pub view TreeMap() {
  var pointers = gestures.Pointers.new()

  // A tap is followed by a click, on whatever is under the finger by then. So the map only notes
  // the species as the pointer lifts, and changes nothing until it has had that click.
  var aimed_at: Size? = none

  <section id="tree" aria-label="The tree of life">
    <div class="map" on.mount={measure(element)}>
      <div role="presentation" on.click={explorer.visit(@aimed_at else return)}>
        <svg
          id="map"
          tabindex="0"
          role="application"
          aria-label="Map. The arrow keys move it, and + and - zoom."
          on.pointerdown={if event.button == 0 { @pointers.press(event) }}
          on.pointermove={if @pointers.move(event) is some(motion) { viewport.follow(motion) }}
          on.pointerup={@aimed_at = if @pointers.lift(event) { species_under(event) } else { none }}
          // Otherwise the browser takes a quick drag for a fling, and the next tap only stops that.
          on.touchmove.prevent={}
          on.pointercancel={@pointers.cancel(event)}
          on.wheel.prevent={viewport.follow(gestures.wheel(event, always_zooms: true))}
          on.keydown={press(event)}
        >
          <Drawing/>
        </svg>
      </div>
      <Labels/>
      <Trail/>
      <div class="map-buttons">
        <button class="icon" aria-label="Zoom in" on.click={viewport.zoom(2.0)}>
          <Icon name={icons.plus}/>
        </button>
        <button class="icon" aria-label="Zoom out" on.click={viewport.zoom(0.5)}>
          <Icon name={icons.minus}/>
        </button>
        <button
          class="icon"
          aria-label="Back to the selected species"
          data-tip="Back to the selected species"
          on.click={explorer.visit(explorer.selected)}
        >
          <Icon name={icons.locate_fixed}/>
        </button>
        <button
          class="icon"
          aria-label="Whole tree"
          data-tip="Whole tree"
          on.click={viewport.fly_to(whole_tree)}
        >
          <Icon name={icons.tree_deciduous}/>
        </button>
      </div>
    </div>
    <Notices/>
  </section>
}

fn measure(element: HTMLElement) { ResizeObserver(_ => viewport.measure()).observe(element) }

fn species_under(event: PointerEvent) -> Size? {
  in_window = point(event.client_x, event.client_y)
  at = viewport.camera.to_tree(point(event.x, event.y), viewport.frame)
  pin_at(in_window) else find_at(at) else ring_at(in_window) else viewport.scene.species_at(at)
}

fn press(event: KeyEvent) {
  motion = gestures.key(event, viewport.frame.width, viewport.frame.height) else return
  event.prevent_default()
  if event.key == "0" { viewport.fly_to(whole_tree) } else { viewport.follow(motion) }
}
