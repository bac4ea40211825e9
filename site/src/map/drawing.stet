// The tree itself, as SVG.
import ../art/animal
import ../art/look { Look, pigment }
import ../explorer
import ../names { name_of }
import ../pairing
import ../point { path_scale }
import ../portrait { Animal }
import ../tracer
import ../world
import ./finds { Finds }
import ./layout { places_to, root_place }
import ./scene { Spot, Tint }
import ./viewport

// A picture needs a radius of this many pixels for the name on its rim to be legible.
const smallest_named_radius = 42.0

pub view Drawing() {
  live origin = viewport.camera.to_screen(viewport.scene.camera.center, viewport.frame)
  live stretch = viewport.scene.camera.span / viewport.camera.span
  live route = viewport.scene.route(places_to(world.tree, explorer.selected))
  live pinned_route = match pairing.pinned {
    some(id) => viewport.scene.route(places_to(world.tree, id))
    none => ""
  }

  live pictures = viewport.scene.pictures()

  <defs><path id="rim" d="M -91 0 A 91 91 0 0 0 91 0"/></defs>
  <g
    class="drawing"
    class.tracing={not tracer.traced.is_empty()}
    transform="translate({@origin.x} {@origin.y}) scale({@stretch})"
  >
    <g transform="scale({path_scale})">
      <path class="wood" d={viewport.scene.wood}/>
      <path class="lit" d={viewport.scene.lit_wood}/>
      <path class="route pinned" d={@pinned_route}/>
      <path class="route" d={@route}/>
      for tint, leaves in viewport.scene.foliage key "{tint}" {
        <Foliage tint={tint} leaves={leaves}/>
      }
    </g>
    <Ground/>
    for spot in @pictures { <Medallion spot={spot}/> }
    <Finds/>
  </g>
}

// The hill that the trunk stands in, which is drawn in the tree's own units.
view Ground() {
  live at = viewport.scene.position(root_place.base)

  // From close up it's far out of sight, and too large for a browser to draw well.
  if viewport.scene.camera.span > 0.05 {
    <g transform="translate({@at.x} {@at.y}) scale({viewport.scene.pixels(1.0)})">
      <path class="ground" d="M -9 2.4 Q -2 -0.14 0 -0.14 T 9 2.4 V 9 H -9 Z"/>
    </g>
  }
}

view Foliage(tint: Tint, leaves: Str) {
  match tint {
    :coat(coat) => {
      color = pigment(coat)
      <path d={leaves} fill="rgb({color.red} {color.green} {color.blue})"/>
    }
    :lit => <path class="lit" d={leaves}/>
    :unlit => <path class="unlit" d={leaves}/>
  }
}

view Medallion(spot: Spot) {
  live at = viewport.scene.position(spot.place.at)
  live scale = viewport.scene.radius(spot) / animal.radius
  live look = Look.of(world.tree.genome(spot.id))

  <g
    class="medallion"
    class.selected={spot.id == explorer.selected}
    class.traced={tracer.spread?.includes(world.tree.genome(spot.id)) else false}
    class.pointed-at={explorer.pointed_at == spot.id}
    data-species={spot.id}
    transform="translate({@at.x} {@at.y}) scale({@scale})"
  >
    <circle r={animal.radius}/>
    <g transform="translate(0 -7) scale(0.84)"><Animal look={@look}/></g>
    if viewport.scene.radius(spot) >= smallest_named_radius {
      <text><textPath href="#rim" startOffset="50%">{name_of(world.tree, spot.id)}</textPath></text>
    }
  </g>
}
