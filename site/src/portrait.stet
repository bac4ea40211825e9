// Animals as SVG.
import ./art/animal
import ./art/look { Look }
import ./art/shapes { Shape }
import ./point { path_scale }

// An animal in a picture of its own. The words beside it say what it is.
pub view Portrait(look: Look) {
  <svg class="portrait" viewBox="-100 -100 200 200" aria-hidden="true"><Animal look={look}/></svg>
}

// An animal about the origin of a larger picture.
pub view Animal(look: Look) {
  live shapes = animal.draw(look)

  <g class="animal" transform="scale({path_scale})" stroke-linejoin="round" stroke-linecap="round">
    for i, shape in @shapes key i { <Stroke shape={shape}/> }
  </g>
}

view Stroke(shape: Shape) {
  fill = shape.fill else shape.stroke

  <path
    d={shape.path()}
    fill="rgb({fill.red} {fill.green} {fill.blue})"
    fill-opacity={if shape.fill is none { 0.0 } else { shape.opacity }}
    stroke="rgb({shape.stroke.red} {shape.stroke.green} {shape.stroke.blue})"
    stroke-opacity={shape.opacity}
    stroke-width={shape.width / path_scale}
  />
}
