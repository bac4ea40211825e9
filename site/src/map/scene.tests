import ../evolution { tree_of_life }
import ./camera { whole_tree }
import ./layout { place_of }

const frame = Frame { width: 800.0, height: 700.0 }

test "flying to a species shows it and its children, and a click on it finds it" {
  tree = tree_of_life()
  for id in 0..tree.size() by 397 {
    place = place_of(tree, id)
    scene = Scene.of(tree, Camera.on(place, tree.is_living(id)).snapped(), frame, none)
    pictured = scene.pictures().map(spot => spot.id)
    expect pictured.has(id) and tree.children(id).all(child => pictured.has(child))
    expect scene.species_at(place.at) == id

    // However deep the view, there's little to draw.
    expect pictured.size < 150 and scene.wood.size < 500_000
  }
}

test "a click on the sky finds nothing" {
  expect Scene.of(tree_of_life(), whole_tree, frame, none).species_at(Point { x: -1.4, y: -2.2 })
    is none
}
