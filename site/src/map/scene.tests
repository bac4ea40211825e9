import ../evolution { tree_of_life }
import ../testing/small_trees { add, small_tree }
import ./layout { place_of }

const frame = Frame { width: 800.0, height: 700.0 }

// What's left of a frame by a touch screen's buttons, and by a trail of this height.
fn uncovered(size: Frame, trail: F64) -> Clearing {
  Clearing { top_left: Point {}, bottom_right: point(size.width - 56.0, size.height - trail) }
}

test "flying to a species shows it and its children, and a click on it finds it" {
  tree = tree_of_life()
  for id in 0..tree.size() by 397 {
    place = place_of(tree, id)
    scene = Scene.of(tree, arrival(tree, id, frame, uncovered(frame, 66.0)).snapped(), frame, none)
    pictured = scene.pictures().map(spot => spot.id)
    expect pictured.has(id) and tree.children(id).all(child => pictured.has(child))
    expect scene.species_at(place.at) == id

    // However deep the view, there's little to draw.
    expect pictured.size < 150 and scene.wood.size < 500_000
  }
}

test "a click on the sky finds nothing" {
  expect Scene.of(tree_of_life(), whole_tree, frame, none).species_at(Point { x: -1.4, y: -2.2 })
    is none
}

test "a trace lights just the leaves and branches that have the feature" {
  tree = small_tree()
  scene = Scene.of(tree, whole_tree, frame, Spread.of(tree, [:beak]))
  leaves = [7, 8].map(id => scene.leaf(place_of(tree, id), is_whole_clade: false))
  expect scene.foliage.get(:lit) == leaves.join("")
  expect scene.lit_wood == scene.route([4, 7, 8].map(id => place_of(tree, id)))
}

test "each leaf has the color of its own species' coat" {
  var tree = small_tree()
  add(edit tree, 3, [:blue_coat])
  add(edit tree, 3, [:pink_coat])
  scene = Scene.of(tree, whole_tree, frame, none)
  for (coat, id) in [(Feature.blue_coat, 9), (:pink_coat, 10)] {
    expect scene.foliage.get(:coat(coat)) == scene.leaf(place_of(tree, id), is_whole_clade: false)
  }
}

test "on a map of any size, every branch from the fork that she's flown to is marked" {
  set_time_limit(2m)

  // These run from the least that a phone gives the map to what a large monitor does.
  (width, height, trail) = each(
    (320.0, 250.0, 50.0),
    (390.0, 304.0, 50.0),
    (454.0, 700.0, 66.0),
    (726.0, 590.0, 66.0),
    (1280.0, 1020.0, 66.0),
  )
  (tree, frame_size) = (tree_of_life(), Frame { width, height })
  for id in 0..tree.size() by 97 {
    if tree.is_living(id) { continue }
    camera = arrival(tree, id, frame_size, uncovered(frame_size, trail))
    scene = Scene.of(tree, camera.snapped(), frame_size, none)
    marked = scene.marked(tree, id).map(spot => spot.id)
    expect tree.children(id).filter(child => not marked.has(child)) == []
  }
}

test "at every fork but the first, she arrives with room for each of its marks in the clear" {
  set_time_limit(2m)
  (width, height, trail) = each((320.0, 250.0, 50.0), (390.0, 250.0, 50.0), (330.0, 277.0, 66.0))
  (tree, frame_size) = (tree_of_life(), Frame { width, height })
  clear = uncovered(frame_size, trail)
  for fork in 1..tree.size() {
    if tree.is_living(fork) { continue }
    camera = arrival(tree, fork, frame_size, clear)
    for id in tree.children(fork) {
      // The largest label is 98 pixels by 36.
      at = Spot.of(tree, id).marks_position(camera, frame_size)
      expect 49.0 <= at.x <= clear.bottom_right.x - 49.0
      expect 18.0 <= at.y <= clear.bottom_right.y - 18.0
    }
  }
}
