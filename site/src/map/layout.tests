import ../evolution { tree_of_life }

test "no two species' pictures touch" {
  tree = tree_of_life()
  var circles = List.filled_by(tree.size(), id => {
    place = place_of(tree, id)
    (place.at, place.radius(tree.is_living(id)))
  })

  circles.sort_by(((at, radius)) => at.x - radius)

  var touching = 0
  for i, (at, radius) in circles {
    for (other_at, other_radius) in circles[i + 1..] {
      if other_at.x - other_radius > at.x + radius { break }
      if (other_at - at).length() < radius + other_radius { touching += 1 }
    }
  }

  expect touching == 0
}

test "every species is within the reach of all its ancestors" {
  tree = tree_of_life()
  for id in 0..tree.size() {
    place = place_of(tree, id)
    for ancestor in places_to(tree, id) {
      expect (place.at - ancestor.at).length() + place.radius(true) < ancestor.reach()
    }
  }
}
