import ./layout { root_place }

const frame = Frame { width: 900.0, height: 500.0 }

// A view from anywhere in the range that the map allows.
fn camera_from(x: i8, y: i8, depth: u8) -> Camera {
  Camera {
    center: whole_tree.center + point(F64(x), F64(y)) / 150.0,
    span: widest_span * (narrowest_span / widest_span).pow(F64(depth) / 255.0),
  }
}

test "what's under the pointer stays under it through a drag and a zoom" {
  (from, to) = (point(300.0, 200.0), point(340.0, 170.0))
  moved = whole_tree.moved(from, to, 4.0, frame)
  expect moved.span == whole_tree.span / 4.0
  expect (moved.to_screen(whole_tree.to_tree(from, frame), frame) - to).length() < 0.001
}

test "no drag or zoom loses the tree" {
  zoom = each(0.0, 0.001, 1.0, 1.0e12)
  moved = whole_tree.moved(Point {}, point(1.0e6, -1.0e6), zoom, frame)
  expect narrowest_span <= moved.span <= widest_span
  expect (moved.center - whole_tree.center).length() <= leash + 0.001
}

test "a flight leaves from where it is and arrives without a jump" (
  a: (i8, i8, u8),
  b: (i8, i8, u8),
) {
  (start, end) = (camera_from(a.0, a.1, a.2), camera_from(b.0, b.1, b.2))
  for (share, expected) in [(0.0, start), (0.9999999, end)] {
    found = start.toward(end, share)
    expect (found.span / expected.span).is_near(1.0, 0.001)
    expect (found.center - expected.center).length() < expected.span * 0.01
  }
}

test "a snapped view's drawing fills the frame" (x: i8, y: i8, depth: u8) {
  camera = camera_from(x, y, depth)
  for corner in [Point {}, point(frame.width, frame.height)] {
    drawn_at = camera.snapped().to_screen(camera.to_tree(corner, frame), frame) - frame.middle()
    expect drawn_at.x.abs() <= frame.overscan().x and drawn_at.y.abs() <= frame.overscan().y
  }
}

// The place that's reached by these turns, each of which is a branch and the kind of its fork.
fn place_from(turns: [(u8, Bool)]) -> Place {
  var place = root_place
  for (branch, is_three_way) in turns[..min(turns.size, 15)] {
    count = if is_three_way { 3 } else { 2 }
    place = place.child(Int(branch) % count, count)
  }

  place
}

test "the view around some places has each one's picture in the clearing" (
  a: List<(u8, Bool)>,
  b: List<(u8, Bool)>,
) {
  places = [place_from(a), place_from(b)]
  clearing = Clearing { top_left: point(30.0, 140.0), bottom_right: point(800.0, 440.0) }
  camera = Camera.around(places, clearing, frame)
  for place in places {
    at = camera.to_screen(place.at, frame)
    radius = place.radius(true) * camera.scale(frame) - 0.01
    expect 30.0 + radius <= at.x <= 800.0 - radius and 140.0 + radius <= at.y <= 440.0 - radius
  }
}
