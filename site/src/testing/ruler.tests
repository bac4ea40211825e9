// Measures the map as the browser has laid it out, without asking the camera or the scene.
import test_tabs { BoundingBox, BrowserTab, css }
import ../point { Point, point }

// A species' picture, in the window's pixels.
pub data Circle { id: Size, center: Point, radius: F64 }

pub fn center_of(box: BoundingBox) -> Point {
  point(box.x + box.width / 2.0, box.y + box.height / 2.0)
}

// The species that the elements of a class stand for, in the page's order.
pub fn species_of(tab: BrowserTab, class: Str) -> List<Size> {
  List.filled_by(tab.count(css(class)), i => {
    id = tab.attribute(css("{class}:nth-child({i + 1} of {class})"), "data-species")
    Size(id?.to_int() else panic("{class} names its species"))
  })
}

pub fn circles(tab: BrowserTab) -> List<Circle> {
  (ids, boxes) = (species_of(tab, ".medallion"), tab.bounding_boxes(css(".medallion > circle")))
  List.filled_by(ids.size, i => Circle {
    id: ids[i],
    center: center_of(boxes[i]),
    radius: boxes[i].width / 2.0,
  })
}

pub fn is_inside(box: BoundingBox, frame: BoundingBox) -> Bool {
  frame.x <= box.x <= frame.x + frame.width - box.width
    and frame.y <= box.y <= frame.y + frame.height - box.height
}
