import test_tabs { BrowserTab, css }
import ../pages { climb, drawing, open_still, way_to_first }
import ../point { Point, middle_of, point }
import ./ruler { center_of, circles }

with test_tabs

const gold = ".route:not(.pinned)"
const pink = ".route.pinned"

// The numbers in an element's attribute, taken two at a time.
fn points_in(tab: BrowserTab, element: Str, attribute: Str) -> List<Point> {
  text = tab.attribute(css(element), attribute) else ""
  spaced = text.bytes.map(c => if c is '0'..='9' | '.' | '-' { c } else { ' ' })
  numbers = spaced.utf8_lossy().words().list().filter_map(word => word.to_float())
  List.filled_by(numbers.size / 2, i => point(numbers[2 * i], numbers[2 * i + 1]))
}

// Where each branch of a route ends, in the window's pixels. The route has to be unbroken.
fn joints_of(tab: BrowserTab, route: Str) -> List<Point> {
  // Two pictures show how the drawing's units are placed in the window.
  pictures = circles(tab)[..2]
  drawn_at =
    pictures.map(it => points_in(tab, ".medallion[data-species='{it.id}']", "transform")[0])
  scale = (pictures[1].center - pictures[0].center).length() / (drawn_at[1] - drawn_at[0]).length()
  outline = points_in(tab, route, "d")
    .map(it => pictures[0].center + (it * path_scale - drawn_at[0]) * scale)

  // The browser has put the route there too, give or take the bow of its curves.
  box = tab.bounding_box(css(route))
  expect (center_of(box) - middle_of(outline)).length() < (box.width + box.height) * 0.03

  // A branch is outlined by six points, up one side and down the other.
  var joints = List<Point>()
  for branch in outline.chunks(6) {
    if joints.last() is some(joint) { expect is_at(branch[0].toward(branch[5], 0.5), joint) }
    joints.push(branch[2].toward(branch[3], 0.5))
  }

  joints
}

fn is_at(a: Point, b: Point) -> Bool { (a - b).length() < 1.5 }

// The pictures that a route joins, in order.
fn species_along(tab: BrowserTab, route: Str) -> List<Size?> {
  pictures = circles(tab)
  joints_of(tab, route).map(joint => pictures.first_where(it => is_at(it.center, joint))?.id)
}

// A pin's spike ends 10 pixels below its box.
fn spike_of(tab: BrowserTab, pin: Str) -> Point {
  box = tab.bounding_box(css(pin))
  point(center_of(box).x, box.y + box.height + 10.0)
}

test "the two lines of a comparison reach their species, and part at the common ancestor" {
  set_time_limit(2m)
  tab = open_still()
  climb(tab, [2, 1, 2])
  tab.click("Compare")
  tab.click("Its parent")
  climb(tab, [1, 1])
  tab.click("Side by side")
  tab.click("See both on the tree")
  expect tab.texts(css(".medallion[data-species='20001'] text")) == ["Quiligys cochleata"]
  expect tab.texts(css(".pairing .ancestor")) == ["Quiligys cochleata"]

  tab.click("Zoom out")
  expect species_along(tab, pink) == [0, 20_000, 20_001, 24_118]
  expect species_along(tab, gold) == [0, 20_000, 20_001, 20_002, 20_003]

  // Gold is drawn over pink, so pink shows only from where they part.
  expect tab.count(css("{pink} ~ {gold}")) == 1

  tab.click("Compare")
  expect tab.attribute(css(pink), "d") == ""
}

test "species that are too small to see are pinned at the ends of their lines" {
  set_time_limit(2m)
  tab = open_still()
  climb(tab, way_to_first)
  first = drawing(tab, ".fork header")
  tab.click("Compare")
  tab.click("Find its lookalike")
  tab.click("See both on the tree")
  expect drawing(tab, ".pin.pinned") == first
  expect drawing(tab, ".pin:not(.pinned)") == drawing(tab, ".fork header")

  (pink_line, gold_line) = (joints_of(tab, pink), joints_of(tab, gold))
  expect pink_line.size == way_to_first.size + 1
    and gold_line.size == tab.count(css(".trail button"))
  expect is_at(pink_line[pink_line.size - 1], spike_of(tab, ".pin.pinned"))
  expect is_at(gold_line[gold_line.size - 1], spike_of(tab, ".pin:not(.pinned)"))

  // They're from different boughs, so their lines share only the trunk.
  expect species_along(tab, pink)[..2] == [0, 20_000]
  expect species_along(tab, gold)[..2] == [0, 1]
}
