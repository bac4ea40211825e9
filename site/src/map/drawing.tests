import test_tabs { BrowserTab, css }
import ../evolution { tree_of_life }
import ../point { Point, middle_of, point }
import ../testing/ruler { center_of, circles, species_of }
import ../testing/steps { climb, drawing, way_to_first }
import ../testing/windows { open_page }
import ../tree { Tree, root }

with test_tabs

const gold = ".route:not(.pinned)"
const pink = ".route.pinned"

// The numbers in an element's attribute, taken two at a time.
fn points_in(tab: BrowserTab, element: Str, attribute: Str) -> List<Point> {
  text = tab.attribute(css(element), attribute) else ""
  spaced = text.bytes.map(c => if c is '0'..='9' | '.' | '-' { c } else { ' ' })
  numbers = spaced.utf8_lossy().words().list().filter_map(word => word.to_float())
  List.filled_by(numbers.size / 2, i => point(numbers[2 * i], numbers[2 * i + 1]))
}

// The points of a path, in the window's pixels.
fn outline_of(tab: BrowserTab, path: Str) -> List<Point> {
  // Two pictures show how the drawing's units are placed in the window.
  pictures = circles(tab)[..2]
  drawn_at =
    pictures.map(it => points_in(tab, ".medallion[data-species='{it.id}']", "transform")[0])
  scale = (pictures[1].center - pictures[0].center).length() / (drawn_at[1] - drawn_at[0]).length()
  outline = points_in(tab, path, "d")
    .map(it => pictures[0].center + (it * path_scale - drawn_at[0]) * scale)

  // The browser has put the path there too, give or take the bow of its curves.
  box = tab.bounding_box(css(path))
  expect (center_of(box) - middle_of(outline)).length() < (box.width + box.height) * 0.03
  outline
}

// Where each branch begins and ends. It's outlined by six points, up one side and down the other.
fn branches_in(tab: BrowserTab, path: Str) -> List<(Point, Point)> {
  outline_of(tab, path).chunks(6).map(it => (it[0].toward(it[5], 0.5), it[2].toward(it[3], 0.5)))
}

// Where each branch of a route ends. The route has to be unbroken.
fn joints_of(tab: BrowserTab, route: Str) -> List<Point> {
  branches = branches_in(tab, route)
  for i in 1..branches.size { expect is_at(branches[i].0, branches[i - 1].1) }
  branches.map(((_, tip)) => tip)
}

fn is_at(a: Point, b: Point) -> Bool { (a - b).length() < 1.5 }

// The pictures that a route joins, in order.
fn species_along(tab: BrowserTab, route: Str) -> List<Size?> {
  pictures = circles(tab)
  joints_of(tab, route).map(joint => pictures.first_where(it => is_at(it.center, joint))?.id)
}

// A pin's spike ends 10 pixels below its box.
fn spike_of(tab: BrowserTab, pin: Str) -> Point {
  box = tab.bounding_box(css(pin))
  point(center_of(box).x, box.y + box.height + 10.0)
}

test "the golden route reaches the selected species, and no further" {
  tab = open_page()
  climb(tab, [1])
  route = tab.bounding_box(css(".route:not(.pinned)"))
  expect route.overlaps(tab.bounding_box(css(".selected > circle")))
  expect not route.overlaps(tab.bounding_box(css(".medallion[data-species='2'] > circle")))
}

test "the two lines of a comparison reach their species, and part at the common ancestor" {
  set_time_limit(2m)
  tab = open_page()
  climb(tab, [2, 1, 2])
  tab.click("Compare")
  tab.click("Its parent")
  climb(tab, [1, 1])
  tab.click("Side by side")
  tab.click("See both on the tree")
  expect tab.texts(css(".medallion[data-species='20001'] text")) == ["Quiligys cochleata"]
  expect tab.texts(css(".pairing .ancestor")) == ["Quiligys cochleata"]

  tab.click("Zoom out")
  expect species_along(tab, pink) == [0, 20_000, 20_001, 24_118]
  expect species_along(tab, gold) == [0, 20_000, 20_001, 20_002, 20_003]

  // Gold is drawn over pink, so pink shows only from where they part.
  expect tab.count(css("{pink} ~ {gold}")) == 1

  tab.click("Compare")
  expect tab.attribute(css(pink), "d") == ""
}

test "species that are too small to see are pinned at the ends of their lines" {
  set_time_limit(2m)
  tab = open_page()
  climb(tab, way_to_first)
  first = drawing(tab, ".fork header")
  tab.click("Compare")
  tab.click("Find its lookalike")
  tab.click("See both on the tree")
  expect drawing(tab, ".pin.pinned") == first
  expect drawing(tab, ".pin:not(.pinned)") == drawing(tab, ".fork header")

  (pink_line, gold_line) = (joints_of(tab, pink), joints_of(tab, gold))
  expect pink_line.size == way_to_first.size + 1
    and gold_line.size == tab.count(css(".trail button"))
  expect is_at(pink_line[pink_line.size - 1], spike_of(tab, ".pin.pinned"))
  expect is_at(gold_line[gold_line.size - 1], spike_of(tab, ".pin:not(.pinned)"))

  // They're from different boughs, so their lines share only the trunk.
  expect species_along(tab, pink)[..2] == [0, 20_000]
  expect species_along(tab, gold)[..2] == [0, 1]
}

// The pictured species that a path has a branch to. Each branch has to come from the parent.
fn species_reached(tab: BrowserTab, tree: Tree, path: Str) -> List<Size> {
  (pictures, branches) = (circles(tab), branches_in(tab, path))
  pictures.filter_map(picture => {
    (base, _) = try branches.first_where(((_, tip)) => is_at(tip, picture.center))
    if picture.id != root
        and pictures.first_where(it => it.id == tree.parent(picture.id)) is some(parent) {
      expect is_at(base, parent.center)
    }

    some(picture.id)
  })
}

test "a branch joins each species to its parent, and it's lit just where a traced feature is" {
  set_time_limit(2m)
  (tab, tree) = (open_page(), tree_of_life())
  climb(tab, [2, 1])
  pictured = species_of(tab, ".medallion")
  expect species_reached(tab, tree, ".wood") == pictured

  tab.click("six legs")
  lit = pictured.filter(id => tree.genome(id).has(:six_legs))
  expect lit.size > 0 and species_reached(tab, tree, ".wood + .lit") == lit
  expect species_reached(tab, tree, ".wood") == pictured.filter(id => not lit.has(id))
}

test "tracing six legs lights the leaves at the top of the tree, and not all of the rest" {
  tab = open_page()
  tab.click("six legs")

  // The first bough, which all has six legs, grows straight up and is the tallest.
  (lit, unlit) = (tab.bounding_box(css(".route ~ .lit")), tab.bounding_box(css(".unlit")))
  expect lit.y < unlit.y - 50.0
}
