// The marks on the branches, and the trail that they have to keep clear of.
import math { pi }
import test_tabs { BrowserTab, css }
import ../evolution { tree_of_life }
import ../features { Feature }
import ../names { name_of }
import ../testing/ruler { center_of, circles, is_inside, species_of }
import ../testing/steps { climb, find, mount_at, way_to_first }
import ../testing/windows { Pointer, desktop, open_page, phone }
import ../tree { Tree, root }
import ./layout { place_of }

with test_tabs

// The straight line to a species' picture from its parent's.
data Chord { id: Size, from: Point, to: Point }

fn Chord.distance(self, at: Point) -> F64 {
  (line, offset) = (@to - @from, at - @from)
  share = (offset.x * line.x + offset.y * line.y) / (line.x * line.x + line.y * line.y)
  (at - @from.toward(@to, share.clamp(0.0, 1.0))).length()
}

// A branch bows by up to 11% of its length, and a label that's squeezed steps 30 pixels aside.
fn Chord.leeway(self) -> F64 { max((@to - @from).length() * 0.11, 32.0) }

// What's wrong with the marks on the map, as a reader would find it.
fn faults_in_marks(tab: BrowserTab, tree: Tree) -> List<Text> {
  pictures = circles(tab)
  chords = pictures.filter(it => it.id != root).filter_map(child => {
    parent = try pictures.first_where(it => it.id == tree.parent(child.id))
    some(Chord { id: child.id, from: parent.center, to: child.center })
  })

  (boxes, texts) = (tab.bounding_boxes(css(".marks")), tab.texts(css(".marks")))
  var faults = List<Text>()
  for i, id in species_of(tab, ".marks") {
    (parent, child) = (tree.genome(tree.parent(id)), tree.genome(id))
    gains = Feature.all.filter(feature => child.has(feature) and not parent.has(feature))
    if texts[i] != gains.map(it => it.label).join(" ") { faults.push("{id} says {texts[i]}") }

    at = center_of(boxes[i])
    own = chords.first_where(chord => chord.id == id) else continue
    if own.distance(at) > own.leeway() { faults.push("{id} is far from its branch") }
    if chords.any(chord => chord.distance(at) < own.distance(at)) {
      faults.push("{id} is nearer to another branch")
    }

    if pictures.any(it => (it.center - at).length() < it.radius) {
      faults.push("{id} is on a picture")
    }
  }

  faults
}

// Whether each branch from a fork has its marks, and the pictures that they're measured against.
fn are_choices_marked(tab: BrowserTab, tree: Tree, fork: Size) -> Bool {
  (marked, pictured) = (species_of(tab, ".marks"), species_of(tab, ".medallion"))
  pictured.has(fork) and tree.children(fork).all(id => marked.has(id) and pictured.has(id))
}

// The marks of a fork's branches that are cut off by the map's edge, or lie under its controls.
fn hidden_marks(tab: BrowserTab, tree: Tree, fork: Size) -> List<Text> {
  (map, covers) = (tab.bounding_box(css("#map")), tab.bounding_boxes(css(".trail, .map-buttons")))
  tree.children(fork).flat_map(id => {
    marks = css(".marks[data-species='{id}']")
    box = tab.bounding_box(marks)
    if is_inside(box, map) and not covers.any(it => it.overlaps(box)) {
      []
    } else {
      tab.texts(marks)
    }
  })
}

test "all the way up the tree, each branch's changes are marked on that branch" {
  set_time_limit(3m)
  (tab, tree) = (open_page(), tree_of_life())
  var at = root
  for branch in way_to_first {
    expect are_choices_marked(tab, tree, at)
    climb(tab, [branch])
    at = tree.children(at)[branch - 1]
    expect faults_in_marks(tab, tree) == []
  }

  expect species_of(tab, ".marks").has(at)
}

test "the marks stay on their branches as the map is dragged, zoomed and resized" {
  set_time_limit(2m)
  (tab, tree) = (open_page(), tree_of_life())
  expect faults_in_marks(tab, tree) == []

  tab.point_at(css("#map"), 100.0, 100.0)
  tab.pointer_down()
  tab.point_at(css("#map"), 170.0, 150.0)
  expect faults_in_marks(tab, tree) == []
  tab.pointer_up()

  tab.press_in(css("#map"), "+")
  expect are_choices_marked(tab, tree, root) and faults_in_marks(tab, tree) == []

  tab.resize(360, 740)
  climb(tab, [2])
  expect are_choices_marked(tab, tree, 20_000) and hidden_marks(tab, tree, 20_000) == []
  expect faults_in_marks(tab, tree) == []
}

test "on a phone, all three of the first fork's branches are marked" {
  tab = open_page(size: (360, 740))
  expect tab.texts(css(".marks")) == ["six legs", "hooves lantern", "flippers"]
}

test "on a phone, a fork's marks can be read clear of the trail, the buttons and each other" {
  set_time_limit(2m)
  (tab, tree) = (open_page(size: phone, pointer: :finger), tree_of_life())
  for (name, fork) in [
    ("Halopuna binocula", 43_463),
    ("Loraryma curta", 32_046),
    ("Velarema erecta", 32_118),
  ] {
    find(tab, name)
    expect hidden_marks(tab, tree, Size(fork)) == []
    all_marks = tab.bounding_boxes(css(".marks"))
    for id in tree.children(Size(fork)) {
      box = tab.bounding_box(css(".marks[data-species='{id}']"))
      expect all_marks.count(it => it.overlaps(box)) == 1
    }
  }
}

// For each of eight directions, the fork that points that way and has the most words to mark.
fn forks_all_round(tree: Tree) -> List<Size> {
  forks = List.filled_by(tree.size() / 7, i => Size(i * 7)).filter(id => not tree.is_living(id))
  List.filled_by(8, direction => {
    facing = forks.filter(id => {
      (place_of(tree, id).heading / pi * 4.0).round().to_int_clamped().floor_mod(8) == direction
    })

    facing.max_by(id => tree.children(id)
        .sum(child => { tree.changes(child).sum(change => change.to.label.size) }))
      else panic("the tree branches every way")
  })
}

test "whichever way a fork points, she arrives with all of its marks in sight" {
  set_time_limit(5m)
  (size, pointer) = each(
    (phone, Pointer.finger),
    ((320, 640), Pointer.mouse),
    ((932, 430), Pointer.finger),
    (desktop, Pointer.mouse),
  )
  (tab, tree) = (open_page(size: size, pointer: pointer), tree_of_life())
  expect hidden_marks(tab, tree, root) == []
  for fork in forks_all_round(tree) {
    find(tab, name_of(tree, fork))
    expect hidden_marks(tab, tree, fork) == []
  }
}

test "a short trail is as tall as its room, and a long one is no taller or wider" {
  (size, pointer) = each((phone, Pointer.finger), (desktop, Pointer.mouse))
  tab = open_page(size: size, pointer: pointer)
  room = tab.bounding_box(css(".trail-room"))
  expect tab.bounding_box(css(".trail")).y == room.y
  find(tab, "Lamomica fimbriata")
  expect is_inside(tab.bounding_box(css(".trail")), room)
}

test "a reload on an expedition leaves the marks at its base in sight" {
  tab = open_page(size: phone, pointer: :finger)
  mount_at(tab, "Halopuna binocula")
  tab.reload()
  expect hidden_marks(tab, tree_of_life(), 43_463) == []
}
