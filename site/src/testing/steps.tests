// Steps that the page tests share.
import test_tabs { BrowserTab, css }
import ../art/animal
import ../art/look { Look }
import ../features { Feature, part_count }
import ../genome { Genome }
import ../names { name_of }
import ../tree { Tree }
import ./ruler { center_of }

// The branches that lead to the first specimen.
pub const way_to_first = [2, 1, 2, 2, 1, 2, 3, 3, 2, 2]

// Takes the given branch, counting from 1, at each fork in turn.
pub fn climb(tab: BrowserTab, branches: [Int]) {
  for branch in branches { tab.click(css(".branch:nth-of-type({branch})")) }
}

// Spreads two fingers on a phone's map to twice as far apart, until the touch is interrupted.
pub fn pinch_open(tab: BrowserTab) {
  tab.finger_down(css("#map"), 170.0, 210.0)
  tab.finger_down(css("#map"), 210.0, 210.0, finger: 2)
  tab.finger_move(css("#map"), 250.0, 210.0, finger: 2)
  tab.cancel_touch()
}

pub fn selected_name(tab: BrowserTab) -> Text { tab.texts(css(".fork h2")).join("") }

// The outlines of the animal in a picture.
pub fn drawing(tab: BrowserTab, picture: Str) -> List<Text?> {
  count = tab.count(css("{picture} .animal path"))
  List.filled_by(count, i => tab.attribute(css("{picture} .animal path:nth-child({i + 1})"), "d"))
}

// What `drawing` finds in a picture of this animal.
pub fn drawing_of(genome: Genome) -> List<Text?> {
  animal.draw(Look.of(genome)).map(shape => some(shape.path()))
}

// Goes to a species by way of the search field.
pub fn find(tab: BrowserTab, name: Str) {
  tab.type("Find a species", name)
  tab.click(css("[role=option]", text: name))
}

// Compares a species with its lookalike, and goes on to see both on the tree.
pub fn show_with_lookalike(tab: BrowserTab, name: Str) {
  find(tab, name)
  tab.click("Compare")
  tab.click("Find its lookalike")
  tab.click("See both on the tree")
}

pub fn mount_at(tab: BrowserTab, base: Str) {
  find(tab, base)
  tab.click("Mount an expedition")
}

// The one species that has all the features in the tray, which is all that she has to go by.
pub fn species_in_hand(tab: BrowserTab, tree: Tree) -> Size {
  labels = tab.texts(css(".features li"))
  features = Feature.all.filter(feature => labels.has(feature.label))
  genome = Genome.first().gaining(features)
  matches = List.filled_by(tree.size(), id => id).filter(id => tree.genome(id) == genome)
  expect features.size == part_count and matches.size == 1
  matches[0]
}

pub fn name_in_hand(tab: BrowserTab, tree: Tree) -> Text {
  name_of(tree, species_in_hand(tab, tree))
}

// Places the specimen in hand and leaves its film. Returns its name.
pub fn place_specimen(tab: BrowserTab, tree: Tree) -> Text {
  name = name_in_hand(tab, tree)
  find(tab, name)
  tab.click("Place the specimen here")
  tab.click(css(".film > .primary"))
  name
}

// An upright family tree as a reader would take it, by following each bough from end to end.
pub fn upright_tree(tab: BrowserTab) -> List<Text> {
  (names, pictures) = (tab.texts(css(".seat .name")), tab.bounding_boxes(css(".seat .picture")))
  (spans, labels) =
    (tab.texts(css(".span:not(:empty)")), tab.bounding_boxes(css(".span:not(:empty)")))
  boughs = tab.bounding_boxes(css(".upright > svg path"))
  expect boughs.size == names.size - 1 and spans.size == boughs.size

  // The foot comes first, and has no bough or label.
  [names[0]][..].map(name => copy name) + List.filled_by(boughs.size, i => {
    (bough, tip) = (boughs[i], center_of(labels[i]))
    (left, right, bottom) = (bough.x, bough.x + bough.width, bough.y + bough.height)
    expect tip.y.is_near(bough.y, 9.0) and (tip.x.is_near(left, 2.0) or tip.x.is_near(right, 2.0))
    start = if tip.x.is_near(left, 2.0) { right } else { left }
    from = pictures.find_where(
      it => center_of(it).x.is_near(start, 2.0) and it.y < bottom < it.y + it.height
    )
    "{names[i + 1]}, {spans[i]} from {names[from else panic("a bough starts at a picture")]}"
  })
}

// Living species from all over the tree.
pub fn scattered_tips(tree: Tree, count: Size) -> List<Int> {
  tips = List.filled_by(tree.size(), id => id).filter(id => tree.is_living(id))
  List.filled_by(count, i => Int(tips[(i * i * 31 + i * 7919) % tips.size]))
}

// The living species that has the most of something.
pub fn greatest_tip(tree: Tree, measure: fn(Size) -> Int) -> Size {
  tips = List.filled_by(tree.size(), id => id).filter(id => tree.is_living(id))
  tips.max_by(id => measure(id)) else panic("a tree has a tip")
}

pub fn open_drawer(tab: BrowserTab, title: Str) {
  tab.press("c")
  tab.click(title)
}
