// Steps that the page tests share.
import test_tabs { BrowserTab, css, open_blank_tab }
import ./art/animal
import ./art/look { Look }
import ./genome { Genome }

// The branches that lead to the first specimen.
pub const way_to_first = [2, 1, 2, 2, 1, 2, 3, 3, 2, 2]

// Opens the page with flights turned off, which most tests needn't sit through.
pub fn open_still() -> BrowserTab {
  tab = open_blank_tab()
  tab.resize(1400, 860)
  tab.set_reduced_motion(true)
  tab.visit("/")
  tab
}

// Takes the given branch, counting from 1, at each fork in turn.
pub fn climb(tab: BrowserTab, branches: [Int]) {
  for branch in branches { tab.click(css(".branch:nth-of-type({branch})")) }
}

pub fn selected_name(tab: BrowserTab) -> Text { tab.texts(css(".fork h2")).join("") }

// The outlines of the animal in a picture.
pub fn drawing(tab: BrowserTab, picture: Str) -> List<Text?> {
  count = tab.count(css("{picture} .animal path"))
  List.filled_by(count, i => tab.attribute(css("{picture} .animal path:nth-child({i + 1})"), "d"))
}

// What `drawing` finds in a picture of this animal.
pub fn drawing_of(genome: Genome) -> List<Text?> {
  animal.draw(Look.of(genome)).map(shape => some(shape.path()))
}

// Goes to a species by way of the search field.
pub fn find(tab: BrowserTab, name: Str) {
  tab.type("Find a species", name)
  tab.click(css("[role=option]", text: name))
}

// Compares a species with its lookalike, and goes on to see both on the tree.
pub fn show_with_lookalike(tab: BrowserTab, name: Str) {
  find(tab, name)
  tab.click("Compare")
  tab.click("Find its lookalike")
  tab.click("See both on the tree")
}
