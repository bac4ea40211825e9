// Comparing two species. One is pinned, and the other is whichever is selected.
import ./explorer
import ./kinship { Kinship }
import ./map/layout { place_of }
import ./map/viewport
import ./sheets
import ./world

pub var pinned: Size? = none

pub live pair: Kinship? = match @pinned {
  some(id) if id != explorer.selected => kinship.compare(world.tree, id, explorer.selected)
  else => none
}

pub fn toggle() {
  @pinned = if @pinned is none { explorer.selected } else { none }
}

pub fn stop() { @pinned = none }

pub fn meet_lookalike() {
  explorer.visit(kinship.lookalike(world.tree, @pinned else return) else return)
  show_both()
}

// Frames the two with their common ancestor, and lays them side by side.
pub fn show_both() {
  both = @pair else return
  places = [both.first, both.second, both.ancestor].map(id => place_of(world.tree, id))
  viewport.show_all(places)
  sheets.open(:comparison(both.first, both.second))
}
