// What the naturalist has collected, and how she's getting on with the specimen in hand.
import json { Json }
import ./evolution { species_count }
import ./specimens { can_be_specimen, comes_first }
import ./tree { Tree, root }

pub type SpeciesId = Int where 0 <= it < species_count

// The first specimen has six legs and a striped shell. It isn't from the bough that's known for six
// legs, so it makes a first lesson in lookalikes.
const first_specimen = 25_795

// A specimen in the cabinet, with the wrong guesses and the hints that it took.
pub data Entry { key species: SpeciesId, misses: Size, hints: Size } where species != root
pub Entry is Json

// Three stars, less one for each wrong guess or hint, but never fewer than one.
pub fn Entry.stars(self) -> Int {
  claim result == match @misses + @hints {
    0 => 3
    1 => 2
    else => 1
  }

  max(1, 3 - @misses - @hints)
}

pub type Notebook {
  pub readonly cabinet: List<Entry> = [],
  pub readonly ruled_out: List<SpeciesId> = [],
  pub readonly hints: Size = 0,
  // Only the place to look is saved, so even a saved specimen has to pass `specimens.choose`.
  search_from: SpeciesId = first_specimen,
}
  // Nothing is in the cabinet twice.
  // allow(slow-guard): a cabinet is filled by hand, a specimen at a time.
  claim every later in 0..@cabinet.size {
    every earlier in 0..later { @cabinet[earlier].species != @cabinet[later].species }
  }

pub Notebook is Json

pub fn Notebook.new() -> Notebook { Notebook {} }

pub fn Notebook.collected(self) -> List<Int> {
  claim every id: Int { result.has(id) == @cabinet.any(entry => entry.species == id) }

  @cabinet.map(entry => Int(entry.species))
}

// The specimen in hand, or none once all have been collected.
pub fn Notebook.specimen(self, tree: Tree) -> Size? {
  require tree.size() == species_count
  claim if result is some(id) { can_be_specimen(tree, id, @collected()) }
  claim if result is some(id) { comes_first(tree, @search_from, id, @collected()) }

  // However full the cabinet is, the hunt goes on while there's anything left to find.
  claim (result is none) == not any id in 0..tree.size() { can_be_specimen(tree, id, @collected()) }

  specimens.choose(tree, @search_from, @collected())
}

// What the notebook has to say about a tip. The specimen can be tried only at one that's `open`.
pub type Standing = open | collected | tried | nothing_to_place

pub fn Notebook.standing(self, tree: Tree, id: SpeciesId) -> Standing {
  require tree.size() == species_count

  // Whatever was saved, the specimen can be placed where it belongs.
  claim if @specimen(tree) == some(id) { result == :open }

  // Elsewhere, only what she already knows closes a tip, so an open one gives nothing away.
  claim (result == :collected) == @collected().has(id)
  claim if result == :tried { @ruled_out.has(id) }
  claim if result == :nothing_to_place { @specimen(tree) is none }
  claim if result == :open and @specimen(tree) != some(id) {
    @specimen(tree) is not none and not @ruled_out.has(id)
  }

  sought = @specimen(tree)
  if sought == some(id) { return :open }
  if @collected().has(id) { return :collected }
  if @ruled_out.has(id) { return :tried }
  if sought is none { :nothing_to_place } else { :open }
}

pub fn Notebook.count_hint(edit self) {
  claim identical(self, Notebook { ..old self, hints: @hints }) and @hints == old @hints + 1

  @hints += 1
}

// Tries the specimen at `guess`, and returns whether it belongs there. If so it goes in the
// cabinet, and the search for the next begins at `next`.
pub fn Notebook.place(edit self, tree: Tree, guess: SpeciesId, next: SpeciesId) -> Bool {
  require tree.size() == species_count
  claim result == (old @specimen(tree) == some(guess))

  // Whoever finds an animal that looks exactly like the specimen is never told that she's wrong.
  claim if old @specimen(tree) is some(id) { result == (tree.genome(guess) == tree.genome(id)) }
  claim if result {
    @cabinet
      == old @cabinet + [Entry { species: guess, misses: old @ruled_out.size, hints: old @hints }]
  } else {
    @cabinet == old @cabinet and @search_from == old @search_from
  }

  // The next specimen is sought from `next`, and owes nothing for this one's hints and misses.
  claim if result {
    @search_from == next and @ruled_out.is_empty() and @hints == 0
  }

  // A wrong guess is remembered once, and costs nothing else.
  claim if not result {
    @hints == old @hints
      and @ruled_out == old @ruled_out + (if old @ruled_out.has(guess) { [] } else { [guess] })
  }

  // A wrong guess never changes the specimen, and no guess shuts her out of its true place.
  claim if not result { @specimen(tree) == old @specimen(tree) }
  claim every tried in @ruled_out { old @ruled_out.has(tried) or @specimen(tree) != some(tried) }

  if @specimen(tree) != some(guess) {
    if not @ruled_out.has(guess) { @ruled_out.push(guess) }
    return false
  }

  @cabinet.push(Entry { species: guess, misses: @ruled_out.size, hints: @hints })
  @ruled_out = []
  @hints = 0
  @search_from = next
  true
}
