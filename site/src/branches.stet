// What a naturalist weighs at a fork: each branch's changes, and how well they've lasted.
import ./genome { Change, Genome }
import ./tree { Tree }

// `species` counts the child at `id` and all of its descendants.
pub data Branch { id: Size, species: Int, clues: List<Clue> }

// A change, and how many of the branch's species have the feature that it brought.
pub data Clue { change: Change, carriers: Int }

pub fn branches_at(tree: Tree, fork: Size) -> List<Branch> {
  sizes = tree.tally(_ => true)
  tree.children(fork).map(id => {
    clues = tree.changes(id)
      .map(change => Clue { change, carriers: tree.tally(genome => genome.has(change.to))[id] })
    Branch { id, species: sizes[id], clues }
  })
}

// An animal can't belong on a branch if it lacks something that every species there has.
pub fn Branch.rules_out(self, sought: Genome) -> Bool {
  @clues.any(clue => clue.carriers == @species and not sought.has(clue.change.to))
}

// A share in words. "All" and "none" are evidence, so nothing is ever rounded to either.
pub fn share_in_words(part: Int, whole: Int) -> Text {
  require 0 <= part <= whole

  if part == whole { return "all" }
  if part == 0 { return "none" }
  percent = part * 100 / whole
  if percent == 0 { "under 1%" } else { "{percent}%" }
}
