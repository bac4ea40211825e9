// What a naturalist weighs at a fork: each branch's changes, and how well they've lasted.
import ./features { Feature }
import ./genome { Change, Genome }
import ./tree { Tree, count_in_clade, descends }

// `species` counts the child at `id` and all of its descendants.
pub data Branch { id: Size, species: Int, clues: List<Clue> }

// A change, and how many of the branch's species have the feature that it brought.
pub data Clue { change: Change, carriers: Int }

// Whether a branch has the changes that lead to its species, and the right counts.
spec fn is_true_to(tree: Tree, branch: Branch) -> Bool {
  0 < branch.id < tree.size()
    and branch.species == count_in_clade(tree, branch.id, _ => true)
    and branch.clues.map(clue => clue.change) == tree.changes(branch.id)
    and every clue in branch.clues {
      clue.carriers == count_in_clade(tree, branch.id, genome => genome.has(clue.change.to))
    }
}

spec fn is_in_all(tree: Tree, ancestor: Int, feature: Feature) -> Bool {
  every id in 0..tree.size() {
    if descends(tree, id, ancestor) { tree.species[id].genome.has(feature) }
  }
}

pub fn branches_at(tree: Tree, fork: Size) -> List<Branch> {
  require fork < tree.size()
  claim result.map(branch => branch.id) == tree.children(fork)
  claim every branch in result { is_true_to(tree, branch) }

  // She's never steered away from the branch that her animal is on.
  claim every branch in result {
    every id in 0..tree.size() {
      if descends(tree, id, branch.id) { not branch.rules_out(tree.genome(id)) }
    }
  }

  // It's ruled out just when the animal lacks a feature that's marked on it and that all of it has.
  claim every branch in result {
    every sought: Genome {
      branch.rules_out(sought) == any clue in branch.clues {
        not sought.has(clue.change.to) and is_in_all(tree, branch.id, clue.change.to)
      }
    }
  }

  sizes = tree.tally(_ => true)
  tree.children(fork).map(id => {
    clues = tree.changes(id)
      .map(change => Clue { change, carriers: tree.tally(genome => genome.has(change.to))[id] })
    Branch { id, species: sizes[id], clues }
  })
}

// An animal can't belong on a branch if it lacks something that every species there has.
pub fn Branch.rules_out(self, sought: Genome) -> Bool {
  @clues.any(clue => clue.carriers == @species and not sought.has(clue.change.to))
}

// A share in words. "All" and "none" are evidence, so nothing is ever rounded to either.
pub fn share_in_words(part: Int, whole: Int) -> Text {
  require 0 <= part <= whole
  claim (result == "all") == (part == whole)
  claim (result == "none") == (part == 0 and whole > 0)
  claim result != "0%" and result != "100%"

  if part == whole { return "all" }
  if part == 0 { return "none" }
  percent = part * 100 / whole
  if percent == 0 { "under 1%" } else { "{percent}%" }
}
