import ./features { Feature }
import ./testing/small_trees { small_tree, tree_from }

test "a branch counts its species, and those that still have what it gained" {
  // Species 7 has lost the six legs that species 1 gained.
  expect branches_at(small_tree(), 0) == [
    Branch {
      id: 1,
      species: 5,
      clues: [Clue { change: Change { from: :two_legs, to: :six_legs }, carriers: 4 }],
    },
    Branch {
      id: 2,
      species: 3,
      clues: [Clue { change: Change { from: :unmarked, to: :stripes }, carriers: 3 }],
    },
  ]
  expect branches_at(small_tree(), 8).is_empty()
}

test "nearly all isn't all, and nearly none isn't none" {
  shares = [0, 1, 500, 999, 1000].map(part => share_in_words(part, 1000))
  expect shares == ["none", "under 1%", "50%", "99%", "all"]
}

test "a branch is ruled out by a feature that all of it has, and not by one that some have lost" {
  tree = small_tree()
  expect branches_at(tree, 0).map(branch => branch.rules_out(tree.genome(7))) == [false, true]
}

test "the way to a species is never ruled out" (steps: List<(u8, Feature)>, number: u8) {
  tree = tree_from(steps)
  id = Int(number) % tree.size()
  for step in tree.lineage(id)[1..] {
    branch = branches_at(tree, tree.parent(step)).first_where(it => it.id == step)
    expect branch?.rules_out(tree.genome(id)) == false
  }
}
