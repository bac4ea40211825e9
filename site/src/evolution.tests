test "the tree has fifty thousand species, and every fork has two or three branches" {
  tree = tree_of_life()
  expect tree.size() == 50_000
  expect tree.species.all(species => species.children.size is 0 | 2 | 3)
}

test "every species still has a change from each branch that leads to it" {
  tree = tree_of_life()
  gains = List.filled_by(tree.size(), id => if id == root { [] } else { tree.changes(id) })
  for id in 0..tree.size() {
    for step in tree.lineage(id)[1..] {
      expect gains[step].any(change => tree.genome(id).has(change.to))
    }
  }
}

test "a tree of any size has just that many species" (size: u8, from_seed: u16) {
  count = Int(size) + 3
  tree = grow(count, from_seed)
  expect tree.size() == count
  expect tree.species.all(species => species.children.size != 1)
}

test "every branch has one change or two" {
  tree = tree_of_life()
  for id in 1..tree.size() { expect tree.changes(id).size is 1 | 2 }
}

test "the tree is the one that saved cabinets were collected from" {
  var fingerprint = 0
  for species in tree_of_life().species {
    for number in [Int(species.parent)] + species.genome.features.map(feature => Int(feature)) {
      fingerprint = (fingerprint * 31 + number) % 1_000_000_007
    }
  }

  expect fingerprint == 636_271_853
}
