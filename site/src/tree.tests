import ./features { Feature }
import ./testing/small_trees { small_tree, tree_from }

test "a branch is marked with what changed on it, and not with what was inherited" {
  expect small_tree().changes(4)
    == [Change { from: :blunt_snout, to: :beak }, Change { from: :bare_head, to: :horns }]
}

test "common ancestors of siblings, cousins, twins, a forebear and a species with itself" {
  tree = small_tree()
  expect tree.common_ancestor(7, 8) == 4
  expect tree.common_ancestor(3, 8) == 1
  expect tree.common_ancestor(3, 5) == root
  expect tree.common_ancestor(1, 7) == 1
  expect tree.common_ancestor(6, 6) == 6
}

test "a lineage runs from the root to the species" {
  expect small_tree().lineage(8) == [0, 1, 4, 8]
  expect small_tree().lineage(root) == [0]
}

test "a tally counts a species and its descendants" (steps: List<(u8, Feature)>, sought: Feature) {
  tree = tree_from(steps)
  var expected = List.filled(tree.size(), 0)
  for id in 0..tree.size() {
    if not tree.genome(id).has(sought) { continue }
    for ancestor in tree.lineage(id) { expected[ancestor] += 1 }
  }

  expect tree.tally(genome => genome.has(sought)) == expected
}
