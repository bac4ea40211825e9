import ./testing/small_trees { small_tree, tree_from }

test "cousins inherit their legs, and each evolves stripes" {
  kinship = compare(small_tree(), 3, 8)
  expect kinship.ancestor == 1
  expect kinship.inherited.has(:six_legs) and kinship.inherited.size == 13
  expect kinship.evolved_twice == [:stripes]
  expect kinship.differences == [(:blunt_snout, :beak), (:bare_head, :horns)]
}

test "a feature that was lost and came back wasn't inherited" {
  // Both have two legs, as the root did, but species 7 descends from animals with six.
  expect compare(small_tree(), 6, 7).evolved_twice == [:two_legs]
}

test "every part is accounted for once" (steps: List<(u8, Feature)>, a: u8, b: u8) {
  tree = tree_from(steps)
  kinship = compare(tree, Int(a) % tree.size(), Int(b) % tree.size())
  listed = kinship.inherited + kinship.evolved_twice + kinship.differences.map(pair => pair.0)
  expect listed.sorted_by(it => Int(it.part)) == tree.genome(kinship.first).features.map(it => it)
}

test "a lookalike comes from another bough, however alike a close relative is" {
  tree = small_tree()
  expect lookalike(tree, 3) == 5
  expect lookalike(tree, 8) == 5
  expect lookalike(tree, 6) == 3
}
