import ./helpers { small_tree }

test "twins, ancestors and what's been collected are passed over" {
  tree = small_tree()
  expect choose(tree, 0, []) == 6
  expect choose(tree, 7, []) == 7
  expect choose(tree, 7, [7, 8]) == 6
  expect choose(tree, 3, [6, 7, 8]) is none
}

test "a hint leads back to the wrong turn, or on by one branch" {
  tree = small_tree()
  expect hint(tree, 6, 8) == :back_to(0)
  expect hint(tree, 3, 8) == :back_to(1)
  expect hint(tree, 0, 8) == :on_to(1)
  expect hint(tree, 4, 8) == :on_to(8)
  expect hint(tree, 8, 8) == :arrived
}
