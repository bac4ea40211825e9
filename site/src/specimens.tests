import ./evolution { tree_of_life }
import ./genome { Genome }
import ./testing/small_trees { small_tree }

test "twins, ancestors and what's been collected are passed over" {
  tree = small_tree()
  expect choose(tree, 0, []) == 6
  expect choose(tree, 7, []) == 7
  expect choose(tree, 7, [7, 8]) == 6
  expect choose(tree, 3, [6, 7, 8]) is none
}

test "a hint leads back to the wrong turn, or on by one branch" {
  tree = small_tree()
  expect hint(tree, 6, 8) == :back_to(0)
  expect hint(tree, 3, 8) == :back_to(1)
  expect hint(tree, 0, 8) == :on_to(1)
  expect hint(tree, 4, 8) == :on_to(8)
  expect hint(tree, 8, 8) == :arrived
}

test "the real tree has exact twins, and a search that starts at one passes it by" {
  tree = tree_of_life()
  var by_genome = Map<Genome, List<Size>>()
  for id in 0..tree.size() { by_genome.get_or_insert(tree.genome(id), []).push(id) }

  twins = by_genome.values().filter(ids => ids.size > 1).flat_map(ids => ids)
  expect twins.any(id => tree.is_living(id))
  for twin in twins {
    expect choose(tree, twin, []) is some(id) and not twins.has(id)
  }
}
