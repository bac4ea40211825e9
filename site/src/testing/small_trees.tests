// Small trees for the tests of the rules.
import ../features { Feature }
import ../genome { Genome }
import ../tree { Tree }

// Adds a child that has gained these features.
pub fn add(edit tree: Tree, parent: Size, gains: [Feature]) {
  genome = tree.genome(parent).gaining(gains)
  _ = tree.sprout(parent, genome)
}

// A tree that's small enough to work out by hand. Species 3 and 5 are exact twins.
//
//   0 ┬ 1 six legs ┬ 3 stripes
//     │            └ 4 beak, horns ┬ 7 two legs
//     │                            └ 8 stripes
//     └ 2 stripes ─┬ 5 six legs
//                  └ 6 fan tail
pub fn small_tree() -> Tree {
  var tree = Tree.new(Genome.first())
  add(edit tree, 0, [:six_legs])
  add(edit tree, 0, [:stripes])
  add(edit tree, 1, [:stripes])
  add(edit tree, 1, [:beak, :horns])
  add(edit tree, 2, [:six_legs])
  add(edit tree, 2, [:fan_tail])
  add(edit tree, 4, [:two_legs])
  add(edit tree, 4, [:stripes])
  tree
}

// A tree of any shape. Each step names a parent and a feature, and adds a child if that's a change.
pub fn tree_from(steps: [(u8, Feature)]) -> Tree {
  var tree = Tree.new(Genome.first())
  for (number, feature) in steps {
    parent = Int(number) % tree.size()
    if not tree.genome(parent).has(feature) { add(edit tree, parent, [feature]) }
  }

  tree
}
