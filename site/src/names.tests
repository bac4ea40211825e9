import ./evolution { tree_of_life }
import ./helpers { small_tree }

test "siblings share a genus, and are named for what's new in them" {
  tree = small_tree()
  expect name_of(tree, 3) == "Halacera striata"
  expect name_of(tree, 4) == "Halacera rostrata"
  expect name_of(tree, root) == "Mater omnium"
}

test "no two species have the same name" {
  tree = tree_of_life()
  expect Set.of(List.filled_by(tree.size(), id => name_of(tree, id))).size == tree.size()
}

test "a search ignores case and spacing, and puts names that begin with it first" {
  index: List<Text> = ["balata nuda", "alaba nuda", "alaba sima"]
  expect search(index, " ALA ", 8) == [1, 2, 0]
  expect search(index, "ala", 2) == [1, 2]
  expect search(index, "nuda   alaba", 8) == [1]
  expect search(index, "  ", 8).is_empty()
}
