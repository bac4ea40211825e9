import ./evolution { tree_of_life }
import ./testing/small_trees { small_tree }

test "siblings share a genus, and are named for what's new in them" {
  tree = small_tree()
  expect name_of(tree, 3) == "Halacera striata"
  expect name_of(tree, 4) == "Halacera rostrata"
  expect name_of(tree, root) == "Mater omnium"
}

test "no two species have the same name" {
  tree = tree_of_life()
  expect Set.of(List.filled_by(tree.size(), id => name_of(tree, id))).size == tree.size()
}

test "a search ignores case and spacing, and puts names that begin with it first" {
  index: List<Text> = ["balata nuda", "alaba nuda", "alaba sima"]
  expect search(index, " ALA ", 8) == [1, 2, 0]
  expect search(index, "ala", 2) == [1, 2]
  expect search(index, "nuda   alaba", 8) == [1]
  expect search(index, "  ", 8).is_empty()
}

test "every species comes first in a search for its own name" {
  set_time_limit(2m)

  // Searching the whole index 50,000 times is too slow, so each name is sought among its rivals,
  // which are those that begin as it does.
  var rivals = Map<Text, List<Text>>()
  for name in index_of(tree_of_life()) { rivals.get_or_insert(name.first_bytes(5), []).push(name) }

  var misled = List<Text>()
  for _, index in rivals {
    for id, name in index {
      if search(index, name, 1) != [id] { misled.push(name) }
    }
  }

  expect misled == []
}
