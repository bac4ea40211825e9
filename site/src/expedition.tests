// The draw of an expedition's five. expedition_on_page.tests plays them.
import ./evolution { tree_of_life }
import ./features { Feature }
import ./names { name_of }
import ./testing/small_trees { small_tree, tree_from }

test "twins, ancestors and what's taken aren't drawn" (seed: Int) {
  tree = small_tree()
  expect draw(tree, 0, [], seed).sorted() == [6, 7, 8]
  expect draw(tree, 1, [8], seed) == [7]
  expect draw(tree, 2, [6], seed) == []
}

test "as many specimens are drawn as can be had, up to five, and from every branch" (
  steps: List<(u8, Feature)>,
  taken: List<u8>,
  seed: Int,
) {
  tree = tree_from(steps)
  ids = List.filled_by(tree.size(), id => Size(id))
  fit = ids.filter(
    id => tree.is_living(id)
      and not taken.any(it => it == id)
      and ids.count(other => tree.genome(other) == tree.genome(id)) == 1
  )

  for base in ids {
    drawn = draw(tree, base, taken.map(it => Int(it)), seed)
    available = fit.filter(id => tree.lineage(id).has(base))
    expect drawn.size == min(5, available.size)
    expect available.count(id => drawn.has(id)) == drawn.size
    for child in tree.children(base) {
      on_branch = available.filter(id => tree.lineage(id).has(child))
      expect on_branch.is_empty()
        or on_branch.any(id => drawn.has(id))
        or tree.children(base).size > 5
    }
  }
}

test "no fork of the great tree has more branches than an expedition has specimens" {
  expect tree_of_life().species.map(species => species.children.size).max() == 3
}

test "Merebina clavata has just five to give, and a twin leaves Brachomella spinosa with four" {
  tree = tree_of_life()
  expect draw(tree, 10, [], 1).map(id => name_of(tree, Size(id))).sorted() == [
    "Galedotha unguifera",
    "Galedotha ungulata",
    "Loreparia spinosa",
    "Loreparia unguifera",
    "Xanecodon cygnea",
  ]
  expect draw(tree, 4_675, [], 1).size == 4 and not draw(tree, 4_675, [], 1).has(4_682)
}

test "the specimens and their order depend on the luck of the draw" {
  set_time_limit(2m)
  tree = tree_of_life()
  hauls = List.filled_by(20, seed => draw(tree, 10_910, [], seed))
  expect Set.of(hauls.flat_map(haul => haul)).size > 90
  for haul in hauls {
    expect Set.of(haul.map(id => tree.lineage(Size(id))[3])).size == 3
  }

  expect Set.of(hauls.map(haul => tree.lineage(Size(haul[0]))[3])).size == 3
}
