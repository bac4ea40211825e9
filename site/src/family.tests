import ./evolution { tree_of_life }
import ./features { Feature }
import ./names { name_of }
import ./testing/small_trees { small_tree, tree_from }

fn in_words(tree: Tree, family: Family) -> List<Text> {
  family.members.map(id => match family.lines.get(id) {
    some(line) => "{name_of(tree, id)}, {line.span} on from {name_of(tree, line.ancestor)}"
    none => name_of(tree, id)
  })
}

test "no finds make no family, and one find stands alone" {
  expect Family.of(small_tree(), []) == Family { members: [], lines: Map() }
  expect Family.of(small_tree(), [7]) == Family { members: [7], lines: Map() }
}

test "three finds make a family of five, and a fourth from another bough makes it seven" {
  tree = tree_of_life()
  cousins: List<Text> = [
    "Lamomica fimbriata, 9 on from Calimuga pinguis",
    "Umbrosida laevis, 6 on from Calimuga pinguis",
    "Arctagix grallator, 2 on from Umbrosida laevis",
    "Oradilla grallator, 1 on from Umbrosida laevis",
  ]
  expect in_words(tree, Family.of(tree, [25_795, 25_793, 24_305])) == ["Calimuga pinguis"] + cousins
  expect in_words(tree, Family.of(tree, [25_795, 48_918, 25_793, 24_305]))
    == ["Mater omnium", "Calimuga pinguis, 3 on from Mater omnium"]
      + cousins
      + ["Rhoduna striata, 10 on from Mater omnium"]
}

test "a family is the finds, and the forks with finds on two branches" (
  steps: List<(u8, Feature)>,
  picks: List<u8>,
) {
  tree = tree_from(steps)
  finds = picks.map(pick => Size(Int(pick) % tree.size()))
  lived_through = Set.of(finds.flat_map(find => tree.lineage(find)))
  members = List
    .filled_by(tree.size(), id => Size(id))
    .filter(id => finds.has(id) or tree.children(id).count(child => lived_through.has(child)) >= 2)

  family = Family.of(tree, finds)
  expect family.members == members
  expect family.lines.size == max(members.size - 1, 0)
  for id in members {
    forebears = tree.lineage(id).reversed()[1..]
    nearest = forebears.find_where(forebear => members.has(forebear))
    expect family.lines.get(id) == nearest.map(at => Line { ancestor: forebears[at], span: at + 1 })
  }
}
