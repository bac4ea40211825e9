import ./features { Feature }
import ./testing/small_trees { small_tree, tree_from }

test "the tips are abreast, with each ancestor below the middle of its lines" {
  seats = seats_of(Family.of(small_tree(), [6, 8, 7, 3]))
  expect seats.map(it => (it.id, it.column, it.height)) == [
    (0, 1.875, 3), (1, 0.75, 2), (3, 0.0, 0), (4, 1.5, 1), (7, 1.0, 0), (8, 2.0, 0), (6, 3.0, 0),
  ]
  expect seats[4].rails == [true, false, true] and seats[6].rails == [false]
}

test "every member has a seat, and those of a height are a column apart" (
  steps: List<(u8, Feature)>,
  picks: List<u8>,
) {
  tree = tree_from(steps)
  family = Family.of(tree, picks.map(pick => Size(Int(pick) % tree.size())))
  seats = seats_of(family)
  expect seats.map(it => it.id).sorted() == family.members
  for a in seats {
    for b in seats {
      expect a.id == b.id or a.height != b.height or (a.column - b.column).abs() >= 1.0
    }
  }
}
