import ./evolution { tree_of_life }

test "a specimen goes in the cabinet with what it cost, and the next starts afresh" {
  tree = tree_of_life()
  var notebook = Notebook.new()
  specimen = notebook.specimen(tree) else panic("there's a first specimen")

  // The same wrong guess only counts once.
  expect not notebook.place(tree, 49_999, 7) and not notebook.place(tree, 49_999, 7)
  notebook.count_hint()
  notebook.count_hint()
  expect notebook.place(tree, specimen, specimen)
  expect notebook.cabinet == [Entry { species: specimen, misses: 1, hints: 2 }]
  expect notebook.ruled_out.is_empty() and notebook.hints == 0
  expect notebook.specimen(tree) is some(next) and next != specimen
}

test "each slip costs a star, down to one" {
  stars = [(0, 0), (1, 0), (0, 1), (1, 1), (5, 9)].map(
    ((misses, hints)) => Entry { species: 1, misses, hints }.stars()
  )
  expect stars == [3, 2, 2, 1, 1]
}

test "the next specimen is the first that will do from where the search begins" {
  tree = tree_of_life()
  var notebook = Notebook.new()
  var found = List<Size>()
  for next in [40_000, 40_000, 12_345, 49_999, 49_999, 0, 30_000] {
    expect notebook.place(tree, SpeciesId(notebook.specimen(tree) else 0), SpeciesId(next))
    found.push(notebook.specimen(tree) else 0)
  }

  // Species 49,999 is the last, so the second search from there goes round to the first tip.
  expect found == [40_001, 40_002, 12_345, 49_999, 12, 13, 30_002]
}
