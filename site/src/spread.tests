import ./testing/small_trees { small_tree }

test "stripes arose three times, and six legs twice" {
  stripes = Spread.of(small_tree(), [:stripes])
  expect stripes.carriers == [5, 2, 3, 1, 1, 1, 1, 0, 1] and stripes.origins == 3
  expect Spread.of(small_tree(), [:six_legs]).origins == 2
}

test "features that are traced together must all be there" {
  both = Spread.of(small_tree(), [:stripes, :beak])
  expect both.carriers[root] == 1 and both.origins == 1
}

test "what the first animal had counts as arising once there" {
  expect Spread.of(small_tree(), [:two_legs]).origins == 2
}
