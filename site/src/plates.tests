import ./evolution { tree_of_life }

fn plate_at(base: SpeciesId, hints: [Size]) -> Plate {
  Plate { base, finds: hints.map(count => Entry { species: 1, misses: 0, hints: count }) }
}

test "fifteen stars earn gold, twelve to fourteen silver, and fewer bronze" {
  earned = [
    [0, 0, 0, 0, 0],
    [0, 1, 0, 0, 0],
    [1, 1, 1, 0, 0],
    [9, 0, 0, 0, 9],
    [9, 9, 9, 9, 9],
  ].map(hints => plate_at(2, hints.map(count => Size(count))))
  expect earned.map(plate => plate.stars()) == [15, 14, 12, 11, 5]
  expect earned.map(plate => plate.medal()) == [:gold, :silver, :silver, :bronze, :bronze]
}

test "a founder keeps its best medal, and gets none from an expedition above or below it" {
  tree = tree_of_life()
  plates = [
    plate_at(1, [0, 0, 0, 0, 0]),
    plate_at(3, [0, 0, 0, 0, 0]),
    plate_at(10_910, [2, 2, 2, 2, 2]),
    plate_at(10_910, [1, 0, 0, 0, 0]),
    plate_at(10_910, [2, 2, 0, 0, 0]),
  ]
  expect best_medal(plates, 10_910) == :silver and best_medal(plates, 2) is none
  expect count_surveyed(tree, plates) == 1 and count_surveyed(tree, []) == 0
}

test "the survey is finished by the first plate from the seventh founder, and by no other" {
  tree = tree_of_life()
  expect founders(tree) == [2, 10_910, 20_001, 27_858, 35_716, 40_978, 45_490]
  plates = [2, 10_910, 20_001, 27_858, 35_716, 40_978, 2, 10, 45_490, 45_490].map(
    base => plate_at(SpeciesId(base), [0, 0, 0, 0, 0])
  )
  expect List.filled_by(10, at => Size(at)).filter(at => completes_survey(tree, plates, at)) == [8]
}
