test "life begins with each part's first feature" {
  expect Part.all.size == part_count
  for part in Part.all { expect Genome.first().feature(part) == part.features()[0] }
}

test "no two features share a label or an epithet" {
  expect Set.of(Feature.all.map(feature => feature.label)).size == Feature.all.size
  expect Set.of(Feature.all.map(feature => feature.epithet)).size == Feature.all.size
}

test "a feature that's gained and then replaced isn't a change" {
  after = Genome.first().gaining([:stripes, :beak, :six_legs, :blunt_snout])
  expect Genome.first().changes_to(after)
    == [Change { from: :two_legs, to: :six_legs }, Change { from: :unmarked, to: :stripes }]
  expect Genome.first().likeness(after) == 14
}

test "making the changes turns one animal into the other" (a: List<Feature>, b: List<Feature>) {
  (before, after) = (Genome.first().gaining(a), Genome.first().gaining(b))
  changes = before.changes_to(after)
  expect before.gaining(changes.map(change => change.to)) == after
  expect changes.size == part_count - before.likeness(after)
}
