import ../features { Feature }
import ../genome { Genome }

test "an animal stays in its circle, even partway through a change" (
  before: List<Feature>,
  after: List<Feature>,
  step: u8,
) {
  (from, to) = (Genome.first().gaining(before), Genome.first().gaining(after))
  for shape in draw(Look { from, to, progress: F64(step) / 255.0 }) {
    expect shape.points.all(it => it.length() <= radius + 0.001)
  }
}

test "a change starts as the parent and ends as the child" (
  before: List<Feature>,
  after: List<Feature>,
) {
  (from, to) = (Genome.first().gaining(before), Genome.first().gaining(after))
  expect draw(Look { from, to, progress: 0.0 }) == draw(Look.of(from))
  expect draw(Look { from, to, progress: 1.0 }) == draw(Look.of(to))
}

test "every feature can be seen, whatever else the animal has" (features: List<Feature>) {
  genome = Genome.first().gaining(features)
  drawing = draw(Look.of(genome))
  for feature in Feature.all {
    expect genome.has(feature) or draw(Look.of(genome.gaining([feature]))) != drawing
  }
}

test "a quarter of the way through a change, a quarter of the old feature has given way" {
  from = Genome.first().gaining([:horns, :stripes])
  look = Look { from, to: from.gaining([:antlers, :blue_coat]), progress: 0.25 }
  amounts = [Feature.horns, :antlers, :stripes, :crest].map(feature => look.amount(feature))
  expect amounts == [0.75, 0.25, 1.0, 0.0]

  // A green coat has 90 parts of blue, and a blue one 220.
  expect look.coat().blue == 122.5
}

test "an animal is drawn with as many legs as it's said to have" {
  (feature, pairs) = each((Feature.two_legs, 1), (:four_legs, 2), (:six_legs, 3), (:eight_legs, 4))
  look = Look.of(Genome.first().gaining([feature]))
  (legs, _) = Torso.of(look).legs(look, look.coat(), 0.0)
  expect legs.size == pairs
}
