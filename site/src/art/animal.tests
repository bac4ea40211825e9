import ../features { Feature }
import ../genome { Genome }

test "an animal stays in its circle, even partway through a change" (
  before: List<Feature>,
  after: List<Feature>,
  step: u8,
) {
  (from, to) = (Genome.first().gaining(before), Genome.first().gaining(after))
  for shape in draw(Look { from, to, progress: F64(step) / 255.0 }) {
    expect shape.points.all(it => it.length() <= radius + 0.001)
  }
}

test "a change starts as the parent and ends as the child" (
  before: List<Feature>,
  after: List<Feature>,
) {
  (from, to) = (Genome.first().gaining(before), Genome.first().gaining(after))
  expect draw(Look { from, to, progress: 0.0 }) == draw(Look.of(from))
  expect draw(Look { from, to, progress: 1.0 }) == draw(Look.of(to))
}

test "every feature can be seen, whatever else the animal has" (features: List<Feature>) {
  genome = Genome.first().gaining(features)
  drawing = draw(Look.of(genome))
  for feature in Feature.all {
    expect genome.has(feature) or draw(Look.of(genome.gaining([feature]))) != drawing
  }
}
