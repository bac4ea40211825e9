// How an animal looks at one moment of its change from one species into the next.
import ../features { Feature, Part }
import ../genome { Genome }
import ../point { Point }
import ./color { Color, hex }
import ./shapes { Shape, placed }

pub data Look { from: Genome, to: Genome, progress: F64 }

pub fn Look.of(genome: Genome) -> Look { Look { from: genome, to: genome, progress: 1.0 } }

// How much of a feature there is, from 0 to 1.
pub fn Look.amount(self, feature: Feature) -> F64 {
  match (@from.has(feature), @to.has(feature)) {
    (true, true) => 1.0
    (true, false) => 1.0 - @progress
    (false, true) => @progress
    (false, false) => 0.0
  }
}

// A measurement that each of a part's features gives a value for.
pub fn Look.measure(self, values: [(Feature, Int)]) -> F64 {
  values.sum(((feature, value)) => @amount(feature) * F64(value))
}

// The features of a part that can be seen. There are two while it's changing.
pub fn Look.showing(self, part: Part) -> List<Feature> {
  part.features().filter(feature => @amount(feature) > 0.0)
}

// Draws a part at a point. The old feature shrinks into that point as the new one grows from it.
pub fn Look.attach(self, part: Part, at: Point, draw: fn(Feature) -> List<Shape>) -> List<Shape> {
  @showing(part).flat_map(feature => placed(draw(feature), at, @amount(feature).sqrt()))
}

pub fn Look.coat(self) -> Color { @color(:coat) }
pub fn Look.trim(self) -> Color { @color(:trim) }

fn Look.color(self, part: Part) -> Color {
  pigment(@from.feature(part)).toward(pigment(@to.feature(part)), @progress)
}

pub fn pigment(feature: Feature) -> Color {
  hex(match feature {
    :green_coat => 0x8db55a
    :teal_coat => 0x4db6a4
    :blue_coat => 0x6e9bdc
    :pink_coat => 0xee9db4
    :rust_coat => 0xd67f48
    :yellow_coat => 0xeed36a
    :ivory_trim => 0xfaf1dc
    :gold_trim => 0xf2ae2e
    :red_trim => 0xdc4a3d
    :violet_trim => 0xa680d6
    else => panic("only coats and trims have a pigment")
  })
}
