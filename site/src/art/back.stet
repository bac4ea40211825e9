// The shell, and the markings, which are on the shell if there is one and on the flank if not.
import math { pi }
import ../features { Feature }
import ../point { Point, point, polar }
import ./color { Color }
import ./look { Look }
import ./shapes { Shape, blade, blob, disc, line, placed, with_corners }
import ./torso { Torso }

// Something to put markings on. The weights blend one kind of shell into another.
type Surface = flank(Torso) | shell(Shell)
type Shell { width: F64, height: F64, spiral: F64, steeple: F64 }

// `along` runs from -1 at the back to 1 at the front, and `up` from 0 at the bottom to 1 at the
// top.
fn Surface.at(self, along: F64, up: F64) -> Point {
  match self {
    :flank(torso) => torso.at(along * 0.9, up * 1.25 - 0.27)
    :shell(shell) => shell.at(along, up)
  }
}

fn Shell.at(self, along: F64, up: F64) -> Point {
  dome = (1.0 - up * up).sqrt()
  ball = max(0.0, 1.0 - ((up - 0.42) / 0.58).powi(2)).sqrt()
  whorls = (1.0 - up).pow(0.85) * (0.86 + 0.2 * (up * 4.0 * pi).sin().abs())
  girth = dome + (ball - dome) * @spiral + (whorls - dome) * @steeple
  point((along * girth - 0.75 * up * up * @steeple) * @width, -up * @height)
}

// Heights from the bottom of a surface to its top, with more of them where a dome rounds off.
const levels = List.filled_by(16, i => F64(i) / 16.0) + [0.975, 0.995, 1.0]

fn Surface.band(self, from: F64, to: F64) -> List<Point> {
  levels.map(up => @at(from, up)) + levels.reversed().map(up => @at(to, up))
}

pub fn flank_markings(look: Look, torso: Torso) -> List<Shape> {
  markings(look, :flank(torso), look.coat().darker(0.6), look.amount(:no_shell))
}

pub fn shell(look: Look, torso: Torso) -> List<Shape> {
  presence = 1.0 - look.amount(:no_shell)
  if presence == 0.0 { return [] }
  rise = look.measure([
    (:domed_shell, 22), (:spiral_shell, 50), (:steeple_shell, 72), (:spiked_shell, 20),
  ])
  form = Shell {
    width: 20.0 + torso.length * 0.36,
    height: torso.height * 0.85 + rise,
    spiral: look.amount(:spiral_shell),
    steeple: look.amount(:steeple_shell),
  }

  surface = Surface.shell(form)
  var shapes = spikes(form, look.trim().lighter(0.5), look.amount(:spiked_shell))
    + [blob(surface.band(-1.0, 1.0) + [point(0.0, 5.0)], look.trim())]
    + markings(look, surface, look.trim().toward(look.coat(), 0.3).darker(0.55), 1.0)

  for kind in look.showing(:shell) {
    shapes.extend(engraving(form, kind, look.trim()).map(it => it.faded(look.amount(kind))))
  }

  placed(shapes, point(-torso.length * 0.24, -torso.height * 0.05), presence.sqrt())
}

fn spikes(shell: Shell, color: Color, growth: F64) -> List<Shape> {
  List.filled_by(7, i => -2.85 + F64(i) * 0.38).flat_map(angle => {
    base = point(angle.cos() * shell.width, angle.sin() * shell.height) * 0.72
    placed([blade(Point {}, point(30.0, 0.0), 7.0, color)], base, growth, angle)
  })
}

// What's engraved on each kind of shell.
fn engraving(shell: Shell, kind: Feature, trim: Color) -> List<Shape> {
  match kind {
    :spiral_shell => [coil(shell)]
    :steeple_shell => [0.25, 0.5, 0.75].map(up => seam(shell, up))
    :domed_shell => List.filled_by(7, i => scallop(shell, F64(i - 3) * 0.29, trim))
    else => []
  }
}

fn coil(shell: Shell) -> Shape {
  turns = List.filled_by(22, i => polar(F64(i) * 0.62 + 2.4, F64(i) / 21.5))
  line(turns.map(it => point(it.x * shell.width, (it.y * 0.56 - 0.42) * shell.height)), width: 2.2)
}

fn seam(shell: Shell, up: F64) -> Shape {
  line([shell.at(-1.0, up), shell.at(0.0, up - 0.07), shell.at(1.0, up)])
}

fn scallop(shell: Shell, along: F64, trim: Color) -> Shape {
  disc(shell.at(along, 0.0), shell.width * 0.15, trim.lighter(0.4))
}

const spot_places: List<(F64, F64)> = [
  (-0.72, 0.24), (-0.24, 0.17), (0.24, 0.2), (0.72, 0.24),
  (-0.55, 0.56), (0.0, 0.5), (0.55, 0.56), (-0.3, 0.8), (0.35, 0.8),
]

const ring_places: List<(F64, F64)> = [
  (-0.6, 0.28), (0.0, 0.24), (0.6, 0.28), (-0.36, 0.64), (0.36, 0.64),
]

fn markings(look: Look, surface: Surface, color: Color, opacity: F64) -> List<Shape> {
  if opacity == 0.0 { return [] }
  shapes = look.showing(:markings).flat_map(feature => {
    size = look.amount(feature)
    match feature {
      :stripes => [-0.72, -0.36, 0.0, 0.36, 0.72].map(along => {
        blob(surface.band(along - 0.08 * size, along + 0.08 * size), color).unlined()
      })
      :zigzags => [0.16, 0.42, 0.68].map(up => {
        line(zigzag(surface, up), stroke: color, width: 2.4 * size)
      })
      :spots => spot_places.map(((along, up)) => {
        disc(surface.at(along, up), surface.room_at(up) * 0.7 * size, color).unlined()
      })
      :rings => ring_places.map(((along, up)) => {
        ring = disc(surface.at(along, up), surface.room_at(up) * size, look.trim().lighter(0.7))
        Shape { ..ring, stroke: color, width: 2.6 * size }
      })
      else => []
    }
  })

  shapes.map(shape => shape.faded(opacity))
}

fn zigzag(surface: Surface, up: F64) -> List<Point> {
  corners = List.filled_by(9, i => surface.at(F64(i - 4) * 0.23, up + F64(i % 2) * 0.17 - 0.06))
  with_corners(corners)
}

// The radius of the largest mark that sits well at this height.
fn Surface.room_at(self, up: F64) -> F64 {
  across = (@at(1.0, up) - @at(-1.0, up)).length()
  min(across * 0.12, (@at(0.0, 1.0) - @at(0.0, 0.0)).length() * 0.16)
}
