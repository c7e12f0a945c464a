// Roads and rivers, which always cross a border at its middle.
import random { Rng }
import ../rules/picture { Pixel, Side, pixel_count }
import ../rules/tile { Drawing }
import ./ground { Point, nearest }

const steps_in_a_curve = 16

// `reach` is how far the water spreads from the river's middle.
pub fn draw_river(edit drawing: Drawing, sides: [Side], reach: F64, edit rng: Rng) {
  for index, distance in distances(sides, edit rng) {
    if drawing[index] == :water { continue }
    if distance < reach - 1.0 {
      drawing[index] = :water
    } else if distance < reach {
      drawing[index] = :shallow
    } else if distance < reach + 1.0 and drawing[index] == :grass {
      drawing[index] = :grass_dark
    }
  }
}

// A road only covers grass, so it ends at a beach and passes under trees.
pub fn draw_road(edit drawing: Drawing, sides: [Side], reach: F64, edit rng: Rng) {
  for index, distance in distances(sides, edit rng) {
    if distance < reach and drawing[index] is :grass | :grass_dark {
      drawing[index] = if distance < reach - 1.0 { :dirt } else { :dirt_dark }
    }
  }
}

// Returns each pixel's distance from the middle of a way that joins these sides. A border pixel is
// measured from the gates alone, so that no curve changes a border.
fn distances(sides: [Side], edit rng: Rng) -> List<F64> {
  gates = sides.map(gate)
  course = wind(gates, Point { x: 6.0 + 3.0 * rng.float(), y: 6.0 + 3.0 * rng.float() })
  List.filled_by(pixel_count, index => {
    pixel = Pixel.at(index)
    nearest(if pixel.is_on_border() { gates } else { course }, pixel)
  })
}

table gate(side: Side) -> Point {
  :north => Point { x: 7.5, y: 0.0 }
  :east  => Point { x: 15.0, y: 7.5 }
  :south => Point { x: 7.5, y: 15.0 }
  :west  => Point { x: 0.0, y: 7.5 }
}

// Returns points on a curve from each gate to the next. A lone gate's curve ends at the hub.
fn wind(gates: [Point], hub: Point) -> List<Point> {
  var course = List<Point>()
  for at, from in gates {
    to = if gates.size == 1 { hub } else { gates[(at + 1) % gates.size] }
    for step in 0..=steps_in_a_curve {
      part = F64(step) / F64(steps_in_a_curve)
      course.push(between(between(from, hub, part), between(hub, to, part), part))
    }
  }

  course
}

fn between(from: Point, to: Point, part: F64) -> Point {
  Point { x: from.x + (to.x - from.x) * part, y: from.y + (to.y - from.y) * part }
}
