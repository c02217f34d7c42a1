// Finds a place for each crossing's label, where it covers as little as it can.
import ./rules/bending
import ./rules/canopy { Canopy }
import ./rules/steps { reach }
import ./rules/survey { Crossing }
import ./rules/trip
import ./rules/vector { Vector }

// Half of the width and height of the longest label, in pixels.
const half_label = Vector(58.0, 11.0)

// The sides of a ring, in order of preference.
const sides = [(0.0, 1.0), (-0.75, 0.75), (0.75, 0.75), (-1.0, 0.0), (1.0, 0.0), (0.0, -1.0)]

// `size` is how many millimeters stand for a pixel of a label.
pub fn places(grown: Canopy, crossings: [Crossing], size: F64) -> List<Vector> {
  half = half_label * size
  rings = crossings.map(it => bending.pose(grown, it.gap.from)[it.gap.from].end)
  clutter = rings + points_on_wood(grown)
  var placed = List<Vector>()
  for ring in rings {
    choices = sides.map(((x, y)) => ring + Vector(x * (reach + half.x), y * (reach + half.y)))
    best = choices.min_by(
      place => (count_near(placed, place, half * 2.0), count_near(clutter, place, half * 1.3))
    )
    placed.push(best else panic("a ring has sides"))
  }

  placed
}

fn points_on_wood(grown: Canopy) -> List<Vector> {
  bending.pose(grown, trip.home)
    .flat_map(arc => [0.0, 0.25, 0.5, 0.75, 1.0].map(share => arc.point_at(share)))
}

fn count_near(points: [Vector], center: Vector, half: Vector) -> Int {
  points.count(point => (point.x - center.x).abs() < half.x and (point.y - center.y).abs() < half.y)
}
