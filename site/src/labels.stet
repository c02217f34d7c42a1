// What the labels on the canvas say, and where they go on the screen.
import extra/gestures { Placement }
import ./area { Area }
import ./camera { pixel_of }
import ./rules/grove { Grove }
import ./rules/bending
import ./rules/canopy { Canopy }
import ./rules/steps { reach }
import ./rules/survey { Crossing, Passage, Survey }
import ./rules/trip { Treat, spot_radius }
import ./rules/vector { Vector }
import ./words

pub type Topic = crossing(Passage) | ring(Treat) | invitation
pub data Label { topic: Topic, text: Text, area: Area }

// The bud that a newcomer is asked to begin with.
pub const first_bud = 1

// Half of a label's width and height, with lettering of 12 pixels. A wider font is squeezed to fit,
// so that the layout is the same on every device.
fn half_size(text: Str) -> Vector { Vector(3.5 * F64(text.char_count()) + 11.0, 10.0) }

pub fn lay_out(
  puzzle: Grove,
  grown: Canopy,
  findings: Survey,
  is_inviting: Bool,
  lens: Placement,
) -> List<Label> {
  size = max(lens.scale, 0.85)
  var laid = List<Label>()
  for i, place in places(grown, findings.crossings, size / lens.scale) {
    text = words.crossing_label(findings.crossings[i])
    covered = area.around(pixel_of(lens, place), half_size(text) * size)
    laid.push(Label { topic: :crossing(findings.crossings[i].passage), text, area: covered })
  }

  for i, spot in puzzle.spots {
    text = words.ring_label(
      puzzle.tree_name(spot.tree),
      findings.statuses[i],
      findings.perches[i] is not none,
    ) else continue
    top = pixel_of(lens, spot.center - Vector(0.0, spot_radius))
    laid.push(Label {
      topic: :ring(spot.treat),
      text,
      area: area.around(top, half_size(text) * size * 0.9),
    })
  }

  if is_inviting {
    text = "Drag from here"
    above =
      pixel_of(lens, bending.pose(grown, trip.home)[first_bud].end) + Vector(20.0, -34.0) * size
    laid.push(Label { topic: :invitation, text, area: area.around(above, half_size(text) * size) })
  }

  laid
}

// Half of the width and height of the longest label, in pixels.
const half_label = Vector(58.0, 11.0)

// The sides of a ring, in order of preference.
const sides = [(0.0, 1.0), (-0.75, 0.75), (0.75, 0.75), (-1.0, 0.0), (1.0, 0.0), (0.0, -1.0)]

// `size` is how many millimeters stand for a pixel of a label.
fn places(grown: Canopy, crossings: [Crossing], size: F64) -> List<Vector> {
  half = half_label * size
  rings = crossings.map(it => bending.pose(grown, it.gap.from)[it.gap.from].end)
  clutter = rings + points_on_wood(grown)
  var placed = List<Vector>()
  for ring in rings {
    choices = sides.map(((x, y)) => ring + Vector(x * (reach + half.x), y * (reach + half.y)))
    best = choices.min_by(
      place => (count_near(placed, place, half * 2.0), count_near(clutter, place, half * 1.3))
    )
    placed.push(best else panic("a ring has sides"))
  }

  placed
}

fn points_on_wood(grown: Canopy) -> List<Vector> {
  bending.pose(grown, trip.home)
    .flat_map(arc => [0.0, 0.25, 0.5, 0.75, 1.0].map(share => arc.point_at(share)))
}

fn count_near(points: [Vector], center: Vector, half: Vector) -> Int {
  points.count(point => (point.x - center.x).abs() < half.x and (point.y - center.y).abs() < half.y)
}
