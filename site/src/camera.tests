import ./rules/design
import ./rules/groves

const clearing = Clearing { left: 10.0, top: 130.0, width: 1200.0, height: 540.0 }

fn centered_on(place: Vector, scale: F64) -> Placement {
  corner = clearing.middle() - place * scale
  Placement { x: corner.x, y: corner.y, scale }
}

test "the camera can center on any perch or ring, and can't lose them all" (
  ends: List<(i16, i16)>,
) {
  (puzzle, scale) = (groves.all[each(0..groves.all.size)], each(0.5, 4.0))
  perches = ends.map(((x, y)) => Vector(F64(x), F64(y)))
  for place in perches + puzzle.spots.map(spot => spot.center) {
    wanted = centered_on(place, scale)
    expect kept_on_grove(wanted, puzzle, perches, clearing) == wanted
  }

  far = centered_on(Vector(each(-1e6, 1e6), each(-1e6, 1e6)), scale)
  focus = point_under(kept_on_grove(far, puzzle, perches, clearing), 610.0, 400.0)
  expect -200.0 <= focus.x <= 1200.0 or perches.any(perch => perch.x == focus.x)
  expect 0.0 <= focus.y <= 520.0 or perches.any(perch => perch.y == focus.y)
}

test "each of the nine is framed from the chameleon to its last trunk or ring, and from 0 to 520" {
  expect groves.all.map(puzzle => corners(puzzle))
    == [615.0, 655.0, 645.0, 625.0, 950.0, 970.0, 700.0, 1120.0, 1155.0].map(
      right => (Vector(-155.0, 0.0), Vector(right, 520.0))
    )
}

// The clearings of a phone that's 320 by 568, upright and on its side.
test "Show all shows wood and rings that are at the very limits" {
  (width, height) = each((320.0, 168.0), (201.0, 320.0))
  spacing = each(300, 700)
  var made = design.blank()
  made.layout.trees = grove.trees_at([0, spacing, 2 * spacing, 3 * spacing])
  for (tree, side) in [(Size(0), -1), (Size(3), 1)] {
    (x, down) = (made.layout.trees[tree].x + 200 * side, 260 + 260 * side)
    if each(true, false) {
      made.layout.rings.push(design.Ring { treat: :sun, tree, x, y: down })
    } else {
      made.layout.stems.push(design.Stem { root: :trunk(tree, down), turn: 90 * side, length: 188 })
    }
  }

  expect made.breach() is none
  puzzle = made.grove(0)
  lens = fit(puzzle, Clearing { width, height })
  var places = bending.unbent(puzzle.start).map(arc => arc.end)
  for spot in puzzle.spots {
    places.extend([spot.center - Vector(42.0, 42.0), spot.center + Vector(42.0, 42.0)])
  }

  for at in places.map(place => pixel_of(lens, place)) {
    expect 0.0 < at.x < width and 0.0 < at.y < height
  }
}
