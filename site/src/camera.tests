import ./rules/groves

const clearing = Clearing { left: 10.0, top: 130.0, width: 1200.0, height: 540.0 }

fn centered_on(place: Vector, scale: F64) -> Placement {
  corner = clearing.middle() - place * scale
  Placement { x: corner.x, y: corner.y, scale }
}

test "the camera can center on any perch or ring, and can't lose them all" (
  ends: List<(i16, i16)>,
) {
  (puzzle, scale) = (groves.all[each(0..groves.all.size)], each(0.5, 4.0))
  perches = ends.map(((x, y)) => Vector(F64(x), F64(y)))
  for place in perches + puzzle.spots.map(spot => spot.center) {
    wanted = centered_on(place, scale)
    expect kept_on_grove(wanted, puzzle, perches, clearing) == wanted
  }

  far = centered_on(Vector(each(-1e6, 1e6), each(-1e6, 1e6)), scale)
  focus = point_under(kept_on_grove(far, puzzle, perches, clearing), 610.0, 400.0)
  expect -200.0 <= focus.x <= 1200.0 or perches.any(perch => perch.x == focus.x)
  expect 0.0 <= focus.y <= 520.0 or perches.any(perch => perch.y == focus.y)
}
