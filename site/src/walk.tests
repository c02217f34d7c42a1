import ./rules/groves
import ./rules/moves
import ./rules/spoilers

test "in every grove it moves without a jump, enjoys each spot once and ends at home" {
  number = each(0..groves.all.size)
  puzzle = groves.all[number]
  grown = moves.replay(puzzle.start, spoilers.answers[number], puzzle.stock)
  var stroll = Walk(grown, puzzle.spots)
  expect stroll.scenes.count(scene => scene.act is :enjoy(..)) == puzzle.spots.size
  expect stroll.share_enjoyed(0) == 0.0

  // The limbs are held still here, so that only its own movement is measured.
  arcs = bending.pose(grown, none)
  var place = arcs[trip.home].end
  for scene in stroll.scenes {
    expect scene.act.footing(arcs, 0.0).place.distance_to(place) < 0.001
    place = scene.act.footing(arcs, 1.0).place
  }

  stroll.advance(1000.0)
  expect stroll.act() == :rest(trip.home) and stroll.share_enjoyed(0) == 1.0
}

test "its weight stays on the twig that it's leaving until it has reached the other" {
  grown = groves.all[0].start
  arcs = bending.pose(grown, 3)
  progress = F64(each(0..=20)) / 20.0
  act = Act.cross(3, 4)
  has_arrived = act.footing(arcs, progress).place.distance_to(arcs[4].end) < 0.001
  expect act.weight(grown, progress) == all_on(if has_arrived { 4 } else { 3 })
}
