import ./rules/groves
import ./rules/moves
import ./rules/samples
import ./rules/spoilers

test "in every grove it moves without a jump, enjoys each spot once and ends at home" {
  number = each(0..groves.all.size)
  puzzle = groves.all[number]
  grown = moves.replay(puzzle.start, spoilers.answers[number], puzzle.stock)
  var stroll = Walk(grown, puzzle.spots)
  expect stroll.scenes.count(scene => scene.act is :enjoy(..)) == puzzle.spots.size
  expect stroll.share_enjoyed(0) == 0.0

  // The limbs are held still here, so that only its own movement is measured.
  arcs = bending.pose(grown, none)
  var place = arcs[trip.home].end
  for scene in stroll.scenes {
    expect scene.act.footing(arcs, 0.0).place.distance_to(place) < 0.001
    place = scene.act.footing(arcs, 1.0).place
  }

  stroll.advance(1000.0)
  expect stroll.act() == :rest(trip.home) and stroll.share_enjoyed(0) == 1.0
}

test "its weight stays on the twig that it's leaving until it has reached the other" {
  grown = groves.all[0].start
  arcs = bending.pose(grown, 3)
  progress = F64(each(0..=20)) / 20.0
  act = Act.cross(3, 4)
  has_arrived = act.footing(arcs, progress).place.distance_to(arcs[4].end) < 0.001
  expect act.weight(grown, progress) == all_on(if has_arrived { 4 } else { 3 })
}

test "in any glade it acts out its plan, and stops on the near side of a gap that's too wide" {
  (grown, spots) = samples.glade(u64(each(0..200)))
  (stroll, planned) = (Walk(grown, spots), itinerary.plan(grown, spots))
  (arcs, seats) = (bending.pose(grown, none), trip.seats_in(grown))
  var place = arcs[trip.home].end, perches: List<Size> = [trip.home]
  for scene in stroll.scenes {
    expect scene.act.footing(arcs, 0.0).place.distance_to(place) < 0.001
    place = scene.act.footing(arcs, 1.0).place
    if scene.act is :enjoy(perch, spot) { expect seats[perch].serves(spots[spot]) }

    // Its weight goes where its feet do.
    loaded = scene.act.weight(grown, 1.0).to else continue
    expect arcs[loaded].end.distance_to(place) < 0.001
    if perches.last() != loaded { perches.push(loaded) }
  }

  expect perches == planned.path and stroll.ending == planned.ending
}

test "halfway over a gap, the limbs are bent just as they were when that gap was measured" {
  grown = groves.all[0].start
  expect bending.lay_out(grown, Act.cross(3, 4).weight(grown, 0.5).bends(grown))
    == bending.pose(grown, 3)
}

test "along a limb, its weight shifts from one end to the other" {
  grown = groves.all[1].start
  (is_outward, from, to) = each((true, Size(1), Size(2)), (false, Size(2), Size(1)))
  (progress, perch) = each((0.0, from), (1.0, to))
  shown = Act.follow(2, is_outward).weight(grown, progress).bends(grown)
  for i, bend in bending.bends(grown, perch) { expect shown[i].is_near(bend, 0.000001) }
}

test "it strains at a gap that's too wide, and gets no more than 10 mm over it" {
  puzzle = groves.all[0]
  scenes = Walk(puzzle.start, puzzle.spots).scenes
  act = scenes[scenes.size - 2].act
  progress = F64(each(0..=20)) / 20.0
  arcs = bending.pose(puzzle.start, 1)
  expect act == :strain(1, 2) and act.weight(puzzle.start, progress) == all_on(1)
  expect act.footing(arcs, progress).place.distance_to(arcs[1].end) < 10.001
}
