import ./groves
import ./moves { Move }
import ./plain_bending
import ./samples { Attempt, Sprout, bough, canopy_of, shoot, thicket }

// How far the end of a limb is below the level bough that it grows from.
fn sag(limbs: [Limb], perch: Size, rider: Size? = none) -> F64 {
  pose(canopy_of(limbs), rider)[perch].end.y
}

test "one level bough bends as worked out by hand" {
  // The load is 10 g at 200 mm and 1.8 g at 100 mm, so the bend is atan(0.0000032 * 200 * 2180).
  [arc] = pose(canopy_of([bough(0, 0, 0, 200)]), 0) else panic("there is one limb")
  expect arc.bend.is_near(0.9489, 0.0001)
  expect arc.end.distance_to(Vector(177.9, 91.4)) < 0.1
}

test "leaves weigh 1.5 g, a fruit 9 g and the chameleon 10 g" {
  // With w grams at its end and 0.9 g of wood, the bend is atan(0.0000032 * 100 * (100 * w + 45)).
  (has_leaves, has_fruit, has_rider, bend) = each(
    (false, false, false, 0.01440),
    (true, false, false, 0.06232),
    (false, true, false, 0.29366),
    (false, false, true, 0.32271),
    (true, true, true, 0.59058),
  )
  grown = canopy_of([Limb { ..bough(0, 0, 0, 100), has_leaves, has_fruit }])
  expect bends(grown, if has_rider { 0 } else { none })[0].is_near(bend, 0.00001)
}

test "a twig is 80 mm long, and a fork's prongs are 52 mm long and 27 degrees to each side" {
  (wood, x, y) = each(
    (Wood.twig, 180.0, 0.0),
    (Wood.left_prong, 146.33, -23.61),
    (Wood.right_prong, 146.33, 23.61),
  )
  unbent = lay_out(canopy_of([bough(0, 0, 0, 100), shoot(0, wood)]), [0.0, 0.0])
  expect unbent[1].end.x.is_near(x, 0.01) and unbent[1].end.y.is_near(y, 0.01)
}

fn check_perches(grown: Canopy, rider: Size?) {
  expected = plain_bending.perches(grown.limbs, rider)
  for i, arc in pose(grown, rider) {
    expect arc.end.x.is_near(expected[i].x, 0.000001) and arc.end.y.is_near(expected[i].y, 0.000001)
  }
}

test "every perch is where the README's model of bending puts it" (attempt: Attempt, place: u8?) {
  grown = attempt.grown()
  check_perches(grown, place.map(number => Size(Int(number) % grown.limbs.size)))
}

test "the largest canopies bend as the model does, with the chameleon on each perch in turn" {
  grown = samples.overgrown(u64(each(0..8)))
  expect grown.limbs.size
    == groves.all.map(it => it.start.limbs.size + it.stock.twigs + 2 * it.stock.forks).max()
  check_perches(grown, none)
  for rider in 0..grown.limbs.size { check_perches(grown, rider) }
}

test "a twig sinks as far when it's the 66th limb as when it's the 12th" {
  (puzzle, count) = (groves.all[8], each(0, 27))
  forks = List.filled_by(count, i => Move.place(:fork, if i == 0 { 3 } else { 10 + 2 * i }, 0))
  grown = moves.replay(puzzle.start, forks + [:place(:twig, 1, 0)], puzzle.stock)
  twig = 11 + 2 * count
  expect grown.limbs.size == twig + 1
  expect (sag(grown.limbs, twig, rider: twig) - sag(grown.limbs, twig)).is_near(61.2, 0.05)
}

test "a limb is drawn leaving its start and reaching its end at their true headings" {
  arc = pose(canopy_of([bough(0, 0, 0, 200)]), 0)[0]
  expect (arc.elbow() - arc.start).heading().is_near(arc.heading, 0.000001)
  expect (arc.end - arc.elbow()).heading().is_near(arc.end_heading(), 0.000001)
}

test "its own wood, leaves, fruit and the chameleon each bend a bough more than the last" {
  bare = bough(each(0, 1), 0, 0, 150)
  leafy = Limb { ..bare, has_leaves: true }
  laden = Limb { ..bare, has_fruit: true }
  expect 0.0 < sag([bare], 0) < sag([leafy], 0) < sag([laden], 0) < sag([bare], 0, rider: 0)
  expect sag([bare], 0, rider: 0) < sag([laden], 0, rider: 0)
}

test "a tip sinks further as the chameleon walks out toward it" {
  limbs = [bough(0, 0, 0, 60), shoot(0, :twig), shoot(1, :twig)]
  expect sag(limbs, 2) < sag(limbs, 2, rider: 0) < sag(limbs, 2, rider: 1) < sag(limbs, 2, rider: 2)
  expect sag(limbs, 0, rider: 0) < sag(limbs, 0, rider: 2)
}

test "a fork stiffens the limb behind it by more than it weighs it down" {
  bare = bough(0, 0, 0, 150)
  forked = [bare, shoot(0, :left_prong), shoot(0, :right_prong)]
  expect sag(forked, 0, rider: 0) < sag([bare], 0, rider: 0) / 2.0
}

test "a long, laden bough hangs down, and doesn't curl back past its trunk" {
  var limbs: List<Limb> = [bough(0, 0, 0, 60)]
  for parent in 0..12 { limbs.push(Limb { ..shoot(parent, :twig), has_fruit: true }) }
  for arc in pose(canopy_of(limbs), 12) { expect arc.end.x > 0.0 and arc.end.y > arc.start.y }
}

test "the chameleon moves only its own tree, and no limb stretches" (
  sprouts: List<Sprout>,
  place: u8,
) {
  grown = thicket(sprouts)
  rider = Int(place) % grown.limbs.size
  (resting, loaded) = (pose(grown, none), pose(grown, rider))
  for i, limb in grown.limbs {
    expect loaded[i].start.distance_to(loaded[i].end).is_near(length(limb.wood), 0.001)
    if limb.tree != grown.limbs[rider].tree { expect loaded[i] == resting[i] }
  }
}
