import ./canopy { Limb }
import ./plain_grove { PlainGrove }
import ./samples { Position, Sprout, bough, canopy_of, thicket }

// The chameleon lowers `way_out` onto `landing`, and `way_back` onto `doorstep`.
const way_out = bough(0, 0, 0, 200)
const landing = bough(1, 330, 111, 150)
const way_back = bough(1, 330, 300, 200)
const doorstep = bough(0, 0, 411, 150)
const stub = bough(1, 330, -100, 50)
const hide = Limb { ..stub, has_leaves: true }

const flies = Spot { treat: :flies, tree: 1, center: Vector(280.0, -100.0) }
const sun = Spot { ..flies, treat: :sun }

fn status_of(limbs: [Limb], spot: Spot) -> Status { statuses(canopy_of(limbs), [spot])[0] }

test "a way there isn't a round trip until there's a way back" {
  one_way = canopy_of([way_out, landing, hide])
  expect statuses(one_way, [flies]) == [:one_way] and round_trip(one_way, [flies]) is none

  looped = canopy_of([way_out, landing, hide, way_back, doorstep])
  expect statuses(looped, [flies]) == [:on_trip]
  expect round_trip(looped, [flies]) == some([0, 1, 2, 3, 4, 0])
  expect round_trip(looped, [flies, sun]) is none
}

test "a way back isn't a way there" {
  expect status_of([way_out, hide, way_back, doorstep], flies) == :cut_off
}

test "flies need leaves, and sun needs none" {
  expect status_of([way_out, stub], flies) == :no_cover
  expect status_of([way_out, hide], sun) == :shaded
  expect status_of([way_out, landing, stub], sun) == :one_way
}

test "a perch counts where it sags to, and only in the spot's own tree" {
  at_rest = Spot { treat: :sun, tree: 0, center: Vector(199.0, 13.0) }
  sagged = Spot { ..at_rest, center: Vector(178.0, 91.0) }
  expect status_of([way_out], at_rest) == :no_perch
  expect status_of([way_out], sagged) == :on_trip
  expect status_of([way_out], Spot { ..sagged, tree: 1 }) == :no_perch
}

test "a ring holds a place on its very edge, and none beyond it" {
  ring = Spot { treat: :sun, tree: 1, center: Vector(100.0, 200.0) }
  edge = each(Vector(42.0, 0.0), Vector(-42.0, 0.0), Vector(0.0, 42.0), Vector(0.0, -42.0))
  expect ring.holds(1, ring.center + edge) and not ring.holds(1, ring.center + edge * 1.00001)
}

// An upright bough doesn't bend, so this one ends at (0, -100) even under the chameleon.
const upright = canopy_of([Limb { ..bough(0, 0, 0, 100), turn: 0 }])

test "a perch just inside the ring wins, and one just outside doesn't, on any side" {
  side = vector.toward(F64(each(0..12) * 30).to_radians())
  inside = Spot { treat: :sun, tree: 0, center: Vector(0.0, -100.0) + side * 41.99 }
  outside = Spot { ..inside, center: Vector(0.0, -100.0) + side * 42.01 }
  expect statuses(upright, [inside, outside]) == [:on_trip, :no_perch]
  expect round_trip(upright, [inside]) == some([0]) and round_trip(upright, [outside]) is none
}

test "the grove is won just when every spot is said to be on the trip" (sprouts: List<Sprout>) {
  grown = thicket(sprouts)
  spots = [
    Spot { treat: :sun, tree: 1, center: Vector(150.0, 70.0) },
    Spot { treat: :sun, tree: 2, center: Vector(170.0, 190.0) },
  ]
  is_won = round_trip(grown, spots) is not none
  expect is_won == statuses(grown, spots).all(found => found == :on_trip)
}

fn check_statuses(position: Position) -> ignorable List<Status> {
  (grown, spots) = position.laid_out()
  model = PlainGrove(grown.limbs)
  expected = spots.map(spot => model.status(spot))
  expect statuses(grown, spots) == expected
  expect (round_trip(grown, spots) is not none) == expected.all(it => it == :on_trip)
  expected
}

test "the checklist and the win agree with the plain model" (position: Position) {
  check_statuses(position)
}

test "the statuses and the slow model agree in 200 glades, which have every status among them" {
  seen = List.filled_by(200, seed => check_statuses(:made_up(u64(seed))))
  expect Status.all.all(wanted => seen.count(found => found.has(wanted)) >= 5)
}
