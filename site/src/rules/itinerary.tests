import ./canopy { Limb }
import ./plain_grove { PlainGrove }
import ./samples { Position, Sprout, bough, canopy_of, thicket }
import ./vector { Vector }

const one_way: List<Limb> = [bough(0, 0, 0, 200), bough(1, 330, 111, 150), bough(1, 330, -100, 50)]
const way_back: List<Limb> = [bough(1, 330, 300, 200), bough(0, 0, 411, 150)]
const sun = Spot { treat: :sun, tree: 1, center: Vector(280.0, -100.0) }

test "it takes a one-way crossing to a spot, and is stranded where it tries to come back" {
  planned = plan(canopy_of(one_way), [sun])
  expect planned.path == [0, 1, 2]
  expect planned.ending is :stranded(gap) and (gap.from, gap.to) == (2, 0)
}

test "with no crossing, it's blocked in its own tree" {
  planned = plan(canopy_of([one_way[0], one_way[2]]), [sun])
  expect planned.path == [0] and planned.ending is :blocked(_)
}

test "it comes home content from every spot, or hungry if one has no perch" {
  grown = canopy_of(one_way + way_back)
  expect plan(grown, [sun]).ending == :content
  missed = Spot { ..sun, treat: :flies }
  expect plan(grown, [missed, sun]) == Itinerary { path: [0, 1, 2, 3, 4, 0], ending: :hungry }
}

test "any canopy has a plan, which ends at home or at a closed gap" (sprouts: List<Sprout>) {
  spots = [
    Spot { treat: :sun, tree: 1, center: Vector(150.0, 70.0) },
    Spot { treat: :sun, tree: 2, center: Vector(170.0, 190.0) },
  ]
  planned = plan(thicket(sprouts), spots)
  match planned.ending {
    :content | :hungry => expect planned.path.last() == home
    :blocked(gap) | :stranded(gap) => expect planned.path.last() == gap.from and not gap.is_open()
  }
}

test "of two gaps that are too wide, it tries the narrower" {
  post = Limb { ..bough(0, 0, 0, 100), turn: 0 }
  (left, right, nearer) = each((-50, 60, 1), (-60, 50, 2))
  grown = canopy_of([
    post,
    Limb { ..post, tree: 1, base: :trunk(left, 0) },
    Limb { ..post, tree: 2, base: :trunk(right, 0) },
  ])
  expect plan(grown, [sun]).ending == :blocked(Gap { from: 0, to: nearer, width: 50.0 })
}

fn check_plan(position: Position) -> ignorable Ending {
  (grown, spots) = position.laid_out()
  (model, planned) = (PlainGrove(grown.limbs), plan(grown, spots))
  (path, statuses) = (planned.path, spots.map(spot => model.status(spot)))
  last = path[path.size - 1]
  expect path[0] == 0
  for i in 1..path.size { expect model.can_move(path[i - 1], path[i]) }
  expect (planned.ending == :content) == statuses.all(it => it == :on_trip)
  expect (planned.ending is :stranded(_)) == not model.can_reach[last][0]
  match planned.ending {
    :content => expect last == 0
    :hungry => expect last == 0 and statuses.any(it => it is :no_perch | :no_cover | :shaded)
    :blocked(gap) | :stranded(gap) => {
      expect gap.from == last and not model.can_reach[last][gap.to]
      expect gap.width.is_near(model.gaps[last][gap.to], 0.000001)
    }
  }

  // It visits every spot that it can come home from, and is lured by one that it can't.
  visited = spots.filter(spot => model.usable_perches(spot).any(perch => path.has(perch)))
  expect spots.all(spot => model.status(spot) != :on_trip or visited.has(spot))
  expect visited.any(spot => model.status(spot) == :one_way) == statuses.has(:one_way)
  planned.ending
}

test "the walk and its ending agree with the plain model" (position: Position) {
  check_plan(position)
}

test "the plan and the slow model agree in 400 glades, which have every ending among them" {
  seen = List.filled_by(400, seed => check_plan(:made_up(u64(seed))))
  expect seen.count(it => it == :content) >= 5 and seen.count(it => it == :hungry) >= 5
  expect seen.count(it => it is :blocked(_)) >= 5 and seen.count(it => it is :stranded(_)) >= 5
}
