import ./canopy { Limb }
import ./samples { Sprout, bough, canopy_of, thicket }
import ./vector { Vector }

const one_way: List<Limb> = [bough(0, 0, 0, 200), bough(1, 330, 111, 150), bough(1, 330, -100, 50)]
const way_back: List<Limb> = [bough(1, 330, 300, 200), bough(0, 0, 411, 150)]
const sun = Spot { treat: :sun, tree: 1, center: Vector(280.0, -100.0) }

test "it takes a one-way crossing to a spot, and is stranded where it tries to come back" {
  planned = plan(canopy_of(one_way), [sun])
  expect planned.path == [0, 1, 2]
  expect planned.ending is :stranded(gap) and (gap.from, gap.to) == (2, 0)
}

test "with no crossing, it's blocked in its own tree" {
  planned = plan(canopy_of([one_way[0], one_way[2]]), [sun])
  expect planned.path == [0] and planned.ending is :blocked(_)
}

test "it comes home content from every spot, or hungry if one has no perch" {
  grown = canopy_of(one_way + way_back)
  expect plan(grown, [sun]).ending == :content
  missed = Spot { ..sun, treat: :flies }
  expect plan(grown, [missed, sun]) == Itinerary { path: [0, 1, 2, 3, 4, 0], ending: :hungry }
}

test "any canopy has a plan, which ends at home or at a closed gap" (sprouts: List<Sprout>) {
  spots = [
    Spot { treat: :sun, tree: 1, center: Vector(150.0, 70.0) },
    Spot { treat: :sun, tree: 2, center: Vector(170.0, 190.0) },
  ]
  planned = plan(thicket(sprouts), spots)
  match planned.ending {
    :content | :hungry => expect planned.path.last() == home
    :blocked(gap) | :stranded(gap) => expect planned.path.last() == gap.from and not gap.is_open()
  }
}
