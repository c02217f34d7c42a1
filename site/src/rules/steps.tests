import ./canopy { Limb }
import ./plain_grove { PlainGrove }
import ./samples { Sprout, bough, canopy_of, shoot, thicket }

// The upper bough's end sinks from (199, 13) to (178, 91) under the chameleon. The lower one's
// rests at (180, 115).
const upper = bough(0, 0, 0, 200)
const lower = bough(1, 330, 111, 150)

test "the chameleon's weight opens the way down, and not the way back" {
  grown = canopy_of([upper, lower])
  expect span(pose(grown, none), 0, 1) > reach
  expect exits_from(grown, 0) == [1]
  expect exits_from(grown, 1) == []
}

test "two thin boughs that touch at rest part under the chameleon, from either side" {
  grown = canopy_of([upper, bough(1, 400, 0, 200)])
  expect span(pose(grown, none), 0, 1) < 2.0
  expect exits_from(grown, 0) == [] and exits_from(grown, 1) == []
}

test "fruit can close one crossing and open another" {
  high = bough(1, 330, 40, 150)
  expect exits_from(canopy_of([upper, lower, high]), 0) == [1]
  laden = [upper, Limb { ..lower, has_fruit: true }, Limb { ..high, has_fruit: true }]
  expect exits_from(canopy_of(laden), 0) == [2]
}

test "within a tree, it follows the wood and the trunk" {
  grown = canopy_of([bough(0, 0, 0, 50), shoot(0, :twig), shoot(1, :twig), bough(0, 0, 300, 50)])
  expect [0, 1, 2, 3].map(from => exits_from(grown, from)) == [[1, 3], [0, 2], [1], [0]]
}

test "a gap of exactly the reach is open, and a hair more is a millimeter short" {
  expect Gap { from: 0, to: 1, width: 40.0 }.is_open()
  wider = Gap { from: 0, to: 1, width: 40.01 }
  expect not wider.is_open() and wider.mm_short() == 1
}

test "it crosses a gap of exactly 40 mm, and none that's wider" {
  // Upright boughs don't bend, so their ends are as far apart as their starts.
  post = Limb { ..bough(0, 0, 0, 100), turn: 0 }
  (x, y, is_open) = each((40, 0, true), (24, -32, true), (40, 1, false), (-29, 28, false))
  grown = canopy_of([post, Limb { ..post, tree: 1, base: :trunk(x, y) }])
  expect exits_from(grown, 0).has(1) == is_open
}

test "perches that touch in one tree aren't a crossing" {
  twins = [bough(0, 0, 0, 50), bough(0, 0, 10, 50), shoot(0, :twig), shoot(1, :twig)]
  grown = canopy_of(twins.map(limb => Limb { ..limb, turn: 0 }))
  expect span(pose(grown, 2), 2, 3) == 10.0 and exits_from(grown, 2) == [0]
}

test "the narrowest gap is open just when some crossing is" (sprouts: List<Sprout>) {
  grown = thicket(sprouts)
  var crossed = Set<(Size, Size)>()
  for from, limb in grown.limbs {
    for to in exits_from(grown, from) { crossed.add((limb.tree, grown.limbs[to].tree)) }
  }

  gaps = narrowest_gaps(grown)
  expect gaps.size == 6
  for trees, gap in gaps { expect gap.is_open() == crossed.has(trees) }
}

test "the largest canopies have just the steps that the plain model allows" {
  grown = samples.overgrown(u64(each(0..4)))
  model = PlainGrove(grown.limbs)
  for from, exits in all_exits(grown) {
    for to in 0..grown.limbs.size { expect exits.has(to) == model.can_move(from, to) }
  }
}
