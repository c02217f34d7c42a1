import ./bending
import ./design { copy_of }
import ./groves
import ./vector { Vector }

const first_reach = copy_of(groves.all[0])

test "a tree that's moved takes its wood and its ring along" {
  moved = after(first_reach, :move_tree(1, 450))
  expect moved.layout.rings.map(ring => (ring.x, ring.y)) == [(575, 155)]
  expect moved.layout.start().limbs.map(limb => limb.base) == [
    :trunk(-12, 215), :trunk(12, 130), :trunk(438, 265), :trunk(438, 360), :trunk(12, 485),
    :trunk(462, 190),
  ]
}

test "an edit that would break a limit is refused with its reason" {
  top_bough = first_reach.layout.stems[1]
  home = first_reach.layout.stems[0]
  refused: List<(Edit, Breach)> = [
    (:move_tree(1, 299), :tree_spacing),
    (:move_tree(1, 701), :tree_spacing),
    (:move_tree(1, i32.max_value()), :tree_spacing),
    (:move_tree(0, 10), :first_tree),
    (:set_stem(1, Stem { ..top_bough, length: 221 }), :limb_length),
    (:set_stem(0, Stem { ..home, length: 73 }), :home_bough),
    (:set_stem(1, Stem { ..top_bough, has_fruit: true }), :already_hung(:fruit)),
    (:set_stock(:leaves, 0), :already_hung(:leaves)),
    (:set_stock(:twig, 41), :stock_size(:twig)),
    (:set_stock(:fork, -1), :stock_size(:fork)),
    (:remove(:ring(0)), :ring_count),
    (:remove(:stem(0)), :home_bough),
    (:remove(:tree(0)), :first_tree),
    (:remove(:tree(1)), :tree_count),
    (:set_name(""), :name_length),
  ]

  for (change, reason) in refused { expect breach_of(first_reach, change) == reason }
}

fn breach_of(made: Design, change: Edit) -> Breach? {
  _ = after(made, change) catch reason { return reason }
  none
}

test "a middle tree can go only if its neighbors are near enough, and then they keep their kinds" {
  tour = copy_of(groves.all[7])
  expect breach_of(tour, :add_tree(1400)) == :tree_count
  expect breach_of(copy_of(groves.all[4]), :remove(:tree(1))) == :tree_spacing

  thinned = after(tour, :remove(:tree(1)))
  expect thinned.layout.trees.map(tree => (tree.species, tree.x))
    == [(:tamarind, 0), (:jacaranda, 700), (:flame, 1040)]
  expect thinned.layout.rings.map(ring => (ring.tree, ring.x)) == [(1, 530), (2, 890)]
  expect ends_of(thinned) == ends_of(tour)[..2] + ends_of(tour)[5..]
  expect after(thinned, :add_tree(1400)).layout.trees[3].species == :fig
}

fn ends_of(made: Design) -> List<Vector> { bending.unbent(made.layout.start()).map(arc => arc.end) }

test "removing a limb takes just what's beyond it, and the rest stays where it was" {
  windfall = copy_of(groves.all[5])
  stem = each(1..windfall.layout.stems.size)

  // A limb is beyond another if it starts where that one ends.
  arcs = bending.unbent(windfall.layout.start())
  var gone: List<Vector> = [arcs[stem].end]
  for arc in arcs {
    if gone.has(arc.start) { gone.push(arc.end) }
  }

  expect ends_of(after(windfall, :remove(:stem(stem))))
    == ends_of(windfall).filter(end => not gone.has(end))
}
