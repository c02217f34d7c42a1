import ./samples { Sprout, bough, canopy_of, shoot, thicket }

test "a twig moves a tip outward, and a fork adds one" {
  var grown = canopy_of([bough(0, 0, 0, 50), shoot(0, :twig), bough(1, 300, 0, 50)])
  expect grown.tip_counts() == [1, 1, 1]
  for parent in [1, 3] {
    grown.add(shoot(parent, :left_prong))
    grown.add(shoot(parent, :right_prong))
  }

  expect grown.tip_counts() == [3, 3, 1, 2, 1, 1, 1]
}

test "leaves and fruit aren't tips" {
  laden = Limb { ..bough(0, 0, 0, 50), has_leaves: true, has_fruit: true }
  expect canopy_of([laden, shoot(0, :twig)]).thicknesses() == [7.0, 7.0]
}

expect Canopy().tip_counts() == []
expect thickness(4) == 14.0

test "a limb's cross-section is the sum of its children's" (sprouts: List<Sprout>) {
  grown = thicket(sprouts)
  areas = grown.thicknesses().map(width => width * width)
  var beyond = List.filled(areas.size, 0.0)
  for i, limb in grown.limbs {
    if limb.parent() is some(parent) { beyond[parent] += areas[i] }
  }

  for i, area in areas {
    expect area.is_near(if grown.is_tip(i) { 49.0 } else { beyond[i] }, 0.001)
  }
}
