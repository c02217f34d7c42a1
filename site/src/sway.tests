import ./rules/samples { bough, canopy_of, shoot }

test "limbs settle on their true bends, and pruning one doesn't disturb another" {
  (left, right) = (bough(0, 0, 0, 50), bough(1, 300, 0, 50))
  var swaying = Sway()
  both = canopy_of([left, right, shoot(0, :twig), shoot(1, :twig, tree: 1)])
  expect swaying.advance(both, [0.1, 0.2, 0.3, 0.4], 3.0)[3].is_near(0.4, 0.001)
  pruned = canopy_of([left, right, shoot(1, :twig, tree: 1)])
  expect swaying.advance(pruned, [0.1, 0.2, 0.4], 0.0)[2].is_near(0.4, 0.001)
}
