import ./rules/canopy { Limb, Wood }
import ./rules/samples { bough, canopy_of, shoot }

// A level bough from (0, 0) to (100, 0), and a twig that goes on to (180, 0).
const grown = canopy_of([bough(0, 0, 0, 100), shoot(0, :twig)])
const arcs = bending.lay_out(grown, [0.0, 0.0])

fn grip_at(tool: Tool, x: F64, y: F64) -> Grip? { grip_near(grown, arcs, tool, Vector(x, y), 60.0) }

test "new wood starts at the nearest tip and points at the pointer, as far as it can turn" {
  expect grip_at(:twig, 210.0, 30.0)?.move() == :place(:twig, 1, 45)
  expect grip_at(:fork, 180.0, -40.0)?.move() == :place(:fork, 1, -60)
  expect grip_at(:twig, 183.0, 9.0)?.move() == :place(:twig, 1, 0)
  expect grip_at(:twig, 100.0, 0.0) is none
}

test "aiming goes in notches of 5 degrees" {
  // These points are 6.8 and 8.0 degrees from straight on.
  expect grip_at(:twig, 230.0, 6.0)?.turn == 5 and grip_at(:twig, 230.0, 7.0)?.turn == 10
}

test "at a joint, fruit goes on the limb that ends there" {
  expect grip_at(:fruit, 105.0, 30.0)?.move() == :place(:fruit, 0, 0)
}

test "a limb turns by as much as the pointer does, from wherever it was gripped" {
  grip = grip_at(:turn, 130.0, 30.0) else panic("the twig is in range")
  expect grip.move() == :turn(1, 0)
  expect grip.aimed_at(grown, arcs, Vector(160.0, 0.0)).move() == :turn(1, -45)
}

test "a fork that's gripped close to its joint doesn't jump at the first tremor" {
  forked = canopy_of([bough(0, 0, 0, 100), shoot(0, :left_prong), shoot(0, :right_prong)])
  prongs = bending.lay_out(forked, [0.0, 0.0, 0.0])
  grip = grip_near(forked, prongs, :turn, prongs[2].point_at(0.35), 60.0)
  expect grip?.aimed_at(forked, prongs, prongs[2].point_at(0.4)).move() == :turn(2, 0)
}

test "wherever wood is gripped, a slide along it doesn't turn it" {
  wood = each(Wood.twig, Wood.left_prong, Wood.right_prong)
  turn = each(-12..=12) * 5
  branch = canopy_of([bough(0, 0, 0, 100), Limb { ..shoot(0, wood), turn }])
  shape = bending.pose(branch, none)
  grip = grip_near(branch, shape, :turn, shape[1].point_at(F64(each(2..=10)) / 10.0), 60.0)
  for tenths in 0..=10 {
    expect grip?.aimed_at(branch, shape, shape[1].point_at(F64(tenths) / 10.0)).move()
      == :turn(1, turn)
  }
}
