import ./moves { Move, Tile, Turn }
import ./trip

fn twig(perch: Size, turn: Turn) -> Move { :place(:twig, perch, turn) }
fn fork(perch: Size, turn: Turn) -> Move { :place(:fork, perch, turn) }
fn leaves(perch: Size) -> Move { :place(:leaves, perch, 0) }
fn fruit(perch: Size) -> Move { :place(:fruit, perch, 0) }

// Spoilers: this has a thrifty answer for each grove.
pub const answers: List<List<Move>> = [
  [twig(0, 0), twig(5, 0)],
  [twig(3, 0), twig(6, 0), twig(4, 10), twig(5, -20), leaves(9)],
  [fork(1, 5), fork(3, 10), fork(6, -5), leaves(4)],
  [fruit(2), fruit(5), leaves(8)],
  [twig(5, -15), twig(7, 60), twig(8, 30), twig(2, 35), twig(10, -20), fork(3, 20), leaves(6)],
  [:prune(4), :prune(7), :prune(12), fork(3, -60), fruit(9), fruit(11), leaves(13)],
  [
    twig(1, -20), fork(2, 0), fork(0, -50), fork(6, 15), fork(7, 5), twig(10, 45), fork(11, 40),
    fork(12, -35), leaves(3),
  ],
  [
    twig(4, 30), fork(7, -15), twig(9, -5), fork(1, -10), fork(8, 20), fork(0, -40), twig(17, -55),
    fork(6, -20), twig(3, -40), fork(21, -35), leaves(11), leaves(13),
  ],
  [
    twig(5, -20), fork(10, -10), fork(0, -10), twig(4, -15), fork(15, -10), twig(13, -15),
    twig(17, 50), twig(19, 0), twig(9, -55), twig(7, -25), fork(22, -20), fork(24, 30),
    fork(12, -35), leaves(16), leaves(21),
  ],
]

test "each grove starts unsolved, and can be won within its par" {
  number = each(0..all.size)
  puzzle = all[number]
  expect trip.round_trip(puzzle.start, puzzle.spots) is none
  expect Tile.all.all(tile => puzzle.stock.left(puzzle.start, tile) >= 0)

  grown = moves.replay(puzzle.start, answers[number], puzzle.stock)
  expect trip.round_trip(grown, puzzle.spots) is not none
  expect moves.tile_count(grown) <= puzzle.par
}

test "every grove has flies, and they're never in the home tree" {
  for puzzle in all {
    swarms = puzzle.spots.filter(spot => spot.treat == :flies)
    expect swarms.size > 0 and swarms.all(spot => spot.tree != puzzle.start.limbs[trip.home].tree)
  }
}

expect Set.of(all.map(puzzle => puzzle.name)).size == all.size
