import ./moves { Tile }
import ./spoilers { answers }
import ./trip

test "each grove starts unsolved, and can be won within its par" {
  number = each(0..all.size)
  puzzle = all[number]
  expect trip.round_trip(puzzle.start, puzzle.spots) is none
  expect Tile.all.all(tile => puzzle.stock.left(puzzle.start, tile) >= 0)

  grown = moves.replay(puzzle.start, answers[number], puzzle.stock)
  expect trip.round_trip(grown, puzzle.spots) is not none
  expect moves.tile_count(grown) <= puzzle.par
}

test "every grove has flies, and they're never in the home tree" {
  for puzzle in all {
    swarms = puzzle.spots.filter(spot => spot.treat == :flies)
    expect swarms.size > 0 and swarms.all(spot => spot.tree != puzzle.start.limbs[trip.home].tree)
  }
}

// The proof that no game harms a grove's wood takes this as given.
expect all.all(puzzle => puzzle.start.limbs.all(limb => limb.wood is :ancient(_)))

expect Set.of(all.map(puzzle => puzzle.name)).size == all.size

// These are the README's. Saved wins are judged by them, so a change gives or takes away stars.
expect all.map(puzzle => puzzle.par) == [3, 5, 4, 3, 8, 4, 10, 14, 20]
