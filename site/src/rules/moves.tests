import ./samples { aimed_into, bough, canopy_of }

const stock = Stock { twigs: 3, forks: 2, leaves: 2, fruit: 1 }
const start = canopy_of([bough(0, 0, 0, 50), bough(1, 300, 0, 50)])

fn play(moves: [Move]) -> Canopy {
  var grown = start
  for move in moves { grown = after(grown, move, stock) }
  grown
}

test "each mistake is refused for its own reason" {
  expect play([:place(:twig, 2, 0)]) fails Refusal.no_such_limb
  expect play([:place(:twig, 0, 0), :place(:fork, 0, 0)]) fails Refusal.not_a_tip
  expect play([:place(:fruit, 0, 0), :place(:fruit, 1, 0)]) fails Refusal.none_left(:fruit)
  expect play([:place(:leaves, 0, 0), :place(:leaves, 0, 0)]) fails Refusal.already_has(:leaves)
  expect play([:prune(0)]) fails Refusal.ancient_wood
  expect play([:turn(0, 10)]) fails Refusal.ancient_wood
}

test "a fork turns as one piece" {
  expect play([:place(:fork, 0, 5), :turn(3, -20)]).limbs.map(limb => limb.turn)
    == [90, -90, -20, -20]
}

test "pruning takes the fruit, then the leaves, then the twig" {
  twig: List<Move> = [:place(:twig, 0, 0)]
  laden = twig + [:place(:leaves, 2, 0), :place(:fruit, 2, 0)]
  expect play(laden + [:prune(2)]) == play(laden[..2])
  expect play(laden + [:prune(2), :prune(2)]) == play(twig)
  expect play(laden + [:prune(2), :prune(2), :prune(2)]) == start
}

test "pruning a prong returns the fork and all beyond it, and leaves other wood attached" {
  grown = play([:place(:fork, 0, 0), :place(:twig, 1, 0), :place(:twig, 3, 0), :place(:twig, 4, 9)])
  expect tile_count(grown) == 4 and stock.left(grown, :twig) == 0
  expect after(grown, :prune(2), stock) == play([:place(:twig, 1, 0), :place(:twig, 2, 9)])
}

test "a replay leaves out a move that's refused, and goes on" {
  moves: List<Move> = [:place(:twig, 0, 0), :prune(9), :place(:twig, 1, 0)]
  expect replay(start, moves, stock) == play([moves[0], moves[2]])
}

test "no moves overdraw the stock, split a fork or harm ancient wood" (moves: List<Move>) {
  var grown = start
  for move in moves {
    grown = after(grown, aimed_into(grown, move), stock) catch _ { continue }
    expect Tile.all.all(tile => stock.left(grown, tile) >= 0)
    expect grown.tip_counts()[..2].sum() == 2 + placed(grown, :fork)
    expect grown.limbs[..2].map(limb => Limb { ..limb, has_leaves: false, has_fruit: false })
      == start.limbs
  }
}
