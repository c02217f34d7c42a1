import ./groves
import ./samples { Attempt, aimed_into, bough, canopy_of, shoot }

const stock = Stock { twigs: 3, forks: 2, leaves: 2, fruit: 1 }
const start = canopy_of([bough(0, 0, 0, 50), bough(1, 300, 0, 50)])

fn play(moves: [Move]) -> Canopy {
  var grown = start
  for move in moves { grown = after(grown, move, stock) }
  grown
}

test "each mistake is refused for its own reason" {
  expect play([:place(:twig, 2, 0)]) fails Refusal.no_such_limb
  expect play([:place(:twig, 0, 0), :place(:fork, 0, 0)]) fails Refusal.not_a_tip
  expect play([:place(:fruit, 0, 0), :place(:fruit, 1, 0)]) fails Refusal.none_left(:fruit)
  expect play([:place(:leaves, 0, 0), :place(:leaves, 0, 0)]) fails Refusal.already_has(:leaves)
  expect play([:prune(0)]) fails Refusal.ancient_wood
  expect play([:turn(0, 10)]) fails Refusal.ancient_wood
}

test "a fork turns as one piece" {
  expect play([:place(:fork, 0, 5), :turn(3, -20)]).limbs.map(limb => limb.turn)
    == [90, -90, -20, -20]
}

test "pruning takes the fruit, then the leaves, then the twig" {
  twig: List<Move> = [:place(:twig, 0, 0)]
  laden = twig + [:place(:leaves, 2, 0), :place(:fruit, 2, 0)]
  expect play(laden + [:prune(2)]) == play(laden[..2])
  expect play(laden + [:prune(2), :prune(2)]) == play(twig)
  expect play(laden + [:prune(2), :prune(2), :prune(2)]) == start
}

test "pruning a prong returns the fork and all beyond it, and leaves other wood attached" {
  grown = play([:place(:fork, 0, 0), :place(:twig, 1, 0), :place(:twig, 3, 0), :place(:twig, 4, 9)])
  expect tile_count(grown) == 4 and stock.left(grown, :twig) == 0
  expect after(grown, :prune(2), stock) == play([:place(:twig, 1, 0), :place(:twig, 2, 9)])
}

test "every kind of tile counts toward a star, and a fork counts once" {
  expect tile_count(start) == 0
  expect Tile.all.all(tile => tile_count(play([:place(tile, 0, 0)])) == 1)
}

test "a replay leaves out a move that's refused, and goes on" {
  moves: List<Move> = [:place(:twig, 0, 0), :prune(9), :place(:twig, 1, 0)]
  expect replay(start, moves, stock) == play([moves[0], moves[2]])
}

test "a replay makes the last move of a long game, in the largest canopy" {
  (full, plenty) = (samples.overgrown(0), groves.all[8].stock)
  turns = List.filled_by(5000, i => Move.turn(11 + i % 100, i % 7))
  grown = replay(full, turns + [:turn(110, 60)], plenty)
  expect grown.limbs[110].turn == 60 and grown.limbs[11..109].all(limb => 0 <= limb.turn < 7)
}

test "no moves overdraw the stock, split a fork or harm ancient wood" (moves: List<Move>) {
  var grown = start
  for move in moves {
    grown = after(grown, aimed_into(grown, move), stock) catch _ { continue }
    expect Tile.all.all(tile => stock.left(grown, tile) >= 0)
    expect grown.tip_counts()[..2].sum() == 2 + placed(grown, :fork)
    expect grown.limbs[..2].map(limb => Limb { ..limb, has_leaves: false, has_fruit: false })
      == start.limbs
  }
}

test "pruning leaves the fruit and leaves on all the other wood, before it and after it" {
  laden: List<Move> = [:place(:twig, 1, 9), :place(:fruit, 2, 0), :place(:leaves, 2, 0)]
  expect play(laden + [:place(:twig, each(0, 2), 0), :prune(3)]) == play(laden)

  later = play([:place(:fork, 0, 0), laden[0], :place(:fruit, 4, 0), :place(:leaves, 4, 0)])
  expect after(later, :prune(2), stock) == play(laden)
}

// The limbs under names that pruning doesn't change, such as "3/twig/left_prong/".
fn by_name(grown: Canopy) -> Map<Text, Limb> {
  var named = Map<Text, Limb>()
  for i, limb in grown.limbs {
    stem = if limb.base is :limb(parent) { named.keys()[parent] } else { "" }
    step = match limb.wood {
      :ancient(_) => "{i}"
      :twig => "twig"
      :left_prong => "left_prong"
      :right_prong => "right_prong"
    }

    named["{stem}{step}/"] = if stem.is_empty() { limb } else { Limb { ..limb, base: :limb(0) } }
  }

  named
}

fn make_by_name(edit named: Map<Text, Limb>, name: Str, move: Move) {
  limb = copy named.get(name) else panic("the move was allowed")
  stem = "{name[..name.size - 1].cut_last('/').0}/"
  match move {
    :place(:leaves, ..) => named[name] = Limb { ..limb, has_leaves: true }
    :place(:fruit, ..) => named[name] = Limb { ..limb, has_fruit: true }
    :place(:twig, _, turn) => named["{name}twig/"] = Limb { ..shoot(0, :twig, limb.tree), turn }
    :place(:fork, _, turn) => {
      named["{name}left_prong/"] = Limb { ..shoot(0, :left_prong, limb.tree), turn }
      named["{name}right_prong/"] = Limb { ..shoot(0, :right_prong, limb.tree), turn }
    }
    :turn(_, turn) => for step in ["twig", "left_prong", "right_prong"] {
      if edit named.get("{stem}{step}/") is some(piece) { piece.turn = turn }
    }
    :prune(_) if limb.has_fruit => named[name] = Limb { ..limb, has_fruit: false }
    :prune(_) if limb.has_leaves => named[name] = Limb { ..limb, has_leaves: false }
    :prune(_) => named.retain((other, _) => other == stem or not other.starts_with(stem))
  }
}

test "moves agree with a model that never renumbers a limb" (attempt: Attempt, moves: List<Move>) {
  plenty = Stock { twigs: 99, forks: 99, leaves: 99, fruit: 99 }
  var grown = attempt.grown()
  var model = by_name(grown)
  for drawn in moves {
    move = aimed_into(grown, drawn)
    names = by_name(grown).keys()
    grown = after(grown, move, plenty) catch _ { continue }
    limb = match move {
      :place(_, limb, _) | :turn(limb, _) | :prune(limb) => limb
    }

    make_by_name(edit model, names[limb], move)
    expect by_name(grown) == model
  }
}
