// What each move has to do, for the claims. None of this is in the page.
import ./canopy { Canopy, Limb }
import ./moves { Move, Stock, Tile }

pub spec fn is_allowed(grown: Canopy, move: Move, stock: Stock) -> Bool {
  match move {
    :place(tile, perch, _) => can_place(grown, tile, perch, stock)
    :turn(limb, _) => grown.limbs.get(limb) is some(chosen) and is_young(chosen)
    :prune(limb) => grown.limbs.get(limb) is some(chosen)
      and (chosen.has_fruit or chosen.has_leaves or is_young(chosen))
  }
}

spec fn can_place(grown: Canopy, tile: Tile, perch: Size, stock: Stock) -> Bool {
  limbs = grown.limbs
  host = limbs.get(perch) else return false
  match tile {
    :twig => grown.is_tip(perch) and limbs.count(limb => limb.wood == :twig) < stock.twigs
    :fork => grown.is_tip(perch) and limbs.count(limb => limb.wood == :left_prong) < stock.forks
    :leaves => not host.has_leaves and limbs.count(limb => limb.has_leaves) < stock.leaves
    :fruit => not host.has_fruit and limbs.count(limb => limb.has_fruit) < stock.fruit
  }
}

spec fn is_young(limb: Limb) -> Bool { limb.wood is not :ancient(_) and limb.base is :limb(_) }

// Whether `now` is the canopy with just this move made, and all the rest as it was.
pub spec fn is_outcome(grown: Canopy, move: Move, now: [Limb]) -> Bool {
  match move {
    :place(tile, perch, turn) => is_placed(grown.limbs, tile, perch, turn, now)
    :turn(limb, turn) => is_turned(grown.limbs, limb, turn, now)
    :prune(limb) => is_pruned(grown, limb, now)
  }
}

spec fn is_placed(was: [Limb], tile: Tile, perch: Size, turn: moves.Turn, now: [Limb]) -> Bool {
  host = was.get(perch) else return false
  shoot = Limb {
    tree: host.tree,
    base: :limb(perch),
    wood: :twig,
    turn,
    has_leaves: false,
    has_fruit: false,
  }

  now == match tile {
    :twig => was + [shoot]
    :fork => was + [Limb { ..shoot, wood: :left_prong }, Limb { ..shoot, wood: :right_prong }]
    :leaves => replaced(was, perch, Limb { ..host, has_leaves: true })
    :fruit => replaced(was, perch, Limb { ..host, has_fruit: true })
  }
}

// A limb shares its base only with the other prong of its fork.
spec fn is_turned(was: [Limb], limb: Size, turn: moves.Turn, now: [Limb]) -> Bool {
  chosen = was.get(limb) else return false
  now == was.map(other => if other.base == chosen.base { Limb { ..other, turn } } else { other })
}

spec fn is_pruned(grown: Canopy, limb: Size, now: [Limb]) -> Bool {
  was = grown.limbs
  chosen = was.get(limb) else return false
  if chosen.has_fruit {
    return now == replaced(was, limb, Limb { ..chosen, has_fruit: false })
  }

  if chosen.has_leaves {
    return now == replaced(was, limb, Limb { ..chosen, has_leaves: false })
  }

  chosen.base is :limb(joint) and grown.is_left_by_cut(joint, was.size, now)
}

spec fn replaced(limbs: [Limb], at: Size, limb: Limb) -> [Limb] {
  if at < limbs.size { limbs[..at] + [limb] + limbs[at + 1..] } else { limbs }
}

// One more move always has the effect that it would have if it were played by itself.
pub spec fn replayed(start: Canopy, played: [Move], stock: Stock) -> Canopy {
  last = played.last() else return start
  before = replayed(start, played[..played.size - 1], stock)
  moves.after(before, last, stock) catch _ { before }
}

pub spec fn is_in_stock(grown: Canopy, stock: Stock) -> Bool {
  grown.limbs.count(limb => limb.wood == :twig) <= stock.twigs
    and grown.limbs.count(limb => limb.wood == :left_prong) <= stock.forks
    and grown.limbs.count(limb => limb.has_leaves) <= stock.leaves
    and grown.limbs.count(limb => limb.has_fruit) <= stock.fruit
}

pub spec fn is_all_ancient(start: Canopy) -> Bool {
  every limb in start.limbs { limb.wood is :ancient(_) }
}

// Whether all the wood of `start` is still as it was, and any more has grown out from its tips.
pub spec fn is_grown_from(start: Canopy, grown: Canopy) -> Bool {
  start.limbs.size <= grown.limbs.size
    and (every i in 0..start.limbs.size { is_same_wood(start.limbs[i], grown.limbs[i]) })
    and every i in start.limbs.size..grown.limbs.size { is_new_base(start, grown.limbs[i].base) }
}

spec fn is_same_wood(was: Limb, now: Limb) -> Bool {
  now == Limb { ..was, has_leaves: now.has_leaves, has_fruit: now.has_fruit }
}

spec fn is_new_base(start: Canopy, base: canopy.Base) -> Bool {
  base is :limb(_) and every limb in start.limbs { limb.base != base }
}

pub proof fn spares_ancient_wood(
  start: Canopy,
  was: Canopy,
  move: Move,
  stock: Stock,
  now: Canopy,
) {
  require is_allowed(was, move, stock) and is_outcome(was, move, now.limbs)
  claim if is_all_ancient(start) and is_grown_from(start, was) { is_grown_from(start, now) }

  if is_all_ancient(start) and is_grown_from(start, was) and move is :prune(limb) {
    chosen = was.limbs[limb]
    if not chosen.has_fruit and not chosen.has_leaves and chosen.base is :limb(joint) {
      cut_spares_ancient_wood(start, was, joint, now)
    }
  }
}

proof fn cut_spares_ancient_wood(start: Canopy, was: Canopy, joint: Size, now: Canopy) {
  require is_grown_from(start, was) and is_new_base(start, :limb(joint))
  require was.is_left_by_cut(joint, was.limbs.size, now.limbs)
  claim is_grown_from(start, now)

  size = start.limbs.size
  prove every i in 0..size { was.is_spared(joint, i) }
  prove every i in 0..=size { was.number_after_cut(joint, i) == i }
  prove every i in size..=was.limbs.size { was.number_after_cut(joint, i) >= size }
  prove every i in 0..size { now.limbs[i] == was.limbs[i] }
  prove every count in size..=was.limbs.size {
    every i in size..min(now.limbs.size, was.number_after_cut(joint, count)) {
      is_new_base(start, now.limbs[i].base)
    }
  }
}

// Once a tile has been placed, nothing is pruned or turned.
pub spec fn places_last(played: [Move]) -> Bool {
  every j in 0..played.size {
    every i in 0..j {
      if played[i] is :place(..) { played[j] is :place(..) }
    }
  }
}

pub spec fn is_no_larger(stock: Stock, other: Stock) -> Bool {
  stock.twigs <= other.twigs
    and stock.forks <= other.forks
    and stock.leaves <= other.leaves
    and stock.fruit <= other.fruit
}

// Each move either has its outcome, or is refused and changes nothing.
pub spec fn is_played_out(start: Canopy, played: [Move], stock: Stock) -> Bool {
  last = played.last() else return true
  earlier = played[..played.size - 1]
  is_played_out(start, earlier, stock)
    and is_step(replayed(start, earlier, stock), last, stock, replayed(start, played, stock))
}

spec fn is_step(was: Canopy, move: Move, stock: Stock, now: Canopy) -> Bool {
  opaque
  if is_allowed(was, move, stock) { is_outcome(was, move, now.limbs) } else { now == was }
}

// Moves that place their tiles last can be played from any stock that covers what they leave.
pub proof fn needs_no_spare_tiles(start: Canopy, played: [Move], stock: Stock, plenty: Stock) {
  require places_last(played) and is_no_larger(stock, plenty)
  require is_played_out(start, played, stock) and is_played_out(start, played, plenty)
  require played.all(move => move is not :place(..))
    or is_in_stock(replayed(start, played, plenty), stock)
  claim replayed(start, played, stock) == replayed(start, played, plenty)

  if played.last() is some(last) {
    earlier = played[..played.size - 1]
    (was, now) = (replayed(start, earlier, plenty), replayed(start, played, plenty))

    // Placing only adds tiles, so the stock covered the canopy before it too. Before any other kind
    // of move, nothing has been placed.
    if last is :place(..) { placing_needs_no_spare(was, last, now, stock, plenty) }
    needs_no_spare_tiles(start, earlier, stock, plenty)
    tight = replayed(start, played, stock)
    if is_allowed(was, last, stock) { has_one_outcome(was, last, tight, now) }
  }
}

proof fn placing_needs_no_spare(was: Canopy, move: Move, now: Canopy, stock: Stock, plenty: Stock) {
  require move is :place(..) and is_step(was, move, plenty, now)
  require is_no_larger(stock, plenty) and is_in_stock(now, stock)
  claim is_in_stock(was, stock) and is_allowed(was, move, stock) == is_allowed(was, move, plenty)

  if move is :place(tile, perch, turn) and is_allowed(was, move, plenty) {
    prove is_placed(was.limbs, tile, perch, turn, now.limbs)
    prove is_in_stock(was, stock) and can_place(was, tile, perch, stock) by { cases tile }
  }
}

proof fn has_one_outcome(was: Canopy, move: Move, one: Canopy, other: Canopy) {
  require is_outcome(was, move, one.limbs) and is_outcome(was, move, other.limbs)
  claim one == other

  if move is :prune(limb) {
    chosen = was.limbs[limb]
    if not chosen.has_fruit and not chosen.has_leaves and chosen.base is :limb(joint) {
      prove every count in 0..=was.limbs.size {
        every i in 0..min(one.limbs.size, was.number_after_cut(joint, count)) {
          one.limbs[i] == other.limbs[i]
        }
      }
    }
  }
}
