// What each move has to do, for the claims in moves.stet. None of this is in the page.
import ./canopy { Canopy, Limb }
import ./moves { Move, Stock, Tile }

pub spec fn is_allowed(grown: Canopy, move: Move, stock: Stock) -> Bool {
  match move {
    :place(tile, perch, _) => can_place(grown, tile, perch, stock)
    :turn(limb, _) => grown.limbs.get(limb) is some(chosen) and is_young(chosen)
    :prune(limb) => grown.limbs.get(limb) is some(chosen)
      and (chosen.has_fruit or chosen.has_leaves or is_young(chosen))
  }
}

spec fn can_place(grown: Canopy, tile: Tile, perch: Size, stock: Stock) -> Bool {
  limbs = grown.limbs
  host = limbs.get(perch) else return false
  match tile {
    :twig => grown.is_tip(perch) and limbs.count(limb => limb.wood == :twig) < stock.twigs
    :fork => grown.is_tip(perch) and limbs.count(limb => limb.wood == :left_prong) < stock.forks
    :leaves => not host.has_leaves and limbs.count(limb => limb.has_leaves) < stock.leaves
    :fruit => not host.has_fruit and limbs.count(limb => limb.has_fruit) < stock.fruit
  }
}

spec fn is_young(limb: Limb) -> Bool { limb.wood is not :ancient(_) and limb.base is :limb(_) }

// Whether `now` is the canopy with just this move made, and all the rest as it was.
pub spec fn is_outcome(grown: Canopy, move: Move, now: [Limb]) -> Bool {
  match move {
    :place(tile, perch, turn) => is_placed(grown.limbs, tile, perch, turn, now)
    :turn(limb, turn) => is_turned(grown.limbs, limb, turn, now)
    :prune(limb) => is_pruned(grown, limb, now)
  }
}

spec fn is_placed(was: [Limb], tile: Tile, perch: Size, turn: moves.Turn, now: [Limb]) -> Bool {
  host = was.get(perch) else return false
  shoot = Limb {
    tree: host.tree,
    base: :limb(perch),
    wood: :twig,
    turn,
    has_leaves: false,
    has_fruit: false,
  }

  now == match tile {
    :twig => was + [shoot]
    :fork => was + [Limb { ..shoot, wood: :left_prong }, Limb { ..shoot, wood: :right_prong }]
    :leaves => replaced(was, perch, Limb { ..host, has_leaves: true })
    :fruit => replaced(was, perch, Limb { ..host, has_fruit: true })
  }
}

// A limb shares its base only with the other prong of its fork.
spec fn is_turned(was: [Limb], limb: Size, turn: moves.Turn, now: [Limb]) -> Bool {
  chosen = was.get(limb) else return false
  now == was.map(other => if other.base == chosen.base { Limb { ..other, turn } } else { other })
}

spec fn is_pruned(grown: Canopy, limb: Size, now: [Limb]) -> Bool {
  was = grown.limbs
  chosen = was.get(limb) else return false
  if chosen.has_fruit {
    return now == replaced(was, limb, Limb { ..chosen, has_fruit: false })
  }

  if chosen.has_leaves {
    return now == replaced(was, limb, Limb { ..chosen, has_leaves: false })
  }

  chosen.base is :limb(joint) and grown.is_left_by_cut(joint, was.size, now)
}

spec fn replaced(limbs: [Limb], at: Size, limb: Limb) -> [Limb] {
  if at < limbs.size { limbs[..at] + [limb] + limbs[at + 1..] } else { limbs }
}
