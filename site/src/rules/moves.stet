// What the player can do to a canopy, and the tiles that it costs.
import json { Json }
import ./canopy { Canopy, Limb }
import ./move_rules { is_all_ancient, is_allowed, is_grown_from, is_in_stock, is_outcome, replayed }

pub type Tile = twig | fork | leaves | fruit
pub Tile is Json

pub data Stock { twigs: Size = 0, forks: Size = 0, leaves: Size = 0, fruit: Size = 0 }

pub fn Stock.total(self, tile: Tile) -> Size {
  match tile {
    :twig => @twigs
    :fork => @forks
    :leaves => @leaves
    :fruit => @fruit
  }
}

fn has_tile(limb: Limb, tile: Tile) -> Bool {
  match tile {
    :twig => limb.wood == :twig
    :fork => limb.wood == :left_prong
    :leaves => limb.has_leaves
    :fruit => limb.has_fruit
  }
}

pub fn placed(grown: Canopy, tile: Tile) -> Int { grown.limbs.count(limb => has_tile(limb, tile)) }
pub fn Stock.left(self, grown: Canopy, tile: Tile) -> Int { @total(tile) - placed(grown, tile) }

// A canopy has this many of a tile, and the stock has fewer.
pub data Shortage { tile: Tile, needed: Int }

pub fn Stock.shortage(self, grown: Canopy) -> Shortage? {
  claim (result is none) == is_in_stock(grown, self)
  claim if result is some(found) {
    found.needed == placed(grown, found.tile) and found.needed > @total(found.tile)
  }

  tile = try Tile.all.first_where(it => @left(grown, it) < 0)
  Shortage { tile, needed: placed(grown, tile) }
}

// A star is awarded by this count.
pub fn tile_count(grown: Canopy) -> Int {
  claim result
    == grown.limbs.count(limb => limb.wood == :twig)
      + grown.limbs.count(limb => limb.wood == :left_prong)
      + grown.limbs.count(limb => limb.has_leaves)
      + grown.limbs.count(limb => limb.has_fruit)

  Tile.all.sum(tile => placed(grown, tile))
}

// New wood points at most this many degrees away from the limb that it grows on.
pub const max_turn = 60
pub type Turn = Int where -max_turn <= it <= max_turn

pub type Move =
  | place(tile: Tile, perch: Size, turn: Turn)
  | turn(limb: Size, turn: Turn)
  | prune(limb: Size)

pub Move is Json

pub const degrees_per_notch = 5

// A player aims in notches, but a link or a save has room for the angles between them.
pub fn Move.is_on_a_notch(self) -> Bool {
  match self {
    :place(_, _, turn) | :turn(_, turn) => turn % degrees_per_notch == 0
    :prune(_) => true
  }
}

pub type Refusal = no_such_limb | none_left(Tile) | not_a_tip | already_has(Tile) | ancient_wood

// The canopy after a move. It fails with a Refusal.
pub fn after(grown: Canopy, move: Move, stock: Stock) -> Canopy {
  claim succeeds == is_allowed(grown, move, stock)
  claim if succeeds { is_outcome(grown, move, result.limbs) }
  claim if succeeds and is_in_stock(grown, stock) { is_in_stock(result, stock) }

  match move {
    :place(tile, perch, turn) => with_tile(copy grown, tile, perch, turn, stock)
    :turn(limb, turn) => turned(copy grown, limb, turn)
    :prune(limb) => pruned(copy grown, limb)
  }
}

// Saved moves may have been edited by hand, so any that the rules refuse are left out.
pub fn replay(take start: Canopy, moves: [Move], stock: Stock) -> Canopy {
  claim never panics except ["deep recursion"]

  // It makes every move that's allowed, in order, however many there are.
  claim result == replayed(old start, moves, stock)
  claim move_rules.is_played_out(old start, moves, stock)

  // No game, however long, overdraws the stock or harms the ancient wood.
  claim if is_in_stock(old start, stock) { is_in_stock(result, stock) }
  claim if is_all_ancient(old start) { is_grown_from(old start, result) }

  spec first = start
  var grown = start
  for move in moves {
    spec before = grown
    grown = after(grown, move, stock) catch _ { continue }
    proof move_rules.spares_ancient_wood(first, before, move, stock, grown)
  }

  grown
}

fn with_tile(take grown: Canopy, tile: Tile, perch: Size, turn: Turn, stock: Stock) -> Canopy {
  claim if succeeds { placed(result, tile) <= stock.total(tile) }

  host = grown.limbs.get(perch) else fail Refusal.no_such_limb
  if stock.left(grown, tile) <= 0 { fail Refusal.none_left(tile) }
  if tile is :twig | :fork and not grown.is_tip(perch) { fail Refusal.not_a_tip }
  if tile is :leaves | :fruit and has_tile(host, tile) { fail Refusal.already_has(tile) }

  shoot = Limb { tree: host.tree, base: :limb(perch), wood: :twig, turn }
  match tile {
    :twig => grown.add(shoot)
    :fork => {
      grown.add(Limb { ..shoot, wood: :left_prong })
      grown.add(Limb { ..shoot, wood: :right_prong })
    }
    :leaves => grown.set_leaves(perch, true)
    :fruit => grown.set_fruit(perch, true)
  }

  grown
}

fn turned(take grown: Canopy, limb: Size, turn: Turn) -> Canopy {
  grown.turn_at(joint_of(grown, limb), turn)
  grown
}

// Pruning takes a limb's fruit first, then its leaves, and then the wood and all that's beyond it.
fn pruned(take grown: Canopy, limb: Size) -> Canopy {
  chosen = grown.limbs.get(limb) else fail Refusal.no_such_limb
  if not chosen.has_fruit and not chosen.has_leaves { return grown.cut_at(joint_of(grown, limb)) }
  if chosen.has_fruit { grown.set_fruit(limb, false) } else { grown.set_leaves(limb, false) }
  grown
}

// The perch that one of the player's limbs grows from.
fn joint_of(grown: Canopy, limb: Size) -> Size {
  chosen = grown.limbs.get(limb) else fail Refusal.no_such_limb
  if chosen.wood is :ancient(_) { fail Refusal.ancient_wood }
  chosen.parent() else fail Refusal.ancient_wood
}
