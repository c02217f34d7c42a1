// An answer is a winning canopy, kept as the moves that grow it with no tinkering.
import ./canopy { Canopy, Limb }
import ./design { Layout }
import ./design_rules
import ./limits { largest_stock }
import ./move_rules { places_last }
import ./moves { Move, Shortage }
import ./trip

// The stock may have been larger when a move was made, so it has no say in what the move grew. It
// only has to cover what's left on the trees.
pub fn grown_by(layout: Layout, played: [Move]) -> Canopy {
  moves.replay(layout.start(), played, largest_stock)
}

pub fn shortage(layout: Layout, played: [Move]) -> Shortage? {
  layout.stock.shortage(grown_by(layout, played))
}

pub fn tiles_after(layout: Layout, played: [Move]) -> Int {
  moves.tile_count(grown_by(layout, played))
}

pub fn wins(layout: Layout, played: [Move]) -> Bool {
  trip.round_trip(grown_by(layout, played), layout.spots()) is not none
}

// A list isn't an answer, even if it wins, if a move is wasted, is refused or can't be aimed.
pub fn is_answer(layout: Layout, played: [Move]) -> Bool {
  grown = grown_by(layout, played)
  played == moves_between(layout.start(), grown)
    and played.all(move => move.is_on_a_notch())
    and layout.stock.shortage(grown) is none
    and trip.round_trip(grown, layout.spots()) is not none
}

// An answer never has more on the trees along the way than its own stock allows.
pub proof fn is_playable_from_stock(layout: Layout, answer: [Move]) {
  require design_rules.is_fair_stock(layout)
  claim if is_answer(layout, answer) returns true {
    if moves.replay(layout.start(), answer, layout.stock) returns grown {
      grown == grown_by(layout, answer)
    }
  }

  if is_answer(layout, answer) returns true and layout.start() returns start {
    if moves.replay(start, answer, layout.stock) returns tight
        and moves.replay(start, answer, largest_stock) returns grown {
      prove tight == move_rules.replayed(start, answer, layout.stock)
      prove move_rules.is_in_stock(grown, layout.stock)
      move_rules.needs_no_spare_tiles(start, answer, layout.stock, largest_stock)
    }
  }
}

// The moves that lead straight to the same canopy, with its limbs in the same order. Whatever has
// to come off goes first, so that it's back in stock.
pub fn direct(layout: Layout, played: [Move]) -> List<Move> {
  moves_between(layout.start(), grown_by(layout, played))
}

fn moves_between(start: Canopy, grown: Canopy) -> List<Move> {
  claim places_last(result)

  var cuts = List<Move>(), wood = List<Move>(), trimmings = List<Move>()
  for i, limb in grown.limbs {
    var has_leaves = start.limbs.get(i)?.has_leaves == true
    var has_fruit = start.limbs.get(i)?.has_fruit == true

    // Pruning takes fruit before leaves, so it may have to be hung again.
    loses_leaves = has_leaves and not limb.has_leaves
    if has_fruit and (loses_leaves or not limb.has_fruit) {
      cuts.push(:prune(i))
      has_fruit = false
    }

    if loses_leaves { cuts.push(:prune(i)) }
    if growing(limb) is some(move) { wood.push(move) }
    if limb.has_leaves and not has_leaves { trimmings.push(:place(:leaves, i, 0)) }
    if limb.has_fruit and not has_fruit { trimmings.push(:place(:fruit, i, 0)) }
  }

  cuts + wood + trimmings
}

// A fork's right prong comes with its left.
fn growing(limb: Limb) -> Move? {
  match limb.wood {
    :twig => Move.place(:twig, try limb.parent(), limb.turn)
    :left_prong => Move.place(:fork, try limb.parent(), limb.turn)
    :right_prong | :ancient(_) => none
  }
}
