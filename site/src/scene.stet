// Paints one frame of everything that moves, from back to front.
import browser
import ./aiming { Grip }
import ./game
import ./hand
import ./lens
import ./paint/brush { Pen }
import ./paint/chameleon
import ./paint/colors
import ./paint/crossings
import ./paint/cursor
import ./paint/limbs
import ./paint/spots
import ./rules/bending { Arc }
import ./rules/trip

pub fn paint(pen: Pen, seconds: F64) {
  arcs = bending.pose(hand.shown, trip.home)
  for i, spot in game.puzzle.spots {
    spots.paint_ring(pen, spot, hand.findings.statuses[i], seconds)
  }

  limbs.paint(pen, hand.shown, arcs, game.puzzle.trees, seconds)
  chameleon.paint(pen, chameleon.Figure { place: arcs[trip.home].end }, seconds)
  paint_grip(pen, arcs)
  crossings.paint(pen, hand.shown, hand.findings.crossings, max(1.0, 0.85 / lens.placement.scale))
  for spot in game.puzzle.spots {
    if spot.treat == :flies { spots.paint_flies(pen, spot, spots.swarm_size, seconds) }
  }
}

fn paint_grip(pen: Pen, arcs: [Arc]) {
  grip = hand.grip else return
  for perch in perches_in_hand(grip) {
    if hand.findings.crossings.any(crossing => crossing.gap.from == perch) { continue }
    crossings.paint_sag(pen, hand.shown, bending.pose(hand.shown, perch), perch, "#3f5f78")
  }

  if hand.is_holding { return }
  tree = game.puzzle.trees[game.grown.limbs[grip.limb].tree]
  cursor.paint(pen, grip, game.grown, hand.preview, arcs, colors.of(tree.species))
}

// The perches whose sag the player wants to see, which are the new ones if wood is being grown.
fn perches_in_hand(grip: Grip) -> List<Size> {
  if grip.tool == :prune { return [] }
  (before, after) = (game.grown.limbs.size, hand.shown.limbs.size)
  if after > before { List.filled_by(after - before, i => Size(before + i)) } else { [grip.limb] }
}
