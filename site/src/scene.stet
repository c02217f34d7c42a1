// Paints one frame of everything that moves, from back to front.
import browser
import ./game
import ./hand
import ./paint/brush { Pen }
import ./paint/chameleon
import ./paint/colors
import ./paint/cursor
import ./paint/limbs
import ./rules/bending
import ./rules/trip

pub fn paint(pen: Pen, seconds: F64) {
  arcs = bending.pose(hand.shown, trip.home)
  limbs.paint(pen, hand.shown, arcs, game.puzzle.trees, seconds)
  chameleon.paint(pen, chameleon.Figure { place: arcs[trip.home].end }, seconds)
  if hand.grip is some(grip) and not hand.is_holding {
    tree = game.puzzle.trees[game.grown.limbs[grip.limb].tree]
    cursor.paint(pen, grip, game.grown, hand.preview, arcs, colors.of(tree.species))
  }
}
