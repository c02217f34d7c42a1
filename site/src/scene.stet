// Paints one frame of everything that moves, from back to front.
import browser
import ./aiming { Grip }
import ./area { Area }
import ./game
import ./hand
import ./labels { Screen }
import ./lens
import ./maker
import ./outing
import ./paint/brush { Pen }
import ./paint/chameleon
import ./paint/colors
import ./paint/crossings
import ./paint/cursor
import ./paint/lettering
import ./paint/limbs
import ./paint/marking
import ./paint/petals
import ./paint/spots
import ./posture
import ./rules/bending { Arc }
import ./rules/vector { Vector }

var window_area = Area {}
var panels: List<Area> = []

live is_inviting = game.own is none
  and game.number == 0
  and game.is_untouched
  and hand.grip is none
  and outing.stroll is none

live screen = Screen { lens: lens.placement, window: @window_area, panels: @panels }

live laid_labels = if hand.is_holding or game.mode == :making or not game.is_won {
  labels.lay_out(game.puzzle, hand.shown, hand.findings, @is_inviting, @screen)
} else {
  []
}

pub fn set_bounds(whole: Area, covered: [Area]) { (@window_area, @panels) = (whole, covered) }

pub fn paint(pen: Pen, arcs: [Arc], seconds: F64) {
  if game.is_won and game.mode == :playing {
    for tree in game.puzzle.trees { petals.paint(pen, tree, seconds) }
  }

  if game.mode == :making { marking.paint_room(pen, maker.shown.layout) }
  for i, spot in game.puzzle.spots {
    spots.paint_ring(pen, spot, hand.findings.statuses[i], seconds)
  }

  limbs.paint(pen, hand.shown, arcs, game.puzzle.trees, seconds)
  lettering.paint_lines(pen, @laid_labels, lens.placement)
  paint_ghosts(pen)
  if @is_inviting { paint_invitation(pen, arcs[labels.first_bud].end, seconds) }
  chameleon.paint(pen, outing.figure, seconds)
  if game.mode == :making { paint_choice(pen, arcs) } else { paint_grip(pen, arcs) }
  paint_swarms(pen, seconds)
  lettering.paint_labels(pen, @laid_labels, lens.placement)
}

fn paint_ghosts(pen: Pen) {
  for i, spot in game.puzzle.spots {
    perch = hand.findings.perches[i] else continue
    loaded = bending.pose(hand.shown, perch)
    crossings.paint_sag(pen, hand.shown, loaded, perch, spots.ink(spot.treat))
  }

  for crossing in hand.findings.crossings { crossings.paint(pen, hand.shown, crossing) }
}

// Shows a newcomer which bud to begin with.
fn paint_invitation(pen: Pen, bud: Vector, seconds: F64) {
  brush.circle(pen, bud, 15.0 + 3.0 * (seconds * 4.0).sin())
  brush.stroke(pen, 2.5, lettering.ink(:invitation))
}

fn paint_swarms(pen: Pen, seconds: F64) {
  for i, spot in game.puzzle.spots {
    if spot.treat != :flies { continue }
    meal = posture.meal_at(outing.stroll?.share_enjoyed(i) else 0.0)
    spots.paint_swarm(pen, spot, meal, outing.figure, seconds)
  }
}

fn paint_choice(pen: Pen, arcs: [Arc]) {
  if maker.chosen is :stem(perch) { paint_reach(pen, perch) }
  marking.paint_choice(pen, maker.handle, maker.shown.layout, arcs)
}

// A perch that a crossing leaves from has its reach painted already.
fn paint_reach(pen: Pen, perch: Size) {
  if hand.findings.crossings.any(crossing => crossing.gap.from == perch) { return }
  crossings.paint_reach(pen, hand.shown, bending.pose(hand.shown, perch), perch, "#3f5f78")
}

fn paint_grip(pen: Pen, arcs: [Arc]) {
  grip = hand.grip else return
  for perch in perches_in_hand(grip) { paint_reach(pen, perch) }
  if hand.is_holding { return }
  tree = game.puzzle.trees[game.grown.limbs[grip.limb].tree]
  cursor.paint(pen, grip, game.grown, hand.preview, arcs, colors.of(tree.species))
}

// The perches whose sag the player wants to see, which are the new ones if wood is being grown.
fn perches_in_hand(grip: Grip) -> List<Size> {
  if grip.tool == :prune { return [] }
  (before, after) = (game.grown.limbs.size, hand.shown.limbs.size)
  if after > before { List.filled_by(after - before, i => Size(before + i)) } else { [grip.limb] }
}
