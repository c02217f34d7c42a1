// What a mouse or a finger does on the canvas.
import ./aiming { Grip }
import ./camera
import ./game
import ./hand
import ./lens
import ./outing
import ./rules/bending { Arc }
import ./rules/vector { Vector }

// A limb can be gripped from this far away, in millimeters or in pixels, whichever is further.
const grip_mm = 70.0
const grip_pixels = 30.0

// Where the limbs were when one was gripped. Aiming goes by these, so it doesn't chase the sag.
var arcs: List<Arc> = []

fn place_of(event: PointerEvent) -> Vector { camera.point_under(lens.placement, event.x, event.y) }

fn grip_under(event: PointerEvent) -> Grip? {
  radius = max(grip_mm, grip_pixels / lens.placement.scale)
  @arcs = bending.lay_out(game.grown, outing.bends())
  aiming.grip_near(game.grown, @arcs, hand.tool, place_of(event), radius)
}

pub fn press(event: PointerEvent) {
  if event.button != 0 { return }
  hand.let_go()
  hand.point(grip_under(event))
  if hand.grip is none { hand.miss() } else { hand.take_hold() }
}

pub fn move(event: PointerEvent) {
  if hand.is_holding {
    hand.point(hand.grip?.aimed_at(game.grown, @arcs, place_of(event)))
  } else {
    hand.point(grip_under(event))
  }
}

pub fn lift() { hand.finish() }
pub fn cancel() { hand.let_go() }

pub fn leave() {
  if not hand.is_holding { hand.point(none) }
}
