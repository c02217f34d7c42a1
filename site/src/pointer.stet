// What a mouse or a finger does on the canvas.
import extra/gestures
import ./aiming { Grip }
import ./camera
import ./game
import ./hand
import ./lens
import ./outing
import ./rules/bending { Arc }
import ./rules/vector { Vector }

// A limb can be gripped from this far away, in millimeters or in pixels, whichever is further.
const grip_mm = 70.0
const grip_pixels = 30.0

var pointers = gestures.Pointers.new()
var is_using_tool = false
pub live is_down = @pointers.count() > 0

// Where the limbs were when one was gripped. Aiming goes by these, so it doesn't chase the sag.
var arcs: List<Arc> = []

fn place_of(event: PointerEvent) -> Vector { camera.point_under(lens.placement, event.x, event.y) }

fn grip_under(event: PointerEvent) -> Grip? {
  if game.mode != :playing { return none }
  radius = max(grip_mm, grip_pixels / lens.placement.scale)
  @arcs = bending.lay_out(game.grown, outing.bends())
  aiming.grip_near(game.grown, @arcs, hand.tool, place_of(event), radius)
}

// A tap on a limb uses the tool, and so does a drag that aims wood. Any other drag moves the
// camera.
pub fn press(event: PointerEvent) {
  if event.button != 0 { return }
  @pointers.press(event)
  hand.let_go()
  if @pointers.count() > 1 { return }
  hand.point(grip_under(event))
  hand.take_hold()
  @is_using_tool = hand.grip is not none
}

pub fn move(event: PointerEvent) {
  // There's no motion until the pointer has gone further than a tremor would take it.
  motion = @pointers.move(event)
  if motion is not none and not hand.tool.is_aimed {
    hand.let_go()
    @is_using_tool = false
  }

  if not @is_down {
    // If something is held now, the keyboard has it.
    if not hand.is_holding { hand.point(grip_under(event)) }
  } else if hand.is_holding {
    hand.point(hand.grip?.aimed_at(game.grown, @arcs, place_of(event)))
  } else if motion is some(drag) and (drag.pointer_count > 1 or not @is_using_tool) {
    lens.follow(drag)
  }
}

pub fn lift(event: PointerEvent) {
  if not @is_down { return }
  was_tap = @pointers.lift(event)
  if was_tap and not @is_using_tool { hand.miss() } else { hand.finish() }
}

pub fn cancel(event: PointerEvent) {
  @pointers.cancel(event)
  hand.let_go()
}

pub fn turn_wheel(event: PointerEvent) {
  event.prevent_default()
  lens.follow(gestures.wheel(event, always_zooms: true))
}

pub fn leave() {
  if not hand.is_holding { hand.point(none) }
}
