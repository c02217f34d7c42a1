// What a mouse or a finger does on the canvas.
import browser
import extra/gestures
import ./aiming { Grip }
import ./camera
import ./game
import ./hand
import ./handles
import ./lens
import ./maker
import ./outing
import ./rules/bending { Arc }
import ./rules/trip
import ./rules/vector { Vector }

// A limb can be gripped from this far away, in millimeters or in pixels, whichever is further.
const grip_mm = 70.0
const grip_pixels = 30.0

// The maker's parts are everywhere, so they leave more of the sky for moving the view.
const handle_mm = 30.0
const handle_pixels = 20.0

var pointers = gestures.Pointers.new()
var is_using_tool = false
pub live is_down = @pointers.count() > 0

// Where the limbs were when one was gripped. Aiming goes by these, so it doesn't chase the sag.
var arcs: List<Arc> = []

// Where one of the maker's handles was taken hold of.
var pressed_at = Vector {}

fn place_of(event: PointerEvent) -> Vector { camera.point_under(lens.placement, event.x, event.y) }

fn grip_under(event: PointerEvent) -> Grip? {
  if game.mode != :playing { return none }
  radius = max(grip_mm, grip_pixels / lens.placement.scale)
  @arcs = bending.lay_out(game.grown, outing.bends())
  aiming.grip_near(game.grown, @arcs, hand.tool, place_of(event), radius)
}

// A tap on a limb uses the tool, and so does a drag that aims wood. Any other drag moves the
// camera.
pub fn press(event: PointerEvent) {
  if event.button != 0 { return }
  @pointers.press(event)
  hand.let_go()
  maker.let_go()
  if @pointers.count() > 1 { return }
  if game.mode == :making { take_handle(event) }
  hand.point(grip_under(event))
  hand.take_hold()
  @is_using_tool = hand.grip is not none or maker.is_holding
}

fn take_handle(event: PointerEvent) {
  // A finger comes down before a field has reported what was typed, and mustn't take its part away.
  is_typing = document.query_selector(".fields input[type=number]:focus") is not none
  if is_typing and (event.touch or event.pen) { return Window.focus("canopy") }

  @pressed_at = place_of(event)
  radius = max(handle_mm, handle_pixels / lens.placement.scale)
  drawn = bending.pose(game.grown, trip.home)
  found = handles.near(maker.made.layout, drawn, @pressed_at, radius, maker.chosen)
  if found is some(handle) { maker.take_hold(handle) }
}

pub fn move(event: PointerEvent) {
  // There's no motion until the pointer has gone further than a tremor would take it.
  motion = @pointers.move(event)
  if motion is not none and game.mode == :playing and not hand.tool.is_aimed {
    hand.let_go()
    @is_using_tool = false
  }

  if not @is_down {
    // If something is held now, the keyboard has it.
    if not hand.is_holding { hand.point(grip_under(event)) }
  } else if maker.is_holding {
    if motion is not none { maker.drag(place_of(event) - @pressed_at) }
  } else if hand.is_holding {
    hand.point(hand.grip?.aimed_at(game.grown, @arcs, place_of(event)))
  } else if motion is some(drag) and (drag.pointer_count > 1 or not @is_using_tool) {
    lens.follow(drag)
  }
}

pub fn lift(event: PointerEvent) {
  if not @is_down { return }
  was_tap = @pointers.lift(event)
  match game.mode {
    :playing => if was_tap and not @is_using_tool { hand.miss() } else { hand.finish() }
    :making => maker.finish()
    :watching => {}
  }
}

pub fn cancel(event: PointerEvent) {
  @pointers.cancel(event)
  hand.let_go()
  maker.let_go()
}

pub fn turn_wheel(event: PointerEvent) {
  event.prevent_default()
  lens.follow(gestures.wheel(event, always_zooms: true))
}

pub fn leave() {
  if not hand.is_holding { hand.point(none) }
}
