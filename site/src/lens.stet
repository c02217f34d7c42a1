// Where the camera is.
import extra/gestures { Motion, Placement }
import ./camera { Clearing }
import ./game
import ./rules/bending
import ./rules/trip
import ./rules/vector { Vector }

// These are multiples of the scale that just fits the grove.
const least_zoom = 0.7
const most_zoom = 4.0

// The tool's ring takes this much room round a perch.
const cursor_mm = 14.0

pub var clearing = Clearing {}
var adjusted: Placement? = none

live perches = bending.pose(game.grown, trip.home).map(arc => arc.end)
live fitted = camera.fit(game.settled, @clearing)
pub live placement = @adjusted else @fitted
pub live can_zoom_in = @placement.scale < @fitted.scale * most_zoom

task refit {
  restart on game.number, game.own_id, @clearing

  @adjusted = none
}

pub fn resize(measured: Clearing) { @clearing = measured }

pub fn follow(motion: Motion) {
  var moved = copy @placement
  moved.follow(motion, min_scale: @fitted.scale * least_zoom, max_scale: @fitted.scale * most_zoom)
  @adjusted = camera.kept_on_grove(moved, game.settled, @perches, @clearing)
}

pub fn pan(arrow: KeyEvent) {
  if gestures.key(arrow, @clearing.width, @clearing.height) is some(motion) { follow(motion) }
}

pub fn bring_into_view(perch: Size) { show(@perches[perch]) }

// Centers the camera on a place, unless that's in plain sight already.
pub fn show(place: Vector) {
  middle = @clearing.middle()
  slide = middle - Vector(@placement.x, @placement.y) - place * @placement.scale
  margin = cursor_mm * @placement.scale
  if slide.x.abs() + margin > @clearing.width / 2.0
      or slide.y.abs() + margin > @clearing.height / 2.0 {
    follow(Motion { x: middle.x, y: middle.y, dx: slide.x, dy: slide.y })
  }
}

// A factor of 0 shows the whole grove again.
pub fn zoom(factor: F64) {
  middle = @clearing.middle()
  if factor == 0.0 {
    @adjusted = none
  } else {
    follow(Motion { x: middle.x, y: middle.y, scale: factor })
  }
}
