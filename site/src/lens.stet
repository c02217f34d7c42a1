// Where the camera is.
import extra/gestures { Motion, Placement }
import ./camera { Clearing }
import ./game
import ./rules/bending
import ./rules/trip

// These are multiples of the scale that just fits the grove.
const least_zoom = 0.7
const most_zoom = 4.0

pub var clearing = Clearing {}
var adjusted: Placement? = none

live perches = bending.pose(game.grown, trip.home).map(arc => arc.end)
live fitted = camera.fit(game.puzzle, @clearing)
pub live placement = @adjusted else @fitted
pub live can_zoom_in = @placement.scale < @fitted.scale * most_zoom

task refit {
  restart on game.number, @clearing

  @adjusted = none
}

pub fn resize(measured: Clearing) { @clearing = measured }

pub fn follow(motion: Motion) {
  var moved = copy @placement
  moved.follow(motion, min_scale: @fitted.scale * least_zoom, max_scale: @fitted.scale * most_zoom)
  @adjusted = camera.kept_on_grove(moved, game.puzzle, @perches, @clearing)
}

// A factor of 0 shows the whole grove again.
pub fn zoom(factor: F64) {
  middle = @clearing.middle()
  if factor == 0.0 {
    @adjusted = none
  } else {
    follow(Motion { x: middle.x, y: middle.y, scale: factor })
  }
}
