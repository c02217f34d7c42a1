// Which part of the grove is where on the screen.
import extra/gestures { Placement }
import ./rules/grove { Grove }
import ./rules/vector { Vector }

// The part of the window that no panel covers, in pixels.
pub data Clearing { left: F64 = 0.0, top: F64 = 0.0, width: F64 = 1.0, height: F64 = 1.0 }

// The first trunk is at 0, and the chameleon sleeps to the left of it.
const left = -150.0
const margin = 65.0

// Shows every trunk and spot, as large as the clearing allows.
pub fn fit(puzzle: Grove, clearing: Clearing) -> Placement {
  places = puzzle.trees.map(tree => F64(tree.x)) + puzzle.spots.map(spot => spot.center.x)
  right = (places.max() else 0.0) + margin
  scale = max(min(clearing.width / (right - left), clearing.height / grove.height), 0.1)
  Placement {
    x: clearing.left + (clearing.width - (left + right) * scale) / 2.0,
    y: clearing.top + (clearing.height - grove.height * scale) / 2.0,
    scale,
  }
}

pub fn point_under(camera: Placement, x: F64, y: F64) -> Vector {
  (across, down) = camera.point_under(x, y)
  Vector(across, down)
}
