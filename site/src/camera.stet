// Which part of the grove is where on the screen.
import extra/gestures { Placement }
import ./area { Area }
import ./rules/grove { Grove }
import ./rules/vector { Vector }

// The part of the window that no panel covers, in pixels.
pub data Clearing { left: F64 = 0.0, top: F64 = 0.0, width: F64 = 1.0, height: F64 = 1.0 }

pub fn Clearing.middle(self) -> Vector { Vector(@left + @width / 2.0, @top + @height / 2.0) }

// The first trunk is at 0, and the chameleon sleeps to the left of it.
const left = -155.0
const margin = 80.0

fn right_edge(puzzle: Grove) -> F64 {
  places = puzzle.trees.map(tree => F64(tree.x)) + puzzle.spots.map(spot => spot.center.x)
  (places.max() else 0.0) + margin
}

// Shows every trunk and spot, as large as the clearing allows.
pub fn fit(puzzle: Grove, clearing: Clearing) -> Placement {
  right = right_edge(puzzle)
  scale = max(min(clearing.width / (right - left), clearing.height / grove.height), 0.1)
  Placement {
    x: clearing.left + (clearing.width - (left + right) * scale) / 2.0,
    y: clearing.top + (clearing.height - grove.height * scale) / 2.0,
    scale,
  }
}

// Whether all that `fit` shows is in the window, to within a pixel.
pub fn shows_whole(camera: Placement, puzzle: Grove, window: Area) -> Bool {
  [Vector(left, 0.0), Vector(right_edge(puzzle), grove.height)].all(corner => {
    at = pixel_of(camera, corner)
    window.nearest_to(at).distance_to(at) < 1.0
  })
}

pub fn pixel_of(camera: Placement, place: Vector) -> Vector {
  Vector(camera.x, camera.y) + place * camera.scale
}

pub fn point_under(camera: Placement, x: F64, y: F64) -> Vector {
  (across, down) = camera.point_under(x, y)
  Vector(across, down)
}

// Slides the camera back, if the middle of the clearing has left the grove and all that has grown
// out of it.
pub fn kept_on_grove(
  camera: Placement,
  puzzle: Grove,
  perches: [Vector],
  clearing: Clearing,
) -> Placement {
  middle = clearing.middle()
  focus = point_under(camera, middle.x, middle.y)
  var low = Vector(left, 0.0), high = Vector(right_edge(puzzle), grove.height)
  for perch in perches {
    low = Vector(min(low.x, perch.x), min(low.y, perch.y))
    high = Vector(max(high.x, perch.x), max(high.y, perch.y))
  }

  Placement {
    x: middle.x - focus.x.clamp(low.x, high.x) * camera.scale,
    y: middle.y - focus.y.clamp(low.y, high.y) * camera.scale,
    scale: camera.scale,
  }
}
