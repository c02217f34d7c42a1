// Which part of the grove is where on the screen.
import extra/gestures { Placement }
import ./area { Area }
import ./rules/bending
import ./rules/grove { Grove }
import ./rules/vector { Vector }

// The part of the window that no panel covers, in pixels.
pub data Clearing { left: F64 = 0.0, top: F64 = 0.0, width: F64 = 1.0, height: F64 = 1.0 }

pub fn Clearing.middle(self) -> Vector { Vector(@left + @width / 2.0, @top + @height / 2.0) }

// The first trunk is at 0, and the chameleon sleeps to the left of it.
const sleeping_room = -155.0

// These are left round each kind of thing.
const trunk_margin = 80.0
const ring_margin = Vector(80.0, 44.0)
const wood_margin = Vector(15.0, 15.0)

// The widest grove needs about 0.075 on a small phone that's on its side.
const least_scale = 0.05

// The top left and bottom right of all the trunks, spots and ancient wood.
fn corners(puzzle: Grove) -> (Vector, Vector) {
  var places: List<Vector> = [Vector(sleeping_room, 0.0)]
  for tree in puzzle.trees {
    places.push(Vector(F64(tree.x) + trunk_margin, grove.height))
  }

  for spot in puzzle.spots {
    places.extend([spot.center - ring_margin, spot.center + ring_margin])
  }

  for arc in bending.unbent(puzzle.start) {
    places.extend([arc.end - wood_margin, arc.end + wood_margin])
  }

  whole = area.holding(places)
  (Vector(whole.left, whole.top), Vector(whole.right, whole.bottom))
}

// Shows them all, as large as the clearing allows.
pub fn fit(puzzle: Grove, clearing: Clearing) -> Placement {
  (low, high) = corners(puzzle)
  size = high - low
  scale = max(min(clearing.width / size.x, clearing.height / size.y), least_scale)
  Placement {
    x: clearing.left + (clearing.width - (low.x + high.x) * scale) / 2.0,
    y: clearing.top + (clearing.height - (low.y + high.y) * scale) / 2.0,
    scale,
  }
}

// Whether all that `fit` shows is in the window, to within a pixel.
pub fn shows_whole(camera: Placement, puzzle: Grove, window: Area) -> Bool {
  (low, high) = corners(puzzle)
  [low, high].all(corner => {
    at = pixel_of(camera, corner)
    window.nearest_to(at).distance_to(at) < 1.0
  })
}

pub fn pixel_of(camera: Placement, place: Vector) -> Vector {
  Vector(camera.x, camera.y) + place * camera.scale
}

pub fn point_under(camera: Placement, x: F64, y: F64) -> Vector {
  (across, down) = camera.point_under(x, y)
  Vector(across, down)
}

// Slides the camera back, if the middle of the clearing has left the grove and all that has grown
// out of it.
pub fn kept_on_grove(
  camera: Placement,
  puzzle: Grove,
  perches: [Vector],
  clearing: Clearing,
) -> Placement {
  middle = clearing.middle()
  focus = point_under(camera, middle.x, middle.y)
  var (low, high) = corners(puzzle)
  for perch in perches {
    low = Vector(min(low.x, perch.x), min(low.y, perch.y))
    high = Vector(max(high.x, perch.x), max(high.y, perch.y))
  }

  Placement {
    x: middle.x - focus.x.clamp(low.x, high.x) * camera.scale,
    y: middle.y - focus.y.clamp(low.y, high.y) * camera.scale,
    scale: camera.scale,
  }
}
