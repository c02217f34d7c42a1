// Finds room on the screen for one label after another.
import ./area { Area }
import ./rules/vector { Vector }

// A label would like to sit beside a circle.
pub data Wish {
  half: Vector,
  center: Vector,
  radius: F64,
  // If a line joins it to a target, it may go anywhere.
  target: Vector? = none,
  // In a crowd, labels keep to the cells of a grid, so that no room is wasted between them.
  cell: Vector? = none,
  // This is an obstacle to this label alone.
  keeps_off: Area? = none,
}

// A label would go `cost` pixels out of its way to leave this in sight.
pub data Clutter { area: Area, cost: F64 }

pub type Room {
  pub readonly window: Area,
  pub readonly obstacles: List<Area>,
  pub readonly taken: List<Area> = [],
  clutter: List<Clutter>,
}
  // Each label is wholly in the window, and touches no obstacle and no other label.
  claim every label in @taken { label.is_within(@window) }
  claim every label in @taken {
    every other in @obstacles { label.is_clear_of(other) }
  }
  claim every i in 0..@taken.size {
    every j in 0..i { @taken[i].is_clear_of(@taken[j]) }
  }

pub fn Room.new(window: Area, obstacles: [Area], clutter: [Clutter]) -> Room {
  Room { window, obstacles, clutter }
}

// All of these are in pixels.
const margin = 1.5
const distances = [2.0, 8.0]
const line_step = 4.0

// A label at a corner wouldn't seem to belong to its circle.
const sides = [
  (0.0, -1.0), (0.0, 1.0), (-1.0, 0.0), (1.0, 0.0), (-0.5, -1.0), (0.5, -1.0), (-0.5, 1.0),
  (0.5, 1.0),
]

// For each step of a line that meets an obstacle, or runs under a label, which outweighs all else.
const crossed_line_cost = 15.0
const hidden_line_cost = 10_000.0

// Takes the best place that's free, if there is one.
pub fn Room.fit(edit self, wish: Wish) -> Area? {
  claim if result is some(place) {
    identical(@taken, old @taken + [place])
  } else {
    identical(self, old self)
  }

  claim if result is some(place) and wish.keeps_off is some(spared) { place.is_clear_of(spared) }

  // A label that has to stay by its circle does without a place, sooner than hide a line.
  var least = if wish.target is none { hidden_line_cost } else { F64.infinity() }
  var best: Area? = none
  for place in @places_for(wish) {
    distance = place.nearest_to(wish.center).distance_to(wish.center)
    if distance >= least or not @is_free(place) or not @is_free(place.grown_by(margin)) { continue }
    if wish.keeps_off is some(spared) and not place.is_clear_of(spared) { continue }
    cost = distance + @cost_of(place, wish)
    if cost < least { (best, least) = (place, cost) }
  }

  chosen = try best
  @taken.push(chosen)
  for dot in line_from(chosen, wish) {
    @clutter.push(Clutter { area: dot, cost: hidden_line_cost })
  }

  chosen
}

fn Room.places_for(self, wish: Wish) -> List<Area> {
  if wish.cell is some(cell) { return @cells(cell, wish.half) }
  var places = List<Area>()
  for distance in distances {
    for (x, y) in sides { places.push(@beside(wish, Vector(x, y), distance)) }
  }

  if wish.target is none { return places }
  places + @cells(Vector(@window.right / 24.0, @window.bottom / 96.0), wish.half)
}

// A place in the middle of each cell of a grid over the window. A cell is at least `least` in size.
fn Room.cells(self, least: Vector, half: Vector) -> List<Area> {
  columns = (@window.right / least.x).floor().to_int() else return []
  rows = (@window.bottom / least.y).floor().to_int() else return []
  List.filled_by(rows * columns, i => {
    across = (F64(i % columns) + 0.5) / F64(columns)
    down = (F64(i / columns) + 0.5) / F64(rows)
    area.around(Vector(across * @window.right, down * @window.bottom), half)
  })
}

// The place that's this far from the square round the circle, or as near as the window allows.
pub fn Room.beside(self, wish: Wish, side: Vector, distance: F64) -> Area {
  away = wish.half + Vector(1.0, 1.0) * (wish.radius + distance)
  centers = area.around(@window.center(), @window.half() - wish.half).grown_by(-2.0 * margin)
  area.around(centers.nearest_to(wish.center + Vector(side.x * away.x, side.y * away.y)), wish.half)
}

fn Room.is_free(self, place: Area) -> Bool {
  place.is_within(@window)
    and @obstacles.all(other => place.is_clear_of(other))
    and @taken.all(other => place.is_clear_of(other))
}

// Other things being equal, a label is centered over or under its circle.
fn Room.cost_of(self, place: Area, wish: Wish) -> F64 {
  line = line_from(place, wish)
  crossed = line.count(dot => @obstacles.any(other => not dot.is_clear_of(other)))
  hidden = line.count(dot => @taken.any(other => not dot.is_clear_of(other)))
  0.1 * place.center().distance_to(wish.center)
    + crossed_line_cost * F64(crossed)
    + hidden_line_cost * F64(hidden)
    + @clutter.sum(it => if place.is_clear_of(it.area) { 0.0 } else { it.cost })
}

fn line_from(place: Area, wish: Wish) -> List<Area> {
  end = wish.target else return []
  start = place.nearest_to(end)
  count = (start.distance_to(end) / line_step).to_int_clamped(1, 100)
  List.filled_by(
    count,
    i => area.around(end.mixed_with(start, F64(i) / F64(count)), Vector(2.0, 2.0)),
  )
}
