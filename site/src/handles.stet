// Turns a drag or an arrow key in the maker into an edit.
import ./parts
import ./rules/bending { Arc }
import ./rules/design { Layout, Ring, Stem }
import ./rules/edits { Edit, Part }
import ./rules/moves
import ./rules/trip { spot_radius }
import ./rules/vector { Vector }

// A place to take hold of a part. A bough slides by its `middle`, and any limb swings by its `end`.
pub type Handle = trunk(Size) | ring(Size) | middle(Size) | end(Size)

pub fn of(part: Part) -> Handle {
  match part {
    :tree(number) => :trunk(number)
    :stem(number) => :end(number)
    :ring(number) => :ring(number)
  }
}

pub fn Handle.part(self) -> Part {
  match self {
    :trunk(number) => :tree(number)
    :middle(number) | :end(number) => :stem(number)
    :ring(number) => :ring(number)
  }
}

// In the order that the arrow keys visit them.
pub fn all(layout: Layout) -> List<Handle> {
  var found = List<Handle>()
  for part in parts.all(layout) {
    if part is :stem(number) and number != trip.home and layout.stems[number].root is :trunk(..) {
      found.push(:middle(number))
    }

    found.push(of(part))
  }

  found
}

// A trunk's handle is drawn a little below its name.
const trunk_handle_down = 85.0

pub fn Handle.place(self, layout: Layout, arcs: [Arc]) -> Vector {
  match self {
    :trunk(number) => Vector(F64(layout.trees[number].x), trunk_handle_down)
    :ring(number) => layout.rings[number].center()
    :middle(number) => arcs[number].point_at(0.4)
    :end(number) => arcs[number].end
  }
}

// The nearest handle, if that's within `radius`. Where they crowd, the chosen part is favored.
pub fn near(layout: Layout, arcs: [Arc], point: Vector, radius: F64, chosen: Part) -> Handle? {
  var nearest: Handle? = none
  var least = radius
  for handle in all(layout) {
    distance = handle.distance_to(point, layout, arcs)
    weighed = if handle.part() == chosen { distance / 2.0 } else { distance }
    if distance < radius and weighed < least { (nearest, least) = (handle, weighed) }
  }

  nearest
}

// All of a trunk, a ring's outline and a limb's wood can be taken hold of too.
fn Handle.distance_to(self, point: Vector, layout: Layout, arcs: [Arc]) -> F64 {
  direct = @place(layout, arcs).distance_to(point)
  match self {
    :trunk(number) => (point.x - F64(layout.trees[number].x)).abs()
    :ring(_) => min(direct, (direct - spot_radius).abs())
    :middle(number) => distance_to_wood(arcs[number], [0.2, 0.3, 0.4, 0.5, 0.6], point)
    :end(number) if layout.stems[number].root is :limb(_) =>
      distance_to_wood(arcs[number], [0.3, 0.55, 0.8, 1.0], point)
    :end(number) => distance_to_wood(arcs[number], [0.85, 1.0], point)
  }
}

fn distance_to_wood(arc: Arc, shares: [F64], point: Vector) -> F64 {
  var least = F64.infinity()
  for share in shares { least = min(least, arc.point_at(share).distance_to(point)) }
  least
}

// The part moves as far as the pointer has, so it doesn't jump, and doesn't chase its own sag.
pub fn Handle.dragged(self, layout: Layout, by: Vector) -> Edit {
  if self is not :end(number) { return @shifted(layout, whole(by.x), whole(by.y)) }
  (stem, arc) = (layout.stems[number], bending.unbent(layout.start())[number])
  var start = copy arc.start
  if stem.root is :trunk(tree, _) {
    // A bough that's dragged across its trunk leaves the other side.
    middle = F64(layout.trees[tree].x)
    start.x = middle + (start.x - middle).copysign(arc.end.x + by.x - middle)
  }

  behind = arc.heading - F64(stem.turn).to_radians()
  span = arc.end + by - start
  turn = whole(span.rotated(-behind).heading().to_degrees())
  :set_stem(number, Stem { ..stem, turn, length: whole(span.length()) })
}

// No screen is a kilometer wide.
fn whole(number: F64) -> Int { number.round().to_int_clamped(-1_000_000, 1_000_000) }

const mm_per_press = 10

// One press of an arrow key, where `right` and `down` are -1, 0 or 1.
pub fn Handle.nudged(self, layout: Layout, right: Int, down: Int) -> Edit {
  match self {
    :end(number) => {
      stem = layout.stems[number]
      turn = stem.turn + right * moves.degrees_per_notch
      :set_stem(number, Stem { ..stem, turn, length: stem.length - down * mm_per_press })
    }
    :middle(number) if right != 0 => {
      stem = layout.stems[number]
      :set_stem(number, Stem { ..stem, turn: stem.turn.abs() * right })
    }
    else => @shifted(layout, right * mm_per_press, down * mm_per_press)
  }
}

fn Handle.shifted(self, layout: Layout, right: Int, down: Int) -> Edit {
  match @part() {
    :tree(number) => :move_tree(number, i32(layout.trees[number].x + right))
    :ring(number) => {
      ring = layout.rings[number]
      :set_ring(number, Ring { ..ring, x: ring.x + right, y: ring.y + down })
    }
    :stem(number) => {
      stem = layout.stems[number]
      :trunk(tree, was) = stem.root else panic("only a bough has a handle in its middle")
      :set_stem(number, Stem { ..stem, root: :trunk(tree, was + down) })
    }
  }
}
