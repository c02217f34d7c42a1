// Turns a tool and a place in the grove into a move.
import ./rules/bending { Arc }
import ./rules/canopy { Canopy }
import ./rules/move_rules { is_outcome }
import ./rules/moves { Move, Stock, Tile, Turn, degrees_per_notch, max_turn }
import ./rules/vector { Vector }

pub table Tool | label: Str | tile: Tile? | is_aimed: Bool {
  twig         | "Twig"     | :twig       | true
  fork         | "Fork"     | :fork       | true
  leaves       | "Leaves"   | :leaves     | false
  fruit        | "Fruit"    | :fruit      | false
  turn         | "Turn"     | none        | true
  prune        | "Prune"    | none        | false
}

// Whether a grove with this stock has any use for the tool.
pub fn Tool.is_offered(self, stock: Stock) -> Bool {
  if @tile is some(tile) { return stock.total(tile) > 0 }
  self == :prune or stock.twigs > 0 or stock.forks > 0
}

// From a perch to the middle of the fruit that hangs on it.
pub const fruit_drop = Vector(0.0, 29.0)

// This close to a joint, the pointer's direction from it is mostly tremor.
const dead_zone = 20.0

// A tool that's poised over a limb. `slip` is how many degrees the wood points clockwise of the
// pointer, so that a limb doesn't jump when it's taken hold of.
pub data Grip { tool: Tool, limb: Size, turn: Turn = 0, slip: F64 = 0.0 }

pub fn Grip.new(grown: Canopy, tool: Tool, limb: Size) -> Grip {
  Grip {
    tool,
    limb,
    turn: if tool == :turn { grown.limbs[limb].turn.clamp(-max_turn, max_turn) } else { 0 },
  }
}

pub fn Grip.move(self) -> Move {
  if @tool.tile is some(tile) { return :place(tile, @limb, @turn) }
  if @tool == :turn { :turn(@limb, @turn) } else { :prune(@limb) }
}

// Where the keys leave the tool, once its move has turned `was` into `now`.
pub fn Grip.next_limb(self, was: Canopy, now: Canopy) -> Size {
  // It never strays into another tree.
  claim if is_outcome(was, @move(), now.limbs) {
    now.limbs.get(result) is some(next) and next.tree == was.limbs.get(@limb)?.tree
  }

  // It follows its branch out to new wood, or back to a cut, and otherwise stays put.
  claim if is_outcome(was, @move(), now.limbs) {
    if now.limbs.size > was.limbs.size {
      now.limbs.get(result)?.base == :limb(@limb)
    } else if now.limbs.size < was.limbs.size {
      was.limbs.get(@limb)?.base == :limb(result) and now.limbs.get(result) == was.limbs.get(result)
    } else {
      result == @limb
    }
  }

  if now.limbs.size > was.limbs.size { return now.limbs.size - 1 }
  if now.limbs.size == was.limbs.size { return @limb }
  was.limbs[@limb].parent() else panic("a bough can't be cut")
}

// The limbs that a tool can be pointed at. Some may still refuse it, and say why.
pub fn targets(grown: Canopy, tool: Tool) -> List<Size> {
  limbs = List.filled_by(grown.limbs.size, limb => Size(limb))
  limbs.filter(limb => tool is not :twig | :fork or grown.is_tip(limb))
}

// The grip on whatever is nearest to `point`, if that's within `radius`.
pub fn grip_near(grown: Canopy, arcs: [Arc], tool: Tool, point: Vector, radius: F64) -> Grip? {
  var nearest: Size? = none
  var least = radius
  for limb in targets(grown, tool) {
    for handle in handles(arcs[limb], tool, grown.limbs[limb].has_fruit) {
      if handle.distance_to(point) < least { (nearest, least) = (limb, handle.distance_to(point)) }
    }
  }

  var grip = Grip(grown, tool, try nearest)
  if tool == :turn {
    // A pointer that's too near the joint to have a direction counts as being on the limb.
    held_at = grip.bearing(grown, arcs, point) else grip.bearing(grown, arcs, arcs[grip.limb].end)
    if held_at is some(degrees) { grip.slip = F64(grip.turn) - degrees }
  }

  grip.aimed_at(grown, arcs, point)
}

fn handles(arc: Arc, tool: Tool, has_fruit: Bool) -> List<Vector> {
  if tool is :twig | :fork { return [arc.end] }
  var points = [0.3, 0.55, 0.8, 1.0].map(share => arc.point_at(share))
  if has_fruit { points.push(arc.end + fruit_drop) }
  points
}

pub fn Grip.aimed_at(self, grown: Canopy, arcs: [Arc], point: Vector) -> Grip {
  claim if @move().is_on_a_notch() { result.move().is_on_a_notch() }

  if not @tool.is_aimed { return self }
  degrees = @bearing(grown, arcs, point) else return self
  notches = ((degrees + @slip) / F64(degrees_per_notch)).round().to_int_clamped(-100, 100)
  Grip { ..self, turn: 0 }.nudged(notches)
}

pub fn Grip.nudged(self, notches: Int) -> Grip {
  claim if @move().is_on_a_notch() { result.move().is_on_a_notch() }

  Grip { ..self, turn: (@turn + notches * degrees_per_notch).clamp(-max_turn, max_turn) }
}

// Whether a player can point wood as this move does, by some presses of the arrow keys.
pub spec fn can_be_aimed(move: Move) -> Bool {
  match move {
    :place(_, limb, turn) | :turn(limb, turn) => any notches in -100..=100 {
      Grip { tool: :twig, limb }.nudged(notches).turn == turn
    }
    :prune(_) => true
  }
}

pub proof fn reaches_each_notch(move: Move) {
  claim can_be_aimed(move) == move.is_on_a_notch()

  if move is :place(_, limb, turn) | :turn(limb, turn) and move.is_on_a_notch() {
    prove Grip { tool: :twig, limb }.nudged(turn / degrees_per_notch).turn == turn
  }
}

// The direction of a point from the joint that's being aimed, in degrees clockwise from straight
// on.
fn Grip.bearing(self, grown: Canopy, arcs: [Arc], point: Vector) -> F64? {
  host = arcs[if @tool == :turn { try grown.limbs[@limb].parent() } else { @limb }]
  offset = point - host.end
  if offset.length() < dead_zone { return none }
  offset.rotated(-host.end_heading()).heading().to_degrees()
}
