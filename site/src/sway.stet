// Lets the drawn limbs spring toward the bends that the rules give them. No rule reads this.
import ./rules/canopy { Canopy }

data Spring { bend: F64, speed: F64 = 0.0 }

pub type Sway { springs: Map<Text, Spring> }

pub fn Sway.new() -> Sway { Sway { springs: Map() } }

const tension = 130.0
const friction = 9.0
const longest_tick = 0.01

// New wood starts curled by this many radians, and unfurls.
const first_curl = 0.7

pub fn Sway.advance(edit self, grown: Canopy, targets: [F64], seconds: F64) -> List<F64> {
  var moved = Map<Text, Spring>()
  for i, name in names(grown) {
    curl = if grown.limbs[i].wood is :ancient(_) { 0.0 } else { first_curl.copysign(-targets[i]) }
    spring = @springs.get(name) else Spring { bend: targets[i] + curl }
    moved[name] = spring.pulled_toward(targets[i], seconds)
  }

  @springs = moved
  @springs.values().map(spring => spring.bend)
}

fn Spring.pulled_toward(self, target: F64, seconds: F64) -> Spring {
  ticks = (seconds / longest_tick).ceil().to_int_clamped(low: 1)
  tick = seconds / F64(ticks)
  var bend = @bend, speed = @speed
  for _ in 0..ticks {
    speed += (tension * (target - bend) - friction * speed) * tick
    bend += speed * tick
  }

  Spring { bend, speed }
}

// Pruning renumbers limbs, so a spring is filed under the way from the trunk to its limb. Ancient
// wood comes first in the list, and keeps its numbers.
fn names(grown: Canopy) -> List<Text> {
  var found = List<Text>()
  for i, limb in grown.limbs {
    found.push(match (limb.base, limb.wood) {
      (:limb(parent), :twig) => "{found[parent]}t"
      (:limb(parent), :left_prong) => "{found[parent]}l"
      (:limb(parent), :right_prong) => "{found[parent]}r"
      else => "{i}"
    })
  }

  found
}
