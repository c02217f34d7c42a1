// How the chameleon holds itself and what color it is, given what it's doing.
import ./paint/chameleon { Figure, calm_hue }
import ./rules/trip { Treat }
import ./rules/vector { Vector }
import ./walk { Footing }

pub table Mood | hue: F64 | gloom: F64 | drowse: F64 {
  calm         | calm_hue | 0.0        | 0.0
  hunting      | 95.0     | 0.0        | 0.0
  basking      | 22.0     | 0.0        | 1.0
  glum         | 200.0    | 1.0        | 0.0
  delighted    | 325.0    | 0.0        | 0.0
}

pub fn mood_for(treat: Treat) -> Mood {
  if treat == :flies { :hunting } else { :basking }
}

const stride_per_mm = 0.13

// Puts its feet in place at once, and lets the rest of it catch up.
pub fn follow(edit figure: Figure, footing: Footing, mood: Mood, seconds: F64) {
  figure.stride += figure.place.distance_to(footing.place) * stride_per_mm
  figure.place = footing.place
  figure.straddle = footing.straddle
  figure.hue = eased(figure.hue, mood.hue, seconds * 2.0)
  figure.gloom = eased(figure.gloom, mood.gloom, seconds * 2.0)
  figure.drowse = eased(figure.drowse, mood.drowse, seconds * 3.0)
  face(edit figure, footing.direction, seconds)
}

fn face(edit figure: Figure, direction: Vector, seconds: F64) {
  // On a trunk it has no reason to turn round.
  is_steep = direction.x.abs() < 0.35 * direction.y.abs()
  side = 1.0.copysign(if is_steep { figure.facing } else { direction.x })
  figure.facing = eased(figure.facing, side, seconds * 9.0)
  figure.tilt = eased(figure.tilt, (direction.y * side).atan2(direction.x * side), seconds * 7.0)
}

fn eased(from: F64, to: F64, effort: F64) -> F64 { to + (from - to) * (-effort).exp() }

const flies_per_meal = 3

// Partway through a meal, fly number `prey` has strayed from the swarm, and those before it have
// been eaten. The other two fields go from 0 to 1.
pub data Meal { prey: Int, straying: F64, strike: F64 }

pub fn meal_at(progress: F64) -> Meal {
  bites = progress * F64(flies_per_meal)
  phase = bites.floor_mod(1.0)
  Meal {
    prey: bites.floor().to_int_clamped(),
    straying: min(phase / 0.6, 1.0),
    strike: max((phase - 0.6) / 0.4, 0.0),
  }
}

expect [0.0, 0.5, 1.0].map(progress => meal_at(progress).prey) == [0, 1, 3]
