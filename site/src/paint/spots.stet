// The swarms of flies and the patches of sun.
import browser
import math { pi, tau }
import ../posture { Meal }
import ../rules/trip { Spot, Status, Treat, spot_radius }
import ../rules/vector { Vector, toward }
import ./brush { Pen, noise }
import ./chameleon { Figure }

const swarm_size = 6

pub table ink(treat: Treat) -> Str {
  :flies => "#6b4fb3"
  :sun   => "#b85c00"
}

// This goes behind the wood.
pub fn paint_ring(pen: Pen, spot: Spot, status: Status, seconds: F64) {
  if spot.treat == :sun { paint_sun(pen, spot.center, seconds) }
  brush.disc(pen, spot.center, spot_radius, "rgb(255 255 255 / 0.3)")
  if status != :on_trip { pen.set_line_dash([5.0, 7.0]) }
  brush.stroke(pen, 2.5, ink(spot.treat))
  pen.set_line_dash(List<F64>())
}

fn paint_sun(pen: Pen, center: Vector, seconds: F64) {
  source = center + Vector(-70.0, -330.0)
  beam = pen.create_linear_gradient(source.x, source.y, center.x, center.y)
  beam.add_color_stop(0, "rgb(255 236 150 / 0)")
  beam.add_color_stop(0.85, "rgb(255 226 110 / 0.55)")
  beam.add_color_stop(1, "rgb(255 226 110 / 0)")
  across = Vector(spot_radius, -9.0)
  brush.path(pen, [source - across * 0.4, source + across * 0.4, center + across, center - across])
  pen.fill_style = beam
  pen.fill()
  brush.disc(pen, center, spot_radius, "rgb(255 205 50 / 0.6)")
  for ray in 0..14 {
    outward = toward(F64(ray) * tau / 14.0 + seconds * 0.1)
    ends = [7.0, 13.0 + 5.0 * F64(ray % 2)].map(gap => center + outward * (spot_radius + gap))
    brush.line(pen, ends, 2.5, "#f2a81d")
  }
}

fn fly_place(spot: Spot, fly: Int, seconds: F64) -> Vector {
  phase = seconds * (0.9 + noise(F64(fly))) + F64(fly) * 2.4
  spot.center + Vector(52.0 * phase.sin(), 15.0 * (phase * 2.3).cos() - 70.0)
}

// The flies that are left, and the tongue that's after the next one.
pub fn paint_swarm(pen: Pen, spot: Spot, meal: Meal, hunter: Figure, seconds: F64) {
  for fly in meal.prey + 1..swarm_size {
    paint_fly(pen, fly_place(spot, fly, seconds), seconds + F64(fly))
  }

  prey =
    fly_place(spot, meal.prey, seconds).mixed_with(hunter.in_front_of_mouth(60.0), meal.straying)
  mouth = hunter.in_front_of_mouth(0.0)
  tip = mouth.mixed_with(prey, (meal.strike * pi).sin())
  if meal.strike > 0.0 {
    brush.line(pen, [mouth, tip], 2.6, "#e8577c")
    brush.disc(pen, tip, 4.2, "#d63a66")
  }

  paint_fly(pen, if meal.strike > 0.5 { tip } else { prey }, seconds)
}

fn paint_fly(pen: Pen, place: Vector, seconds: F64) {
  flap = 0.7 + 0.35 * (seconds * 45.0).sin()
  for side in [-flap, flap] {
    brush.leaf(pen, place, side, 10.0, "rgb(255 255 255 / 0.9)", breadth: 0.55)
    brush.stroke(pen, 0.6, "#5b6b8c")
  }

  brush.oval(pen, place, Vector(4.2, 3.0), 0.0, "#2b2440")
  brush.disc(pen, place + Vector(3.2, -0.8), 1.6, "#d9433b")
}
