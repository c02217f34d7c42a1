// The chameleon. It's drawn facing right with its feet at the origin, and then moved into place.
import browser
import math { pi }
import ../rules/vector { Vector, toward }
import ../walk { Straddle }
import ./brush { Pen, noise }

pub const calm_hue = 150.0

pub data Figure {
  place: Vector,
  // Its body's slope, in radians clockwise.
  tilt: F64 = 0.0,
  // This is 1 when it faces right and -1 when it faces left, and passes between them as it turns.
  facing: F64 = 1.0,
  // How far its legs are through their cycle, in radians.
  stride: F64 = 0.0,
  hue: F64 = calm_hue,
  // From 0 to 1, how dark it has turned with disappointment.
  gloom: F64 = 0.0,
  // From 0 to 1, how far its eye is shut.
  drowse: F64 = 0.0,
  straddle: Straddle? = none,
}

const mouth = Vector(39.0, -22.0)
const leg_length = 27.0

pub fn Figure.in_front_of_mouth(self, distance: F64) -> Vector {
  @place + Vector((mouth.x + distance) * @facing, mouth.y - distance * 0.4).rotated(@tilt)
}

fn Figure.skin(self, lightness: F64, hue_shift: F64 = 0.0) -> Text {
  "hsl({@hue + hue_shift} {72.0 - 55.0 * @gloom}% {lightness * (1.0 - 0.2 * @gloom)}%)"
}

pub fn paint(pen: Pen, figure: Figure, seconds: F64) {
  pen.save()
  pen.translate(figure.place.x, figure.place.y)
  pen.rotate(figure.tilt)
  pen.scale(max(figure.facing.abs(), 0.25).copysign(figure.facing), 1)
  paint_legs(pen, figure, pi, figure.skin(28.0))
  paint_tail(pen, figure, seconds)
  paint_body(pen, figure)
  paint_head(pen, figure)
  paint_eye(pen, figure, seconds)
  paint_legs(pen, figure, 0.0, figure.skin(48.0))
  pen.restore()
}

fn paint_tail(pen: Pen, figure: Figure, seconds: F64) {
  curl = 0.0195 + 0.0015 * (seconds * 0.8).sin() - 0.009 * (figure.straddle?.amount else 0.0)
  var points: List<Vector> = [Vector(-20.0, -21.0)]
  var heading = -1.95
  for i in 0..30 {
    points.push(points[i] + toward(heading) * (5.0 - F64(i) * 0.11))
    heading -= 0.04 + curl * F64(i)
  }

  for is_outline in [true, false] {
    for i in reverse 0..30 {
      width = 10.0 - F64(i) * 0.26 + (if is_outline { 2.6 } else { 0.0 })
      band = if i % 5 == 3 { 35.0 } else { 0.0 }
      color = if is_outline { figure.skin(16.0) } else { figure.skin(43.0, hue_shift: band) }
      brush.line(pen, points[i..i + 2], width, color)
    }
  }
}

fn trace_body(pen: Pen) {
  pen.begin_path()
  pen.move_to(-23, -26)
  pen.bezier_curve_to(-15, -47, 10, -48, 21, -33)
  pen.line_to(21, -17)
  pen.bezier_curve_to(10, -9, -10, -9, -20, -15)
}

fn paint_body(pen: Pen, figure: Figure) {
  for spike in -4..=2 {
    around = F64(spike) * 0.23
    brush.leaf(
      pen,
      Vector(0.0, -18.0) + toward(around) * 21.0,
      around,
      8.5,
      "#f4863a",
      breadth: 0.6,
    )
  }

  trace_body(pen)
  brush.fill(pen, figure.skin(43.0))
  pen.save()
  pen.clip()
  for x in [-13.0, -2.0, 9.0] {
    brush.oval(pen, Vector(x, -33.0), Vector(3.2, 17.0), -0.12, figure.skin(36.0, hue_shift: 42.0))
  }

  brush.oval(pen, Vector(1.0, -8.0), Vector(24.0, 7.5), 0.0, figure.skin(70.0, hue_shift: -75.0))
  for x in [-15.0, -7.5, 0.0, 7.5] {
    brush.disc(pen, Vector(x, -29.0 + x * x * 0.018), 1.7, "#fff6d5")
  }

  pen.restore()
  trace_body(pen)
  brush.stroke(pen, 1.4, figure.skin(16.0))
}

fn paint_head(pen: Pen, figure: Figure) {
  pen.begin_path()
  pen.move_to(17, -19)
  pen.quadratic_curve_to(13, -32, 14, -48)
  pen.bezier_curve_to(27, -46, 41, -35, 44, -24)
  pen.bezier_curve_to(41, -16, 26, -12, 17, -19)
  brush.fill(pen, figure.skin(47.0))
  brush.stroke(pen, 1.4, figure.skin(16.0))
  brush.leaf(pen, Vector(16.5, -45.0), 2.35, 12.0, "#f4863a")

  pen.begin_path()
  pen.move_to(43, -23)
  pen.quadratic_curve_to(32, -17.5 - 5.0 * figure.gloom, 23, -22.0 + 4.0 * figure.gloom)
  brush.stroke(pen, 1.3, figure.skin(16.0))
}

// Its eye darts to a new place about once a second.
fn paint_eye(pen: Pen, figure: Figure, seconds: F64) {
  turret = Vector(29.0, -31.0)
  brush.disc(pen, turret, 7.2, figure.skin(60.0, hue_shift: -45.0))
  brush.stroke(pen, 1.2, figure.skin(16.0))
  if figure.drowse > 0.5 {
    lid = [Vector(-3.5, 0.0), Vector(0.0, 2.0), Vector(3.5, 0.0)]
    brush.line(pen, lid.map(point => turret + point), 1.4, figure.skin(16.0))
    return
  }

  pupil = turret + toward(4.0 * noise((seconds * 0.8).floor()) - 0.5) * 2.2
  brush.disc(pen, pupil, 3.9, "#fff6d5")
  brush.disc(pen, pupil, 2.7, "#1b1a17")
  brush.disc(pen, pupil + Vector(-0.9, -0.9), 0.9, "white")
}

fn paint_legs(pen: Pen, figure: Figure, phase: F64, color: Str) {
  for end in [-1.0, 1.0] {
    hip = Vector(12.0 * end - 1.0, -18.0)
    foot = foot_place(figure, hip, end, figure.stride + phase + end * pi / 2.0)
    slack = max(leg_length - hip.distance_to(foot), 0.0)
    knee = hip.mixed_with(foot, 0.5) - Vector(end * slack * 0.45, 0.0)
    toes = [foot + Vector(-3.0, 4.0), foot, foot + Vector(3.0, 4.0)]
    brush.line(pen, [hip.mixed_with(knee, 0.4), knee, foot], 6.4, figure.skin(16.0))
    brush.line(pen, toes, 5.0, figure.skin(16.0))
    brush.line(pen, [hip, knee, foot], 4.2, color)
    brush.line(pen, toes, 2.8, color)
  }
}

// `end` is 1 for a front leg and -1 for a hind one.
fn foot_place(figure: Figure, hip: Vector, end: F64, cycle: F64) -> Vector {
  walking = Vector(7.0 * end + 3.0 - 5.0 * cycle.sin(), -3.0 - 5.0 * max(-cycle.cos(), 0.0))
  straddle = figure.straddle else return walking
  hold = ((if end > 0.0 { straddle.ahead } else { straddle.behind }) - figure.place).rotated(
    -figure.tilt
  )
  wanted = Vector(hold.x * 1.0.copysign(figure.facing), hold.y) - hip
  stretched = hip + wanted * (leg_length / max(wanted.length(), leg_length))
  walking.mixed_with(stretched, straddle.amount)
}
