// A tree's trunk and crown, which never bend.
import browser
import math { pi, tau }
import ../rules/grove { Tree }
import ../rules/vector { Vector, toward }
import ./brush { Pen, noise }
import ./colors { Colors }

const crown_level = -75.0
const ground = 780

pub fn paint(pen: Pen, tree: Tree) {
  (x, paints) = (F64(tree.x), colors.of(tree.species))
  paint_crown_limbs(pen, x, paints.bark)
  paint_band(pen, x, -1.0, 1.0, paints.bark)
  paint_band(pen, x, -0.7, -0.25, "rgb(255 226 170 / 0.12)")
  paint_bark(pen, x)
  paint_crown(pen, x, paints)
  paint_name(pen, Vector(x, 42.0), tree.species.title)
}

// The point of a trunk at this level. `across` is -1 at its left edge and 1 at its right.
fn surface(x: F64, y: F64, across: F64) -> Vector {
  Vector(x + 4.0 * (y / 85.0 + x).sin() + across * (16.0 + y / 55.0), y)
}

fn paint_band(pen: Pen, x: F64, left: F64, right: F64, color: Str) {
  levels = List.filled_by(ground / 20 + 5, i => F64(i) * 20.0 + crown_level)
  outline = levels.map(y => surface(x, y, left)) + levels.reversed().map(y => surface(x, y, right))
  brush.path(pen, outline)
  brush.fill(pen, color)
}

fn paint_bark(pen: Pen, x: F64) {
  for y in 0..ground by 9 {
    across = 1.6 * noise(x, draw: y) - 0.8
    crack = [0.0, 14.0, 30.0].map(down => surface(x, F64(y) + down, across))
    brush.line(pen, crack, 1.4, "rgb(20 10 5 / 0.2)")
  }
}

fn paint_crown_limbs(pen: Pen, x: F64, bark: Str) {
  for spread in [-105.0, 95.0] {
    pen.begin_path()
    pen.move_to(x, 30)
    pen.quadratic_curve_to(x + spread * 0.2, -30, x + spread, crown_level)
    brush.stroke(pen, 13.0, bark)
  }
}

fn paint_crown(pen: Pen, x: F64, paints: Colors) {
  for layer, color in paints.foliage {
    seed = x + F64(layer) * 31.0
    for tuft in -4..=4 {
      across = F64(tuft) * (38.0 - F64(layer) * 4.0) + 20.0 * noise(seed, draw: tuft) - 10.0
      lift = F64(layer) * (34.0 - F64(tuft * tuft) * 1.1) + 26.0 * noise(seed, draw: tuft + 20)
      paint_tuft(pen, Vector(x + across, crown_level + 8.0 - lift), color)
    }
  }
}

fn paint_tuft(pen: Pen, center: Vector, color: Str) {
  brush.disc(pen, center, 27.0, color)
  for i in 0..16 {
    around = F64(i) * tau / 16.0
    drooping = around + (pi - around) * 0.25 + noise(center.x, draw: i) - 0.5
    length = 22.0 + 14.0 * noise(center.y, draw: i)
    brush.leaf(pen, center + toward(around) * 19.0, drooping, length, color)
  }
}

fn paint_name(pen: Pen, center: Vector, name: Str) {
  pen.font = "italic 600 13px Georgia, serif"
  pen.text_align = :center
  pen.text_baseline = :middle
  width = pen.measure_text(name).width + 20.0
  pen.begin_path()
  pen.round_rect(center.x - width / 2.0, center.y - 11.0, width, 22, 4)
  brush.fill(pen, "#ecd9ab")
  brush.stroke(pen, 1.5, "#59392a")
  pen.fill_style = "#40281c"
  pen.fill_text(name, center.x, center.y)
}
