// The wood of a canopy, and its buds, leaves and fruit.
import browser
import ../aiming { fruit_drop }
import ../rules/bending { Arc }
import ../rules/canopy { Canopy }
import ../rules/grove { Tree }
import ../rules/vector { Vector, toward }
import ./brush { Pen }
import ./colors { Colors }

// `seconds` moves the breeze, which stirs the leaves and fruit but never the wood.
pub fn paint(pen: Pen, grown: Canopy, arcs: [Arc], trees: [Tree], seconds: F64) {
  paints = trees.map(tree => colors.of(tree.species))
  thicknesses = grown.thicknesses()
  for i, limb in grown.limbs {
    paint_sprigs(pen, arcs[i], bending.length(limb.wood), paints[limb.tree], seconds)
    if limb.has_leaves { paint_leaves(pen, arcs[i], paints[limb.tree], seconds) }
  }

  for i, limb in reverse grown.limbs {
    bark = if limb.wood is :ancient(_) {
      paints[limb.tree].bark
    } else {
      paints[limb.tree].young_bark
    }

    if limb.base is :trunk(..) { paint_collar(pen, arcs[i], thicknesses[i], bark) }
    paint_wood(pen, arcs[i], thicknesses[i], bark)
  }

  for i, limb in grown.limbs {
    if limb.has_fruit { paint_fruit(pen, arcs[i].end, seconds) }
    if grown.is_tip(i) { paint_bud(pen, arcs[i]) }
  }
}

// Starts a path along the middle of a limb.
pub fn trace_arc(pen: Pen, arc: Arc) {
  pen.begin_path()
  pen.move_to(arc.start.x, arc.start.y)
  pen.quadratic_curve_to(arc.elbow().x, arc.elbow().y, arc.end.x, arc.end.y)
}

fn paint_wood(pen: Pen, arc: Arc, thickness: F64, bark: Str) {
  trace_arc(pen, arc)
  brush.stroke(pen, thickness, bark)
  sheen = [0.2, 0.4, 0.6, 0.85].map(share => arc.point_at(share) - Vector(0.0, thickness * 0.22))
  brush.line(pen, sheen, thickness * 0.24, "rgb(255 226 170 / 0.22)")

  // A knot marks the perch.
  brush.disc(pen, arc.end, thickness / 2.0 + 1.6, bark)
  brush.disc(pen, arc.end, thickness * 0.22, "rgb(255 226 170 / 0.55)")
}

// A bough flares where it leaves its trunk.
fn paint_collar(pen: Pen, arc: Arc, thickness: F64, bark: Str) {
  flare = Vector(0.0, thickness / 2.0 + 11.0)
  neck = arc.start + toward(arc.heading) * 8.0
  end = arc.start + toward(arc.heading) * 42.0
  brush.path(pen, [arc.start - flare])
  pen.quadratic_curve_to(neck.x, neck.y - thickness / 2.0, end.x, end.y)
  pen.quadratic_curve_to(neck.x, neck.y + thickness, arc.start.x, arc.start.y + flare.y * 1.6)
  brush.fill(pen, bark)
}

// These are only decoration, though their color tells which tree a limb belongs to.
fn paint_sprigs(pen: Pen, arc: Arc, length: F64, paints: Colors, seconds: F64) {
  count = (length / 38.0).to_int_clamped()
  for i in 0..count {
    side = if i % 2 == 0 { -0.8 } else { 0.8 }
    share = (F64(i) + 0.9) / (F64(count) + 0.7)
    heading = arc.heading + arc.bend * share + side + 0.1 * (seconds * 1.8 + F64(i) + length).sin()
    brush.leaf(pen, arc.point_at(share), heading, 20.0, paints.foliage[1 + i % 2], breadth: 0.42)
  }
}

fn paint_bud(pen: Pen, arc: Arc) {
  for side in [-0.55, 0.55] {
    brush.leaf(pen, arc.end, arc.end_heading() + side, 13.0, "#4c9a3a")
  }

  brush.disc(pen, arc.end, 4.4, "#b5e35c")
  brush.stroke(pen, 1.4, "#35702c")
}

pub fn paint_leaves(pen: Pen, arc: Arc, paints: Colors, seconds: F64) {
  for layer, color in paints.foliage {
    count = 7 - layer
    for i in 0..count {
      fan = (F64(i) - F64(count - 1) / 2.0) * 0.78
      stir = 0.06 * (seconds * 1.4 + F64(i + layer * 2)).sin()
      heading = arc.end_heading() + fan + stir
      length = 50.0 - F64(layer) * 9.0 - fan.abs() * 3.0
      brush.leaf(pen, arc.end, heading, length, color)
      rib = [arc.end, arc.end + toward(heading) * (length * 0.8)]
      brush.line(pen, rib, 0.8, "rgb(255 255 220 / 0.3)")
    }
  }
}

pub fn paint_fruit(pen: Pen, stalk: Vector, seconds: F64) {
  center = stalk + fruit_drop + Vector(1.5 * (seconds * 1.7).sin(), 0.0)
  brush.line(pen, [stalk, center], 2.0, "#4d6b2a")
  brush.oval(pen, center, Vector(13.0, 16.5), 0.25, "#e2512d")
  brush.oval(pen, center + Vector(-2.0, 1.5), Vector(10.0, 13.5), 0.25, "#f79630")
  brush.oval(pen, center + Vector(-5.0, -3.0), Vector(2.5, 5.5), 0.35, "#ffdf8e")
  brush.leaf(pen, center - Vector(0.0, 16.0), 1.5, 16.0, "#4c9a3a")
}
