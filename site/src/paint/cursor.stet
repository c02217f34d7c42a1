// Shows what the tool would do to the limb that it's poised over.
import browser
import ../aiming { Grip }
import ../rules/bending { Arc }
import ../rules/canopy { Canopy }
import ../rules/vector { Vector }
import ./brush { Pen }
import ./colors { Colors }
import ./limbs

const cut_color = "#f0413a"

// `preview` is the canopy after the move, or none if the move would be refused.
pub fn paint(pen: Pen, grip: Grip, grown: Canopy, preview: Canopy?, arcs: [Arc], paints: Colors) {
  arc = arcs[grip.limb]
  if preview is some(draft) {
    pen.global_alpha = 0.6
    match grip.tool {
      :twig | :fork => paint_shoots(pen, draft, arcs, paints)
      :leaves => limbs.paint_leaves(pen, arc, paints, 0.0)
      :fruit => limbs.paint_fruit(pen, arc.end, 0.0)
      :turn => tint_branch(pen, grown, arcs, grip.limb, "white")
      :prune if grown.limbs[grip.limb].has_fruit =>
        brush.disc(pen, arc.end + aiming.fruit_drop, 21.0, cut_color)
      :prune if grown.limbs[grip.limb].has_leaves => brush.disc(pen, arc.end, 40.0, cut_color)
      :prune => tint_branch(pen, grown, arcs, grip.limb, cut_color)
    }

    pen.global_alpha = 1
  }

  paint_ring(pen, arc.end)
}

pub fn paint_ring(pen: Pen, center: Vector) {
  brush.circle(pen, center, 11.0)
  brush.stroke(pen, 5.0, "#16423a")
  brush.stroke(pen, 2.5, "white")
}

fn paint_shoots(pen: Pen, draft: Canopy, arcs: [Arc], paints: Colors) {
  curves = arcs.map(arc => arc.bend) + List.filled(draft.limbs.size - arcs.size, 0.0)
  for arc in bending.lay_out(draft, curves)[arcs.size..] {
    limbs.trace_arc(pen, arc)
    brush.stroke(pen, canopy.thickness(1), paints.young_bark)
  }
}

// Colors the tile that a limb belongs to, and all the wood beyond it.
fn tint_branch(pen: Pen, grown: Canopy, arcs: [Arc], limb: Size, color: Str) {
  joint = grown.limbs[limb].parent() else return
  for other, thickness in grown.thicknesses() {
    if other == joint or not grown.carries(joint, other) { continue }
    limbs.trace_arc(pen, arcs[other])
    brush.stroke(pen, thickness + 3.0, color)
  }
}
