// Shows where limbs would sink to under the chameleon, and what it could reach from there.
import browser
import ../rules/bending { Arc }
import ../rules/canopy { Canopy }
import ../rules/steps { reach }
import ../rules/survey { Crossing, Passage }
import ../rules/vector { Vector, toward }
import ./brush { Pen }
import ./limbs

pub table color_of(passage: Passage) -> Str {
  :closed  => "#b8352f"
  :one_way => "#a86200"
  :looped  => "#15773d"
}

pub fn paint(pen: Pen, grown: Canopy, crossing: Crossing) {
  loaded = bending.pose(grown, crossing.gap.from)
  paint_reach(pen, grown, loaded, crossing.gap.from, color_of(crossing.passage))
  paint_arrow(pen, loaded[crossing.gap.from].end, loaded[crossing.gap.to].end, crossing.passage)
}

// A ghost of the wood from the trunk to a perch, as it lies with the chameleon on that perch.
pub fn paint_sag(pen: Pen, grown: Canopy, loaded: [Arc], perch: Size, color: Str) {
  pen.set_line_dash([0.1, 7.0])
  for limb, arc in loaded {
    if not grown.carries(limb, perch) { continue }
    limbs.trace_arc(pen, arc)
    brush.stroke(pen, 3.2, color)
  }

  pen.set_line_dash(List<F64>())
  brush.disc(pen, loaded[perch].end, 4.5, color)
}

// The same, with a ring for how far it can reach from there.
pub fn paint_reach(pen: Pen, grown: Canopy, loaded: [Arc], perch: Size, color: Str) {
  pen.global_alpha = 0.12
  brush.disc(pen, loaded[perch].end, reach, color)
  pen.global_alpha = 0.6
  brush.stroke(pen, 1.2, color)
  pen.global_alpha = 1
  paint_sag(pen, grown, loaded, perch, color)
}

fn paint_arrow(pen: Pen, from: Vector, to: Vector, passage: Passage) {
  width = if passage == :closed { 1.3 } else { 3.0 }
  back = (from - to).heading()
  head = to + toward(back) * min(7.0, from.distance_to(to))
  brush.line(pen, [from, head], width, color_of(passage))
  barbs = [head + toward(back - 0.5) * 9.0, head, head + toward(back + 0.5) * 9.0]
  brush.line(pen, barbs, width, color_of(passage))
}
