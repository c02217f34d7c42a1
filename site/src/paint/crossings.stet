// Shows where limbs would sink to under the chameleon, and what it could reach from there.
import browser
import ../rules/bending { Arc }
import ../rules/canopy { Canopy }
import ../rules/steps { reach }
import ../rules/survey { Crossing, Passage }
import ../rules/vector { Vector, toward }
import ../words
import ./brush { Pen }
import ./limbs

table color_of(passage: Passage) -> Str {
  :closed  => "#b8352f"
  :one_way => "#a86200"
  :looped  => "#15773d"
}

// `label_size` is how many millimeters stand for a pixel of lettering.
pub fn paint(pen: Pen, grown: Canopy, crossings: [Crossing], label_size: F64) {
  var labels = List<Vector>()
  for crossing in crossings {
    loaded = bending.pose(grown, crossing.gap.from)
    (from, to) = (loaded[crossing.gap.from].end, loaded[crossing.gap.to].end)
    paint_sag(pen, grown, loaded, crossing.gap.from, color_of(crossing.passage))
    paint_arrow(pen, from, to, crossing.passage)

    // A label hangs below its ring, and steps aside if the arrow comes that way.
    aside = if to.y > from.y + reach / 2.0 { 42.0.copysign(from.x - to.x) } else { 0.0 }
    wanted = from + Vector(0.0, reach) + Vector(aside, 9.0) * label_size
    labels.push(clear_of(labels, wanted, label_size))
  }

  for i, crossing in crossings {
    paint_label(
      pen,
      labels[i],
      words.crossing_label(crossing),
      color_of(crossing.passage),
      label_size,
    )
  }
}

// A ghost of the wood from the trunk to a perch with the chameleon on it, and a ring for its reach.
pub fn paint_sag(pen: Pen, grown: Canopy, loaded: [Arc], perch: Size, color: Str) {
  pen.set_line_dash([0.1, 7.0])
  for limb, arc in loaded {
    if not grown.carries(limb, perch) { continue }
    limbs.trace_arc(pen, arc)
    brush.stroke(pen, 3.2, color)
  }

  pen.set_line_dash(List<F64>())
  pen.global_alpha = 0.12
  brush.disc(pen, loaded[perch].end, reach, color)
  pen.global_alpha = 0.6
  brush.stroke(pen, 1.2, color)
  pen.global_alpha = 1
  brush.disc(pen, loaded[perch].end, 4.5, color)
}

fn paint_arrow(pen: Pen, from: Vector, to: Vector, passage: Passage) {
  width = if passage == :closed { 1.3 } else { 3.0 }
  back = (from - to).heading()
  head = to + toward(back) * min(7.0, from.distance_to(to))
  brush.line(pen, [from, head], width, color_of(passage))
  barbs = [head + toward(back - 0.5) * 9.0, head, head + toward(back + 0.5) * 9.0]
  brush.line(pen, barbs, width, color_of(passage))
}

fn clear_of(labels: [Vector], wanted: Vector, size: F64) -> Vector {
  var place = wanted
  while labels.any(
    it => (it.x - place.x).abs() < 116.0 * size and (it.y - place.y).abs() < 22.0 * size
  ) {
    place.y += 4.0 * size
  }

  place
}

fn paint_label(pen: Pen, center: Vector, text: Str, color: Str, size: F64) {
  pen.font = "600 {12.0 * size}px system-ui, sans-serif"
  pen.text_align = :center
  pen.text_baseline = :middle
  half = Vector(pen.measure_text(text).width / 2.0, 0.0)
  brush.line(pen, [center - half, center + half], 20.0 * size, color)
  pen.fill_style = "white"
  pen.fill_text(text, center.x, center.y + 0.5 * size)
}
