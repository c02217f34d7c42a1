// Shows the maker the room that a grove has, and the part that they've chosen.
import browser
import ../handles { Handle }
import ../rules/bending { Arc }
import ../rules/design { Layout }
import ../rules/grove
import ../rules/limits { overhang }
import ../rules/trip { spot_radius }
import ../rules/vector { Vector }
import ./brush { Pen }
import ./cursor
import ./limbs

const tint = "rgb(255 255 255 / 0.55)"

pub fn paint_room(pen: Pen, layout: Layout) {
  width = layout.trees[layout.trees.size - 1].x + 2 * overhang.most
  pen.begin_path()
  pen.rect(-F64(overhang.most), 0, F64(width), grove.height)
  pen.set_line_dash([10.0, 10.0])
  brush.stroke(pen, 2.0, "rgb(22 66 58 / 0.45)")
  pen.set_line_dash(List<F64>())
}

pub fn paint_choice(pen: Pen, chosen: Handle, layout: Layout, arcs: [Arc]) {
  at = chosen.place(layout, arcs)
  match chosen.part() {
    :tree(_) => brush.path(pen, [Vector(at.x, at.y), Vector(at.x, grove.height)])
    :stem(number) => limbs.trace_arc(pen, arcs[number])
    :ring(_) => brush.circle(pen, at, spot_radius)
  }

  brush.stroke(pen, 11.0, tint)
  cursor.paint_ring(pen, at)
}
