// Paints the labels, which are laid out in the screen's pixels.
import browser
import extra/gestures { Placement }
import ../labels { Label, Topic }
import ../rules/vector { Vector }
import ./brush { Pen }
import ./crossings
import ./spots

pub fn ink(topic: Topic) -> Text {
  match topic {
    :crossing(passage) => crossings.color_of(passage)
    :ring(treat) => spots.ink(treat)
    :invitation => "#16423a"
  }
}

// These go under the ghosts and the tool, and the labels go over everything.
pub fn paint_lines(pen: Pen, laid: [Label], lens: Placement) {
  in_pixels(pen, lens, () => {
    for label in laid { paint_line(pen, label) }
  })
}

pub fn paint_labels(pen: Pen, laid: [Label], lens: Placement) {
  in_pixels(pen, lens, () => {
    for label in laid { paint_label(pen, label) }
  })
}

fn in_pixels(pen: Pen, lens: Placement, paint: fn()) {
  pen.save()
  pen.scale(1.0 / lens.scale, 1.0 / lens.scale)
  pen.translate(-lens.x, -lens.y)
  paint()
  pen.restore()
}

// This starts far enough under the label to meet a rounded corner.
fn paint_line(pen: Pen, label: Label) {
  end = label.target else return
  start = label.area.grown_by(-0.4 * label.area.half().y).nearest_to(end)
  brush.line(pen, [start, end], 1.6, ink(label.topic))
}

fn paint_label(pen: Pen, label: Label) {
  (center, half) = (label.area.center(), label.area.half())
  straight = Vector(half.x - half.y, 0.0)
  brush.line(pen, [center - straight, center + straight], 2.0 * half.y, ink(label.topic))
  pen.font = "600 {1.2 * half.y}px system-ui, sans-serif"
  pen.text_align = :center
  pen.text_baseline = :middle
  pen.fill_style = "white"
  pen.fill_text(
    label.text,
    center.x,
    center.y + 0.05 * half.y,
    max_width: 2.0 * half.x - 1.2 * half.y,
  )
}
