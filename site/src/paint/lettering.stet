// Paints the labels, which are laid out in the screen's pixels.
import browser
import extra/gestures { Placement }
import ../labels { Label, Topic }
import ../rules/vector { Vector }
import ./brush { Pen }
import ./crossings
import ./spots

pub fn ink(topic: Topic) -> Text {
  match topic {
    :crossing(passage) => crossings.color_of(passage)
    :ring(treat) => spots.ink(treat)
    :invitation => "#16423a"
  }
}

pub fn paint(pen: Pen, laid: [Label], lens: Placement) {
  pen.save()
  pen.scale(1.0 / lens.scale, 1.0 / lens.scale)
  pen.translate(-lens.x, -lens.y)
  for label in laid { paint_label(pen, label) }
  pen.restore()
}

fn paint_label(pen: Pen, label: Label) {
  (center, half) = (label.area.center(), label.area.half())
  straight = Vector(half.x - half.y, 0.0)
  brush.line(pen, [center - straight, center + straight], 2.0 * half.y, ink(label.topic))
  pen.font = "600 {1.2 * half.y}px system-ui, sans-serif"
  pen.text_align = :center
  pen.text_baseline = :middle
  pen.fill_style = "white"
  pen.fill_text(
    label.text,
    center.x,
    center.y + 0.05 * half.y,
    max_width: 2.0 * half.x - 1.2 * half.y,
  )
}
