// The sky, the far forest and the undergrowth, which are painted only when the camera moves.
import browser
import ../rules/grove { Grove }
import ../rules/vector { Vector, toward }
import ./brush { Pen, noise }
import ./trunks

// The part of the grove that's on the screen.
pub data Extent { left: F64, top: F64, right: F64, bottom: F64 }

// Evenly spaced places that cover the extent, and stay put when it moves.
fn Extent.columns(self, spacing: F64) -> List<F64> {
  first = (@left / spacing).floor() - 2.0
  count = ((@right - @left) / spacing).to_int_clamped(0, 2000) + 6
  List.filled_by(count, i => (first + F64(i)) * spacing)
}

table Sky | high: Str | middle: Str | low: Str {
  morning | "#8fcfcb" | "#e3efd0"   | "#ffe2ad"
  noon    | "#84c3e0" | "#cfeae2"   | "#f3f3c9"
  evening | "#c3aed6" | "#fad2bb"   | "#ffdf9f"
}

pub fn paint(pen: Pen, puzzle: Grove, number: Size, extent: Extent) {
  seed = F64(number) * 1.7
  paint_sky(pen, Sky.all[number % Sky.all.size], extent)
  paint_ridge(pen, extent, 330.0, seed, "rgb(120 172 168 / 0.28)")
  paint_baobabs(pen, extent, seed)
  paint_ridge(pen, extent, 440.0, seed + 4.0, "#bcd5ba")
  paint_treetops(pen, extent, 500.0, 26.0, "#a4c8a9")
  paint_treetops(pen, extent, 560.0, 38.0, "#7fb093")
  paint_treetops(pen, extent, 625.0, 52.0, "#4c8a73")
  for tree in puzzle.trees { trunks.paint(pen, tree) }
  paint_ferns(pen, extent, 700.0, "#276050")
  paint_ferns(pen, extent, 745.0, "#16423a")
  paint_treetops(pen, extent, 770.0, 70.0, "#10322d")
}

fn paint_sky(pen: Pen, sky: Sky, extent: Extent) {
  light = pen.create_linear_gradient(0, -160, 0, 460)
  light.add_color_stop(0, sky.high)
  light.add_color_stop(0.55, sky.middle)
  light.add_color_stop(1, sky.low)
  pen.fill_style = light
  pen.fill_rect(extent.left, extent.top, extent.right - extent.left, extent.bottom - extent.top)
  brush.glow(pen, Vector(260.0, 230.0), 460.0, "255 250 225", 0.55)
}

fn paint_ridge(pen: Pen, extent: Extent, level: F64, seed: F64, color: Str) {
  var outline = extent.columns(16.0).map(x => {
    Vector(x, level + 34.0 * (x / 190.0 + seed).sin() + 13.0 * (x / 71.0 + seed * 3.0).sin())
  })

  floor = max(extent.bottom, level + 50.0)
  outline.extend([Vector(extent.right, floor), Vector(extent.left, floor)])
  brush.path(pen, outline)
  brush.fill(pen, color)
}

fn paint_baobabs(pen: Pen, extent: Extent, seed: F64) {
  color = "#bcd5ba"
  for column in extent.columns(230.0) {
    size = 0.6 + 0.6 * noise(column + seed, draw: 1)
    top = Vector(column + 150.0 * noise(column + seed), 440.0 - 135.0 * size)
    trunk = [Vector(-9.0, 0.0), Vector(9.0, 0.0), Vector(20.0, 240.0), Vector(-20.0, 240.0)]
    brush.path(pen, trunk.map(corner => top + corner * size))
    brush.fill(pen, color)
    for arm in -2..=2 {
      end = top + Vector(F64(arm) * 23.0, F64(arm.abs()) * 8.0 - 36.0) * size
      brush.line(pen, [top + Vector(F64(arm) * 3.0, 4.0) * size, end], 6.0 * size, color)
      brush.oval(pen, end, Vector(22.0, 7.0) * size, 0.0, color)
    }
  }
}

fn paint_treetops(pen: Pen, extent: Extent, level: F64, size: F64, color: Str) {
  for x in extent.columns(size) {
    rise = size * 0.5 * (noise(x) + (x / 130.0 + level).sin())
    brush.disc(pen, Vector(x, level - rise * 0.6), size * (0.75 + 0.4 * noise(x, draw: 1)), color)
  }

  pen.fill_rect(extent.left, level, extent.right - extent.left, max(extent.bottom - level, 0.0))
}

fn paint_ferns(pen: Pen, extent: Extent, level: F64, color: Str) {
  for x in extent.columns(64.0) {
    var at = Vector(x, level + 40.0 * noise(x + level))
    var heading = 1.3 * (noise(x + level, draw: 1) - 0.5)
    curl = 0.09.copysign(heading)
    for pair in 0..12 {
      length = 44.0 - F64(pair) * 3.0
      for side in [-1.0, 1.0] {
        brush.leaf(pen, at, heading + side, length, color, breadth: 0.2)
      }

      at = at + toward(heading) * (17.0 - F64(pair) * 0.7)
      heading += curl
    }
  }
}
