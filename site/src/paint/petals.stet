// The trees drop blossom once their grove is won.
import browser
import ../rules/grove { Tree }
import ../rules/vector { Vector }
import ./brush { Pen, noise }

const petals_per_tree = 22
const shades: List<Text> = ["#ff9fbe", "#fff3f0", "#ffd166"]

pub fn paint(pen: Pen, tree: Tree, seconds: F64) {
  for petal in 0..petals_per_tree {
    seed = F64(tree.x + petal)
    fall = (noise(seed) + seconds * (0.04 + 0.04 * noise(seed, draw: 1))).floor_mod(1.0)
    flutter = (seconds * 1.3 + seed).sin()
    x = F64(tree.x) + 360.0 * (noise(seed, draw: 2) - 0.5) + 18.0 * flutter
    pen.global_alpha = min(8.0 * min(fall, 1.0 - fall), 0.9)
    brush.leaf(
      pen,
      Vector(x, 680.0 * fall - 60.0),
      seed + flutter,
      12.0,
      shades[petal % shades.size],
      breadth: 0.6,
    )
  }

  pen.global_alpha = 1
}
