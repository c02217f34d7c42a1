// A grove is one puzzle: some trees with their ancient wood, the spots to visit and the tiles to
// use.
import ./canopy { Base, Canopy, Limb }
import ./limits { Bough }
import ./moves { Stock }
import ./trip { Spot, Treat }
import ./vector { Vector }

pub table Species | title: Str {
  tamarind        | "tamarind"
  fig             | "fig"
  jacaranda       | "jacaranda"
  flame           | "flame tree"
}

pub data Tree { species: Species, x: Int }

// All of a grove's boughs and spots are between 0 and this far down, in millimeters.
pub const height = F64(limits.depth.most)

pub data Grove {
  // The nine are saved under their names. My groves have ids, since they may share a name.
  name: Text,
  hint: Text,
  trees: List<Tree>,
  stock: Stock,
  // A thrifty canopy has at most this many tiles.
  par: Int,
  start: Canopy = only_home,
  spots: List<Spot> = [],
}

const only_home = sleeping_stub()

fn sleeping_stub() -> Canopy {
  Bough { down, turn, length } = limits.home_bough
  var start = Canopy()
  start.add(Limb { tree: 0, base: :trunk(-bark_offset, down), wood: :ancient(length), turn })
  start
}

pub fn trees_at(places: [Int]) -> List<Tree> {
  List.filled_by(places.size, i => Tree { species: Species.all[i], x: places[i] })
}

// A bough starts this far from the middle of its trunk.
const bark_offset = 12

// A heading of 90 points right, and -90 points left.
pub fn foot_of_bough(tree: Tree, y: Int, heading: Int) -> Base {
  :trunk(tree.x + (if heading > 0 { bark_offset } else { -bark_offset }), y)
}

// Adds ancient wood to a trunk.
pub fn Grove.bough(edit self, tree: Size, y: Int, heading: Int, length: Int) -> ignorable Size {
  base = foot_of_bough(@trees[tree], y, heading)
  @start.add(Limb { tree, base, wood: :ancient(length), turn: heading })
  @start.limbs.size - 1
}

// Adds ancient wood to the end of a limb.
pub fn Grove.branch(edit self, parent: Size, turn: Int, length: Int) -> ignorable Size {
  tree = @start.limbs[parent].tree
  @start.add(Limb { tree, base: :limb(parent), wood: :ancient(length), turn })
  @start.limbs.size - 1
}

pub fn Grove.spot(edit self, treat: Treat, tree: Size, x: F64, y: F64) {
  @spots.push(Spot { treat, tree, center: Vector(x, y) })
}

pub fn Grove.tree_name(self, tree: Size) -> Str { @trees[tree].species.title }
