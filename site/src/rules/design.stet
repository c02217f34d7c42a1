// What a maker decides about a grove, in whole millimeters and degrees, and which limit it breaks.
import unicode
import ./bending
import ./canopy { Canopy }
import ./design_rules { is_within_limits }
import ./grove { Grove, Tree }
import ./limits { home_bough, largest_stock }
import ./moves { Shortage, Stock, Tile }
import ./trip { Treat }
import ./vector { Vector }

pub type Root = trunk(tree: Size, down: Int) | limb(Size)

// An ancient limb. Its turn is clockwise from the limb behind, or from straight up on a trunk.
pub data Stem {
  root: Root,
  turn: Int,
  length: Int,
  has_leaves: Bool = false,
  has_fruit: Bool = false,
}

pub data Ring { treat: Treat, tree: Size, x: Int, y: Int }

// All that play depends on. The first stem is home.
pub data Layout { trees: List<Tree>, stems: List<Stem>, rings: List<Ring>, stock: Stock }

pub data Design { name: Text, hint: Text, layout: Layout }

// Why there can't be such a design.
pub type Breach =
  | name_length
  | hint_length
  | tree_count
  | tree_spacing
  | first_tree
  | home_bough
  | limb_count
  | limb_length
  | bough_angle
  | limb_turn
  | ring_count
  | too_high_or_low
  | too_far_out
  | stock_size(Tile)
  | already_hung(Tile)
  // A design alone never breaks these two, which come from the play that it has to keep.
  | answer_needs(Shortage)
  | canopy_needs(Shortage)
  // No edit can cause this, but a link or a save might hold it.
  | muddled

const home = Stem {
  root: :trunk(0, home_bough.down),
  turn: home_bough.turn,
  length: home_bough.length,
}

// A level limb's end can be off by a rounding error, which mustn't put it over a limit.
const rounding = 0.000001

pub fn blank() -> Design {
  Design {
    name: "My grove",
    hint: "",
    layout: Layout {
      trees: grove.trees_at([0, 450]),
      stems: [home],
      rings: [Ring { treat: :flies, tree: 1, x: 560, y: 200 }],
      stock: Stock { twigs: 6, leaves: 1 },
    },
  }
}

pub fn copy_of(puzzle: Grove) -> Design {
  stems = puzzle.start.limbs.map(limb => Stem {
    root: match limb.base {
      :trunk(_, y) => :trunk(limb.tree, y)
      :limb(parent) => :limb(parent)
    },
    turn: limb.turn,
    length: if limb.wood is :ancient(mm) { mm } else { panic("a grove starts with ancient wood") },
    has_leaves: limb.has_leaves,
    has_fruit: limb.has_fruit,
  })

  rings = puzzle.spots.map(spot => Ring {
    treat: spot.treat,
    tree: spot.tree,
    x: whole(spot.center.x),
    y: whole(spot.center.y),
  })

  layout = Layout { trees: puzzle.trees, stems, rings, stock: puzzle.stock }
  Design { name: puzzle.name, hint: puzzle.hint, layout }
}

fn whole(mm: F64) -> Int { mm.to_int() else panic("a ring is in its grove") }

pub fn Design.grove(self, par: Int) -> Grove {
  Grove {
    name: @name,
    hint: @hint,
    trees: @layout.trees,
    stock: @layout.stock,
    par,
    start: @layout.start(),
    spots: @layout.spots(),
  }
}

// Whether the two differ in nothing but their stocks.
pub fn Layout.has_terrain_of(self, other: Layout) -> Bool {
  @trees == other.trees and @stems == other.stems and @rings == other.rings
}

pub fn Layout.start(self) -> Canopy {
  claim result.limbs.size == @stems.size
  claim every i, stem in @stems {
    limb = result.limbs[i]
    limb.wood == :ancient(stem.length)
      and (limb.turn, limb.has_leaves, limb.has_fruit)
        == (stem.turn, stem.has_leaves, stem.has_fruit)
  }

  ancient_wood(@trees, @stems)
}

fn ancient_wood(trees: [Tree], stems: [Stem]) -> Canopy {
  var start = Canopy()
  for stem in stems {
    (tree, base): (Size, canopy.Base) = match stem.root {
      :trunk(tree, down) => (tree, grove.foot_of_bough(trees[tree], down, stem.turn))
      :limb(parent) => (start.limbs[parent].tree, :limb(parent))
    }

    start.add(canopy.Limb {
      tree,
      base,
      wood: :ancient(stem.length),
      turn: stem.turn,
      has_leaves: stem.has_leaves,
      has_fruit: stem.has_fruit,
    })
  }

  start
}

pub fn Layout.spots(self) -> List<trip.Spot> {
  @rings.map(ring => trip.Spot { treat: ring.treat, tree: ring.tree, center: ring.center() })
}

pub fn Ring.center(self) -> Vector { Vector(F64(@x), F64(@y)) }

// The first limit that the design breaks.
pub fn Design.breach(self) -> Breach? {
  claim (result is none) == is_within_limits(self)

  if unicode.trim(@name).is_empty() or not limits.name_length.has(@name.char_count()) {
    return :name_length
  }

  if not limits.hint_length.has(@hint.char_count()) { return :hint_length }
  if trees_breach(@layout.trees) is some(found) { return found }
  if @layout.stems_breach() is some(found) { return found }
  if not limits.ring_count.has(@layout.rings.size) { return :ring_count }
  if @layout.rings.any(ring => ring.tree >= @layout.trees.size) { return :muddled }
  if @layout.stock_breach() is some(found) { return found }
  @layout.room_breach()
}

fn trees_breach(trees: [Tree]) -> Breach? {
  claim (result is none) == design_rules.are_fair_trees(trees)

  if not limits.tree_count.has(trees.size) { return :tree_count }
  if trees[0] != (Tree { species: :tamarind, x: 0 }) { return :first_tree }
  for i in 1..trees.size {
    if not limits.tree_spacing.moved_by(trees[i - 1].x).has(trees[i].x) { return :tree_spacing }
    if trees[..i].any(other => other.species == trees[i].species) { return :muddled }
  }

  none
}

fn Layout.stems_breach(self) -> Breach? {
  claim (result is none) == design_rules.are_fair_stems(self)

  first = @stems.first() else return :home_bough
  if (first.root, first.turn, first.length) != (home.root, home.turn, home.length) {
    return :home_bough
  }

  if not limits.limb_count.has(@stems.size) { return :limb_count }
  for i, stem in @stems {
    if not limits.limb_length.has(stem.length) { return :limb_length }
    match stem.root {
      :trunk(tree, down) => {
        if tree >= @trees.size { return :muddled }
        if not limits.bough_angle.has_to_either_side(stem.turn) { return :bough_angle }
        if not limits.depth.has(down) { return :too_high_or_low }
      }
      :limb(parent) => {
        if parent >= i { return :muddled }
        if not limits.limb_turn.has_to_either_side(stem.turn) { return :limb_turn }
      }
    }
  }

  none
}

fn Layout.stock_breach(self) -> Breach? {
  claim (result is none) == design_rules.is_fair_stock(self)

  for tile in Tile.all {
    if @stock.total(tile) > largest_stock.total(tile) { return :stock_size(tile) }
  }

  if @stems.count(stem => stem.has_leaves) > @stock.leaves { return :already_hung(:leaves) }
  if @stems.count(stem => stem.has_fruit) > @stock.fruit { return :already_hung(:fruit) }
  none
}

// Unbent wood is straight, so it's inside if its ends are.
fn Layout.room_breach(self) -> Breach? {
  proved require design_rules.are_fair_trees(@trees)
  claim (result is none) == design_rules.is_in_its_room(self)

  (top, bottom) = (F64(limits.depth.least), F64(limits.depth.most))
  left = -F64(limits.overhang.most)
  right = F64(@trees[@trees.size - 1].x + limits.overhang.most)
  ends = bending.unbent(@start()).map(arc => arc.end)
  for place in ends + @rings.map(ring => ring.center()) {
    if not top - rounding <= place.y <= bottom + rounding { return :too_high_or_low }
    if not left - rounding <= place.x <= right + rounding { return :too_far_out }
  }

  none
}
