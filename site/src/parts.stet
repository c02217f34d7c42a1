// The parts of a design as the maker lists them, and where a new one goes.
import ./rules/design { Design, Layout, Ring, Stem }
import ./rules/edits { Edit, Part }

pub table Addition | label: Str {
  tree             | "Tree"
  bough            | "Bough"
  limb             | "Limb"
  ring             | "Ring"
}

pub fn tree_of(layout: Layout, part: Part) -> Size {
  match part {
    :tree(number) => number
    :ring(number) => layout.rings[number].tree
    :stem(number) => layout.start().limbs[number].tree
  }
}

// Each tree, followed by its wood and its rings.
pub fn all(layout: Layout) -> List<Part> {
  found = List.filled_by(layout.trees.size, i => Part.tree(i))
    + List.filled_by(layout.stems.size, i => Part.stem(i))
    + List.filled_by(layout.rings.size, i => Part.ring(i))
  found.sorted_by(part => tree_of(layout, part))
}

pub fn name(layout: Layout, part: Part) -> Text {
  tree = layout.trees[tree_of(layout, part)].species.title
  match part {
    :tree(_) => "The {tree}"
    :stem(0) => "The home bough"
    :stem(number) if layout.stems[number].root is :trunk(..) => "Bough {number}, {tree}"
    :stem(number) => "Limb {number}, {tree}"
    :ring(number) => "Ring {number + 1}, {tree}"
  }
}

// A new bough or ring goes at the first of these heights that's free.
const heights = [260, 140, 380, 200, 320, 80, 440, 20, 500]
const elbow_room = 30

// The edit that adds one beside the chosen part. It's none for a limb, unless that part is one.
pub fn addition(made: Design, kind: Addition, chosen: Part) -> Edit? {
  layout = made.layout
  tree = tree_of(layout, chosen)
  inward = if tree + 1 == layout.trees.size { -1 } else { 1 }
  match kind {
    :tree => Edit.add_tree(i32(layout.trees[layout.trees.size - 1].x + 400))
    :bough => {
      taken = layout.stems.filter_map(stem => match stem.root {
        :trunk(other, down) if other == tree and stem.turn * inward > 0 => some(down)
        else => none
      })

      Edit.add_stem(Stem { root: :trunk(tree, free_height(taken)), turn: 90 * inward, length: 100 })
    }
    :limb => if chosen is :stem(parent) { new_limb(made, parent) } else { none }
    :ring => {
      y = free_height(layout.rings.map(ring => ring.y))
      Edit.add_ring(Ring { treat: :sun, tree, x: layout.trees[tree].x + 130 * inward, y })
    }
  }
}

fn free_height(taken: [Int]) -> Int {
  heights.first_where(down => taken.all(other => (other - down).abs() > elbow_room)) else heights[0]
}

// It goes straight on if it can, and else turns aside from its siblings and from the grove's edge.
fn new_limb(made: Design, parent: Size) -> Edit {
  siblings = made.layout.stems.filter(stem => stem.root == :limb(parent))
  turns = [0, -30, 30, -60, 60].sorted_by(turn => siblings.count(stem => stem.turn == turn))
  for turn in turns {
    for length in [80, 40] {
      adding = Edit.add_stem(Stem { root: :limb(parent), turn, length })
      _ = edits.after(made, adding) catch _ { continue }
      return adding
    }
  }

  // This will be refused, with the reason.
  :add_stem(Stem { root: :limb(parent), turn: 0, length: 40 })
}

// The part that an edit has just added.
pub fn newest(layout: Layout, kind: Addition) -> Part {
  match kind {
    :tree => :tree(layout.trees.size - 1)
    :bough | :limb => :stem(layout.stems.size - 1)
    :ring => :ring(layout.rings.size - 1)
  }
}
