// Canopies for the tests of the rules.
import ./canopy { Canopy, Limb, Wood }

pub fn canopy_of(limbs: [Limb]) -> Canopy {
  var grown = Canopy()
  for limb in limbs { grown.add(limb) }
  grown
}

// A level limb on a trunk. It points right from tree 0, and left from any other.
pub fn bough(tree: Size, x: Int, y: Int, length: Int) -> Limb {
  Limb { tree, base: :trunk(x, y), wood: :ancient(length), turn: if tree == 0 { 90 } else { -90 } }
}

pub fn shoot(parent: Size, wood: Wood, tree: Size = 0) -> Limb {
  Limb { tree, base: :limb(parent), wood, turn: 0 }
}

pub data Sprout { place: u8, turn: i8, has_leaves: Bool, has_fruit: Bool }

// Three trees that stand close enough for random twigs to make crossings.
pub fn thicket(sprouts: [Sprout]) -> Canopy {
  var grown = canopy_of([
    bough(0, 0, 0, 120),
    bough(0, 0, 120, 90),
    bough(1, 260, 60, 110),
    bough(2, 300, 170, 130),
  ])
  for sprout in sprouts {
    parent = Int(sprout.place) % grown.limbs.size
    twig = shoot(parent, :twig, tree: grown.limbs[parent].tree)
    grown.add(Limb {
      ..twig,
      turn: sprout.turn,
      has_leaves: sprout.has_leaves,
      has_fruit: sprout.has_fruit,
    })
  }

  grown
}
