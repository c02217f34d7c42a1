// Canopies for the tests of the rules.
import random
import ./canopy { Canopy, Limb, Wood }
import ./grove { Grove }
import ./groves
import ./moves { Move, Tile }
import ./plain_bending
import ./spoilers
import ./trip { Spot, Treat }
import ./vector { Vector }

pub fn canopy_of(limbs: [Limb]) -> Canopy {
  var grown = Canopy()
  for limb in limbs { grown.add(limb) }
  grown
}

// A level limb on a trunk. It points right from tree 0, and left from any other.
pub fn bough(tree: Size, x: Int, y: Int, length: Int) -> Limb {
  Limb { tree, base: :trunk(x, y), wood: :ancient(length), turn: if tree == 0 { 90 } else { -90 } }
}

pub fn shoot(parent: Size, wood: Wood, tree: Size = 0) -> Limb {
  Limb { tree, base: :limb(parent), wood, turn: 0 }
}

pub data Sprout { place: u8, turn: i8, has_leaves: Bool, has_fruit: Bool }

// Three trees that stand close enough for random twigs to make crossings.
pub fn thicket(sprouts: [Sprout]) -> Canopy {
  var grown = canopy_of([
    bough(0, 0, 0, 120),
    bough(0, 0, 120, 90),
    bough(1, 260, 60, 110),
    bough(2, 300, 170, 130),
  ])
  for sprout in sprouts {
    parent = Int(sprout.place) % grown.limbs.size
    twig = shoot(parent, :twig, tree: grown.limbs[parent].tree)
    grown.add(Limb {
      ..twig,
      turn: sprout.turn,
      has_leaves: sprout.has_leaves,
      has_fruit: sprout.has_fruit,
    })
  }

  grown
}

// The same move, on a limb that the canopy has.
pub fn aimed_into(grown: Canopy, move: Move) -> Move {
  size = grown.limbs.size
  match move {
    :place(tile, perch, turn) => :place(tile, perch % size, turn)
    :turn(limb, turn) => :turn(limb % size, turn)
    :prune(limb) => :prune(limb % size)
  }
}

// Random moves seldom make a crossing in a real grove, so these come after the grove's answer. What
// they leave is won, or is spoiled in some small way.
pub data Attempt { number: u8, changes: List<Move> }

pub fn Attempt.puzzle(self) -> Grove { groves.all[Int(@number) % groves.all.size] }

pub fn Attempt.grown(self) -> Canopy {
  puzzle = @puzzle()
  answer = spoilers.answers[Int(@number) % groves.all.size]
  var grown = moves.replay(puzzle.start, answer, puzzle.stock)
  for move in @changes {
    grown = moves.after(grown, aimed_into(grown, move), puzzle.stock) catch _ { continue }
  }

  grown
}

// Wild wood with every tile on its trees, which is the largest canopy that any stock allows.
pub fn overgrown(seed: u64) -> Canopy {
  puzzle = groves.all[8]
  var dice = random.new(seed), grown = puzzle.start
  for tiles in [[Tile.twig, Tile.fork], [Tile.leaves, Tile.fruit]] {
    while tiles.any(tile => puzzle.stock.left(grown, tile) > 0) {
      // One seed in four makes a single long branch, and the others make bushier trees.
      extends_newest = tiles.has(:twig) and dice.below(3) < Int(seed % 4)
      perch = if extends_newest { grown.limbs.size - 1 } else { dice.below(grown.limbs.size) }
      move = Move.place(tiles[dice.below(2)], perch, dice.below(25) * 5 - 60)
      grown = moves.after(grown, move, puzzle.stock) catch _ { continue }
    }
  }

  grown
}

// A small thicket with up to three rings, each near enough to a perch that it may or may not hold
// it.
pub fn glade(seed: u64) -> (Canopy, List<Spot>) {
  var dice = random.new(seed)
  var sprouts = List<Sprout>(), spots = List<Spot>()
  for _ in 0..dice.below(9) {
    (place, turn) = (u8(dice.below(256)), i8(dice.below(121) - 60))
    sprouts.push(Sprout {
      place,
      turn,
      has_leaves: dice.below(3) == 0,
      has_fruit: dice.below(5) == 0,
    })
  }

  grown = thicket(sprouts)
  for _ in 0..=dice.below(3) {
    perch = dice.below(grown.limbs.size)
    seat = plain_bending.perches(grown.limbs, perch)[perch]
    center = Vector(seat.x + 70.0 * (dice.float() - 0.5), seat.y + 70.0 * (dice.float() - 0.5))
    is_suited = dice.below(6) > 0
    treat: Treat = if grown.limbs[perch].has_leaves == is_suited { :flies } else { :sun }
    spots.push(Spot { treat, tree: grown.limbs[perch].tree, center })
  }

  (grown, spots)
}

// A canopy and its spots, from a real grove or a made-up one.
pub type Position = real(Attempt) | made_up(seed: u64)

pub fn Position.laid_out(self) -> (Canopy, List<Spot>) {
  match self {
    :real(attempt) => (attempt.grown(), attempt.puzzle().spots)
    :made_up(seed) => glade(seed)
  }
}
