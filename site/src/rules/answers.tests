import random
import ../mishaps
import ./design { copy_of }
import ./groves
import ./moves { Tile }
import ./spoilers

test "each of the nine's answers is still one once it's made direct, with the same tiles" {
  number = each(0..groves.all.size)
  (layout, played) = (copy_of(groves.all[number]).layout, spoilers.answers[number])
  expect is_answer(layout, direct(layout, played)) and not wins(layout, [])
  expect grown_by(layout, direct(layout, played)) == grown_by(layout, played)
}

test "a win with a wasted or a refused move isn't an answer" {
  layout = copy_of(groves.all[0]).layout
  played = spoilers.answers[0] + [each(Move.turn(6, 0), Move.prune(99))]
  expect wins(layout, played) and not is_answer(layout, played)
  expect direct(layout, played) == spoilers.answers[0]
}

// The stock is tight, so a tile has to come off before it's hung elsewhere.
test "direct moves grow the very same canopy, whatever was hung, pruned or turned" (seed: u64) {
  var dice = random.new(seed), layout = copy_of(groves.all[5]).layout
  for edit stem in layout.stems {
    (stem.has_leaves, stem.has_fruit) = (dice.below(2) == 0, dice.below(2) == 0)
  }

  layout.stock = moves.Stock {
    twigs: 5,
    forks: 4,
    leaves: layout.stems.count(stem => stem.has_leaves),
    fruit: layout.stems.count(stem => stem.has_fruit),
  }

  tried = List.filled_by(dice.below(150), _ => {
    (limb, turn) = (dice.below(26), dice.below(25) * 5 - 60)
    match dice.below(7) {
      0 | 1 => Move.prune(limb)
      2 => Move.turn(limb, turn)
      roll => Move.place(Tile.all[roll - 3], limb, turn)
    }
  })

  played = mishaps.allowed_of(tried, layout.start(), layout.stock)
  shortest = direct(layout, played)
  expect grown_by(layout, shortest) == grown_by(layout, played)
  expect moves.replay(layout.start(), shortest, layout.stock) == grown_by(layout, played)
  expect direct(layout, shortest) == shortest
}
