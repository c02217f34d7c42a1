import ./rules/design { Ring, Stem }
import ./rules/groves
import ./rules/moves { Shortage, Tile }
import ./rules/spoilers

// A copy of one of the nine, numbered from 0, that has had these moves.
pub fn played_copy(number: Size, played: [Move]) -> Entry {
  var made = Entry.made(design.copy_of(groves.all[number]), 0)
  for move in played { made.make(:play(move)) }
  made
}

const two_twigs = spoilers.answers[0]

test "the answer is the win with fewest tiles, and outlasts Start over" {
  var made = played_copy(0, [:place(:twig, 0, 0), :place(:twig, 1, 0)])
  expect made.shared() is none and made.target() is none
  made.make(:play(:place(:twig, 7, 0)))
  expect made.target() == 4
  made.make(:play(:prune(6)))
  made.make(:start_over)
  expect made.target() == 3 and made.shared()?.answer == two_twigs
}

test "of two wins with as many tiles, the earlier is the answer" {
  made = played_copy(0, two_twigs + [Move.turn(7, 5)])
  expect answers.wins(made.design.layout, made.played) and made.answer() == two_twigs
}

// This wins First reach with two twigs, and has had three on the way.
pub const detour: List<Move> = [
  :place(:twig, 0, 0), :place(:twig, 1, 0), :place(:twig, 7, 0), :prune(6),
]

test "a canopy has to be within the stock, though the moves that led to it needn't be" {
  var tight = played_copy(0, []).edited(:set_stock(:twig, 2))
  tight.set_moves(detour, played_copy(0, detour).history)
  expect grown_by(tight.design.layout, tight.played) == grown_by(tight.design.layout, two_twigs)

  before = copy tight
  change = each(Change.undo, Change.play(:place(:twig, 0, 0)))
  expect tight.make(change) fails Shortage { tile: :twig, needed: 3 }
  expect tight == before
}

test "an edit clears the play, unless it's to the words or the stock, or changes nothing" {
  won = played_copy(0, two_twigs)
  kept = won.edited(
    each(
      Edit.set_hint("Reach!"),
      Edit.set_name("Mine"),
      Edit.move_tree(1, 410),
      Edit.set_stock(:twig, 2),
      Edit.set_stock(:twig, 4),
    )
  )
  expect (kept.played, kept.history, kept.best) == (won.played, won.history, won.best)

  (stem, ring) = (won.design.layout.stems[4], won.design.layout.rings[0])
  cleared = won.edited(
    each(
      Edit.move_tree(1, 411),
      Edit.set_stem(4, Stem { ..stem, length: 100 }),
      Edit.set_ring(0, Ring { ..ring, y: 156 }),
    )
  )
  expect cleared == cleared.unplayed() and cleared.turned_to(won) == won
}

fn breach_of(made: Entry, change: Edit) -> Breach? {
  _ = made.edited(change) catch reason { return reason }
  none
}

test "each stock can go down to what the start, the canopy and the answer use, and no further" {
  number = each(0..groves.all.size)
  var won = played_copy(number, spoilers.answers[number])
  grown = grown_by(won.design.layout, won.played)
  if each(true, false) { won.make(:start_over) }
  for tile in Tile.all {
    (hung, used) = (moves.placed(groves.all[number].start, tile), moves.placed(grown, tile))
    least = i32(max(hung, used))
    tight = won.edited(:set_stock(tile, least))
    expect (tight.played, tight.history, tight.target()) == (won.played, won.history, won.target())
    expect link.open(link.write(tight.shared() else panic("it's won"))).design == tight.design
    if used > hung {
      expect breach_of(won, :set_stock(tile, least - 1))
        == :answer_needs(Shortage { tile, needed: used })
    }

    won = tight
  }
}

test "the stock can't go below the canopy until that's pruned" {
  var made = played_copy(0, detour[..3])
  made.make(:play(:prune(6)))
  made.make(:undo)
  expect made.edited(:set_stock(:twig, 2)) fails Breach.canopy_needs(Shortage {
    tile: :twig,
    needed: 3,
  })

  made.make(:redo)
  expect made.edited(:set_stock(:twig, 2)).played == detour
}

test "undoing a new name doesn't undo a win that came after it" {
  first = played_copy(0, [])
  var named = first.edited(:set_name("Mine"))
  for move in two_twigs { named.make(:play(move)) }
  expect named.turned_to(first) == played_copy(0, two_twigs)
}

test "a received grove keeps its maker's target, even if that's beaten" {
  shared = played_copy(0, [:place(:twig, 0, 0), :place(:twig, 1, 0), :place(:twig, 7, 0)]).shared()
    else panic("it's won")
  var got = Entry.received(shared, 0)
  expect got.fewest_tiles() is none
  for move in two_twigs { got.make(:play(move)) }
  expect (got.fewest_tiles(), got.target(), got.shared()) == (some(3), some(4), some(shared))
}
