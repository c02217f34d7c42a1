import ./entry { detour, played_copy }
import ./history { Change }
import ./rules/edits { Edit }
import ./rules/moves { Move }
import ./rules/spoilers

const two_twigs = spoilers.answers[0]

test "an unsaved star joins another tab's canopy or name, but not other trees" {
  (was, mine) = (played_copy(0, []), played_copy(0, two_twigs))
  moved = merge(mine, played_copy(0, [:place(:twig, 0, 0)]), was)
  expect moved.played == [:place(:twig, 0, 0)] and moved.target() == 3
  expect merge(mine, was.edited(:set_name("Mine")), was) == mine.edited(:set_name("Mine"))
  expect merge(mine.edited(:set_name("Mine")), mine, was) == mine.edited(:set_name("Mine"))

  // The two twigs would win here too.
  shifted = was.edited(:move_tree(1, 409))
  expect answers.wins(shifted.design.layout, two_twigs) and merge(mine, shifted, was) == shifted
}

test "an unsaved canopy and star join another tab's stock, if it covers them" {
  (was, mine) = (played_copy(0, []), played_copy(0, detour))
  enough = Edit.set_stock(:twig, each(i32(2), i32(4)))
  expect merge(mine, was.edited(enough), was) == mine.edited(enough)
  poor = was.edited(:set_stock(:twig, 1))
  expect merge(mine, poor, was) == poor
}

test "an unsaved stock joins another tab's canopy and star, if it covers them" {
  (was, saved) = (played_copy(0, []), played_copy(0, detour))
  enough = Edit.set_stock(:twig, each(i32(2), i32(4)))
  expect merge(was.edited(enough), saved, was) == saved.edited(enough)
  expect merge(was.edited(:set_stock(:twig, 1)), saved, was) == saved
}

test "an unsaved stock comes along with the work that needs it, and that makes room for it" {
  was = played_copy(0, detour[..3])
  var mine = was.edited(:set_stock(:fork, 1)), saved = copy was
  for move in [Move.prune(6), :place(:fork, 0, 0)] { mine.make(:play(move)) }
  mine = mine.edited(:set_stock(:twig, 2))
  for change in [Change.start_over, :undo] { saved.make(change) }
  expect merge(mine, saved, was) == mine
}
