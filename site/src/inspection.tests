import json
import ./rules/samples
import ./rules/spoilers

fn losses_in(text: Str) -> List<Loss> { inspect(text).1 }

test "a first visit and a sound save have lost nothing" {
  var saved = Progress()
  expect inspect(none) == (saved, [])
  for number, puzzle in groves.all {
    saved.set_moves(puzzle.name, spoilers.answers[number])
    saved.record_win(puzzle.name, puzzle.par)
  }

  expect inspect(json.encode(saved)) == (saved, [])
}

test "each real grove is named once, in order" {
  text =
    `{"played":{"Windfall":[1,2],"Elsewhere":3},"fewest_tiles":{"Windfall":"","Ripe fruit":[]}}`
  expect losses_in(text) == [:grove("Ripe fruit"), :grove("Windfall")]
}

expect losses_in(`{"played":{"Windfall":[{"prune":99}]}}`) == [:grove("Windfall")]
expect losses_in(`{"played":{"First reach":[{"place":["twig",1,2]}]}}`) == [:grove("First reach")]

test "what's kept has the canopy of the moves that can be aimed, and is sound when it's saved again" (
  drawn: List<Move>,
) {
  puzzle = groves.all[each(0..groves.all.size)]
  played = drawn.map(move => samples.aimed_into(groves.all[5].start, move))
  var saved = Progress()
  saved.set_moves(puzzle.name, played)
  (kept, losses) = inspect(json.encode(saved))
  expect moves.replay(puzzle.start, kept.moves_in(puzzle.name), puzzle.stock)
    == moves.replay(puzzle.start, played.filter(move => move.is_on_a_notch()), puzzle.stock)
  expect losses.is_empty() == (kept == saved)
  expect inspect(json.encode(kept)) == (kept, [])
}
