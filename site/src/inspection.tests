import json
import ./history { History }
import ./mishaps { busy_play, misspellings }
import ./rules/moves { Move }
import ./rules/samples
import ./rules/spoilers

fn damage_in(text: Str) -> List<Damage> { inspect(text).1 }

test "a first visit and a sound save have lost nothing" {
  var saved = Progress()
  expect inspect(none) == (saved, [])
  for number, puzzle in groves.all {
    saved.set_moves(puzzle.name, spoilers.answers[number])
    saved.record_win(puzzle.name, puzzle.par)
  }

  expect inspect(json.encode(saved)) == (saved, [])
}

test "each real grove is named once, in order, and then any other" {
  text =
    `{"played":{"Windfall":[1,2],"Elsewhere":3},"fewest_tiles":{"Windfall":"","Ripe fruit":[]}}`
  expect damage_in(text) == [:grove("Ripe fruit"), :grove("Windfall"), :stray("Elsewhere")]
}

expect damage_in(`{"played":{"Windfall":[{"prune":99}]}}`) == [:grove("Windfall")]
expect damage_in(`{"played":{"First reach":[{"place":["twig",1,2]}]}}`) == [:grove("First reach")]

test "what's kept has the canopy of the moves that can be aimed, and is sound when it's saved again" (
  drawn: List<Move>,
) {
  puzzle = groves.all[each(0..groves.all.size)]
  played = drawn.map(move => samples.aimed_into(groves.all[5].start, move))
  var saved = Progress()
  saved.set_moves(puzzle.name, played)
  (kept, damage) = inspect(json.encode(saved))
  expect moves.replay(puzzle.start, kept.moves_in(puzzle.name), puzzle.stock)
    == moves.replay(puzzle.start, played.filter(move => move.is_on_a_notch()), puzzle.stock)
  expect damage.is_empty() == (kept == saved)
  expect inspect(json.encode(kept)) == (kept, [])
}

test "a wrong letter in any name is reported, costs only what's under it, and is mended by a save" {
  var saved = Progress(), (steps, played) = (History(), List<Move>())
  for change in busy_play { (steps, played) = steps.after(change, played) }
  saved.set_moves("First reach", played, steps: steps)
  saved.set_moves("Windfall", spoilers.answers[5])
  for name in ["First reach", "Ripe fruit"] { saved.record_win(name, 3) }
  expect inspect(json.encode(saved)) == (saved, [])

  for (text, name) in misspellings(json.encode(saved)) {
    (kept, damage) = inspect(text)
    expect not damage.is_empty()
    canopies = groves.all.count(it => kept.moves_in(it.name) != saved.moves_in(it.name))
    stars = saved.fewest_tiles.count((grove, tiles) => kept.fewest_tiles.get(grove) != tiles)
    match name {
      "played" => expect (canopies, stars) == (2, 0)
      "fewest_tiles" => expect (canopies, stars) == (0, 2)
      "histories" | "earlier" | "later" | "kept" | "added" => expect (canopies, stars) == (0, 0)
      else => expect canopies + stars <= 1
    }

    expect inspect(json.encode(kept)) == (kept, []) and not json.encode(kept).has('~')
  }
}

test "a name that's added anywhere is reported, and costs nothing that was saved" {
  var saved = Progress()
  (steps, played) = History().after(:play(:place(:twig, 1, 0)), [])
  saved.set_moves("First reach", played, steps: steps)
  saved.record_win("First reach", 3)
  text = json.encode(saved)
  for start in [
    `{"played"`,
    `{"First reach":[`,
    `{"First reach":3`,
    `{"First reach":{`,
    `{"earlier"`,
    `{"kept"`,
  ] {
    for value in ["3", "[]", "\{}", "null"] {
      (kept, damage) = inspect(text.replace(start, "\{\"extra\":{value},{start[1..]}"))
      expect kept == saved and damage.size == 1
    }
  }
}

test "saves from before Undo was kept, and from before any move, have lost nothing" {
  expect damage_in(
    each(
      `{"played":{},"fewest_tiles":{}}`,
      `{"played":{"First reach":[{"place":["twig",1,0]}]},"fewest_tiles":{"Windfall":4}}`,
      `{"played":{"First reach":[]},"fewest_tiles":{},"histories":{}}`,
    )
  ) == []
}
