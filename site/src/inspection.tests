import json
import ./history { Change, History }
import ./rules/samples
import ./rules/spoilers

fn losses_in(text: Str) -> List<Loss> { inspect(text).1 }

test "a first visit and a sound save have lost nothing" {
  var saved = Progress()
  expect inspect(none) == (saved, [])
  for number, puzzle in groves.all {
    saved.set_moves(puzzle.name, spoilers.answers[number])
    saved.record_win(puzzle.name, puzzle.par)
  }

  expect inspect(json.encode(saved)) == (saved, [])
}

test "each real grove is named once, in order, and then any other" {
  text =
    `{"played":{"Windfall":[1,2],"Elsewhere":3},"fewest_tiles":{"Windfall":"","Ripe fruit":[]}}`
  expect losses_in(text) == [:grove("Ripe fruit"), :grove("Windfall"), :stray("Elsewhere")]
}

expect losses_in(`{"played":{"Windfall":[{"prune":99}]}}`) == [:grove("Windfall")]
expect losses_in(`{"played":{"First reach":[{"place":["twig",1,2]}]}}`) == [:grove("First reach")]

test "what's kept has the canopy of the moves that can be aimed, and is sound when it's saved again" (
  drawn: List<Move>,
) {
  puzzle = groves.all[each(0..groves.all.size)]
  played = drawn.map(move => samples.aimed_into(groves.all[5].start, move))
  var saved = Progress()
  saved.set_moves(puzzle.name, played)
  (kept, losses) = inspect(json.encode(saved))
  expect moves.replay(puzzle.start, kept.moves_in(puzzle.name), puzzle.stock)
    == moves.replay(puzzle.start, played.filter(move => move.is_on_a_notch()), puzzle.stock)
  expect losses.is_empty() == (kept == saved)
  expect inspect(json.encode(kept)) == (kept, [])
}

// Each text that has one of this one's strings misspelled, beside the string as it was.
pub fn misspellings(text: Str) -> List<(Text, Text)> {
  pieces: List<Text> = text.split('"').list().map(piece => Text(piece))
  List.filled_by(pieces.size / 2, i => {
    var changed = copy pieces
    name = pieces[2 * i + 1]
    changed[2 * i + 1] = "{name[..name.size - 1]}~"
    (changed.join("\""), copy name)
  })
}

// These leave every kind of move on the trees or in a step of Undo or Redo.
pub const busy_play: List<Change> = [
  :play(:place(:twig, 0, 0)), :start_over, :play(:place(:twig, 1, 0)), :play(:turn(6, 5)),
  :play(:prune(6)), :undo, :undo,
]

test "a wrong letter in any name is reported, costs only what's under it, and is mended by a save" {
  var saved = Progress(), (steps, played) = (History(), List<Move>())
  for change in busy_play { (steps, played) = steps.after(change, played) }
  saved.set_moves("First reach", played, steps: steps)
  saved.set_moves("Windfall", spoilers.answers[5])
  for name in ["First reach", "Ripe fruit"] { saved.record_win(name, 3) }
  expect inspect(json.encode(saved)) == (saved, [])

  for (text, name) in misspellings(json.encode(saved)) {
    (kept, losses) = inspect(text)
    expect not losses.is_empty()
    canopies = groves.all.count(it => kept.moves_in(it.name) != saved.moves_in(it.name))
    stars = saved.fewest_tiles.count((grove, tiles) => kept.fewest_tiles.get(grove) != tiles)
    match name {
      "played" => expect (canopies, stars) == (2, 0)
      "fewest_tiles" => expect (canopies, stars) == (0, 2)
      "histories" | "earlier" | "later" | "kept" | "added" => expect (canopies, stars) == (0, 0)
      else => expect canopies + stars <= 1
    }

    expect inspect(json.encode(kept)) == (kept, []) and not json.encode(kept).has('~')
  }
}

test "a name that's added anywhere is reported, and costs nothing that was saved" {
  var saved = Progress()
  (steps, played) = History().after(:play(:place(:twig, 1, 0)), [])
  saved.set_moves("First reach", played, steps: steps)
  saved.record_win("First reach", 3)
  text = json.encode(saved)
  for start in [
    `{"played"`,
    `{"First reach":[`,
    `{"First reach":3`,
    `{"First reach":{`,
    `{"earlier"`,
    `{"kept"`,
  ] {
    for value in ["3", "[]", "\{}", "null"] {
      (kept, losses) = inspect(text.replace(start, "\{\"extra\":{value},{start[1..]}"))
      expect kept == saved and losses.size == 1
    }
  }
}

test "saves from before Undo was kept, and from before any move, have lost nothing" {
  expect losses_in(
    each(
      `{"played":{},"fewest_tiles":{}}`,
      `{"played":{"First reach":[{"place":["twig",1,0]}]},"fewest_tiles":{"Windfall":4}}`,
      `{"played":{"First reach":[]},"fewest_tiles":{},"histories":{}}`,
    )
  ) == []
}
