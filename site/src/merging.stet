// Merges two tabs' work on one of My groves. `mine` is this tab's version, `was` is the saved one
// that it began from, and `saved` is what another tab has saved since.
import ./entry { Entry }
import ./rules/answers

pub fn merge(mine: Entry, saved: Entry, was: Entry) -> Entry {
  claim result.design.layout.has_terrain_of(saved.design.layout) and result.given == saved.given
  claim result.design == saved.design
    or (saved.design == was.design and result.design == mine.design)

  // Nothing that was played on other trees, wood or rings gets in.
  spec is_same_terrain = mine.design.layout.has_terrain_of(saved.design.layout)
  claim if not is_same_terrain { result == saved }
  claim if mine == was { result == saved }

  // Where both tabs moved, the saved canopy stands. Otherwise this tab's does, if the stock covers
  // it.
  claim if not saved.looks_like(was) { result.played == saved.played }
  claim if saved.looks_like(was) and is_same_terrain {
    is_covered = answers.shortage(result.design.layout, mine.played) is none
    result.played == (if is_covered { mine.played } else { saved.played })
  }

  // No saved star is lost.
  claim if saved.fewest_tiles() is some(tiles) {
    result.fewest_tiles() is some(fewest) and fewest <= tiles
  }

  if not mine.design.layout.has_terrain_of(saved.design.layout) { return saved }
  if saved.design != was.design { return with_saved_design(mine, saved, was) }

  // This tab's words and stock stand too, unless that stock doesn't cover the merged play.
  saved.combining(
    design_of: mine,
    moves_of: if adds_moves(mine, saved, was) { mine } else { saved },
    win_of: if adds_win(mine, saved, was) { mine } else { saved },
  ) catch _ {
    with_saved_design(mine, saved, was)
  }
}

// A canopy or a win that the saved stock doesn't cover is left out.
fn with_saved_design(mine: Entry, saved: Entry, was: Entry) -> Entry {
  claim (result.design, result.given, result.added) == (saved.design, saved.given, saved.added)
  claim if mine == was { result == saved }
  claim if not saved.looks_like(was) { result.played == saved.played }
  claim if saved.looks_like(was) {
    is_covered = answers.shortage(saved.design.layout, mine.played) is none
    result.played == (if is_covered { mine.played } else { saved.played })
  }

  claim if saved.fewest_tiles() is some(tiles) {
    result.fewest_tiles() is some(fewest) and fewest <= tiles
  }

  var whole = saved
  if adds_moves(mine, saved, was) {
    whole.set_moves(mine.played, mine.history) catch _ {}
  }

  if adds_win(mine, saved, was) and mine.best is some(win) { whole.record_if_won(win) }
  whole
}

// Whether this tab has moved, and the other hasn't.
fn adds_moves(mine: Entry, saved: Entry, was: Entry) -> Bool {
  saved.looks_like(was) and (mine.played, mine.history) != (was.played, was.history)
}

// Whether this tab has a new win, with fewer tiles than any that's saved.
fn adds_win(mine: Entry, saved: Entry, was: Entry) -> Bool {
  if mine.best == was.best and mine.design.layout.has_terrain_of(was.design.layout) { return false }
  tiles = mine.fewest_tiles() else return false
  fewest = saved.fewest_tiles() else return true
  tiles < fewest
}
