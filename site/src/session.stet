// The nine as one tab shows them, which is their save as it last saw it, and its own work that
// isn't there yet.
import ./history { Change, History }
import ./progress { Progress }
import ./rules/canopy { Canopy }
import ./rules/grove { Grove }
import ./rules/groves
import ./rules/moves { Move }

// The maps are filed under a grove's name.
pub type Session {
  saved: Progress,
  unsaved_moves: Map<Text, List<Move>> = Map(),
  unsaved_wins: Map<Text, Int> = Map(),
  // These began as the save's, and have none of the steps that other tabs have taken since.
  histories: Map<Text, History>,
}

pub fn Session.new(saved: Progress) -> Session { Session { saved, histories: saved.histories } }

pub fn Session.moves_in(self, grove: Str) -> List<Move> {
  @unsaved_moves.get(grove) else @saved.moves_in(grove)
}

pub fn Session.history_in(self, grove: Str) -> History { @histories.get(grove) else History() }

pub fn Session.fewest_tiles(self, grove: Str) -> Int? {
  best_of(@saved.fewest_tiles.get(grove), @unsaved_wins.get(grove))
}

fn best_of(one: Int?, other: Int?) -> Int? {
  claim if one is some(tiles) { result is some(best) and best <= tiles }
  claim if other is some(tiles) { result is some(best) and best <= tiles }
  claim result == one or result == other

  tiles = one else return other
  min(tiles, other else tiles)
}

// `seen` is the list that the player was looking at. Returns whether the change was made.
pub fn Session.make(edit self, change: Change, grove: Str, seen: [Move]) -> Bool {
  // Nobody replaces moves that they haven't seen, or changes another grove or a star.
  claim result == (old @moves_in(grove) == seen)
  claim if result {
    (@history_in(grove), @moves_in(grove)) == (old @history_in(grove)).after(change, seen)
  } else {
    identical(self, old self)
  }

  claim every other: Text {
    other == grove
      or (@moves_in(other) == (old self).moves_in(other)
        and @history_in(other) == (old self).history_in(other))
  }

  claim every name: Text { @fewest_tiles(name) == (old self).fewest_tiles(name) }

  if @moves_in(grove) != seen { return false }
  (steps, played) = @history_in(grove).after(change, seen)
  @histories[grove] = steps
  @unsaved_moves[grove] = played
  true
}

pub fn Session.record_win(edit self, grove: Str, tiles: Int) {
  claim @fewest_tiles(grove) == best_of(old @fewest_tiles(grove), tiles)
  claim every other: Text {
    other == grove or @fewest_tiles(other) == (old self).fewest_tiles(other)
  }

  claim every name: Text { @moves_in(name) == (old self).moves_in(name) }

  claim identical(@histories, old @histories)

  @unsaved_wins[grove] = min(@unsaved_wins.get(grove) else tiles, tiles)
}

fn canopy_after(puzzle: Grove, played: [Move]) -> Canopy {
  moves.replay(puzzle.start, played, puzzle.stock)
}

// Other moves may have led to the same canopy, and then nothing is lost.
fn Session.has_lost_canopy(self, puzzle: Grove, was: Session) -> Bool {
  // The canopy that the grove showed wasn't saved, and no longer shows.
  spec showed = canopy_after(puzzle, was.moves_in(puzzle.name))
  claim result
    == (showed != canopy_after(puzzle, was.saved.moves_in(puzzle.name))
      and showed != canopy_after(puzzle, @moves_in(puzzle.name)))

  mine = was.unsaved_moves.get(puzzle.name) else return false
  others = [was.saved.moves_in(puzzle.name), @moves_in(puzzle.name)]
  not others.has(mine)
    and others.all(played => canopy_after(puzzle, played) != canopy_after(puzzle, mine))
}

// Takes in what's saved now, which other tabs may have changed. Returns the groves that have lost
// an unsaved canopy.
pub fn Session.catch_up(edit self, newest: Progress) -> List<Text> {
  claim result
    == groves.all.filter(puzzle => @has_lost_canopy(puzzle, old self)).map(puzzle => puzzle.name)

  // Where another tab has changed a grove, its canopy stands, and can't be undone from here. Every
  // other grove is as it was.
  claim every grove: Text {
    if newest.moves_in(grove) == (old @saved).moves_in(grove) {
      @moves_in(grove) == (old self).moves_in(grove)
        and @history_in(grove) == (old self).history_in(grove)
    } else {
      @moves_in(grove) == newest.moves_in(grove) and not @histories.has(grove)
    }
  }

  // A star is kept, whichever tab earned it, and even if its canopy isn't.
  claim every grove: Text {
    @fewest_tiles(grove) == best_of(newest.fewest_tiles.get(grove), (old @unsaved_wins).get(grove))
  }

  was = copy self
  before = replace(edit @saved, newest)
  @unsaved_moves.retain((grove, _) => newest.moves_in(grove) == before.moves_in(grove))
  @histories.retain((grove, _) => newest.moves_in(grove) == before.moves_in(grove))
  groves.all.filter(puzzle => @has_lost_canopy(puzzle, was)).map(puzzle => puzzle.name)
}

pub fn Session.to_save(self) -> Progress {
  // It has just the canopies and stars that the tab shows.
  claim every grove: Text { result.moves_in(grove) == @moves_in(grove) }
  claim every grove: Text { result.fewest_tiles.get(grove) == @fewest_tiles(grove) }

  // A grove gets this tab's Undo and Redo with its moves, and otherwise keeps whoever's it has.
  claim every grove: Text {
    if @unsaved_moves.has(grove) {
      result.histories.get(grove) == @history_in(grove)
    } else {
      result.histories.get(grove) == @saved.histories.get(grove)
    }
  }

  var whole = @saved
  for grove, played in @unsaved_moves { whole.set_moves(grove, played, steps: @history_in(grove)) }
  for grove, tiles in @unsaved_wins { whole.record_win(grove, tiles) }
  whole
}

// Call this once `to_save` has been stored.
pub fn Session.mark_saved(edit self) {
  // Saving changes nothing that the tab shows.
  claim every grove: Text {
    @moves_in(grove) == (old self).moves_in(grove)
      and @fewest_tiles(grove) == (old self).fewest_tiles(grove)
  }

  claim identical(@histories, old @histories)

  self = Session { saved: @to_save(), histories: @histories }
}
