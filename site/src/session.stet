// What one tab shows, which is the save as it last saw it, and its own work that isn't there yet.
import ./progress { Progress }
import ./rules/moves { Move }

// The maps are filed under a grove's name.
pub type Session {
  saved: Progress,
  unsaved_moves: Map<Text, List<Move>> = Map(),
  unsaved_wins: Map<Text, Int> = Map(),
}

pub fn Session.new(saved: Progress) -> Session { Session { saved } }

pub fn Session.moves_in(self, grove: Str) -> List<Move> {
  @unsaved_moves.get(grove) else @saved.moves_in(grove)
}

pub fn Session.fewest_tiles(self, grove: Str) -> Int? {
  best_of(@saved.fewest_tiles.get(grove), @unsaved_wins.get(grove))
}

fn best_of(one: Int?, other: Int?) -> Int? {
  claim if one is some(tiles) { result is some(best) and best <= tiles }
  claim if other is some(tiles) { result is some(best) and best <= tiles }
  claim result == one or result == other

  tiles = one else return other
  min(tiles, other else tiles)
}

// `seen` is the list that the player was looking at. Returns whether it was replaced.
pub fn Session.replace_moves(edit self, grove: Str, seen: [Move], wanted: [Move]) -> Bool {
  // Nobody replaces moves that they haven't seen, or changes another grove or a star.
  claim result == (old @moves_in(grove) == seen)
  claim if result { @moves_in(grove) == wanted } else { identical(self, old self) }
  claim every other: Text {
    other == grove or @moves_in(other) == (old self).moves_in(other)
  }

  claim every name: Text { @fewest_tiles(name) == (old self).fewest_tiles(name) }

  if @moves_in(grove) != seen { return false }
  @unsaved_moves[grove] = wanted
  true
}

pub fn Session.record_win(edit self, grove: Str, tiles: Int) {
  claim @fewest_tiles(grove) == best_of(old @fewest_tiles(grove), tiles)
  claim every other: Text {
    other == grove or @fewest_tiles(other) == (old self).fewest_tiles(other)
  }

  claim every name: Text { @moves_in(name) == (old self).moves_in(name) }

  @unsaved_wins[grove] = min(@unsaved_wins.get(grove) else tiles, tiles)
}

// Takes in what's saved now, which other tabs may have changed.
pub fn Session.catch_up(edit self, newest: Progress) {
  // Where another tab has changed a grove, its canopy stands. Every other grove is as it was.
  claim every grove: Text {
    if newest.moves_in(grove) == (old @saved).moves_in(grove) {
      @moves_in(grove) == (old self).moves_in(grove)
    } else {
      @moves_in(grove) == newest.moves_in(grove)
    }
  }

  // A star is kept, whichever tab earned it, and even if its canopy isn't.
  claim every grove: Text {
    @fewest_tiles(grove) == best_of(newest.fewest_tiles.get(grove), (old @unsaved_wins).get(grove))
  }

  before = replace(edit @saved, newest)
  @unsaved_moves.retain((grove, _) => newest.moves_in(grove) == before.moves_in(grove))
}

pub fn Session.to_save(self) -> Progress {
  // It has just the canopies and stars that the tab shows.
  claim every grove: Text { result.moves_in(grove) == @moves_in(grove) }
  claim every grove: Text { result.fewest_tiles.get(grove) == @fewest_tiles(grove) }

  var whole = @saved
  for grove, played in @unsaved_moves { whole.set_moves(grove, played) }
  for grove, tiles in @unsaved_wins { whole.record_win(grove, tiles) }
  whole
}
