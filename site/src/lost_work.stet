// Finds whether a merge or a deletion has cost a tab its unsaved work on one of My groves.
import ./entry { Entry }
import ./rules/answers
import ./rules/moves { Tile }

// What a tab may have done to a grove. A merge can keep one of these and drop another.
type Work = name | hint | stock(Tile) | terrain | canopy | win

// Whether `now` lacks any of the work that led from `was` to `mine`. It's none if the grove is
// gone.
pub fn is_any_lost(mine: Entry, was: Entry, now: read Entry?) -> Bool {
  if mine == was { return false }

  // An edit that clears the play leaves no work on the trees.
  base = if mine.design.layout.has_terrain_of(was.design.layout) { was } else { was.unplayed() }
  kinds = [Work.name, :hint, :terrain, :canopy, :win] + Tile.all.map(tile => Work.stock(tile))
  kinds.any(
    work => not shows(base, work, mine) and not (now is some(kept) and shows(kept, work, mine))
  )
}

// Whether a version has that work of this tab's. A win that's as good will do.
fn shows(version: Entry, work: Work, mine: Entry) -> Bool {
  (layout, wanted) = (version.design.layout, mine.design.layout)
  match work {
    :name => version.design.name == mine.design.name
    :hint => version.design.hint == mine.design.hint
    :stock(tile) => layout.stock.total(tile) == wanted.stock.total(tile)
    :terrain => layout.has_terrain_of(wanted)
    :canopy => {
      grown = answers.direct(wanted, mine.played)
      answers.direct(layout, version.played) == grown
        and (grown.is_empty() or layout.has_terrain_of(wanted))
    }
    :win => {
      tiles = mine.fewest_tiles() else return true
      layout.has_terrain_of(wanted) and version.fewest_tiles() is some(fewest) and fewest <= tiles
    }
  }
}
