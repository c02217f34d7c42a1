// What a grove's best win has earned. style.css has a class for each medal.
import ./entry { Entry }
import ./rules/grove { Grove }

pub type Medal = unsolved | solved | thrifty

pub fn earned(puzzle: Grove, fewest_tiles: Int?) -> Medal {
  tiles = fewest_tiles else return :unsolved
  if tiles <= puzzle.par { :thrifty } else { :solved }
}

pub fn of(kept: Entry) -> Medal { earned(kept.grove(), kept.fewest_tiles()) }
