// What can go wrong with a save, whether it's the nine's or one of My groves'.
import json
import ./rules/canopy { Canopy }
import ./rules/moves { Move, Stock }

// What couldn't be read. A grove has lost some of its moves, its Undo or its record. One of My
// groves is gone with its design, and perhaps its name. A stray name is one that the game never
// wrote.
pub type Damage =
  | grove(Text)
  | all_canopies
  | all_records
  | all_steps
  | everything
  | design(name: Text?)
  | stray(name: Text)

// A grove whose unsaved work gave way to another tab's, which may have changed its name too. Its
// save is sound.
pub data LostWork { name: Text, new_name: Text }

// What a tab has found on reading a save again.
pub data Mishaps { damage: List<Damage> = [], lost_work: List<LostWork> = [] }

// The names at the top of a save that aren't among its parts.
pub fn strays(saved: json.Doc, parts: [Str]) -> List<Damage> {
  found = saved.root().as_object() else return []
  found.list().filter(part => not parts.has(part.name)).map(part => Damage.stray(part.name))
}

// A move that the rules refuse, or that no player could aim, is as lost as one that can't be read.
pub fn allowed_of(played: [Move], take start: Canopy, stock: Stock) -> List<Move> {
  var grown = start, allowed = List<Move>()
  for move in played {
    if not move.is_on_a_notch() { continue }
    grown = moves.after(grown, move, stock) catch _ { continue }
    allowed.push(move)
  }

  allowed
}
