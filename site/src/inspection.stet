// Holds the save of the nine up to the real groves, to find its damage.
import ./mishaps { Damage, allowed_of }
import ./progress { Progress }
import ./rules/groves

// What can be played of a save, and what can't. `text` is none on a first visit.
pub fn inspect(text: Str?) -> (Progress, List<Damage>) {
  (read, unread) = progress.read(text else return (Progress(), []))
  var kept = read, damage = unread.filter(harm => harm is not :grove(_))
  for puzzle in groves.all {
    played = kept.moves_in(puzzle.name)
    allowed = allowed_of(played, puzzle.start, puzzle.stock)
    if allowed != played { kept.set_moves(puzzle.name, allowed) }
    if allowed != played or unread.has(:grove(puzzle.name)) { damage.push(:grove(puzzle.name)) }
  }

  unread_groves = unread.filter_map(harm => if harm is :grove(name) { some(name) } else { none })
  for name in read.grove_names() + unread_groves {
    if groves.all.any(puzzle => puzzle.name == name) or damage.has(:stray(name)) { continue }
    kept.forget(name)
    damage.push(:stray(name))
  }

  (kept, damage)
}

pub fn from_text(text: Str) -> Progress? {
  (kept, damage) = inspect(text)
  if damage.has(:everything) { none } else { kept }
}
